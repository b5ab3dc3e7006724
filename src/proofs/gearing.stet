part of gearing

// The proof shows that no choices can finish from a step for less than the cheapest of that step's
// prospects, and that always taking the cheapest costs exactly that.

// Cost, is_less and first_best repeat the code's comparisons on purpose. Don't merge them with it.
spec data Cost { changes: Int, waits: Int }

spec fn is_less(cost: Cost, other: Cost) -> Bool {
  cost.changes < other.changes or (cost.changes == other.changes and cost.waits < other.waits)
}

spec fn cost_from(choices: [Gear?], at: Int) -> Cost {
  Cost { changes: changes_from(choices, at), waits: waits_from(choices, at) }
}

spec fn Prospect.cost(self, fitted: Count?) -> Cost {
  Cost {
    changes: @changes + if fitted is some(teeth) and teeth != @teeth { 1 } else { 0 },
    waits: @waits.value(),
  }
}

// Of the first `count` prospects, the earliest that costs the least.
spec fn first_best(prospects: [Prospect], fitted: Count?, count: Int) -> Int {
  decreases count
  claim if 0 < count <= prospects.size {
    0 <= result < count
      and (every at in 0..count {
        not is_less(prospects[at].cost(fitted), prospects[result].cost(fitted))
      })
      and every at in 0..result {
        is_less(prospects[result].cost(fitted), prospects[at].cost(fitted))
      }
  }

  if not (1 < count <= prospects.size) { return 0 }

  best = first_best(prospects, fitted, count - 1)
  if is_less(prospects[count - 1].cost(fitted), prospects[best].cost(fitted)) {
    count - 1
  } else {
    best
  }
}

spec fn least(prospects: [Prospect], fitted: Count?) -> Cost {
  if prospects.size == 0 { return Cost { changes: 0, waits: 0 } }

  prospects[first_best(prospects, fitted, prospects.size)].cost(fitted)
}

spec fn is_prospect(found: Prospect, gear: Gear, next: [Prospect]) -> Bool {
  rest = least(next, gear.teeth)
  found.teeth == gear.teeth
    and found.changes == rest.changes
    and found.waits.value() == gear.wait.value() + rest.waits
}

spec fn are_prospects(found: [Prospect], gears: [Gear], next: [Prospect]) -> Bool {
  if gears.size == 0 { return found == next }

  found.size == gears.size and every at, gear in gears { is_prospect(found[at], gear, next) }
}

spec fn looks_ahead(candidates: [List<Gear>], ahead: [List<Prospect>], first: Int) -> Bool {
  first >= 0
    and ahead.size == candidates.size + 1
    and ahead[candidates.size].size == 0
    and every at in first..candidates.size {
      are_prospects(ahead[at], candidates[at], ahead[at + 1])
    }
}

spec fn cheapest_gear(gears: [Gear], prospects: [Prospect], fitted: Count?) -> Gear? {
  if 0 < gears.size and gears.size == prospects.size {
    gears[first_best(prospects, fitted, prospects.size)]
  } else {
    none
  }
}

// The later steps may have no choice yet.
spec fn takes_cheapest(
  candidates: [List<Gear>],
  ahead: [List<Prospect>],
  choices: [Gear?],
) -> Bool {
  choices.size <= candidates.size < ahead.size and every at, choice in choices {
    choice == cheapest_gear(candidates[at], ahead[at], left_on(choices, at))
  }
}

proof fn same_start_leaves_same_gear(choices: [Gear?], other: [Gear?], at: Int) {
  require 0 <= at <= choices.size, at <= other.size, choices[..at] == other[..at]
  decreases at
  claim left_on(choices, at) == left_on(other, at)

  if at > 0 { same_start_leaves_same_gear(choices, other, at - 1) }
}

proof fn same_start_costs_the_same(choices: [Gear?], other: [Gear?], at: Int) {
  require 0 <= at <= choices.size, at <= other.size, choices[..at] == other[..at]
  decreases at
  claim changes_from(choices, 0) - changes_from(choices, at)
    == changes_from(other, 0) - changes_from(other, at)
  claim waits_from(choices, 0) - waits_from(choices, at)
    == waits_from(other, 0) - waits_from(other, at)

  if at > 0 {
    same_start_leaves_same_gear(choices, other, at - 1)
    same_start_costs_the_same(choices, other, at - 1)
  }
}

proof fn cheapest_costs_the_least(
  candidates: [List<Gear>],
  ahead: [List<Prospect>],
  choices: [Gear?],
  at: Int,
) {
  require looks_ahead(candidates, ahead, 0), takes_cheapest(candidates, ahead, choices)
  require choices.size == candidates.size, 0 <= at <= candidates.size
  decreases candidates.size - at
  claim cost_from(choices, at) == least(ahead[at], left_on(choices, at))

  if at < candidates.size { cheapest_costs_the_least(candidates, ahead, choices, at + 1) }
}

proof fn no_choices_cost_less(
  candidates: [List<Gear>],
  ahead: [List<Prospect>],
  choices: [Gear?],
  at: Int,
) {
  require looks_ahead(candidates, ahead, 0),
    are_choices(candidates, choices),
    0 <= at <= candidates.size
  decreases candidates.size - at
  claim if at < candidates.size
      and choices[at] is some(gear)
      and candidates[at].find(gear) is some(chosen) {
    not is_less(cost_from(choices, at), ahead[at][chosen].cost(left_on(choices, at)))
  }

  claim not is_less(cost_from(choices, at), least(ahead[at], left_on(choices, at)))

  if at < candidates.size { no_choices_cost_less(candidates, ahead, choices, at + 1) }
}

proof fn cheapest_is_no_worse(
  candidates: [List<Gear>],
  ahead: [List<Prospect>],
  choices: [Gear?],
  other: [Gear?],
) {
  require looks_ahead(candidates, ahead, 0), takes_cheapest(candidates, ahead, choices)
  require choices.size == candidates.size, are_choices(candidates, other)
  claim is_no_worse(candidates, choices, other)

  no_choices_cost_less(candidates, ahead, other, 0)
  if cost_from(choices, 0) == cost_from(other, 0) {
    prove every at, gears in candidates {
      if choices[..at] == other[..at] { position(gears, choices[at]) <= position(gears, other[at]) }
    } by {
      same_start_leaves_same_gear(choices, other, at)
      same_start_costs_the_same(choices, other, at)
      cheapest_costs_the_least(candidates, ahead, choices, at)
      no_choices_cost_less(candidates, ahead, other, at)
    }
  }
}

proof fn cheapest_is_best(candidates: [List<Gear>], ahead: [List<Prospect>], choices: [Gear?]) {
  require looks_ahead(candidates, ahead, 0),
    takes_cheapest(candidates, ahead, choices),
    choices.size == candidates.size
  claim are_best_choices(candidates, choices)

  prove every other: List<Gear?> {
    if are_choices(candidates, other) { is_no_worse(candidates, choices, other) }
  } by {
    cheapest_is_no_worse(candidates, ahead, choices, other)
  }
}

proof fn fewest_are_candidates(useful: [Gear], best: Gear, gears: [Count], marks: Count, cut: Cut) {
  require useful.map(gear => gear.teeth)
    == gears.filter(teeth => Dial { teeth, marks }.reaches(cut, 0))
  require every gear in useful {
    gear.describes(marks, cut) and best.slid_grooves <= gear.slid_grooves
  }

  require useful.has(best)
  claim are_candidates(
    useful.filter(gear => gear.slid_grooves == best.slid_grooves),
    gears,
    marks,
    cut,
  )

  reaching = useful.map(gear => gear.teeth)
  prove reaching.has(best.teeth) and gears.has(best.teeth)
  prove every teeth in gears {
    if Dial { teeth, marks }.reaches(cut, 0) {
      best.slid_grooves <= Dial { teeth, marks }.grooves_missed(cut)
    }
  }

  prove useful.filter(gear => gear.slid_grooves == best.slid_grooves).map(gear => gear.teeth)
    == reaching.filter(teeth => is_candidate(teeth, gears, marks, cut))
  candidates_reach(gears, gears, marks, cut)
}

proof fn candidates_reach(listed: [Count], gears: [Count], marks: Count, cut: Cut) {
  decreases listed.size

  spec reaching = listed.filter(teeth => Dial { teeth, marks }.reaches(cut, 0))
  claim reaching.filter(teeth => is_candidate(teeth, gears, marks, cut))
    == listed.filter(teeth => is_candidate(teeth, gears, marks, cut))

  if listed.size > 0 {
    candidates_reach(listed[..listed.size - 1], gears, marks, cut)
  }
}
