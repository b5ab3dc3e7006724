part of gearing

// The proof shows that no plan can finish from a step for less than the cheapest of that step's
// prospects, and that a plan which always takes the cheapest costs exactly that.

spec data Cost { changes: Int, waits: Int }

spec fn is_less(cost: Cost, other: Cost) -> Bool {
  cost.changes < other.changes or (cost.changes == other.changes and cost.waits < other.waits)
}

spec fn cost_from(plan: [Gear?], at: Int) -> Cost {
  Cost { changes: changes_from(plan, at), waits: waits_from(plan, at) }
}

spec fn Prospect.cost(self, fitted: Count?) -> Cost {
  Cost {
    changes: @changes + if fitted is some(teeth) and teeth != @teeth { 1 } else { 0 },
    waits: @waits.value(),
  }
}

// Of the first `count` prospects, the earliest that costs the least.
spec fn first_best(prospects: [Prospect], fitted: Count?, count: Int) -> Int {
  decreases count
  claim if 0 < count <= prospects.size {
    0 <= result < count
      and (every at in 0..count {
        not is_less(prospects[at].cost(fitted), prospects[result].cost(fitted))
      })
      and every at in 0..result {
        is_less(prospects[result].cost(fitted), prospects[at].cost(fitted))
      }
  }

  if not (1 < count <= prospects.size) { return 0 }

  best = first_best(prospects, fitted, count - 1)
  if is_less(prospects[count - 1].cost(fitted), prospects[best].cost(fitted)) {
    count - 1
  } else {
    best
  }
}

spec fn least(prospects: [Prospect], fitted: Count?) -> Cost {
  if prospects.size == 0 { return Cost { changes: 0, waits: 0 } }

  prospects[first_best(prospects, fitted, prospects.size)].cost(fitted)
}

spec fn is_prospect(found: Prospect, gear: Gear, next: [Prospect]) -> Bool {
  rest = least(next, gear.teeth)
  found.teeth == gear.teeth
    and found.changes == rest.changes
    and found.waits.value() == gear.wait.value() + rest.waits
}

spec fn are_prospects(found: [Prospect], step: [Gear], next: [Prospect]) -> Bool {
  if step.size == 0 { return found == next }

  found.size == step.size and every at, gear in step { is_prospect(found[at], gear, next) }
}

spec fn looks_ahead(steps: [List<Gear>], ahead: [List<Prospect>], first: Int) -> Bool {
  first >= 0
    and ahead.size == steps.size + 1
    and ahead[steps.size].size == 0
    and every at in first..steps.size { are_prospects(ahead[at], steps[at], ahead[at + 1]) }
}

spec fn cheapest_gear(step: [Gear], prospects: [Prospect], fitted: Count?) -> Gear? {
  if 0 < step.size and step.size == prospects.size {
    step[first_best(prospects, fitted, prospects.size)]
  } else {
    none
  }
}

// The plan may be unfinished.
spec fn takes_cheapest(steps: [List<Gear>], ahead: [List<Prospect>], plan: [Gear?]) -> Bool {
  plan.size <= steps.size < ahead.size and every at, choice in plan {
    choice == cheapest_gear(steps[at], ahead[at], left_on(plan, at))
  }
}

proof fn same_start_leaves_same_gear(plan: [Gear?], other: [Gear?], at: Int) {
  require 0 <= at <= plan.size, at <= other.size, plan[..at] == other[..at]
  decreases at
  claim left_on(plan, at) == left_on(other, at)

  if at > 0 { same_start_leaves_same_gear(plan, other, at - 1) }
}

proof fn same_start_costs_the_same(plan: [Gear?], other: [Gear?], at: Int) {
  require 0 <= at <= plan.size, at <= other.size, plan[..at] == other[..at]
  decreases at
  claim changes_from(plan, 0) - changes_from(plan, at)
    == changes_from(other, 0) - changes_from(other, at)
  claim waits_from(plan, 0) - waits_from(plan, at) == waits_from(other, 0) - waits_from(other, at)

  if at > 0 {
    same_start_leaves_same_gear(plan, other, at - 1)
    same_start_costs_the_same(plan, other, at - 1)
  }
}

proof fn cheapest_costs_the_least(
  steps: [List<Gear>],
  ahead: [List<Prospect>],
  plan: [Gear?],
  at: Int,
) {
  require looks_ahead(steps, ahead, 0), takes_cheapest(steps, ahead, plan)
  require plan.size == steps.size, 0 <= at <= steps.size
  decreases steps.size - at
  claim cost_from(plan, at) == least(ahead[at], left_on(plan, at))

  if at < steps.size { cheapest_costs_the_least(steps, ahead, plan, at + 1) }
}

proof fn no_plan_costs_less(steps: [List<Gear>], ahead: [List<Prospect>], plan: [Gear?], at: Int) {
  require looks_ahead(steps, ahead, 0), is_plan(steps, plan), 0 <= at <= steps.size
  decreases steps.size - at
  claim if at < steps.size and plan[at] is some(gear) and steps[at].find(gear) is some(chosen) {
    not is_less(cost_from(plan, at), ahead[at][chosen].cost(left_on(plan, at)))
  }

  claim not is_less(cost_from(plan, at), least(ahead[at], left_on(plan, at)))

  if at < steps.size { no_plan_costs_less(steps, ahead, plan, at + 1) }
}

proof fn cheapest_is_no_worse(
  steps: [List<Gear>],
  ahead: [List<Prospect>],
  plan: [Gear?],
  other: [Gear?],
) {
  require looks_ahead(steps, ahead, 0), takes_cheapest(steps, ahead, plan)
  require plan.size == steps.size, is_plan(steps, other)
  claim is_no_worse(steps, plan, other)

  no_plan_costs_less(steps, ahead, other, 0)
  if cost_from(plan, 0) == cost_from(other, 0) {
    prove every at, step in steps {
      if plan[..at] == other[..at] { position(step, plan[at]) <= position(step, other[at]) }
    } by {
      same_start_leaves_same_gear(plan, other, at)
      same_start_costs_the_same(plan, other, at)
      cheapest_costs_the_least(steps, ahead, plan, at)
      no_plan_costs_less(steps, ahead, other, at)
    }
  }
}

proof fn cheapest_is_best(steps: [List<Gear>], ahead: [List<Prospect>], plan: [Gear?]) {
  require looks_ahead(steps, ahead, 0), takes_cheapest(steps, ahead, plan), plan.size == steps.size
  claim is_best_plan(steps, plan)

  prove every other: List<Gear?> {
    if is_plan(steps, other) { is_no_worse(steps, plan, other) }
  } by {
    cheapest_is_no_worse(steps, ahead, plan, other)
  }
}

proof fn fewest_are_candidates(useful: [Gear], best: Gear, gears: [Count], marks: Count, cut: Cut) {
  require useful.map(gear => gear.teeth)
    == gears.filter(teeth => Dial { teeth, marks }.reaches(cut, 0))
  require every gear in useful {
    gear.describes(marks, cut) and best.slid_grooves <= gear.slid_grooves
  }

  require useful.has(best)
  claim are_candidates(
    useful.filter(gear => gear.slid_grooves == best.slid_grooves),
    gears,
    marks,
    cut,
  )

  reaching = useful.map(gear => gear.teeth)
  prove reaching.has(best.teeth) and gears.has(best.teeth)
  prove every teeth in gears {
    if Dial { teeth, marks }.reaches(cut, 0) {
      best.slid_grooves <= Dial { teeth, marks }.grooves_missed(cut)
    }
  }

  prove useful.filter(gear => gear.slid_grooves == best.slid_grooves).map(gear => gear.teeth)
    == reaching.filter(teeth => is_candidate(teeth, gears, marks, cut))
  candidates_reach(gears, gears, marks, cut)
}

proof fn candidates_reach(listed: [Count], gears: [Count], marks: Count, cut: Cut) {
  decreases listed.size

  spec reaching = listed.filter(teeth => Dial { teeth, marks }.reaches(cut, 0))
  claim reaching.filter(teeth => is_candidate(teeth, gears, marks, cut))
    == listed.filter(teeth => is_candidate(teeth, gears, marks, cut))

  if listed.size > 0 {
    candidates_reach(listed[..listed.size - 1], gears, marks, cut)
  }
}
