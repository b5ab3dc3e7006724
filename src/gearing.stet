// Choosing a gear of the dial for each step of a job.
import big { Nat }
import ./cut { Cut }
import ./dial { Dial }
import ./pitch { Count }

part proofs/gearing

// A gear that has a safe mark for a step.
pub data Gear {
  teeth: Count,
  slid_grooves: Int,  // how many of the step's grooves it leaves to the top slide
  wait: Nat,          // its longest wait, in turns of the spindle
}

// Returns the gears with a safe mark that leave the fewest grooves to the top slide, in order.
pub fn candidates_for(gears: [Count], marks: Count, cut: Cut) -> List<Gear> {
  claim are_candidates(result, gears, marks, cut)

  var useful = List<Gear>()
  for teeth in gears {
    invariant every gear in useful { gear.describes(marks, cut) }

    if tried(Dial { teeth, marks }, cut) is some(gear) { useful.push(gear) }
  }

  best = useful.min_by(gear => gear.slid_grooves) else return []
  proof fewest_are_candidates(useful, best, gears, marks, cut)
  useful.filter(gear => gear.slid_grooves == best.slid_grooves)
}

pub spec fn are_candidates(found: [Gear], gears: [Count], marks: Count, cut: Cut) -> Bool {
  opaque

  found.map(gear => gear.teeth) == gears.filter(teeth => is_candidate(teeth, gears, marks, cut))
    and (every gear in found { gear.describes(marks, cut) })
    and (found.size > 0 or every teeth in gears { not Dial { teeth, marks }.reaches(cut, 0) })
}

spec fn is_candidate(teeth: Count, gears: [Count], marks: Count, cut: Cut) -> Bool {
  fitted = Dial { teeth, marks }
  fitted.reaches(cut, 0) and every other_teeth in gears {
    other = Dial { teeth: other_teeth, marks }
    if other.reaches(cut, 0) { fitted.grooves_missed(cut) <= other.grooves_missed(cut) }
  }
}

pub spec fn Gear.describes(self, marks: Count, cut: Cut) -> Bool {
  fitted = Dial { teeth: @teeth, marks }
  fitted.reaches(cut, 0)
    and @slid_grooves == fitted.grooves_missed(cut)
    and fitted.is_longest_wait(cut, @wait.value())
}

fn tried(fitted: Dial, cut: Cut) -> Gear? {
  claim (result is none) == not fitted.reaches(cut, 0)
  claim if result is some(gear) {
    gear.teeth == fitted.teeth and gear.describes(fitted.marks, cut)
  }

  routes = try fitted.routes(cut)
  prove every groove, route in routes { (route.slide > 0) == not fitted.reaches(cut, groove) }
  Gear {
    teeth: fitted.teeth,
    slid_grooves: routes.count(route => route.slide > 0),
    wait: fitted.longest_wait(cut, routes[0].way),
  }
}

// The least that a step and all those after it can cost, once this gear is on for it.
data Prospect { teeth: Count, changes: Int, waits: Nat }

// Takes each step's candidates, and returns the one that's chosen. That's none for a step that has
// no candidate, which leaves the fitted gear on.
pub fn choose(candidates: [List<Gear>]) -> List<Gear?> {
  claim are_best_choices(candidates, result)

  ahead = look_ahead(candidates)
  var choices = List<Gear?>(), fitted: Count? = none
  for at, gears in candidates {
    invariant choices.size == at and fitted == left_on(choices, at)

    // This is all that the proof needs to know of the choices, to show that they're the best.
    invariant takes_cheapest(candidates, ahead, choices)

    if gears.is_empty() {
      choices.push(none)
      continue
    }

    chosen = gears[cheapest(ahead[at], fitted)]
    choices.push(chosen)
    fitted = chosen.teeth
  }

  proof cheapest_is_best(candidates, ahead, choices)
  choices
}

pub spec fn are_best_choices(candidates: [List<Gear>], choices: [Gear?]) -> Bool {
  opaque

  are_choices(candidates, choices) and every other: List<Gear?> {
    if are_choices(candidates, other) { is_no_worse(candidates, choices, other) }
  }
}

// There's one of the candidates for each step that has any.
pub spec fn are_choices(candidates: [List<Gear>], choices: [Gear?]) -> Bool {
  choices.size == candidates.size and every at, choice in choices {
    if choice is some(gear) { candidates[at].has(gear) } else { candidates[at].size == 0 }
  }
}

// Fewer changes win, then less waiting, and then the earlier gear where they first differ.
spec fn is_no_worse(candidates: [List<Gear>], choices: [Gear?], other: [Gear?]) -> Bool {
  if changes_from(choices, 0) != changes_from(other, 0) {
    return changes_from(choices, 0) < changes_from(other, 0)
  }

  if waits_from(choices, 0) != waits_from(other, 0) {
    return waits_from(choices, 0) < waits_from(other, 0)
  }

  choices.size == candidates.size
    and other.size == candidates.size
    and every at, gears in candidates {
      if choices[..at] == other[..at] { position(gears, choices[at]) <= position(gears, other[at]) }
    }
}

spec fn position(gears: [Gear], choice: Gear?) -> Int {
  if choice is some(gear) and gears.find(gear) is some(at) { at } else { gears.size }
}

// The gear of the last step before this one that had a gear.
pub spec fn left_on(choices: [Gear?], at: Int) -> Count? {
  if not (0 < at <= choices.size) { return none }

  if choices[at - 1] is some(gear) { gear.teeth } else { left_on(choices, at - 1) }
}

// It doesn't call is_change, so that a slip there is caught.
pub spec fn changes_from(choices: [Gear?], at: Int) -> Int {
  decreases choices.size - at

  if not (0 <= at < choices.size) { return 0 }

  is_swapped =
    choices[at] is some(gear) and left_on(choices, at) is some(teeth) and teeth != gear.teeth
  changes_from(choices, at + 1) + if is_swapped { 1 } else { 0 }
}

spec fn waits_from(choices: [Gear?], at: Int) -> Int {
  decreases choices.size - at

  if not (0 <= at < choices.size) { return 0 }

  waits_from(choices, at + 1) + if choices[at] is some(gear) { gear.wait.value() } else { 0 }
}

// Works back from the end of the job, where there are no prospects. A step has one for each of its
// candidates, or else those of the step after it.
fn look_ahead(candidates: [List<Gear>]) -> List<List<Prospect>> {
  claim looks_ahead(candidates, result, 0)

  var ahead = List.filled(candidates.size + 1, List<Prospect>())
  for at in reverse 0..candidates.size {
    invariant looks_ahead(candidates, ahead, at)

    next = ahead[at + 1]
    ahead[at] = if candidates[at].is_empty() {
      next
    } else {
      candidates[at].map(gear => prospect(gear, next))
    }
  }

  ahead
}

fn prospect(gear: Gear, next: [Prospect]) -> Prospect {
  claim is_prospect(result, gear, next)

  if next.is_empty() {
    return Prospect { teeth: gear.teeth, changes: 0, waits: gear.wait }
  }

  best = next[cheapest(next, gear.teeth)]
  Prospect {
    teeth: gear.teeth,
    changes: best.changes_with(gear.teeth),
    waits: gear.wait.add(best.waits),
  }
}

// Returns the position of the first prospect that no other beats.
fn cheapest(prospects: [Prospect], fitted: Count?) -> Int {
  require prospects.size > 0
  claim result == first_best(prospects, fitted, prospects.size)

  var best = 0
  for at in 1..prospects.size {
    if prospects[at].beats(prospects[best], fitted) { best = at }
  }

  best
}

fn Prospect.beats(self, other: Prospect, fitted: Count?) -> Bool {
  (mine, theirs) = (@changes_with(fitted), other.changes_with(fitted))
  if mine != theirs { mine < theirs } else { @waits.compare(other.waits) < 0 }
}

fn Prospect.changes_with(self, fitted: Count?) -> Int {
  if is_change(fitted, @teeth) { @changes + 1 } else { @changes }
}

// Fitting the first gear isn't a change.
pub fn is_change(fitted: Count?, teeth: Count) -> Bool { fitted is not none and fitted != teeth }
