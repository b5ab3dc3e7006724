// Choosing a gear of the dial for each step of a job.
import big { Nat }
import ./cut { Cut }
import ./dial { Dial }
import ./pitch { Count }

// A gear that has a safe mark for a step.
pub data Gear {
  teeth: Count,
  slid_grooves: Int,  // how many of the step's grooves it leaves to the top slide
  wait: Nat,          // its longest wait, in turns of the spindle
}

// Returns the gears with a safe mark that leave the fewest grooves to the top slide, in order.
pub fn candidates(gears: [Count], marks: Count, job: Cut) -> List<Gear> {
  useful = gears.filter_map(teeth => tried(Dial { teeth, marks }, job))
  best = useful.min_by(gear => gear.slid_grooves) else return []
  useful.filter(gear => gear.slid_grooves == best.slid_grooves)
}

fn tried(fitted: Dial, job: Cut) -> Gear? {
  routes = try fitted.routes(job)
  Gear {
    teeth: fitted.teeth,
    slid_grooves: routes.count(route => route.slide > 0),
    wait: fitted.longest_wait(job, routes[0].way),
  }
}

// The least that a step and all those after it can cost, once this gear is on for it.
data Prospect { teeth: Count, changes: Int, waits: Nat }

// Takes each step's candidates, and returns the one that's chosen. That's none for a step that has
// no candidate, which leaves the fitted gear on.
pub fn choose(steps: [List<Gear>]) -> List<Gear?> {
  ahead = look_ahead(steps)
  var plan = List<Gear?>(), fitted: Count? = none
  for at, step in steps {
    if step.is_empty() {
      plan.push(none)
      continue
    }

    chosen = step[cheapest(ahead[at], fitted)]
    plan.push(chosen)
    fitted = chosen.teeth
  }

  plan
}

// Works back from the end of the job, where there are no prospects. A step has one for each of its
// candidates, or else those of the step after it.
fn look_ahead(steps: [List<Gear>]) -> List<List<Prospect>> {
  var ahead = List.filled(steps.size + 1, List<Prospect>())
  for at in reverse 0..steps.size {
    next = ahead[at + 1]
    ahead[at] = if steps[at].is_empty() {
      next
    } else {
      steps[at].map(gear => prospect(gear, next))
    }
  }

  ahead
}

fn prospect(gear: Gear, next: [Prospect]) -> Prospect {
  if next.is_empty() {
    return Prospect { teeth: gear.teeth, changes: 0, waits: gear.wait }
  }

  best = next[cheapest(next, gear.teeth)]
  Prospect {
    teeth: gear.teeth,
    changes: best.changes_from(gear.teeth),
    waits: gear.wait.add(best.waits),
  }
}

// Returns the position of the first prospect that no other beats.
fn cheapest(prospects: [Prospect], fitted: Count?) -> Int {
  var best = 0
  for at in 1..prospects.size {
    if prospects[at].beats(prospects[best], fitted) { best = at }
  }

  best
}

fn Prospect.beats(self, other: Prospect, fitted: Count?) -> Bool {
  (mine, theirs) = (@changes_from(fitted), other.changes_from(fitted))
  if mine != theirs { mine < theirs } else { @waits.compare(other.waits) < 0 }
}

fn Prospect.changes_from(self, fitted: Count?) -> Int {
  if is_change(fitted, @teeth) { @changes + 1 } else { @changes }
}

// Fitting the first gear isn't a change.
pub fn is_change(fitted: Count?, teeth: Count) -> Bool { fitted is not none and fitted != teeth }
