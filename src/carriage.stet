// Moving the carriage by hand with the spindle stopped, which needs no dial. Distances are counted
// in drive pitches, since the half nuts can't close anywhere else.
import big { Nat }
import ./cut { Cut }
import ./fraction { Fraction, Positive, divide_up, natural }
import ./multiples { Whole, fewest_steps, is_period, period_decides }
import ./route { Route }

part proofs/carriage

// The shortest move that returns to the same groove: the least common multiple of the drive pitch
// and the lead.
pub fn repeat(job: Cut) -> Positive {
  claim is_repeat(job, result.value())
  claim every times: Int { job.lands_in(times * result.value(), 0) }

  drive_pitches = fewest_steps(job.drive_ticks(), job.pitch_ticks().mul(natural(job.starts)))
  proof period_is_repeat(job, drive_pitches.value())
  drive_pitches
}

// This move returns to the same groove, and no shorter one does.
pub spec fn is_repeat(job: Cut, move: Int) -> Bool {
  move > 0 and job.lands_in(move, 0) and every shorter in 1..move { not job.lands_in(shorter, 0) }
}

// The least multiple of the repeat that covers a pass of this many millimeters.
pub fn move_back(job: Cut, pass: Fraction) -> Nat {
  claim result.value() % repeat(job).value() == 0 and job.lands_in(result.value(), 0)
  claim covers(job, result.value(), pass)
    and not covers(job, result.value() - repeat(job).value(), pass)

  drive_pitches = repeat(job)
  distance = job.drive.times(drive_pitches)
  repeats =
    divide_up(pass.numerator.mul(distance.denominator), pass.denominator.mul(distance.numerator))
  repeats.mul(drive_pitches)
}

pub spec fn covers(job: Cut, move: Int, pass: Fraction) -> Bool {
  move * job.drive.numerator.value() * pass.denominator.value()
    >= pass.numerator.value() * job.drive.denominator.value()
}

// Returns where to close the half nuts for each groove, in drive pitches from a place in groove 0.
pub fn routes(job: Cut) -> List<Route<Nat>> {
  claim result.size == job.starts
  claim every groove, each in result { is_exact(job, groove, each.way.value(), each.slide) }

  // Only the multiples of this land in any groove.
  step = fewest_steps(job.drive_ticks(), job.pitch_ticks())
  var direct = List<Nat?>.filled(job.starts, none)
  for count in 0..job.starts {
    invariant every groove, way in direct { is_first_below(job, groove, way, step.value() * count) }

    drive_pitches = step.mul(natural(count))
    proof nothing_lands_between_steps(job, step.value(), count)
    landing = job.groove_after(drive_pitches)

    // So the panic below can't happen.
    prove landing is not none by { every_step_lands(job, step.value(), count) }

    groove = landing else panic("a common multiple lands in a groove")
    if direct[groove] is none { direct[groove] = drive_pitches }
  }

  prove every groove, way in direct {
    if way is none { not reaches(job, groove) }
  } by {
    search_is_complete(job, step.value(), groove)
  }

  route.to_every_groove(direct)
}

// With the top slide advanced, the move lands in the groove. No shorter move in that direction
// does, and no move at all does with less of the top slide.
pub spec fn is_exact(job: Cut, groove: Int, move: Int, slide: Int) -> Bool {
  0 <= slide <= groove
    and job.lands_in(move, groove - slide)
    and misses_below(job, groove - slide, move)
    and every nearer in groove - slide + 1..=groove { not reaches(job, nearer) }
}

pub spec fn misses_below(job: Cut, groove: Int, limit: Int) -> Bool {
  every move in 0..limit { not job.lands_in(move, groove) }
}

// Some move, of any length and in either direction, lands in the groove.
pub spec fn reaches(job: Cut, groove: Int) -> Bool {
  any move: Whole { job.lands_in(move.value, groove) }
}
