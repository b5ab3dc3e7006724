// Moving the carriage by hand with the spindle stopped, which needs no dial. Distances are counted
// in drive pitches, since the half nuts can't close anywhere else.
import big { Nat }
import ./cut { Cut }
import ./fraction { Positive, divide, natural }
import ./multiples { fewest_steps, is_period, period_decides }
import ./route { Route }

part proofs/carriage

// The shortest move that returns to the same groove: the least common multiple of the drive pitch
// and the lead.
pub fn repeat(job: Cut) -> Positive {
  claim is_repeat(job, result.value())
  claim every times: Int { job.lands_in(times * result.value(), 0) } by {
    cut.repeats_keep_groove(job, 0, result.value(), times, 0)
  }

  drive_pitches = fewest_steps(job.drive_ticks(), job.pitch_ticks().mul(natural(job.starts)))
  proof period_is_repeat(job, drive_pitches.value())
  drive_pitches
}

// This move returns to the same groove, and no shorter one does.
pub spec fn is_repeat(job: Cut, move: Int) -> Bool {
  move > 0 and job.lands_in(move, 0) and every shorter in 1..move { not job.lands_in(shorter, 0) }
}

// Returns where to close the half nuts for each groove, in drive pitches from a place in groove 0.
pub fn routes(job: Cut) -> List<Route<Nat>> {
  claim result.size == job.starts
  claim every groove, each in result { job.lands_in(each.way.value(), groove - each.slide) }

  // Only the multiples of this land in any groove.
  step = divide(job.pitch_ticks(), job.pitch_ticks().gcd(job.drive_ticks())).quotient
  var direct = List<Nat?>.filled(job.starts, none)
  for count in 0..job.starts {
    invariant every groove, way in direct {
      if way is some(move) { job.lands_in(move.value(), groove) }
    }

    drive_pitches = step.mul(natural(count))
    groove = job.groove_after(drive_pitches) else panic("a common multiple lands in a groove")
    if direct[groove] is none { direct[groove] = drive_pitches }
  }

  route.to_every_groove(direct)
}
