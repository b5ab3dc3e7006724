// Moving the carriage by hand with the spindle stopped, which needs no dial. Distances are counted
// in drive pitches, since the half nuts can't close anywhere else.
import ./cut { Cut }
import ./fraction { Positive, divide, natural }

// The shortest move that returns to the same groove: the least common multiple of the drive pitch
// and the lead.
pub fn repeat(job: Cut) -> Positive {
  claim every times: Int { job.lands_in(times * result.value(), 0) }

  lead = job.pitch_ticks().mul(natural(job.starts))
  drive_pitches = divide(lead, lead.gcd(job.drive_ticks())).quotient

  // The library's gcd isn't proved, so its answer is checked.
  if job.groove_after(drive_pitches) != 0 { panic("a common multiple keeps the groove") }

  prove every times: Int { job.lands_in(times * drive_pitches.value(), 0) } by {
    cut.repeats_keep_groove(job, 0, drive_pitches.value(), times, 0)
  }

  drive_pitches
}
