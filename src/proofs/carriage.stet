part of carriage

// The two pitches, in ticks.
spec fn drive_length(job: Cut) -> Int {
  job.drive.numerator.value() * job.pitch.denominator.value()
}

spec fn pitch_length(job: Cut) -> Int {
  job.pitch.numerator.value() * job.drive.denominator.value()
}

proof fn period_is_repeat(job: Cut, period: Int) {
  require is_period(period, drive_length(job), pitch_length(job) * job.starts)
  claim is_repeat(job, period)

  prove every move in 1..=period { job.lands_in(move, 0) == (move == period) } by {
    period_decides(period, drive_length(job), pitch_length(job) * job.starts, move)
  }
}
