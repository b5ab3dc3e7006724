part of carriage

// The two pitches, in ticks.
spec fn drive_length(job: Cut) -> Int {
  job.drive.numerator.value() * job.pitch.denominator.value()
}

spec fn pitch_length(job: Cut) -> Int {
  job.pitch.numerator.value() * job.drive.denominator.value()
}

proof fn period_is_repeat(job: Cut, period: Int) {
  require is_period(period, drive_length(job), pitch_length(job) * job.starts)
  claim is_repeat(job, period)

  prove every move in 1..=period { job.lands_in(move, 0) == (move == period) } by {
    period_decides(period, drive_length(job), pitch_length(job) * job.starts, move)
  }
}

// What the search knows of a groove, once it has tried each move below the limit.
spec fn is_first_below(job: Cut, groove: Int, way: Nat?, limit: Int) -> Bool {
  if way is some(move) {
    job.lands_in(move.value(), groove) and misses_below(job, groove, move.value())
  } else {
    misses_below(job, groove, limit)
  }
}

proof fn only_steps_land(job: Cut, step: Int, move: Int, groove: Int) {
  require is_period(step, drive_length(job), pitch_length(job)), job.lands_in(move, groove)
  claim move % step == 0

  leads = (move * drive_length(job) - groove * pitch_length(job)) / (job.starts * pitch_length(job))
  prove move * drive_length(job) == (leads * job.starts + groove) * pitch_length(job)
  period_decides(step, drive_length(job), pitch_length(job), move)
}

proof fn every_step_lands(job: Cut, step: Int, count: Int) {
  require is_period(step, drive_length(job), pitch_length(job)), count >= 0
  claim any groove in 0..job.starts { job.lands_in(step * count, groove) }

  period_decides(step, drive_length(job), pitch_length(job), step * count)
  pitches = step * count * drive_length(job) / pitch_length(job)
  prove job.lands_in(step * count, pitches % job.starts) by {
    prove step * count * drive_length(job) - pitches % job.starts * pitch_length(job)
      == pitches / job.starts * (job.starts * pitch_length(job))
  }
}

proof fn nothing_lands_between_steps(job: Cut, step: Int, count: Int) {
  require is_period(step, drive_length(job), pitch_length(job)), count >= 0
  claim every groove in 0..job.starts {
    if misses_below(job, groove, step * count) and not job.lands_in(step * count, groove) {
      misses_below(job, groove, step * (count + 1))
    }
  } by {
    prove every move in step * count + 1..step * (count + 1) { not job.lands_in(move, groove) } by {
      if job.lands_in(move, groove) { only_steps_land(job, step, move, groove) }
    }
  }
}

// A step for each start keeps the groove, so any other move lands where one of those tried did.
proof fn search_is_complete(job: Cut, step: Int, groove: Int) {
  require is_period(step, drive_length(job), pitch_length(job))
  require misses_below(job, groove, step * job.starts)
  claim not reaches(job, groove)

  period_decides(step, drive_length(job), pitch_length(job), step)
  round = step * job.starts
  pitches = step * drive_length(job) / pitch_length(job)
  prove round * drive_length(job) == pitches * (job.starts * pitch_length(job))
  prove every move: Whole { not job.lands_in(move.value, groove) } by {
    if job.lands_in(move.value, groove) {
      rounds = move.value.floor_div(round)
      cut.repeats_keep_groove(job, move.value, round, -rounds, groove)
    }
  }
}
