part of carriage

// The two pitches, in ticks.
spec fn drive_length(cut: Cut) -> Int {
  cut.drive.numerator.value() * cut.pitch.denominator.value()
}

spec fn pitch_length(cut: Cut) -> Int {
  cut.pitch.numerator.value() * cut.drive.denominator.value()
}

proof fn period_is_repeat(cut: Cut, period: Int) {
  require is_period(period, drive_length(cut), pitch_length(cut) * cut.starts)
  claim is_repeat(cut, period)

  prove every move in 1..=period { cut.lands_in(move, 0) == (move == period) } by {
    period_decides(period, drive_length(cut), pitch_length(cut) * cut.starts, move)
  }
}

// What the search knows of a groove, once it has tried each move below the limit.
spec fn is_first_below(cut: Cut, groove: Int, way: Nat?, limit: Int) -> Bool {
  if way is some(move) {
    cut.lands_in(move.value(), groove) and misses_below(cut, groove, move.value())
  } else {
    misses_below(cut, groove, limit)
  }
}

proof fn only_steps_land(cut: Cut, step: Int, move: Int, groove: Int) {
  require is_period(step, drive_length(cut), pitch_length(cut)), cut.lands_in(move, groove)
  claim move % step == 0

  leads = (move * drive_length(cut) - groove * pitch_length(cut)) / (cut.starts * pitch_length(cut))
  prove move * drive_length(cut) == (leads * cut.starts + groove) * pitch_length(cut)
  period_decides(step, drive_length(cut), pitch_length(cut), move)
}

proof fn every_step_lands(cut: Cut, step: Int, count: Int) {
  require is_period(step, drive_length(cut), pitch_length(cut)), count >= 0
  claim any groove in 0..cut.starts { cut.lands_in(step * count, groove) }

  period_decides(step, drive_length(cut), pitch_length(cut), step * count)
  pitches = step * count * drive_length(cut) / pitch_length(cut)
  prove cut.lands_in(step * count, pitches % cut.starts) by {
    prove step * count * drive_length(cut) - pitches % cut.starts * pitch_length(cut)
      == pitches / cut.starts * (cut.starts * pitch_length(cut))
  }
}

proof fn nothing_lands_between_steps(cut: Cut, step: Int, count: Int) {
  require is_period(step, drive_length(cut), pitch_length(cut)), count >= 0
  claim every groove in 0..cut.starts {
    if misses_below(cut, groove, step * count) and not cut.lands_in(step * count, groove) {
      misses_below(cut, groove, step * (count + 1))
    }
  } by {
    prove every move in step * count + 1..step * (count + 1) { not cut.lands_in(move, groove) } by {
      if cut.lands_in(move, groove) { only_steps_land(cut, step, move, groove) }
    }
  }
}

// A step for each start keeps the groove, so any other move lands where one of those tried did.
proof fn search_is_complete(cut: Cut, step: Int, groove: Int) {
  require is_period(step, drive_length(cut), pitch_length(cut))
  require misses_below(cut, groove, step * cut.starts)
  claim not reaches(cut, groove)

  period_decides(step, drive_length(cut), pitch_length(cut), step)
  round = step * cut.starts
  pitches = step * drive_length(cut) / pitch_length(cut)
  prove round * drive_length(cut) == pitches * (cut.starts * pitch_length(cut))
  prove every move: Whole { not cut.lands_in(move.value, groove) } by {
    if cut.lands_in(move.value, groove) {
      rounds = move.value.floor_div(round)
      repeats_keep_groove(cut, move.value, round, -rounds, groove)
    }
  }
}
