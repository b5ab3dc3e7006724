part of carriage

// The two pitches, in ticks. They're apart from Cut's methods, so that a slip there is caught.
spec fn drive_length(cut: Cut) -> Int {
  cut.drive.numerator.value() * cut.pitch.denominator.value()
}

spec fn pitch_length(cut: Cut) -> Int {
  cut.pitch.numerator.value() * cut.drive.denominator.value()
}

proof fn period_is_repeat(cut: Cut, period: Int) {
  require is_period(period, drive_length(cut), pitch_length(cut) * cut.starts)
  claim is_repeat(cut, period)

  prove every move in 1..=period { cut.lands_in(move, 0) == (move == period) } by {
    period_decides(period, drive_length(cut), pitch_length(cut) * cut.starts, move)
  }
}

// What the search knows of a groove, once it has tried each move below the limit.
spec fn is_first_below(cut: Cut, groove: Int, way: Nat?, limit: Int) -> Bool {
  if way is some(move) {
    cut.lands_in(move.value(), groove) and misses_below(cut, groove, move.value())
  } else {
    misses_below(cut, groove, limit)
  }
}

proof fn only_strides_land(cut: Cut, stride: Int, move: Int, groove: Int) {
  require is_period(stride, drive_length(cut), pitch_length(cut)), cut.lands_in(move, groove)
  claim move % stride == 0

  leads = (move * drive_length(cut) - groove * pitch_length(cut)) / (cut.starts * pitch_length(cut))
  prove move * drive_length(cut) == (leads * cut.starts + groove) * pitch_length(cut)
  period_decides(stride, drive_length(cut), pitch_length(cut), move)
}

proof fn every_stride_lands(cut: Cut, stride: Int, count: Int) {
  require is_period(stride, drive_length(cut), pitch_length(cut)), count >= 0
  claim any groove in 0..cut.starts { cut.lands_in(stride * count, groove) }

  period_decides(stride, drive_length(cut), pitch_length(cut), stride * count)
  pitches = stride * count * drive_length(cut) / pitch_length(cut)
  prove cut.lands_in(stride * count, pitches % cut.starts) by {
    prove stride * count * drive_length(cut) - pitches % cut.starts * pitch_length(cut)
      == pitches / cut.starts * (cut.starts * pitch_length(cut))
  }
}

proof fn nothing_lands_between_strides(cut: Cut, stride: Int, count: Int) {
  require is_period(stride, drive_length(cut), pitch_length(cut)), count >= 0
  claim every groove in 0..cut.starts {
    if misses_below(cut, groove, stride * count) and not cut.lands_in(stride * count, groove) {
      misses_below(cut, groove, stride * (count + 1))
    }
  } by {
    prove every move in stride * count + 1..stride * (count + 1) {
      not cut.lands_in(move, groove)
    } by {
      if cut.lands_in(move, groove) { only_strides_land(cut, stride, move, groove) }
    }
  }
}

// A stride for each start keeps the groove, so any other move lands where one of those tried did.
proof fn search_is_complete(cut: Cut, stride: Int, groove: Int) {
  require is_period(stride, drive_length(cut), pitch_length(cut))
  require misses_below(cut, groove, stride * cut.starts)
  claim not reaches(cut, groove)

  period_decides(stride, drive_length(cut), pitch_length(cut), stride)
  round = stride * cut.starts
  pitches = stride * drive_length(cut) / pitch_length(cut)
  prove round * drive_length(cut) == pitches * (cut.starts * pitch_length(cut))
  prove every move: Whole { not cut.lands_in(move.value, groove) } by {
    if cut.lands_in(move.value, groove) {
      rounds = move.value.floor_div(round)
      repeats_keep_groove(cut, move.value, round, -rounds, groove)
    }
  }
}
