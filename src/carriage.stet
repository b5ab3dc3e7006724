// Moving the carriage by hand with the spindle stopped, which needs no dial. Distances are counted
// in drive pitches, since the half nuts can't close anywhere else.
import big { Nat }
import ./cut { Cut, repeats_keep_groove }
import ./fraction { Fraction, Positive, divide_up, natural }
import ./multiples { Whole, is_period, period_decides, period_of }
import ./route { Route }

part proofs/carriage

// The shortest move that returns to the same groove: the least common multiple of the drive pitch
// and the lead.
pub fn repeat(cut: Cut) -> Positive {
  claim is_repeat(cut, result.value())
  claim every times: Int { cut.lands_in(times * result.value(), 0) }

  drive_pitches = period_of(cut.drive_ticks(), cut.pitch_ticks().mul(natural(cut.starts)))
  proof period_is_repeat(cut, drive_pitches.value())
  drive_pitches
}

// This move returns to the same groove, and no shorter one does.
pub spec fn is_repeat(cut: Cut, move: Int) -> Bool {
  move > 0 and cut.lands_in(move, 0) and every shorter in 1..move { not cut.lands_in(shorter, 0) }
}

// The least multiple of the repeat that covers a pass of this many millimeters.
pub fn move_back(cut: Cut, pass: Fraction) -> Nat {
  claim result.value() % repeat(cut).value() == 0 and cut.lands_in(result.value(), 0)
  claim covers(cut, result.value(), pass)
    and not covers(cut, result.value() - repeat(cut).value(), pass)

  drive_pitches = repeat(cut)
  distance = cut.drive.times(drive_pitches)
  repeats =
    divide_up(pass.numerator.mul(distance.denominator), pass.denominator.mul(distance.numerator))
  repeats.mul(drive_pitches)
}

pub spec fn covers(cut: Cut, move: Int, pass: Fraction) -> Bool {
  move * cut.drive.numerator.value() * pass.denominator.value()
    >= pass.numerator.value() * cut.drive.denominator.value()
}

// Returns where to close the half nuts for each groove, in drive pitches from a place in groove 0.
pub fn routes(cut: Cut) -> List<Route<Nat>> {
  claim result.size == cut.starts
  claim every groove, each in result { is_exact(cut, groove, each.way.value(), each.slide) }

  // Only the multiples of this land in any groove.
  stride = period_of(cut.drive_ticks(), cut.pitch_ticks())
  var direct = List<Nat?>.filled(cut.starts, none)
  for count in 0..cut.starts {
    invariant every groove, way in direct {
      is_first_below(cut, groove, way, stride.value() * count)
    }

    drive_pitches = stride.mul(natural(count))
    proof nothing_lands_between_strides(cut, stride.value(), count)
    landing = cut.groove_after(drive_pitches)

    // So the panic below can't happen.
    prove landing is not none by { every_stride_lands(cut, stride.value(), count) }

    groove = landing else panic("a common multiple lands in a groove")
    if direct[groove] is none { direct[groove] = drive_pitches }
  }

  prove every groove, way in direct {
    if way is none { not reaches(cut, groove) }
  } by {
    search_is_complete(cut, stride.value(), groove)
  }

  route.to_every_groove(direct)
}

// With the top slide advanced, the move lands in the groove. No shorter move in that direction
// does, and no move at all does with less of the top slide.
pub spec fn is_exact(cut: Cut, groove: Int, move: Int, slide: Int) -> Bool {
  0 <= slide <= groove
    and cut.lands_in(move, groove - slide)
    and misses_below(cut, groove - slide, move)
    and every nearer in groove - slide + 1..=groove { not reaches(cut, nearer) }
}

pub spec fn misses_below(cut: Cut, groove: Int, limit: Int) -> Bool {
  every move in 0..limit { not cut.lands_in(move, groove) }
}

// Some move, of any length and in either direction, lands in the groove.
pub spec fn reaches(cut: Cut, groove: Int) -> Bool {
  any move: Whole { cut.lands_in(move.value, groove) }
}
