// Where the tool lands when the half nuts close at another place on the drive screw.
//
// The first pass cuts groove 0. The half nuts can only close a whole number of drive pitches from
// where they did then, and that shifts the tool along the work by the same distance.
import big { Nat }
import ./fraction { Fraction, Positive, divide, natural }
import ./pitch { Count, Pitch, Thread }

part proofs/cut

// One thread on one lathe. The pitches are in millimeters.
pub data Cut {
  drive: Fraction,
  pitch: Fraction,
  starts: Count,
  is_metric: Bool,  // Both pitches were given in millimeters, so no distance needs inches.
}

pub fn Cut.new(drive: Pitch, thread: Thread) -> Cut {
  claim result.drive == drive.millimeters() and result.pitch == thread.pitch.millimeters()
  claim result.starts == thread.starts

  Cut {
    drive: drive.millimeters(),
    pitch: thread.pitch.millimeters(),
    starts: thread.starts,
    is_metric: drive.unit is :millimeters and thread.pitch.unit is :millimeters,
  }
}

// What "exactly zero offset" means: after a shift of this many drive pitches, the distance from the
// tool to the groove is a whole number of leads. Lengths are multiplied by both denominators.
// That repeats drive_ticks and pitch_ticks on purpose, so that a slip in them is caught.
pub spec fn Cut.lands_in(self, drive_pitches: Int, groove: Int) -> Bool {
  drive = @drive.numerator.value() * @pitch.denominator.value()
  pitch = @pitch.numerator.value() * @drive.denominator.value()
  (drive_pitches * drive - groove * pitch) % (@starts * pitch) == 0
}

// The harm of a second start: a shift that lands in one groove never counts as landing in another.
pub proof fn grooves_are_never_confused(cut: Cut, drive_pitches: Int, first: Int, second: Int) {
  require 0 <= first < second < cut.starts
  claim not (cut.lands_in(drive_pitches, first) and cut.lands_in(drive_pitches, second))
}

// A tick is a length that goes into both pitches a whole number of times.
pub fn Cut.drive_ticks(self) -> Positive { @drive.numerator.mul(@pitch.denominator) }
pub fn Cut.pitch_ticks(self) -> Positive { @pitch.numerator.mul(@drive.denominator) }

// Returns none if the tool lands between two grooves.
pub fn Cut.groove_after(self, drive_pitches: Nat) -> Int? {
  claim if result is some(groove) { 0 <= groove < @starts }
  claim every groove in 0..@starts {
    (result == some(groove)) == @lands_in(drive_pitches.value(), groove)
  }

  shift = divide(drive_pitches.mul(@drive_ticks()), @pitch_ticks())
  prove every groove in 0..@starts {
    @lands_in(drive_pitches.value(), groove)
      == (shift.remainder.value() == 0 and shift.quotient.value() % @starts == groove)
  } by {
    whole_leads(
      drive_pitches.value() * @drive_ticks().value(),
      @pitch_ticks().value(),
      @starts,
      groove,
    )
  }

  if not shift.remainder.is_zero() { return none }

  groove = divide(shift.quotient, natural(@starts)).remainder
  Int(groove.to_u64() else panic("it's less than the count of starts"))
}
