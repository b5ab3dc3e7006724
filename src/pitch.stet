// Pitches in millimeters, inches or threads per inch, and threads with one start or several.
import ./fraction { Fraction, natural }

part proofs/pitch

pub type Count = Int where it >= 1

// A unit's symbol is what follows the number, in an argument and on the chart.
pub table Unit     | symbol: Str {
  millimeters      | "mm"
  inches           | "in"
  threads_per_inch | "tpi"
}

// The distance from one groove to the next, in the unit that it was given in.
pub data Pitch { amount: Fraction, unit: Unit }

// A distance along the bed. It's typed and printed as a pitch is, but never in threads per inch.
pub type Length = Pitch where it.unit is not :threads_per_inch

// Its grooves are a pitch apart, so each advances by `starts` pitches a turn, which is the lead.
pub data Thread { pitch: Pitch, starts: Count }

// A thread of a job, and how far the carriage goes in one pass of it.
pub data Step { thread: Thread, pass: Length }

pub fn Pitch.millimeters(self) -> Fraction {
  // An inch is exactly 25.4 mm.
  claim match @unit {
    :millimeters => result.equals(@amount.numerator.value(), @amount.denominator.value())
    :inches => result.equals(254 * @amount.numerator.value(), 10 * @amount.denominator.value())
    :threads_per_inch =>
      result.equals(254 * @amount.denominator.value(), 10 * @amount.numerator.value())
  }

  match @unit {
    :millimeters => @amount
    :inches => inches_to_millimeters(@amount)
    :threads_per_inch => inches_to_millimeters(@amount.reciprocal())
  }
}

// A distance that's exactly as long as the room fits.
pub fn fits(millimeters: Fraction, room: Length) -> Bool {
  claim result
    == (overrun(room, millimeters.numerator.value(), millimeters.denominator.value()) <= 0)

  proof overrun_in_millimeters(
    room,
    room.millimeters(),
    millimeters.numerator.value(),
    millimeters.denominator.value(),
  )
  not millimeters.exceeds(room.millimeters())
}

fn inches_to_millimeters(inches: Fraction) -> Fraction {
  inches.times(natural(127)).over(natural(5))
}

pub fn millimeters_to_inches(millimeters: Fraction) -> Fraction {
  claim result.equals(10 * millimeters.numerator.value(), 254 * millimeters.denominator.value())

  millimeters.times(natural(5)).over(natural(127))
}

// Reads a pitch such as 1.5mm, 1/8in or 13tpi. The unit is never guessed.
pub fn parse_pitch(text: Str) -> Pitch? {
  claim if result is some(pitch) { pitch.is_typed_as(text) }

  for unit in Unit.all {
    if text.strip_suffix(unit.symbol) is some(number) {
      return Pitch { amount: try fraction.parse(number.trim()), unit }
    }
  }

  none
}

pub fn parse_length(text: Str) -> Length? {
  claim if result is some(length) { length.is_typed_as(text) }

  Length.of(try parse_pitch(text))
}

// Reads a pitch, and then any count of starts after a colon, as in 2mm:3.
pub fn parse_thread(text: Str) -> Thread? {
  claim if result is some(thread) { thread.is_typed_as(text) }

  (pitch, count) = text.cut(':')
  starts = if count is some(digits) { try Count.of(try digits.parse_digits(10)) } else { 1 }
  Thread { pitch: try parse_pitch(pitch), starts }
}

pub fn Pitch.text(self) -> Text {
  claim @is_printed_as(result)

  "{@amount.text()} {@unit.symbol}"
}

pub fn Thread.text(self) -> Text {
  claim @is_printed_as(result)

  if @starts == 1 { @pitch.text() } else { "{@pitch.text()}, {@starts} starts" }
}

// How far this many millimeters go past the length, scaled so that only its sign means anything.
// It converts inches by itself, so that a slip in the code's conversion is caught.
pub spec fn overrun(length: Length, numerator: Int, denominator: Int) -> Int {
  tenths = length.amount.numerator.value() * if length.unit is :inches { 254 } else { 10 }
  10 * numerator * length.amount.denominator.value() - tenths * denominator
}

// What a machinist calls the unit. It's apart from the table, so that a slip there is caught.
spec fn Unit.word(self) -> [u8] {
  match self {
    :millimeters => "mm"
    :inches => "in"
    :threads_per_inch => "tpi"
  }
}

spec fn Pitch.has_amount(self, number: [u8]) -> Bool {
  fraction.spells(number, @amount.numerator.value(), @amount.denominator.value())
}

spec fn Pitch.is_typed_as(self, text: [u8]) -> Bool {
  ending = @unit.word()
  text.ends_with(ending) and @has_amount(text[..text.size - ending.size].trim())
}

spec fn Thread.is_typed_as(self, text: [u8]) -> Bool {
  (pitch, count) = text.cut(':')
  @pitch.is_typed_as(pitch)
    and @starts == if count is some(digits) { fraction.number(digits) } else { 1 }
}

spec fn Pitch.is_printed_as(self, text: [u8]) -> Bool {
  ending = " " + @unit.word()
  text.ends_with(ending) and @has_amount(text[..text.size - ending.size])
}

spec fn Thread.is_printed_as(self, text: [u8]) -> Bool {
  if @starts == 1 { return @pitch.is_printed_as(text) }

  ending = ", " + signed_decimal(@starts) + " starts"
  text.ends_with(ending) and @pitch.is_printed_as(text[..text.size - ending.size])
}
