// Words the marks and distances, for the chart's tables and the plan alike.
part of chart

const too_far = "TOO FAR"
const marks_per_line = 8
const distance_width = 30

fn marks_cell(lathe: Lathe, marks: [Int]) -> Cell {
  proved require marks.size > 0, every mark in marks { 0 <= mark < lathe.marks }
  claim shows_marks(lathe, result, marks)

  if marks.size == lathe.marks and marks.size > 1 { return [any_mark] }

  spec names = marks.map(mark => name_of(lathe, mark))
  var lines = List<Text>(), done = 0
  while done < marks.size {
    invariant 0 <= done <= names.size and (lines.size == 0) == (done == 0)
    invariant lines.join(", ") == names[..done].join(", ")

    end = min(done + marks_per_line, marks.size)
    proof joins_in_two(names[..end], done)
    line = marks[done..end].map(mark => mark_name(lathe, mark))
    prove line == names[done..end]
    lines.push(line.join(", "))
    done = end
  }

  lines
}

fn mark_name(lathe: Lathe, mark: Int) -> Text {
  require 0 <= mark < lathe.marks
  claim result == name_of(lathe, mark)

  if lathe.names is some(names) { names[mark] } else { "{mark + 1}" }
}

// Writes a move of the carriage by `count` drive pitches, with a warning if there's no room for it.
fn move_cell(lathe: Lathe, cut: Cut, count: Nat) -> Cell {
  claim shows_distance(lathe, result, cut.drive, count.value())

  var cell = distance_cell(cut, cut.drive, count)
  if is_too_far(lathe, cut, count) { cell.push(too_far) }

  cell
}

fn is_too_far(lathe: Lathe, cut: Cut, count: Nat) -> Bool {
  lathe.travel is some(travel)
    and not count.is_zero()
    and not pitch.fits(cut.drive.times(count), travel)
}

// Writes `count` of the thread's pitches, which are never too far.
fn pitches_cell(cut: Cut, count: Int) -> Cell { distance_cell(cut, cut.pitch, natural(count)) }

fn lead_text(cut: Cut) -> Text { pitches_cell(cut, cut.starts).join(" ") }

// Writes `count` times a length in millimeters, and in inches unless both pitches are metric.
fn distance_cell(cut: Cut, length: Fraction, count: Nat) -> Cell {
  claim shows_length(result, length, count.value())

  if count.is_zero() {
    proof zero_is_shown(length)
    return ["0 mm"]
  }

  millimeters = length.times(count)
  metric = measurement(millimeters, "mm", places: 3)
  if cut.is_metric { return [metric] }

  in_inches = pitch.millimeters_to_inches(millimeters)
  inches = measurement(in_inches, "in", places: 4)
  proof both_units(metric, inches, in_inches, length, count.value())
  both = "{metric} = {inches}"
  if both.size <= distance_width { [both] } else { [metric, "= {inches}"] }
}

// A fraction such as 62/65 is on no scale, so a rounded decimal goes beside it.
fn measurement(amount: Fraction, unit: Str, places: Size) -> Text {
  proved require places == places_for(unit)
  claim measures(result, unit, amount.numerator.value(), amount.denominator.value())

  number = amount.text()
  if amount.decimal() is not none {
    proof number_then_unit(number, unit, amount.numerator.value(), amount.denominator.value())
    return "{number} {unit}"
  }

  rounded = amount.rounded(places)
  "{number} {unit} (about {rounded})"
}
