part of chart

proof fn number_then_unit(number: [u8], unit: [u8], numerator: Int, denominator: Int) {
  require fraction.spells(number, numerator, denominator)
  claim measures(number + " " + unit, unit, numerator, denominator)
}

proof fn number_then_rounded(
  number: [u8],
  unit: [u8],
  rounded: [u8],
  numerator: Int,
  denominator: Int,
) {
  require fraction.spells(number, numerator, denominator)
  require fraction.rounds(rounded, places_for(unit), numerator, denominator)
  claim measures(number + " " + unit + " (about " + rounded + ")", unit, numerator, denominator)

  opening = " " + unit + " (about "
  rest = opening + rounded + ")"
  prove rest[opening.size..rest.size - 1] == rounded
  prove is_unit(rest, unit, numerator, denominator)
  text = number + " " + unit + " (about " + rounded + ")"
  prove text[..number.size] == number and text[number.size..] == rest
}

proof fn zero_is_shown(length: Fraction) {
  claim measures("0 mm", "mm", 0, length.denominator.value())
}

proof fn both_units(metric: [u8], inches: [u8], in_inches: Fraction, length: Fraction, count: Int) {
  require measures(metric, "mm", count * length.numerator.value(), length.denominator.value())
  require measures(inches, "in", in_inches.numerator.value(), in_inches.denominator.value())
  require in_inches.equals(
    10 * (count * length.numerator.value()),
    254 * length.denominator.value(),
  )
  claim in_both_units(
    metric + " = " + inches,
    count * length.numerator.value(),
    length.denominator.value(),
  )

  numerator = 10 * (count * length.numerator.value())
  denominator = 254 * length.denominator.value()
  prove every end in 0..inches.size {
    if fraction.spells(inches[..end], in_inches.numerator.value(), in_inches.denominator.value()) {
      fraction.spells(inches[..end], numerator, denominator)
    }
  } by {
    fraction.spells_equal_value(inches[..end], in_inches, numerator, denominator)
  }

  prove every end in 0..inches.size {
    if is_unit(inches[end..], "in", in_inches.numerator.value(), in_inches.denominator.value()) {
      is_unit(inches[end..], "in", numerator, denominator)
    }
  } by {
    unit_of_equal_value(inches[end..], "in", in_inches, numerator, denominator)
  }

  text = metric + " = " + inches
  prove text[..metric.size] == metric
}

proof fn unit_of_equal_value(
  text: [u8],
  unit: [u8],
  amount: Fraction,
  numerator: Int,
  denominator: Int,
) {
  require is_unit(text, unit, amount.numerator.value(), amount.denominator.value())
  require amount.equals(numerator, denominator), denominator > 0
  claim is_unit(text, unit, numerator, denominator)

  if text != " " + unit {
    rounded = text[(" " + unit + " (about ").size..text.size - 1]
    fraction.rounds_equal_value(rounded, places_for(unit), amount, numerator, denominator)
  }
}

proof fn joins_in_two(names: [[u8]], at: Int) {
  require 0 <= at < names.size
  decreases names.size
  claim if at > 0 {
    names.join(", ") == names[..at].join(", ") + ", " + names[at..].join(", ")
  }

  if at < names.size - 1 { joins_in_two(names[..names.size - 1], at) }
}

proof fn safe_marks_are_shown(lathe: Lathe, cell: [Text], teeth: Count, job: Cut, groove: Int) {
  require lathe.dial(teeth).reaches(job, groove)
  require lathe.shows_marks(cell, lathe.dial(teeth).safe_list(job, groove))
  claim lathe.shows_safe_marks(cell, teeth, job, groove)

  dial.all_are_listed(lathe.dial(teeth), job, groove)
}

proof fn move_is_shown(cell: [Text], job: Cut, groove: Int, move: Int, slide: Int) {
  require carriage.is_exact(job, groove, move, slide), shows_length(cell, job.drive, move)
  claim shows_move(cell, job, groove, slide)
}
