part of chart

proof fn number_then_unit(number: [u8], unit: [u8], aid: [u8], numerator: Int, denominator: Int) {
  require fraction.spells(number, numerator, denominator), aid == "" or aid.starts_with(" (about ")
  claim measures(number + " " + unit + aid, unit, numerator, denominator)

  text = number + " " + unit + aid
  prove text[..number.size] == number
  prove text[number.size..] == " " + unit + aid
  prove is_unit(text[number.size..], unit)
}

proof fn zero_is_shown(length: Fraction) {
  claim measures("0 mm", "mm", 0, length.denominator.value())

  number_then_unit("0", "mm", "", 0, length.denominator.value())
}

proof fn both_units(metric: [u8], inches: [u8], in_inches: Fraction, length: Fraction, count: Int) {
  require measures(metric, "mm", count * length.numerator.value(), length.denominator.value())
  require measures(inches, "in", in_inches.numerator.value(), in_inches.denominator.value())
  require in_inches.equals(
    10 * (count * length.numerator.value()),
    254 * length.denominator.value(),
  )
  claim in_both_units(
    metric + " = " + inches,
    count * length.numerator.value(),
    length.denominator.value(),
  )

  numerator = 10 * (count * length.numerator.value())
  denominator = 254 * length.denominator.value()
  prove every end in 0..inches.size {
    if fraction.spells(inches[..end], in_inches.numerator.value(), in_inches.denominator.value()) {
      fraction.spells(inches[..end], numerator, denominator)
    }
  } by {
    fraction.spells_equal_value(inches[..end], in_inches, numerator, denominator)
  }

  prove measures(inches, "in", numerator, denominator)
  text = metric + " = " + inches
  prove text[..metric.size] == metric
  prove text[metric.size..metric.size + 3] == " = "
  prove text[metric.size + 3..] == inches
}

proof fn joins_in_two(names: [[u8]], at: Int) {
  require 0 <= at < names.size
  decreases names.size
  claim if at > 0 {
    names.join(", ") == names[..at].join(", ") + ", " + names[at..].join(", ")
  }

  if at < names.size - 1 {
    joins_in_two(names[..names.size - 1], at)
    prove names[..names.size - 1][..at] == names[..at]
    prove names[..names.size - 1][at..] == names[at..][..names.size - at - 1]
  }
}

// One name isn't a phrase of the chart's, and several have a comma, which no phrase has.
proof fn names_are_no_phrase(lathe: Lathe, marks: [Int]) {
  require marks.size > 0
  claim marks.map(mark => lathe.name_of(mark)).join(", ") != any_mark
  claim marks.map(mark => lathe.name_of(mark)).join(", ") != keep_engaged

  names = marks.map(mark => lathe.name_of(mark))
  if marks.size == 1 {
    prove names.join(", ") == lathe.name_of(marks[0])
    prove signed_decimal(marks[0] + 1)[0] <= '9'
  } else {
    prove names.join(", ")[names[..names.size - 1].join(", ").size] == ','
    prove names.join(", ").has(',')
  }
}

proof fn safe_marks_are_shown(lathe: Lathe, cell: [Text], teeth: Count, job: Cut, groove: Int) {
  require lathe.dial(teeth).reaches(job, groove)
  require lathe.shows_marks(cell, lathe.dial(teeth).safe_list(job, groove))
  claim lathe.shows_safe_marks(cell, teeth, job, groove)

  dial.all_are_listed(lathe.dial(teeth), job, groove)
}

proof fn repeat_is_shown(cell: [Text], job: Cut, move: Int) {
  require carriage.is_repeat(job, move), shows_length(cell, job.drive, move)
  claim shows_repeat(cell, job)

  prove carriage.is_repeat(job, Whole { value: move }.value)
}

proof fn move_is_shown(cell: [Text], job: Cut, groove: Int, move: Int, slide: Int) {
  require carriage.is_exact(job, groove, move, slide), shows_length(cell, job.drive, move)
  claim shows_move(cell, job, groove, slide)

  prove carriage.is_exact(job, groove, Whole { value: move }.value, slide)
}
