part of chart

proof fn number_then_unit(number: [u8], unit: [u8], numerator: Int, denominator: Int) {
  require fraction.spells(number, numerator, denominator)
  claim measures(number + " " + unit, unit, numerator, denominator)
}

proof fn zero_is_shown(length: Fraction) {
  claim measures("0 mm", "mm", 0, length.denominator.value())
}

proof fn both_units(metric: [u8], inches: [u8], in_inches: Fraction, length: Fraction, count: Int) {
  require measures(metric, "mm", count * length.numerator.value(), length.denominator.value())
  require measures(inches, "in", in_inches.numerator.value(), in_inches.denominator.value())
  require in_inches.equals(
    10 * (count * length.numerator.value()),
    254 * length.denominator.value(),
  )
  claim in_both_units(
    metric + " = " + inches,
    count * length.numerator.value(),
    length.denominator.value(),
  )

  numerator = 10 * (count * length.numerator.value())
  denominator = 254 * length.denominator.value()
  prove every end in 0..inches.size {
    if fraction.spells(inches[..end], in_inches.numerator.value(), in_inches.denominator.value()) {
      fraction.spells(inches[..end], numerator, denominator)
    }
  } by {
    fraction.spells_equal_value(inches[..end], in_inches, numerator, denominator)
  }

  prove every end in 0..inches.size {
    if is_unit(inches[end..], "in", in_inches.numerator.value(), in_inches.denominator.value()) {
      is_unit(inches[end..], "in", numerator, denominator)
    }
  }

  text = metric + " = " + inches
  prove text[..metric.size] == metric
}

proof fn joins_in_two(names: [[u8]], at: Int) {
  require 0 <= at < names.size
  decreases names.size
  claim if at > 0 {
    names.join(", ") == names[..at].join(", ") + ", " + names[at..].join(", ")
  }

  if at < names.size - 1 { joins_in_two(names[..names.size - 1], at) }
}

proof fn joined_starts_with(sections: [[u8]], opening: [[u8]]) {
  require opening.is_prefix_of(sections)
  decreases sections.size
  claim sections.join("\n").starts_with(opening.join("\n"))

  if opening.size < sections.size { joined_starts_with(sections[..sections.size - 1], opening) }
}

proof fn joined_has_each(sections: [[u8]]) {
  decreases sections.size
  claim every section in sections { sections.join("\n").contains(section) }

  if sections.size > 1 { joined_has_each(sections[..sections.size - 1]) }
}

proof fn safe_marks_are_shown(lathe: Lathe, cell: [Text], teeth: Count, cut: Cut, groove: Int) {
  require dial_with(lathe, teeth).reaches(cut, groove)
  require shows_marks(lathe, cell, dial_with(lathe, teeth).safe_list(cut, groove))
  claim shows_safe_marks(lathe, cell, teeth, cut, groove)

  dial.all_are_listed(dial_with(lathe, teeth), cut, groove)
}

proof fn move_back_is_unique(cut: Cut, pass: Length, first: Int, second: Int) {
  require is_move_back(cut, pass, first), is_move_back(cut, pass, second)
  claim first == second
}

proof fn slid_grooves_need_top_slide(lathe: Lathe, cut: Cut, choice: Gear?) {
  require suits(lathe, choice, cut)
  claim uses_top_slide(cut, choice) == needs_top_slide(lathe, cut, choice)

  if cut.starts > 1 { grooves_are_never_confused(cut, 0, 0, 1) }
}
