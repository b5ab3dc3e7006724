part of chart

proof fn number_then_unit(number: [u8], unit: [u8], aid: [u8], numerator: Int, denominator: Int) {
  require fraction.spells(number, numerator, denominator), aid == "" or aid.starts_with(" (about ")
  claim measures(number + " " + unit + aid, unit, numerator, denominator)

  text = number + " " + unit + aid
  prove text[..number.size] == number
  prove text[number.size..] == " " + unit + aid
  prove is_unit(text[number.size..], unit)
}

proof fn zero_is_shown(length: Fraction) {
  claim measures("0 mm", "mm", 0, length.denominator.value())

  number_then_unit("0", "mm", "", 0, length.denominator.value())
}

proof fn both_units(metric: [u8], inches: [u8], in_inches: Fraction, length: Fraction, count: Int) {
  require measures(metric, "mm", count * length.numerator.value(), length.denominator.value())
  require measures(inches, "in", in_inches.numerator.value(), in_inches.denominator.value())
  require in_inches.equals(
    10 * (count * length.numerator.value()),
    254 * length.denominator.value(),
  )
  claim in_both_units(
    metric + " = " + inches,
    count * length.numerator.value(),
    length.denominator.value(),
  )

  numerator = 10 * (count * length.numerator.value())
  denominator = 254 * length.denominator.value()
  prove every end in 0..inches.size {
    if fraction.spells(inches[..end], in_inches.numerator.value(), in_inches.denominator.value()) {
      fraction.spells(inches[..end], numerator, denominator)
    }
  } by {
    fraction.spells_equal_value(inches[..end], in_inches, numerator, denominator)
  }

  prove measures(inches, "in", numerator, denominator)
  text = metric + " = " + inches
  prove text[..metric.size] == metric
  prove text[metric.size..metric.size + 3] == " = "
  prove text[metric.size + 3..] == inches
}
