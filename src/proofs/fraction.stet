part of fraction

// It has a point, with something before it.
spec fn has_point(text: [u8]) -> Bool { text.cut('.') is (whole, some(_)) and whole.size > 0 }

// It's this number's digits, with a point before the last `count` of them.
spec fn is_scaled(text: [u8], scaled: Int, count: Int) -> Bool {
  text.cut('.') is (whole, some(places))
    and whole.size > 0
    and places.size == count
    and are_digits(whole + places)
    and number(whole + places) == scaled
}

proof fn padding_keeps_value(n: Int, zeros: Int) {
  require n >= 0
  claim are_digits(repeated_byte('0', zeros) + decimal(n))
  claim number(repeated_byte('0', zeros) + decimal(n)) == n
}

proof fn scaled_spells(text: [u8], scaled: Int, places: Int, numerator: Int, denominator: Int) {
  require is_scaled(text, scaled, places), scaled * denominator == numerator * big.power(10, places)
  claim has_point(text) and spells_decimal(text, numerator, denominator)
}

proof fn last_zero_can_go(text: [u8], numerator: Int, denominator: Int) {
  require has_point(text), spells_decimal(text, numerator, denominator), text.ends_with("0")
  claim has_point(text[..text.size - 1])
  claim spells_decimal(text[..text.size - 1], numerator, denominator)
}

proof fn mixed_number_spells(whole: Int, part: Int, below: Int, numerator: Int, denominator: Int) {
  require whole >= 0, part >= 0, below > 0
  require (whole * below + part) * denominator == numerator * below
  claim if whole == 0 {
    spells(decimal(part) + "/" + decimal(below), numerator, denominator)
  }

  claim spells(decimal(whole) + " " + decimal(part) + "/" + decimal(below), numerator, denominator)

  decimal_back(part)
  cut_join(decimal(whole) + " " + decimal(part), '/', decimal(below))
}

pub proof fn spells_equal_value(text: [u8], amount: Fraction, numerator: Int, denominator: Int) {
  require spells(text, amount.numerator.value(), amount.denominator.value())
  require amount.equals(numerator, denominator)
  claim spells(text, numerator, denominator)
}
