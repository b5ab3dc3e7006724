// Exact fractions of any size, as people type and read them.
import big { Nat }
import ./multiples { common_divisor }

part proofs/fraction

pub type Positive = Nat where not it.is_zero()

// It needn't be in lowest terms, so `==` doesn't compare values.
pub data Fraction { numerator: Positive, denominator: Positive }

pub fn natural(n: Int) -> Nat {
  require n >= 0
  claim result.value() == n

  Nat.from_u64(u64(n))
}

pub fn divide(dividend: Nat, divisor: Positive) -> big.NatDivision {
  claim result.quotient.value() == dividend.value() / divisor.value()
  claim result.remainder.value() == dividend.value() % divisor.value()

  dividend.div_rem(divisor) else panic("a positive divisor isn't zero")
}

pub fn divide_up(dividend: Nat, divisor: Positive) -> Nat {
  claim (result.value() - 1) * divisor.value()
    < dividend.value()
    <= result.value() * divisor.value()

  division = divide(dividend, divisor)
  if division.remainder.is_zero() { division.quotient } else { division.quotient.add(natural(1)) }
}

pub spec fn Fraction.equals(self, numerator: Int, denominator: Int) -> Bool {
  @numerator.value() * denominator == numerator * @denominator.value()
}

pub fn Fraction.times(self, factor: Positive) -> Fraction {
  Fraction { numerator: @numerator.mul(factor), denominator: @denominator }
}

pub fn Fraction.over(self, divisor: Positive) -> Fraction {
  Fraction { numerator: @numerator, denominator: @denominator.mul(divisor) }
}

pub fn Fraction.reciprocal(self) -> Fraction {
  Fraction { numerator: @denominator, denominator: @numerator }
}

pub fn Fraction.exceeds(self, other: Fraction) -> Bool {
  @numerator.mul(other.denominator).compare(other.numerator.mul(@denominator)) > 0
}

// A person who reads the text, such as 8, 1.25, 3/16 or 1 62/65, gets exactly this value.
pub spec fn spells(text: [u8], numerator: Int, denominator: Int) -> Bool {
  (above, some(below)) = text.cut('/') else return spells_decimal(text, numerator, denominator)
  (whole, part) = if above.cut(' ') is (before, some(after)) {
    (before, after)
  } else {
    ("", above)
  }

  are_digits(whole)
    and are_digits(part)
    and are_digits(below)
    and number(below) > 0
    and (number(whole) * number(below) + number(part)) * denominator == numerator * number(below)
}

pub spec fn spells_decimal(text: [u8], numerator: Int, denominator: Int) -> Bool {
  (whole, after_point) = text.cut('.')
  places = after_point else ""
  (whole + places).size > 0
    and are_digits(whole + places)
    and number(whole + places) * denominator == numerator * big.power(10, places.size)
}

// The decimal has this many places, and is off by at most half of the last one.
pub spec fn rounds(text: [u8], places: Size, numerator: Int, denominator: Int) -> Bool {
  (whole, some(after_point)) = text.cut('.') else return false
  scaled = number(whole + after_point)
  error = scaled * denominator - numerator * big.power(10, places)
  is_scaled(text, scaled, places) and -denominator <= 2 * error <= denominator
}

pub spec fn are_digits(text: [u8]) -> Bool {
  every c in text { '0' <= c <= '9' }
}

pub spec fn number(digits: [u8]) -> Int { value_of_digits(digits, 10) }

// Reads a number above zero, such as 8, 1.25, .5 or 3/16.
pub fn parse(text: Str) -> Fraction? {
  claim if result is some(amount) {
    spells(text, amount.numerator.value(), amount.denominator.value())
  }

  if text.cut('/') is (above, some(below)) {
    return Fraction { numerator: try parse_positive(above), denominator: try parse_positive(below) }
  }

  (whole, after_point) = text.cut('.')
  places = after_point else ""
  Fraction {
    numerator: try parse_positive("{whole}{places}"),
    denominator: natural(10).pow(places.size),
  }
}

fn parse_positive(digits: Str) -> Positive? {
  claim if result is some(n) {
    digits.size > 0 and are_digits(digits) and n.value() == number(digits)
  }

  Positive.of(try Nat.parse_decimal(digits, max_digits: digits.size))
}

// Writes the exact value: as a decimal if that ends, and otherwise as in 1 62/65.
pub fn Fraction.text(self) -> Text {
  claim spells(result, @numerator.value(), @denominator.value())

  if @decimal() is some(decimal) { return decimal }

  common = common_divisor(@numerator, @denominator)
  denominator = divide(@denominator, common).quotient
  spec below = denominator.value()
  mixed = divide(divide(@numerator, common).quotient, denominator)
  proof mixed_number_spells(
    mixed.quotient.value(),
    mixed.remainder.value(),
    below,
    @numerator.value(),
    @denominator.value(),
  )
  part = "{mixed.remainder.decimal()}/{denominator.decimal()}"
  if mixed.quotient.is_zero() { part } else { "{mixed.quotient.decimal()} {part}" }
}

// Returns none if the decimal never ends.
pub fn Fraction.decimal(self) -> Text? {
  claim if result is some(text) {
    spells_decimal(text, @numerator.value(), @denominator.value())
  }

  // A decimal that ends needs at most a place for each factor of 2 or 5 in the denominator.
  places = @denominator.bit_length()
  scaled = divide(@numerator.mul(natural(10).pow(places)), @denominator)
  if not scaled.remainder.is_zero() { return none }

  spec quotient = scaled.quotient.value()
  var digits = with_point(scaled.quotient, places)

  // Nothing was left over, so these digits are exact before any zeros are dropped.
  proof scaled_spells(digits, quotient, places, @numerator.value(), @denominator.value())

  while digits.ends_with("0") {
    // A zero after the point can go without changing the value.
    invariant has_point(digits) and spells_decimal(digits, @numerator.value(), @denominator.value())

    proof last_zero_can_go(digits, @numerator.value(), @denominator.value())
    digits.truncate(digits.size - 1)
  }

  copy digits.trim_suffix(".")
}

// Writes the nearest decimal with this many places. A half is rounded up.
pub fn Fraction.rounded(self, places: Size) -> Text {
  claim rounds(result, places, @numerator.value(), @denominator.value())

  doubled = @numerator.mul(natural(10).pow(places)).shl(1)
  with_point(divide(doubled.add(@denominator), @denominator.shl(1)).quotient, places)
}

fn with_point(scaled: Nat, places: Size) -> Text {
  claim is_scaled(result, scaled.value(), places)

  digits = scaled.decimal().pad_start(places + 1, '0')
  point = digits.size - places
  proof padding_keeps_value(scaled.value(), places + 1 - decimal(scaled.value()).char_count())
  "{digits[..point]}.{digits[point..]}"
}
