// Exact fractions of any size, as people type and read them.
import big { Nat }

pub type Positive = Nat where not it.is_zero()

// It needn't be in lowest terms, so `==` doesn't compare values.
pub data Fraction { numerator: Positive, denominator: Positive }

pub fn natural(n: Int) -> Nat {
  require n >= 0
  claim result.value() == n

  Nat.from_u64(u64(n))
}

pub fn divide(dividend: Nat, divisor: Positive) -> big.NatDivision {
  claim result.quotient.value() == dividend.value() / divisor.value()
  claim result.remainder.value() == dividend.value() % divisor.value()

  dividend.div_rem(divisor) else panic("a positive divisor isn't zero")
}

pub spec fn Fraction.equals(self, numerator: Int, denominator: Int) -> Bool {
  @numerator.value() * denominator == numerator * @denominator.value()
}

pub fn Fraction.times(self, factor: Positive) -> Fraction {
  Fraction { numerator: @numerator.mul(factor), denominator: @denominator }
}

pub fn Fraction.over(self, divisor: Positive) -> Fraction {
  Fraction { numerator: @numerator, denominator: @denominator.mul(divisor) }
}

pub fn Fraction.reciprocal(self) -> Fraction {
  Fraction { numerator: @denominator, denominator: @numerator }
}

// Reads a number above zero, such as 8, 1.25, .5 or 3/16.
pub fn parse(text: Str) -> Fraction? {
  if text.cut('/') is (above, some(below)) {
    return Fraction { numerator: try parse_positive(above), denominator: try parse_positive(below) }
  }

  (whole, after_point) = text.cut('.')
  places = after_point else ""
  Fraction {
    numerator: try parse_positive("{whole}{places}"),
    denominator: natural(10).pow(places.size),
  }
}

fn parse_positive(digits: Str) -> Positive? {
  Positive.of(try Nat.parse_decimal(digits, max_digits: digits.size))
}

// Writes the exact value: as a decimal if that ends, and otherwise as in 1 62/65.
pub fn Fraction.text(self) -> Text {
  if @decimal() is some(decimal) { return decimal }

  common = @numerator.gcd(@denominator)
  denominator = divide(@denominator, common).quotient
  mixed = divide(divide(@numerator, common).quotient, denominator)
  part = "{mixed.remainder}/{denominator}"
  if mixed.quotient.is_zero() { part } else { "{mixed.quotient} {part}" }
}

// Returns none if the decimal never ends.
pub fn Fraction.decimal(self) -> Text? {
  // A decimal that ends needs at most a place for each factor of 2 or 5 in the denominator.
  places = @denominator.bit_length()
  scaled = divide(@numerator.mul(natural(10).pow(places)), @denominator)
  if not scaled.remainder.is_zero() { return none }

  var digits = with_point(scaled.quotient, places)
  while digits.ends_with("0") { _ = digits.pop() }
  copy digits.trim_suffix(".")
}

// Writes the nearest decimal with this many places. A half is rounded up.
pub fn Fraction.rounded(self, places: Size) -> Text {
  doubled = @numerator.mul(natural(10).pow(places)).shl(1)
  with_point(divide(doubled.add(@denominator), @denominator.shl(1)).quotient, places)
}

fn with_point(scaled: Nat, places: Size) -> Text {
  digits = scaled.decimal().pad_start(places + 1, '0')
  point = digits.size - places
  "{digits[..point]}.{digits[point..]}"
}
