part of multiples

spec fn gcd(a: Int, b: Int) -> Int {
  decreases b
  claim if a > 0 { result > 0 }

  if b <= 0 { a } else { gcd(b, a % b) }
}

proof fn gcd_divides(a: Int, b: Int) {
  require a > 0, b >= 0
  decreases b
  claim a % gcd(a, b) == 0 and b % gcd(a, b) == 0

  if b > 0 { gcd_divides(b, a % b) }
}

// Whatever divides a multiple of two numbers divides the same multiple of their gcd.
proof fn divides_multiple_of_gcd(a: Int, b: Int, count: Int, span: Int) {
  require a > 0, b >= 0, span > 0, count * a % span == 0, count * b % span == 0
  decreases b
  claim count * gcd(a, b) % span == 0

  if b > 0 {
    // Euclid's step keeps the multiple: the remainder is `a` less some number of `b`s.
    prove count * (a % b) == (count * a / span - a / b * (count * b / span)) * span
    divides_multiple_of_gcd(b, a % b, count, span)
  }
}

proof fn lengths_cover_spans(count: Int, length: Int, span: Int) {
  require length > 0, span > 0
  claim span / gcd(span, length) > 0
    and (count * length % span == 0) == (count % (span / gcd(span, length)) == 0)

  gcd_divides(span, length)
  common = gcd(span, length)
  period = span / common
  cancel_factor(count, period, common)
  if count * length % span == 0 { divides_multiple_of_gcd(span, length, count, span) }
}

proof fn cancel_factor(a: Int, b: Int, factor: Int) {
  require b > 0, factor > 0
  claim (a * factor % (b * factor) == 0) == (a % b == 0)
}

pub proof fn period_decides(period: Int, length: Int, span: Int, count: Int) {
  require is_period(period, length, span)
  claim (count * length % span == 0) == (count % period == 0)

  prove decides(period, length, span, Whole { value: count }.value)
}
