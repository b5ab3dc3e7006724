// Common divisors and multiples of numbers of any size.
import big { Nat }
import ./fraction { Positive, divide }

part proofs/multiples

// Returns how many of the length it first takes to cover a whole number of spans. The multiples of
// that count do so too, and no other count does.
pub fn period_of(length: Positive, span: Positive) -> Positive {
  claim is_period(result.value(), length.value(), span.value())

  period = divide(span, common_divisor(span, length)).quotient
  prove every count: Whole {
    decides(period.value(), length.value(), span.value(), count.value)
  } by {
    lengths_cover_spans(count.value, length.value(), span.value())
  }

  period
}

// Any whole number, with no limit on its size.
pub spec data Whole { value: Int }

pub spec fn is_period(period: Int, length: Int, span: Int) -> Bool {
  period > 0 and span > 0 and every count: Whole { decides(period, length, span, count.value) }
}

spec fn decides(period: Int, length: Int, span: Int, count: Int) -> Bool {
  period > 0 and span > 0 and (count * length % span == 0) == (count % period == 0)
}

// This is Euclid's algorithm. The library has a gcd too, but that one isn't proved.
pub fn common_divisor(first: Positive, second: Nat) -> Positive {
  claim result.value() == gcd(first.value(), second.value())
  claim first.value() % result.value() == 0 and second.value() % result.value() == 0 by {
    gcd_divides(first.value(), second.value())
  }

  var divisor: Nat = first, rest = second
  while divisor.div_rem(rest) is some(division) {
    divisor = division.remainder
    swap(edit divisor, edit rest)
  }

  divisor
}
