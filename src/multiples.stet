// Common divisors and multiples of numbers of any size.
import big { Nat }
import ./fraction { Positive, divide }

part proofs/multiples

// Returns how many steps it first takes to cover a whole number of spans. The multiples of that
// count do so too, and no other count does.
pub fn fewest_steps(step: Positive, span: Positive) -> Positive {
  claim is_period(result.value(), step.value(), span.value())

  steps = divide(span, common_divisor(span, step)).quotient
  prove every count: Whole {
    decides(steps.value(), step.value(), span.value(), count.value)
  } by {
    steps_cover_spans(count.value, step.value(), span.value())
  }

  steps
}

// Any whole number, with no limit on its size.
pub spec data Whole { value: Int }

pub spec fn is_period(period: Int, step: Int, span: Int) -> Bool {
  period > 0 and span > 0 and every count: Whole { decides(period, step, span, count.value) }
}

spec fn decides(period: Int, step: Int, span: Int, count: Int) -> Bool {
  period > 0 and span > 0 and (count * step % span == 0) == (count % period == 0)
}

// This is Euclid's algorithm. The library has a gcd too, but that one isn't proved.
pub fn common_divisor(first: Positive, second: Nat) -> Positive {
  claim result.value() == gcd(first.value(), second.value())
  claim first.value() % result.value() == 0 and second.value() % result.value() == 0 by {
    gcd_divides(first.value(), second.value())
  }

  var divisor: Nat = first, rest = second
  while divisor.div_rem(rest) is some(division) {
    divisor = division.remainder
    swap(edit divisor, edit rest)
  }

  divisor
}
