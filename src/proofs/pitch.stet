part of pitch

pub proof fn overrun_in_millimeters(
  length: Length,
  millimeters: Fraction,
  numerator: Int,
  denominator: Int,
) {
  require millimeters.equals(
    length.amount.numerator.value() * if length.unit is :inches { 254 } else { 10 },
    10 * length.amount.denominator.value(),
  )

  spec ahead =
    numerator * millimeters.denominator.value() - millimeters.numerator.value() * denominator
  claim (overrun(length, numerator, denominator) > 0) == (ahead > 0)
  claim (overrun(length, numerator, denominator) < 0) == (ahead < 0)
}
