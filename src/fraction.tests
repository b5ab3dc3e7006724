type Term = Int where 1 <= it <= 100_000

fn reprinted(text: Str) -> Text? { parse(text)?.text() }

expect reprinted("8") == "8"
expect reprinted("100") == "100"
expect reprinted("1.250") == "1.25"
expect reprinted(".05") == "0.05"
expect reprinted("3/16") == "0.1875"
expect reprinted("2/12") == "1/6"
expect reprinted("254/130") == "1 62/65"

expect reprinted("1.0000000000000000000000000000000000000001")
  == "1.0000000000000000000000000000000000000001"

expect parse("2/3")?.rounded(3) == "0.667"
expect parse("1/3000")?.rounded(3) == "0.000"
expect parse("29999/3000")?.rounded(3) == "10.000"

test "anything but a plain number above zero is refused" {
  text = each(
    "",
    ".",
    "0",
    "0.0",
    "0/3",
    "3/0",
    "-1",
    "+1",
    "1e3",
    "1,5",
    "1.2.3",
    "1/2/3",
    "1.5/2",
    "1 1/2",
    "1-1/2",
    "/2",
    "2/",
    "１",
  )
  expect parse(text) is none
}

test "what's printed has exactly the fraction's value" (numerator: Term, denominator: Term) {
  text = Fraction { numerator: natural(numerator), denominator: natural(denominator) }.text()
  (whole, part) = if text.cut(' ') is (before, some(after)) {
    (before, after)
  } else {
    ("0", text[..])
  }

  printed = parse(part) else panic("it reads back")
  wholes = Nat.parse_decimal(whole) else panic("it reads back")
  expect printed.numerator.add(wholes.mul(printed.denominator)).mul(natural(denominator))
    == printed.denominator.mul(natural(numerator))
}
