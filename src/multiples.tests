import ./fraction { natural }

type Length = Int where 1 <= it <= 1000

test "it agrees with adding one length at a time" (length: Length, span: Length) {
  var count = 1
  while count * length % span != 0 { count += 1 }
  expect period_of(natural(length), natural(span)) == natural(count)
}

expect period_of(natural(6).pow(90), natural(10).pow(90)) == natural(5).pow(90)
