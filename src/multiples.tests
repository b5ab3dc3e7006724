import ./fraction { natural }

type Length = Int where 1 <= it <= 1000

test "it agrees with taking a step at a time" (step: Length, span: Length) {
  var count = 1
  while count * step % span != 0 { count += 1 }
  expect fewest_steps(natural(step), natural(span)) == natural(count)
}

expect fewest_steps(natural(6).pow(90), natural(10).pow(90)) == natural(5).pow(90)
