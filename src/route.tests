fn routes(direct: List<Char?>) -> Text {
  to_every_groove(direct).map(route => "{route.way}+{route.slide}").join(" ")
}

expect routes(['a']) == "a+0"
expect routes(['a', 'b', 'c']) == "a+0 b+0 c+0"
expect routes(['a', none, none]) == "a+0 a+1 a+2"
expect routes(['a', none, 'c', none]) == "a+0 a+1 c+0 c+1"
