fn in_millimeters(text: Str) -> Text? { parse_pitch(text)?.millimeters().text() }

expect in_millimeters("1.5mm") == "1.5"
expect in_millimeters("1.5 mm") == "1.5"
expect in_millimeters("1in") == "25.4"
expect in_millimeters("1/8in") == "3.175"
expect in_millimeters("8tpi") == "3.175"
expect in_millimeters("13tpi") == "1 62/65"
expect in_millimeters("11.5tpi") == "2 24/115"

expect fraction.parse("2").map(length => millimeters_to_inches(length).text()) == "10/127"

expect parse_length("40.0mm")?.text() == "40 mm"
expect parse_length("4/3in")?.text() == "1 1/3 in"
expect parse_length("8tpi") is none

expect parse_thread("2mm")?.text() == "2 mm"
expect parse_thread("2mm:1")?.text() == "2 mm"
expect parse_thread("8tpi:3")?.text() == "8 tpi, 3 starts"

test "a thread needs a pitch above zero, a unit and at least one start" {
  text = each(
    "",
    "2",
    "mm",
    "2cm",
    "0mm",
    "0tpi",
    "-2mm",
    "2mmmm",
    "2mm:",
    "2mm:0",
    "2mm:-1",
    "2mm:1.5",
    "2mm:2:2",
    ":2",
    "2mm:99999999999999999999",
  )
  expect parse_thread(text) is none
}
