import ./helpers { cut_of }

// A character for each mark: its groove, or a dot if it isn't safe.
fn face(drive: Str, teeth: Count, marks: Count, thread: Str) -> Text {
  List
    .filled_by(marks, mark => {
      if Dial { teeth, marks }.groove_at(cut_of(drive, thread), mark) is some(groove) {
        "{groove}"
      } else {
        "."
      }
    })
    .join("")
}

test "an inch dial follows the rules that machinists learn" {
  expect face("8tpi", 32, 8, "12tpi") == "00000000"    // Even threads take any line.
  expect face("8tpi", 32, 8, "13tpi") == "0.0.0.0."    // Odd threads take the numbered lines.
  expect face("8tpi", 32, 8, "11.5tpi") == "0...0..."  // Half threads take opposite lines.
  expect face("8tpi", 32, 8, "2.25tpi") == "0......."  // Quarter threads take one line.
  expect face("8tpi", 32, 8, "1.5mm") == "........"    // Metric threads take none.
}

test "a metric thread needs the right gear" {
  expect face("6mm", 14, 2, "1.75mm") == "00"
  expect face("6mm", 15, 3, "1.75mm") == "..."
  expect face("6mm", 15, 3, "1.25mm") == "000"
}

test "a dial whose turn is 127 mm catches a metric thread on an inch screw" {
  expect face("8tpi", 40, 4, "1mm") == "0..."
}

test "a mark between two drive pitches isn't safe, even where every pitch is" {
  expect face("6mm", 14, 4, "1.5mm") == "0.0."
}

test "marks tell the starts apart" {
  expect face("8tpi", 32, 8, "10tpi:2") == "01010101"
  expect face("8tpi", 32, 8, "6tpi:4") == "03210321"
  expect face("8tpi", 32, 8, "8tpi:2") == "00000000"
}

test "a mark that reaches another start on each turn isn't safe" {
  expect face("8tpi", 32, 8, "8tpi:3") == "........"
}

// Each groove's marks, plus its top slide's thread pitches.
fn places(thread: Str) -> Text? {
  routes = try Dial { teeth: 32, marks: 4 }.routes(cut_of("8tpi", thread))
  routes.map(each => "{each.way}+{each.slide}").join(" ")
}

expect places("5tpi:2") == "[0, 2]+0 [1, 3]+0"
expect places("6tpi:4") == "[0, 2]+0 [0, 2]+1 [1, 3]+0 [1, 3]+1"
expect places("8tpi:3") is none

fn turns_waited(drive: Str, teeth: Count, marks: Count, thread: Str) -> Text {
  (fitted, cut) = (Dial { teeth, marks }, cut_of(drive, thread))
  fitted.longest_wait(cut, fitted.safe_marks(cut, 0)).decimal()
}

expect turns_waited("6mm", 12, 12, "6mm") == "1"
expect turns_waited("8tpi", 32, 8, "13tpi") == "13"

// The half nuts can't close on two of the marks.
expect turns_waited("6mm", 14, 4, "1.5mm") == "28"
expect turns_waited("6mm", 14, 2, "2mm:2") == "21"  // The other mark is the second groove's.
expect turns_waited("6mm", Int.max_value(), 1, "0.6mm") == "92233720368547758070"
