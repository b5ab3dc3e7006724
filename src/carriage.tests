import ./fraction
import ./helpers { cut_of }

fn repeat_distance(drive: Str, thread: Str) -> Text {
  cut = cut_of(drive, thread)
  cut.drive.times(repeat(cut)).text()
}

expect repeat_distance("6mm", "1.5mm") == "6"
expect repeat_distance("6mm", "1.75mm") == "42"
expect repeat_distance("6mm", "2mm:4") == "24"
expect repeat_distance("8tpi", "13tpi") == "25.4"
expect repeat_distance("8tpi", "1.5mm") == "190.5"  // That is 60 drive pitches, and 127 turns.
expect repeat_distance("6mm", "20tpi") == "762"
expect repeat_distance("6tpi", "12tpi") == "4 7/30"

fn distance_back(drive: Str, thread: Str, millimeters: Str) -> Text {
  cut = cut_of(drive, thread)
  pass = fraction.parse(millimeters) else panic("a test's length is valid")
  cut.drive.times(move_back(cut, pass)).text()
}

expect distance_back("6mm", "2mm:2", "0.001") == "12"
expect distance_back("6mm", "2mm:2", "48") == "48"
expect distance_back("6mm", "2mm:2", "48.0000000000000000000000001") == "60"
expect distance_back("8tpi", "13tpi", "38.1") == "50.8"

// Each groove's drive pitches, plus its top slide's thread pitches.
fn places(drive: Str, thread: Str) -> Text {
  routes(cut_of(drive, thread)).map(each => "{each.way}+{each.slide}").join(" ")
}

expect places("6mm", "2mm:4") == "0+0 3+0 2+0 1+0"
expect places("6mm", "3mm:4") == "0+0 0+1 1+0 1+1"
expect places("6mm", "2mm:3") == "0+0 0+1 0+2"
expect places("8tpi", "1mm:2") == "0+0 40+0"

// The top slide starts from the nearest groove that the carriage reaches, and not from the first.
expect places("6mm", "2mm:6") == "0+0 0+1 0+2 1+0 1+1 1+2"
