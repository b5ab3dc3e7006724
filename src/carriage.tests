import ./helpers { cut_of }

fn repeat_distance(drive: Str, thread: Str) -> Text {
  job = cut_of(drive, thread)
  job.drive.times(repeat(job)).text()
}

expect repeat_distance("6mm", "1.5mm") == "6"
expect repeat_distance("6mm", "1.75mm") == "42"
expect repeat_distance("6mm", "2mm:4") == "24"
expect repeat_distance("8tpi", "13tpi") == "25.4"
expect repeat_distance("8tpi", "1.5mm") == "190.5"  // That is 60 drive pitches, and 127 turns.
expect repeat_distance("6mm", "20tpi") == "762"
expect repeat_distance("6tpi", "12tpi") == "4 7/30"
