// How the chart and the plan by itself both begin.
part of chart

// Whatever lists marks has to begin with these.
fn opening_sections(lathe: Lathe) -> List<Text> {
  claim 1 <= result.size <= 2 and result.join("\n") + "\n" == heading(lathe) + below_heading(lathe)

  var sections: List<Text> = [heading(lathe)]
  if lathe.names is none and lathe.marks > 1 { sections.push(counting_directions(lathe)) }

  sections
}

fn heading(lathe: Lathe) -> Text {
  names = if lathe.names is some(listed) { ": {listed.join(", ")}" } else { "" }
  var rows: List<List<Text>> = [
    ["Drive screw", lathe.drive.text()],
    ["Dial", "{lathe.marks.with_noun("mark", "marks")}, evenly spaced{names}"],
    ["Dial gears", "{lathe.gears.map(teeth => "{teeth}").join(", ")} teeth"],
  ]

  if lathe.travel is some(travel) { rows.push(["Travel", travel.text()]) }

  "CATCH THE SAME THREAD AGAIN\n\n{unicode.format_table(rows, [])}"
}
