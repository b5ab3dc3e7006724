// Lays out the wall chart. It numbers marks and grooves from 1, and the other modules from 0.
import unicode
import ./carriage
import ./cut { Cut }
import ./dial { Dial }
import ./fraction { Fraction }
import ./pitch { Count, Pitch, Thread }

pub data Lathe { drive: Pitch, gears: List<Count>, marks: Count }

const keep_engaged = "KEEP THE DRIVE ENGAGED"
const marks_per_line = 8

pub fn wall_chart(lathe: Lathe, threads: [Thread]) -> Text {
  [heading(lathe), same_groove_table(lathe, threads), directions()].join("\n")
}

fn heading(lathe: Lathe) -> Text {
  rows: List<List<Text>> = [
    ["Drive screw", lathe.drive.text()],
    ["Dial", "{lathe.marks.with_noun("mark", "marks")}, evenly spaced"],
    ["Dial gears", "{lathe.gears.map(teeth => "{teeth}").join(", ")} teeth"],
  ]

  "CATCH THE SAME THREAD AGAIN\n\n{unicode.format_table(rows, [])}"
}

fn same_groove_table(lathe: Lathe, threads: [Thread]) -> Text {
  var rows: List<List<Text>> = [["Thread", "Gear", "Safe marks", "Carriage distance"]]
  for thread in threads {
    job = Cut.new(lathe.drive, thread)
    repeat = distance(lathe, thread, job.drive.times(carriage.repeat(job)))
    for line, (gear, marks) in gear_lines(lathe, job) {
      rows.push(if line == 0 { [thread.text(), gear, marks, repeat] } else { ["", gear, marks] })
    }
  }

  ruled_table(rows)
}

// Returns the cells of the columns for the gear and the marks. A gear that's no use is left out.
fn gear_lines(lathe: Lathe, job: Cut) -> List<(Text, Text)> {
  var lines = List<(Text, Text)>()
  for teeth in lathe.gears {
    safe = Dial { teeth, marks: lathe.marks }.safe_marks(job, 0)
    for line, marks in mark_lines(lathe, safe) {
      lines.push((if line == 0 { "{teeth}" } else { "" }, marks))
    }
  }

  if lines.is_empty() { [("-", keep_engaged)] } else { lines }
}

fn mark_lines(lathe: Lathe, marks: [Int]) -> List<Text> {
  if marks.size == lathe.marks and marks.size > 1 { return ["any mark"] }

  marks.chunks(marks_per_line).map(line => line.map(mark => "{mark + 1}").join(", "))
}

// Gives inches too, unless the lathe and the thread are both metric.
fn distance(lathe: Lathe, thread: Thread, millimeters: Fraction) -> Text {
  metric = measurement(millimeters, "mm", places: 3)
  if lathe.drive.unit is :millimeters and thread.pitch.unit is :millimeters { return metric }

  "{metric} = {measurement(pitch.millimeters_to_inches(millimeters), "in", places: 4)}"
}

// A fraction such as 62/65 is on no scale, so a rounded decimal goes beside it.
fn measurement(amount: Fraction, unit: Str, places: Size) -> Text {
  exact = "{amount.text()} {unit}"
  if amount.decimal() is none { "{exact} (about {amount.rounded(places)})" } else { exact }
}

// Draws a line under the first row.
fn ruled_table(take rows: List<List<Text>>) -> Text {
  rows.insert(1, rows[0].map(title => "-".repeat(title.size)))
  unicode.format_table(rows, [])
}

fn directions() -> Text {
  """
    MARKS: Fit the gear, and take the first pass on mark 1. Take each later pass
      on a safe mark. Don't shift any gear or lift the dial until the part is done.
    {keep_engaged}: No mark works. Leave the half nuts closed, back the
      tool out, and reverse the spindle to return.
    CARRIAGE DISTANCE: Only with the spindle stopped. Open the half nuts, move the
      carriage this far or a multiple of it, and close them before you restart.

    """
}
