// Words all that's printed. This file has the full chart, and its parts have the plan and what the
// two share. They number marks and grooves from 1, and the other modules from 0.
import big { Nat }
import unicode
import ./carriage
import ./cut { Cut, grooves_are_never_confused }
import ./dial { Dial }
import ./fraction { Fraction, natural }
import ./gearing { Gear }
import ./lathe { Lathe }
import ./layout { Cell, Row }
import ./mark_names { any_mark, keep_engaged }
import ./multiples { Whole }
import ./pitch { Count, Length, Step, Thread }

part cells, directions, grooves, heading, job_plan, plan_sheet, reading, proofs/chart

const groove_titles: [Str] = ["Method", "Groove", "Safe marks or distance", "Top slide"]

// Every mark is tried for every groove, and may be printed in its row. So a thread's time and
// memory grow as marks times starts. This is far more than any lathe has, and takes seconds.
pub const max_marks_times_starts = 1_000_000

pub fn wall_chart(lathe: Lathe, threads: [Thread], steps: [Step]) -> Text {
  proved require every thread in threads { lathe.marks * thread.starts <= max_marks_times_starts }
  proved require every step in steps { threads.has(step.thread) }

  // No mark is listed by a number of the chart's own until it has said how to count them.
  claim result.starts_with(
    heading(lathe) + below_heading(lathe) + same_groove_table(lathe, threads)
  )

  // However many starts a thread has, it gets its lead and its grooves.
  claim every thread in threads {
    if thread.starts > 1 { result.contains(grooves_table(lathe, thread)) }
  }

  // Only a travel makes a move too far, and only a second start needs the top slide.
  claim if lathe.travel is not none { result.contains(what_too_far_means()) }
  claim every thread in threads {
    if thread.starts > 1 { result.contains(how_to_set_top_slide()) }
  }

  claim if steps.size > 0 {
    result.ends_with("\n" + job_plan(lathe, steps, chosen_gears(lathe, steps)))
  }

  var sections = opening_sections(lathe)
  sections.push(same_groove_table(lathe, threads))
  spec opening = sections
  sections.push(same_groove_directions(lathe))

  multi_start = threads.filter(thread => thread.starts > 1)
  sections.append(multi_start.map(thread => grooves_table(lathe, thread)))
  if not multi_start.is_empty() { sections.push(grooves_directions) }
  if not steps.is_empty() {
    sections.push(job_plan(lathe, steps, chosen_gears(lathe, steps)))
  }

  proof joined_starts_with(sections, opening)
  proof joined_has_each(sections)
  sections.join("\n")
}

fn same_groove_table(lathe: Lathe, threads: [Thread]) -> Text {
  rows = threads.flat_map(thread => same_groove_rows(lathe, thread))
  layout.ruled_table(["Thread", "Gear", "Safe marks", "Carriage distance"], rows)
}

// Each row has the thread, the gear, the safe marks and the carriage distance. Only the first
// gives the thread and the distance.
fn same_groove_rows(lathe: Lathe, thread: Thread) -> List<Row> {
  spec asked = lathe.cut(thread)
  claim result.size > 0 and result[0].size == 4 and result[0][0] == [thread.text()]
  claim shows_repeat(lathe, result[0][3], asked)
  claim shows_gears(lathe, result, asked)
  claim every at in 1..result.size { result[at].size == 3 and result[at][0].size == 0 }

  // Nobody is told to open the half nuts without a safe mark, or to keep them closed with one.
  claim every row in result {
    row.size >= 3 and (row[2] == [keep_engaged]) == (useful_gears(lathe, asked).size == 0)
  }

  cut = lathe.cut(thread)
  var rows = gear_rows(lathe, cut)
  repeat = carriage.repeat(cut)
  distance = move_cell(lathe, cut, repeat)
  rows[0][0] = [thread.text()]
  rows[0].push(distance)
  rows
}

fn gear_rows(lathe: Lathe, cut: Cut) -> List<Row> {
  claim result.size > 0 and every row in result { row.size == 3 and row[0].size == 0 }
  claim shows_gears(lathe, result, cut)

  var rows = List<Row>()
  for done, teeth in lathe.gears {
    spec useful = lathe.gears[..done].filter(each => dial_with(lathe, each).reaches(cut, 0))

    invariant rows.size == useful.size
    invariant every at, row in rows { shows_gear(lathe, row, useful[at], cut) }

    safe = Dial { teeth, marks: lathe.marks }.safe_marks(cut, 0)
    if safe.is_empty() { continue }

    marks = marks_cell(lathe, safe)
    proof safe_marks_are_shown(lathe, marks, teeth, cut, 0)
    rows.push([[], ["{teeth}"], marks])
  }

  if rows.is_empty() { rows.push([[], ["-"], [keep_engaged]]) }

  rows
}

fn grooves_table(lathe: Lathe, thread: Thread) -> Text {
  spec asked = lathe.cut(thread)
  claim gives_lead(result, thread.text(), asked.pitch, thread.starts)
  claim result.ends_with("\n\n" + layout.ruled_table(groove_titles, groove_rows(lathe, asked)))

  cut = lathe.cut(thread)
  spacing = pitches_cell(cut, 1).join(" ")
  grooves = layout.ruled_table(groove_titles, groove_rows(lathe, cut))
  "GROOVES OF {thread.text()}\nPitch  {spacing}\nLead   {lead_text(cut)}\n\n{grooves}"
}

fn groove_rows(lathe: Lathe, cut: Cut) -> List<Row> {
  claim result == methods(lathe, cut).flat_map(method => method)

  // Whatever the dial can do, no groove is left without a way to cut it.
  claim result.size >= cut.starts
    and is_method_by_carriage(lathe, result[result.size - cut.starts..], cut)

  // A flat_map would copy every row.
  found = methods(lathe, cut)
  spec all = found
  var rows = List<Row>()
  for done, method in take found {
    invariant rows == all[..done].flat_map(each => each)

    rows.append(method)
  }

  rows
}

// Returns the rows of each way to cut all the grooves.
fn methods(lathe: Lathe, cut: Cut) -> List<List<Row>> {
  spec useful = useful_gears(lathe, cut)
  claim result.size == max(useful.size, 1) + 1
  claim every at, teeth in useful { is_method_by_marks(lathe, result[at], teeth, cut) }
  claim if useful.size == 0 { is_method_engaged(result[0], cut) }
  claim is_method_by_carriage(lathe, result[result.size - 1], cut)

  var found = List<List<Row>>()
  for done, teeth in lathe.gears {
    spec so_far = lathe.gears[..done].filter(each => dial_with(lathe, each).reaches(cut, 0))

    invariant found.size == so_far.size
    invariant every at, rows in found { is_method_by_marks(lathe, rows, so_far[at], cut) }

    if rows_by_marks(lathe, cut, teeth) is some(rows) {
      found.push(titled("Marks, gear {teeth}", rows))
    }
  }

  if found.is_empty() { found.push(titled("No mark works", rows_engaged(cut))) }

  found.push(titled("By carriage", rows_by_carriage(lathe, cut)))
  found
}

// Adds the Method column.
fn titled(title: Str, take rows: List<Row>) -> List<Row> {
  proved require every row in rows { row.size == 3 }
  claim is_titled(result, title) and untitled(result) == old rows

  for at, edit row in rows {
    row.reserve_exact(1)  // There may be a million rows, so none is left with room to spare.
    row.insert(0, if at == 0 { [title] } else { [] })
  }

  rows
}
