// Words the plan of a job, which follows the chart or is printed by itself.
part of chart

const step_titles: [Str] = ["Groove", "Safe marks", "Top slide"]

// The plan without the chart, to clip to the lathe. The gearbox is set by a thread's lead, which
// its step doesn't give, so that's kept from the tables of grooves. The directions that the plan
// needs are kept too, since the chart on the wall may not have them.
pub fn plan_sheet(lathe: Lathe, steps: [Step]) -> Text {
  proved require every step in steps { lathe.marks * step.thread.starts <= max_marks_times_starts }
  spec chosen = chosen_gears(lathe, steps)

  // The plan is the very text that ends the wall chart.
  claim result.ends_with("\n" + job_plan(lathe, steps, chosen))

  // As on the wall chart, nobody is left to guess how the marks are counted, or what a lead is.
  claim result.starts_with(heading(lathe) + below_heading(lathe))
  claim every step in steps {
    if step.thread.starts > 1 { result.contains(lead_line(lathe, step.thread)) }
  }

  // Just above the plan, it says what to do about a move that's too far and a top slide setting.
  spec directions = directions_for(
    any step in steps { moves_back_too_far(lathe, lathe.cut(step.thread), step.pass) },
    any at, step in steps { needs_top_slide(lathe, lathe.cut(step.thread), chosen[at]) },
  )
  spec above_plan = if directions.size == 0 { "" } else { directions + "\n" }
  claim result.ends_with("\n" + above_plan + job_plan(lathe, steps, chosen))

  // If there's no lead to give, there's nothing else on the sheet.
  claim if every step in steps { step.thread.starts == 1 } {
    result == heading(lathe) + below_heading(lathe) + above_plan + job_plan(lathe, steps, chosen)
  }

  var sections = opening_sections(lathe)
  multi_start = steps.filter(step => step.thread.starts > 1)
  prove if every step in steps { step.thread.starts == 1 } { multi_start.is_empty() }
  leads = multi_start.map(step => lead_line(lathe, step.thread))
  if not leads.is_empty() { sections.push(leads.join("\n") + "\n") }

  spec opening = sections
  prove every step in steps {
    if step.thread.starts > 1 { opening.join("\n").contains(lead_line(lathe, step.thread)) }
  } by {
    joined_has_each(leads)
  }

  prove if multi_start.is_empty() {
    opening.join("\n") + "\n" == heading(lathe) + below_heading(lathe)
  }

  choices = chosen_gears(lathe, steps)
  needed = plan_directions(lathe, steps, choices)
  if not needed.is_empty() { sections.push(needed) }

  sections.push(job_plan(lathe, steps, choices))
  prove sections.join("\n")
    == opening.join("\n") + "\n" + above_plan + job_plan(lathe, steps, chosen)
  sections.join("\n")
}

fn plan_directions(lathe: Lathe, steps: [Step], choices: [Gear?]) -> Text {
  proved require suits_job(lathe, choices, steps)
  claim result == directions_for(
    any step in steps { moves_back_too_far(lathe, lathe.cut(step.thread), step.pass) },
    any at, step in steps { needs_top_slide(lathe, lathe.cut(step.thread), choices[at]) },
  )

  var has_too_far = false, has_top_slide = false
  for at, step in steps {
    invariant has_too_far == any done in 0..at {
      moves_back_too_far(lathe, lathe.cut(steps[done].thread), steps[done].pass)
    }

    invariant has_top_slide == any done in 0..at {
      needs_top_slide(lathe, lathe.cut(steps[done].thread), choices[done])
    }

    cut = lathe.cut(step.thread)
    if is_move_back_too_far(lathe, cut, step.pass) { has_too_far = true }
    proof slid_grooves_need_top_slide(lathe, cut, choices[at])
    if uses_top_slide(cut, choices[at]) { has_top_slide = true }
  }

  sheet_directions(has_too_far, has_top_slide)
}

fn is_move_back_too_far(lathe: Lathe, cut: Cut, pass: Length) -> Bool {
  claim result == moves_back_too_far(lathe, cut, pass)

  move = move_back(cut, pass)
  prove every other: Whole {
    if is_move_back(cut, pass, other.value) { other.value == move.value() }
  } by {
    if is_move_back(cut, pass, other.value) {
      move_back_is_unique(cut, pass, other.value, move.value())
    }
  }

  is_too_far(lathe, cut, move)
}

// Where no mark works, the top slide reaches every groove but the first.
fn uses_top_slide(cut: Cut, choice: Gear?) -> Bool {
  if choice is some(gear) { gear.slid_grooves > 0 } else { cut.starts > 1 }
}

fn lead_line(lathe: Lathe, thread: Thread) -> Text {
  claim says_lead(result, thread.text(), lathe.cut(thread).pitch, thread.starts)

  "LEAD OF {thread.text()}: {lead_text(lathe.cut(thread))}"
}

fn job_plan(lathe: Lathe, steps: [Step], choices: [Gear?]) -> Text {
  proved require suits_job(lathe, choices, steps)
  claim result.starts_with(plan_title(steps.size, gearing.changes_from(choices, 0)))
  claim every at, step in steps {
    result.contains(step_section(lathe, at + 1, step, choices[at], gearing.left_on(choices, at)))
  }

  // Nobody is left to think that a move back reaches a groove that it misses.
  claim every step in steps {
    if lathe.cut(step.thread) returns cut {
      if move_back_misses_a_groove(cut, step.pass) { result.ends_with(same_groove_only()) }
    }
  }

  claim result.ends_with("\n" + how_to_move_back(steps))

  var sections = List<Text>(), fitted: Count? = none, changes = 0
  for at, choice in choices {
    invariant sections.size == at and fitted == gearing.left_on(choices, at)
    invariant changes + gearing.changes_from(choices, at) == gearing.changes_from(choices, 0)
    invariant every done, section in sections {
      section
        == step_section(lathe, done + 1, steps[done], choices[done], gearing.left_on(choices, done))
    }

    sections.push(step_section(lathe, at + 1, steps[at], choice, fitted))
    if choice is some(gear) {
      if gearing.is_change(fitted, gear.teeth) { changes += 1 }
      fitted = gear.teeth
    }
  }

  proof joined_has_each(sections)
  totals = "{counted(natural(steps.size), "step")}, {counted(natural(changes), "gear change")}"
  "JOB PLAN: {totals}\n\n{sections.join("\n")}\n{move_back_directions(steps)}"
}

fn chosen_gears(lathe: Lathe, steps: [Step]) -> List<Gear?> {
  claim gearing.are_best_choices(all_candidates(lathe, steps), result)
  claim suits_job(lathe, result, steps)

  gearing.choose(all_candidates(lathe, steps))
}

fn all_candidates(lathe: Lathe, steps: [Step]) -> List<List<Gear>> {
  claim result.size == steps.size and every at, step in steps {
    gearing.are_candidates(result[at], lathe.gears, lathe.marks, lathe.cut(step.thread))
  }

  steps.map(step => gearing.candidates_for(lathe.gears, lathe.marks, lathe.cut(step.thread)))
}

// `fitted` is the gear that the earlier steps left on.
fn step_section(lathe: Lathe, number: Int, step: Step, choice: Gear?, fitted: Count?) -> Text {
  spec asked = lathe.cut(step.thread)
  proved require suits(lathe, choice, asked)
  claim result
    == "STEP "
      + signed_decimal(number)
      + ": "
      + step.thread.text()
      + ("\nPass length   " + step.pass.text())
      + ("\nGear          " + gear_words(choice, fitted))
      + ("\nLongest wait  " + wait_words(choice, lathe.rpm))
      + ("\nMove back     " + move_back_cell(lathe, asked, step.pass).join(" "))
      + ("\n\n" + step_table(step_rows(lathe, asked, choice)))

  cut = lathe.cut(step.thread)
  """
    STEP {number}: {step.thread.text()}
    Pass length   {step.pass.text()}
    Gear          {gear_words(choice, fitted)}
    Longest wait  {wait_words(choice, lathe.rpm)}
    Move back     {move_back_cell(lathe, cut, step.pass).join(" ")}

    {step_table(step_rows(lathe, cut, choice))}
    """
}

fn gear_words(choice: Gear?, fitted: Count?) -> Text {
  claim says_gear(result, choice, fitted)

  gear = choice else return "-"
  if fitted is none { return "fit {gear.teeth}" }

  if fitted == gear.teeth { "keep {gear.teeth}" } else { "change to {gear.teeth}" }
}

fn wait_words(choice: Gear?, rpm: Count?) -> Text {
  claim says_wait(result, choice, rpm)

  gear = choice else return "-"
  turns = counted(gear.wait, "spindle turn")
  speed = rpm else return turns
  seconds = fraction.divide_up(gear.wait.mul(natural(60)), natural(speed))
  "{turns} (about {seconds.decimal()} s)"
}

fn move_back_cell(lathe: Lathe, cut: Cut, pass: Length) -> Cell {
  claim shows_move_back(lathe, result, cut, pass)

  move_cell(lathe, cut, move_back(cut, pass))
}

fn move_back(cut: Cut, length: Length) -> Nat {
  claim is_move_back(cut, length, result.value())

  pass = length.millimeters()
  move = carriage.move_back(cut, pass)
  spec repeat = carriage.repeat(cut).value()
  proof pitch.overrun_in_millimeters(
    length,
    pass,
    move.value() * cut.drive.numerator.value(),
    cut.drive.denominator.value(),
  )
  proof pitch.overrun_in_millimeters(
    length,
    pass,
    (move.value() - repeat) * cut.drive.numerator.value(),
    cut.drive.denominator.value(),
  )
  move
}

// Returns the chosen method's rows from the thread's table of grooves.
fn step_rows(lathe: Lathe, cut: Cut, choice: Gear?) -> List<Row> {
  claim if choice is some(gear) {
    cuts_by_marks(lathe, result, gear.teeth, cut)
  } else {
    cuts_engaged(result, cut)
  }

  gear = choice else return rows_engaged(cut)
  rows_by_marks(lathe, cut, gear.teeth) else panic("a candidate has a safe mark")
}

// A step has only one method, so that column is left out.
fn step_table(rows: [Row]) -> Text {
  layout.ruled_table(step_titles, rows.map(row => copy row[1..]))
}

fn counted(count: Nat, noun: Str) -> Text {
  claim result == count_of(count.value(), noun)

  "{count.decimal()} {noun}{if count == natural(1) { "" } else { "s" }}"
}
