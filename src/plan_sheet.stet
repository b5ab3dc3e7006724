// Words the sheet that --plan-only prints.
part of chart

// The plan without the chart, to clip to the lathe. The gearbox is set by a thread's lead, which
// its step doesn't give, so that's kept from the tables of grooves. The directions that the plan
// needs are kept too, since the chart on the wall may not have them.
pub fn plan_sheet(lathe: Lathe, steps: [Step]) -> Text {
  proved require every step in steps { lathe.marks * step.thread.starts <= max_marks_times_starts }
  spec chosen = chosen_gears(lathe, steps)

  // As on the wall chart, nobody is left to guess how the marks are counted, or what a lead is.
  claim result.starts_with(heading(lathe) + below_heading(lathe))
  claim every step in steps {
    if step.thread.starts > 1 { result.contains(lead_line(lathe, step.thread)) }
  }

  // The plan is the very text that ends the wall chart. Just above it, the sheet says what to do
  // about a move that's too far and a top slide setting.
  spec directions =
    directions_for(any_moves_back_too_far(lathe, steps), any_needs_top_slide(lathe, steps, chosen))
  spec above_plan = if directions.size == 0 { "" } else { directions + "\n" }
  claim result.ends_with("\n" + above_plan + job_plan(lathe, steps, chosen))

  // If there's no lead to give, there's nothing else on the sheet.
  claim if every step in steps { step.thread.starts == 1 } {
    result == heading(lathe) + below_heading(lathe) + above_plan + job_plan(lathe, steps, chosen)
  }

  var sections = opening_sections(lathe)
  multi_start = steps.filter(step => step.thread.starts > 1)
  prove if every step in steps { step.thread.starts == 1 } { multi_start.is_empty() }
  leads = multi_start.map(step => lead_line(lathe, step.thread))
  if not leads.is_empty() { sections.push(leads.join("\n") + "\n") }

  spec opening = sections
  prove every step in steps {
    if step.thread.starts > 1 { opening.join("\n").contains(lead_line(lathe, step.thread)) }
  } by {
    joined_has_each(leads)
  }

  prove if multi_start.is_empty() {
    opening.join("\n") + "\n" == heading(lathe) + below_heading(lathe)
  }

  choices = chosen_gears(lathe, steps)
  needed =
    sheet_directions(has_move_too_far(lathe, steps), has_top_slide_setting(lathe, steps, choices))
  if not needed.is_empty() { sections.push(needed) }

  sections.push(job_plan(lathe, steps, choices))
  prove sections.join("\n")
    == opening.join("\n") + "\n" + above_plan + job_plan(lathe, steps, chosen)
  sections.join("\n")
}

fn lead_line(lathe: Lathe, thread: Thread) -> Text {
  claim says_lead(result, thread.text(), lathe.cut(thread).pitch, thread.starts)

  "LEAD OF {thread.text()}: {lead_text(lathe.cut(thread))}"
}

fn has_move_too_far(lathe: Lathe, steps: [Step]) -> Bool {
  claim result == any_moves_back_too_far(lathe, steps)

  steps.any(step => is_move_back_too_far(lathe, lathe.cut(step.thread), step.pass))
}

fn is_move_back_too_far(lathe: Lathe, cut: Cut, pass: Length) -> Bool {
  claim result == moves_back_too_far(lathe, cut, pass)

  move = move_back(cut, pass)
  prove every other: Whole {
    if is_move_back(cut, pass, other.value) { other.value == move.value() }
  } by {
    if is_move_back(cut, pass, other.value) {
      move_back_is_unique(cut, pass, other.value, move.value())
    }
  }

  is_too_far(lathe, cut, move)
}

fn has_top_slide_setting(lathe: Lathe, steps: [Step], choices: [Gear?]) -> Bool {
  proved require suits_job(lathe, choices, steps)
  claim result == any_needs_top_slide(lathe, steps, choices)

  for at, step in steps {
    // The prover can find this by itself, but only after a long search.
    invariant every done in 0..at {
      not needs_top_slide(lathe, lathe.cut(steps[done].thread), choices[done])
    }

    cut = lathe.cut(step.thread)
    proof slid_grooves_need_top_slide(lathe, cut, choices[at])
    if uses_top_slide(cut, choices[at]) { return true }
  }

  false
}

// This is the quick way to answer needs_top_slide, which is kept apart to check it.
// Where no mark works, the top slide reaches every groove but the first.
fn uses_top_slide(cut: Cut, choice: Gear?) -> Bool {
  if choice is some(gear) { gear.slid_grooves > 0 } else { cut.starts > 1 }
}
