// Words the plan of a job, which ends both the chart and the sheet that --plan-only prints.
part of chart

const step_titles: [Str] = ["Groove", "Safe marks", "Top slide"]

fn job_plan(lathe: Lathe, steps: [Step], choices: [Gear?]) -> Text {
  proved require suits_job(lathe, choices, steps)
  claim result.starts_with(plan_title(steps.size, gearing.changes_from(choices, 0)))
  claim every at, step in steps {
    result.contains(step_section(lathe, at + 1, step, choices[at], gearing.left_on(choices, at)))
  }

  // Nobody is left to think that a move back reaches a groove that it misses.
  claim every step in steps {
    if lathe.cut(step.thread) returns cut {
      if move_back_misses_a_groove(cut, step.pass) { result.ends_with(same_groove_only()) }
    }
  }

  claim result.ends_with("\n" + how_to_move_back(steps))

  var sections = List<Text>(), fitted: Count? = none, changes = 0
  for at, choice in choices {
    invariant sections.size == at and fitted == gearing.left_on(choices, at)
    invariant changes + gearing.changes_from(choices, at) == gearing.changes_from(choices, 0)
    invariant every done, section in sections {
      section
        == step_section(lathe, done + 1, steps[done], choices[done], gearing.left_on(choices, done))
    }

    sections.push(step_section(lathe, at + 1, steps[at], choice, fitted))
    if choice is some(gear) {
      if gearing.is_change(fitted, gear.teeth) { changes += 1 }
      fitted = gear.teeth
    }
  }

  proof joined_has_each(sections)
  totals = "{counted(natural(steps.size), "step")}, {counted(natural(changes), "gear change")}"
  "JOB PLAN: {totals}\n\n{sections.join("\n")}\n{move_back_directions(steps)}"
}

fn chosen_gears(lathe: Lathe, steps: [Step]) -> List<Gear?> {
  claim gearing.are_best_choices(all_candidates(lathe, steps), result)
  claim suits_job(lathe, result, steps)

  gearing.choose(all_candidates(lathe, steps))
}

fn all_candidates(lathe: Lathe, steps: [Step]) -> List<List<Gear>> {
  claim result.size == steps.size and every at, step in steps {
    gearing.are_candidates(result[at], lathe.gears, lathe.marks, lathe.cut(step.thread))
  }

  steps.map(step => gearing.candidates_for(lathe.gears, lathe.marks, lathe.cut(step.thread)))
}

// `fitted` is the gear that the earlier steps left on.
fn step_section(lathe: Lathe, number: Int, step: Step, choice: Gear?, fitted: Count?) -> Text {
  spec asked = lathe.cut(step.thread)
  proved require suits(lathe, choice, asked)
  claim result
    == "STEP "
      + signed_decimal(number)
      + ": "
      + step.thread.text()
      + ("\nPass length   " + step.pass.text())
      + ("\nGear          " + gear_words(choice, fitted))
      + ("\nLongest wait  " + wait_words(choice, lathe.rpm))
      + ("\nMove back     " + move_back_cell(lathe, asked, step.pass).join(" "))
      + ("\n\n" + layout.ruled_table(step_titles, step_rows(lathe, asked, choice)))

  cut = lathe.cut(step.thread)
  """
    STEP {number}: {step.thread.text()}
    Pass length   {step.pass.text()}
    Gear          {gear_words(choice, fitted)}
    Longest wait  {wait_words(choice, lathe.rpm)}
    Move back     {move_back_cell(lathe, cut, step.pass).join(" ")}

    {layout.ruled_table(step_titles, step_rows(lathe, cut, choice))}
    """
}

fn gear_words(choice: Gear?, fitted: Count?) -> Text {
  claim says_gear(result, choice, fitted)

  gear = choice else return "-"
  if fitted is none { return "fit {gear.teeth}" }

  if fitted == gear.teeth { "keep {gear.teeth}" } else { "change to {gear.teeth}" }
}

fn wait_words(choice: Gear?, rpm: Count?) -> Text {
  claim says_wait(result, choice, rpm)

  gear = choice else return "-"
  turns = counted(gear.wait, "spindle turn")
  speed = rpm else return turns
  seconds = fraction.divide_up(gear.wait.mul(natural(60)), natural(speed))
  "{turns} (about {seconds.decimal()} s)"
}

fn move_back_cell(lathe: Lathe, cut: Cut, pass: Length) -> Cell {
  claim shows_move_back(lathe, result, cut, pass)

  move_cell(lathe, cut, move_back(cut, pass))
}

fn move_back(cut: Cut, length: Length) -> Nat {
  claim is_move_back(cut, length, result.value())

  pass = length.millimeters()
  move = carriage.move_back(cut, pass)
  spec repeat = carriage.repeat(cut).value()
  proof pitch.overrun_in_millimeters(
    length,
    pass,
    move.value() * cut.drive.numerator.value(),
    cut.drive.denominator.value(),
  )
  proof pitch.overrun_in_millimeters(
    length,
    pass,
    (move.value() - repeat) * cut.drive.numerator.value(),
    cut.drive.denominator.value(),
  )
  move
}

// These are the rows that the chosen method has in the thread's table of grooves.
fn step_rows(lathe: Lathe, cut: Cut, choice: Gear?) -> List<Row> {
  claim if choice is some(gear) {
    cuts_by_marks(lathe, result, gear.teeth, cut)
  } else {
    cuts_engaged(result, cut)
  }

  gear = choice else return rows_engaged(cut)
  rows_by_marks(lathe, cut, gear.teeth) else panic("a candidate has a safe mark")
}

fn counted(count: Nat, noun: Str) -> Text {
  claim result == count_of(count.value(), noun)

  "{count.decimal()} {noun}{if count == natural(1) { "" } else { "s" }}"
}
