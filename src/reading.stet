// What the chart's cells tell a machinist who reads them. Only claims use these.
//
// They repeat the code's wording and arithmetic on purpose. Don't share a constant or a helper with
// the code that they check, since one slip would then change both and the proofs would still pass.
// The two phrases from mark_names are shared already, which is why their wording is only tested.
part of chart

// The text is this exact amount and its unit.
spec fn measures(text: [u8], unit: [u8], numerator: Int, denominator: Int) -> Bool {
  any end in 0..text.size {
    fraction.spells(text[..end], numerator, denominator)
      and is_unit(text[end..], unit, numerator, denominator)
  }
}

// All that may follow the unit is the same amount, rounded and marked as approximate.
spec fn is_unit(text: [u8], unit: [u8], numerator: Int, denominator: Int) -> Bool {
  if text == " " + unit { return true }

  opening = " " + unit + " (about "
  text.size > opening.size
    and text.starts_with(opening)
    and text.ends_with(")")
    and fraction.rounds(text[opening.size..text.size - 1], places_for(unit), numerator, denominator)
}

spec fn places_for(unit: [u8]) -> Size {
  if unit == "in" { 4 } else { 3 }
}

// The cell is exactly `count` times the length, in millimeters and perhaps in inches too.
spec fn shows_length(cell: [Text], length: Fraction, count: Int) -> Bool {
  opaque

  text = cell.join(" ")
  numerator = count * length.numerator.value()
  denominator = length.denominator.value()
  measures(text, "mm", numerator, denominator) or in_both_units(text, numerator, denominator)
}

spec fn in_both_units(text: [u8], numerator: Int, denominator: Int) -> Bool {
  opaque

  any end in 0..text.size - 2 {
    measures(text[..end], "mm", numerator, denominator)
      and text[end..end + 3] == " = "
      and measures(text[end + 3..], "in", 10 * numerator, 254 * denominator)
  }
}

// The cell is a move of `count` drive pitches. Its last line is TOO FAR if that's beyond the
// travel, and otherwise it has only the distance.
spec fn shows_distance(lathe: Lathe, cell: [Text], drive: Fraction, count: Int) -> Bool {
  opaque

  if lathe.travel is some(travel)
      and pitch.overrun(travel, count * drive.numerator.value(), drive.denominator.value()) > 0 {
    cell.size > 0
      and cell[cell.size - 1] == "TOO FAR"
      and shows_length(cell[..cell.size - 1], drive, count)
  } else {
    shows_length(cell, drive, count)
  }
}

spec fn dial_with(lathe: Lathe, teeth: Count) -> Dial { Dial { teeth, marks: lathe.marks } }

spec fn name_of(lathe: Lathe, mark: Int) -> [u8] {
  if lathe.names is some(names) and 0 <= mark < names.size {
    names[mark]
  } else {
    signed_decimal(mark + 1)
  }
}

// All that stands between the heading and the first table.
spec fn below_heading(lathe: Lathe) -> [u8] {
  if lathe.names is not none or lathe.marks == 1 {
    "\n"
  } else {
    "\n" + how_to_count(lathe.marks) + "\n"
  }
}

spec fn how_to_count(marks: Count) -> [u8] {
  opaque

  "MARK NUMBERS: Pick one line on the dial as mark 1, and count every line as it\n"
    + "  comes up, numbered or not, to mark "
    + signed_decimal(marks)
    + ". The engraved numbers may differ.\n"
}

// The cell names just these marks, or says "any mark" if they're all that the dial has. A dial
// with one mark has it named.
spec fn shows_marks(lathe: Lathe, cell: [Text], marks: [Int]) -> Bool {
  opaque

  (cell == [any_mark]) == (marks.size == lathe.marks and lathe.marks > 1)
    and cell != [keep_engaged]
    and (cell == [any_mark]
      or cell.join(", ") == marks.map(mark => name_of(lathe, mark)).join(", "))
}

// The cell names just the marks that are safe for the groove with this gear, and there is one.
spec fn shows_safe_marks(lathe: Lathe, cell: [Text], teeth: Count, cut: Cut, groove: Int) -> Bool {
  fitted = dial_with(lathe, teeth)
  fitted.reaches(cut, groove)
    and shows_marks(lathe, cell, fitted.safe_list(cut, groove))
    and cell != [keep_engaged]
    and (cell == [any_mark])
      == (lathe.marks > 1 and every mark in 0..lathe.marks { fitted.is_safe(cut, mark, groove) })
}

spec fn useful_gears(lathe: Lathe, cut: Cut) -> [Count] {
  lathe.gears.filter(teeth => dial_with(lathe, teeth).reaches(cut, 0))
}

// There's a row for each gear that has a safe mark, in order, or else one to keep the drive
// engaged.
spec fn shows_gears(lathe: Lathe, rows: [Row], cut: Cut) -> Bool {
  useful = useful_gears(lathe, cut)
  if useful.size == 0 {
    rows.size == 1 and rows[0].size >= 3 and rows[0][1] == ["-"] and rows[0][2] == [keep_engaged]
  } else {
    rows.size == useful.size and every at, row in rows { shows_gear(lathe, row, useful[at], cut) }
  }
}

spec fn shows_gear(lathe: Lathe, row: [Cell], teeth: Count, cut: Cut) -> Bool {
  row.size >= 3
    and row[1] == [signed_decimal(teeth)]
    and shows_safe_marks(lathe, row[2], teeth, cut, 0)
}

// The cell is the shortest move that returns to the same groove.
spec fn shows_repeat(lathe: Lathe, cell: [Text], cut: Cut) -> Bool {
  any move: Whole {
    carriage.is_repeat(cut, move.value) and shows_distance(lathe, cell, cut.drive, move.value)
  }
}

// The section opens with the thread's title, its pitch, and its lead of a pitch for each start.
spec fn gives_lead(section: [u8], title: [u8], spacing: Fraction, starts: Count) -> Bool {
  any pitch_cell: Cell {
    any lead_cell: Cell {
      shows_length(pitch_cell, spacing, 1)
        and shows_length(lead_cell, spacing, starts)
        and section.starts_with(
          "GROOVES OF "
            + title
            + "\nPitch  "
            + pitch_cell.join(" ")
            + "\nLead   "
            + lead_cell.join(" ")
            + "\n\n"
        )
    }
  }
}

// The line gives the thread's title, and its lead of a pitch for each start.
spec fn says_lead(line: [u8], title: [u8], spacing: Fraction, starts: Count) -> Bool {
  any lead: Cell {
    shows_length(lead, spacing, starts) and line == "LEAD OF " + title + ": " + lead.join(" ")
  }
}

// A method has a row for each groove: its number, where to close the half nuts and how far to
// advance the top slide.
spec fn is_numbered(row: [Cell], groove: Int) -> Bool {
  row.size == 3 and row[0] == [signed_decimal(groove + 1)]
}

spec fn cuts_by_marks(lathe: Lathe, rows: [[Cell]], teeth: Count, cut: Cut) -> Bool {
  rows.size == cut.starts
    and every groove, row in rows { is_row_by_marks(lathe, row, teeth, cut, groove) }
}

// The marks are those that reach the groove with the top slide as shown, and none would with less.
spec fn is_row_by_marks(lathe: Lathe, row: [Cell], teeth: Count, cut: Cut, groove: Int) -> Bool {
  is_numbered(row, groove) and any slide in 0..=groove {
    shows_length(row[2], cut.pitch, slide)
      and shows_safe_marks(lathe, row[1], teeth, cut, groove - slide)
      and every nearer in groove - slide + 1..=groove {
        not dial_with(lathe, teeth).reaches(cut, nearer)
      }
  }
}

spec fn cuts_engaged(rows: [[Cell]], cut: Cut) -> Bool {
  rows.size == cut.starts and every groove, row in rows { is_row_engaged(row, cut, groove) }
}

// The half nuts never open, so the top slide alone has to put the tool in the groove.
spec fn is_row_engaged(row: [Cell], cut: Cut, groove: Int) -> Bool {
  is_numbered(row, groove) and row[1] == [keep_engaged] and any slide in 0..=groove {
    shows_length(row[2], cut.pitch, slide) and cut.lands_in(0, groove - slide)
  }
}

spec fn cuts_by_carriage(lathe: Lathe, rows: [[Cell]], cut: Cut) -> Bool {
  rows.size == cut.starts
    and every groove, row in rows { is_row_by_carriage(lathe, row, cut, groove) }
}

spec fn is_row_by_carriage(lathe: Lathe, row: [Cell], cut: Cut, groove: Int) -> Bool {
  is_numbered(row, groove) and any slide in 0..=groove {
    shows_length(row[2], cut.pitch, slide) and shows_move(lathe, row[1], cut, groove, slide)
  }
}

spec fn shows_move(lathe: Lathe, cell: [Text], cut: Cut, groove: Int, slide: Int) -> Bool {
  any move: Whole {
    carriage.is_exact(cut, groove, move.value, slide)
      and shows_distance(lathe, cell, cut.drive, move.value)
  }
}

spec fn is_method_by_marks(lathe: Lathe, rows: [Row], teeth: Count, cut: Cut) -> Bool {
  is_titled(rows, "Marks, gear " + signed_decimal(teeth))
    and cuts_by_marks(lathe, untitled(rows), teeth, cut)
}

spec fn is_method_engaged(rows: [Row], cut: Cut) -> Bool {
  is_titled(rows, "No mark works") and cuts_engaged(untitled(rows), cut)
}

spec fn is_method_by_carriage(lathe: Lathe, rows: [Row], cut: Cut) -> Bool {
  is_titled(rows, "By carriage") and cuts_by_carriage(lathe, untitled(rows), cut)
}

// In a table of grooves, a method's rows begin with one more cell, and the first has its title.
spec fn is_titled(rows: [Row], title: [u8]) -> Bool {
  every at, row in rows {
    row.size == 4 and if at == 0 { row[0] == [title] } else { row[0].size == 0 }
  }
}

spec fn untitled(rows: [Row]) -> [[Cell]] { rows.map(row => row.last_items(3)) }

spec fn shows_move_back(lathe: Lathe, cell: [Text], cut: Cut, pass: Length) -> Bool {
  opaque

  any move: Whole {
    is_move_back(cut, pass, move.value) and shows_distance(lathe, cell, cut.drive, move.value)
  }
}

// The move returns to the same groove and covers the pass. A carriage distance less wouldn't.
spec fn is_move_back(cut: Cut, pass: Length, move: Int) -> Bool {
  cut.lands_in(move, 0) and covers_pass(cut, pass, move) and any repeat: Whole {
    carriage.is_repeat(cut, repeat.value)
      and move % repeat.value == 0
      and not covers_pass(cut, pass, move - repeat.value)
  }
}

spec fn covers_pass(cut: Cut, pass: Length, move: Int) -> Bool {
  pitch.overrun(pass, move * cut.drive.numerator.value(), cut.drive.denominator.value()) >= 0
}

spec fn move_back_misses_a_groove(cut: Cut, pass: Length) -> Bool {
  any move: Whole {
    is_move_back(cut, pass, move.value)
      and any groove in 0..cut.starts { not cut.lands_in(move.value, groove) }
  }
}

spec fn moves_back_too_far(lathe: Lathe, cut: Cut, pass: Length) -> Bool {
  opaque

  travel = lathe.travel else return false
  (numerator, denominator) = (cut.drive.numerator.value(), cut.drive.denominator.value())
  any move: Whole {
    is_move_back(cut, pass, move.value)
      and pitch.overrun(travel, move.value * numerator, denominator) > 0
  }
}

// A row advances the top slide just when its groove can't be reached without it.
spec fn needs_top_slide(lathe: Lathe, cut: Cut, choice: Gear?) -> Bool {
  opaque

  any groove in 0..cut.starts {
    if choice is some(gear) {
      not dial_with(lathe, gear.teeth).reaches(cut, groove)
    } else {
      not cut.lands_in(0, groove)
    }
  }
}

spec fn any_moves_back_too_far(lathe: Lathe, steps: [Step]) -> Bool {
  opaque

  any step in steps { moves_back_too_far(lathe, lathe.cut(step.thread), step.pass) }
}

spec fn any_needs_top_slide(lathe: Lathe, steps: [Step], choices: [Gear?]) -> Bool {
  opaque

  choices.size == steps.size
    and any at, step in steps { needs_top_slide(lathe, lathe.cut(step.thread), choices[at]) }
}

// The directions that a plan by itself needs, in order.
spec fn directions_for(has_too_far: Bool, has_top_slide: Bool) -> [u8] {
  (if has_too_far { what_too_far_means() } else { "" })
    + (if has_top_slide { how_to_set_top_slide() } else { "" })
}

spec fn what_too_far_means() -> [u8] {
  opaque

  "TOO FAR: The carriage has no room for this move. Don't use it.\n"
}

spec fn how_to_set_top_slide() -> [u8] {
  opaque

  "TOP SLIDE: Set it parallel to the bed, and zero it on groove 1. Advance it\n"
    + "  the way that the carriage goes when moving it brings up the marks in order.\n"
}

spec fn how_to_move_back(steps: [Step]) -> [u8] {
  "MOVE BACK: In place of the marks, and only with the spindle stopped.\n"
    + if any step in steps { step.thread.starts > 1 } { same_groove_only() } else { "" }
}

spec fn same_groove_only() -> [u8] {
  "  It only returns to the same groove. Begin each groove by its own row.\n"
}

// A step's gear has a safe mark and its true wait. A step goes without only if no gear has a safe
// mark.
spec fn suits(lathe: Lathe, choice: Gear?, cut: Cut) -> Bool {
  opaque

  if choice is some(gear) {
    gear.describes(lathe.marks, cut)
  } else {
    every teeth in lathe.gears { not dial_with(lathe, teeth).reaches(cut, 0) }
  }
}

spec fn suits_job(lathe: Lathe, choices: [Gear?], steps: [Step]) -> Bool {
  choices.size == steps.size
    and every at, step in steps { suits(lathe, choices[at], lathe.cut(step.thread)) }
}

spec fn plan_title(steps: Int, changes: Int) -> [u8] {
  "JOB PLAN: " + count_of(steps, "step") + ", " + count_of(changes, "gear change") + "\n\n"
}

spec fn says_gear(text: [u8], choice: Gear?, fitted: Count?) -> Bool {
  gear = choice else return text == "-"
  teeth = signed_decimal(gear.teeth)
  before = fitted else return text == "fit " + teeth
  if before == gear.teeth { text == "keep " + teeth } else { text == "change to " + teeth }
}

spec fn says_wait(text: [u8], choice: Gear?, rpm: Count?) -> Bool {
  gear = choice else return text == "-"
  turns = count_of(gear.wait.value(), "spindle turn")
  speed = rpm else return text == turns
  text == turns + " (about " + signed_decimal((60 * gear.wait.value()).ceil_div(speed)) + " s)"
}

spec fn count_of(count: Int, noun: [u8]) -> [u8] {
  opaque

  if count == 1 { "1 " + noun } else { signed_decimal(count) + " " + noun + "s" }
}
