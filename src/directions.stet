// Every direction to the machinist, in the order that the full chart gives them. src/reading.stet
// repeats some of this wording on purpose, so that a slip here fails a proof. Don't merge the two.
part of chart

// Many dials number every other line, so the chart's mark 2 needn't be the one that's engraved 2.
fn counting_directions(lathe: Lathe) -> Text {
  claim result == how_to_count(lathe.marks)

  """
    MARK NUMBERS: Pick one line on the dial as mark 1, and count every line as it
      comes up, numbered or not, to mark {lathe.marks}. The engraved numbers may differ.

    """
}

// These go under the first table.
fn same_groove_directions(lathe: Lathe) -> Text {
  var directions = """
    MARKS: Fit the gear, and take the first pass on mark {mark_name(lathe, 0)}. Take each later pass
      on a safe mark. Don't shift any gear or lift the dial until the thread is cut.
    KEEP THE DRIVE ENGAGED: No mark works. Leave the half nuts closed, back the
      tool out, and reverse the spindle to return.
    CARRIAGE DISTANCE: Only with the spindle stopped. Open the half nuts, move the
      carriage this far or a multiple of it, and close them before you restart.

    """
  if lathe.travel is not none { directions.add(too_far_directions) }

  directions
}

const too_far_directions = "{too_far}: The carriage has no room for this move. Don't use it.\n"

// These go under the last table of grooves.
const grooves_directions = method_directions + top_slide_directions + by_carriage_directions

const method_directions = """
  GROOVES: Set the gearbox to the lead, and keep to one method for the part. Take
    every pass of a groove by its own row. The first table's marks are groove 1's.

  """

const top_slide_directions = """
  TOP SLIDE: Set it parallel to the bed, and zero it on groove 1. Advance it
    the way that the carriage goes when moving it brings up the marks in order.

  """

const by_carriage_directions = """
  BY CARRIAGE: Only with the spindle stopped. Distances run that same way from
    groove 1. To go between two other grooves, move by their difference.

  """

// These end the plan.
fn move_back_directions(steps: [Step]) -> Text {
  claim result == how_to_move_back(steps)

  var directions = "MOVE BACK: In place of the marks, and only with the spindle stopped.\n"
  if steps.any(step => step.thread.starts > 1) {
    directions.add("  It only returns to the same groove. Begin each groove by its own row.\n")
  }

  directions
}

// These go above a plan by itself, since the chart on the wall may not have them.
fn sheet_directions(has_too_far: Bool, has_top_slide: Bool) -> Text {
  claim result == directions_for(has_too_far, has_top_slide)

  warning = if has_too_far { too_far_directions } else { "" }
  setup = if has_top_slide { top_slide_directions } else { "" }

  // Matching each wording by itself spares the prover a long search.
  prove warning == if has_too_far { what_too_far_means() } else { "" }
  prove setup == if has_top_slide { how_to_set_top_slide() } else { "" }
  warning + setup
}
