// The rows of each method of cutting a thread's grooves. A step of the plan has just one method.
part of chart

fn rows_by_marks(lathe: Lathe, cut: Cut, teeth: Count) -> List<Row>? {
  claim (result is none) == not dial_with(lathe, teeth).reaches(cut, 0)
  claim if result is some(rows) { cuts_by_marks(lathe, rows, teeth, cut) }

  routes = try Dial { teeth, marks: lathe.marks }.routes(cut)
  var rows = List<Row>()
  for groove, route in routes {
    invariant rows.size == groove

    marks = marks_cell(lathe, route.way)
    proof safe_marks_are_shown(lathe, marks, teeth, cut, groove - route.slide)
    slide = pitches_cell(cut, route.slide)
    rows.push(groove_row(groove, marks, slide))
  }

  rows
}

fn rows_engaged(cut: Cut) -> List<Row> {
  claim cuts_engaged(result, cut)

  var rows = List<Row>()
  for groove in 0..cut.starts {
    slide = pitches_cell(cut, groove)
    rows.push(groove_row(groove, [keep_engaged], slide))
  }

  rows
}

fn rows_by_carriage(lathe: Lathe, cut: Cut) -> List<Row> {
  claim cuts_by_carriage(lathe, result, cut)

  var rows = List<Row>()
  for groove, route in carriage.routes(cut) {
    invariant rows.size == groove

    place = move_cell(lathe, cut, route.way)
    slide = pitches_cell(cut, route.slide)
    rows.push(groove_row(groove, place, slide))
  }

  rows
}

fn groove_row(groove: Int, take place: Cell, take slide: Cell) -> Row {
  [["{groove + 1}"], place, slide]
}
