// What the chart's cells tell a machinist who reads them. Only claims use these.
part of chart

// The text is this exact amount and its unit. Anything after that is marked as approximate.
spec fn measures(text: [u8], unit: [u8], numerator: Int, denominator: Int) -> Bool {
  any end in 0..text.size {
    fraction.spells(text[..end], numerator, denominator) and is_unit(text[end..], unit)
  }
}

spec fn is_unit(text: [u8], unit: [u8]) -> Bool {
  text == " " + unit or text.starts_with(" " + unit + " (about ")
}

// The cell is exactly `count` times the length, in millimeters and perhaps in inches too.
spec fn shows_length(cell: [Text], length: Fraction, count: Int) -> Bool {
  text = cell.join(" ")
  numerator = count * length.numerator.value()
  denominator = length.denominator.value()
  measures(text, "mm", numerator, denominator) or in_both_units(text, numerator, denominator)
}

spec fn in_both_units(text: [u8], numerator: Int, denominator: Int) -> Bool {
  opaque

  any end in 0..text.size - 2 {
    measures(text[..end], "mm", numerator, denominator)
      and text[end..end + 3] == " = "
      and measures(text[end + 3..], "in", 10 * numerator, 254 * denominator)
  }
}

spec fn Lathe.name_of(self, mark: Int) -> [u8] {
  if @names is some(names) and 0 <= mark < names.size {
    names[mark]
  } else {
    signed_decimal(mark + 1)
  }
}

// The cell names just these marks, or says "any mark" if they're all that the dial has. A dial
// with one mark has it named.
spec fn Lathe.shows_marks(self, cell: [Text], marks: [Int]) -> Bool {
  (cell == [any_mark]) == (marks.size == @marks and @marks > 1)
    and cell != [keep_engaged]
    and (cell == [any_mark] or cell.join(", ") == marks.map(mark => @name_of(mark)).join(", "))
}
