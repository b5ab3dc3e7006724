// Plain-text tables whose cells may take several lines.
import unicode

pub type Cell = List<Text>
pub type Row = List<Cell>

pub fn ruled_table(titles: [Str], rows: [Row]) -> Text {
  var lines: List<List<Text>> = [
    titles.map(title => "{title}"),
    titles.map(title => "-".repeat(title.size)),
  ]

  for row in rows {
    for line in 0..(row.map(cell => cell.size).max() else 0) {
      lines.push(row.map(cell => if line < cell.size { cell[line] } else { "" }))
    }
  }

  unicode.format_table(lines, [])
}
