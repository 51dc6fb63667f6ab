// Tidies a CSV file that came from a spreadsheet or an editor.
import csv

// Empties each row that has only blank cells, such as `,,` or a line of spaces. A reader skips an
// empty line, where it would take such a row for the header or refuse it for its width. The other
// rows keep their line numbers.
pub fn clear_blank_rows(text: Str) -> Text {
  var lines = text.split('\n').list(), reader = csv.reader(text, ',')
  while reader.next() {
    if reader.row.all(cell => cell.is_blank()) {
      quoted_line_breaks = reader.row.sum(cell => cell.count("\n"))
      for line in reader.line..=reader.line + quoted_line_breaks { lines[line - 1] = "" }
    }
  }

  lines.join("\n")
}
