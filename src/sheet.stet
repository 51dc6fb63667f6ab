// Tidies a CSV file that came from a spreadsheet or an editor.
import csv

pub data JoinedRows { line: Int }

pub JoinedRows is Shown {
  fn text(self) -> Text {
    "a quotation mark may have joined rows into one, which begins on line {@line}"
  }
}

fn last_line_of_row(reader: csv.Reader) -> Int {
  reader.line + reader.row.sum(cell => cell.count("\n"))
}

// Empties each row that has only blank cells, such as `,,` or a line of spaces. A reader skips an
// empty line, where it would take such a row for the header or refuse it for its width. The other
// rows keep their line numbers.
//
// With `refuse_joined_rows`, it fails at any other row, even the header, that has two lines with
// enough commas for a whole row each. To CSV, all that lies between two ditto marks is one cell.
pub fn clear_blank_rows(text: Str, refuse_joined_rows: Bool = false) -> Text {
  var lines = text.split('\n').list(), reader = csv.reader(text, ','), header_size: Size? = none
  while reader.next() {
    if reader.row.all(cell => cell.is_blank()) {
      for line in reader.line..=last_line_of_row(reader) { lines[line - 1] = "" }
    } else if refuse_joined_rows {
      columns = header_size else reader.row.size
      header_size = columns

      // Only a quoted cell can run on to another line.
      if lines[reader.line - 1].has('"') {
        own = lines[reader.line - 1..last_line_of_row(reader)]
        if own.size > 1 and own.count(line => line.count(",") >= columns - 1) >= 2 {
          fail JoinedRows { line: reader.line }
        }
      }
    }
  }

  lines.join("\n")
}
