// Tidies a CSV file that came from a spreadsheet or an editor.
import csv

pub data JoinedRows { line: Int }

pub JoinedRows is Shown {
  fn text(self) -> Text {
    "a quotation mark may have joined rows into one, which begins on line {@line}"
  }
}

// Empties each row that has only blank cells, such as `,,` or a line of spaces. A reader skips an
// empty line, where it would take such a row for the header or refuse it for its width. The other
// rows keep their line numbers.
pub fn clear_blank_rows(text: Str) -> Text {
  var rows = Rows.new(text)
  while rows.next_filled() {}
  rows.cleared_text()
}

// Fails at the first row that may be several joined into one, even the header. It also does the
// work of `clear_blank_rows`, so that the file needn't be read again for that.
pub fn refuse_joined_and_clear_blank_rows(text: Str) -> Text {
  var rows = Rows.new(text), header_size: Size? = none
  while rows.next_filled() {
    columns = header_size else rows.reader.row.size
    header_size = columns
    if rows.is_joined(columns) { fail JoinedRows { line: rows.reader.line } }
  }

  rows.cleared_text()
}

// One pass over a file's rows. In `lines`, the blank rows that it has passed are empty. The methods
// that run for each row are inline, since calling them slows the reading of a large file.
type Rows { reader: csv.Reader, lines: List<Str> }

fn Rows.new(text: Str) -> Rows {
  Rows { reader: csv.reader(text, ','), lines: text.split('\n').list() }
}

// Moves to the next row that isn't blank, and empties those on the way. Returns false at the end.
inline fn Rows.next_filled(edit self) -> Bool {
  while @reader.next() {
    if not @reader.row.all(cell => cell.is_blank()) { return true }
    for line in @reader.line..=@last_line() { @lines[line - 1] = "" }
  }

  false
}

// True if two of this row's lines each have enough commas for a whole row. To CSV, all that lies
// between two ditto marks is one cell.
inline fn Rows.is_joined(self, columns: Size) -> Bool {
  // Only a quoted cell can run on to another line.
  if not @lines[@reader.line - 1].has('"') { return false }

  own = @lines[@reader.line - 1..@last_line()]
  own.size > 1 and own.count(line => line.count(",") >= columns - 1) >= 2
}

// The line that this row ends on.
fn Rows.last_line(self) -> Int { @reader.line + @reader.row.sum(cell => cell.count("\n")) }

fn Rows.cleared_text(self) -> Text { @lines.join("\n") }
