// Reads the rows of a CSV file. A file that stops being UTF-8 before any zero byte can't be read at
// all (`text_despite_zeros`). Any other is refused at its first bad row, which may be the header,
// for the first of these that applies:
//
// 1. A ditto mark or a zero byte has damaged the row (`screened`).
// 2. It isn't well-formed, as with a stray quote, a repeated heading or the wrong number of cells.
// 3. It's a header that lacks a column, or it has a cell that isn't of its column's type.
// 4. The caller refuses what it says.
import csv
import ./names { is_blank }

data BadRow { line: Int, message: Text }

BadRow is Shown {
  fn text(self) -> Text { "line {@line}: {@message}" }
}

// Zeros that cut a character in two spoil a file's UTF-8. Returns its text all the same, so that
// the row that has them can be refused, or none if the file is spoiled before its first zero.
pub fn text_despite_zeros(bytes: [u8]) -> Text? {
  zero = bytes.find(0) else return copy try bytes.utf8()
  if bytes[..zero].trim_partial_char().utf8() is none { return none }
  bytes.utf8_lossy()
}

// `handle` is given each row, and the number of the line that it starts on.
pub fn for_each_row<Row: csv.Csv + Owned, E: Shown>(text: Str, handle: fn(Row, Int) fails E) {
  (sound_rows, damage) = screened(text)

  // Any rows above a damaged one are read first, since one of them may be bad too.
  if damage is none or not sound_rows.is_blank() { read_rows<Row>(sound_rows, handle) }
  if damage is some(found) {
    fail BadRow { line: sound_rows.count("\n") + 1, message: found.message() }
  }
}

fn read_rows<Row: csv.Csv + Owned, E: Shown>(text: Str, handle: fn(Row, Int) fails E) {
  var reader = csv.named_reader(text, ',')
  reader.rename_columns(name => name.trim().lower_ascii())

  // A file that has lost its header, or all of its lines, mustn't pass for an empty history.
  for column in csv.column_names<Row>() {
    if not reader.names.has(column) {
      fail BadRow { line: reader.line, message: "no column is called {column}" }
    }
  }

  while reader.next() {
    // Only the empty rows that have quoted cells get this far.
    if reader.row.all(cell => is_blank(cell)) { continue }
    row = reader.decode<Row>(csv.RecordOptions { trim_cells: true })
    handle(row, reader.line) catch e { fail BadRow { line: reader.line, message: "{e}" } }
  }
}

// What would lose rows, though the reader might take it for well-formed. Two ditto marks make one
// quoted cell of all that's between them, and zeros are what a crash leaves in place of lost rows.
type Damage = ditto_mark | zero_byte

fn Damage.message(self) -> Text {
  match self {
    :ditto_mark => "a quotation mark joins this row to the next line."
      + " It may be a ditto mark, so write out what it stands for"
    :zero_byte => "this row has a zero byte, so the file may be damaged"
  }
}

// Returns the rows up to the first damaged one, if any, and that one's damage. Every line keeps its
// number.
fn screened(text: Str) -> (Text, Damage?) {
  var rows = "", row_start: Size = 0, is_in_quotes = false
  rows.reserve(text.size + 1)

  // Where the latest quoted cell's text starts, until its first line ends.
  var opened: Size? = none
  for at, byte in text.bytes {
    match byte {
      0 => return (rows, :zero_byte)
      '"' if is_in_quotes => is_in_quotes = false
      '"' if starts_a_cell(text[..at]) => {
        is_in_quotes = true
        opened = at + 1
      }
      // The second of a doubled quote. Any other is a stray, which the reader refuses.
      '"' => is_in_quotes = text[at - 1] == '"'
      '\r' | '\n' if is_in_quotes => {
        if opened.take() is some(start) and is_blank(text[start..at].cut(',').0) {
          return (rows, :ditto_mark)
        }
      }
      '\n' => {
        add_row(edit rows, text[row_start..at])
        row_start = at + 1
      }
      else => {}
    }
  }

  add_row(edit rows, text[row_start..])
  (rows, none)
}

fn starts_a_cell(before: Str) -> Bool {
  before is "" | "\u{feff}" or before.ends_with(",") or before.ends_with("\n")
}

// An empty row becomes a line with nothing on it. The reader skips that, but would take one with a
// space or a comma for a row or the header.
fn add_row(edit rows: Text, row: Str) {
  if not row.split(',').all(cell => is_blank(cell)) { rows.add(row) }
  rows.add("\n")
}
