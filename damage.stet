// Finds what would lose rows of a CSV file, though the reader might take it for well-formed.
import ./names { is_blank }

// Two ditto marks make one quoted cell of all that's between them, and zero bytes are what a crash
// leaves in place of lost rows.
pub type Cause = ditto_mark | zero_byte

pub Cause is Shown {
  fn text(self) -> Text {
    match self {
      :ditto_mark => "a quotation mark joins this row to the next line."
        + " It may be a ditto mark, so write out what it stands for"
      :zero_byte => "this row has a zero byte, so the file may be damaged"
    }
  }
}

// A row that starts on `line`, which is `start` bytes into the file.
pub data DamagedRow { cause: Cause, line: Int, start: Size }

pub DamagedRow is Shown {
  fn text(self) -> Text { "line {@line}: {@cause}" }
}

pub fn first_damaged_row(text: Str) -> DamagedRow? {
  var line = 1, row_line = 1, row_start: Size = 0, is_in_quotes = false

  // Where the latest quoted cell's text starts, until its first line ends.
  var opened: Size? = none
  for at, byte in text.bytes {
    match byte {
      0 => return DamagedRow { cause: :zero_byte, line: row_line, start: row_start }
      '"' if is_in_quotes => is_in_quotes = false
      '"' if starts_a_cell(text[..at]) => {
        is_in_quotes = true
        opened = at + 1
      }
      // The second of a doubled quote. Any other is a stray, which the reader refuses.
      '"' => is_in_quotes = text[at - 1] == '"'
      '\r' | '\n' if is_in_quotes => {
        if opened.take() is some(start) and is_blank(text[start..at].cut(',').0) {
          return DamagedRow { cause: :ditto_mark, line: row_line, start: row_start }
        }
      }
      else => {}
    }

    if byte != '\n' { continue }
    line += 1
    if not is_in_quotes {
      row_line = line
      row_start = at + 1
    }
  }

  none
}

fn starts_a_cell(before: Str) -> Bool {
  before is "" | "\u{feff}" or before.ends_with(",") or before.ends_with("\n")
}
