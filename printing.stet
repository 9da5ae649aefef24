// Every report's text goes through here, so that no name can forge a line or drive the terminal.
import printf
import unicode

pub fn printed_lines(lines: [Text]) -> Text {
  lines.map(line => printf.replace_control_chars(without_direction_marks(line)) + "\n").join("")
}

pub fn printed_table(take rows: List<List<Text>>, alignments: [unicode.Align]) -> Text {
  for edit row in rows {
    for edit cell in row {
      // This only saves time. Most cells are ASCII, so they have no marks and needn't be rebuilt.
      if not cell.is_ascii() { cell = without_direction_marks(cell) }
    }
  }

  unicode.format_table(rows, alignments)
}

// They come along unseen when a name is pasted, and would otherwise be printed as U+FFFD.
fn without_direction_marks(text: Str) -> Text {
  unicode.split_where(text, is_direction_mark).join("")
}

fn is_direction_mark(char: Char) -> Bool {
  char is '\u{61c}' | '\u{200e}' | '\u{200f}' | '\u{202a}'..='\u{202e}' | '\u{2066}'..='\u{2069}'
}
