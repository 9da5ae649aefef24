import unicode
import ./quilts { Quilt }
import ./rules { Credit }
import ./samples {
  example_entries, example_quilts, example_ribbons, example_rules, made_by, piecer, piecing,
  stitching,
}

fn problem(
  rules: Str = example_rules,
  quilts: Str = example_quilts,
  ribbons: Str = example_ribbons,
  entries: Str = example_entries,
) -> Text? {
  _ = load(rules, quilts, ribbons) catch e { return "{e}" }
  _ = load_entries(entries) catch e { return "{e}" }
  none
}

// The example's files, in the order of `Source`.
const example_files: [Str] = [example_rules, example_quilts, example_ribbons, example_entries]

// Loads the example with this text in place of one of its files.
fn problem_with(source: Source, text: Str) -> Text? {
  files = Source.all.map(other => if other == source { text } else { example_files[Int(other)] })
  problem(files[0], files[1], files[2], files[3])
}

test "the example loads, with its shared work, paid work and former names" {
  ledger = load(example_rules, example_quilts, example_ribbons)
  expect ledger.credit(piecing("Ann Lee")) == Credit { wins: 3 }
  expect ledger.credit(stitching("Bea Cho")) == Credit { thin_wins: 2 }
  expect ledger.credit(stitching("Dot Meyer")) == Credit { wins: 1, is_paid: true }
  expect ledger.quilt("Q4").makers.has(piecing(each("Ann Lee", "Bea Cho")))
  expect ledger.quilt("Q1").name == "Prairie Dawn"
  expect ledger.quilt("Q1").former_names == ["Harvest Star"]
}

test "a spreadsheet's mark, line ends, headings, extra columns and empty rows are accepted" {
  ribbons = "\u{feff}Quilt, Year ,Fair,Class,Skill,Place,Entrants,Notes\r\n"
    + ",,,,,,,\r\n q4 , 2026 ,State,\"Pieced, large\",piecing,1,3,lovely\r\n"
  ledger = load(example_rules, example_quilts, ribbons)
  expect ledger.credit(piecing(each("Ann Lee", "Bea Cho"))) == Credit { wins: 1 }
}

test "a mistake in the rules is reported" {
  expect problem(rules: example_rules.replace("max_age", "max_years"))
    == "rules.json: line 21: the name at column 3 isn't allowed here. Did you mean max_age?"
  expect problem(rules: example_rules.replace(`"min_entrants": 3`, `"min_entrants": 0`))
    == `rules.json: "min_entrants": must be at least 1`
  expect problem(rules: example_rules.replace(`["Beginner"]`, `["Novice"]`))
    == "rules.json: the class 101 Beginner piecing lists Novice, which isn't a division"
}

test "a bad quilt is reported with its line" {
  expect problem(quilts: example_quilts + "q1,Fresh Start,,2026,Ann Lee,,,\n")
    == "quilts.csv: line 6: a quilt with the id q1 is already on record"
  expect problem(quilts: example_quilts + "Q5,Rose,,2026,Ann Lee,Dot Meyer,,Dot Myer\n")
    == "quilts.csv: line 6: Dot Myer was paid for the stitching, but isn't listed as doing it"
  expect problem(quilts: example_quilts + "Q5,Rose,,2026,Ann Lee,Dot Meyer,,yes\n")
    == "quilts.csv: line 6: yes isn't a maker's name, so write the maker's own name, or leave it out"
  expect problem(quilts: example_quilts + "Q5,,Rose,2026,Ann Lee,,,\n")
    == "quilts.csv: line 6: a quilt's name can't be blank"
  expect problem(quilts: example_quilts + "Q5,Rose,,2026,;,,,\n")
    == "quilts.csv: line 6: a quilt needs at least one maker"
}

test "a bad ribbon is reported with its line" {
  expect problem(ribbons: example_ribbons + "2026,State Fair,Open,piecing,5,1,Q9\n")
    == "ribbons.csv: line 10: no quilt has the id Q9"
  expect problem(ribbons: example_ribbons + "2021,state fair,Beginner piecing,piecing,9,1,Q2\n")
    == "ribbons.csv: line 10: this quilt already has a ribbon in this class"
  expect problem(ribbons: example_ribbons + "2026,State Fair,Open,piecing,,1,Q4\n")
    == "ribbons.csv: entrants: is empty, but must be a whole number, on line 10"
}

test "a refused row says what's wrong with it" {
  expect problem(quilts: example_quilts + ",Rose,,2026,Ann Lee,,,\n")
    == "quilts.csv: line 6: a quilt's id can't be blank"
  expect problem(ribbons: example_ribbons + "2025,State Fair,Open,piecing,5,1,Q4\n")
    == "ribbons.csv: line 10: this quilt wasn't finished until 2026"
  expect problem(
    quilts: example_quilts + "Q5,Top,,2026,Ann Lee,,,\n",
    ribbons: example_ribbons + "2026,State Fair,Open,stitching,5,1,Q5\n",
  ) == "ribbons.csv: line 10: nobody is listed for this quilt's stitching"
}

// Either would otherwise drop a maker or their paid work, and so lower a quilt's division.
test "a row whose cells have slipped is refused, and so is a column that's there twice" {
  row = each("Q5,Rose,,2026,Bea Cho, Ann Lee,Bea Cho,,\n", "Q5,Rose,,2026,Bea Cho,Dot Meyer\n")
  expect problem(quilts: example_quilts + row)
    == "quilts.csv: a row has a different number of cells than the header, on line 6"
  expect problem(quilts: example_quilts.lines()[0] + ",Pieced_By\n")
    == "quilts.csv: two columns have the same name, on line 1"
}

test "someone who was paid for one skill has to be listed for that skill" {
  expect problem(quilts: example_quilts + "Q5,Rose,,2026,Ann Lee,Dot Meyer,Dot Meyer,\n")
    == "quilts.csv: line 6: Dot Meyer was paid for the piecing, but isn't listed as doing it"
}

test "a file without its header isn't an empty history" {
  expect problem(ribbons: each("", "2021,State Fair,Open,piecing,9,1,Q2\n"))
    == "ribbons.csv: line 1: no column is called year"
  expect problem(ribbons: ",\nyear\n") == "ribbons.csv: line 2: no column is called fair"
  expect problem(ribbons: example_ribbons.lines()[0]) is none
}

test "a damaged file loads or is refused, and never panics" (source: Source, at: u16, byte: u8?) {
  var damaged = copy example_files[Int(source)].bytes
  index = Int(at) % damaged.size
  if byte is some(new) { damaged[index] = new } else { damaged.truncate(index) }
  _ = problem_with(source, damaged.utf8_lossy())
}

test "a cell that looks empty is empty" {
  ledger = load(example_rules, example_quilts + "Q5,Top,,2026,Eve,\u{200b},,\n", example_ribbons)
  expect not ledger.quilt("Q5").has_maker_for(:stitching)
  expect problem(quilts: example_quilts + "\u{200b},Rose,,2026,Ann Lee,,,\n")
    == "quilts.csv: line 6: a quilt's id can't be blank"
}

// Adds a row to the example, for a quilt by Ann Lee and Eve that has this cell.
fn quilts_with(column: Str, cell: Str) -> Text {
  cells = example_quilts.lines()[0].split(',').map(heading => match heading {
    "id" | "name" => "Q5"
    "finished" => "2026"
    _ if heading == column => "\"{cell}\""
    "pieced_by" | "stitched_by" => "Ann Lee; Eve"
    else => ""
  })

  example_quilts + cells.join(",")
}

// Loads that quilt, or returns none if its row is refused.
fn quilt_with(column: Str, cell: Str) -> Quilt? {
  ledger = load(example_rules, quilts_with(column, cell), example_ribbons) catch _ { return none }
  copy ledger.quilt("Q5")
}

// A line break may be between two names, or inside one that was wrapped. Either guess could put an
// advanced quilter among the beginners.
test "in every list of names, any semicolon separates two, and a break alone is refused" {
  column =
    each("former_names", "pieced_by", "stitched_by", "paid_for_piecing", "paid_for_stitching")
  plain = quilt_with(column, "Ann Lee;Eve") else panic("it's a good row")
  for code in u32(0)..0x10000 {
    char = Char.of(code) else continue
    if unicode.nfkc("{char}") == ";" { expect quilt_with(column, "Ann Lee{char}Eve") == plain }

    if not char.is_space() { continue }
    expect quilt_with(column, "Ann Lee{char};{char}Eve{char}") == plain
    may_be_ditto = char is '\n' | '\r'
    expect quilt_with(column, "{char}Ann Lee{char};{char}Eve{char}")
      == if may_be_ditto { none } else { plain }
    is_break = unicode.category(char) is not :space_separator
    expect (quilt_with(column, "Ann{char}Lee;Eve") is none) == is_break
  }
}

test "a last line with just a space is an empty row" {
  expect problem(quilts: example_quilts + " \n") is none
}

test "an empty row of any width, on any line, changes only the later lines' numbers" {
  empty = List<Text>.filled(each(1, 2, 7, 8, 9), each("", " ", "\u{a0}\u{200b}")).join(",")
  var lines = example_quilts.lines().map(line => copy line)
  lines.insert(each(0..=lines.size), empty)
  ending = each("\n", "\r\n")
  quilts = lines.join(ending) + ending
  expect load(example_rules, quilts, example_ribbons).quilts
    == load(example_rules, example_quilts, example_ribbons).quilts
  expect problem(quilts: quilts + ",Rose,,2026,Ann Lee,,,")
    == "quilts.csv: line 7: a quilt's id can't be blank"
}

test "a row of quoted empty cells is refused above the header, or if it's too narrow" {
  expect problem(ribbons: `"","","","","","",""` + "\n" + example_ribbons)
    == "ribbons.csv: line 1: no column is called year"
  expect problem(ribbons: example_ribbons + `""`)
    == "ribbons.csv: a row has a different number of cells than the header, on line 10"
}

test "a line inside a quoted cell isn't an empty row" {
  quilts = example_quilts + "Q5,\"\"\"Rose\n,\nRed\",,2026,Ann Lee,,,\n"
  expect load(example_rules, quilts, example_ribbons).quilt("Q5").name == "\"Rose\n,\nRed"
}

test "rows that a crash has zeroed aren't an empty row" {
  expect problem(ribbons: example_ribbons + "\u{0}".repeat(50))
    == "ribbons.csv: line 10: this row has a zero byte, so the file may be damaged"
}

test "a file's bytes are text if they're UTF-8, or if only zeros have cut a character in two" {
  expect csv_text("Zoë") == "Zoë"
  expect csv_text(['Z', 'o', 0xc3, 0]) == "Zo\u{fffd}\u{0}"
  expect csv_text(['Z', 'o', 0xeb]) is none
  expect csv_text(['Z', 'o', 0xeb, ' ', 0]) is none
}

test "in every list of makers, each style of a joining mark is refused, and no other mark is" {
  column = each("pieced_by", "stitched_by", "paid_for_piecing", "paid_for_stitching")
  for code in u32(0)..0x10000 {
    char = Char.of(code) else continue
    plain = unicode.nfkc("{char}")
    if plain.size != 1 or plain == "\"" or not unicode.is_punctuation_or_symbol(char) { continue }

    // A paid name is also refused if it's a stranger's, so the reason matters.
    message = problem(quilts: quilts_with(column, "Eve; Ann Lee{char}Eve")) else ""
    expect message.starts_with("quilts.csv: line 6: Ann Lee{char}Eve may be more than one maker")
      == ",&+/".contains(plain)
  }
}

test "whatever isn't a maker's name may hold a join" {
  text = each("A, B", "A & B", "A + B", "A/B", "A and B")
  ledger = load(
    example_rules.replace("101 Beginner piecing", text),
    example_quilts + "\"{text}\",\"{text}\",\"{text}\",2026,Eve,,,\n",
    example_ribbons + "2026,\"{text}\",\"{text}\",piecing,8,1,\"{text}\"\n",
  )
  expect ledger.quilt(text).name == text and ledger.quilt(text).former_names == [text]
  expect ledger.credit(piecing("Eve")) == Credit { wins: 1 }
}

test "entries are read like the other records, and each keeps the number of its first line" {
  entries = "\u{feff}\r\nNotes, Class ,QUILT\r\n,101, Q3 \r\n,,\r\n"
    + "\"late,\r\n\r\npaid\",,Q4\r\nlost form,,\r\n,102,\"Rose, Red\""
  expect load_entries(entries) == [
    Request { line: 3, quilt: "Q3", class: "101" },
    Request { line: 5, quilt: "Q4", class: "" },
    Request { line: 8, quilt: "", class: "" },
    Request { line: 9, quilt: "Rose, Red", class: "102" },
  ]
}

test "a malformed list of entries is refused" {
  expect problem(entries: "") == "entries.csv: line 1: no column is called quilt"
  expect problem(entries: "quilt,division\n") == "entries.csv: line 1: no column is called class"
  expect problem(entries: "quilt,class\nQ3,101\n{each("Q4", "Rose, Red,101")}\n")
    == "entries.csv: a row has a different number of cells than the header, on line 3"
  expect load_entries("quilt,class\n").is_empty()
}

test "a quilt's names may be stand-ins, and so may a maker who is passed singly" {
  name = each("Unknown", "same", "?")
  quilts = example_quilts + "{name},{name},{name},2026,Eve,,,\n"
  var ledger = load(example_rules, quilts, example_ribbons)
  expect ledger.quilt(name).name == name and ledger.quilt(name).former_names == [name]

  ledger.add_quilt(made_by([piecer(name)], id: "Q6"))
  expect ledger.quilt("Q6").makers.has(piecing(name))
}

// The cells of one of the example's CSV files, with an extra column.
fn cells_of(source: Source) -> List<List<Text>> {
  file = example_files[Int(source)]
  file.lines().map(line => "{line},notes".split(',').map(cell => copy cell))
}

fn problem_in(source: Source, rows: [List<Text>], ending: Str) -> Text? {
  problem_with(source, "\u{feff}" + rows.map(row => row.join(",") + ending).join(""))
}

fn is_about_a_ditto(message: Text?, source: Source, line: Int) -> Bool {
  message is some(text)
    and text.starts_with("{source.file_name}: line {line}: ")
    and text.contains("may be a ditto mark")
}

table Ditto | typed: Str {
  plain     | "\""
  spaced    | "\"  "
  pasted    | "\"\u{a0}\u{200e}"
}

test "ditto marks in any cells of any file are refused" (marks: [(u8, u8, Ditto)], is_crlf: Bool) {
  for source in [Source.quilts, Source.ribbons, Source.entries] {
    var rows = cells_of(source)
    for (row, column, ditto) in marks {
      edit cells = rows[Int(row) % rows.size]
      cells[Int(column) % cells.size] = ditto.typed
    }

    message = problem_in(source, rows, if is_crlf { "\r\n" } else { "\n" })
    expect (message is none) == marks.is_empty()

    // Two in one row make a cell that doesn't span lines, and the row is refused as malformed.
    first = rows.find_where(row => row.any(cell => cell.has('"'))) else continue
    if rows[first].count(cell => cell.has('"')) == 1 {
      expect is_about_a_ditto(message, source, line: first + 1)
    }
  }
}

table InNote | typed: Str | reads_as: Str {
  word       | "ok"       | "w"
  quote      | `""`       | "w"
  comma      | ","        | ","
  space      | " "        | ""
  tab        | "\t"       | ""
  lf         | "\n"       | "/"
  crlf       | "\r\n"     | "/"
  cr         | "\r"       | "/"
}

type Note = List<InNote> where it.size <= 5

test "a quoted cell is refused just if it spans lines and begins with a comma or a break" (
  note: Note,
  row: u8,
) {
  read = note.map(part => part.reads_as).join("")
  for source in [Source.quilts, Source.ribbons, Source.entries] {
    var rows = cells_of(source)
    at = Int(row) % rows.size
    _ = rows[at].pop()
    rows[at].push("\"{note.map(part => part.typed).join("")}\"")
    message = problem_in(source, rows, "\n")
    if read.has('/') and not read.starts_with("w") {
      expect is_about_a_ditto(message, source, line: at + 1)
    } else {
      expect message is none
    }
  }
}

test "a damaged row has the number of its first line, and an earlier bad row is reported first" {
  damage = each("\"\nQ4,\"", "\u{0}")
  entries = "\n,\nnotes,quilt,class\n\"a\nb\",Q3,101\n\"c\nd\",Q4,{damage}\n"
  expect (problem(entries: entries) else "").starts_with("entries.csv: line 6: ")
  expect problem(entries: entries.replace("Q3,101", "Q3"))
    == "entries.csv: a row has a different number of cells than the header, on line 4"
  expect (problem(entries: entries.replace("\"a\nb\"", "a 6\" block")) else "").starts_with(
    "entries.csv: an unquoted cell contains a quote, on line 4"
  )
  expect problem(ribbons: example_ribbons + "2026,State Fair,Open,piecing,5,1,Q9\n{damage}")
    == "ribbons.csv: line 10: no quilt has the id Q9"
}

test "a row's damage is reported before its other faults, even in the header" {
  zero = "this row has a zero byte, so the file may be damaged"
  expect problem(entries: " \n,\nquilt,cl\u{0}ss\n") == "entries.csv: line 3: {zero}"
  expect problem(entries: "quilt,class\n6\" wide,101,\u{0}\n") == "entries.csv: line 2: {zero}"
  expect problem(entries: "quilt\n\u{0}") == "entries.csv: line 1: no column is called class"
}
