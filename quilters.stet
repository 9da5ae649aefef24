// Reads the judges' three files into a ledger, and a fair's list of entries. One bad row stops the
// reading, since standings that left it out could put someone in the wrong division.
pub module

import csv
import json
import ./contests { Award }
import ./damage { first_damaged_row }
import ./ledger { Ledger }
import ./names { is_blank, key_of, maker_names_in, names_in }
import ./placements { Request }
import ./quilts { Description, Maker }
import ./rules { Positive, Ribbon, Rules, Skill, Year }

pub table Source | file_name: Str {
  rules          | "rules.json"
  quilts         | "quilts.csv"
  ribbons        | "ribbons.csv"
  entries        | "entries.csv"
}

pub data BadRecord { source: Source, message: Text }

pub BadRecord is Shown {
  fn text(self) -> Text { "{@source.file_name}: {@message}" }
}

// The names in a cell are separated by semicolons.
data QuiltRow {
  id: Text,
  name: Text,
  former_names: Text,
  finished: Year,
  pieced_by: Text,
  stitched_by: Text,
  paid_for_piecing: Text,
  paid_for_stitching: Text,
}

QuiltRow is csv.Csv

data RibbonRow {
  year: Year,
  fair: Text,
  class: Text,
  skill: Skill,
  entrants: Positive,
  place: Positive,
  quilt: Text,
}

RibbonRow is csv.Csv

data EntryRow { quilt: Text, class: Text }

EntryRow is csv.Csv

data PaidStranger { name: Text, skill: Skill }

PaidStranger is Shown {
  fn text(self) -> Text {
    "{@name} was paid for the {@skill.name}, but isn't listed as doing it"
  }
}

data BadRow { line: Int, message: Text }

BadRow is Shown {
  fn text(self) -> Text { "line {@line}: {@message}" }
}

pub fn load(rules_json: Str, quilts_csv: Str, ribbons_csv: Str) -> Ledger fails BadRecord {
  var ledger = Ledger(json.decode_strict<Rules>(rules_json)) catch e {
    fail BadRecord { source: :rules, message: "{e}" }
  }

  for_each_row<QuiltRow>(quilts_csv, (row, _) => add_quilt(edit ledger, row)) catch e {
    fail BadRecord { source: :quilts, message: "{e}" }
  }

  for_each_row<RibbonRow>(ribbons_csv, (row, _) => ledger.add_award(row.award())) catch e {
    fail BadRecord { source: :ribbons, message: "{e}" }
  }

  ledger
}

// A row is read whether or not its quilt and class are on record.
pub fn load_entries(entries_csv: Str) -> List<Request> fails BadRecord {
  var requests = List<Request>()
  for_each_row<EntryRow>(entries_csv, (row, line) => {
    requests.push(Request { line, quilt: row.quilt, class: row.class })
  }) catch e {
    fail BadRecord { source: :entries, message: "{e}" }
  }

  requests
}

// `handle` is given each row, and the number of the line that it starts on.
fn for_each_row<Row: csv.Csv + Owned, E: Shown>(text: Str, handle: fn(Row, Int) fails E) {
  // The rows above a damaged one are read, since one of them may be the first that's bad.
  damaged = first_damaged_row(text)
  cleared = with_empty_rows_cleared(text[..(damaged?.start else text.size)])
  var reader = csv.named_reader(cleared, ',')
  if reader.names.is_empty() and damaged is some(header) { fail header }
  reader.rename_columns(name => name.trim().lower_ascii())

  // A file that has lost its header, or all of its lines, mustn't pass for an empty history.
  for column in csv.column_names<Row>() {
    if not reader.names.has(column) {
      fail BadRow { line: reader.line, message: "no column is called {column}" }
    }
  }

  while reader.next() {
    if reader.row.all(cell => is_blank(cell)) { continue }
    row = reader.decode<Row>(csv.RecordOptions { trim_cells: true })
    handle(row, reader.line) catch e { fail BadRow { line: reader.line, message: "{e}" } }
  }

  if damaged is some(row) { fail row }
}

// The reader skips a line with nothing on it, but takes one with a space or a comma for a row or
// the header. Every line keeps its number.
fn with_empty_rows_cleared(text: Str) -> Text {
  var cleared = "", is_in_quotes = false
  cleared.reserve(text.size + 1)
  for line in text.split('\n') {
    is_empty = line.split(',').all(cell => is_blank(cell))
    if is_in_quotes or not is_empty { cleared.add(line) }
    cleared.add("\n")
    if line.count("\"") % 2 == 1 { is_in_quotes = not is_in_quotes }
  }

  cleared
}

fn add_quilt(edit ledger: Ledger, row: QuiltRow) {
  makers = makers_in(:piecing, row.pieced_by, row.paid_for_piecing)
    + makers_in(:stitching, row.stitched_by, row.paid_for_stitching)
  titles = names_in(row.former_names) + [row.name]
  ledger.add_quilt(Description { id: row.id, name: titles[0], finished: row.finished, makers })
  for title in titles[1..] { ledger.rename(row.id, title) }
}

// A paid name that isn't a maker's is refused. Otherwise a "paid" or a misspelling there would
// leave a professional among the beginners.
fn makers_in(skill: Skill, makers_cell: Str, paid_cell: Str) -> List<Maker> {
  everyone = maker_names_in(makers_cell)
  paid_names = maker_names_in(paid_cell)
  listed = Set.of(everyone.map(name => key_of(name)))
  paid = Set.of(paid_names.map(name => key_of(name)))
  for name in paid_names {
    if not listed.has(key_of(name)) { fail PaidStranger { name, skill } }
  }

  everyone.map(name => Maker { name, skill, is_paid: paid.has(key_of(name)) })
}

fn RibbonRow.award(self) -> Award {
  ribbon = Ribbon { skill: @skill, place: @place, entrants: @entrants }
  Award { quilt: @quilt, year: @year, fair: @fair, class: @class, ribbon }
}
