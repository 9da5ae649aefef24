// Reads the judges' three files into a ledger, and a fair's list of entries. One bad row stops the
// reading, since standings that left it out could put someone in the wrong division.
pub module

import csv
import json
import ./contests { Award }
import ./csv_rows { for_each_row, text_despite_zeros }
import ./ledger { Ledger }
import ./names { key_of, maker_names_in, names_in }
import ./placements { Request }
import ./quilts { Description, Maker }
import ./rules { Positive, Ribbon, Rules, Skill, Year }

pub table Source | file_name: Str {
  rules          | "rules.json"
  quilts         | "quilts.csv"
  ribbons        | "ribbons.csv"
  entries        | "entries.csv"
}

pub data BadRecord { source: Source, message: Text }

pub BadRecord is Shown {
  fn text(self) -> Text { "{@source.file_name}: {@message}" }
}

// The names in a cell are separated by semicolons.
data QuiltRow {
  id: Text,
  name: Text,
  former_names: Text,
  finished: Year,
  pieced_by: Text,
  stitched_by: Text,
  paid_for_piecing: Text,
  paid_for_stitching: Text,
}

QuiltRow is csv.Csv

data RibbonRow {
  year: Year,
  fair: Text,
  class: Text,
  skill: Skill,
  entrants: Positive,
  place: Positive,
  quilt: Text,
}

RibbonRow is csv.Csv

data EntryRow { quilt: Text, class: Text }

EntryRow is csv.Csv

data PaidStranger { name: Text, skill: Skill }

PaidStranger is Shown {
  fn text(self) -> Text {
    "{@name} was paid for the {@skill.name}, but isn't listed as doing it"
  }
}

pub fn load(rules_json: Str, quilts_csv: Str, ribbons_csv: Str) -> Ledger fails BadRecord {
  var ledger = Ledger(json.decode_strict<Rules>(rules_json)) catch e {
    fail BadRecord { source: :rules, message: "{e}" }
  }

  for_each_row<QuiltRow>(quilts_csv, (row, _) => add_quilt(edit ledger, row)) catch e {
    fail BadRecord { source: :quilts, message: "{e}" }
  }

  for_each_row<RibbonRow>(ribbons_csv, (row, _) => ledger.add_award(row.award())) catch e {
    fail BadRecord { source: :ribbons, message: "{e}" }
  }

  ledger
}

// A row is read whether or not its quilt and class are on record.
pub fn load_entries(entries_csv: Str) -> List<Request> fails BadRecord {
  var requests = List<Request>()
  for_each_row<EntryRow>(entries_csv, (row, line) => {
    requests.push(Request { line, quilt: row.quilt, class: row.class })
  }) catch e {
    fail BadRecord { source: :entries, message: "{e}" }
  }

  requests
}

// Returns the text of a CSV file's bytes, to pass to `load` or `load_entries`, or none if it isn't
// UTF-8. A file that zero bytes have spoiled is still returned, so that its row can be refused.
pub fn csv_text(bytes: [u8]) -> Text? { text_despite_zeros(bytes) }

fn add_quilt(edit ledger: Ledger, row: QuiltRow) {
  makers = makers_in(:piecing, row.pieced_by, row.paid_for_piecing)
    + makers_in(:stitching, row.stitched_by, row.paid_for_stitching)
  titles = names_in(row.former_names) + [row.name]
  ledger.add_quilt(Description { id: row.id, name: titles[0], finished: row.finished, makers })
  for title in titles[1..] { ledger.rename(row.id, title) }
}

// A paid name that isn't a maker's is refused. Otherwise a "paid" or a misspelling there would
// leave a professional among the beginners.
fn makers_in(skill: Skill, makers_cell: Str, paid_cell: Str) -> List<Maker> {
  everyone = maker_names_in(makers_cell)
  paid_names = maker_names_in(paid_cell)
  listed = Set.of(everyone.map(name => key_of(name)))
  paid = Set.of(paid_names.map(name => key_of(name)))
  for name in paid_names {
    if not listed.has(key_of(name)) { fail PaidStranger { name, skill } }
  }

  everyone.map(name => Maker { name, skill, is_paid: paid.has(key_of(name)) })
}

fn RibbonRow.award(self) -> Award {
  ribbon = Ribbon { skill: @skill, place: @place, entrants: @entrants }
  Award { quilt: @quilt, year: @year, fair: @fair, class: @class, ribbon }
}
