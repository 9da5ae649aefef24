// The command that drives the library. It only reads.
import cli
import io
import quilters
import system
import quilters/advice
import quilters/entries { Entry }
import quilters/ledger { Ledger }
import quilters/lineup_report
import quilters/lineups { line_up }
import quilters/lookup
import quilters/names { is_blank, key_of, maker_names_in }
import quilters/quilts { Description, Maker }
import quilters/reports
import quilters/rules { Skill, Year }

// Works out quilters' divisions and quilts' eligibility from past ribbons.
data Options {
  folder: cli.File,  // holds rules.json, quilts.csv and ribbons.csv, and entries.csv for lineup
  command: Command,
}

Options is cli.Cli { folder as "FOLDER", command as "COMMAND" }

type Command =
  | standings  // list each quilter's division in each skill
  | quilts  // list each quilt's remaining eligibility
  | entry(quilt: Text)  // show a quilt's open classes, and what one more win would change
  | new_entry(name: Title, NewQuilt)  // the same, for a quilt that isn't on record
  | lineup  // place each row of entries.csv in a class, and list each class's entrants

type Title = Text where not is_blank(it), "can't be blank"

data NewQuilt {
  finished: Year,             // the year that it was finished
  pieced_by: List<Text>,      // someone who pieced it unpaid
  stitched_by: List<Text>,    // someone who stitched it unpaid
  paid_piecer: List<Text>,    // someone who was paid to piece it
  paid_stitcher: List<Text>,  // someone who was paid to stitch it
}

NewQuilt is cli.Cli {
  finished as "--finished YEAR",
  pieced_by as "--pieced-by NAME",
  stitched_by as "--stitched-by NAME",
  paid_piecer as "--paid-piecer NAME",
  paid_stitcher as "--paid-stitcher NAME"
}

fn NewQuilt.description(self, id: Str, name: Str) -> Description {
  makers = makers_in(@pieced_by, :piecing, is_paid: false)
    + makers_in(@stitched_by, :stitching, is_paid: false)
    + makers_in(@paid_piecer, :piecing, is_paid: true)
    + makers_in(@paid_stitcher, :stitching, is_paid: true)
  Description { id, name, finished: @finished, makers }
}

// As in quilts.csv, one value may hold several names.
fn makers_in(values: [Text], skill: Skill, is_paid: Bool) -> List<Maker> {
  values.flat_map(value => maker_names_in(value)).map(name => Maker { name, skill, is_paid })
}

// A new quilt has no id yet, and its name may be another's id.
fn unused_id(ledger: Ledger, name: Str) -> Text {
  var id = copy name
  while ledger.quilts.has(key_of(id)) { id.add(" (new)") }
  id
}

// The library decides whether a file that isn't UTF-8 is a damaged one, or can't be read at all.
fn read_csv(path: Path) -> Text {
  io.read_text(path) catch e {
    if e.reason is not :not_utf8 { fail e }
    quilters.csv_text(io.read(path)) else fail e
  }
}

fn read_ledger(folder: Path) -> Ledger {
  quilters.load(
    io.read_text("{folder}/{quilters.Source.rules.file_name}"),
    read_csv("{folder}/{quilters.Source.quilts.file_name}"),
    read_csv("{folder}/{quilters.Source.ribbons.file_name}"),
  )
}

fn answer(folder: Path, command: Command) -> Text {
  var ledger = read_ledger(folder)
  match command {
    :standings => reports.standings(ledger)
    :quilts => reports.eligibilities(ledger)
    :entry(quilt) => advice.explain(Entry(ledger, lookup.find_id(ledger, quilt)))
    :new_entry(name, quilt) => {
      id = unused_id(ledger, name)
      ledger.add_quilt(quilt.description(id, name))
      advice.explain(Entry(ledger, id))
    }
    :lineup => {
      entries_csv = read_csv("{folder}/{quilters.Source.entries.file_name}")
      lineup_report.describe(ledger, line_up(ledger, quilters.load_entries(entries_csv)))
    }
  }
}

fn report_error(exit_code: u8, message: Str) -> u8 {
  io.report(exit_code, "quilters: {system.unquoted_line(message)}")
}

fn main() -> u8 {
  options = cli.read<Options>("quilters") catch e { return cli.report(e) }
  output = answer(options.folder.path(), options.command) catch e {
    return report_error(if e is io.Error(_) { 2 } else { 1 }, "{e}")
  }

  io.with_stdout(add => add(output)) catch e {
    return report_error(3, "the output is incomplete: {e}")
  }

  0
}
