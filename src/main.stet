// The command that drives the library. It only reads.
import cli
import io
import system
import ./advice
import ./entries { Entry }
import ./ledger { Ledger }
import ./lookup
import ./records
import ./reports

// Works out quilters' divisions and quilts' eligibility from past ribbons.
data Options {
  folder: cli.File,  // holds rules.json, quilts.csv and ribbons.csv
  command: Command,
}

Options is cli.Cli { folder as "FOLDER", command as "COMMAND" }

type Command =
  | standings           // list each quilter's division in each skill
  | quilts              // list each quilt's remaining eligibility
  | entry(quilt: Text)  // show a quilt's open classes, and what one more win would change

fn read_ledger(folder: Path) -> Ledger {
  records.load(
    io.read_text("{folder}/{records.Source.rules.file_name}"),
    io.read_text("{folder}/{records.Source.quilts.file_name}"),
    io.read_text("{folder}/{records.Source.ribbons.file_name}"),
  )
}

fn answer(ledger: Ledger, command: Command) -> Text {
  match command {
    :standings => reports.standings(ledger)
    :quilts => reports.eligibilities(ledger)
    :entry(quilt) => advice.explain(Entry(ledger, lookup.find_id(ledger, quilt)))
  }
}

fn report_error(exit_code: u8, message: Str) -> u8 {
  io.report(exit_code, "quilters: {system.unquoted_line(message)}")
}

fn main() -> u8 {
  options = cli.read<Options>("quilters") catch e { return cli.report(e) }
  output = answer(read_ledger(options.folder.path()), options.command) catch e {
    return report_error(if e is io.Error(_) { 2 } else { 1 }, "{e}")
  }

  io.with_stdout(add => add(output)) catch e {
    return report_error(3, "the output is incomplete: {e}")
  }

  0
}
