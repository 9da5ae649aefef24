// The command that drives the library.
import cli
import io
import json
import system
import ./rules { Rules }

// Checks a fair's rules.
data Options { rules: cli.File }

Options is cli.Cli { rules as "RULES" }

fn main() -> u8 {
  options = cli.read<Options>("quilters") catch e { return cli.report(e) }
  json.decode_strict<Rules>(io.read(options.rules.path())).validate() catch e {
    return io.report(1, "quilters: {system.unquoted_line("{e}")}")
  }

  0
}
