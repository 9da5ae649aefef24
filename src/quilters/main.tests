// The tests in this folder run the real main on a simulated machine. Each other file has one
// subject, and this one begins with the helpers that they share.
import server/scenarios { CommandResult, run_command, write_file }
import /samples { example_quilts, example_ribbons, example_rules }

pub fn with_example(scene: fn()) {
  files: List<(Str, [u8])> = [
    ("fair/rules.json", example_rules),
    ("fair/quilts.csv", example_quilts),
    ("fair/ribbons.csv", example_ribbons),
  ]
  scenarios.run(main, autostart: false, files: files, scene)
}

pub fn printed(lines: Str) -> CommandResult { CommandResult { stdout: "{lines}\n" } }

pub fn refused(exit_code: u8, message: Str) -> CommandResult {
  CommandResult { exit_code, stderr: "quilters: {message}\n" }
}

// One command line for each command.
pub const commands: [Str] = [
  "standings",
  "quilts",
  "entry Q4",
  "new-entry Tulip --finished 2027 --pieced-by Eve",
  "lineup",
]

// Leaves out the table's padding.
pub fn standings_rows() -> List<Text> {
  run_command("fair standings").stdout.lines().map(row => row.words().list().join(" "))
}

// Runs `lineup` on these rows, after adding any quilts to the example's.
pub fn lineup_of(rows: [Str], more_quilts: Str = "") -> Text {
  write_file("fair/quilts.csv", example_quilts + more_quilts)
  write_file("fair/entries.csv", "quilt,class\n" + rows.join("\n"))
  result = run_command("fair lineup")
  expect result.exit_code == 0 and result.stderr == ""
  result.stdout
}

// Returns what follows the report's blank line.
pub fn ending_of(report: Str) -> Text { (report.cut_text("\n\n").1 else "").trim_suffix("\n") }

pub const intermediate = "102 Intermediate piecing"
pub const master = "103 Master piecing"

// The example's rules, with Master piecing open to Intermediate too.
pub fn wider_rules() -> Text {
  example_rules.replace(
    `["Advanced", "Professional"]`,
    `["Intermediate", "Advanced", "Professional"]`,
  )
}

pub fn with_fold(rules: Str, class: Str, into: Str) -> Text {
  rules.replace("\"name\": \"{class}\",", "\"name\": \"{class}\", \"fold_into\": \"{into}\",")
}

test "a bad record exits with 1, and a missing file or wrong command with 2" with scenarios {
  with_example(() => {
    expect run_command("nowhere quilts")
      == refused(2, `"nowhere/rules.json": no such file or folder`)
    expect run_command("fair prizes").exit_code == 2

    write_file("fair/ribbons.csv", example_ribbons + "2072,State Fair,Open,piecing,5,1,Q4\n")
    expect run_command("fair standings")
      == refused(1, "ribbons.csv: line 10: 2072 is after the year in the rules")
  })
}

test "a row of quoted empty cells is ignored, but a skill with a capital is refused"
    with scenarios {
  with_example(() => {
    report = run_command("fair quilts")
    write_file("fair/ribbons.csv", example_ribbons + `"","","","","","",""` + "\n")
    expect report.exit_code == 0 and run_command("fair quilts") == report

    var lines = example_ribbons.lines()
    lines.insert(2, "2022,State Fair,Open,Piecing,9,1,Q2")
    write_file("fair/ribbons.csv", lines.join("\n"))
    expect run_command("fair quilts") == refused(
      1,
      "ribbons.csv: skill: must be one of the allowed values (piecing, stitching), on line 3",
    )
  })
}

test "a new quilt's classes don't depend on its name, whatever is on record" with scenarios {
  with_example(() => {
    write_file("fair/quilts.csv", example_quilts + "Q1 (new),Tulip,,2010,Gus,,,\n")
    ledger = read_ledger("fair")
    advice = run_command("fair new-entry Rose --finished 2027 --pieced-by Eve").stdout
    for _, quilt in ledger.quilts {
      for name in [quilt.id, quilt.name] + quilt.former_names {
        expect run_command("fair new-entry '{name}' --finished 2027 --pieced-by Eve")
          == CommandResult { stdout: advice.replace("Rose", name) }
      }
    }
  })
}
