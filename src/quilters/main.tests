// The tests in this folder run the real main on a simulated machine. Each other file has one
// subject, and this one begins with the helpers that they share.
import server/scenarios { CommandResult, run_command, write_file }
import /samples { example_entries, example_quilts, example_ribbons, example_rules }

pub fn with_example(scene: fn()) {
  files: List<(Str, [u8])> = [
    ("fair/rules.json", example_rules),
    ("fair/quilts.csv", example_quilts),
    ("fair/ribbons.csv", example_ribbons),
  ]
  scenarios.run(main, autostart: false, files: files, scene)
}

pub fn printed(lines: Str) -> CommandResult { CommandResult { stdout: "{lines}\n" } }

pub fn refused(exit_code: u8, message: Str) -> CommandResult {
  CommandResult { exit_code, stderr: "quilters: {message}\n" }
}

// One command line for each command.
pub const commands: [Str] = [
  "standings",
  "quilts",
  "entry Q4",
  "new-entry Tulip --finished 2027 --pieced-by Eve",
  "lineup",
]

// Leaves out the table's padding.
pub fn standings_rows() -> List<Text> {
  run_command("fair standings").stdout.lines().map(row => row.words().list().join(" "))
}

// Runs `lineup` on these rows, after adding any quilts to the example's.
pub fn lineup_of(rows: [Str], more_quilts: Str = "") -> Text {
  write_file("fair/quilts.csv", example_quilts + more_quilts)
  write_file("fair/entries.csv", "quilt,class\n" + rows.join("\n"))
  result = run_command("fair lineup")
  expect result.exit_code == 0 and result.stderr == ""
  result.stdout
}

// Returns what follows the report's blank line.
pub fn ending_of(report: Str) -> Text { (report.cut_text("\n\n").1 else "").trim_suffix("\n") }

pub const intermediate = "102 Intermediate piecing"
pub const master = "103 Master piecing"

// The example's rules, with Master piecing open to Intermediate too.
pub fn wider_rules() -> Text {
  example_rules.replace(
    `["Advanced", "Professional"]`,
    `["Intermediate", "Advanced", "Professional"]`,
  )
}

pub fn with_fold(rules: Str, class: Str, into: Str) -> Text {
  rules.replace("\"name\": \"{class}\",", "\"name\": \"{class}\", \"fold_into\": \"{into}\",")
}

test "a bad record exits with 1, and a missing file or wrong command with 2" with scenarios {
  with_example(() => {
    expect run_command("nowhere quilts")
      == refused(2, `"nowhere/rules.json": no such file or folder`)
    expect run_command("fair prizes").exit_code == 2

    write_file("fair/ribbons.csv", example_ribbons + "2072,State Fair,Open,piecing,5,1,Q4\n")
    expect run_command("fair standings")
      == refused(1, "ribbons.csv: line 10: 2072 is after the year in the rules")
  })
}

test "a new quilt's classes don't depend on its name, whatever is on record" with scenarios {
  with_example(() => {
    write_file("fair/quilts.csv", example_quilts + "Q1 (new),Tulip,,2010,Gus,,,\n")
    ledger = read_ledger("fair")
    advice = run_command("fair new-entry Rose --finished 2027 --pieced-by Eve").stdout
    for _, quilt in ledger.quilts {
      for name in [quilt.id, quilt.name] + quilt.former_names {
        expect run_command("fair new-entry '{name}' --finished 2027 --pieced-by Eve")
          == CommandResult { stdout: advice.replace("Rose", name) }
      }
    }
  })
}

fn ditto_at(file: Str, line: Int) -> CommandResult {
  refused(
    1,
    "{file}: line {line}: a quotation mark joins this row to the next line."
      + " It may be a ditto mark, so write out what it stands for",
  )
}

fn zero_at(file: Str, line: Int) -> CommandResult {
  refused(1, "{file}: line {line}: this row has a zero byte, so the file may be damaged")
}

// The example's ribbons with a column of notes, which are on Q1's last two wins.
fn ribbons_with_notes(note: Str, ending: Str) -> Text {
  notes = ["notes", "", "", "checked", note, note, "", "", ""]
  List.filled_by(notes.size, at => "{example_ribbons.lines()[at]},{notes[at]}{ending}").join("")
}

test "ditto marks for notes don't give a retired quilt a win back" with scenarios {
  with_example(() => {
    write_file("fair/ribbons.csv", ribbons_with_notes(`"`, each("\n", "\r\n")))
    expect run_command("fair quilts") == ditto_at("ribbons.csv", 5)
  })
}

test "a note may span lines, or be a ditto mark as a spreadsheet saves it" with scenarios {
  with_example(() => {
    standings = run_command("fair standings")
    ending = each("\n", "\r\n")
    note = each("\"checked,{ending}twice\"", `""""`)
    write_file("fair/ribbons.csv", ribbons_with_notes(note, ending))
    expect standings.exit_code == 0 and run_command("fair standings") == standings
  })
}

test "ditto marks for a fair, a quilt's name or a class are refused" with scenarios {
  with_example(() => {
    write_file("fair/entries.csv", example_entries + "Q4,\"\nQ2,\"\n")
    expect run_command("fair lineup") == ditto_at("entries.csv", 6)

    write_file(
      "fair/ribbons.csv",
      example_ribbons + """
        2026,State Fair,Beginner piecing,piecing,8,2,Q3
        2026,",Intermediate piecing,piecing,8,1,Q4
        2026,",Professional stitching,stitching,6,2,Q3
        """,
    )
    expect run_command("fair standings") == ditto_at("ribbons.csv", 11)

    write_file("fair/ribbons.csv", example_ribbons)
    write_file(
      "fair/quilts.csv",
      example_quilts + "Q5,\",,2026,Flo Diaz,,Flo Diaz,\nQ6,\",,2026,Eve Ray,,,\n",
    )
    expect run_command("fair quilts") == ditto_at("quilts.csv", 6)
  })
}

fn zeroed(file: Str, from: Int, count: Int) -> List<u8> {
  var bytes = copy file.bytes
  for at in from..from + count { bytes[at] = 0 }
  bytes
}

test "zero bytes inside a cell, or after the last one, are refused" with scenarios {
  with_example(() => {
    write_file("fair/entries.csv", example_entries.replace("Two Sis", "Two Sis\u{0}"))
    expect run_command("fair lineup") == zero_at("entries.csv", 3)

    write_file("fair/ribbons.csv", zeroed(example_ribbons, from: 152, count: 104))
    expect run_command("fair standings") == zero_at("ribbons.csv", 4)

    write_file("fair/ribbons.csv", example_ribbons.trim_suffix("\n") + "\u{0}".repeat(100))
    expect run_command("fair standings") == zero_at("ribbons.csv", 9)

    write_file("fair/ribbons.csv", example_ribbons)
    write_file("fair/quilts.csv", example_quilts.replace("Two Sis", "Two Sis\u{0}"))
    expect run_command("fair standings") == zero_at("quilts.csv", 5)
  })
}

test "zeros are refused wherever they start and end, even inside a character" with scenarios {
  with_example(() => {
    write_file("fair/entries.csv", example_entries)
    (name, file) = each(
      ("quilts.csv", example_quilts.replace("Cy Ortiz", "Ayşe 王芳")),
      ("ribbons.csv", ribbons_with_notes("☆", "\r\n")),
      ("entries.csv", example_entries.replace("Two Sisters", "\"Zoë, Too\"")),
    )
    for from in 0..file.size {
      for count in [1, 50] {
        write_file("fair/{name}", zeroed(file, from, min(count, file.size - from)))
        line = file.bytes[..from].count(byte => byte == '\n') + 1
        expect run_command("fair lineup") == zero_at(name, line)
      }
    }
  })
}

test "a file in UTF-16 is told that it isn't UTF-8, and not that it's damaged" with scenarios {
  with_example(() => {
    write_file("fair/quilts.csv", [0xff, 0xfe, 'i', 0, 'd', 0])
    expect run_command("fair quilts") == refused(2, `"fair/quilts.csv": it isn't UTF-8 text`)
  })
}

test "a pasted direction mark isn't printed" with scenarios {
  with_example(() => {
    write_file("fair/entries.csv", example_entries)
    reports = commands.map(command => run_command("fair {command}"))
    expect reports.all(report => report.exit_code == 0)

    (before, after) = each(("", "\u{200e}"), ("\u{202a}", "\u{202c}"))
    quilts = example_quilts.replace(
      "Q4,Two Sisters,,2026,Ann Lee;",
      "{before}Q4{after},{before}Two Sisters{after},,2026,{before}Ann Lee{after};",
    )
    write_file("fair/quilts.csv", quilts)
    expect commands.map(command => run_command("fair {command}")) == reports

    write_file("fair/quilts.csv", quilts + "Q5,Two Sisters,,2026,Ann Lee,,,\n")
    expect ending_of(run_command("fair quilts").stdout) == """
      Check that Q4 isn't Q5, Two Sisters: 3 wins left, through 2031.
      Check that Q5 isn't Q4, Two Sisters: 2 wins left, through 2031.
      """
  })
}

// Runs every command with this mark beside each name, id, class and division that it's given. The
// records have a former name, a lookalike, a new maker, a move, a fold and rows that aren't found.
fn reports_with(mark: Str) -> List<CommandResult> {
  files: List<(Str, Text)> = [
    ("rules.json", with_fold(wider_rules(), intermediate, master)),
    ("quilts.csv", example_quilts + "Q5,Two Sisters,,2026,Ann Lee; Eve Ray,,,\n"),
    ("ribbons.csv", example_ribbons),
    ("entries.csv", example_entries + "Q4,{master}\nQ5,101 Beginner piecing\nQ9,101\nQ3,Best\n"),
  ]
  for (name, text) in files { write_file("fair/{name}", before_capitals(text, mark)) }
  (copy commands + ["entry Q1", "entry Q3"]).map(
    command => run_command("fair {before_capitals(command, mark)}")
  )
}

fn before_capitals(text: Str, mark: Str) -> Text {
  text.char_list().map(char => if char is 'A'..='Z' { "{mark}{char}" } else { "{char}" }).join("")
}

test "no report shows a direction mark, wherever it was pasted" with scenarios {
  with_example(() => {
    reports = reports_with("")
    expect reports.all(report => report.exit_code == 0)
    marks = "\u{61c}\u{200e}\u{200f}\u{202a}\u{202b}\u{202c}\u{202d}\u{202e}"
      + "\u{2066}\u{2067}\u{2068}\u{2069}"
    for mark in marks.chars { expect reports_with("{mark}") == reports }
  })
}

test "other unseen characters are printed, or replaced if they could drive the terminal"
    with scenarios {
  with_example(() => {
    reports = reports_with("")
    for mark in "\u{ad}\u{200b}\u{200d}\u{2065}\u{206a}".chars {
      expect reports_with("{mark}").all(report => report.stdout.contains("{mark}"))
    }

    for at, report in reports_with("\u{9b}") {
      expect report.stdout.contains("\u{fffd}") and not report.stdout.contains("\u{9b}")
      expect report.stdout.lines().size == reports[at].stdout.lines().size
    }
  })
}
