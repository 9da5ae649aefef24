// The tests in this folder run the real main on a simulated machine. Each other file has one
// subject, and this one begins with the helpers that they share.
import server/scenarios { CommandResult, run_command, write_file }
import /samples { example_entries, example_quilts, example_ribbons, example_rules }

pub fn with_example(scene: fn()) {
  files: List<(Str, [u8])> = [
    ("fair/rules.json", example_rules),
    ("fair/quilts.csv", example_quilts),
    ("fair/ribbons.csv", example_ribbons),
  ]
  scenarios.run(main, autostart: false, files: files, scene)
}

pub fn printed(lines: Str) -> CommandResult { CommandResult { stdout: "{lines}\n" } }

pub fn refused(exit_code: u8, message: Str) -> CommandResult {
  CommandResult { exit_code, stderr: "quilters: {message}\n" }
}

// One command line for each command.
pub const commands: [Str] = [
  "standings",
  "quilts",
  "entry Q4",
  "new-entry Tulip --finished 2027 --pieced-by Eve",
  "lineup",
]

// Leaves out the table's padding.
pub fn standings_rows() -> List<Text> {
  run_command("fair standings").stdout.lines().map(row => row.words().list().join(" "))
}

// Runs `lineup` on these rows, after adding any quilts to the example's.
pub fn lineup_of(rows: [Str], more_quilts: Str = "") -> Text {
  write_file("fair/quilts.csv", example_quilts + more_quilts)
  write_file("fair/entries.csv", "quilt,class\n" + rows.join("\n"))
  result = run_command("fair lineup")
  expect result.exit_code == 0 and result.stderr == ""
  result.stdout
}

// Returns what follows the report's blank line.
pub fn ending_of(report: Str) -> Text { (report.cut_text("\n\n").1 else "").trim_suffix("\n") }

pub const intermediate = "102 Intermediate piecing"
pub const master = "103 Master piecing"

// The example's rules, with Master piecing open to Intermediate too.
pub fn wider_rules() -> Text {
  example_rules.replace(
    `["Advanced", "Professional"]`,
    `["Intermediate", "Advanced", "Professional"]`,
  )
}

pub fn with_fold(rules: Str, class: Str, into: Str) -> Text {
  rules.replace("\"name\": \"{class}\",", "\"name\": \"{class}\", \"fold_into\": \"{into}\",")
}

test "a bad record exits with 1, and a missing file or wrong command with 2" with scenarios {
  with_example(() => {
    expect run_command("nowhere quilts")
      == refused(2, `"nowhere/rules.json": no such file or folder`)
    expect run_command("fair prizes").exit_code == 2

    write_file("fair/ribbons.csv", example_ribbons + "2072,State Fair,Open,piecing,5,1,Q4\n")
    expect run_command("fair standings")
      == refused(1, "ribbons.csv: line 10: 2072 is after the year in the rules")
  })
}

test "a new quilt's classes don't depend on its name, whatever is on record" with scenarios {
  with_example(() => {
    write_file("fair/quilts.csv", example_quilts + "Q1 (new),Tulip,,2010,Gus,,,\n")
    ledger = read_ledger("fair")
    advice = run_command("fair new-entry Rose --finished 2027 --pieced-by Eve").stdout
    for _, quilt in ledger.quilts {
      for name in [quilt.id, quilt.name] + quilt.former_names {
        expect run_command("fair new-entry '{name}' --finished 2027 --pieced-by Eve")
          == CommandResult { stdout: advice.replace("Rose", name) }
      }
    }
  })
}

const open_piecing = "104 Open piecing"

fn with_open_piecing(rules: Str) -> Text {
  last = `"divisions": ["Professional"] }`
  added = `{ "name": "104 Open piecing", "skill": "piecing",`
    + ` "divisions": ["Beginner", "Intermediate", "Advanced", "Professional"] }`
  rules.replace(last, "{last}, {added}")
}

const four_more_quilts = """
  Q5,Rose,,2027,Flo Diaz,,Flo Diaz,
  Q6,Tulip,,2026,Flo Diaz,,Flo Diaz,
  Q7,Wren,,2027,Ann Lee,,,
  Q8,Fan,,2025,Ann Lee,,,
  """

// Intermediate piecing folds into Master piecing.
fn with_folding_example(scene: fn()) {
  with_example(() => {
    write_file("fair/rules.json", with_fold(wider_rules(), intermediate, master))
    write_file("fair/quilts.csv", example_quilts + four_more_quilts)
    write_file("fair/entries.csv", "quilt,class\nQ5,{master}\nQ4,{intermediate}\nQ6,{master}\n")
    scene()
  })
}

fn expect_fold_refused(rules: Str, into: Str, why: Str) {
  write_file("fair/rules.json", with_fold(rules, intermediate, into))
  for command in commands {
    expect run_command("fair {command}")
      == refused(1, "rules.json: the class {intermediate} folds into {into}, which {why}")
  }
}

test "a fold into no other class of the skill, or into one that folds, stops every command"
    with scenarios {
  with_folding_example(() => {
    for into in [
      "105 Group piecing",
      "103 master piecing",
      intermediate,
      "202 Amateur stitching",
      "",
    ] {
      expect_fold_refused(wider_rules(), into, "isn't another class in the same skill")
    }

    chained = with_fold(with_open_piecing(wider_rules()), master, open_piecing)
    expect_fold_refused(chained, master, "has a fold_into too")
  })
}

test "a fold into a class that its quilts may not enter stops every command" with scenarios {
  with_folding_example(() => {
    into = each("101 Beginner piecing", master)
    expect_fold_refused(example_rules, into, "isn't open to Intermediate")
  })
}

test "a fold_into changes no other command's answer" with scenarios {
  with_folding_example(() => {
    others = commands.filter(command => command != "lineup")
    answers = others.map(command => run_command("fair {command}"))
    expect answers.all(answer => answer.exit_code == 0)

    write_file("fair/rules.json", wider_rules())
    expect others.map(command => run_command("fair {command}")) == answers
  })
}

test "two thin classes make one contest, and its forecast comes true" with scenarios {
  with_folding_example(() => {
    expect run_command("fair lineup") == printed("""
      101 Beginner piecing: 0 entrants
      102 Intermediate piecing: 0 entrants
      103 Master piecing: 3 entrants
        Q5, Rose
          If it wins: Nobody moves up. The quilt has 2 wins left.
        Q4, Two Sisters
          If it wins: Ann Lee moves up from Intermediate to Advanced. Bea Cho moves up from Beginner to Intermediate. The quilt has 1 win left.
        Q6, Tulip
          If it wins: Nobody moves up. The quilt has 2 wins left.
      201 Beginner stitching: 0 entrants
      202 Amateur stitching: 0 entrants
      203 Professional stitching: 0 entrants

      Folded Q4 from 102 Intermediate piecing into 103 Master piecing.
      3 placed, 0 of them moved, 0 turned away.
      """)

    write_file("fair/ribbons.csv", example_ribbons + "2027,State Fair,{master},piecing,3,1,Q4\n")
    rows = standings_rows()
    expect rows.has("Ann Lee piecing Advanced 4 0 -")
    expect rows.has("Bea Cho piecing Intermediate 2 0 2 wins")
  })
}

test "a class with just enough entrants stays" with scenarios {
  with_folding_example(() => {
    rows = [
      "Q4,102 Intermediate piecing",
      "Q7,102 Intermediate piecing",
      "Q8,102 Intermediate piecing",
      "Q5,103 Master piecing",
    ]
    report = lineup_of(rows, four_more_quilts)
    expect report.lines().has("102 Intermediate piecing: 3 entrants")
    expect report.lines().has("103 Master piecing: 1 entrant, thin")
    expect ending_of(report) == "4 placed, 0 of them moved, 0 turned away."
  })
}

test "four forms leave a class thin, and it's still thin once it's folded" with scenarios {
  with_folding_example(() => {
    rows = [
      "Q7,102 Intermediate piecing",
      "Q3,102 Intermediate piecing",
      "Q4,102 Intermediate piecing",
      "Q4,103 Master piecing",
      "Q1,102 Intermediate piecing",
    ]
    report = lineup_of(rows, four_more_quilts)
    expect report.starts_with("""
      101 Beginner piecing: 1 entrant, thin
        Q3, Log Cabin
          If it wins: Nobody moves up. The quilt has 1 win left.
      102 Intermediate piecing: 0 entrants
      103 Master piecing: 2 entrants, thin
        Q7, Wren
          If it wins: Nobody moves up. The quilt has 2 wins left.
        Q4, Two Sisters
          If it wins: Nobody moves up. The quilt has 1 win left.

      """)
    expect ending_of(report) == """
      Line 3: moved Q3 from 102 Intermediate piecing to 101 Beginner piecing: it enters as Beginner, the division of Cy Ortiz.
      Line 5: turned away: Q4 is already in 102 Intermediate piecing.
      Line 6: turned away: Q1 is retired for its wins.
      Folded Q7 from 102 Intermediate piecing into 103 Master piecing.
      Folded Q4 from 102 Intermediate piecing into 103 Master piecing.
      3 placed, 1 of them moved, 2 turned away.
      """
  })
}

test "two classes fold into one" with scenarios {
  with_folding_example(() => {
    rules = with_fold(with_open_piecing(wider_rules()), intermediate, open_piecing)
    write_file("fair/rules.json", with_fold(rules, master, open_piecing))
    rows = ["Q5,103 Master piecing", "Q4,102 Intermediate piecing", "Q3,104 Open piecing"]
    expect lineup_of(rows, four_more_quilts) == """
      101 Beginner piecing: 0 entrants
      102 Intermediate piecing: 0 entrants
      103 Master piecing: 0 entrants
      201 Beginner stitching: 0 entrants
      202 Amateur stitching: 0 entrants
      203 Professional stitching: 0 entrants
      104 Open piecing: 3 entrants
        Q5, Rose
          If it wins: Nobody moves up. The quilt has 2 wins left.
        Q4, Two Sisters
          If it wins: Ann Lee moves up from Intermediate to Advanced. Bea Cho moves up from Beginner to Intermediate. The quilt has 1 win left.
        Q3, Log Cabin
          If it wins: Nobody moves up. The quilt has 1 win left.

      Folded Q5 from 103 Master piecing into 104 Open piecing.
      Folded Q4 from 102 Intermediate piecing into 104 Open piecing.
      3 placed, 0 of them moved, 0 turned away.

      """
  })
}

test "a row that fits a class and the one that it folds into is moved, and then folded"
    with scenarios {
  with_folding_example(() => {
    report = lineup_of(example_entries.lines()[1..])
    expect report.contains(
      "102 Intermediate piecing: 0 entrants\n103 Master piecing: 1 entrant, thin\n  Q4, Two Sisters\n"
    )
    expect ending_of(report) == """
      Line 3: moved Q4 from 101 Beginner piecing to 102 Intermediate piecing: it enters as Intermediate, the division of Ann Lee.
      Line 4: turned away: Q1 is retired for its wins.
      Folded Q4 from 102 Intermediate piecing into 103 Master piecing.
      3 placed, 1 of them moved, 1 turned away.
      """
  })
}

test "a row that fits a third class too has to choose among all of them" with scenarios {
  with_folding_example(() => {
    last = `"divisions": ["Professional"] }`
    group = `{ "name": "104 Group piecing", "skill": "piecing", "divisions": ["Intermediate"] }`
    rules = with_fold(wider_rules(), intermediate, master).replace(last, "{last}, {group}")
    write_file("fair/rules.json", rules)
    expect ending_of(lineup_of(example_entries.lines()[1..])) == """
      Line 3: turned away: Q4 has to choose among 102 Intermediate piecing; 103 Master piecing; 104 Group piecing.
      Line 4: turned away: Q1 is retired for its wins.
      2 placed, 0 of them moved, 2 turned away.
      """
  })
}

test "a row that's moved in can save a class from being folded" with scenarios {
  with_folding_example(() => {
    rows = ["Q4,101 Beginner piecing", "Q7,102 Intermediate piecing", "Q8,102 Intermediate piecing"]
    report = lineup_of(rows, "Q7,Wren,,2027,Ann Lee,,,\nQ8,Fan,,2025,Ann Lee,,,\n")
    expect report.lines().has("102 Intermediate piecing: 3 entrants")
    expect report.lines().has("103 Master piecing: 0 entrants")
    expect ending_of(report) == """
      Line 2: moved Q4 from 101 Beginner piecing to 102 Intermediate piecing: it enters as Intermediate, the division of Ann Lee.
      3 placed, 1 of them moved, 0 turned away.
      """
  })
}

fn ditto_at(file: Str, line: Int) -> CommandResult {
  refused(
    1,
    "{file}: line {line}: a quotation mark joins this row to the next line."
      + " It may be a ditto mark, so write out what it stands for",
  )
}

fn zero_at(file: Str, line: Int) -> CommandResult {
  refused(1, "{file}: line {line}: this row has a zero byte, so the file may be damaged")
}

// The example's ribbons with a column of notes, which are on Q1's last two wins.
fn ribbons_with_notes(note: Str, ending: Str) -> Text {
  notes = ["notes", "", "", "checked", note, note, "", "", ""]
  List.filled_by(notes.size, at => "{example_ribbons.lines()[at]},{notes[at]}{ending}").join("")
}

test "ditto marks for notes don't give a retired quilt a win back" with scenarios {
  with_example(() => {
    write_file("fair/ribbons.csv", ribbons_with_notes(`"`, each("\n", "\r\n")))
    expect run_command("fair quilts") == ditto_at("ribbons.csv", 5)
  })
}

test "a note may span lines, or be a ditto mark as a spreadsheet saves it" with scenarios {
  with_example(() => {
    standings = run_command("fair standings")
    ending = each("\n", "\r\n")
    note = each("\"checked,{ending}twice\"", `""""`)
    write_file("fair/ribbons.csv", ribbons_with_notes(note, ending))
    expect standings.exit_code == 0 and run_command("fair standings") == standings
  })
}

test "ditto marks for a fair, a quilt's name or a class are refused" with scenarios {
  with_example(() => {
    write_file("fair/entries.csv", example_entries + "Q4,\"\nQ2,\"\n")
    expect run_command("fair lineup") == ditto_at("entries.csv", 6)

    write_file(
      "fair/ribbons.csv",
      example_ribbons + """
        2026,State Fair,Beginner piecing,piecing,8,2,Q3
        2026,",Intermediate piecing,piecing,8,1,Q4
        2026,",Professional stitching,stitching,6,2,Q3
        """,
    )
    expect run_command("fair standings") == ditto_at("ribbons.csv", 11)

    write_file("fair/ribbons.csv", example_ribbons)
    write_file(
      "fair/quilts.csv",
      example_quilts + "Q5,\",,2026,Flo Diaz,,Flo Diaz,\nQ6,\",,2026,Eve Ray,,,\n",
    )
    expect run_command("fair quilts") == ditto_at("quilts.csv", 6)
  })
}

fn zeroed(file: Str, from: Int, count: Int) -> List<u8> {
  var bytes = copy file.bytes
  for at in from..from + count { bytes[at] = 0 }
  bytes
}

test "zero bytes inside a cell, or after the last one, are refused" with scenarios {
  with_example(() => {
    write_file("fair/entries.csv", example_entries.replace("Two Sis", "Two Sis\u{0}"))
    expect run_command("fair lineup") == zero_at("entries.csv", 3)

    write_file("fair/ribbons.csv", zeroed(example_ribbons, from: 152, count: 104))
    expect run_command("fair standings") == zero_at("ribbons.csv", 4)

    write_file("fair/ribbons.csv", example_ribbons.trim_suffix("\n") + "\u{0}".repeat(100))
    expect run_command("fair standings") == zero_at("ribbons.csv", 9)

    write_file("fair/ribbons.csv", example_ribbons)
    write_file("fair/quilts.csv", example_quilts.replace("Two Sis", "Two Sis\u{0}"))
    expect run_command("fair standings") == zero_at("quilts.csv", 5)
  })
}

test "zeros are refused wherever they start and end, even inside a character" with scenarios {
  with_example(() => {
    write_file("fair/entries.csv", example_entries)
    (name, file) = each(
      ("quilts.csv", example_quilts.replace("Cy Ortiz", "Ayşe 王芳")),
      ("ribbons.csv", ribbons_with_notes("☆", "\r\n")),
      ("entries.csv", example_entries.replace("Two Sisters", "\"Zoë, Too\"")),
    )
    for from in 0..file.size {
      for count in [1, 50] {
        write_file("fair/{name}", zeroed(file, from, min(count, file.size - from)))
        line = file.bytes[..from].count(byte => byte == '\n') + 1
        expect run_command("fair lineup") == zero_at(name, line)
      }
    }
  })
}

test "a file in UTF-16 is told that it isn't UTF-8, and not that it's damaged" with scenarios {
  with_example(() => {
    write_file("fair/quilts.csv", [0xff, 0xfe, 'i', 0, 'd', 0])
    expect run_command("fair quilts") == refused(2, `"fair/quilts.csv": it isn't UTF-8 text`)
  })
}

test "a pasted direction mark isn't printed" with scenarios {
  with_example(() => {
    write_file("fair/entries.csv", example_entries)
    reports = commands.map(command => run_command("fair {command}"))
    expect reports.all(report => report.exit_code == 0)

    (before, after) = each(("", "\u{200e}"), ("\u{202a}", "\u{202c}"))
    quilts = example_quilts.replace(
      "Q4,Two Sisters,,2026,Ann Lee;",
      "{before}Q4{after},{before}Two Sisters{after},,2026,{before}Ann Lee{after};",
    )
    write_file("fair/quilts.csv", quilts)
    expect commands.map(command => run_command("fair {command}")) == reports

    write_file("fair/quilts.csv", quilts + "Q5,Two Sisters,,2026,Ann Lee,,,\n")
    expect ending_of(run_command("fair quilts").stdout) == """
      Check that Q4 isn't Q5, Two Sisters: 3 wins left, through 2031.
      Check that Q5 isn't Q4, Two Sisters: 2 wins left, through 2031.
      """
  })
}

// Runs every command with this mark beside each name, id, class and division that it's given. The
// records have a former name, a lookalike, a new maker, a move, a fold and rows that aren't found.
fn reports_with(mark: Str) -> List<CommandResult> {
  files: List<(Str, Text)> = [
    ("rules.json", with_fold(wider_rules(), intermediate, master)),
    ("quilts.csv", example_quilts + "Q5,Two Sisters,,2026,Ann Lee; Eve Ray,,,\n"),
    ("ribbons.csv", example_ribbons),
    ("entries.csv", example_entries + "Q4,{master}\nQ5,101 Beginner piecing\nQ9,101\nQ3,Best\n"),
  ]
  for (name, text) in files { write_file("fair/{name}", before_capitals(text, mark)) }
  (copy commands + ["entry Q1", "entry Q3"]).map(
    command => run_command("fair {before_capitals(command, mark)}")
  )
}

fn before_capitals(text: Str, mark: Str) -> Text {
  text.char_list().map(char => if char is 'A'..='Z' { "{mark}{char}" } else { "{char}" }).join("")
}

test "no report shows a direction mark, wherever it was pasted" with scenarios {
  with_example(() => {
    reports = reports_with("")
    expect reports.all(report => report.exit_code == 0)
    marks = "\u{61c}\u{200e}\u{200f}\u{202a}\u{202b}\u{202c}\u{202d}\u{202e}"
      + "\u{2066}\u{2067}\u{2068}\u{2069}"
    for mark in marks.chars { expect reports_with("{mark}") == reports }
  })
}

test "other unseen characters are printed, or replaced if they could drive the terminal"
    with scenarios {
  with_example(() => {
    reports = reports_with("")
    for mark in "\u{ad}\u{200b}\u{200d}\u{2065}\u{206a}".chars {
      expect reports_with("{mark}").all(report => report.stdout.contains("{mark}"))
    }

    for at, report in reports_with("\u{9b}") {
      expect report.stdout.contains("\u{fffd}") and not report.stdout.contains("\u{9b}")
      expect report.stdout.lines().size == reports[at].stdout.lines().size
    }
  })
}
