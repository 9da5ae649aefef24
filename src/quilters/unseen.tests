// How the reports print characters that can't be seen.
import server/scenarios { CommandResult, run_command, write_file }
import /samples { example_entries, example_quilts, example_ribbons }
import ./main { commands, ending_of, intermediate, master, wider_rules, with_example, with_fold }

test "a pasted direction mark isn't printed" with scenarios {
  with_example(() => {
    write_file("fair/entries.csv", example_entries)
    reports = commands.map(command => run_command("fair {command}"))
    expect reports.all(report => report.exit_code == 0)

    (before, after) = each(("", "\u{200e}"), ("\u{202a}", "\u{202c}"))
    quilts = example_quilts.replace(
      "Q4,Two Sisters,,2026,Ann Lee;",
      "{before}Q4{after},{before}Two Sisters{after},,2026,{before}Ann Lee{after};",
    )
    write_file("fair/quilts.csv", quilts)
    expect commands.map(command => run_command("fair {command}")) == reports

    write_file("fair/quilts.csv", quilts + "Q5,Two Sisters,,2026,Ann Lee,,,\n")
    expect ending_of(run_command("fair quilts").stdout) == """
      Check that Q4 isn't Q5, Two Sisters: 3 wins left, through 2031.
      Check that Q5 isn't Q4, Two Sisters: 2 wins left, through 2031.
      """
  })
}

// Runs every command with this mark beside each name, id, class and division that it's given. The
// records have a former name, a lookalike, a new maker, a move, a fold and rows that aren't found.
fn reports_with(mark: Str) -> List<CommandResult> {
  files: List<(Str, Text)> = [
    ("rules.json", with_fold(wider_rules(), intermediate, master)),
    ("quilts.csv", example_quilts + "Q5,Two Sisters,,2026,Ann Lee; Eve Ray,,,\n"),
    ("ribbons.csv", example_ribbons),
    ("entries.csv", example_entries + "Q4,{master}\nQ5,101 Beginner piecing\nQ9,101\nQ3,Best\n"),
  ]
  for (name, text) in files { write_file("fair/{name}", before_capitals(text, mark)) }
  (copy commands + ["entry Q1", "entry Q3"]).map(
    command => run_command("fair {before_capitals(command, mark)}")
  )
}

fn before_capitals(text: Str, mark: Str) -> Text {
  text.char_list().map(char => if char is 'A'..='Z' { "{mark}{char}" } else { "{char}" }).join("")
}

test "no report shows a direction mark, wherever it was pasted" with scenarios {
  with_example(() => {
    reports = reports_with("")
    expect reports.all(report => report.exit_code == 0)
    marks = "\u{61c}\u{200e}\u{200f}\u{202a}\u{202b}\u{202c}\u{202d}\u{202e}"
      + "\u{2066}\u{2067}\u{2068}\u{2069}"
    for mark in marks.chars { expect reports_with("{mark}") == reports }
  })
}

test "other unseen characters are printed, or replaced if they could drive the terminal"
    with scenarios {
  with_example(() => {
    reports = reports_with("")
    for mark in "\u{ad}\u{200b}\u{200d}\u{2065}\u{206a}".chars {
      expect reports_with("{mark}").all(report => report.stdout.contains("{mark}"))
    }

    for at, report in reports_with("\u{9b}") {
      expect report.stdout.contains("\u{fffd}") and not report.stdout.contains("\u{9b}")
      expect report.stdout.lines().size == reports[at].stdout.lines().size
    }
  })
}
