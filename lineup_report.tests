import ./lineups { line_up }
import ./placements { Request }
import ./quilts { Description }
import ./reports
import ./samples { made_by, piecer, sample_rules }

// Enters a quilt with this name and maker, and then one that isn't on record.
fn report_on(name: Str, maker: Str, stranger: Str) -> (Ledger, Text) {
  var ledger = Ledger(sample_rules())
  ledger.add_quilt(Description { ..made_by([piecer(maker)]), name })
  requests = ["Q1", stranger].map(quilt => Request { line: 2, quilt, class: "Beginner piecing" })
  report = describe(ledger, line_up(ledger, requests))
  (ledger, report)
}

test "no name or cell can forge a line or drive the terminal" {
  (_, report) = report_on("Star\n\u{1b}[2J", "Ann\rLee", "Q9\nLine 3")
  expect report.lines().filter(line => line.contains("\u{fffd}")) == [
    "  Q1, Star\u{fffd}\u{fffd}[2J",
    "    Check that Ann\u{fffd}Lee is new: no other quilt lists that name.",
    "Line 2: turned away: no quilt has the id or name Q9\u{fffd}Line 3.",
  ]
}

test "a title with a direction mark is printed as in the table of quilts" {
  (ledger, report) = report_on("\u{200e}Star", "Ann", "Q9")
  expect report.lines()[1] == "  Q1, Star"
  expect reports.eligibilities(ledger).lines()[1].starts_with("Q1  Star ")
}
