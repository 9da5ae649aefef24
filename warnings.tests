// Compares the warnings that one quilt may be another with a slow model, on quilts that are drawn
// from so few names, makers and years that they often share them.
import ./advice
import ./entries { Entry }
import ./histories { Few }
import ./ledger { Ledger }
import ./quilts { Description, Maker }
import ./reports
import ./rules { Rules, Skill }
import ./samples { made_by, piecer, sample_rules }

// The quilt in row n has the id Qn, and the name n is qn, so a name may be a quilt's id.
pub type Name = Int where 0 <= it <= 7

// A quilt that's 3 years old has retired.
pub data Row {
  age: Few,
  names: List<Name>,  // oldest first
  makers: List<(Few, Skill)>,
} where 1 <= names.size <= 3, 1 <= makers.size <= 3

pub fn ledger_of(rows: [Row]) -> Ledger {
  var ledger = Ledger(Rules { ..sample_rules(), max_age: 2 })
  for at, row in rows {
    makers = row.makers.map(((person, skill)) => Maker { name: "P{person}", skill })
    ledger.add_quilt(Description {
      id: "Q{at}",
      name: "q{row.names[0]}",
      finished: 2027 - row.age,
      makers,
    })

    for name in row.names[1..] { ledger.rename("Q{at}", "q{name}") }
  }

  ledger
}

fn Row.people(self) -> Set<Few> { Set.of(@makers.map(((person, _)) => person)) }

fn share_name_and_maker(rows: [Row], a: Int, b: Int) -> Bool {
  is_called = [a] + rows[a].names.map(name => Int(name))
  rows[a].people().has_any(rows[b].people())
    and is_called.any(name => name == b or rows[b].names.any(theirs => theirs == name))
}

fn model_summary(rows: [Row], at: Int) -> Text {
  var names = rows[at].names.map(name => "q{name}")
  name = names.pop() else panic("a row has a name")
  title = if names.is_empty() { name } else { "{name} (formerly {names.join("; ")})" }
  age = rows[at].age
  "Q{at}, {title}: {if age == 3 { "retired for its age" } else { "3 wins left, through {2029 - age}" }}."
}

test "the table warns of just the quilts with wins left that share a name and a maker" (
  rows: [Row],
) {
  var expected = List<Text>()
  for at, row in rows {
    for other in 0..rows.size {
      if row.age < 3 and other != at and share_name_and_maker(rows, at, other) {
        expected.push("Check that Q{at} isn't {model_summary(rows, other)}")
        break
      }
    }
  }

  if not expected.is_empty() { expected.insert(0, "") }
  expect reports.eligibilities(ledger_of(rows)).lines()[1 + rows.size..].map(line => copy line)
    == expected
}

test "the advice warns of just those quilts, and of any with the same makers and year" (
  rows: [Row],
) {
  ledger = ledger_of(rows)
  for at, row in rows {
    var expected = List<Text>()
    for other, theirs in rows {
      is_twin = theirs.age == row.age and theirs.people() == row.people()
      if other != at and (is_twin or share_name_and_maker(rows, at, other)) {
        expected.push("Check that it isn't {model_summary(rows, other)}")
      }
    }

    printed = advice.explain(Entry(ledger, "Q{at}"))
    expect printed.lines().filter(line => line.starts_with("Check")).map(line => copy line)
      == expected
  }
}

test "a name or an id can't forge a warning or drive the terminal" {
  var ledger = Ledger(sample_rules())
  for id in ["Q1", "Q\n2"] {
    ledger.add_quilt(Description { ..made_by([piecer("Ann")], id), name: "Star\u{1b}[2J" })
  }

  expect reports.eligibilities(ledger).lines()[4..] == [
    "Check that Q1 isn't Q\u{fffd}2, Star\u{fffd}[2J: 3 wins left, through 2029.",
    "Check that Q\u{fffd}2 isn't Q1, Star\u{fffd}[2J: 3 wins left, through 2029.",
  ]
}
