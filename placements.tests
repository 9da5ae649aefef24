import ./ledger { Ledger }
import ./quilts { Description }
import ./rules { Rules }
import ./samples { made_by, outcomes_of, piecer, sample_ledger, sample_rules, stitcher }

fn outcomes(ledger: Ledger, rows: [(Str, Str)]) -> List<Text> {
  requests = rows.map(((quilt, class)) => Request { line: 2, quilt, class })
  outcomes_of(decide(Catalog(ledger), requests))
}

// Ann, a beginner, pieced Q1. The rules have these piecing classes, each for one division.
fn ledger_with(classes: [(Str, Str)]) -> Ledger {
  var ledger = Ledger(Rules {
    ..sample_rules(),
    classes: classes.map(((name, division)) => Class {
      name,
      skill: :piecing,
      divisions: [division],
    }),
  })

  ledger.add_quilt(made_by([piecer("Ann")]))
  ledger
}

test "a quilt goes in the class that it asked for, or up or down to the only one that's open" {
  asked = each("Beginner piecing", "Senior piecing")
  expect outcomes(sample_ledger(), [("q2", asked), ("q3", asked)])
    == ["Q2 in Beginner piecing", "Q3 in Senior piecing"]
}

test "a row is turned away for the first reason that applies" {
  var ledger = sample_ledger()
  ledger.add_quilt(Description { ..made_by([stitcher("Cy")], id: "Old"), finished: 2021 })
  expect outcomes(ledger, [
    ("Q9", " \u{200b}"),
    ("\u{a0}", "Best"),
    ("Q9", "Best"),
    ("harvest star", "Best"),
    ("Q1", "best"),
    ("q1", "Senior piecing"),
    ("old", "Senior piecing"),
    ("q2", "Professional stitching"),
  ])
    == [
      "the quilt or class is blank",
      "the quilt or class is blank",
      "no quilt has the id or name Q9",
      "several quilts have been called harvest star, so give an id: Q1, Q2, Q3, Old",
      "no class is called best",
      "Q1 is retired for its wins",
      "Old is retired for its age",
      "nobody is listed for the stitching of Q2",
    ]
}

test "a quilt enters once in each skill, under any of its names" {
  var ledger = sample_ledger()
  ledger.rename("Q3", "Rose")
  ledger.rename("Q3", "Tulip")
  expect outcomes(ledger, [
    ("Q3", "Beginner piecing"),
    ("rose", "Senior piecing"),
    ("Tulip", "Beginner stitching"),
    ("q3", "Professional stitching"),
  ])
    == [
      "Q3 in Senior piecing",
      "Q3 is already in Senior piecing",
      "Q3 in Beginner stitching",
      "Q3 is already in Beginner stitching",
    ]
}

test "a quilt isn't moved if it has no open class or several, and a later row may choose" {
  expect outcomes(ledger_with([("Top", "Advanced")]), [("Q1", "Top")])
    == ["no piecing class is open to Q1"]

  ledger = ledger_with([("Small", "Beginner"), ("Top", "Advanced"), ("Large", "Beginner")])
  expect outcomes(ledger, [("Q1", "Top"), ("Q1", "Large"), ("Q1", "Top")])
    == ["Q1 has to choose among Small; Large", "Q1 in Large", "Q1 is already in Large"]
}

test "a class is found by its exact spelling, or else only if no other matches" {
  ledger = ledger_with([("Open", "Beginner"), ("OPEN", "Beginner"), ("Kid’s", "Beginner")])
  (typed, expected) = each(
    ("Open", "Q1 in Open"),
    ("OPEN", "Q1 in OPEN"),
    ("open", "no class is called open"),
    ("KID'S", "Q1 in Kid’s"),
  )
  expect outcomes(ledger, [("Q1", typed)]) == [expected]
}
