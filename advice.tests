import ./ledger { Ledger }
import ./quilts { Description }
import ./rules { Rules }
import ./samples { award, blue, made_by, piecer, sample_rules, stitcher }

// Explains a quilt that Ann and Bea pieced, and that has won once.
fn explained(rules: Rules) -> Text {
  var ledger = Ledger(rules)
  ledger.add_quilt(made_by([piecer("Ann"), piecer("Bea")]))
  ledger.add_award(award("Q1", blue(:piecing)))
  explain(Entry(ledger, "Q1"))
}

test "a last win would retire the quilt, unless it's thin and the judges excuse that" {
  expect explained(Rules { ..sample_rules(), retire_after_wins: 2, thin_wins_retire: false }) == """
    Harvest Star
    Finished in 2024, with 1 win so far: 1 win left, through 2029.

    In piecing it enters as Beginner, the division of Ann and Bea.
      Open: Beginner piecing
      One more win, in a class of 3 or more:
        Ann moves up from Beginner to Intermediate.
        Bea moves up from Beginner to Intermediate.
        The quilt retires.
      One more win, in a smaller class:
        Nobody moves up.
        The quilt still has 1 win left.

    Nobody is listed for its stitching.

    """
}

test "thin classes aren't mentioned if there can't be any" {
  text = explained(Rules { ..sample_rules(), min_entrants: 1 })
  expect text.contains("  One more win:\n    Ann moves up") and not text.contains("smaller")
}

test "there's no forecast for a skill with no open class" {
  text = explained(Rules { ..sample_rules(), classes: [] })
  expect text.contains("  No class is open to that division.\n") and not text.contains("One more")
}

test "a name can't forge a line or drive the terminal" {
  var ledger = Ledger(sample_rules())
  ledger.add_quilt(Description { ..made_by([stitcher("Ann")]), name: "Star\n\u{1b}[2J" })
  expect explain(Entry(ledger, "Q1")).lines()[0] == "Star\u{fffd}\u{fffd}[2J"
}
