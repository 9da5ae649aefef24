// Compares the index's answers with those that `entry` gets, on quilts that often share names and
// makers, and whose names may be ids.
import ./lookup
import ./warnings { Row, ledger_of }

test "a quilt is found just as `entry` finds it, or refused with the same message" (rows: [Row]) {
  ledger = ledger_of(rows)
  catalog = Catalog(ledger)
  for n in 0..=8 {
    typed = " q{n}"
    expected = lookup.find_id(ledger, typed) catch e { "{e}" }
    expect (catalog.find_id(typed) catch e { "{e}" }) == expected
  }
}

test "each quilt that's asked about has the lookalikes that `entry` warns of" (
  drawn: [(Row, Bool)],
) {
  ledger = ledger_of(drawn.map(((row, _)) => copy row))
  var expected = Map<Text, List<Text>>()
  for at, (_, is_asked_about) in drawn {
    quilt = ledger.quilts.value_at(at)
    if is_asked_about {
      expected[quilt.id] = lookup.lookalikes(ledger, quilt).map(other => copy other.id)
    }
  }

  // A quilt that enters in both skills is asked about twice.
  expect Catalog(ledger).lookalikes(expected.keys() + expected.keys()) == expected
}
