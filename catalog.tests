// Compares the index's answers with those that `entry` gets, on quilts that often share names and
// makers, and whose names may be ids.
import ./lookup
import ./warnings { Row, ledger_of }

test "a quilt is found just as `entry` finds it, or refused with the same message" (rows: [Row]) {
  ledger = ledger_of(rows)
  catalog = Catalog(ledger)
  for n in 0..=8 {
    typed = " q{n}"
    expected = lookup.find_id(ledger, typed) catch e { "{e}" }
    expect (catalog.find_id(typed) catch e { "{e}" }) == expected
  }
}
