import ./samples { sample_ledger }

test "a quilt is found by its id or by any name that it alone has had" {
  var ledger = sample_ledger()
  ledger.rename("Q2", "Rose")
  ledger.rename("Q2", "Tulip")
  expect find_id(ledger, each("q2", "rose", "TULIP")) == "Q2"
  expect find_id(ledger, "Daisy") fails :no_such_quilt("Daisy")
  expect find_id(ledger, "Harvest Star") fails :several_quilts("Harvest Star", ["Q1", "Q2", "Q3"])
}

test "a quilt can't borrow another's record by taking its id for a name" {
  var ledger = sample_ledger()
  ledger.rename("Q1", "Q3")
  expect find_id(ledger, "Q3") == "Q3"
}
