import ./quilts { Description, Maker }
import ./rules { Year }
import ./samples { made_by, piecer, sample_ledger, stitcher }

test "a quilt is found by its id or by any name that it alone has had" {
  var ledger = sample_ledger()
  ledger.rename("Q2", "Rose")
  ledger.rename("Q2", "Tulip")
  expect find_id(ledger, each("q2", "rose", "TULIP")) == "Q2"
  expect find_id(ledger, "Daisy") fails :no_such_quilt("Daisy")
  expect find_id(ledger, "Harvest Star") fails :several_quilts("Harvest Star", ["Q1", "Q2", "Q3"])
}

test "a quilt can't borrow another's record by taking its id for a name" {
  var ledger = sample_ledger()
  ledger.rename("Q1", "Q3")
  expect find_id(ledger, "Q3") == "Q3"
}

fn lookalike_ids(name: Str, finished: Year, makers: [Maker]) -> List<Text> {
  var ledger = sample_ledger()
  ledger.add_quilt(Description { ..made_by(makers, id: "new"), name, finished })
  lookalikes(ledger, ledger.quilt("new")).map(quilt => copy quilt.id)
}

test "a lookalike has the same makers and year, or the same name and a maker in common" {
  expect lookalike_ids("Rose", 2024, [piecer("Ann")]) == ["Q1"]
  expect lookalike_ids("Rose", 2024, [piecer("Ann"), stitcher("Bea")]) == ["Q3"]
  expect lookalike_ids("Rose", 2026, [piecer("Ann")]).is_empty()
  expect lookalike_ids("harvest star", 2026, [piecer("Ann")]) == ["Q1", "Q3"]
  expect lookalike_ids("Harvest Star", 2024, [piecer("Cy")]).is_empty()
}

test "a lookalike is found by a former name too" {
  var ledger = sample_ledger()
  ledger.rename("Q1", "Prairie Dawn")
  ledger.add_quilt(Description { ..made_by([piecer("Ann")], id: "new"), finished: 2026 })
  expect lookalikes(ledger, ledger.quilt("new")).map(quilt => copy quilt.id) == ["Q1", "Q3"]
}

test "renaming a quilt doesn't clear the warning that it may be a retired one" {
  var ledger = sample_ledger()
  ledger.add_quilt(Description { ..made_by([piecer("Ann")], id: "new"), finished: 2026 })
  ledger.rename("new", "Fresh Start")
  expect lookalikes(ledger, ledger.quilt("new")).map(quilt => copy quilt.id) == ["Q1", "Q3"]
}
