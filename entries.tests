import ./quilts { Description }
import ./samples { award, blue, made_by, piecer, sample_ledger, stitcher }

fn open_to(ledger: Ledger, id: Str) -> List<Text> {
  entry = Entry(ledger, id)
  Skill.all.flat_map(skill => entry.open_classes(skill)).map(class => class.name)
}

test "a shared quilt enters at its most advanced maker's level, skill by skill" {
  ledger = sample_ledger()
  expect open_to(ledger, "Q3") == ["Senior piecing", "Beginner stitching"]
  expect Entry(ledger, "Q3").most_advanced(:piecing) == [piecer("Ann")]
}

test "an advanced piecer doesn't raise a quilt that she only stitched" {
  var ledger = sample_ledger()
  ledger.add_quilt(made_by([piecer("Cy"), piecer("Bea"), stitcher("Ann")], id: "new"))
  expect open_to(ledger, "new") == ["Beginner piecing", "Beginner stitching"]
  expect Entry(ledger, "new").most_advanced(:piecing) == [piecer("Cy"), piecer("Bea")]
}

test "paid stitching on a new entry raises its stitching and not its piecing" {
  var ledger = sample_ledger()
  ledger.add_quilt(made_by([piecer("Cy"), stitcher("Dot", is_paid: true)], id: "new"))
  expect open_to(ledger, "new") == ["Beginner piecing", "Professional stitching"]
}

test "a quilt can't enter a class for work that nobody did" {
  ledger = sample_ledger()
  expect open_to(ledger, "Q2") == ["Beginner piecing"]
  expect Entry(ledger, "Q2").level(:stitching) is none
}

test "a retired quilt is offered nothing, under any name" {
  var ledger = sample_ledger()
  ledger.rename("Q1", "Fresh Start")
  ledger.add_quilt(Description { ..made_by([piecer("Cy")], id: "old"), finished: 2021 })
  expect open_to(ledger, each("Q1", "old")).is_empty()
  expect open_to(ledger, "Fresh Start") fails :unknown_quilt("Fresh Start")
}

test "another apostrophe or an unseen space doesn't make a quilter a beginner again" {
  var ledger = sample_ledger()
  ledger.add_quilt(made_by([piecer("Cy O'Neil")], id: "first"))
  for class in ["Large", "Small"] { ledger.add_award(award("first", blue(:piecing), class)) }
  ledger.add_quilt(made_by([piecer(each("Cy O‘Neil", "Cy O'Neil\u{200b}"))], id: "new"))
  expect open_to(ledger, "new") == ["Senior piecing"]
}

test "a mark that came with a pasted name, or another hyphen, doesn't make a new beginner" {
  var ledger = sample_ledger()
  ledger.add_quilt(made_by([piecer("Jo Smith-Day")], id: "first"))
  for class in ["Large", "Small"] { ledger.add_award(award("first", blue(:piecing), class)) }
  pasted = each("\u{202a}Jo Smith-Day\u{202c}", "Jo Smi\u{ad}th-Day", "Jo Smith\u{2011}Day")
  ledger.add_quilt(made_by([piecer(pasted)], id: "new"))
  expect open_to(ledger, "new") == ["Senior piecing"]
}
