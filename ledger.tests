import ./samples { award, blue, made_by, piecer, piecing, sample_rules, stitcher, stitching }

// Ann and Bea pieced Q1 and Bea stitched it. Ann made Q2 alone.
fn two_quilts() -> Ledger {
  var ledger = Ledger(sample_rules())
  ledger.add_quilt(made_by([piecer("Ann"), piecer("Bea"), stitcher("Bea")]))
  ledger.add_quilt(made_by([piecer("ANN "), stitcher("Ann")], id: "Q2"))
  ledger
}

test "a win goes to everyone who did the judged work, and adds up across quilts" {
  var ledger = two_quilts()
  ledger.add_award(award("Q1", blue(:piecing)))
  ledger.add_award(award("q2", blue(:piecing)))
  expect ledger.credit(piecing("Ann")) == Credit { wins: 2 } and ledger.level(piecing("Ann")) == 1
  expect ledger.credit(piecing("Bea")) == Credit { wins: 1 } and ledger.level(piecing("Bea")) == 0
  expect ledger.credit(stitching(each("Ann", "Bea", "Nobody"))) == Credit {}
}

test "thin wins never add up to a promotion" {
  var ledger = two_quilts()
  ledger.add_award(award("Q2", blue(:piecing)))
  for n in 0..20 {
    ledger.add_award(award("Q2", blue(:piecing, entrants: 2), "Class {n}"))
  }

  expect ledger.credit(piecing("Ann")) == Credit { wins: 1, thin_wins: 20 }
  expect ledger.level(piecing("Ann")) == 0
}

test "paid work moves up the one who was paid, in that skill alone" {
  var ledger = two_quilts()
  ledger.add_quilt(made_by([piecer("Ann"), stitcher("Bea", is_paid: true)], id: "Q3"))
  ledger.add_quilt(made_by([stitcher("Bea")], id: "Q4"))
  expect ledger.level(stitching("Bea")) == 3
  expect ledger.level(each(piecing("Bea"), piecing("Ann"), stitching("Ann"))) == 0
}

test "neither renaming a quilt nor adding it again clears its record" {
  var ledger = two_quilts()
  for n in 0..3 { ledger.add_award(award("Q1", blue(:piecing), "Class {n}")) }
  ledger.rename("Q1", "Fresh Start")
  expect ledger.add_quilt(made_by([piecer("Ann")], id: " q1")) fails :repeated_id(" q1")
  expect ledger.quilt("Q1").name == "Fresh Start"
  expect ledger.quilt("Q1").eligibility(ledger.rules) == :retired(:won_too_much)
  expect ledger.credit(piecing("Ann")) == Credit { wins: 3 }
}

test "impossible records are refused" {
  var ledger = two_quilts()
  top = made_by([piecer("Ann")], id: "Q3")
  expect ledger.add_quilt(Description { ..top, id: " " }) fails :blank_id
  expect ledger.add_quilt(Description { ..top, finished: 2028 }) fails :after_the_fair(2028)
  expect ledger.add_award(award("Q3", blue(:piecing))) fails :unknown_quilt("Q3")
  expect ledger.rename("Q3", "Top") fails :unknown_quilt("Q3")

  ledger.add_quilt(Description { ..top, finished: 2027 })
  expect ledger.add_award(Award {
    ..award("Q3", blue(:stitching)),
    year: 2027,
  }) fails :no_maker_for(:stitching)
}

test "a ribbon dates from between the quilt's finishing and the fair" {
  var ledger = two_quilts()
  win = award("Q1", blue(:piecing))
  expect ledger.add_award(Award { ..win, year: 2023 }) fails :before_it_was_finished(2024)
  expect ledger.add_award(Award { ..win, year: 2028 }) fails :after_the_fair(2028)
  ledger.add_award(Award { ..win, year: each(2024, 2027) })
}

test "a ribbon that's entered twice counts once" {
  var ledger = two_quilts()
  ledger.add_award(award("Q1", blue(:piecing)))
  expect ledger.add_award(award("Q1", blue(:piecing))) fails :repeated
  expect ledger.credit(piecing("Ann")) == Credit { wins: 1 }
}

test "a ribbon counts once even if one copy has a mark that can't be seen" {
  var ledger = two_quilts()
  win = award("Q1", blue(:piecing))
  ledger.add_award(win)
  expect ledger.add_award(Award { ..win, fair: "{win.fair}\u{200e}" }) fails :repeated
}
