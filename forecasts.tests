import ./samples { award, blue, piecing, sample_ledger }

test "one more win would move up each maker who is one short" {
  ledger = sample_ledger()
  result = forecast(Entry(ledger, "Q3"), blue(:piecing))
  expect result.promotions.values()
    == [Promotion { name: "Bea", from: 0, to: 1 }, Promotion { name: "Ann", from: 1, to: 2 }]
  expect result.eligibility == :eligible(2, 2029)

  win = award("Q3", blue(:piecing))
  expect promotions_come_true(ledger, win, piecing(each("Ann", "Bea", "Cy")))
  expect eligibility_comes_true(ledger, win)
}

test "a thin win, or a win in the other skill, would only use up one of the quilt's wins" {
  ledger = sample_ledger()
  result = forecast(Entry(ledger, "Q3"), each(blue(:piecing, entrants: 2), blue(:stitching)))
  expect result == Forecast { promotions: Map(), eligibility: :eligible(2, 2029) }
}

test "a second place would change nothing" {
  ledger = sample_ledger()
  result = forecast(Entry(ledger, "Q3"), Ribbon { ..blue(:piecing), place: 2 })
  expect result == Forecast { promotions: Map(), eligibility: :eligible(3, 2029) }
}

test "a quilt's last win would retire it" {
  var ledger = sample_ledger()
  ledger.add_award(award("Q2", blue(:piecing), "Another"))
  expect forecast(Entry(ledger, "Q2"), blue(:piecing)).eligibility == :retired(:won_too_much)
  expect forecast(Entry(ledger, "Q2"), blue(:stitching)) fails :no_maker_for(:stitching)
}
