import ./samples { blue, made_by, piecer, sample_rules, stitcher }

fn quilt_with(ribbons: [Ribbon]) -> Quilt {
  var quilt = Quilt(made_by([piecer("Ann"), stitcher("Ann")]))
  for ribbon in ribbons { quilt.add_ribbon(ribbon) }
  quilt
}

test "a quilt retires on its last allowed win, in either skill" {
  rules = sample_rules()
  second = Ribbon { ..blue(:piecing), place: 2 }
  expect quilt_with([second]).eligibility(rules) == :eligible(3, 2029)
  expect quilt_with([blue(:piecing), blue(:stitching)]).eligibility(rules) == :eligible(1, 2029)
  expect quilt_with(List.filled(each(3, 4), blue(:piecing))).eligibility(rules)
    == :retired(:won_too_much)
}

test "the judges choose whether thin wins retire a quilt" {
  quilt = quilt_with(List.filled(3, blue(:piecing, entrants: 2)))
  expect quilt.eligibility(sample_rules()) == :retired(:won_too_much)
  expect quilt.eligibility(Rules { ..sample_rules(), thin_wins_retire: false })
    == :eligible(3, 2029)
}

test "a quilt may enter at the greatest age, and not a year later" {
  quilt = quilt_with([])
  expect quilt.eligibility(Rules { ..sample_rules(), year: 2029 }) == :eligible(3, 2029)
  expect quilt.eligibility(Rules { ..sample_rules(), year: each(2030, 9999) }) == :retired(:too_old)
}

test "a renamed quilt keeps its wins and answers to every name" {
  var quilt = quilt_with([blue(:piecing)])
  quilt.rename("Fresh Start")
  expect quilt.rename(" ") fails :blank_name
  expect quilt.name == "Fresh Start" and quilt.eligibility(sample_rules()) == :eligible(2, 2029)
  expect quilt.was_ever_called(key_of(each("harvest star", "FRESH START")))
  expect not quilt.was_ever_called(key_of("Star"))
}

test "a maker who is listed twice is one maker, and stays paid" {
  quilt = Quilt(made_by([stitcher("Dot"), stitcher("DOT", is_paid: true), stitcher("dot")]))
  expect quilt.makers.values() == [stitcher("Dot", is_paid: true)]
  expect quilt.has_maker_for(:stitching) and not quilt.has_maker_for(:piecing)
}

test "a quilt needs a name and a named maker" {
  expect Quilt(Description { ..made_by([piecer("Ann")]), name: "" }) fails :blank_name
  expect Quilt(made_by([])) fails :no_maker
  expect Quilt(made_by([piecer(" ")])) fails :blank_maker
}

test "a maker who is passed singly may have a join in their name" {
  guild = piecer("Pins, Needles & Thread and Co")
  expect Quilt(made_by([guild])).makers.values() == [guild]
}
