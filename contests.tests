import ./samples { award, blue }

// Q1 has won a piecing class of two.
fn after_one_win() -> Contests {
  var contests = Contests.new()
  contests.add(award("Q1", blue(:piecing, 2)))
  contests
}

test "a quilt takes one ribbon in a class, however the row is typed" {
  var contests = after_one_win()
  again = award("q1", Ribbon { ..blue(:piecing, 2), place: each(1, 2) })
  expect contests.add(Award { ..again, fair: " STATE  fair" }) fails :repeated

  contests.add(Award { ..again, year: 2026 })
  contests.add(Award { ..again, fair: "County Fair" })
  contests.add(Award { ..again, class: "Another" })
}

test "the ribbons of a class agree on its skill and size, and may tie" {
  var contests = after_one_win()
  expect contests.add(award("Q2", blue(:stitching, 2))) fails :other_skill
  expect contests.add(award("Q2", blue(:piecing, 12))) fails :other_size
  contests.add(award("Q2", blue(:piecing, 2)))
  expect contests.add(award("Q3", blue(:piecing, 2))) fails :too_many_ribbons
}

test "a ribbon has to make sense by itself" {
  var contests = Contests.new()
  expect contests.add(award("Q1", Ribbon { ..blue(:piecing, 2), place: 3 })) fails :place_too_low
  expect contests.add(Award { ..award("Q1", blue(:piecing)), fair: "" }) fails :unnamed
  expect contests.add(award("Q1", blue(:piecing), class: " ")) fails :unnamed
}
