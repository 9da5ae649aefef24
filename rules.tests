import ./samples { blue, sample_rules }

test "wins move a quilter up at each threshold" {
  rules = sample_rules()
  expect [0, 1, 2, 3, 4, 99].map(wins => rules.level(Credit { wins })) == [0, 0, 1, 1, 2, 2]
  expect [0, 1, 2, 3, 4].map(wins => rules.wins_to_move_up(Credit { wins })) == [2, 1, 2, 1, none]
}

test "paid work moves a quilter up, and never holds one back" {
  var rules = sample_rules()
  expect rules.level(Credit { is_paid: true }) == 3
  expect rules.wins_to_move_up(Credit { is_paid: true }) is none

  rules.divisions[3] = Division { name: "Master", wins: 9 }
  expect rules.level(Credit { is_paid: true }) == 0

  rules.divisions[1].paid_work = true
  expect rules.level(Credit { is_paid: true }) == 1
  expect rules.wins_to_move_up(Credit { is_paid: true }) == 4
  expect rules.level(Credit { wins: 4, is_paid: true }) == 2
}

test "a class of exactly the minimum is contested, and a lower place isn't a win" {
  rules = Rules { ..sample_rules(), winning_places: 2 }
  expect rules.credit_after(Credit {}, blue(:piecing, 3)) == Credit { wins: 1 }
  expect rules.credit_after(Credit {}, blue(:piecing, 2)) == Credit { thin_wins: 1 }
  expect rules.credit_after(Credit {}, Ribbon { ..blue(:piecing), place: 2 }) == Credit { wins: 1 }
  expect rules.credit_after(Credit {}, Ribbon { ..blue(:piecing), place: 3 }) == Credit {}
}

fn mistake_after(change: fn(edit Rules)) -> Mistake? {
  var rules = sample_rules()
  change(edit rules)
  rules.validate() catch mistake { return mistake }
  none
}

test "mistakes in the divisions are refused" {
  expect mistake_after(_ => {}) is none
  expect mistake_after(rules => rules.divisions[2].name = "Beginner")
    == :repeated_division("Beginner")
  expect mistake_after(rules => rules.divisions[0].wins = 1)
    == :first_division_has_condition("Beginner")
  expect mistake_after(rules => rules.divisions[0].paid_work = true)
    == :first_division_has_condition("Beginner")
  expect mistake_after(rules => rules.divisions[2].wins = each(2, 1, none))
    == :unreachable_division("Advanced")
}

test "the lowest division that paid work would bypass is named, with the next that takes it" {
  above: List<Division> = [
    Division { name: "Master", wins: 8 },
    Division { name: "Teacher", wins: each(9, none), paid_work: true },
    Division { name: "Judge", paid_work: true },
    Division { name: "Legend", wins: 20, paid_work: true },
  ]
  expect mistake_after(rules => {
    rules.divisions[1].paid_work = true
    rules.divisions.extend(above)
  }) == :bypassed_division("Professional", "Teacher")
}

test "mistakes in the classes are refused" {
  expect mistake_after(rules => rules.classes[1].name = "Beginner piecing")
    == :repeated_class("Beginner piecing")
  expect mistake_after(rules => rules.classes[1].divisions = [])
    == :class_without_division("Senior piecing")
  expect mistake_after(rules => rules.classes[1].divisions.push("Novice"))
    == :unknown_division("Senior piecing", "Novice")
}

test "a class folds only into one that's open to all of its divisions" {
  expect mistake_after(rules => rules.classes[1].fold_into = "Beginner piecing")
    == :closed_fold("Senior piecing", "Beginner piecing", "Intermediate")
  expect mistake_after(rules => rules.classes[0].fold_into = "Senior piecing")
    == :closed_fold("Beginner piecing", "Senior piecing", "Beginner")
  expect mistake_after(rules => {
    rules.classes[0].divisions.push("Intermediate")
    rules.classes[1].fold_into = "Beginner piecing"
  }) == :closed_fold("Senior piecing", "Beginner piecing", "Advanced")

  expect mistake_after(rules => {
    rules.classes[0].divisions.extend(["Advanced", "Intermediate"])
    rules.classes[1].fold_into = "Beginner piecing"
  }) is none
}

test "two classes can't fold into each other" {
  expect mistake_after(rules => {
    rules.classes[0].divisions = rules.classes[1].divisions
    rules.classes[0].fold_into = "Senior piecing"
    rules.classes[1].fold_into = "Beginner piecing"
  }) == :chained_fold("Beginner piecing", "Senior piecing")
}

test "a mistake names its division or class" {
  expect Mistake.repeated_division("A").text() == "two divisions are called A"
  expect Mistake.first_division_has_condition("A").text()
    == "everyone starts in A, so it can't ask for wins or paid work"
  expect Mistake.unreachable_division("A").text()
    == "A has to ask for more wins than the divisions before it, or for paid work alone"
  expect Mistake.repeated_class("A").text() == "two classes are called A"
  expect Mistake.class_without_division("A").text() == "the class A is open to no division"
}
