// The judges' rules for one fair: its divisions and classes, what counts as a win, and when a quilt
// retires.
pub module

import json { Json }

pub type Year = Int where 1 <= it <= 9999
pub type Age = Int where 0 <= it <= 9999
pub type Positive = Int where it >= 1
pub type Count = Int where it >= 0

pub type Skill = piecing | stitching

// A division's position in the rules. Beginners are at level 0.
pub type Level = Size

// A quilter reaches a division with this many wins in a skill or, if `paid_work` is set, by being
// paid for that skill. Everyone starts in the first division, which needs neither.
pub data Division { name: Text, wins: Positive? = none, paid_work: Bool = false }

pub type Divisions = List<Division> where it.size > 0, "needs at least one division"

// `divisions` names the divisions that may enter. `fold_into` names the class that takes this one's
// entrants if it's thin.
pub data Class { name: Text, skill: Skill, divisions: List<Text>, fold_into: Text? = none }

pub data Rules {
  year: Year,            // the year of the fair that's being entered
  divisions: Divisions,  // lowest first
  classes: List<Class>,
  winning_places: Positive,  // 1 if only first place is a win
  min_entrants: Positive,    // a class with fewer is thin
  retire_after_wins: Positive,
  thin_wins_retire: Bool,  // whether a win in a thin class counts toward retirement
  max_age: Age,            // in years, from the year that the quilt was finished
}

pub Rules is Json

pub data Ribbon { skill: Skill, place: Positive, entrants: Positive }

// What one quilter has done in one skill. `wins` leaves out the thin wins.
pub data Credit { wins: Count = 0, thin_wins: Count = 0, is_paid: Bool = false }

pub fn Rules.class_called(self, name: Str) -> read Class? {
  claim (result is none) == every class in @classes { class.name != name }
  claim if result is some(found) { found.name == name and @classes.has(found) }

  @classes.first_where(class => class.name == name)
}

pub fn Rules.is_contested_win(self, ribbon: Ribbon) -> Bool {
  ribbon.place <= @winning_places and ribbon.entrants >= @min_entrants
}

pub fn Rules.is_thin_win(self, ribbon: Ribbon) -> Bool {
  ribbon.place <= @winning_places and ribbon.entrants < @min_entrants
}

// Returns what a maker's credit becomes when their work takes this ribbon.
pub fn Rules.credit_after(self, credit: Credit, ribbon: Ribbon) -> Credit {
  // No ribbon moves anyone down.
  claim @level(result) >= @level(credit)

  // A win is counted once, as contested or as thin, and no other ribbon is.
  claim result.wins + result.thin_wins
    == credit.wins + credit.thin_wins + (if ribbon.place <= @winning_places { 1 } else { 0 })
  claim if ribbon.entrants < @min_entrants {
    result.wins == credit.wins
  } else {
    result.thin_wins == credit.thin_wins
  }

  if @is_contested_win(ribbon) { return Credit { ..credit, wins: credit.wins + 1 } }
  if @is_thin_win(ribbon) { return Credit { ..credit, thin_wins: credit.thin_wins + 1 } }
  credit
}

pub fn Division.is_reached(self, credit: Credit) -> Bool {
  claim result
    == ((@wins is some(needed) and credit.wins >= needed) or (@paid_work and credit.is_paid))

  if @paid_work and credit.is_paid { return true }
  @wins is some(needed) and credit.wins >= needed
}

// Returns the highest division that the credit reaches.
pub fn Rules.level(self, credit: Credit) -> Level {
  claim result < @divisions.size
  claim result == 0 or @divisions[result].is_reached(credit)
  claim every higher in result + 1..@divisions.size { not @divisions[higher].is_reached(credit) }

  @divisions.find_last_where(division => division.is_reached(credit)) else 0
}

// Returns how many more contested wins bring a promotion, or none if no number of them would.
pub fn Rules.wins_to_move_up(self, credit: Credit) -> Int? {
  claim if result is some(needed) { needed >= 1 }
  claim every later: Credit {
    if later.wins >= credit.wins and later.is_paid == credit.is_paid {
      (@level(later) > @level(credit))
        == (result is some(needed) and later.wins - credit.wins >= needed)
    }
  }

  higher = @divisions[@level(credit) + 1..]
  (try higher.filter_map(division => division.wins).min()) - credit.wins
}

pub proof fn thin_wins_are_ignored(rules: Rules, credit: Credit, thin_wins: Count) {
  claim rules.level(Credit { ..credit, thin_wins }) == rules.level(credit)
}

pub type Mistake =
  | repeated_division(Text)
  | first_division_has_condition(Text)
  | unreachable_division(Text)
  | bypassed_division(division: Text, higher: Text)
  | repeated_class(Text)
  | class_without_division(Text)
  | unknown_division(class: Text, division: Text)
  | unknown_fold(class: Text, into: Text)
  | chained_fold(class: Text, into: Text)
  | closed_fold(class: Text, into: Text, division: Text)

pub Mistake is Shown {
  fn text(self) -> Text {
    match self {
      :repeated_division(name) => "two divisions are called {name}"
      :first_division_has_condition(name) =>
        "everyone starts in {name}, so it can't ask for wins or paid work"
      :unreachable_division(name) =>
        "{name} has to ask for more wins than the divisions before it, or for paid work alone"
      :bypassed_division(division, higher) =>
        "nobody could be in {division}, since it's for paid work alone,"
          + " and {higher} is above it and takes paid work too"
      :repeated_class(name) => "two classes are called {name}"
      :class_without_division(name) => "the class {name} is open to no division"
      :unknown_division(class, division) =>
        "the class {class} lists {division}, which isn't a division"
      :unknown_fold(class, into) =>
        "the class {class} folds into {into}, which isn't another class in the same skill"
      :chained_fold(class, into) => "the class {class} folds into {into}, which has a fold_into too"
      :closed_fold(class, into, division) =>
        "the class {class} folds into {into}, which isn't open to {division}"
    }
  }
}

pub spec fn Rules.is_valid(self) -> Bool {
  are_valid(@divisions) and none_is_bypassed(@divisions) and every at, class in @classes {
    (every earlier in @classes[..at] { earlier.name != class.name })
      and class.divisions.size > 0
      and every name in class.divisions {
        any division in @divisions { division.name == name }
      }
      and @can_follow_fold(class)
  }
}

// It names another class in its skill, which doesn't fold, and is open to all who may enter this.
spec fn Rules.can_follow_fold(self, class: Class) -> Bool {
  if class.fold_into is some(name) {
    @class_called(name) is some(into)
      and into.name != class.name
      and into.skill == class.skill
      and into.fold_into is none
      and every division in class.divisions { into.divisions.has(division) }
  }
}

// The first asks for nothing. Each later one has its own name, and asks for more wins than those
// before it, or for paid work alone.
spec fn are_valid(divisions: Divisions) -> Bool {
  divisions[0].wins is none and not divisions[0].paid_work and every at in 1..divisions.size {
    division = divisions[at]
    (division.wins is not none or division.paid_work) and every lower in divisions[..at] {
      lower.name != division.name and if division.wins is some(wins) { wins > (lower.wins else 0) }
    }
  }
}

// None that takes paid work is above one for paid work alone.
spec fn none_is_bypassed(divisions: Divisions) -> Bool {
  every at, division in divisions {
    if division.paid_work {
      every lower in divisions[..at] { not lower.paid_work or lower.wins is not none }
    }
  }
}

// No division has to stay empty. A quilter who has just what it asks for is in it, and no higher.
pub proof fn every_division_can_be_reached(rules: Rules, level: Level) {
  require rules.is_valid(), level < rules.divisions.size

  spec division = rules.divisions[level]
  spec is_paid = division.paid_work and division.wins is none
  claim rules.level(Credit { wins: division.wins else 0, is_paid }) == level
}

// Fails with the first Mistake in the rules, if they have one.
pub fn Rules.validate(self) fails Mistake {
  claim succeeds == @is_valid()

  validate_divisions(@divisions)
  validate_paid_work(@divisions)
  var names = Set<Text>()
  for class in @classes {
    if not names.add(class.name) { fail Mistake.repeated_class(class.name) }
    if class.divisions.is_empty() { fail Mistake.class_without_division(class.name) }
    for name in class.divisions {
      if not @divisions.any(division => division.name == name) {
        fail Mistake.unknown_division(class.name, name)
      }
    }
  }

  for class in @classes { @validate_fold(class) }
}

fn Rules.validate_fold(self, class: Class) {
  claim succeeds == @can_follow_fold(class)

  name = class.fold_into else return
  into = @class_called(name) else fail Mistake.unknown_fold(class.name, name)
  if name == class.name or into.skill != class.skill { fail Mistake.unknown_fold(class.name, name) }
  if into.fold_into is not none { fail Mistake.chained_fold(class.name, name) }

  // Otherwise a fold could put a quilt where it may not enter, such as among the beginners.
  for division in class.divisions {
    if not into.divisions.has(division) { fail Mistake.closed_fold(class.name, name, division) }
  }
}

fn validate_divisions(divisions: Divisions) {
  claim succeeds == are_valid(divisions)

  first = divisions[0]
  if first.wins is not none or first.paid_work {
    fail Mistake.first_division_has_condition(first.name)
  }

  var names = Set.of([first.name]), most_wins = 0
  for at in 1..divisions.size {
    invariant every lower in divisions[..at] {
      names.has(lower.name) and (lower.wins else 0) <= most_wins
    }

    invariant every name in names {
      any lower in divisions[..at] { lower.name == name }
    }

    invariant any lower in divisions[..at] { (lower.wins else 0) == most_wins }

    division = divisions[at]
    if not names.add(division.name) { fail Mistake.repeated_division(division.name) }
    is_reachable = if division.wins is some(wins) { wins > most_wins } else { division.paid_work }
    if not is_reachable { fail Mistake.unreachable_division(division.name) }
    most_wins = division.wins else most_wins
  }
}

// Everyone who was paid goes to the highest division that takes paid work.
fn validate_paid_work(divisions: Divisions) {
  claim succeeds == none_is_bypassed(divisions)

  var paid_alone: Text? = none
  for at, division in divisions {
    invariant (paid_alone is none)
      == every lower in divisions[..at] { not lower.paid_work or lower.wins is not none }

    if not division.paid_work { continue }
    if paid_alone is some(lower) { fail Mistake.bypassed_division(lower, division.name) }
    if division.wins is none { paid_alone = division.name }
  }
}
