// Small generated histories, and the judges' files that describe them.
import json
import ./ledger { Ledger }
import ./placements { Request }
import ./quilters
import ./rules { Class, Division, Rules, Skill }

pub const fair_year = 2027

pub type Small = Int where 1 <= it <= 3
pub type Few = Int where 0 <= it <= 3
pub type Work = nothing | unpaid | paid

// A division above the first. With no `more_wins`, it's reached by paid work alone.
pub data Step { more_wins: Small?, paid_work: Bool }

pub type Steps = List<Step> where it.size <= 3

// A class that may be open to several divisions.
pub data MixedClass { skill: Skill, open_to: Few, also_open_to: [Bool; 4] }

// Its two numbers choose a class, and one of those that it could fold into.
pub data Fold { class: u8, into: u8 }

pub data Policy {
  steps: Steps,
  mixed_classes: List<MixedClass>,
  folds: List<Fold>,
  winning_places: Small,
  min_entrants: Small,
  retire_after_wins: Small,
  thin_wins_retire: Bool,
  max_age: Few,
}

// A quilt. `work` has each of three people's piecing, and then each one's stitching.
pub data Piece { age: Few, work: [Work; 6], is_renamed: Bool }

pub data Prize { piece: Size, place: Small }

// One class at a past fair, and the ribbons that it gave.
pub data PastClass { skill: Skill, years_ago: Few, unplaced: Few, prizes: List<Prize> }

pub data History { policy: Policy, pieces: List<Piece>, past_classes: List<PastClass> }

pub fn Step.takes_paid_work(self) -> Bool { @paid_work or @more_wins is none }

pub fn Policy.wins_needed(self, level: Int) -> Int? {
  if level == 0 or @steps[level - 1].more_wins is none { return none }
  @steps[..level].sum(step => step.more_wins else 0)
}

// Each division is named after its level. It has a class to itself in each skill.
pub fn Policy.classes(self) -> List<Class> {
  var classes = List<Class>()
  for skill in Skill.all {
    for level in 0..=@steps.size {
      classes.push(Class { name: "{skill.name} {level}", skill, divisions: ["{level}"] })
    }
  }

  for n, mixed in @mixed_classes {
    var divisions = List<Text>()
    for level in reverse 0..=@steps.size {
      if level == min(mixed.open_to, @steps.size) or mixed.also_open_to[level] {
        divisions.push("{level}")
      }
    }

    classes.push(Class { name: "mixed {n}", skill: mixed.skill, divisions })
  }

  for fold in @folds { add_fold(edit classes, fold) }
  classes
}

// Leaves out a fold that a ledger would refuse.
fn add_fold(edit classes: List<Class>, fold: Fold) {
  at = Int(fold.class) % classes.size
  thin = classes[at]
  targets = classes.filter(class => {
    class.name != thin.name
      and class.skill == thin.skill
      and class.fold_into is none
      and thin.divisions.all(division => class.divisions.has(division))
  })

  if targets.is_empty() or classes.any(class => class.fold_into == thin.name) { return }
  classes[at].fold_into = targets[Int(fold.into) % targets.size].name
}

pub fn Piece.work_of(self, person: Int, skill: Skill) -> Work { @work[Int(skill) * 3 + person] }

pub fn Piece.makers(self, skill: Skill) -> List<Int> {
  [0, 1, 2].filter(person => @work_of(person, skill) != :nothing)
}

pub fn Piece.people(self) -> List<Int> { @makers(:piecing) + @makers(:stitching) }

pub fn PastClass.entrants(self) -> Int {
  max(@prizes.size, @prizes.map(prize => Int(prize.place)).max() else 1) + @unplaced
}

// Above a division for paid work alone, the rules only allow ones for wins alone.
fn Policy.possible(self) -> Policy {
  var policy = copy self
  lowest = @steps.find_where(step => step.more_wins is none) else return policy
  for at in lowest + 1..@steps.size {
    policy.steps[at] = Step { more_wins: @steps[at].more_wins else 1, paid_work: false }
  }

  policy
}

// Mends what a ledger would refuse: a division that nobody could reach, a quilt with no maker, and
// a ribbon that's for no quilt, for work that nobody did, a quilt's second in a class, or from
// before the quilt was finished.
pub fn History.possible(self) -> History {
  pieces = @pieces.filter(piece => piece.work.any(work => work != :nothing))
  past_classes = @past_classes.map(drawn => {
    var past = PastClass { ..drawn, prizes: [] }
    for prize in drawn.prizes {
      if pieces.is_empty() { break }
      id = prize.piece % pieces.size
      if pieces[id].makers(past.skill).is_empty() { continue }
      if past.prizes.any(earlier => earlier.piece == id) { continue }
      past.prizes.push(Prize { ..prize, piece: id })
      past.years_ago = min(past.years_ago, pieces[id].age)
    }

    past
  })

  History { policy: @policy.possible(), pieces, past_classes }
}

pub fn History.ledger(self) -> Ledger {
  quilters.load(@rules_json(), @quilts_csv(), @ribbons_csv())
}

fn History.rules_json(self) -> Text {
  var divisions: List<Division> = [Division { name: "0" }]
  for at, step in @policy.steps {
    wins = @policy.wins_needed(at + 1)
    divisions.push(Division { name: "{at + 1}", wins, paid_work: step.takes_paid_work() })
  }

  json.encode(Rules {
    year: fair_year,
    divisions,
    classes: @policy.classes(),
    winning_places: @policy.winning_places,
    min_entrants: @policy.min_entrants,
    retire_after_wins: @policy.retire_after_wins,
    thin_wins_retire: @policy.thin_wins_retire,
    max_age: @policy.max_age,
  })
}

pub fn History.quilts_csv(self) -> Text {
  var text =
    "id,name,former_names,finished," + "pieced_by,paid_for_piecing,stitched_by,paid_for_stitching\n"
  for id, piece in @pieces {
    former_names = if piece.is_renamed { "Rose {id};Tulip {id}" } else { "" }
    text.add("{id},Star,{former_names},{fair_year - piece.age}")
    for skill in Skill.all {
      paid = piece.makers(skill).filter(person => piece.work_of(person, skill) == :paid)
      text.add(",{piece.makers(skill).map(person => "P{person}").join(";")}")
      text.add(",{paid.map(person => "p{person}").join(";")}")
    }

    text.add("\n")
  }

  text
}

// Two fairs use the same names for their classes.
pub fn History.ribbons_csv(self) -> Text {
  var text = "year,fair,class,skill,entrants,place,quilt\n"
  for n, past in @past_classes {
    for prize in past.prizes {
      text.add("{fair_year - past.years_ago},Fair {n % 2},Class {n / 2},{past.skill.name},")
      text.add("{past.entrants()},{prize.place},{prize.piece}\n")
    }
  }

  text
}

// One row of entries.csv. Its two numbers choose a quilt and a class, and how each is typed. Most
// are typed exactly, so that classes fill.
pub data Form { piece: u8, class: u8 }

// Every quilt is called Star, and only a renamed one was ever called Rose.
pub fn History.quilt_cell(self, form: Form) -> Text {
  id = Int(form.piece) % max(@pieces.size, 1)
  match form.piece % 11 {
    5 | 6 => "rose {id}"
    7 => "STAR"
    8 => ""
    else => "{id}"
  }
}

pub fn History.class_cell(self, form: Form) -> Text {
  classes = @policy.classes()
  name = classes[Int(form.class) % classes.size].name
  match form.class % 13 {
    5 | 6 => name.upper_ascii()
    7 => "Best of Show"
    8 => ""
    else => name
  }
}

pub fn History.requests(self, forms: [Form]) -> List<Request> {
  quilters.load_entries(@entries_csv(forms))
}

fn History.entries_csv(self, forms: [Form]) -> Text {
  "quilt,class\n" + forms.map(form => "{@quilt_cell(form)},{@class_cell(form)}\n").join("")
}
