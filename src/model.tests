// Writes small generated histories as the judges' files, and compares the library's answers with a
// slow model that's written from the spec.
import json
import ./entries { Entry }
import ./forecasts { forecast }
import ./names { key_of }
import ./quilts { Role }
import ./records
import ./rules { Class, Division, Ribbon, Rules, Skill }

type Small = Int where 1 <= it <= 3
type Person = Int where 0 <= it <= 2
type Work = nothing | unpaid | paid

data Prize { skill: Skill, place: Small, others_behind: Person }

// `work` has each person's piecing, and then each one's stitching.
data Piece { age: Small, work: [Work; 6], is_renamed: Bool, prizes: List<Prize> }

data Policy {
  first_step: Small,
  second_step: Small,
  paid_level: Small,  // 3 means that paid work doesn't matter
  winning_places: Small,
  min_entrants: Small,
  retire_after_wins: Small,
  thin_wins_retire: Bool,
  max_age: Small,
}

fn Prize.entrants(self) -> Int { @place + @others_behind }

fn Piece.work_of(self, person: Int, skill: Skill) -> Work { @work[Int(skill) * 3 + person] }

fn Piece.makers(self, skill: Skill) -> List<Int> {
  [0, 1, 2].filter(person => @work_of(person, skill) != :nothing)
}

fn model_level(policy: Policy, pieces: [Piece], person: Int, skill: Skill) -> Int {
  var wins = 0, level = 0
  for piece in pieces {
    if piece.work_of(person, skill) == :nothing { continue }
    if piece.work_of(person, skill) == :paid and policy.paid_level < 3 { level = policy.paid_level }
    for prize in piece.prizes {
      if prize.skill != skill or prize.entrants() < policy.min_entrants { continue }
      if prize.place <= policy.winning_places { wins += 1 }
    }
  }

  if wins >= policy.first_step + policy.second_step { return 2 }
  if wins >= policy.first_step { max(level, 1) } else { level }
}

fn model_is_retired(policy: Policy, piece: Piece) -> Bool {
  wins = piece.prizes.filter(prize => prize.place <= policy.winning_places)
  excused = wins.count(win => win.entrants() < policy.min_entrants and not policy.thin_wins_retire)
  piece.age > policy.max_age or wins.size - excused >= policy.retire_after_wins
}

fn model_classes(policy: Policy, pieces: [Piece], piece: Piece, skill: Skill) -> List<Text> {
  if model_is_retired(policy, piece) { return [] }
  levels = piece.makers(skill).map(person => model_level(policy, pieces, person, skill))
  ["{skill.name} {levels.max() else return []}"]
}

fn rules_json(policy: Policy) -> Text {
  top_wins = policy.first_step + policy.second_step
  json.encode(Rules {
    year: 2027,
    divisions: [
      Division { name: "0" },
      Division { name: "1", wins: policy.first_step, paid_work: policy.paid_level == 1 },
      Division { name: "2", wins: top_wins, paid_work: policy.paid_level == 2 },
    ],
    classes: Skill.all.flat_map(skill => [0, 1, 2].map(level => {
      Class { name: "{skill.name} {level}", skill, divisions: ["{level}"] }
    })),
    winning_places: policy.winning_places,
    min_entrants: policy.min_entrants,
    retire_after_wins: policy.retire_after_wins,
    thin_wins_retire: policy.thin_wins_retire,
    max_age: policy.max_age,
  })
}

fn quilts_csv(pieces: [Piece]) -> Text {
  var text =
    "id,name,former_names,finished," + "pieced_by,paid_for_piecing,stitched_by,paid_for_stitching\n"
  for id, piece in pieces {
    text.add("{id},Star,{if piece.is_renamed { "Rose;Tulip" } else { "" }},{2027 - piece.age}")
    for skill in Skill.all {
      paid = piece.makers(skill).filter(person => piece.work_of(person, skill) == :paid)
      text.add(",{piece.makers(skill).map(person => "P{person}").join(";")}")
      text.add(",{paid.map(person => "p{person}").join(";")}")
    }

    text.add("\n")
  }

  text
}

fn ribbons_csv(pieces: [Piece]) -> Text {
  var text = "year,fair,class,skill,entrants,place,quilt\n"
  for id, piece in pieces {
    for n, prize in piece.prizes {
      text.add("2027,Fair,{id}-{n},{prize.skill.name},{prize.entrants()},{prize.place},{id}\n")
    }
  }

  text
}

// Leaves out quilts with no maker and ribbons for work that nobody did. Both are refused, as
// quilts.tests and ledger.tests show.
fn possible(drawn: [Piece]) -> List<Piece> {
  drawn.filter(piece => piece.work.any(work => work != :nothing)).map(piece => {
    Piece { ..piece, prizes: piece.prizes.filter(prize => piece.makers(prize.skill).size > 0) }
  })
}

fn role(person: Int, skill: Skill) -> Role { Role { quilter: key_of("P{person}"), skill } }

test "divisions and open classes match the model" (policy: Policy, drawn: List<Piece>) {
  pieces = possible(drawn)
  ledger = records.load(rules_json(policy), quilts_csv(pieces), ribbons_csv(pieces))
  for skill in Skill.all {
    for person in 0..3 {
      expect ledger.level(role(person, skill)) == model_level(policy, pieces, person, skill)
    }

    for id, piece in pieces {
      offered = Entry(ledger, "{id}").open_classes(skill).map(class => copy class.name)
      expect offered == model_classes(policy, pieces, piece, skill)
    }
  }
}

test "forecasts match the model" (policy: Policy, drawn: List<Piece>, prize: Prize) {
  pieces = possible(drawn)
  ledger = records.load(rules_json(policy), quilts_csv(pieces), ribbons_csv(pieces))
  ribbon = Ribbon { skill: prize.skill, place: prize.place, entrants: prize.entrants() }
  id = pieces.find_where(piece => piece.makers(prize.skill).size > 0) else return
  var later = copy pieces
  later[id].prizes.push(prize)

  outcome = forecast(Entry(ledger, "{id}"), ribbon)
  expect (outcome.eligibility is :retired(_)) == model_is_retired(policy, later[id])
  for skill in Skill.all {
    for person in 0..3 {
      from = model_level(policy, pieces, person, skill)
      to = model_level(policy, later, person, skill)
      move = outcome.promotions.get(role(person, skill)).map(found => (found.from, found.to))
      expect move == if from == to { none } else { (from, to) }
    }
  }
}
