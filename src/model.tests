// Compares the library's answers, on generated histories, with a slow model that's written from the
// spec.
import ./entries { Entry }
import ./forecasts { forecast }
import ./histories { Contest, Few, History, Placing, Small }
import ./ledger { Ledger }
import ./names { key_of }
import ./quilts { Role }
import ./records
import ./rules { Ribbon, Skill }

data Win { piece: Int, skill: Skill, is_thin: Bool }

fn all_wins(history: History) -> List<Win> {
  var wins = List<Win>()
  for contest in history.contests {
    is_thin = contest.entrants() < history.policy.min_entrants
    for placing in contest.placings {
      if placing.place > history.policy.winning_places { continue }
      wins.push(Win { piece: placing.piece, skill: contest.skill, is_thin })
    }
  }

  wins
}

fn wins_of(history: History, person: Int, skill: Skill) -> List<Win> {
  all_wins(history)
    .filter(win => win.skill == skill and history.pieces[win.piece].makers(skill).has(person))
}

fn was_paid(history: History, person: Int, skill: Skill) -> Bool {
  history.pieces.any(piece => piece.work_of(person, skill) == :paid)
}

fn model_level(history: History, person: Int, skill: Skill) -> Int {
  wins = wins_of(history, person, skill).count(win => not win.is_thin)
  var level = 0
  for at, step in history.policy.steps {
    if step.takes_paid_work() and was_paid(history, person, skill) { level = at + 1 }
    if history.policy.wins_needed(at + 1) is some(needed) and wins >= needed { level = at + 1 }
  }

  level
}

fn model_is_retired(history: History, id: Int) -> Bool {
  policy = history.policy
  wins = all_wins(history).filter(win => win.piece == id)
  excused = wins.count(win => win.is_thin and not policy.thin_wins_retire)
  history.pieces[id].age > policy.max_age or wins.size - excused >= policy.retire_after_wins
}

fn model_classes(history: History, id: Int, skill: Skill) -> List<Text> {
  if model_is_retired(history, id) { return [] }
  levels = history.pieces[id].makers(skill).map(person => model_level(history, person, skill))
  level = levels.max() else return []
  history.policy.classes()
    .filter(class => class.skill == skill and class.divisions.has("{level}"))
    .map(class => copy class.name)
}

fn role(person: Int, skill: Skill) -> Role { Role { quilter: key_of("P{person}"), skill } }

fn load(history: History) -> Ledger {
  records.load(history.rules_json(), history.quilts_csv(), history.ribbons_csv())
}

test "divisions and open classes match the model" (drawn: History) {
  history = drawn.possible()
  ledger = load(history)
  for skill in Skill.all {
    for person in 0..3 {
      expect ledger.level(role(person, skill)) == model_level(history, person, skill)
    }

    for id in 0..history.pieces.size {
      offered = Entry(ledger, "{id}").open_classes(skill).map(class => copy class.name)
      expect offered == model_classes(history, id, skill)
    }
  }
}

test "forecasts match the model" (drawn: History, judged: Skill, place: Small, unplaced: Few) {
  history = drawn.possible()
  ledger = load(history)
  for id, piece in history.pieces {
    if piece.makers(judged).is_empty() { continue }
    contest = Contest {
      skill: judged,
      years_ago: 0,
      unplaced,
      placings: [Placing { piece: id, place }],
    }

    later = History { ..history, contests: history.contests + [contest] }

    ribbon = Ribbon { skill: judged, place, entrants: contest.entrants() }
    outcome = forecast(Entry(ledger, "{id}"), ribbon)
    expect (outcome.eligibility is :retired(_)) == model_is_retired(later, id)
    for skill in Skill.all {
      for person in 0..3 {
        (from, to) = (model_level(history, person, skill), model_level(later, person, skill))
        move = outcome.promotions.get(role(person, skill)).map(found => (found.from, found.to))
        expect move == if from == to { none } else { (from, to) }
      }
    }
  }
}
