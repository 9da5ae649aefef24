// Compares the library's answers, on generated histories, with a slow model that's written from the
// spec.
import ./advice
import ./entries { Entry }
import ./forecasts { forecast }
import ./histories { Few, Form, History, PastClass, Policy, Prize, Small, fair_year }
import ./lineup_report
import ./lineups { line_up }
import ./lookup
import ./names { key_of }
import ./quilters
import ./quilts { Role }
import ./reports
import ./rules { Class, Ribbon, Skill }

data Win { piece: Int, skill: Skill, is_thin: Bool }

fn all_wins(history: History) -> List<Win> {
  var wins = List<Win>()
  for past in history.past_classes {
    is_thin = past.entrants() < history.policy.min_entrants
    for prize in past.prizes {
      if prize.place > history.policy.winning_places { continue }
      wins.push(Win { piece: prize.piece, skill: past.skill, is_thin })
    }
  }

  wins
}

fn wins_of(history: History, person: Int, skill: Skill) -> List<Win> {
  all_wins(history)
    .filter(win => win.skill == skill and history.pieces[win.piece].makers(skill).has(person))
}

fn was_paid(history: History, person: Int, skill: Skill) -> Bool {
  history.pieces.any(piece => piece.work_of(person, skill) == :paid)
}

fn model_level(history: History, person: Int, skill: Skill, more_wins: Int = 0) -> Int {
  wins = wins_of(history, person, skill).count(win => not win.is_thin) + more_wins
  level_with(history.policy, wins, was_paid(history, person, skill))
}

fn level_with(policy: Policy, wins: Int, is_paid: Bool) -> Int {
  var level = 0
  for at, step in policy.steps {
    if step.takes_paid_work() and is_paid { level = at + 1 }
    if policy.wins_needed(at + 1) is some(needed) and wins >= needed { level = at + 1 }
  }

  level
}

fn model_quilt_wins(history: History, id: Int) -> Int {
  wins = all_wins(history).filter(win => win.piece == id)
  wins.size - wins.count(win => win.is_thin and not history.policy.thin_wins_retire)
}

fn model_wins_left(history: History, id: Int) -> Int {
  history.policy.retire_after_wins - model_quilt_wins(history, id)
}

fn model_is_retired(history: History, id: Int) -> Bool {
  history.pieces[id].age > history.policy.max_age or model_wins_left(history, id) <= 0
}

fn model_classes(history: History, id: Int, skill: Skill) -> List<Text> {
  if model_is_retired(history, id) { return [] }
  levels = history.pieces[id].makers(skill).map(person => model_level(history, person, skill))
  level = levels.max() else return []
  history.policy.classes()
    .filter(class => class.skill == skill and class.divisions.has("{level}"))
    .map(class => copy class.name)
}

fn role(person: Int, skill: Skill) -> Role { Role { quilter: key_of("P{person}"), skill } }

test "rules are refused just if some division would stay empty" (policy: Policy) {
  history = History { policy, pieces: [], past_classes: [] }
  var reached = Set<Int>()

  // No generated division asks for more than nine wins.
  for wins in 0..=9 {
    for is_paid in [false, true] { _ = reached.add(level_with(policy, wins, is_paid)) }
  }

  if reached.size > policy.steps.size {
    _ = history.ledger()
  } else {
    expect history.ledger() fails quilters.BadRecord { source: :rules, .. }
  }
}

test "divisions and open classes match the model" (drawn: History) {
  history = drawn.possible()
  ledger = history.ledger()
  for skill in Skill.all {
    for person in 0..3 {
      expect ledger.level(role(person, skill)) == model_level(history, person, skill)
    }

    for id in 0..history.pieces.size {
      offered = Entry(ledger, "{id}").open_classes(skill).map(class => copy class.name)
      expect offered == model_classes(history, id, skill)
    }
  }
}

test "forecasts match the model" (drawn: History, judged: Skill, place: Small, unplaced: Few) {
  history = drawn.possible()
  ledger = history.ledger()
  for id, piece in history.pieces {
    if piece.makers(judged).is_empty() { continue }
    past = PastClass { skill: judged, years_ago: 0, unplaced, prizes: [Prize { piece: id, place }] }

    later = History { ..history, past_classes: history.past_classes + [past] }

    ribbon = Ribbon { skill: judged, place, entrants: past.entrants() }
    outcome = forecast(Entry(ledger, "{id}"), ribbon)
    expect (outcome.eligibility is :retired(_)) == model_is_retired(later, id)
    for skill in Skill.all {
      for person in 0..3 {
        (from, to) = (model_level(history, person, skill), model_level(later, person, skill))
        move = outcome.promotions.get(role(person, skill)).map(found => (found.from, found.to))
        expect move == if from == to { none } else { (from, to) }
      }
    }
  }
}

fn model_standings(history: History) -> List<Text> {
  var rows = List<Text>()
  for person in 0..3 {
    if not history.pieces.any(piece => Skill.all.any(skill => piece.makers(skill).has(person))) {
      continue
    }

    for skill in Skill.all {
      level = model_level(history, person, skill)
      note = if was_paid(history, person, skill) { " (paid work)" } else { "" }
      wins = wins_of(history, person, skill)
      thin = wins.count(win => win.is_thin)

      // No generated division asks for more than nine wins.
      needed = [1, 2, 3, 4, 5, 6, 7, 8, 9].first_where(
        more => model_level(history, person, skill, more) > level
      )
      moves_up = needed.map(more => more.with_noun("win")) else "-"
      rows.push("P{person} {skill.name} {level}{note} {wins.size - thin} {thin} {moves_up}")
    }
  }

  rows
}

fn model_title(history: History, id: Int) -> Text {
  if history.pieces[id].is_renamed { "Star (formerly Rose {id}; Tulip {id})" } else { "Star" }
}

fn model_eligibility(history: History, id: Int) -> Text {
  wins_left = model_wins_left(history, id)
  years_left = history.policy.max_age - history.pieces[id].age
  if wins_left <= 0 { return "retired for its wins" }
  if years_left < 0 { return "retired for its age" }
  "{wins_left.with_noun("win")} left, through {fair_year + years_left}"
}

// Every quilt is called Star, so a maker in common is enough. warnings.tests varies the names.
fn model_warnings(history: History) -> List<Text> {
  var lines = List<Text>()
  for id, piece in history.pieces {
    if model_is_retired(history, id) { continue }
    for other, theirs in history.pieces {
      if other == id or not piece.people().any(person => theirs.people().has(person)) { continue }
      summary = "{model_title(history, other)}: {model_eligibility(history, other)}"
      lines.push("Check that {id} isn't {other}, {summary}.")
      break
    }
  }

  if lines.is_empty() { [] } else { [""] + lines }
}

// Leaves out a table's heading and padding.
fn rows_of(printed: Str) -> List<Text> {
  printed.lines()[1..].map(row => row.words().list().join(" "))
}

test "the printed tables match the model" (drawn: History) {
  history = drawn.possible()
  ledger = history.ledger()
  expect rows_of(reports.standings(ledger)) == model_standings(history)
  expect rows_of(reports.eligibilities(ledger))
    == List.filled_by(history.pieces.size, id => {
      "{id} {model_title(history, id)} {fair_year - history.pieces[id].age} "
        + "{model_quilt_wins(history, id)} {model_eligibility(history, id)}"
    }) + model_warnings(history)
}

fn model_changes(history: History, id: Int, skill: Skill, entrants: Int) -> List<Text> {
  prizes: List<Prize> = [Prize { piece: id, place: 1 }]
  win = PastClass { skill, years_ago: 0, unplaced: entrants - 1, prizes }
  later = History { ..history, past_classes: history.past_classes + [win] }
  var lines = List<Text>()
  for person in 0..3 {
    (from, to) = (model_level(history, person, skill), model_level(later, person, skill))
    if from != to { lines.push("    P{person} moves up from {from} to {to}.") }
  }

  if lines.is_empty() { lines.push("    Nobody moves up.") }
  if model_is_retired(later, id) { return lines + ["    The quilt retires."] }
  wins_left = model_wins_left(later, id)
  verb = if wins_left == model_wins_left(history, id) { "still has" } else { "has" }
  lines + ["    The quilt {verb} {wins_left.with_noun("win")} left."]
}

fn model_advice(history: History, id: Int, skill: Skill) -> List<Text> {
  makers = history.pieces[id].makers(skill)
  level = makers.map(person => model_level(history, person, skill)).max()
    else return ["Nobody is listed for its {skill.name}."]
  leaders = makers.filter(person => model_level(history, person, skill) == level)
  named = leaders.map(person => "P{person}").join(" and ")
  lines = ["In {skill.name} it enters as {level}, the division of {named}."]
    + model_classes(history, id, skill).map(class => "  Open: {class}")

  // The larger class isn't the one that the library tries.
  enough = history.policy.min_entrants
  contested = model_changes(history, id, skill, entrants: 4)
  if enough == 1 { return lines + ["  One more win:"] + contested }
  lines
    + ["  One more win, in a class of {enough} or more:"]
    + contested
    + ["  One more win, in a smaller class:"]
    + model_changes(history, id, skill, entrants: 1)
}

// warnings.tests has the warning about lookalikes.
test "the advice on a quilt matches the model, under its first name" (drawn: History) {
  history = drawn.possible()
  ledger = history.ledger()
  for id, piece in history.pieces {
    wins = model_quilt_wins(history, id).with_noun("win")
    var expected: List<Text> = [
      model_title(history, id),
      "Finished in {fair_year - piece.age}, with {wins} so far: {model_eligibility(history, id)}.",
    ]

    if model_is_retired(history, id) {
      expected.push("No class is open to it.")
    } else {
      for skill in Skill.all { expected.append([""] + model_advice(history, id, skill)) }
    }

    found = lookup.find_id(ledger, if piece.is_renamed { "rose {id}" } else { "{id}" })
    printed = advice.explain(Entry(ledger, found))
    expect printed.lines().filter(line => not line.starts_with("Check that")).join("\n")
      == expected.join("\n")
  }
}

data Seat { id: Int, class: Class }

data TurnedAway { reason: Text }

fn model_quilt(history: History, cell: Str) -> Int {
  var ids = List<Int>()
  for id, piece in history.pieces {
    if cell == "{id}" or cell == "STAR" or (piece.is_renamed and cell == "rose {id}") {
      ids.push(id)
    }
  }

  if ids is [id] { return id }
  if ids.is_empty() {
    fail TurnedAway { reason: "no quilt has the id or name {cell}" }
  }

  listed = ids.map(id => "{id}").join(", ")
  fail TurnedAway { reason: "several quilts have been called {cell}, so give an id: {listed}" }
}

fn model_class(history: History, name: Str) -> Class {
  history.policy.classes().first_where(class => class.name == name) else panic("it's in the rules")
}

// Returns the quilt and the class that the row asks for.
fn model_request(history: History, quilt: Str, class: Str) -> Seat {
  if quilt == "" or class == "" { fail TurnedAway { reason: "the quilt or class is blank" } }
  id = model_quilt(history, quilt)
  classes = history.policy.classes()
  asked = classes.first_where(known => known.name == class.lower_ascii())
    else fail TurnedAway { reason: "no class is called {class}" }
  Seat { id, class: asked }
}

// Returns the open classes, less each that another of them folds into.
fn model_destinations(history: History, id: Int, skill: Skill) -> List<Text> {
  open = model_classes(history, id, skill)
  folding = history.policy.classes().filter(class => open.has(class.name))
  open.filter(name => not folding.any(other => other.fold_into == name))
}

fn model_refusal(history: History, seats: [Seat], asked: Seat) -> Text? {
  (id, skill) = (asked.id, asked.class.skill)
  if model_is_retired(history, id) { return "{id} is {model_eligibility(history, id)}" }
  if history.pieces[id].makers(skill).is_empty() {
    return "nobody is listed for the {skill.name} of {id}"
  }

  for seat in seats {
    if seat.id == id and seat.class.skill == skill { return "{id} is already in {seat.class.name}" }
  }

  // Each generated division has a class. placements.tests has a quilt with none.
  open = model_classes(history, id, skill)
  if open.has(asked.class.name) or model_destinations(history, id, skill).size == 1 { return none }
  "{id} has to choose among {open.join("; ")}"
}

// Adds the row's quilt to the seats, and says why if it was moved.
fn model_place(history: History, edit seats: List<Seat>, quilt: Str, class: Str) -> Text? {
  asked = model_request(history, quilt, class)
  if model_refusal(history, seats, asked) is some(reason) { fail TurnedAway { reason } }
  (id, skill) = (asked.id, asked.class.skill)
  open = model_classes(history, id, skill)
  if open.has(asked.class.name) {
    seats.push(asked)
    return none
  }

  destination = model_destinations(history, id, skill)[0]
  seats.push(Seat { id, class: model_class(history, destination) })
  why = model_advice(history, id, skill)[0].trim_prefix("In {skill.name} ")
  "moved {id} from {asked.class.name} to {destination}: {why}"
}

// Folds the thin classes' seats, and returns a line about each.
fn model_fold(history: History, edit seats: List<Seat>) -> List<Text> {
  before = copy seats
  var lines = List<Text>()
  for edit seat in seats {
    into = copy (seat.class.fold_into else continue)
    size = before.count(other => other.class.name == seat.class.name)
    if size >= history.policy.min_entrants { continue }
    lines.push("Folded {seat.id} from {seat.class.name} into {into}.")
    seat.class = model_class(history, into)
  }

  lines
}

// Every quilt is called Star, so a maker in common is enough for a warning.
fn model_entrant(history: History, id: Int, skill: Skill, entrants: Int) -> List<Text> {
  piece = history.pieces[id]
  var lines: List<Text> = ["  {id}, {model_title(history, id)}"]
  for other, theirs in history.pieces {
    if other == id or not piece.people().any(person => theirs.people().has(person)) { continue }
    summary = "{model_title(history, other)}: {model_eligibility(history, other)}"
    lines.push("    Check that it isn't {other}, {summary}.")
  }

  has_ribbon = history.past_classes.any(past => past.prizes.any(won => won.piece == id))
  for person in piece.makers(skill) {
    if not has_ribbon and history.pieces.count(made => made.people().has(person)) == 1 {
      lines.push("    Check that P{person} is new: no other quilt lists that name.")
    }
  }

  // No generated rules tell a class of four from a larger one.
  changes = model_changes(history, id, skill, min(entrants, 4)).map(line => copy line.trim())
  lines + ["    If it wins: {changes.join(" ")}"]
}

fn model_lineup(history: History, forms: [Form]) -> List<Text> {
  var seats = List<Seat>(), remarks = List<Text>(), moved = 0, turned_away = 0
  for at, form in forms {
    (quilt, class) = (history.quilt_cell(form), history.class_cell(form))
    if quilt == "" and class == "" { continue }
    move = model_place(history, edit seats, quilt, class) catch e {
      remarks.push("Line {at + 2}: turned away: {e.reason}.")
      turned_away += 1
      continue
    }

    if move is some(text) {
      remarks.push("Line {at + 2}: {text}")
      moved += 1
    }
  }

  remarks.append(model_fold(history, edit seats))
  var lines = List<Text>()
  for class in history.policy.classes() {
    here = seats.filter(seat => seat.class.name == class.name)
    is_thin = here.size > 0 and here.size < history.policy.min_entrants
    lines.push(
      "{class.name}: {here.size.with_noun("entrant")}{if is_thin { ", thin" } else { "" }}"
    )
    for seat in here {
      lines.append(model_entrant(history, seat.id, class.skill, here.size))
    }
  }

  lines
    + [""]
    + remarks
    + ["{seats.size} placed, {moved} of them moved, {turned_away} turned away."]
}

test "the printed lineup matches the model" (drawn: History, forms: [Form]) {
  history = drawn.possible()
  ledger = history.ledger()
  lineup = line_up(ledger, history.requests(forms))
  expect lineup_report.describe(ledger, lineup) == model_lineup(history, forms).join("\n") + "\n"
}
