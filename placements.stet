// Decides, for each row of a fair's list of entries, which class its quilt goes in.
pub module

part placement_terms

import ./catalog { Catalog }
import ./entries { Entry }
import ./lookup { NotFound }
import ./names { NameKey, is_blank, key_of }
import ./quilts { Eligibility, Retirement }
import ./rules { Class, Skill }

// One row, as it was typed. `quilt` is an id or a name, and `line` is only for the report.
pub data Request { line: Int, quilt: Text, class: Text }

pub data Placement {
  id: Text,  // the quilt's, as it's spelled on record
  asked: Class,
  class: Class,                // where it's judged
  folded_from: Class? = none,  // the thin class that it was in, if that was folded into `class`
}

pub fn Placement.before_folding(self) -> read Class {
  if @folded_from is some(thin) { thin } else { @class }
}

// A fold isn't a move.
pub fn Placement.is_moved(self) -> Bool { @before_folding() != @asked }

// A row is turned away for the first of these that applies.
pub type Reason =
  | blank
  | not_found(NotFound)
  | no_such_class(Text)
  | retired(id: Text, why: Retirement)
  | no_maker(id: Text, skill: Skill)
  | already_in(id: Text, class: Text)
  | no_open_class(id: Text, skill: Skill)
  | has_to_choose(id: Text, classes: List<Text>)

pub Reason is Shown {
  fn text(self) -> Text {
    match self {
      :blank => "the quilt or class is blank"
      :not_found(problem) => "{problem}"
      :no_such_class(name) => "no class is called {name}"
      :retired(id, why) => "{id} is {Eligibility.retired(why)}"
      :no_maker(id, skill) => "nobody is listed for the {skill.name} of {id}"
      :already_in(id, class) => "{id} is already in {class}"
      :no_open_class(id, skill) => "no {skill.name} class is open to {id}"
      :has_to_choose(id, classes) => "{id} has to choose among {classes.join("; ")}"
    }
  }
}

pub type Outcome = placed(Placement) | turned_away(Reason)

pub data Decision { line: Int, outcome: Outcome }

pub fn Decision.placement(self) -> read Placement? {
  if @outcome is :placed(placement) { placement } else { none }
}

// Returns the ids of the quilts that were placed in this class, in the rows' order.
internal fn placed_in(class: Class, decisions: [Decision]) -> List<Str> {
  claim result.size == class_size(class, decisions)
  claim every id in result {
    any decision in decisions { decision.places(id, class) }
  }

  claim if none_enters_twice(decisions) {
    every at, id in result {
      every earlier in result[..at] { earlier != id }
    }
  }

  decisions.filter_map(decision => {
    placement = try decision.placement()
    if placement.class == class { placement.id[..] } else { none }
  })
}

// The name of the class that each quilt, by its id, has been placed in for each skill.
type Entered = Map<(Text, Skill), Text>

// Returns a decision for each row, in their order, before any class is folded.
internal fn decide(catalog: Catalog, requests: [Request]) -> List<Decision> {
  claim result.size == requests.size
  claim every at, decision in result {
    decision.line == requests[at].line
      and if decision.outcome is :placed(placement) {
        placement.answers(requests[at], catalog.ledger)
      }
  }

  claim every decision in result { decision.is_allowed(catalog.ledger) }

  claim every decision in result {
    if decision.outcome is :placed(placement) {
      catalog.ledger.rules.classes.has(placement.class) and placement.folded_from is none
    }
  }

  claim none_enters_twice(result)
  claim every at, decision in result {
    if requests[at].as_asked(catalog.ledger) is some(due) {
      decision.places(due.id, due.class) or has_entered(result[..at], due.id, due.class.skill)
    }
  }

  class_keys = catalog.ledger.rules.classes.map(class => key_of(class.name))
  var decisions = List<Decision>(), entered = Entered()
  for at, request in requests {
    invariant decisions.size == at

    invariant every decision in decisions {
      if decision.outcome is :placed(placement) {
        entered.has((placement.id, placement.class.skill))
      }
    }

    invariant every key, _ in entered { has_entered(decisions, key.0, key.1) }
    invariant every done, decision in decisions {
      if requests[done].as_asked(catalog.ledger) is some(due) {
        decision.places(due.id, due.class)
          or has_entered(decisions[..done], due.id, due.class.skill)
      }
    }

    outcome = Outcome.placed(place(catalog, class_keys, entered, request)) catch reason {
      Outcome.turned_away(reason)
    }

    if outcome is :placed(placement) {
      entered[(placement.id, placement.class.skill)] = placement.class.name
    }

    decisions.push(Decision { line: request.line, outcome })
  }

  decisions
}

fn place(catalog: Catalog, class_keys: [NameKey], entered: Entered, request: Request) -> Placement
    fails Reason {
  spec classes = catalog.ledger.rules.classes
  proved require class_keys.size == classes.size
    and every at, key in class_keys { key == key_of(classes[at].name) }

  claim if succeeds { result.answers(request, catalog.ledger) }
  claim if succeeds {
    Entry(catalog.ledger, result.id).open_classes(result.class.skill).has(result.class)
  }

  claim if succeeds { classes.has(result.class) and result.folded_from is none }
  claim if succeeds { not entered.has((result.id, result.class.skill)) }
  claim if request.as_asked(catalog.ledger) is some(due) {
    entered.has((due.id, due.class.skill)) or (succeeds and result == due)
  }

  if is_blank(request.quilt) or is_blank(request.class) { fail Reason.blank }
  id = catalog.find_id(request.quilt) catch e { fail Reason.not_found(e) }
  asked = find_class(catalog.ledger.rules.classes, class_keys, request.class)
    else fail Reason.no_such_class(request.class)
  entry = Entry(catalog.ledger, id) catch _ { panic("a quilt that was found is on record") }
  Placement { id, asked, class: class_for(entry, asked, entered.get((id, asked.skill))) }
}

// Returns the class with this exact name, or else the only one that matches it. `keys` has the key
// of each class's name.
fn find_class(classes: [Class], keys: [NameKey], name: Str) -> Class? {
  proved require keys.size == classes.size
    and every at, key in keys { key == key_of(classes[at].name) }

  claim if result is some(found) { classes.has(found) and key_of(found.name) == key_of(name) }

  if classes.first_where(class => class.name == name) is some(exact) { return exact }
  key = key_of(name)
  at = try keys.find(key)
  if keys[at + 1..].has(key) { none } else { classes[at] }
}

// `earlier` is the class in this skill that the quilt has already been placed in, if any.
fn class_for(entry: Entry, asked: Class, earlier: Text?) -> Class fails Reason {
  spec offered = entry.open_classes(asked.skill)
  spec left = offered.filter(class => every other in offered { other.fold_into != class.name })
  claim succeeds == (earlier is none and (offered.has(asked) or left.size == 1))
  claim if succeeds and result != asked { result == left[0] }
  claim if succeeds {
    offered.has(result) and result.skill == asked.skill and (result == asked) == offered.has(asked)
  }

  (id, skill) = (entry.quilt.id, asked.skill)
  if reason_to_bar(entry, skill, earlier) is some(reason) { fail reason }
  open = entry.open_classes(skill)
  if open.has(asked) { return asked }
  if open.is_empty() { fail Reason.no_open_class(id, skill) }
  class_to_move_to(open) else fail Reason.has_to_choose(id, open.map(class => copy class.name))
}

// Returns why the quilt can't be placed in this skill, whichever class it asks for.
fn reason_to_bar(entry: Entry, skill: Skill, earlier: Text?) -> Reason? {
  id = entry.quilt.id
  if entry.eligibility() is :retired(why) { return :retired(id, why) }
  if not entry.quilt.has_maker_for(skill) { return :no_maker(id, skill) }
  if earlier is some(class) { return :already_in(id, class) }
  none
}

// Returns the only open class, setting aside each that another of them folds into. Such a class is
// open to all who may enter the thin one, so it mustn't make them choose.
fn class_to_move_to(open: [Class]) -> Class? {
  spec left = open.filter(class => every other in open { other.fold_into != class.name })
  claim (result is not none) == (left.size == 1)
  claim if result is some(only) { only == left[0] and open.has(only) }

  folded_into = Set.of(open.filter_map(class => copy class.fold_into))
  prove every class in open {
    folded_into.has(class.name) == any other in open { other.fold_into == class.name }
  }

  remaining = open.filter(class => not folded_into.has(class.name))
  if remaining is [only] { only } else { none }
}
