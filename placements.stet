// Decides, for each row of a fair's list of entries, which class its quilt goes in.
pub module

import ./catalog { Catalog }
import ./entries { Entry }
import ./lookup { NotFound }
import ./names { NameKey, is_blank, key_of }
import ./quilts { Eligibility, Retirement }
import ./rules { Class, Skill }

// One row, as it was typed. `quilt` is an id or a name, and `line` is only for the report.
pub data Request { line: Int, quilt: Text, class: Text }

// `id` is the quilt's, as it's spelled on record.
pub data Placement { id: Text, asked: Class, class: Class }

pub fn Placement.is_moved(self) -> Bool { @class != @asked }

// A row is turned away for the first of these that applies.
pub type Reason =
  | blank
  | not_found(NotFound)
  | no_such_class(Text)
  | retired(id: Text, why: Retirement)
  | no_maker(id: Text, skill: Skill)
  | already_in(id: Text, class: Text)
  | no_open_class(id: Text, skill: Skill)
  | has_to_choose(id: Text, classes: List<Text>)

pub Reason is Shown {
  fn text(self) -> Text {
    match self {
      :blank => "the quilt or class is blank"
      :not_found(problem) => "{problem}"
      :no_such_class(name) => "no class is called {name}"
      :retired(id, why) => "{id} is {Eligibility.retired(why)}"
      :no_maker(id, skill) => "nobody is listed for the {skill.name} of {id}"
      :already_in(id, class) => "{id} is already in {class}"
      :no_open_class(id, skill) => "no {skill.name} class is open to {id}"
      :has_to_choose(id, classes) => "{id} has to choose among {classes.join("; ")}"
    }
  }
}

pub type Outcome = placed(Placement) | turned_away(Reason)

pub data Decision { line: Int, outcome: Outcome }

pub fn Decision.placement(self) -> read Placement? {
  if @outcome is :placed(placement) { placement } else { none }
}

// The name of the class that each quilt, by its id, has been placed in for each skill.
type Entered = Map<(Text, Skill), Text>

// Returns a decision for each row, in their order.
internal fn decide(catalog: Catalog, requests: [Request]) -> List<Decision> {
  class_keys = catalog.ledger.rules.classes.map(class => key_of(class.name))
  var decisions = List<Decision>(), entered = Entered()
  for request in requests {
    outcome = Outcome.placed(place(catalog, class_keys, entered, request)) catch reason {
      Outcome.turned_away(reason)
    }

    if outcome is :placed(placement) {
      entered[(placement.id, placement.class.skill)] = placement.class.name
    }

    decisions.push(Decision { line: request.line, outcome })
  }

  decisions
}

fn place(catalog: Catalog, class_keys: [NameKey], entered: Entered, request: Request) -> Placement
    fails Reason {
  if is_blank(request.quilt) or is_blank(request.class) { fail Reason.blank }
  id = catalog.find_id(request.quilt) catch e { fail Reason.not_found(e) }
  asked = find_class(catalog.ledger.rules.classes, class_keys, request.class)
    else fail Reason.no_such_class(request.class)
  entry = Entry(catalog.ledger, id) catch _ { panic("a quilt that was found is on record") }
  Placement { id, asked, class: class_for(entry, asked, entered.get((id, asked.skill))) }
}

// Returns the class with this exact name, or else the only one that matches it. `keys` has the key
// of each class's name.
fn find_class(classes: [Class], keys: [NameKey], name: Str) -> Class? {
  if classes.first_where(class => class.name == name) is some(exact) { return exact }
  key = key_of(name)
  at = try keys.find(key)
  if keys[at + 1..].has(key) { none } else { classes[at] }
}

// `earlier` is the class in this skill that the quilt has already been placed in, if any.
fn class_for(entry: Entry, asked: Class, earlier: Text?) -> Class fails Reason {
  (id, skill) = (entry.quilt.id, asked.skill)
  if entry.eligibility() is :retired(why) { fail Reason.retired(id, why) }
  if not entry.quilt.has_maker_for(skill) { fail Reason.no_maker(id, skill) }
  if earlier is some(class) { fail Reason.already_in(id, class) }
  open = entry.open_classes(skill)
  if open.has(asked) { return asked }
  match open {
    [] => fail Reason.no_open_class(id, skill)
    [only] => only
    else => fail Reason.has_to_choose(id, open.map(class => copy class.name))
  }
}
