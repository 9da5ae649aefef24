// The terms in which the claims about a lineup are stated. None of this is in the built program.
part of placements

import ./ledger { Ledger }
import ./lookup { is_known_as }

// It's the quilt and the class that the row named, and the quilt stays in that class's skill.
internal spec fn Placement.answers(self, request: Request, ledger: Ledger) -> Bool {
  ledger.quilts.get(key_of(@id)) is some(quilt)
    and quilt.id == @id
    and (key_of(@id) == key_of(request.quilt) or is_known_as(quilt, key_of(request.quilt)))
    and ledger.rules.classes.has(@asked)
    and key_of(@asked.name) == key_of(request.class)
    and @class.skill == @asked.skill
}

// Returns what the row asks for, if it gives a quilt's id and the exact name of a class that's open
// to it.
internal spec fn Request.as_asked(self, ledger: Ledger) -> Placement? {
  if is_blank(@quilt) or is_blank(@class) { return none }
  entry = Entry(ledger, @quilt) catch _ { return none }
  class = try ledger.rules.classes.first_where(class => class.name == @class)
  if not entry.open_classes(class.skill).has(class) { return none }
  Placement { id: entry.quilt.id, asked: class, class }
}

// The row was placed in this class.
internal spec fn Decision.is_in(self, class: Class) -> Bool {
  @outcome is :placed(placement) and placement.class == class
}

// If the row was placed, its class is one that's open to its quilt.
internal spec fn Decision.is_allowed(self, ledger: Ledger) -> Bool {
  if @outcome is :placed(placement) {
    if Entry(ledger, placement.id) returns entry {
      entry.open_classes(placement.class.skill).has(placement.class)
    }
  }
}

internal spec fn class_size(class: Class, decisions: [Decision]) -> Int {
  decisions.count(decision => decision.is_in(class))
}

pub spec fn Decision.places(self, id: Str, class: Class) -> Bool {
  @outcome is :placed(placement) and placement.id == id and placement.class == class
}

pub spec fn Decision.folds(self, id: Str, thin: Class) -> Bool {
  @outcome is :placed(placement) and placement.id == id and placement.folded_from == thin
}

pub spec fn has_entered(decisions: [Decision], id: Str, skill: Skill) -> Bool {
  any decision in decisions {
    decision.outcome is :placed(placement) and placement.id == id and placement.class.skill == skill
  }
}

pub spec fn none_enters_twice(decisions: [Decision]) -> Bool {
  every at, later in decisions {
    every earlier in decisions[..at] {
      if earlier.outcome is :placed(a) and later.outcome is :placed(b) {
        a.id != b.id or a.class.skill != b.class.skill
      }
    }
  }
}
