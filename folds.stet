// Judges a thin class along with another, where the rules say to, so that there's a contest.
import ./ledger { Ledger }
import ./placements { Decision, Placement, class_size, has_entered, none_enters_twice, placed_in }
import ./rules { Rules, Skill }

// Returns the same decisions, with the quilts of each thin class in the one that it folds into. No
// class both folds and is folded into, so one pass is enough.
pub fn with_folds(rules: Rules, decisions: [Decision]) -> List<Decision> {
  proved require rules.is_valid()
  proved require every decision in decisions {
    if decision.outcome is :placed(placement) { rules.classes.has(placement.class) }
  }

  claim result.size == decisions.size
  claim every at, decision in result { is_after_folding(decision, decisions[at], rules, decisions) }

  // No quilt is lost, changes its skill, or goes where some of its old class's divisions may not.
  claim every at, decision in result { keeps_entrant(decision, decisions[at], rules) }
  claim if none_enters_twice(decisions) { none_enters_twice(result) }
  claim every at in 0..decisions.size {
    every key: (Text, Skill) {
      if has_entered(decisions[..at], key.0, key.1) { has_entered(result[..at], key.0, key.1) }
    }
  }

  claim every class in rules.classes {
    size = class_size(class, result)
    class.fold_into is none or size == 0 or size >= rules.min_entrants
  }

  folding = rules.classes.filter(
    class => class.fold_into is not none and placed_in(class, decisions).size < rules.min_entrants
  )

  decisions.map(decision => {
    if decision.outcome is :placed(placement) and folding.has(placement.class) {
      Decision { line: decision.line, outcome: :placed(folded(rules, placement)) }
    } else {
      copy decision
    }
  })
}

fn folded(rules: Rules, placement: Placement) -> Placement {
  name = placement.class.fold_into else panic("its class is one that folds")
  into = rules.class_called(name) else panic("a ledger's rules have each class that's folded into")
  Placement { ..placement, class: into, folded_from: placement.class }
}

// `after` is `before`, unless that placed a quilt in a thin class with a fold_into. Then the quilt
// is in the class of that name, and the decision says where it came from.
pub spec fn is_after_folding(
  after: Decision,
  before: Decision,
  rules: Rules,
  all: [Decision],
) -> Bool {
  if before.outcome is :placed(was)
      and was.class.fold_into is some(name)
      and class_size(was.class, all) < rules.min_entrants {
    after.line == before.line
      and after.outcome is :placed(now)
      and now.id == was.id
      and now.asked == was.asked
      and now.folded_from == was.class
      and rules.class_called(name) == now.class
  } else {
    after == before
  }
}

pub spec fn keeps_entrant(after: Decision, before: Decision, rules: Rules) -> Bool {
  :placed(was) = before.outcome else return after == before
  after.outcome is :placed(now)
    and now.id == was.id
    and now.class.skill == was.class.skill
    and rules.classes.has(now.class)
    and every division in was.class.divisions { now.class.divisions.has(division) }
}

// A class that's open to a quilt is folded only into another that is.
pub proof fn stays_open(ledger: Ledger, after: Decision, before: Decision) {
  require keeps_entrant(after, before, ledger.rules)
  require before.is_allowed(ledger)

  claim after.is_allowed(ledger)
}
