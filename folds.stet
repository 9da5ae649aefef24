// Judges a thin class along with another, where the rules say to, so that there's a contest.
import ./placements { Decision, Placement }
import ./rules { Class, Rules }

// Returns the same decisions, with the quilts of each thin class in the one that it folds into. No
// class both folds and is folded into, so one pass is enough.
pub fn with_folds(rules: Rules, decisions: [Decision]) -> List<Decision> {
  folding = rules.classes.filter(
    class => class.fold_into is not none and size_of(class, decisions) < rules.min_entrants
  )

  decisions.map(decision => {
    if decision.outcome is :placed(placement) and folding.has(placement.class) {
      Decision { line: decision.line, outcome: :placed(folded(rules, placement)) }
    } else {
      copy decision
    }
  })
}

fn size_of(class: Class, decisions: [Decision]) -> Int {
  decisions.count(decision => decision.outcome is :placed(placement) and placement.class == class)
}

fn folded(rules: Rules, placement: Placement) -> Placement {
  name = placement.class.fold_into else panic("its class is one that folds")
  into = rules.class_called(name) else panic("a ledger's rules have each class that's folded into")
  Placement { ..placement, class: into, folded_from: placement.class }
}
