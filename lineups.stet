// A whole fair's entries, class by class.
pub module

import ./catalog { Catalog, QuiltCounts }
import ./entries { Entry }
import ./folds { is_after_folding, stays_open, with_folds }
import ./forecasts { Forecast, forecast }
import ./ledger { Ledger }
import ./placements {
  Decision, Request, class_size, decide, has_entered, none_enters_twice, placed_in,
}
import ./quilts { Quilt }
import ./rules { Class, Ribbon, Rules, Skill }

pub data Entrant {
  id: Text,
  lookalikes: List<Text>,  // the ids of the other quilts that it may be
  new_makers: List<Text>,  // names that may be misspelled, since no other quilt lists them
  if_it_wins: Forecast,    // for that win alone, at its class's final size
}

// The entrants are in the rows' order.
pub data Roster { class: Class, entrants: List<Entrant> }

// Has a decision for each row, in their order, and a roster for each class, in the rules' order.
// Both are as they stand after folding.
pub data Lineup { decisions: List<Decision>, rosters: List<Roster> }

pub fn Roster.is_thin(self, rules: Rules) -> Bool { 0 < @entrants.size < rules.min_entrants }

pub fn line_up(ledger: Ledger, requests: [Request]) -> Lineup {
  // Each row gets one decision, about the quilt and the class that it named.
  claim result.decisions.size == requests.size
  claim every at, decision in result.decisions {
    decision.line == requests[at].line
      and if decision.outcome is :placed(placement) { placement.answers(requests[at], ledger) }
  }

  // A quilt is placed only in a class that's open to it, and at most once in each skill.
  claim every decision in result.decisions { decision.is_allowed(ledger) }
  claim none_enters_twice(result.decisions)

  // A row that's in order gets the class that it asked for, or is folded from it, unless an earlier
  // one took its turn.
  claim every at, decision in result.decisions {
    if requests[at].as_asked(ledger) is some(due) {
      decision.places(due.id, due.class)
        or decision.folds(due.id, due.class)
        or has_entered(result.decisions[..at], due.id, due.class.skill)
    }
  }

  // The rows are decided first. Folding then changes only the class of a thin class's entrants.
  spec unfolded = decide(Catalog(ledger), requests)
  claim every at, decision in result.decisions {
    is_after_folding(decision, unfolded[at], ledger.rules, unfolded)
  }

  claim if every class in ledger.rules.classes { class.fold_into is none } {
    result.decisions == unfolded
  }

  // Nobody is left without a contest in a class that could have been folded.
  claim every roster in result.rosters {
    if roster.class.fold_into is not none {
      roster.entrants.is_empty() or roster.entrants.size >= ledger.rules.min_entrants
    }
  }

  // Each class lists the quilts that were placed in it, once each, and no others.
  claim result.rosters.size == ledger.rules.classes.size
  claim every at, roster in result.rosters {
    roster.class == ledger.rules.classes[at]
      and roster.entrants.size == class_size(roster.class, result.decisions)
  }

  claim every roster in result.rosters {
    every entrant in roster.entrants {
      any decision in result.decisions { decision.places(entrant.id, roster.class) }
    }
  }

  claim every roster in result.rosters {
    every at, entrant in roster.entrants {
      every earlier in roster.entrants[..at] { earlier.id != entrant.id }
    }
  }

  // Each forecast is for a win in a class of just that size.
  claim every roster in result.rosters {
    every entrant in roster.entrants {
      win = Ribbon { skill: roster.class.skill, place: 1, entrants: roster.entrants.size }
      identical(entrant.if_it_wins, forecast(Entry(ledger, entrant.id), win))
    }
  }

  catalog = Catalog(ledger)
  before_folding = decide(catalog, requests)
  decisions = with_folds(ledger.rules, before_folding)
  prove every at, decision in decisions { decision.is_allowed(ledger) } by {
    stays_open(ledger, decision, before_folding[at])
  }

  prove every at, decision in decisions {
    if decision.outcome is :placed(placement) { placement.answers(requests[at], catalog.ledger) }
  }

  lookalikes = catalog.lookalikes(decisions.filter_map(decision => decision.placement()?.id))
  counts = catalog.quilt_counts()
  rosters = ledger.rules.classes.map(
    class => roster(ledger, lookalikes, counts, class, placed_in(class, decisions))
  )
  Lineup { decisions, rosters }
}

fn roster(
  ledger: Ledger,
  lookalikes: Map<Text, List<Text>>,
  counts: QuiltCounts,
  class: Class,
  ids: [Str],
) -> Roster {
  claim result.class == class and result.entrants.size == ids.size
  claim every at, entrant in result.entrants {
    win = Ribbon { skill: class.skill, place: 1, entrants: ids.size }
    entrant.id == ids[at]
      and identical(entrant.if_it_wins, forecast(Entry(ledger, entrant.id), win))
  }

  entrants = ids.map(id => {
    win = Ribbon { skill: class.skill, place: 1, entrants: ids.size }
    entrant(ledger, id, lookalikes[id], counts, win)
  }) catch _ {
    panic("a quilt that was placed is on record, and somebody did the judged work")
  }

  Roster { class, entrants }
}

fn entrant(
  ledger: Ledger,
  id: Str,
  take lookalikes: List<Text>,
  counts: QuiltCounts,
  win: Ribbon,
) -> Entrant {
  entry = Entry(ledger, id)
  Entrant {
    id,
    lookalikes,
    new_makers: new_makers(counts, entry.quilt, win.skill),
    if_it_wins: forecast(entry, win),
  }
}

// Only a quilt with no ribbon is checked, and only for the work that's judged.
fn new_makers(counts: QuiltCounts, quilt: Quilt, skill: Skill) -> List<Text> {
  if not quilt.ribbons.is_empty() { return [] }
  quilt.makers.filter_map((role, maker) => {
    if role.skill == skill and counts.get(role.quilter) == 1 { copy maker.name } else { none }
  })
}
