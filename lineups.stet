// A whole fair's entries, class by class.
pub module

import ./catalog { Catalog }
import ./entries { Entry }
import ./forecasts { Forecast, forecast }
import ./ledger { Ledger }
import ./placements { Decision, Request, decide }
import ./rules { Class, Ribbon, Rules }

// `if_it_wins` is for that win alone, in its class at the class's final size.
pub data Entrant { id: Text, if_it_wins: Forecast }

// The entrants are in the rows' order.
pub data Roster { class: Class, entrants: List<Entrant> }

// Has a decision for each row, in their order, and a roster for each class, in the rules' order.
pub data Lineup { decisions: List<Decision>, rosters: List<Roster> }

pub fn Roster.is_thin(self, rules: Rules) -> Bool { 0 < @entrants.size < rules.min_entrants }

pub fn line_up(ledger: Ledger, requests: [Request]) -> Lineup {
  catalog = Catalog(ledger)
  decisions = decide(catalog, requests)
  rosters = ledger.rules.classes.map(class => roster(catalog, class, placed_in(class, decisions)))
  Lineup { decisions, rosters }
}

// Returns the ids of the quilts that were placed in this class.
fn placed_in(class: Class, decisions: [Decision]) -> List<Text> {
  decisions.filter_map(decision => match decision.outcome {
    :placed(placement) if placement.class == class => copy placement.id
    else => none
  })
}

fn roster(catalog: Catalog, class: Class, ids: [Text]) -> Roster {
  entrants = ids.map(id => {
    entrant(catalog, id, Ribbon { skill: class.skill, place: 1, entrants: ids.size })
  }) catch _ {
    panic("a quilt that was placed is on record, and somebody did the judged work")
  }

  Roster { class, entrants }
}

fn entrant(catalog: Catalog, id: Str, win: Ribbon) -> Entrant {
  Entrant { id, if_it_wins: forecast(Entry(catalog.ledger, id), win) }
}
