// A whole fair's entries, class by class.
pub module

import ./catalog { Catalog }
import ./entries { Entry }
import ./forecasts { Forecast, forecast }
import ./ledger { Ledger }
import ./placements { Decision, Request, decide }
import ./quilts { Quilt }
import ./rules { Class, Ribbon, Rules, Skill }

pub data Entrant {
  id: Text,
  lookalikes: List<Text>,  // the ids of the other quilts that it may be
  new_makers: List<Text>,  // names that may be misspelled, since no other quilt lists them
  if_it_wins: Forecast,    // for that win alone, at its class's final size
}

// The entrants are in the rows' order.
pub data Roster { class: Class, entrants: List<Entrant> }

// Has a decision for each row, in their order, and a roster for each class, in the rules' order.
pub data Lineup { decisions: List<Decision>, rosters: List<Roster> }

pub fn Roster.is_thin(self, rules: Rules) -> Bool { 0 < @entrants.size < rules.min_entrants }

pub fn line_up(ledger: Ledger, requests: [Request]) -> Lineup {
  catalog = Catalog(ledger)
  decisions = decide(catalog, requests)
  lookalikes = catalog.lookalikes(decisions.filter_map(decision => decision.placement()?.id))
  rosters = ledger.rules.classes.map(
    class => roster(catalog, lookalikes, class, placed_in(class, decisions))
  )
  Lineup { decisions, rosters }
}

// Returns the ids of the quilts that were placed in this class.
fn placed_in(class: Class, decisions: [Decision]) -> List<Text> {
  decisions.filter_map(decision => {
    placement = try decision.placement()
    if placement.class == class { copy placement.id } else { none }
  })
}

fn roster(
  catalog: Catalog,
  lookalikes: Map<Text, List<Text>>,
  class: Class,
  ids: [Text],
) -> Roster {
  entrants = ids.map(id => {
    entrant(catalog, id, lookalikes[id], Ribbon {
      skill: class.skill,
      place: 1,
      entrants: ids.size,
    })
  }) catch _ {
    panic("a quilt that was placed is on record, and somebody did the judged work")
  }

  Roster { class, entrants }
}

fn entrant(catalog: Catalog, id: Str, take lookalikes: List<Text>, win: Ribbon) -> Entrant {
  entry = Entry(catalog.ledger, id)
  Entrant {
    id,
    lookalikes,
    new_makers: new_makers(catalog, entry.quilt, win.skill),
    if_it_wins: forecast(entry, win),
  }
}

// Only a quilt with no ribbon is checked, and only for the work that's judged.
fn new_makers(catalog: Catalog, quilt: Quilt, skill: Skill) -> List<Text> {
  if not quilt.ribbons.is_empty() { return [] }
  quilt.makers.filter_map((role, maker) => {
    if role.skill == skill and catalog.is_on_one_quilt(role.quilter) {
      copy maker.name
    } else {
      none
    }
  })
}
