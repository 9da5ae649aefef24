// Checks the rules that must always hold of a lineup, on generated histories and lists of entries.
import json
import ./contests { Award }
import ./histories { Form, History, Policy, fair_year }
import ./names { key_of }
import ./quilters
import ./quilts { Role }
import ./rules { Skill }
import ./samples { award, blue, made_by, outcomes_of, piecer, sample_ledger, stitcher }

fn lined_up(drawn: History, forms: [Form]) -> (Ledger, List<Request>, Lineup) {
  history = drawn.possible()
  (ledger, requests) = (history.ledger(), history.requests(forms))
  lineup = line_up(ledger, requests)
  (ledger, requests, lineup)
}

test "each row is decided, and each placed quilt is counted once, in a class that's open to it" (
  drawn: History,
  forms: [Form],
) {
  (ledger, requests, lineup) = lined_up(drawn, forms)
  expect lineup.decisions.map(decision => decision.line) == requests.map(request => request.line)
  expect lineup.rosters.map(roster => copy roster.class) == ledger.rules.classes

  var counted = Map<(Text, Skill), Class>()
  for roster in lineup.rosters {
    for entrant in roster.entrants {
      expect Entry(ledger, entrant.id).open_classes(roster.class.skill).has(roster.class)
      expect counted.put((entrant.id, roster.class.skill), roster.class) is none
    }
  }

  for decision in lineup.decisions {
    :placed(placement) = decision.outcome else continue
    expect counted.swap_remove((placement.id, placement.asked.skill)) == placement.class
  }

  expect counted.is_empty()
}

test "recording any entrant's win, at its class's size, changes just what the lineup said" (
  drawn: History,
  forms: [Form],
) {
  (ledger, _, lineup) = lined_up(drawn, forms)
  for roster in lineup.rosters {
    for entrant in roster.entrants {
      ribbon = Ribbon { skill: roster.class.skill, place: 1, entrants: roster.entrants.size }
      var after = copy ledger
      after.add_award(Award {
        quilt: entrant.id,
        year: fair_year,
        fair: "State",
        class: roster.class.name,
        ribbon,
      })

      expect Entry(after, entrant.id).eligibility() == entrant.if_it_wins.eligibility
      for skill in Skill.all {
        for person in 0..3 {
          role = Role { quilter: key_of("P{person}"), skill }
          (from, to) = (ledger.level(role), after.level(role))
          expect entrant.if_it_wins.promotions.get(role).map(move => (move.from, move.to))
            == if from == to { none } else { (from, to) }
        }
      }
    }
  }
}

test "the rows are decided as they are with no fold_into, and then nothing is folded" (
  drawn: History,
  forms: [Form],
) {
  (_, requests, lineup) = lined_up(drawn, forms)

  // With no folds, a row has to ask for a class that only a fold singles out.
  var chosen = copy requests
  for at, decision in lineup.decisions {
    placement = decision.placement() else continue
    class = placement.before_folding()
    if placement.is_moved() and class.fold_into is not none { chosen[at].class = class.name }
  }

  (ledger, _, _) = lined_up(History { ..drawn, policy: Policy { ..drawn.policy, folds: [] } }, [])
  plain = line_up(ledger, chosen)
  expect outcomes_of(lineup.decisions) == outcomes_of(plain.decisions)
  expect plain.decisions.all(decision => decision.placement()?.folded_from is none)
}

// Here each division has just one class in a skill, so no row has to choose.
test "giving a class a new one to fold into changes no row's decision" (
  drawn: History,
  forms: [Form],
  folding: u8,
) {
  history = drawn.possible()
  simple = History { ..history, policy: Policy { ..history.policy, mixed_classes: [], folds: [] } }
  (ledger, requests, plain) = lined_up(simple, forms)

  var rules = copy ledger.rules
  thin = Int(folding) % rules.classes.size
  rules.classes.push(Class { ..rules.classes[thin], name: "Open" })
  rules.classes[thin].fold_into = "Open"
  with_fold = quilters.load(json.encode(rules), simple.quilts_csv(), simple.ribbons_csv())
  expect outcomes_of(line_up(with_fold, requests).decisions) == outcomes_of(plain.decisions)
}

test "the last row can make the first one's win count, and each forecast is for that win alone" {
  var ledger = sample_ledger()
  for id in ["Q4", "Q5"] { ledger.add_quilt(made_by([piecer("Bea")], id)) }
  requests = ["Q2", "Q4", "Q5"].map(quilt => Request { line: 2, quilt, class: "Senior piecing" })
  size = each(0..=3)
  roster = line_up(ledger, requests[..size]).rosters[0]
  expect roster.entrants.size == size and roster.is_thin(ledger.rules) == (size is 1 | 2)
  for entrant in roster.entrants {
    expect entrant.if_it_wins.promotions.map((_, move) => "{move.name} to {move.to}").join("")
      == if size == 3 { "Bea to 1" } else { "" }
  }
}

test "the new makers are those of the judged work whom no other quilt lists, until it has a ribbon" {
  var ledger = sample_ledger()
  ledger.add_quilt(made_by([stitcher("CY")], id: "Q4"))
  makers = ["Zoe", "Cy", "Bea", "Dot", "zoe"].map(name => piecer(name))
  ledger.add_quilt(made_by([stitcher("Eve"), stitcher("DOT")] + makers, id: "Q5"))
  requests =
    ["Beginner piecing", "Beginner stitching"].map(class => Request { line: 2, quilt: "Q5", class })
  expect new_makers_in(line_up(ledger, requests)) == ["Zoe", "Dot", "Eve", "DOT"]

  ledger.add_award(award("Q5", Ribbon { ..blue(:stitching), place: 5 }, "Quilting"))
  expect new_makers_in(line_up(ledger, requests)).is_empty()
}

fn new_makers_in(lineup: Lineup) -> List<Text> {
  lineup.rosters.flat_map(roster => roster.entrants.flat_map(entrant => copy entrant.new_makers))
}
