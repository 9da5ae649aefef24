#!/bin/sh
# Adds the library to someone else's project, as README.md says to, and calls it from there.
set -eu

library=$PWD
folder=$(mktemp -d)
trap 'rm -rf "$folder"' EXIT
cd "$folder"

stet new . tool empty
stet add "$library" fair/quilters
cp "$library"/example/* src/
cat > src/main.stet <<'END'
import fair/quilters
import fair/quilters/entries { Entry }
import fair/quilters/forecasts { forecast }
import fair/quilters/lineups { line_up }
import fair/quilters/rules { Ribbon }

const rules_json: Str = embed "rules.json"
const quilts_csv: Str = embed "quilts.csv"
const ribbons_csv: Str = embed "ribbons.csv"
const entries_csv: Str = embed "entries.csv"

fn main() {
  ledger = quilters.load(rules_json, quilts_csv, ribbons_csv)
  outcome = forecast(Entry(ledger, "Q4"), Ribbon { skill: :piecing, place: 1, entrants: 12 })
  Console.print(outcome.promotions.map((_, promotion) => copy promotion.name).join("; "))

  lineup = line_up(ledger, quilters.load_entries(entries_csv))
  for decision in lineup.decisions {
    match decision.outcome {
      :placed(placement) => Console.print("{placement.id} in {placement.class.name}")
      :turned_away(:retired(id, why)) => Console.print("{id} {why.name}")
      :turned_away(reason) => Console.print("{reason}")
    }
  }

  Console.print("{lineup.rosters[0].entrants[0].if_it_wins.eligibility}")

  folding_json = rules_json
    .replace(`["Advanced", "Professional"]`, `["Intermediate", "Advanced", "Professional"]`)
    .replace(`["Intermediate"]`, `["Intermediate"], "fold_into": "103 Master piecing"`)
  requests = quilters.load_entries("quilt,class\nQ3,101 Beginner piecing\nQ4,102 Intermediate piecing")
  for decision in line_up(quilters.load(folding_json, quilts_csv, ribbons_csv), requests).decisions {
    if decision.outcome is :placed(placement) and placement.folded_from is some(thin) {
      Console.print("{placement.id} from {thin.name} into {placement.class.name}")
    }
  }
}
END

stet build src/main.stet --dev -o user
./user > out
diff - out <<'END'
Ann Lee; Bea Cho
Q3 in 101 Beginner piecing
Q4 in 102 Intermediate piecing
Q1 won_too_much
Q4 in 201 Beginner stitching
1 win left, through 2030
Q4 from 102 Intermediate piecing into 103 Master piecing
END
