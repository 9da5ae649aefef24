#!/bin/sh
# Adds the library to someone else's project, as README.md says to, and calls it from there.
set -eu

library=$PWD
folder=$(mktemp -d)
trap 'rm -rf "$folder"' EXIT
cd "$folder"

stet new . tool empty
stet add "$library" fair/quilters
cp "$library"/example/* src/
cat > src/main.stet <<'END'
import fair/quilters
import fair/quilters/entries { Entry }
import fair/quilters/forecasts { forecast }
import fair/quilters/rules { Ribbon }

const rules_json: Str = embed "rules.json"
const quilts_csv: Str = embed "quilts.csv"
const ribbons_csv: Str = embed "ribbons.csv"

fn main() {
  ledger = quilters.load(rules_json, quilts_csv, ribbons_csv)
  outcome = forecast(Entry(ledger, "Q4"), Ribbon { skill: :piecing, place: 1, entrants: 12 })
  Console.print(outcome.promotions.map((_, promotion) => copy promotion.name).join("; "))
}
END

stet build src/main.stet --dev -o user
moved_up=$(./user)
[ "$moved_up" = "Ann Lee; Bea Cho" ] || { echo "expected Ann and Bea, but got: $moved_up"; exit 1; }
