// Explains a lineup to a judge: each class's entrants, and the rows that didn't go as they asked.
pub module

import ./entries { Entry }
import ./ledger { Ledger, Refusal }
import ./lineups { Entrant, Lineup, Roster }
import ./phrases { change_sentences, enters_as, title, warning }
import ./placements { Decision, Placement }
import ./printing { printed_lines }
import ./rules { Rules }

// The lineup has to have been made from this ledger, as it is now.
pub fn describe(ledger: Ledger, lineup: Lineup) -> Text fails Refusal {
  var lines = List<Text>()
  for roster in lineup.rosters {
    lines.push(heading(roster, ledger.rules))
    for entrant in roster.entrants { lines.append(entrant_lines(ledger, entrant)) }
  }

  lines.push("")
  for decision in lineup.decisions {
    if remark(ledger, decision) is some(text) { lines.push("Line {decision.line}: {text}.") }
  }

  lines.append(lineup.decisions.filter_map(decision => fold_line(try decision.placement())))
  lines.push(totals(lineup.decisions))
  printed_lines(lines)
}

fn heading(roster: Roster, rules: Rules) -> Text {
  size = roster.entrants.size

  // `with_noun` would put a comma in 1200, and the lineup's numbers are plain digits.
  noun = if size == 1 { "entrant" } else { "entrants" }
  "{roster.class.name}: {size} {noun}{if roster.is_thin(rules) { ", thin" } else { "" }}"
}

fn entrant_lines(ledger: Ledger, entrant: Entrant) -> List<Text> {
  entry = Entry(ledger, entrant.id)
  notes = entrant.lookalikes.map(other => warning("it", ledger.quilt(other), ledger.rules))
    + entrant.new_makers.map(name => "Check that {name} is new: no other quilt lists that name.")
    + ["If it wins: {change_sentences(entry, entrant.if_it_wins).join(" ")}"]
  ["  {entrant.id}, {title(entry.quilt)}"] + notes.map(note => "    {note}")
}

// Returns none for a row that got the class that it asked for, even if that was then folded.
fn remark(ledger: Ledger, decision: Decision) -> Text? {
  match decision.outcome {
    :turned_away(reason) => "turned away: {reason}"
    :placed(placement) => {
      if not placement.is_moved() { return none }
      (id, asked, class) = (placement.id, placement.asked, placement.before_folding())
      why = enters_as(Entry(ledger, id), class.skill) else fail Refusal.no_maker_for(class.skill)
      "moved {id} from {asked.name} to {class.name}: {why}"
    }
  }
}

fn fold_line(placement: Placement) -> Text? {
  thin = try placement.folded_from
  "Folded {placement.id} from {thin.name} into {placement.class.name}."
}

fn totals(decisions: [Decision]) -> Text {
  placed = decisions.count(decision => decision.outcome is :placed(_))
  moved = decisions.count(decision => decision.outcome is :placed(found) and found.is_moved())
  "{placed} placed, {moved} of them moved, {decisions.size - placed} turned away."
}
