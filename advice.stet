// Explains one entry to a judge: its open classes, and what one more ribbon would change.
pub module

import ./entries { Entry }
import ./forecasts { forecast }
import ./lookup { lookalikes }
import ./phrases { change_sentences, enters_as, title, warning }
import ./printing { printed_lines }
import ./rules { Ribbon, Skill }

pub fn explain(entry: Entry) -> Text {
  quilt = entry.quilt
  wins = quilt.wins(entry.ledger.rules).with_noun("win")
  var lines: List<Text> = [
    title(quilt),
    "Finished in {quilt.finished}, with {wins} so far: {entry.eligibility()}.",
  ]

  for other in lookalikes(entry.ledger, quilt) {
    lines.push(warning("it", other, entry.ledger.rules))
  }

  if entry.eligibility() is :retired(_) {
    lines.push("No class is open to it.")
  } else {
    for skill in Skill.all { lines.append([""] + skill_lines(entry, skill)) }
  }

  printed_lines(lines)
}

fn skill_lines(entry: Entry, skill: Skill) -> List<Text> {
  standing = enters_as(entry, skill) else return ["Nobody is listed for its {skill.name}."]
  heading = "In {skill.name} {standing}."
  classes = entry.open_classes(skill)
  if classes.is_empty() { return [heading, "  No class is open to that division."] }

  [heading] + classes.map(class => "  Open: {class.name}") + ribbon_lines(entry, skill)
}

// All wins in a skill have the same effect, apart from whether the class is thin.
fn ribbon_lines(entry: Entry, skill: Skill) -> List<Text> {
  enough = entry.ledger.rules.min_entrants
  contested = Ribbon { skill, place: 1, entrants: enough }
  if enough == 1 { return ["  One more win:"] + change_lines(entry, contested) }

  ["  One more win, in a class of {enough} or more:"]
    + change_lines(entry, contested)
    + ["  One more win, in a smaller class:"]
    + change_lines(entry, Ribbon { ..contested, entrants: enough - 1 })
}

fn change_lines(entry: Entry, ribbon: Ribbon) -> List<Text> {
  outcome = forecast(entry, ribbon) catch _ { panic("a skill with an open class has a maker") }
  change_sentences(entry, outcome).map(change => "    {change}")
}
