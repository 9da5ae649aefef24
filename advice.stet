// Explains one entry to a judge: its open classes, and what one more ribbon would change.
pub module

import ./entries { Entry }
import ./forecasts { Forecast, forecast }
import ./lookup { lookalikes }
import ./printing { printed_lines }
import ./reports { title, warning }
import ./rules { Level, Ribbon, Skill }

pub fn explain(entry: Entry) -> Text {
  quilt = entry.quilt
  wins = quilt.wins(entry.ledger.rules).with_noun("win")
  var lines: List<Text> = [
    title(quilt),
    "Finished in {quilt.finished}, with {wins} so far: {entry.eligibility()}.",
  ]

  for other in lookalikes(entry.ledger, quilt) {
    lines.push(warning("it", other, entry.ledger.rules))
  }

  if entry.eligibility() is :retired(_) {
    lines.push("No class is open to it.")
  } else {
    for skill in Skill.all { lines.append([""] + skill_lines(entry, skill)) }
  }

  printed_lines(lines)
}

fn skill_lines(entry: Entry, skill: Skill) -> List<Text> {
  standing = enters_as(entry, skill) else return ["Nobody is listed for its {skill.name}."]
  heading = "In {skill.name} {standing}."
  classes = entry.open_classes(skill)
  if classes.is_empty() { return [heading, "  No class is open to that division."] }

  [heading] + classes.map(class => "  Open: {class.name}") + ribbon_lines(entry, skill)
}

// Says which division the quilt is in and why, or returns none if nobody did that work.
internal fn enters_as(entry: Entry, skill: Skill) -> Text? {
  level = try entry.level(skill)
  leaders = entry.most_advanced(skill).map(maker => maker.name).join(" and ")
  "it enters as {division(entry, level)}, the division of {leaders}"
}

// All wins in a skill have the same effect, apart from whether the class is thin.
fn ribbon_lines(entry: Entry, skill: Skill) -> List<Text> {
  enough = entry.ledger.rules.min_entrants
  contested = Ribbon { skill, place: 1, entrants: enough }
  if enough == 1 { return ["  One more win:"] + change_lines(entry, contested) }

  ["  One more win, in a class of {enough} or more:"]
    + change_lines(entry, contested)
    + ["  One more win, in a smaller class:"]
    + change_lines(entry, Ribbon { ..contested, entrants: enough - 1 })
}

fn change_lines(entry: Entry, ribbon: Ribbon) -> List<Text> {
  outcome = forecast(entry, ribbon) catch _ { panic("a skill with an open class has a maker") }
  change_sentences(entry, outcome).map(change => "    {change}")
}

internal fn change_sentences(entry: Entry, outcome: Forecast) -> List<Text> {
  var changes = outcome.promotions.map((_, promotion) => {
    (from, to) = (division(entry, promotion.from), division(entry, promotion.to))
    "{promotion.name} moves up from {from} to {to}."
  })

  if changes.is_empty() { changes.push("Nobody moves up.") }
  verb = if outcome.eligibility == entry.eligibility() { "still has" } else { "has" }
  changes.push(match outcome.eligibility {
    :eligible(wins_left, _) => "The quilt {verb} {wins_left.with_noun("win")} left."
    :retired(_) => "The quilt retires."
  })

  changes
}

fn division(entry: Entry, level: Level) -> Text { entry.ledger.rules.divisions[level].name }
