// The wording that several reports share, so that they say the same thing in the same way.
import ./entries { Entry }
import ./forecasts { Forecast }
import ./quilts { Quilt }
import ./rules { Level, Rules, Skill }

pub fn title(quilt: Quilt) -> Text {
  if quilt.former_names.is_empty() { return quilt.name }
  "{quilt.name} (formerly {quilt.former_names.join("; ")})"
}

// Warns that a quilt may be `other`. `subject` is the quilt's id, or just "it".
pub fn warning(subject: Str, other: Quilt, rules: Rules) -> Text {
  "Check that {subject} isn't {other.id}, {title(other)}: {other.eligibility(rules)}."
}

// Says which division the quilt is in and why, or returns none if nobody did that work.
pub fn enters_as(entry: Entry, skill: Skill) -> Text? {
  level = try entry.level(skill)
  leaders = entry.most_advanced(skill).map(maker => maker.name).join(" and ")
  "it enters as {division(entry, level)}, the division of {leaders}"
}

// Says who would move up, and what would become of the quilt.
pub fn change_sentences(entry: Entry, outcome: Forecast) -> List<Text> {
  var changes = outcome.promotions.map((_, promotion) => {
    (from, to) = (division(entry, promotion.from), division(entry, promotion.to))
    "{promotion.name} moves up from {from} to {to}."
  })

  if changes.is_empty() { changes.push("Nobody moves up.") }
  verb = if outcome.eligibility == entry.eligibility() { "still has" } else { "has" }
  changes.push(match outcome.eligibility {
    :eligible(wins_left, _) => "The quilt {verb} {wins_left.with_noun("win")} left."
    :retired(_) => "The quilt retires."
  })

  changes
}

fn division(entry: Entry, level: Level) -> Text { entry.ledger.rules.divisions[level].name }
