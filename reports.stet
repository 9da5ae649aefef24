// The tables of every quilter and every quilt.
pub module

import ./ledger { Ledger }
import ./lookup { are_namesakes, first_namesakes }
import ./names { NameKey, wording_of }
import ./phrases { warning }
import ./printing { printed_lines, printed_table }
import ./quilts { Quilt, Role }
import ./rules { Skill }

// Has a row for each quilter in each skill, in order of name.
pub fn standings(ledger: Ledger) -> Text {
  var rows: List<List<Text>> = [
    ["Quilter", "Skill", "Division", "Wins", "Thin wins", "Moves up in"],
  ]
  for (quilter, name) in names_in_order(ledger) {
    for skill in Skill.all {
      rows.push(standing_row(ledger, name, Role { quilter, skill }))
    }
  }

  printed_table(rows, [:left, :left, :left, :right, :right])
}

// Each name is spelled as it first appears.
fn names_in_order(ledger: Ledger) -> List<(NameKey, Text)> {
  var spellings = Map<NameKey, Text>()
  for _, quilt in ledger.quilts {
    for role, maker in quilt.makers { _ = spellings.get_or_insert(role.quilter, maker.name) }
  }

  spellings.map((key, name) => (key, name)).sorted_by(((_, name)) => wording_of(name))
}

fn standing_row(ledger: Ledger, name: Str, role: Role) -> List<Text> {
  credit = ledger.credit(role)
  division = ledger.rules.divisions[ledger.level(role)].name
  [
    name,
    role.skill.name,
    if credit.is_paid { "{division} (paid work)" } else { division },
    "{credit.wins}",
    "{credit.thin_wins}",
    ledger.rules.wins_to_move_up(credit).map(wins => wins.with_noun("win")) else "-",
  ]
}

// Has a row for each quilt, in the order that they were added, and then any warnings.
pub fn eligibilities(ledger: Ledger) -> Text {
  var rows: List<List<Text>> = [["Id", "Quilt", "Finished", "Wins", "Eligibility"]]
  for _, quilt in ledger.quilts {
    wins = quilt.wins(ledger.rules)
    eligibility = quilt.eligibility(ledger.rules)
    rows.push([quilt.id, title(quilt), "{quilt.finished}", "{wins}", "{eligibility}"])
  }

  var text = printed_table(rows, [:left, :left, :right, :right])
  lines = warnings(ledger)
  if not lines.is_empty() { text.add("\n") }
  text + printed_lines(lines)
}

// A quilt with wins left may be another that has come back under a new id.
fn warnings(ledger: Ledger) -> List<Text> {
  // No quilt has wins left without a warning, if it shares a name and a maker with another.
  spec quilts = ledger.quilts
  claim every a in 0..quilts.size {
    every b in 0..quilts.size {
      quilt = quilts.value_at(a)
      if a != b
          and are_namesakes(quilt, quilts.value_at(b))
          and quilt.eligibility(ledger.rules) is :eligible(_, _) {
        any named in 0..quilts.size {
          result.has(warning(quilt.id, quilts.value_at(named), ledger.rules))
        }
      }
    }
  }

  var lines = List<Text>()
  for at, first in first_namesakes(ledger) {
    other = ledger.quilts.value_at(first else continue)
    quilt = ledger.quilts.value_at(at)
    if quilt.eligibility(ledger.rules) is :retired(_) { continue }
    lines.push(warning(quilt.id, other, ledger.rules))
  }

  lines
}

// The quilt's name and any former ones, as every report gives them.
pub fn title(quilt: Quilt) -> Text { phrases.title(quilt) }
