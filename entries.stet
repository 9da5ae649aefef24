// What a quilt may enter at this year's fair.
pub module

import ./ledger { Ledger, Refusal }
import ./names { key_of }
import ./quilts { Eligibility, Maker, Quilt }
import ./rules { Class, Level, Skill }

// A quilt and the ledger that it's in. There's no way to ask about a quilt apart from its record,
// so add a new quilt to the ledger first. That also credits any paid work on it.
pub type Entry { pub readonly ledger: read Ledger, pub readonly quilt: read Quilt }

pub fn Entry.new(ledger: Ledger, id: Str) -> Entry fails Refusal {
  claim fails == not ledger.quilts.has(key_of(id))
  claim if succeeds {
    identical(result.ledger, ledger) and identical(ledger.quilts.get(key_of(id)), result.quilt)
  }

  Entry { ledger, quilt: ledger.quilt(id) }
}

pub fn Entry.eligibility(self) -> Eligibility {
  spec rules = @ledger.rules
  claim (result is :retired(_))
    == (@quilt.wins(rules) >= rules.retire_after_wins
      or rules.year - @quilt.finished > rules.max_age)
  claim if result is :eligible(wins_left, last_year) {
    @quilt.wins(rules) + wins_left == rules.retire_after_wins
      and last_year - @quilt.finished == rules.max_age
  }

  @quilt.eligibility(@ledger.rules)
}

// Returns the level of the most advanced maker in this skill, or none if nobody did that work.
pub fn Entry.level(self, skill: Skill) -> Level? {
  claim every role, _ in @quilt.makers {
    if role.skill == skill { result is some(level) and @ledger.level(role) <= level }
  }

  claim if result is some(level) {
    any role, _ in @quilt.makers { role.skill == skill and @ledger.level(role) == level }
  }

  var highest: Level? = none
  for role, _ in @quilt.makers {
    if role.skill == skill { highest = max(@ledger.level(role), highest else 0) }
  }

  highest
}

// Returns the makers whose division sets the quilt's level in this skill.
pub fn Entry.most_advanced(self, skill: Skill) -> List<Maker> {
  // Each is one of its makers in this skill, and is in the division that it enters.
  claim every maker in result {
    @quilt.makers.get(maker.role()) == maker
      and maker.skill == skill
      and @ledger.level(maker.role()) == @level(skill)
  }

  // Everyone who ties is named, once, and somebody is if anybody did that work.
  claim every role, maker in @quilt.makers {
    if role.skill == skill and @ledger.level(role) == @level(skill) { result.count_of(maker) == 1 }
  }

  claim result.is_empty() == not @quilt.has_maker_for(skill)

  level = @level(skill)
  @quilt.makers.filter_map((role, maker) => {
    if role.skill == skill and @ledger.level(role) == level { maker } else { none }
  })
}

// Returns the classes in this skill that the quilt may enter, in the rules' order.
pub fn Entry.open_classes(self, skill: Skill) -> List<Class> {
  spec rules = @ledger.rules
  claim if @quilt.eligibility(rules) is :eligible(_, _) and @level(skill) is some(level) {
    name = rules.divisions[level].name
    result == rules.classes.filter(class => class.skill == skill and class.divisions.has(name))
  } else {
    result.is_empty()
  }

  // Nobody competes below their division: each class that's offered is meant for one at least as
  // high as that of everyone who did the judged work.
  claim every class in result {
    every role, _ in @quilt.makers {
      if role.skill == class.skill {
        any level in @ledger.level(role)..rules.divisions.size {
          class.divisions.has(rules.divisions[level].name)
        }
      }
    }
  }

  // In a class that's for beginners alone, everyone who did the judged work is a beginner.
  claim every class in result {
    if every name in class.divisions { name == rules.divisions[0].name } {
      every role, _ in @quilt.makers { role.skill != class.skill or @ledger.level(role) == 0 }
    }
  }

  // A quilt that has won too much or grown too old is offered nothing.
  claim if @quilt.wins(rules) >= rules.retire_after_wins { result.is_empty() }
  claim if rules.year - @quilt.finished > rules.max_age { result.is_empty() }

  if @eligibility() is :retired(_) { return [] }
  level = @level(skill) else return []
  division = @ledger.rules.divisions[level]
  @ledger.rules.classes.filter(class => class.skill == skill and class.divisions.has(division.name))
}
