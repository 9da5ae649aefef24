// What one more ribbon would change.
pub module

import ./contests { Award, Conflict }
import ./entries { Entry }
import ./ledger { Ledger, Refusal }
import ./names { key_of }
import ./quilts { Eligibility, Role }
import ./rules { Level, Ribbon }

pub data Promotion { name: Text, from: Level, to: Level }

// `eligibility` is the quilt's, after the ribbon.
pub data Forecast { promotions: Map<Role, Promotion>, eligibility: Eligibility }

pub fn forecast(entry: Entry, ribbon: Ribbon) -> Forecast fails Refusal {
  claim fails == not entry.quilt.has_maker_for(ribbon.skill)

  // Each promotion names the quilter that it's for, as this quilt's record spells them.
  claim if succeeds {
    every role, promotion in result.promotions {
      key_of(promotion.name) == role.quilter
        and entry.quilt.makers.get(role) is some(maker)
        and promotion.name == maker.name
        and maker.skill == ribbon.skill
    }
  }

  // Nobody is told that a thin class would move them up.
  claim if succeeds and ribbon.entrants < entry.ledger.rules.min_entrants {
    result.promotions.is_empty()
  }

  if not entry.quilt.has_maker_for(ribbon.skill) { fail Refusal.no_maker_for(ribbon.skill) }
  var quilt = copy entry.quilt
  quilt.add_ribbon(ribbon)
  Forecast {
    promotions: promotions(entry, ribbon),
    eligibility: quilt.eligibility(entry.ledger.rules),
  }
}

fn promotions(entry: Entry, ribbon: Ribbon) -> Map<Role, Promotion> {
  claim every role: Role {
    is_judged = entry.quilt.makers.has(role) and role.skill == ribbon.skill
    from = entry.ledger.level(role)
    to = level_after(entry.ledger, role, ribbon)
    if result.get(role) is some(promotion) {
      is_judged and promotion.from == from and promotion.to == to and to > from
    } else {
      not is_judged or to == from
    }
  }

  claim every role, promotion in result {
    entry.quilt.makers.get(role) is some(maker) and promotion.name == maker.name
  }

  var found = Map<Role, Promotion>()
  for role, maker in entry.quilt.makers {
    if role.skill != ribbon.skill { continue }
    from = entry.ledger.level(role)
    to = level_after(entry.ledger, role, ribbon)
    if to > from { found[role] = Promotion { name: maker.name, from, to } }
  }

  found
}

fn level_after(ledger: Ledger, role: Role, ribbon: Ribbon) -> Level {
  ledger.rules.level(ledger.rules.credit_after(ledger.credit(role), ribbon))
}

// A judge is shown one win in a contested class and one in a thin class. Each stands for every win
// of its kind, whatever the place and the size of the class.
pub proof fn wins_are_alike(entry: Entry, a: Ribbon, b: Ribbon, role: Role) {
  spec rules = entry.ledger.rules

  require a.skill == b.skill, entry.quilt.has_maker_for(a.skill)
  require a.place <= rules.winning_places, b.place <= rules.winning_places
  require (a.entrants < rules.min_entrants) == (b.entrants < rules.min_entrants)

  claim forecast(entry, a).promotions.get(role) == forecast(entry, b).promotions.get(role)
  claim forecast(entry, a).eligibility == forecast(entry, b).eligibility
}

// The next two are here to be proved. They say that a forecast is just what recording the award
// does, to any quilter and to the quilt.
pub fn promotions_come_true(ledger: Ledger, award: Award, role: Role) -> Bool
    fails Refusal | Conflict {
  claim succeeds == ledger.can_add_award(award)
  claim if succeeds { result }

  expected = forecast(Entry(ledger, award.quilt), award.ribbon)
  var after = copy ledger
  after.add_award(award)
  (from, to) = (ledger.level(role), after.level(role))
  promotion = expected.promotions.get(role) else return to == from
  promotion.from == from and promotion.to == to and to > from
}

pub fn eligibility_comes_true(ledger: Ledger, award: Award) -> Bool fails Refusal | Conflict {
  claim succeeds == ledger.can_add_award(award)
  claim if succeeds { result }

  expected = forecast(Entry(ledger, award.quilt), award.ribbon)
  var after = copy ledger
  after.add_award(award)
  Entry(after, award.quilt).eligibility() == expected.eligibility
}
