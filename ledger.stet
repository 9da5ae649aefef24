// The record of every quilt and ribbon, and each quilter's standing that follows from it.
pub module

import ./contests { Award, Conflict, Contests }
import ./names { NameKey, is_blank, key_of }
import ./quilts { Description, Flaw, Quilt, Role }
import ./rules { Credit, Level, Mistake, Ribbon, Rules, Skill, Year }

// A quilt is known by an id that never changes, since names do, and many quilts share one.
pub type Ledger {
  pub readonly rules: Rules,
  pub readonly quilts: Map<NameKey, Quilt> = Map(),  // by id
  credits: Map<Role, Credit> = Map(),
  pub readonly contests: Contests = Contests.new(),
}
  claim @rules.is_valid()
  // Each quilt is filed under its own id.
  claim every id, quilt in @quilts { key_of(quilt.id) == id }
  // A quilt's ribbons are those of the awards that were accepted for it, once each.
  claim every id, quilt in @quilts {
    quilt.ribbons
      == @contests.accepted.filter(placing => placing.quilt == id).map(placing => placing.ribbon)
  }
  claim every placing in @contests.accepted { @quilts.has(placing.quilt) }
  // A quilter's wins in a skill are the contested wins in that skill of the quilts on which they
  // did that work.
  claim every role: Role {
    (@credits.get(role) else Credit {}).wins
      == @quilts.values().sum(quilt => contested_wins(@rules, quilt, role))
  }
  // A quilter counts as paid in a skill just if they were paid for it on some quilt.
  claim every role: Role {
    (@credits.get(role) else Credit {}).is_paid
      == (@quilts.values().count(quilt => was_paid(quilt, role)) > 0)
  }

spec fn contested_wins(rules: Rules, quilt: Quilt, role: Role) -> Int {
  if not quilt.makers.has(role) { return 0 }
  quilt.ribbons.count(
    ribbon => ribbon.skill == role.skill
      and ribbon.place <= rules.winning_places
      and ribbon.entrants >= rules.min_entrants
  )
}

spec fn was_paid(quilt: Quilt, role: Role) -> Bool {
  quilt.makers.get(role) is some(maker) and maker.is_paid
}

pub type Refusal =
  | blank_id
  | repeated_id(Text)
  | unknown_quilt(Text)
  | after_the_fair(Year)
  | before_it_was_finished(Year)
  | no_maker_for(Skill)

pub Refusal is Shown {
  fn text(self) -> Text {
    match self {
      :blank_id => "a quilt's id can't be blank"
      :repeated_id(id) => "a quilt with the id {id} is already on record"
      :unknown_quilt(id) => "no quilt has the id {id}"
      :after_the_fair(year) => "{year} is after the year in the rules"
      :before_it_was_finished(year) => "this quilt wasn't finished until {year}"
      :no_maker_for(skill) => "nobody is listed for this quilt's {skill.name}"
    }
  }
}

pub fn Ledger.new(take rules: Rules) -> Ledger fails Mistake {
  claim succeeds == (old rules).is_valid()
  claim if succeeds {
    identical(result.rules, old rules) and result.quilts.is_empty()
  }

  rules.validate()
  Ledger { rules }
}

pub fn Ledger.quilt(self, id: Str) -> read Quilt fails Refusal {
  @quilts.get(key_of(id)) else fail Refusal.unknown_quilt(id)
}

// Someone with no record has no credit, and so is a beginner.
pub fn Ledger.credit(self, role: Role) -> Credit {
  claim result.wins == @quilts.values().sum(quilt => contested_wins(@rules, quilt, role))
  claim result.is_paid == (@quilts.values().count(quilt => was_paid(quilt, role)) > 0)

  @credits.get(role) else Credit {}
}

pub fn Ledger.level(self, role: Role) -> Level {
  spec divisions = @rules.divisions
  claim result < divisions.size and (result == 0 or divisions[result].is_reached(@credit(role)))
  claim every higher in result + 1..divisions.size {
    not divisions[higher].is_reached(@credit(role))
  }

  @rules.level(@credit(role))
}

pub fn Ledger.add_quilt(edit self, description: Description) fails Refusal | Flaw {
  claim succeeds == (old self).can_add_quilt(description)
  claim if fails { identical(self, old self) }
  claim identical(@rules, old @rules) and identical(@contests, old @contests)

  // The described quilt goes on record under its id, and no other does.
  claim if succeeds {
    @quilts.get(key_of(description.id)) is some(added) and added.is_new_from(description)
  }

  claim every id, _ in @quilts { id == key_of(description.id) or (old @quilts).has(id) }

  // No quilt's record is replaced.
  claim every id, quilt in old @quilts { identical(@quilts.get(id), quilt) }

  // Someone is newly counted as paid just if the description says so, and nobody's wins change.
  claim if succeeds {
    every role: Role {
      before = (old self).credit(role)
      is_paid_here = any maker in description.makers { maker.role() == role and maker.is_paid }
      @credit(role) == Credit { ..before, is_paid: before.is_paid or is_paid_here }
    }
  }

  id = key_of(description.id)
  if is_blank(description.id) { fail Refusal.blank_id }
  if @quilts.has(id) { fail Refusal.repeated_id(description.id) }
  if description.finished > @rules.year { fail Refusal.after_the_fair(description.finished) }
  quilt = Quilt(description)

  credit_paid_work(edit @credits, quilt)
  @quilts[id] = quilt
}

pub spec fn Ledger.can_add_quilt(self, description: Description) -> Bool {
  not is_blank(description.id)
    and not @quilts.has(key_of(description.id))
    and description.finished <= @rules.year
    and description.is_complete()
}

fn credit_paid_work(edit credits: Map<Role, Credit>, quilt: Quilt) {
  claim every role: Role {
    before = (old credits).get(role) else Credit {}
    (credits.get(role) else Credit {})
      == Credit { ..before, is_paid: before.is_paid or was_paid(quilt, role) }
  }

  for role, maker in quilt.makers {
    if maker.is_paid { credits.get_or_insert(role, Credit {}).is_paid = true }
  }
}

// Past ribbons stand even if today's rules would have turned the quilt away.
pub fn Ledger.add_award(edit self, award: Award) fails Refusal | Conflict {
  claim succeeds == (old self).can_add_award(award)
  claim if fails { identical(self, old self) }
  claim identical(@rules, old @rules)
  claim if succeeds {
    @contests.accepted == old @contests.accepted + [award.placing()]
  }

  claim every id, _ in @quilts { (old @quilts).has(id) }

  // The ribbon goes on its quilt's record once, and no other record changes.
  claim if succeeds {
    (old @quilts).has(key_of(award.quilt)) and every id, before in old @quilts {
      added = if id == key_of(award.quilt) { [award.ribbon] } else { [] }
      @quilts.get(id) is some(now)
        and now.ribbons == before.ribbons + added
        and now.finished == before.finished
        and identical(now.makers, before.makers)
        and now.has_names_of(before)
    }
  }

  // It's credited to each maker who did the judged work, and to nobody else.
  claim if succeeds and (old @quilts).get(key_of(award.quilt)) is some(winner) {
    every role: Role {
      before = (old self).credit(role)
      is_judged = winner.makers.has(role) and role.skill == award.ribbon.skill
      @credit(role) == if is_judged { @rules.credit_after(before, award.ribbon) } else { before }
    }
  }

  // A ribbon from a thin class changes nobody's division.
  claim if award.ribbon.entrants < @rules.min_entrants {
    every role: Role { @level(role) == (old self).level(role) }
  }

  ribbon = award.ribbon
  edit quilt = @quilts.get(key_of(award.quilt)) else fail Refusal.unknown_quilt(award.quilt)
  if award.year > @rules.year { fail Refusal.after_the_fair(award.year) }
  if award.year < quilt.finished { fail Refusal.before_it_was_finished(quilt.finished) }
  if not quilt.has_maker_for(ribbon.skill) { fail Refusal.no_maker_for(ribbon.skill) }
  @contests.add(award)

  spec before = quilt
  credit_ribbon(edit @credits, @rules, quilt, ribbon)
  quilt.add_ribbon(ribbon)

  // The quilt's history gains a win for just the makers who were credited with one.
  prove every role: Role {
    contested_wins(@rules, quilt, role)
      == contested_wins(@rules, before, role) + wins_gained(@rules, before, ribbon, role)
  } by {
    one_more_ribbon(@rules, before, quilt, ribbon, role)
  }

  prove every role: Role { was_paid(quilt, role) == was_paid(before, role) }
  prove every role: Role {
    (@credits.get(role) else Credit {}).is_paid == (old self).credit(role).is_paid
  }
}

pub spec fn Ledger.can_add_award(self, award: Award) -> Bool {
  @quilts.get(key_of(award.quilt)) is some(quilt)
    and quilt.finished <= award.year <= @rules.year
    and (any role, _ in quilt.makers { role.skill == award.ribbon.skill })
    and award.is_consistent_with(@contests.accepted)
}

proof fn one_more_ribbon(rules: Rules, before: Quilt, after: Quilt, ribbon: Ribbon, role: Role) {
  require identical(after.makers, before.makers), after.ribbons == before.ribbons + [ribbon]

  claim contested_wins(rules, after, role)
    == contested_wins(rules, before, role) + wins_gained(rules, before, ribbon, role)
}

spec fn wins_gained(rules: Rules, quilt: Quilt, ribbon: Ribbon, role: Role) -> Int {
  is_judged = quilt.makers.has(role) and role.skill == ribbon.skill
  if is_judged and rules.is_contested_win(ribbon) { 1 } else { 0 }
}

fn credit_ribbon(edit credits: Map<Role, Credit>, rules: Rules, quilt: Quilt, ribbon: Ribbon) {
  claim every role: Role {
    before = (old credits).get(role) else Credit {}
    is_judged = quilt.makers.has(role) and role.skill == ribbon.skill
    (credits.get(role) else Credit {})
      == if is_judged { rules.credit_after(before, ribbon) } else { before }
  }

  claim every role: Role {
    (before, after) = ((old credits).get(role) else Credit {}, credits.get(role) else Credit {})
    after.wins == before.wins + wins_gained(rules, quilt, ribbon, role)
      and after.is_paid == before.is_paid
  }

  for role, _ in quilt.makers {
    if role.skill != ribbon.skill { continue }
    credits[role] = rules.credit_after(credits.get(role) else Credit {}, ribbon)
  }
}

pub fn Ledger.rename(edit self, id: Str, name: Str) fails Refusal | Flaw {
  claim succeeds == ((old @quilts).has(key_of(id)) and not is_blank(name))
  claim if fails { identical(self, old self) }

  // The quilt with this id takes the name, and no other quilt is touched or added.
  claim if succeeds {
    every key, before in old @quilts {
      @quilts.get(key) is some(now)
        and if key == key_of(id) {
          now.name == name and now.former_names == before.former_names + [before.name]
        } else {
          identical(now, before)
        }
    }
  }

  claim every key, _ in @quilts { (old @quilts).has(key) }

  // No quilt sheds a name that it has had.
  claim every key, before in old @quilts {
    every called: NameKey {
      if before.was_ever_called(called) { @quilts[key].was_ever_called(called) }
    }
  }

  // Renaming changes no quilt's record and nobody's credit.
  claim every key, quilt in old @quilts {
    @quilts.get(key) is some(now) and now.has_record_of(quilt)
  }

  claim every role: Role { @credit(role) == (old self).credit(role) }
  claim identical(@rules, old @rules) and identical(@contests, old @contests)

  edit quilt = @quilts.get(key_of(id)) else fail Refusal.unknown_quilt(id)
  quilt.rename(name)
}
