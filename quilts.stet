// One quilt: who made it, what it has been called, what it has won, and whether it may still enter.
pub module

import ./names { NameKey, is_blank, key_of }
import ./rules { Positive, Ribbon, Rules, Skill, Year }

pub data Maker { name: Text, skill: Skill, is_paid: Bool = false }

pub data Description { id: Text, name: Text, finished: Year, makers: List<Maker> }

// One quilter in one skill. Credit and divisions belong to these.
pub data Role { quilter: NameKey, skill: Skill }

pub fn Maker.role(self) -> Role {
  claim result.quilter == key_of(@name) and result.skill == @skill

  Role { quilter: key_of(@name), skill: @skill }
}

pub type Quilt {
  pub readonly id: Text,
  pub readonly name: Text,
  pub readonly former_names: List<Text> = [],  // oldest first
  pub readonly finished: Year,
  pub readonly makers: Map<Role, Maker>,
  pub readonly ribbons: List<Ribbon> = [],
}
  // Each maker is filed under their own name and skill.
  claim every role, maker in @makers { maker.role() == role }

pub table Flaw | message: Str {
  blank_name   | "a quilt's name can't be blank"
  blank_maker  | "a maker's name can't be blank"
  no_maker     | "a quilt needs at least one maker"
}

pub Flaw is Shown {
  fn text(self) -> Text { @message }
}

// Someone who is listed twice for a skill is one maker, who was paid if either listing says so.
pub fn Quilt.new(description: Description) -> Quilt fails Flaw {
  claim succeeds == description.is_complete()
  claim if succeeds { result.is_new_from(description) }

  if is_blank(description.name) { fail Flaw.blank_name }
  if description.makers.is_empty() { fail Flaw.no_maker }
  var makers = Map<Role, Maker>()
  for maker in description.makers {
    if is_blank(maker.name) { fail Flaw.blank_maker }
    edit listed = makers.get_or_insert(maker.role(), maker)
    if maker.is_paid { listed.is_paid = true }
  }

  Quilt { id: description.id, name: description.name, finished: description.finished, makers }
}

pub spec fn Description.is_complete(self) -> Bool {
  not is_blank(@name) and @makers.size > 0 and every maker in @makers { not is_blank(maker.name) }
}

// It's the quilt that was described, and has no past yet.
pub spec fn Quilt.is_new_from(self, description: Description) -> Bool {
  @id == description.id
    and @name == description.name
    and @finished == description.finished
    and @former_names.is_empty()
    and @ribbons.is_empty()
    and @has_all_of(description.makers)
    and @has_none_but(description.makers)
}

// No maker was left out, and no paid work.
pub spec fn Quilt.has_all_of(self, described: [Maker]) -> Bool {
  every maker in described {
    @makers.get(maker.role()) is some(listed) and (listed.is_paid or not maker.is_paid)
  }
}

// No maker was made up, and no paid work.
pub spec fn Quilt.has_none_but(self, described: [Maker]) -> Bool {
  every role, listed in @makers {
    (any maker in described { maker.role() == role and maker.name == listed.name })
      and (not listed.is_paid or any maker in described { maker.role() == role and maker.is_paid })
  }
}

pub fn Quilt.rename(edit self, name: Str) fails Flaw {
  claim @has_record_of(old self)
  claim fails == is_blank(name)
  claim if fails { identical(self, old self) }
  claim if succeeds {
    @name == name and @former_names == old @former_names + [old @name]
  }

  if is_blank(name) { fail Flaw.blank_name }
  @former_names.push(@name)
  @name = name
}

// Everything but the names is the same.
pub spec fn Quilt.has_record_of(self, other: Quilt) -> Bool {
  @id == other.id
    and @finished == other.finished
    and identical(@makers, other.makers)
    and @ribbons == other.ribbons
}

pub spec fn Quilt.has_names_of(self, other: Quilt) -> Bool {
  @id == other.id and @name == other.name and @former_names == other.former_names
}

pub fn Quilt.add_ribbon(edit self, ribbon: Ribbon) {
  claim @ribbons == old @ribbons + [ribbon]
  claim identical(@makers, old @makers) and @finished == old @finished
  claim @has_names_of(old self)

  @ribbons.push(ribbon)
}

pub fn Quilt.was_ever_called(self, name: NameKey) -> Bool {
  claim result == (key_of(@name) == name or any former in @former_names { key_of(former) == name })

  key_of(@name) == name or @former_names.any(former => key_of(former) == name)
}

pub fn Quilt.has_maker_for(self, skill: Skill) -> Bool {
  claim result == any role, _ in @makers { role.skill == skill }

  @makers.any((role, _) => role.skill == skill)
}

pub type Retirement = won_too_much | too_old

// `last_year` is the last year in which the quilt is young enough.
pub type Eligibility = eligible(wins_left: Positive, last_year: Int) | retired(Retirement)

pub Eligibility is Shown {
  fn text(self) -> Text {
    match self {
      :eligible(wins_left, last_year) => "{wins_left.with_noun("win")} left, through {last_year}"
      :retired(:won_too_much) => "retired for its wins"
      :retired(:too_old) => "retired for its age"
    }
  }
}

// Counts the wins, in either skill, that bring the quilt nearer to retirement.
pub fn Quilt.wins(self, rules: Rules) -> Size {
  claim result == @ribbons.count(
    ribbon => ribbon.place <= rules.winning_places
      and (rules.thin_wins_retire or ribbon.entrants >= rules.min_entrants)
  )

  @ribbons.count(
    ribbon => rules.is_contested_win(ribbon)
      or (rules.thin_wins_retire and rules.is_thin_win(ribbon))
  )
}

pub fn Quilt.eligibility(self, rules: Rules) -> Eligibility {
  claim (result is :retired(_))
    == (@wins(rules) >= rules.retire_after_wins or rules.year - @finished > rules.max_age)
  claim (result is :retired(:won_too_much)) == (@wins(rules) >= rules.retire_after_wins)
  claim if result is :eligible(wins_left, last_year) {
    @wins(rules) + wins_left == rules.retire_after_wins and last_year - @finished == rules.max_age
  }

  wins_left = rules.retire_after_wins - @wins(rules)
  last_year = @finished + rules.max_age
  if wins_left <= 0 { return :retired(:won_too_much) }
  if rules.year > last_year { return :retired(:too_old) }
  :eligible(wins_left, last_year)
}
