// Checks results against each other. A row that was typed twice would count a win twice, and a
// mistyped class size could turn a thin win into a promotion.
pub module

import ./names { NameKey, is_blank, key_of }
import ./rules { Positive, Ribbon, Skill, Year }

// A ribbon that a quilt took in one class at one fair. `quilt` is the quilt's id.
pub data Award { quilt: Text, year: Year, fair: Text, class: Text, ribbon: Ribbon }

pub data ContestKey { year: Year, fair: NameKey, class: NameKey }

data Contest { skill: Skill, entrants: Positive, placed: Set<NameKey> = Set() }

// An award, with its names as they're compared.
pub data Placing { contest: ContestKey, quilt: NameKey, ribbon: Ribbon }

pub type Contests {
  by_key: Map<ContestKey, Contest> = Map(),
  pub readonly accepted: ProofOnly<List<Placing>> = proof_only([]),  // in order, for the claims
}
  // No quilt has two ribbons in one class.
  claim every later, placing in @accepted {
    every earlier in @accepted[..later] {
      earlier.contest != placing.contest or earlier.quilt != placing.quilt
    }
  }
  // `by_key` sums up the accepted awards, and holds nothing else.
  claim every placing in @accepted {
    @by_key.get(placing.contest) is some(contest)
      and contest.skill == placing.ribbon.skill
      and contest.entrants == placing.ribbon.entrants
      and contest.placed.has(placing.quilt)
  }
  claim every key, contest in @by_key {
    every quilt in contest.placed {
      any placing in @accepted { placing.contest == key and placing.quilt == quilt }
    }
  }
  claim every key: ContestKey {
    ribbons = @accepted.count(placing => placing.contest == key)
    if @by_key.get(key) is some(contest) {
      ribbons == contest.placed.size and 1 <= ribbons <= contest.entrants
    } else {
      ribbons == 0
    }
  }

pub table Conflict | message: Str {
  unnamed          | "a ribbon needs the names of its fair and its class"
  place_too_low    | "the place is greater than the number of entrants"
  repeated         | "this quilt already has a ribbon in this class"
  other_skill      | "an earlier ribbon in this class was for the other skill"
  other_size       | "an earlier ribbon in this class gave another number of entrants"
  too_many_ribbons | "this class has more ribbons than entrants"
}

pub Conflict is Shown {
  fn text(self) -> Text { @message }
}

pub fn Contests.new() -> Contests {
  claim result.accepted.is_empty()

  Contests {}
}

pub spec fn Award.placing(self) -> Placing {
  contest = ContestKey { year: @year, fair: key_of(@fair), class: key_of(@class) }
  Placing { contest, quilt: key_of(@quilt), ribbon: @ribbon }
}

// The award makes sense by itself, and beside the earlier ones in its class.
pub spec fn Award.is_consistent_with(self, earlier: [Placing]) -> Bool {
  new = @placing()
  not is_blank(@fair)
    and not is_blank(@class)
    and @ribbon.place <= @ribbon.entrants
    and earlier.count(other => other.contest == new.contest) < @ribbon.entrants
    and every other in earlier {
      if other.contest == new.contest {
        other.quilt != new.quilt
          and other.ribbon.skill == @ribbon.skill
          and other.ribbon.entrants == @ribbon.entrants
      }
    }
}

fn Award.contest_key(self) -> ContestKey {
  ContestKey { year: @year, fair: key_of(@fair), class: key_of(@class) }
}

// Quilts may tie for a place.
fn Contest.conflict(self, quilt: NameKey, ribbon: Ribbon) -> Conflict? {
  if @placed.has(quilt) { return :repeated }
  if ribbon.skill != @skill { return :other_skill }
  if ribbon.entrants != @entrants { return :other_size }
  if @placed.size >= @entrants { return :too_many_ribbons }
  none
}

pub fn Contests.add(edit self, award: Award) fails Conflict {
  claim succeeds == award.is_consistent_with(old @accepted)
  claim if succeeds { @accepted == old @accepted + [award.placing()] }
  claim if fails { identical(self, old self) }

  ribbon = award.ribbon
  key = award.contest_key()
  quilt = key_of(award.quilt)
  if is_blank(award.fair) or is_blank(award.class) { fail Conflict.unnamed }
  if ribbon.place > ribbon.entrants { fail Conflict.place_too_low }
  if @by_key.get(key)?.conflict(quilt, ribbon) is some(conflict) { fail conflict }

  edit contest =
    @by_key.get_or_insert(key, Contest { skill: ribbon.skill, entrants: ribbon.entrants })
  _ = contest.placed.add(quilt)
  @accepted = proof_only(@accepted + [Placing { contest: key, quilt, ribbon }])
}
