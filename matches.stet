// Finds the quilts that share both a name and a maker, without comparing every pair: they're
// grouped by name, and each group by maker. A quilt is known here by its position in the ledger.
import ./names { NameKey }

// Given each quilt's names and makers, returns for each the first other that shares one of both.
pub fn first_matches(names: [Set<NameKey>], makers: [Set<NameKey>]) -> List<Int?> {
  require names.size == makers.size

  claim result.size == names.size
  claim every a in 0..names.size {
    every b in 0..names.size {
      if a != b and names[a].has_any(names[b]) and makers[a].has_any(makers[b]) {
        result[a] is not none
      }
    }
  }

  var firsts = List<Int?>.filled(names.size, none)
  by_name = grouped(List.filled_by(names.size, at => at), names)
  for _, named in by_name {
    invariant firsts.size == names.size
    invariant every name, done in by_name {
      _rest.has(name) or are_found(firsts, done, done, makers)
    }

    if named.size > 1 { find_by_maker(edit firsts, named, makers) }
  }

  firsts
}

// Among quilts that share a name, notes for each one the first other that has a maker in common.
fn find_by_maker(edit firsts: List<Int?>, named: [Int], makers: [Set<NameKey>]) {
  claim keeps_finds(old firsts, firsts)
  claim are_found(firsts, named, named, makers)

  by_maker = grouped(named, makers)
  for at in named {
    first = first_other(by_maker, makers[at], at) else continue
    firsts[at] = min(first, firsts[at] else first)
  }
}

// Returns the first quilt but `at` that's listed under any of these keys.
fn first_other(groups: Map<NameKey, List<Int>>, keys: Set<NameKey>, at: Int) -> Int? {
  claim every key in keys {
    every other in groups.get(key) else [] { other == at or result is not none }
  }

  var first: Int? = none
  for key in keys {
    other = groups[key].first_where(other => other != at) else continue
    first = min(other, first else other)
  }

  first
}

spec fn keeps_finds(before: [Int?], after: [Int?]) -> Bool {
  after.size == before.size
    and every at in 0..after.size { before[at] is none or after[at] is not none }
}

// Each quilt in `done` has a match, if another in `named` has one of its makers.
spec fn are_found(firsts: [Int?], done: [Int], named: [Int], makers: [Set<NameKey>]) -> Bool {
  every a in done {
    every b in named {
      if a != b
          and 0 <= a < min(firsts.size, makers.size)
          and 0 <= b < makers.size
          and makers[a].has_any(makers[b]) {
        firsts[a] is not none
      }
    }
  }
}

// Lists each position under each of its keys, in the order given.
pub fn grouped(positions: [Int], keys: [Set<NameKey>]) -> Map<NameKey, List<Int>> {
  claim every key: NameKey {
    (result.get(key) else []) == positions.filter(at => 0 <= at < keys.size and keys[at].has(key))
  }

  var groups = Map<NameKey, List<Int>>()
  for at in positions {
    for key in keys[at] { groups.get_or_insert(key, []).push(at) }
  }

  groups
}
