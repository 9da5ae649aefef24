// An index of a ledger's quilts, for questions about thousands of them. They're grouped and never
// compared in pairs, so a name or a maker that thousands share doesn't slow it down. lookup.stet
// says what namesakes, twins and lookalikes are.
import ./ledger { Ledger }
import ./lookup { NotFound, are_namesakes, is_known_as, makers_of, names_of }
import ./names { NameKey, key_of }
import ./rules { Year }

// A quilt is known here by its position in the ledger, and each list of them is in that order.
pub type Catalog {
  pub readonly ledger: read Ledger,
  by_name: Map<NameKey, List<Int>>,  // ids too
  makers: List<Set<NameKey>>,
}
  // A quilt is listed only under names that it has had.
  claim every name, named in @by_name {
    every at in named {
      0 <= at < @ledger.quilts.size and is_known_as(@ledger.quilts.value_at(at), name)
    }
  }
  // None of a quilt's names or makers is left out.
  claim every at in 0..@ledger.quilts.size {
    every name: NameKey {
      if is_known_as(@ledger.quilts.value_at(at), name) { (@by_name.get(name) else []).has(at) }
    }
  }
  claim @makers.size == @ledger.quilts.size and every at, quilters in @makers {
    every role, _ in @ledger.quilts.value_at(at).makers { quilters.has(role.quilter) }
  }

pub fn Catalog.new(ledger: Ledger) -> Catalog {
  claim identical(result.ledger, ledger)

  quilts = ledger.quilts
  positions = List.filled_by(quilts.size, at => at)
  names = List.filled_by(quilts.size, at => names_of(quilts.value_at(at)))
  makers = List.filled_by(quilts.size, at => makers_of(quilts.value_at(at)))
  Catalog { ledger, by_name: grouped(positions, names), makers }
}

pub fn Catalog.find_id(self, id_or_name: Str) -> Text fails NotFound {
  spec wanted = key_of(id_or_name)
  claim if @ledger.quilts.has(wanted) { succeeds and key_of(result) == wanted }

  // It never answers with some other quilt.
  claim if succeeds {
    @ledger.quilts.get(key_of(result)) is some(quilt)
      and quilt.id == result
      and (key_of(result) == wanted or is_known_as(quilt, wanted))
  }

  key = key_of(id_or_name)
  if @ledger.quilts.get(key) is some(quilt) { return quilt.id }
  named = @by_name.get(key) else fail NotFound.no_such_quilt(id_or_name)
  if named is [at] { return @ledger.quilts.value_at(at).id }
  fail NotFound.several_quilts(id_or_name, named.map(at => copy @ledger.quilts.value_at(at).id))
}

// How many quilts list each quilter, in either skill.
pub type QuiltCounts = Map<NameKey, Int>

pub fn Catalog.quilt_counts(self) -> QuiltCounts {
  var counts = QuiltCounts()
  for quilters in @makers {
    for quilter in quilters { counts.increment(quilter) }
  }

  counts
}

// Returns, for each quilt, the position of its first namesake.
pub fn Catalog.first_namesakes(self) -> List<Int?> {
  spec quilts = @ledger.quilts
  claim result.size == quilts.size
  claim every a in 0..quilts.size {
    every b in 0..quilts.size {
      if a != b and are_namesakes(quilts.value_at(a), quilts.value_at(b)) { result[a] is not none }
    }
  }

  var firsts = List<Int?>.filled(@makers.size, none)
  groups = @namesake_groups(_ => true)
  for group in groups {
    invariant firsts.size == @makers.size
    invariant every done in groups { _rest.has(done) or are_found(firsts, done) }

    note_firsts(edit firsts, group)
  }

  prove every _, named in @by_name {
    every a in named {
      every b in named {
        if a != b and @makers[a].has_any(@makers[b]) { firsts[a] is not none }
      }
    }
  }

  firsts
}

// Gives each quilt in the group the first other one in it, unless it already has an earlier one.
fn note_firsts(edit firsts: List<Int?>, group: [Int]) {
  claim firsts.size == (old firsts).size
  claim every at in 0..firsts.size { (old firsts)[at] is none or firsts[at] is not none }
  claim are_found(firsts, group)

  for at in group {
    first = group.first_where(other => other != at) else continue
    firsts[at] = min(first, firsts[at] else first)
  }
}

spec fn are_found(firsts: [Int?], group: [Int]) -> Bool {
  every a in group {
    every b in group {
      if a != b and 0 <= a < firsts.size { firsts[a] is not none }
    }
  }
}

// Returns, for each of these ids on record, those of its lookalikes in the ledger's order.
pub fn Catalog.lookalikes(self, ids: [Text]) -> Map<Text, List<Text>> {
  quilts = @ledger.quilts
  var found = Map<Int, Set<Int>>()
  for id in ids {
    found[quilts.position(key_of(id)) else panic("it's on record")] = Set()
  }

  for _, twins in @twin_groups() { note_alike(edit found, twins) }
  groups = @namesake_groups(at => found.has(at))
  for namesakes in groups { note_alike(edit found, namesakes) }

  Map.of_pairs(found.map((at, alike) => {
    others = alike.filter_map(other => if other == at { none } else { other }).sorted()
    (copy quilts.value_at(at).id, others.map(other => copy quilts.value_at(other).id))
  }))
}

// Adds the whole group to the finds of each quilt in it that was asked about.
fn note_alike(edit found: Map<Int, Set<Int>>, group: [Int]) {
  for at in group {
    if edit found.get(at) is some(alike) { alike.extend(group) }
  }
}

// Groups the quilts by name, and each name's by maker. To save time, it skips the names that no
// wanted quilt has had, and the groups of one.
fn Catalog.namesake_groups(self, is_wanted: pure fn(Int) -> Bool) -> Set<List<Int>> {
  claim every _, named in @by_name {
    if named.any(is_wanted) { are_grouped(result, named, @makers) }
  }

  var groups = Set<List<Int>>()
  for _, named in @by_name {
    invariant every name, done in @by_name {
      _rest.has(name) or not done.any(is_wanted) or are_grouped(groups, done, @makers)
    }

    if named.size > 1 and named.any(is_wanted) { add_by_maker(edit groups, named, @makers) }
  }

  groups
}

fn add_by_maker(edit groups: Set<List<Int>>, named: [Int], makers: [Set<NameKey>]) {
  claim every group in old groups { groups.has(group) }
  claim are_grouped(groups, named, makers)

  by_maker = grouped(named, makers)
  for _, group in by_maker {
    invariant every earlier in old groups { groups.has(earlier) }
    invariant every maker, done in by_maker {
      _rest.has(maker) or done.size <= 1 or groups.has(done)
    }

    if group.size > 1 { _ = groups.add(group) }
  }
}

// Any two of these quilts that have a maker in common are together in some group.
spec fn are_grouped(groups: Set<List<Int>>, named: [Int], makers: [Set<NameKey>]) -> Bool {
  every a in named {
    every b in named {
      if a != b and 0 <= a < makers.size and 0 <= b < makers.size and makers[a].has_any(makers[b]) {
        any group in groups { group.has(a) and group.has(b) }
      }
    }
  }
}

// Groups the quilts by their year and makers.
fn Catalog.twin_groups(self) -> Map<(Year, List<Text>), List<Int>> {
  var groups = Map<(Year, List<Text>), List<Int>>()
  for at, makers in @makers {
    key = (@ledger.quilts.value_at(at).finished, makers.map(maker => Text(maker)).sorted())
    groups.get_or_insert(key, []).push(at)
  }

  groups
}

// Lists each position under each of its keys, in the order given.
fn grouped(positions: [Int], keys: [Set<NameKey>]) -> Map<NameKey, List<Int>> {
  claim every key: NameKey {
    (result.get(key) else []) == positions.filter(at => 0 <= at < keys.size and keys[at].has(key))
  }

  var groups = Map<NameKey, List<Int>>()
  for at in positions {
    for key in keys[at] { groups.get_or_insert(key, []).push(at) }
  }

  groups
}
