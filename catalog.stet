// An index of a ledger's quilts. `lookup` reads every quilt to answer a question, which is quickest
// for one entry, but far too slow for a fair's thousands. This gives the same answers.
import ./ledger { Ledger }
import ./lookup { NotFound, makers_of, names_of }
import ./matches { grouped }
import ./names { NameKey, key_of }
import ./rules { Year }

// A quilt is known here by its position in the ledger.
pub type Catalog {
  pub readonly ledger: read Ledger,
  by_name: Map<NameKey, List<Int>>,   // ids too
  by_maker: Map<NameKey, List<Int>>,  // in either skill
  makers: List<Set<NameKey>>,
}
  // A quilt is listed only under names that it has had.
  claim every name, named in @by_name {
    every at in named {
      0 <= at < @ledger.quilts.size and names_of(@ledger.quilts.value_at(at)).has(name)
    }
  }

pub fn Catalog.new(ledger: Ledger) -> Catalog {
  claim identical(result.ledger, ledger)

  quilts = ledger.quilts
  positions = List.filled_by(quilts.size, at => at)
  names = List.filled_by(quilts.size, at => names_of(quilts.value_at(at)))
  makers = List.filled_by(quilts.size, at => makers_of(quilts.value_at(at)))
  by_name = grouped(positions, names)

  Catalog { ledger, by_name, by_maker: grouped(positions, makers), makers }
}

pub fn Catalog.find_id(self, id_or_name: Str) -> Text fails NotFound {
  spec wanted = key_of(id_or_name)
  claim if @ledger.quilts.has(wanted) { succeeds and key_of(result) == wanted }

  // It never answers with some other quilt.
  claim if succeeds {
    @ledger.quilts.get(key_of(result)) is some(quilt)
      and quilt.id == result
      and (key_of(result) == wanted or names_of(quilt).has(wanted))
  }

  key = key_of(id_or_name)
  if @ledger.quilts.get(key) is some(quilt) { return quilt.id }
  named = @by_name.get(key) else fail NotFound.no_such_quilt(id_or_name)
  if named is [at] {
    only = @ledger.quilts.value_at(at)
    prove named.has(at)
    prove names_of(only).has(key)
    prove identical(@ledger.quilts.get(key_of(only.id)), only)
    return only.id
  }

  fail NotFound.several_quilts(id_or_name, named.map(at => copy @ledger.quilts.value_at(at).id))
}

pub fn Catalog.is_on_one_quilt(self, quilter: NameKey) -> Bool {
  @by_maker.get(quilter) is some([_])
}

// Returns, for each of these ids on record, those of its lookalikes in the ledger's order. Quilts
// are grouped and not compared, so a name or a maker that thousands share doesn't slow it down.
pub fn Catalog.lookalikes(self, ids: [Text]) -> Map<Text, List<Text>> {
  quilts = @ledger.quilts
  var found = Map<Int, Set<Int>>()
  for id in ids {
    found[quilts.position(key_of(id)) else panic("it's on record")] = Set()
  }

  for _, twins in @by_year_and_makers() { note_alike(edit found, twins) }
  for _, named in @by_name {
    if named.size == 1 or not named.any(at => found.has(at)) { continue }
    for _, namesakes in grouped(named, @makers) { note_alike(edit found, namesakes) }
  }

  Map.of_pairs(found.map((at, alike) => {
    others = alike.filter_map(other => if other == at { none } else { other }).sorted()
    (copy quilts.value_at(at).id, others.map(other => copy quilts.value_at(other).id))
  }))
}

fn Catalog.by_year_and_makers(self) -> Map<(Year, List<Text>), List<Int>> {
  var groups = Map<(Year, List<Text>), List<Int>>()
  for at, makers in @makers {
    key = (@ledger.quilts.value_at(at).finished, makers.map(maker => Text(maker)).sorted())
    groups.get_or_insert(key, []).push(at)
  }

  groups
}

// Adds the whole group to the finds of each quilt in it that was asked about.
fn note_alike(edit found: Map<Int, Set<Int>>, group: [Int]) {
  for at in group {
    if edit found.get(at) is some(alike) { alike.extend(group) }
  }
}
