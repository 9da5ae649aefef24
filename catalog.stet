// An index of a ledger's quilts. `lookup` reads every quilt to answer a question, which is quickest
// for one entry, but far too slow for a fair's thousands. This gives the same answers.
import ./ledger { Ledger }
import ./lookup { NotFound, names_of }
import ./matches { grouped }
import ./names { NameKey, key_of }

// A quilt is known here by its position in the ledger.
pub type Catalog {
  pub readonly ledger: read Ledger,
  by_name: Map<NameKey, List<Int>>,  // ids too
}

pub fn Catalog.new(ledger: Ledger) -> Catalog {
  quilts = ledger.quilts
  positions = List.filled_by(quilts.size, at => at)
  names = List.filled_by(quilts.size, at => names_of(quilts.value_at(at)))
  Catalog { ledger, by_name: grouped(positions, names) }
}

pub fn Catalog.find_id(self, id_or_name: Str) -> Text fails NotFound {
  key = key_of(id_or_name)
  if @ledger.quilts.get(key) is some(quilt) { return quilt.id }
  named = @by_name.get(key) else fail NotFound.no_such_quilt(id_or_name)
  ids = named.map(at => copy @ledger.quilts.value_at(at).id)
  if ids.size > 1 { fail NotFound.several_quilts(id_or_name, ids) }
  ids[0]
}
