// Finds a quilt's record from what a person knows about it, and the quilts that may be the same one
// under another id. Only a judge can tell if they are.
//
// - A match is between two names or ids that have the same key (names.stet), and not two quilts.
// - Two quilts are namesakes if they share a maker and a name. Former names and ids count as names.
// - Two quilts are twins if they have the same makers and year, whatever they're called.
// - A quilt's lookalikes are its namesakes and its twins.
//
// `entry` and `lineup` warn of each lookalike, and the table of quilts of just the first namesake.
//
// `find_id` and `lookalikes` read every quilt, which is quickest for one entry. catalog.stet
// answers for thousands at once, and is tested against these two, so keep them apart from it.
pub module

import ./catalog { Catalog }
import ./ledger { Ledger }
import ./names { NameKey, key_of }
import ./quilts { Quilt }

pub type NotFound = no_such_quilt(Text) | several_quilts(name: Text, ids: List<Text>)

pub NotFound is Shown {
  fn text(self) -> Text {
    match self {
      :no_such_quilt(name) => "no quilt has the id or name {name}"
      :several_quilts(name, ids) =>
        "several quilts have been called {name}, so give an id: {ids.join(", ")}"
    }
  }
}

// Returns the id of the quilt that has this id, or else of the only one that has ever had this
// name.
pub fn find_id(ledger: Ledger, id_or_name: Str) -> Text fails NotFound {
  spec wanted = key_of(id_or_name)
  claim if ledger.quilts.has(wanted) { succeeds and key_of(result) == wanted }

  // A quilt is found by each name that it has had, or else listed among those that share it.
  claim every id, quilt in ledger.quilts {
    if not ledger.quilts.has(wanted) and quilt.was_ever_called(wanted) {
      if succeeds {
        key_of(result) == id
      } else {
        fails NotFound.several_quilts(_, listed) and listed.has(quilt.id)
      }
    }
  }

  claim if fails NotFound.several_quilts(_, _) {
    ledger.quilts.values().count(quilt => quilt.was_ever_called(wanted)) >= 2
  }

  // It never answers with some other quilt.
  claim if succeeds {
    ledger.quilts.get(key_of(result)) is some(quilt)
      and (key_of(quilt.id) == wanted or quilt.was_ever_called(wanted))
  }

  key = key_of(id_or_name)
  if ledger.quilts.get(key) is some(quilt) { return quilt.id }
  ids = ledger.quilts.filter_map((_, quilt) => if quilt.was_ever_called(key) {
    copy quilt.id
  } else {
    none
  })

  prove ids.size == ledger.quilts.values().count(quilt => quilt.was_ever_called(key))

  match ids {
    [] => fail NotFound.no_such_quilt(id_or_name)
    [id] => id
    else => fail NotFound.several_quilts(id_or_name, ids)
  }
}

// Returns this quilt's namesakes and twins, in the ledger's order.
pub fn lookalikes(ledger: Ledger, quilt: Quilt) -> List<Quilt> {
  // However either has been renamed, a name and a maker that they've shared give it away.
  claim every _, other in ledger.quilts {
    every called: NameKey {
      if other.id != quilt.id
          and quilt.was_ever_called(called)
          and other.was_ever_called(called)
          and share_a_maker(quilt, other) {
        any found in result { found.id == other.id }
      }
    }
  }

  // A quilt that shares no name with it is listed only if it has the same makers and year.
  claim every found in result {
    names_of(found).has_any(names_of(quilt))
      or (found.finished == quilt.finished and makers_of(found) == makers_of(quilt))
  }

  names = names_of(quilt)
  makers = makers_of(quilt)

  // These two sets hold whatever it could share with another quilt.
  prove every called: NameKey {
    if quilt.was_ever_called(called) { names.has(called) }
  }

  prove every _, other in ledger.quilts {
    if share_a_maker(quilt, other) {
      any role, _ in other.makers { makers.has(role.quilter) }
    }
  }

  ledger.quilts.filter_map((_, other) => {
    if other.id == quilt.id or not was_made_by_any(other, makers) { return none }
    is_twin = other.finished == quilt.finished and makers_of(other) == makers
    if is_twin or has_had_any(other, names) { copy other } else { none }
  })
}

// Returns, for each quilt in the ledger's order, the position of its first namesake.
pub fn first_namesakes(ledger: Ledger) -> List<Int?> {
  claim result.size == ledger.quilts.size

  // No quilt that shares a name and a maker with another is missed.
  claim every a in 0..result.size {
    every b in 0..result.size {
      if a != b and are_namesakes(ledger.quilts.value_at(a), ledger.quilts.value_at(b)) {
        result[a] is not none
      }
    }
  }

  Catalog(ledger).first_namesakes()
}

// A maker counts whichever skill they did.
internal fn makers_of(quilt: Quilt) -> Set<NameKey> {
  claim every role, _ in quilt.makers { result.has(role.quilter) }
  claim every quilter in result {
    any role, _ in quilt.makers { role.quilter == quilter }
  }

  Set.of(quilt.makers.map((role, _) => role.quilter))
}

// A quilt is known by its id too.
internal fn names_of(quilt: Quilt) -> Set<NameKey> {
  claim every name: NameKey { result.has(name) == is_known_as(quilt, name) }

  var names = Set.of(quilt.former_names.map(former => key_of(former)))
  _ = names.add(key_of(quilt.name))
  _ = names.add(key_of(quilt.id))
  names
}

fn was_made_by_any(quilt: Quilt, makers: Set<NameKey>) -> Bool {
  claim every role, _ in quilt.makers { result or not makers.has(role.quilter) }

  quilt.makers.any((role, _) => makers.has(role.quilter))
}

fn has_had_any(quilt: Quilt, names: Set<NameKey>) -> Bool {
  claim every name in names { result or not quilt.was_ever_called(name) }

  names_of(quilt).has_any(names)
}

internal spec fn is_known_as(quilt: Quilt, name: NameKey) -> Bool {
  name == key_of(quilt.id)
    or name == key_of(quilt.name)
    or any former in quilt.former_names { key_of(former) == name }
}

pub spec fn are_namesakes(a: Quilt, b: Quilt) -> Bool {
  share_a_maker(a, b) and any name: NameKey { is_known_as(a, name) and is_known_as(b, name) }
}

spec fn share_a_maker(a: Quilt, b: Quilt) -> Bool {
  any ours, _ in a.makers {
    any theirs, _ in b.makers { ours.quilter == theirs.quilter }
  }
}
