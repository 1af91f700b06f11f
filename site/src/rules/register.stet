// Every store, and the target that they're all held to. This is what's saved and exported.
import json { Json }
import unicode
import ./equipment { Name }
import ./ids
import ./outage { Seconds }
import ./store { Store }

pub type StoreId = Int
pub type TargetMinutes = Int where 1 <= it <= 1440, "Enter a whole number from 1 to 1,440."

pub data Register { target_minutes: TargetMinutes, stores: Map<StoreId, Store> }
pub Register is Json

pub fn Register.target(self) -> Seconds { @target_minutes * 60 }

pub fn Register.has_samples(self) -> Bool { @stores.any((_, store) => store.is_sample) }

// It has both samples and stores of the user's own, which are never counted together.
pub fn Register.is_mixed(self) -> Bool {
  @has_samples() and @stores.any((_, store) => not store.is_sample)
}

pub fn Register.add(edit self, store: Store) -> ignorable StoreId {
  // The store goes last, and no other is overwritten or changed.
  claim not (old @stores).has(result) and @stores.keys() == (old @stores).keys() + [result]
  claim identical(@stores[result], store) and @target_minutes == old @target_minutes
  claim every id, other in old @stores { @stores.get(id) is some(kept) and identical(kept, other) }
  claim never panics

  id = ids.unused(@stores.keys())
  @stores[id] = store
  id
}

pub fn Register.remove_samples(edit self) {
  claim every id: StoreId {
    @stores.has(id) == ((old @stores).get(id) is some(store) and not store.is_sample)
  }

  // Nothing that the user recorded is lost or changed.
  claim @target_minutes == old @target_minutes
  claim every id, store in old @stores {
    store.is_sample or (@stores.get(id) is some(kept) and identical(kept, store))
  }

  @stores.retain((_, store) => not store.is_sample)
}

// Names that differ only in case or in their outer spaces would be mixed up.
pub fn is_same_name(a: Str, b: Str) -> Bool { unicode.name_key(a) == unicode.name_key(b) }

// A name that two stores have, or two items or two services of one store.
pub type Clash =
  | stores(name: Text)
  | items(store: Text, name: Text)
  | services(store: Text, name: Text)

// Restore refuses a file that has a clash. Reading a Register doesn't, since a browser may hold one
// that an earlier version restored, and would lose it all.
pub fn Register.name_clash(self) -> Clash? {
  claim if result is none { has_distinct_names(self) }

  if repeated(@stores.values().map(store => store.name)) is some(name) { return :stores(name) }
  for _, store in @stores {
    if repeated(store.wiring.items.values().map(item => item.name)) is some(name) {
      return :items(store.name, name)
    }

    if repeated(store.services.map(service => service.name)) is some(name) {
      return :services(store.name, name)
    }
  }

  none
}

spec fn has_distinct_names(register: Register) -> Bool {
  are_distinct(register.stores.values().map(store => store.name))
    and every _, store in register.stores {
      are_distinct(store.wiring.items.values().map(item => item.name))
        and are_distinct(store.services.map(service => service.name))
    }
}

spec fn are_distinct(names: [Name]) -> Bool {
  every j, later in names {
    every i in 0..j { not is_same_name(names[i], later) }
  }
}

fn repeated(names: [Name]) -> Text? {
  claim if result is none { are_distinct(names) }

  var seen = Set<Text>()
  for name in names {
    if not seen.add(unicode.name_key(name)) { return name }
  }

  none
}
