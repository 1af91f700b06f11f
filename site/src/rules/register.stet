// Every store, and the target that they're all held to. This is what's saved and exported.
import json { Json }
import unicode
import ./ids
import ./outage { Seconds }
import ./store { Store }

pub type StoreId = Int
pub type TargetMinutes = Int where 1 <= it <= 1440, "Enter a whole number from 1 to 1,440."

pub data Register { target_minutes: TargetMinutes, stores: Map<StoreId, Store> }
pub Register is Json

pub fn Register.target(self) -> Seconds { @target_minutes * 60 }

pub fn Register.add(edit self, store: Store) -> ignorable StoreId {
  // The store goes last, and no other is overwritten or changed.
  claim not (old @stores).has(result) and @stores.keys() == (old @stores).keys() + [result]
  claim identical(@stores[result], store) and @target_minutes == old @target_minutes
  claim every id, other in old @stores { @stores.get(id) is some(kept) and identical(kept, other) }
  claim never panics

  id = ids.unused(@stores.keys())
  @stores[id] = store
  id
}

// Names that differ only in case or in their outer spaces would be mixed up.
pub fn is_same_name(a: Str, b: Str) -> Bool { unicode.name_key(a) == unicode.name_key(b) }
