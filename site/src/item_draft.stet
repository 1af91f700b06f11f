// An item as it stands in its form, where any field may be blank.
import ./rules/equipment { Battery, Cord, Device, Id, Item, Kind, Name, Outlet, OutletCount }
import ./rules/equipment { Percent, Plug, Role, SurgeCount, WattHours, Watts }
import ./rules/store { Store }

pub table Sort | label: Str    | noun: Str {
  device       | "Device"      | "device"
  battery      | "Battery"     | "battery"
  strip        | "Power strip" | "power strip"
  wall         | "Wall socket" | "wall socket"
}

pub table sort_of(kind: Kind) -> Sort {
  :device(_)  => :device
  :battery(_) => :battery
  :strip(_)   => :strip
  :wall(_)    => :wall
}

// `watts` is what a device uses, or what a battery is rated for.
pub data ItemDraft {
  sort: Sort,
  name: Text = "",
  role: Role = :other,
  watts: Watts? = none,
  has_two_cords: Bool = false,
  watt_hours: WattHours? = none,
  health: Percent? = 100,
  outlets: OutletCount? = 4,
  surge_outlets: SurgeCount? = 0,
  outlet_a: Outlet? = none,
  outlet_b: Outlet? = none,
}

pub fn ItemDraft.of(store: Store, id: Id) -> ItemDraft {
  item = store.wiring.items[id]
  base = ItemDraft {
    sort: sort_of(item.kind),
    name: item.name,
    outlet_a: store.wiring.plugs.get(Plug { item: id, cord: :a }),
    outlet_b: store.wiring.plugs.get(Plug { item: id, cord: :b }),
  }

  match item.kind {
    :wall(outlets) | :strip(outlets) => ItemDraft { ..base, outlets }
    :device(Device { watts, has_two_cords, role }) => ItemDraft {
      ..base,
      watts,
      has_two_cords,
      role,
    }
    :battery(Battery { watt_hours, health, rated_watts, outlets, surge_outlets }) => ItemDraft {
      ..base,
      watt_hours,
      health,
      watts: rated_watts,
      outlets,
      surge_outlets,
    }
  }
}

// This is none while a field that the item needs is blank.
pub fn ItemDraft.item(self, name: Name) -> Item? {
  kind: Kind = match @sort {
    :wall => :wall(try @outlets)
    :strip => :strip(try @outlets)
    :device => :device(Device { watts: try @watts, has_two_cords: @has_two_cords, role: @role })
    :battery => :battery(Battery {
      watt_hours: try @watt_hours,
      health: try @health,
      rated_watts: try @watts,
      outlets: try @outlets,
      surge_outlets: try @surge_outlets,
    })
  }

  Item { name, kind }
}

// An open form. `item` is none for a new one, and `start` is what the form began with.
pub data Editing { item: Id?, start: ItemDraft }

// Another tab has changed the item since its form was opened.
pub data Outdated {}

// A form has every field of its item, so saving an outdated one would bring their old values back.
pub fn Editing.save(self, edit store: Store, draft: ItemDraft, item: Item) {
  // Whatever happened while the form was open, a plug only moves if its own field was changed.
  claim every plug, outlet in (old store).wiring.plugs {
    is_edited = @item == plug.item
      and (draft.outlet_of(plug.cord) != @start.outlet_of(plug.cord)
        or not item.kind.has_cord(plug.cord))
    fails or is_edited or store.wiring.plugs.get(plug) == outlet
  }

  // Nothing else changes, and a new item takes no other's place.
  claim store.changes_only_wiring(old store)
  claim every other, was in (old store).wiring.items {
    @item == other
      or (store.wiring.items.get(other) == was and every cord: Cord {
        plug = Plug { item: other, cord }
        store.wiring.plugs.get(plug) == (old store).wiring.plugs.get(plug)
      })
  }

  id = @item else return draft.apply(edit store, store.unused_id(), item)
  if not store.wiring.items.has(id) or ItemDraft.of(store, id) != @start { fail Outdated {} }
  draft.apply(edit store, id, item)
}

// Records the item, with its cords where the form has them.
fn ItemDraft.apply(self, edit store: Store, id: Id, item: Item) {
  claim if succeeds {
    store.wiring.items.get(id) == item and every cord: Cord {
      store.wiring.plugs.get(Plug { item: id, cord })
        == if item.kind.has_cord(cord) { @outlet_of(cord) } else { none }
    }
  }

  // Saving one item's form moves no other item's plug, and changes nothing else.
  claim store.changes_only_wiring(old store)
  claim every other: Id {
    other == id or store.wiring.items.get(other) == (old store).wiring.items.get(other)
  }

  claim every plug: Plug {
    plug.item == id or store.wiring.plugs.get(plug) == (old store).wiring.plugs.get(plug)
  }

  for cord in Cord.all { store.disconnect(Plug { item: id, cord }) }
  store.put_item(id, item)
  for plug in item.kind.plugs(id) {
    if @outlet_of(plug.cord) is some(outlet) { store.connect(plug, outlet) }
  }
}

fn ItemDraft.outlet_of(self, cord: Cord) -> Outlet? {
  if cord == :a { @outlet_a } else { @outlet_b }
}

// The outlets that an item could use: those that are free or its own, and that it doesn't feed.
pub fn outlets_for(store: Store, id: Id?) -> List<Outlet> {
  wiring = store.wiring
  wiring.all_outlets().filter(outlet => {
    is_taken = wiring.occupant(outlet) is some(plug) and id != plug.item
    not is_taken and not wiring.upstream(outlet).any(step => id == step.item)
  })
}
