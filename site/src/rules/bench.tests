// The one way for a test to build a store. Start with `new`, add batteries, strips and devices, and
// then call `store_of` if the test needs services or lanes. Each plug goes in the first free outlet
// of its feed, and an item with no name is called by its number, as in "Item 3". shops.tests has
// the stores that are ready made.
import random
import ./equipment { Bank, Battery, Cord, Device, Id, Item, Kind, Name, Outlet, Plug }
import ./equipment { OutletCount, Percent, SurgeCount, WattHours, Watts }
import ./store { LaneName, Store }
import ./wiring { Wiring }

pub const wall = 0

// This has just one wall socket, whose number is `wall`.
pub fn new(outlets: OutletCount = 8) -> Wiring {
  var wiring = Wiring()
  wiring.put(wall, Item { name: "Wall", kind: :wall(outlets) })
  wiring
}

// Adds any item, and leaves it unplugged.
pub fn add(edit wiring: Wiring, kind: Kind, name: Str? = none) -> ignorable Id {
  id = wiring.items.size
  wiring.put(id, Item { name: Name(name else "Item {id}"), kind })
  id
}

pub fn plug(edit wiring: Wiring, item: Id, feed: Id, cord: Cord = :a, bank: Bank = :main) {
  number = List
      .filled_by(8, n => n + 1)
      .first_where(n => wiring.occupant(Outlet { item: feed, number: n, bank }) is none)
    else panic("the feed is full")
  wiring.connect(Plug { item, cord }, Outlet { item: feed, number, bank })
}

// The figures that a battery has, unless the test gives its own.
pub table Model | rated_watts: Watts | outlets: OutletCount | surge_outlets: SurgeCount {
  large         | 1000               | 4                    | 2
  plain         | 600                | 4                    | 0
  small         | 600                | 2                    | 1
}

pub fn battery(
  edit wiring: Wiring,
  watt_hours: WattHours,
  feed: Id? = wall,
  name: Str? = none,
  model: Model = :large,
  rated_watts: Watts? = none,
  outlets: OutletCount? = none,
  health: Percent = 100,
) -> ignorable Id {
  figures = Battery {
    watt_hours,
    health,
    rated_watts: rated_watts else model.rated_watts,
    outlets: outlets else model.outlets,
    surge_outlets: model.surge_outlets,
  }

  id = add(edit wiring, :battery(figures), name: name)
  if feed is some(from) { plug(edit wiring, id, from) }
  id
}

pub fn strip(edit wiring: Wiring, feed: Id, name: Str? = none, outlets: OutletCount = 4) -> Id {
  id = add(edit wiring, :strip(outlets), name: name)
  plug(edit wiring, id, feed)
  id
}

pub fn device(
  edit wiring: Wiring,
  watts: Watts,
  feed: Id,
  name: Str? = none,
  second_feed: Id? = none,
  bank: Bank = :main,
) -> ignorable Id {
  kind = Kind.device(Device { watts, has_two_cords: second_feed is not none })
  id = add(edit wiring, kind, name: name)
  plug(edit wiring, id, feed, bank: bank)
  if second_feed is some(second) { plug(edit wiring, id, second, cord: :b) }
  id
}

// A small tangle, with up to three wall sockets, chains, loose plugs and overloads. Its batteries
// are soon empty.
pub fn random_wiring(seed: u32) -> Wiring {
  var rng = random.new(seed), wiring = new()
  for _ in 0..1 + rng.below(4) {
    (watt_hours, health) = (1 + rng.below(3), rng.below(5) * 25)
    rated_watts = 60 + rng.below(200)
    add(edit wiring, :battery(Battery {
      watt_hours,
      health,
      rated_watts,
      outlets: 4,
      surge_outlets: 1,
    }))
  }

  for _ in 0..rng.below(3) { add(edit wiring, :strip(3)) }
  for _ in 0..rng.below(3) { add(edit wiring, :wall(2)) }
  for _ in 0..1 + rng.below(6) {
    (watts, has_two_cords) = (10 + rng.below(80), rng.below(2) == 0)
    add(edit wiring, :device(Device { watts, has_two_cords }))
  }

  outlets = wiring.all_outlets()
  for loose in wiring.all_plugs() {
    allowed = outlets.filter(outlet => wiring.objection(loose, outlet) is none)
    if allowed.is_empty() or rng.below(12) == 0 { continue }
    wiring.connect(loose, allowed[rng.below(allowed.size)])
  }

  wiring
}

pub fn store_of(wiring: Wiring, checkout: [Id], name: Name = "Bench") -> Store {
  var store = Store(name)
  for id, item in wiring.items { store.put_item(id, item) }
  for placed, outlet in wiring.plugs { store.connect(placed, outlet) }
  store.set_needs("Checkout", checkout)
  store
}

// The lanes are called "Lane 1", "Lane 2" and so on.
pub fn add_lane(edit store: Store, needs: [Id]) {
  name = LaneName("Lane {store.lanes.size + 1}")
  store.add_lane(name)
  store.set_lane_devices(name, needs)
}

pub fn id_of(store: Store, name: Str) -> Id {
  store.wiring.items.keys().first_where(id => store.name_of(id) == name) else panic("no such item")
}
