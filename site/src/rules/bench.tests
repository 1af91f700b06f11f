// A short way for tests to wire up equipment. Each item goes in the first free outlet of its feed.
import random
import ./equipment { Bank, Battery, Cord, Device, Id, Item, Kind, Outlet, Plug }
import ./equipment { Percent, WattHours, Watts }
import ./store { LaneName, Store }
import ./wiring { Wiring }

pub const wall = 0

pub fn new() -> Wiring {
  var wiring = Wiring()
  wiring.put(wall, Item { name: "Wall", kind: :wall(8) })
  wiring
}

pub fn add(edit wiring: Wiring, kind: Kind) -> Id {
  id = wiring.items.size
  wiring.put(id, Item { name: "Item {id}", kind })
  id
}

pub fn plug(edit wiring: Wiring, item: Id, feed: Id, cord: Cord = :a, bank: Bank = :main) {
  number = List
      .filled_by(8, n => n + 1)
      .first_where(n => wiring.occupant(Outlet { item: feed, number: n, bank }) is none)
    else panic("the feed is full")
  wiring.connect(Plug { item, cord }, Outlet { item: feed, number, bank })
}

pub fn battery(
  edit wiring: Wiring,
  watt_hours: WattHours,
  feed: Id? = wall,
  rated_watts: Watts = 1000,
  health: Percent = 100,
) -> Id {
  id = add(edit wiring, :battery(Battery {
    watt_hours,
    health,
    rated_watts,
    outlets: 4,
    surge_outlets: 2,
  }))

  if feed is some(from) { plug(edit wiring, id, from) }
  id
}

pub fn strip(edit wiring: Wiring, feed: Id) -> Id {
  id = add(edit wiring, :strip(4))
  plug(edit wiring, id, feed)
  id
}

pub fn device(
  edit wiring: Wiring,
  watts: Watts,
  feed: Id,
  second_feed: Id? = none,
  bank: Bank = :main,
) -> Id {
  id = add(edit wiring, :device(Device { watts, has_two_cords: second_feed is not none }))
  plug(edit wiring, id, feed, bank: bank)
  if second_feed is some(second) { plug(edit wiring, id, second, cord: :b) }
  id
}

// A small tangle, with up to three wall sockets, chains, loose plugs and overloads. Its batteries
// are soon empty.
pub fn random_wiring(seed: u32) -> Wiring {
  var rng = random.new(seed), wiring = new()
  for _ in 0..1 + rng.below(4) {
    (watt_hours, health) = (1 + rng.below(3), rng.below(5) * 25)
    rated_watts = 60 + rng.below(200)
    _ = add(edit wiring, :battery(Battery {
      watt_hours,
      health,
      rated_watts,
      outlets: 4,
      surge_outlets: 1,
    }))
  }

  for _ in 0..rng.below(3) { _ = add(edit wiring, :strip(3)) }
  for _ in 0..rng.below(3) { _ = add(edit wiring, :wall(2)) }
  for _ in 0..1 + rng.below(6) {
    (watts, has_two_cords) = (10 + rng.below(80), rng.below(2) == 0)
    _ = add(edit wiring, :device(Device { watts, has_two_cords }))
  }

  outlets = wiring.all_outlets()
  for loose in wiring.all_plugs() {
    allowed = outlets.filter(outlet => wiring.objection(loose, outlet) is none)
    if allowed.is_empty() or rng.below(12) == 0 { continue }
    wiring.connect(loose, allowed[rng.below(allowed.size)])
  }

  wiring
}

pub fn store_of(wiring: Wiring, checkout: [Id]) -> Store {
  var store = Store("Bench")
  for id, item in wiring.items { store.put_item(id, item) }
  for placed, outlet in wiring.plugs { store.connect(placed, outlet) }
  store.set_needs("Checkout", checkout)
  store
}

pub fn add_lane(edit store: Store, needs: [Id]) {
  name = LaneName("Lane {store.lanes.size + 1}")
  store.add_lane(name)
  store.set_lane_devices(name, needs)
}
