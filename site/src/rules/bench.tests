// A short way for tests to wire up equipment. Each item goes in the first free outlet of its feed.
import ./equipment { Bank, Battery, Cord, Device, Id, Item, Kind, Outlet, Plug }
import ./equipment { Percent, WattHours, Watts }
import ./wiring { Wiring }

pub const wall = 0

pub fn new() -> Wiring {
  var wiring = Wiring()
  wiring.put(wall, Item { name: "Wall", kind: :wall(8) })
  wiring
}

pub fn add(edit wiring: Wiring, kind: Kind) -> Id {
  id = wiring.items.size
  wiring.put(id, Item { name: "Item {id}", kind })
  id
}

pub fn plug(edit wiring: Wiring, item: Id, feed: Id, cord: Cord = :a, bank: Bank = :main) {
  number = List
      .filled_by(8, n => n + 1)
      .first_where(n => wiring.occupant(Outlet { item: feed, number: n, bank }) is none)
    else panic("the feed is full")
  wiring.connect(Plug { item, cord }, Outlet { item: feed, number, bank })
}

pub fn battery(
  edit wiring: Wiring,
  watt_hours: WattHours,
  feed: Id? = wall,
  rated_watts: Watts = 1000,
  health: Percent = 100,
) -> Id {
  id = add(edit wiring, :battery(Battery {
    watt_hours,
    health,
    rated_watts,
    outlets: 4,
    surge_outlets: 2,
  }))

  if feed is some(from) { plug(edit wiring, id, from) }
  id
}

pub fn strip(edit wiring: Wiring, feed: Id) -> Id {
  id = add(edit wiring, :strip(4))
  plug(edit wiring, id, feed)
  id
}

pub fn device(
  edit wiring: Wiring,
  watts: Watts,
  feed: Id,
  second_feed: Id? = none,
  bank: Bank = :main,
) -> Id {
  id = add(edit wiring, :device(Device { watts, has_two_cords: second_feed is not none }))
  plug(edit wiring, id, feed, bank: bank)
  if second_feed is some(second) { plug(edit wiring, id, second, cord: :b) }
  id
}
