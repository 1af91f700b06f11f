// Small stores, whose times are easily worked out by hand.
import random
import ./bench
import ./equipment { Battery, Device, Id, Item, Kind, Name, Outlet, Plug, WattHours, Watts }
import ./equipment { OutletCount, Percent }
import ./store { LanesNeeded, Service, Store }

pub fn id_of(store: Store, name: Str) -> Id {
  store.wiring.items.keys().first_where(id => store.name_of(id) == name) else panic("no such item")
}

fn ids_of(store: Store, names: [Str]) -> List<Id> { names.map(name => id_of(store, name)) }

pub fn empty_shop() -> Store { bench.store_of(bench.new(), []) }

// The item goes in the first free outlet of its feed.
fn install(edit store: Store, name: Str, kind: Kind, feed: Str) {
  (id, item) = (store.unused_id(), id_of(store, feed))
  store.put_item(id, Item { name: Name(name), kind })
  number = 1 + store.wiring.plugs.count((_, outlet) => outlet.item == item)
  store.connect(Plug { item: id }, Outlet { item, number })
}

pub fn add_ups(edit store: Store, name: Str, watt_hours: WattHours) {
  battery = Battery { watt_hours, health: 100, rated_watts: 600, outlets: 4, surge_outlets: 0 }
  install(edit store, name, :battery(battery), "Wall")
}

pub fn add_device(edit store: Store, name: Str, watts: Watts, feed: Str) {
  install(edit store, name, :device(Device { watts }), feed)
}

pub fn add_lane(edit store: Store, devices: [Str]) {
  needs = ids_of(store, devices)
  bench.add_lane(edit store, needs)
}

// The lanes last 1 h, 45 min and 6 min, and the server lasts 36 s for each of the rack's
// watt-hours.
pub fn three_lanes(needed: LanesNeeded, rack: WattHours = 200) -> Store {
  var store = empty_shop()
  add_ups(edit store, "Rack UPS", rack)
  for index, watt_hours in [100, 75, 10] { add_ups(edit store, "UPS {index + 1}", watt_hours) }
  add_device(edit store, "Server", 100, "Rack UPS")
  store.set_needs("Checkout", ids_of(store, ["Server"]))
  for n in 1..=3 {
    add_device(edit store, "Till {n}", 80, "UPS {n}")
    add_device(edit store, "Printer {n}", 20, "UPS {n}")
    add_lane(edit store, ["Till {n}", "Printer {n}"])
  }

  store.set_lanes_needed(needed)
  store.rename("High Street")
  store
}

// One lane's till has a battery, and so does the other's printer.
pub fn crossed_lanes(is_full: Bool = false) -> Store {
  var store = empty_shop()
  if is_full { add_small_ups(edit store, "UPS") } else { add_ups(edit store, "UPS", 100) }
  add_device(edit store, "Till 1", 80, "UPS")
  add_device(edit store, "Printer 1", 20, "Wall")
  add_device(edit store, "Till 2", 80, "Wall")
  add_device(edit store, "Printer 2", 20, "UPS")
  for n in 1..=2 { add_lane(edit store, ["Till {n}", "Printer {n}"]) }
  store
}

pub fn shared_printer() -> Store {
  var store = empty_shop()
  add_ups(edit store, "UPS", 200)
  add_ups(edit store, "Small UPS", 10)
  add_device(edit store, "Till 1", 80, "UPS")
  add_device(edit store, "Printer", 20, "Small UPS")
  add_device(edit store, "Till 2", 80, "UPS")
  for n in 1..=2 { add_lane(edit store, ["Till {n}", "Printer"]) }
  store
}

// The second lane's till shares a strip with a lamp, and Returns needs that till too.
pub fn till_on_a_strip(needed: LanesNeeded) -> Store {
  var store = empty_shop()
  add_ups(edit store, "UPS", 60)
  add_device(edit store, "Till 1", 100, "UPS")
  install(edit store, "Strip", :strip(4), "UPS")
  add_device(edit store, "Till 2", 130, "Strip")
  add_device(edit store, "Lamp", 10, "Strip")
  for n in 1..=2 { add_lane(edit store, ["Till {n}"]) }
  store.add_service(Service { name: "Returns", needs: ids_of(store, ["Till 2"]) })
  store.set_lanes_needed(needed)
  store
}

pub fn all_in_the_wall(needed: LanesNeeded) -> Store {
  var store = empty_shop()
  add_ups(edit store, "UPS", 100)
  devices = [
    ("Till 1", 80), ("Printer 1", 20), ("Scanner 1", 10), ("Till 2", 80), ("Printer 2", 20),
  ]
  for (name, watts) in devices { add_device(edit store, name, watts, "Wall") }
  add_lane(edit store, ["Till 1", "Printer 1", "Scanner 1"])
  add_lane(edit store, ["Till 2", "Printer 2"])
  store.set_lanes_needed(needed)
  store
}

pub fn add_small_ups(edit store: Store, name: Str) {
  battery = Battery { watt_hours: 100, health: 100, rated_watts: 600, outlets: 2, surge_outlets: 1 }
  install(edit store, name, :battery(battery), "Wall")
}

// The battery is full, with a label printer where the switch should be.
pub fn full_battery(has_strip: Bool = false) -> Store {
  var store = empty_shop()
  add_small_ups(edit store, "UPS")
  add_device(edit store, "Server", 100, "UPS")
  add_device(edit store, "Label printer", 100, "UPS")
  if has_strip {
    install(edit store, "Strip", :strip(4), "Wall")
    for name in ["Switch", "Lamp"] { add_device(edit store, name, 50, "Strip") }
  } else {
    add_device(edit store, "Switch", 50, "Wall")
  }

  store.set_needs("Checkout", ids_of(store, ["Server", "Switch"]))
  store
}

pub fn server_on_two_batteries() -> Store {
  var store = empty_shop()
  for n in 1..=2 { add_small_ups(edit store, "UPS {n}") }
  install(edit store, "Server", :device(Device { watts: 101, has_two_cords: true }), "UPS 1")
  (server, second) = (id_of(store, "Server"), id_of(store, "UPS 2"))
  store.connect(Plug { item: server, cord: :b }, Outlet { item: second, number: 1 })
  store
}

fn ups(outlets: OutletCount, health: Percent = 100, rated_watts: Watts = 600) -> Kind {
  :battery(Battery { watt_hours: 100, health, rated_watts, outlets, surge_outlets: 0 })
}

// The server has one cord in Old, and shares the till's battery with the other. The only free
// outlet is Small's.
pub fn server_on_an_old_battery(
  old_health: Percent,
  old_rating: Watts,
  small_rating: Watts,
) -> Store {
  var store = empty_shop()
  store.put_item(bench.wall, Item { name: "Wall", kind: :wall(3) })
  install(edit store, "Old", ups(1, health: old_health, rated_watts: old_rating), "Wall")
  install(edit store, "UPS", ups(2), "Wall")
  install(edit store, "Small", ups(2, rated_watts: small_rating), "Wall")
  add_device(edit store, "Till", 100, "UPS")
  add_device(edit store, "Fridge monitor", 8, "Small")
  install(edit store, "Server", :device(Device { watts: 240, has_two_cords: true }), "Old")
  (server, second) = (id_of(store, "Server"), id_of(store, "UPS"))
  store.connect(Plug { item: server, cord: :b }, Outlet { item: second, number: 2 })
  store.set_needs("Checkout", ids_of(store, ["Till"]))
  store
}

// Up to four lanes on a random wiring. They may be empty, or too few, and share devices with each
// other, with checkout's own list and with another service.
pub fn random_shop(seed: u32) -> Store {
  var rng = random.new(seed), store = bench.store_of(bench.random_wiring(seed), [])
  var devices = store.wiring.items.filter((_, item) => item.kind is :device(_)).keys()
  rng.shuffle(edit devices)
  store.set_needs("Checkout", devices.first_items(rng.below(3)))
  rng.shuffle(edit devices)
  store.add_service(Service { name: "Cards", needs: devices.first_items(1) })
  for _ in 0..1 + rng.below(4) {
    rng.shuffle(edit devices)
    bench.add_lane(
      edit store,
      devices.first_items(if rng.below(8) == 0 { 0 } else { 1 + rng.below(3) }),
    )
  }

  store.set_lanes_needed(1 + rng.below(store.lanes.size))
  store
}
