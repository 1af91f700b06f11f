// Ready-made stores, built on the bench. They're small, so their times are easily worked out by
// hand.
import random
import ./bench { wall }
import ./equipment { Id, Percent, WattHours, Watts }
import ./store { LanesNeeded, Service, Store }

pub fn empty_shop() -> Store { bench.store_of(bench.new(), []) }

// The lanes last 1 h, 45 min and 6 min, and the server lasts 36 s for each of the rack's
// watt-hours.
pub fn three_lanes(needed: LanesNeeded, rack: WattHours = 200) -> Store {
  var wiring = bench.new(), batteries = List<Id>(), lanes = List<List<Id>>()
  rack_ups = bench.battery(edit wiring, rack, name: "Rack UPS", model: :plain)
  for at, watt_hours in [100, 75, 10] {
    batteries.push(bench.battery(edit wiring, watt_hours, name: "UPS {at + 1}", model: :plain))
  }

  server = bench.device(edit wiring, 100, rack_ups, name: "Server")
  for at, ups in batteries {
    till = bench.device(edit wiring, 80, ups, name: "Till {at + 1}")
    printer = bench.device(edit wiring, 20, ups, name: "Printer {at + 1}")
    lanes.push([till, printer])
  }

  var store = bench.store_of(wiring, [server], name: "High Street")
  for lane in lanes { bench.add_lane(edit store, lane) }
  store.set_lanes_needed(needed)
  store
}

// One lane's till has a battery, and so does the other's printer.
pub fn crossed_lanes(is_full: Bool = false) -> Store {
  var wiring = bench.new()
  ups = bench.battery(edit wiring, 100, name: "UPS", model: if is_full { :small } else { :plain })
  till_1 = bench.device(edit wiring, 80, ups, name: "Till 1")
  printer_1 = bench.device(edit wiring, 20, wall, name: "Printer 1")
  till_2 = bench.device(edit wiring, 80, wall, name: "Till 2")
  printer_2 = bench.device(edit wiring, 20, ups, name: "Printer 2")

  var store = bench.store_of(wiring, [])
  bench.add_lane(edit store, [till_1, printer_1])
  bench.add_lane(edit store, [till_2, printer_2])
  store
}

pub fn shared_printer() -> Store {
  var wiring = bench.new()
  ups = bench.battery(edit wiring, 200, name: "UPS", model: :plain)
  small_ups = bench.battery(edit wiring, 10, name: "Small UPS", model: :plain)
  till_1 = bench.device(edit wiring, 80, ups, name: "Till 1")
  printer = bench.device(edit wiring, 20, small_ups, name: "Printer")
  till_2 = bench.device(edit wiring, 80, ups, name: "Till 2")

  var store = bench.store_of(wiring, [])
  for till in [till_1, till_2] { bench.add_lane(edit store, [till, printer]) }
  store
}

// The second lane's till shares a strip with a lamp, and Returns needs that till too.
pub fn till_on_a_strip(needed: LanesNeeded) -> Store {
  var wiring = bench.new()
  ups = bench.battery(edit wiring, 60, name: "UPS", model: :plain)
  till_1 = bench.device(edit wiring, 100, ups, name: "Till 1")
  strip = bench.strip(edit wiring, ups, name: "Strip")
  till_2 = bench.device(edit wiring, 130, strip, name: "Till 2")
  bench.device(edit wiring, 10, strip, name: "Lamp")

  var store = bench.store_of(wiring, [])
  for till in [till_1, till_2] { bench.add_lane(edit store, [till]) }
  store.add_service(Service { name: "Returns", needs: [till_2] })
  store.set_lanes_needed(needed)
  store
}

pub fn all_in_the_wall(needed: LanesNeeded) -> Store {
  var wiring = bench.new()
  bench.battery(edit wiring, 100, name: "UPS", model: :plain)
  till_1 = bench.device(edit wiring, 80, wall, name: "Till 1")
  printer_1 = bench.device(edit wiring, 20, wall, name: "Printer 1")
  scanner_1 = bench.device(edit wiring, 10, wall, name: "Scanner 1")
  till_2 = bench.device(edit wiring, 80, wall, name: "Till 2")
  printer_2 = bench.device(edit wiring, 20, wall, name: "Printer 2")

  var store = bench.store_of(wiring, [])
  bench.add_lane(edit store, [till_1, printer_1, scanner_1])
  bench.add_lane(edit store, [till_2, printer_2])
  store.set_lanes_needed(needed)
  store
}

// The battery is full, with a label printer where the switch should be.
pub fn full_battery(has_strip: Bool = false) -> Store {
  var wiring = bench.new()
  ups = bench.battery(edit wiring, 100, name: "UPS", model: :small)
  server = bench.device(edit wiring, 100, ups, name: "Server")
  bench.device(edit wiring, 100, ups, name: "Label printer")
  feed = if has_strip { bench.strip(edit wiring, wall, name: "Strip") } else { wall }
  switch = bench.device(edit wiring, 50, feed, name: "Switch")
  if has_strip { bench.device(edit wiring, 50, feed, name: "Lamp") }
  bench.store_of(wiring, [server, switch])
}

pub fn server_on_two_batteries() -> Store {
  var wiring = bench.new()
  first = bench.battery(edit wiring, 100, name: "UPS 1", model: :small)
  second = bench.battery(edit wiring, 100, name: "UPS 2", model: :small)
  bench.device(edit wiring, 101, first, name: "Server", second_feed: second)
  bench.store_of(wiring, [])
}

// The server has one cord in Old, and shares the till's battery with the other. The only free
// outlet is Small's.
pub fn server_on_an_old_battery(
  old_health: Percent,
  old_rating: Watts,
  small_rating: Watts,
) -> Store {
  var wiring = bench.new(outlets: 3)
  old_ups = bench.battery(
    edit wiring,
    100,
    name: "Old",
    model: :plain,
    rated_watts: old_rating,
    outlets: 1,
    health: old_health,
  )
  ups = bench.battery(edit wiring, 100, name: "UPS", model: :plain, outlets: 2)
  small_ups = bench.battery(
    edit wiring,
    100,
    name: "Small",
    model: :plain,
    rated_watts: small_rating,
    outlets: 2,
  )
  till = bench.device(edit wiring, 100, ups, name: "Till")
  bench.device(edit wiring, 8, small_ups, name: "Fridge monitor")
  bench.device(edit wiring, 240, old_ups, name: "Server", second_feed: ups)
  bench.store_of(wiring, [till])
}

// Up to four lanes on a random wiring. They may be empty, or too few, and share devices with each
// other, with checkout's own list and with another service.
pub fn random_shop(seed: u32) -> Store {
  var rng = random.new(seed), store = bench.store_of(bench.random_wiring(seed), [])
  var devices = store.wiring.items.filter((_, item) => item.kind is :device(_)).keys()
  rng.shuffle(edit devices)
  store.set_needs("Checkout", devices.first_items(rng.below(3)))
  rng.shuffle(edit devices)
  store.add_service(Service { name: "Cards", needs: devices.first_items(1) })
  for _ in 0..1 + rng.below(4) {
    rng.shuffle(edit devices)
    bench.add_lane(
      edit store,
      devices.first_items(if rng.below(8) == 0 { 0 } else { 1 + rng.below(3) }),
    )
  }

  store.set_lanes_needed(1 + rng.below(store.lanes.size))
  store
}
