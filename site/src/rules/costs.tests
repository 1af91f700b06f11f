// A move's costs are compared with a model, for every plug in every outlet of a random store.
import random
import ./bench
import ./equipment { Bank, Cord, Device, Item, Plug }
import ./snapshot { Snapshot }
import ./store { Service }
import ./wiring { moved }

fn all_moves(wiring: Wiring) -> List<Wiring> {
  outlets = wiring.all_outlets()
  wiring.all_plugs().flat_map(plug => outlets.filter_map(to => moved(wiring, plug, to)))
}

fn devices_of(wiring: Wiring) -> List<Id> {
  wiring.items.filter((_, item) => item.kind is :device(_)).keys()
}

// The first moment at which the board shows each device as off.
fn dark_times(wiring: Wiring) -> Map<Id, Seconds> {
  outage = forecast(wiring)
  var times = Map<Id, Seconds>()
  for time in [0] + outage.phases.map(phase => phase.end) {
    board = Snapshot.at(outage, time)
    for id in devices_of(wiring) {
      if not times.has(id) and not board.is_powered(wiring, id) { times[id] = time }
    }
  }

  times
}

test "just the unlisted devices that would go dark sooner are reported" (seed: u32) {
  wiring = bench.random_wiring(seed)
  var rng = random.new(seed), unlisted = List<Id>(), checkout = List<Id>(), cards = List<Id>()
  var lane = List<Id>()
  for id in devices_of(wiring) {
    match rng.below(6) {
      0 => checkout.push(id)
      1 => cards.push(id)
      2 => lane.push(id)
      else => unlisted.push(id)
    }
  }

  var store = bench.store_of(wiring, checkout)
  store.add_service(Service { name: "Cards", needs: cards })
  bench.add_lane(edit store, lane)
  was = dark_times(wiring)
  for after in all_moves(wiring) {
    now = dark_times(after)
    expect unlisted_cuts(store, after) == unlisted
      .filter(id => now[id] < was[id])
      .map(id => Cut { name: "Item {id}", stop: now[id] })
  }
}

test "devices come in the order they were recorded, whatever their numbers or outlets" {
  var wiring = bench.new()
  strip = bench.strip(edit wiring, bench.battery(edit wiring, 100))
  for id in [30, 10, 20] {
    wiring.put(id, Item { name: "Item {id}", kind: :device(Device { watts: 10 }) })
  }

  for id in [20, 30, 10] { bench.plug(edit wiring, id, strip) }
  store = bench.store_of(wiring, [])
  bench.plug(edit wiring, strip, bench.wall)
  expect unlisted_cuts(store, wiring).map(cut => cut.name) == ["Item 30", "Item 10", "Item 20"]
}

// The batteries that could power a cord. This is none if the cord doesn't lead to a wall socket.
fn backers(wiring: Wiring, plug: Plug) -> List<Id>? {
  outlet = try wiring.plugs.get(plug)
  kind = wiring.items[outlet.item].kind
  if kind is :wall(_) { return [] }
  var found = try backers(wiring, Plug { item: outlet.item })
  if kind is :battery(_) and outlet.bank == :main { found.push(outlet.item) }
  found
}

// Whichever item goes bad, the device has a cord with backup that doesn't depend on it.
fn outlives_any_battery(wiring: Wiring, device: Id) -> Bool {
  cords = Cord.all.filter_map(cord => backers(wiring, Plug { item: device, cord }))
  wiring.items.keys().all(bad => cords.any(behind => not behind.is_empty() and not behind.has(bad)))
}

test "just the devices that one bad battery could newly stop are reported" (seed: u32) {
  wiring = bench.random_wiring(seed)
  safe = devices_of(wiring).filter(id => outlives_any_battery(wiring, id))
  for after in all_moves(wiring) {
    expect left_on_one_battery(wiring, after)
      == safe.filter(id => not outlives_any_battery(after, id))
  }
}

test "a cord has no battery of its own in a chain, a surge-only outlet or an unplugged battery" {
  var wiring = bench.new()
  (first, second) = (bench.battery(edit wiring, 100), bench.battery(edit wiring, 100))
  chained = bench.battery(edit wiring, 100, feed: second)
  unplugged = bench.battery(edit wiring, 100, feed: none)
  worn_out = bench.battery(edit wiring, 100, health: 0)
  server = bench.device(edit wiring, 100, first, second_feed: second)
  before = copy wiring

  (feed, bank, is_left_on_one) = each(
    (chained, Bank.main, true),
    (first, Bank.surge, true),
    (unplugged, Bank.main, true),
    (worn_out, Bank.main, false),
  )
  bench.plug(edit wiring, server, feed, bank: bank)
  expect left_on_one_battery(before, wiring).has(server) == is_left_on_one
}
