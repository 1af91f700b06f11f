import ./bench
import ./equipment { Cord, Plug }
import ./wiring { Wiring }

fn stops(wiring: Wiring) -> List<Seconds> {
  outage = Outage.of(Circuit.of(wiring))
  outage.circuit.loads.map(load => outage.stop_of(load))
}

test "a server has an hour while the switch in the wall has nothing" {
  var wiring = bench.new()
  bench.device(edit wiring, 200, bench.battery(edit wiring, 200))
  bench.device(edit wiring, 30, bench.wall)
  expect stops(wiring) == [3600, 0]
}

test "a worn battery lasts for its share of the time" {
  var wiring = bench.new()
  bench.device(edit wiring, 200, bench.battery(edit wiring, 200, health: 25))
  bench.device(edit wiring, 200, bench.battery(edit wiring, 200, health: 0))
  expect stops(wiring) == [900, 0]
}

test "a server's whole load moves to the battery that's left, and drains it sooner" {
  var wiring = bench.new()
  small = bench.battery(edit wiring, 50)
  large = bench.battery(edit wiring, 200)
  bench.device(edit wiring, 200, small, second_feed: large)
  bench.device(edit wiring, 50, large)

  // The small one gives 100 W for 30 minutes. The large has 125 Wh left by then, for 250 W.
  expect stops(wiring) == [3600, 3600]
}

test "a load that moves can overload the second battery, which takes the rest down with it" {
  var wiring = bench.new()
  first = bench.battery(edit wiring, 50)
  second = bench.battery(edit wiring, 500, rated_watts: 249)
  bench.device(edit wiring, 200, first, second_feed: second)
  bench.device(edit wiring, 50, second)
  expect stops(wiring) == [1800, 1800]
}

test "a battery carries exactly its rating" {
  var wiring = bench.new()
  bench.device(edit wiring, 100, bench.battery(edit wiring, 100, rated_watts: 100))
  bench.device(edit wiring, 101, bench.battery(edit wiring, 100, rated_watts: 100))
  expect stops(wiring) == [3600, 0]
}

test "a battery that's plugged into another waits its turn" {
  var wiring = bench.new()
  upper = bench.battery(edit wiring, 100)
  bench.device(edit wiring, 100, upper)
  bench.device(edit wiring, 100, bench.battery(edit wiring, 100, feed: upper))
  expect stops(wiring) == [1800, 5400]
}

test "the largest battery under the smallest load, and a store with nothing in it" {
  var wiring = bench.new()
  expect Outage.of(Circuit.of(wiring)).end() == 0
  bench.device(edit wiring, 1, bench.battery(edit wiring, 50_000))
  expect stops(wiring) == [180_000_000]
}

// The model steps through the cut a second at a time, and follows the cords afresh at each step.
fn model_stops(wiring: Wiring) -> List<Seconds> {
  var charge = Map<Id, Int>(), stopped_at = Map<Id, Seconds>(), now = 0
  for id, item in wiring.items {
    if item.kind is :battery(battery) and model_has_mains(wiring, id) {
      charge[id] = battery.watt_hours * 3600 * battery.health / 100
    }

    if item.kind is :device(_) { stopped_at[id] = 0 }
  }

  loop {
    var asked = Map<Id, Int>(), running = List<Id>()
    for id, item in wiring.items {
      :device(device) = item.kind else continue
      sources = Cord.all.filter_map(cord => model_source(wiring, Plug { item: id, cord }, charge))
      if not sources.is_empty() { running.push(id) }
      for index, source in sources {
        asked.get_or_insert(source, 0) += (device.watts + sources.size - 1 - index) / sources.size
      }
    }

    if running.is_empty() { return stopped_at.values() }
    failed = asked.filter(
      (id, watts) => watts > charge[id]
        or (wiring.items[id].kind is :battery(it) and watts > it.rated_watts)
    )
    for id, _ in failed { charge.swap_remove(id) }
    if not failed.is_empty() { continue }
    now += 1
    for id, watts in asked { charge[id] -= watts }
    for id in running { stopped_at[id] = now }
  }
}

fn model_has_mains(wiring: Wiring, id: Id) -> Bool {
  if wiring.items[id].kind is :wall(_) { return true }
  wiring.plugs.get(Plug { item: id }) is some(outlet) and model_has_mains(wiring, outlet.item)
}

fn model_source(wiring: Wiring, plug: Plug, charge: Map<Id, Int>) -> Id? {
  outlet = try wiring.plugs.get(plug)
  if model_source(wiring, Plug { item: outlet.item }, charge) is some(above) { return above }
  if outlet.bank == :main and charge.has(outlet.item) { outlet.item } else { none }
}

test "the outage agrees with a model that steps through every second" (seed: u32) {
  wiring = bench.random_wiring(seed)
  expect stops(wiring) == model_stops(wiring)
}
