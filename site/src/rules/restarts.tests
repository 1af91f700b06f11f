// The devices that a move is said to restart.
import ./bench
import ./costs { interrupted_by }
import ./equipment { Cord, Id, Plug }
import ./wiring { Wiring }

test "pulling a plug darkens what hangs on it, unless there's a battery or a second cord" {
  var wiring = bench.new()
  battery = bench.battery(edit wiring, 100)
  strip = bench.strip(edit wiring, battery)
  till = bench.device(edit wiring, 50, strip)
  bench.device(edit wiring, 200, strip, second_feed: bench.wall)
  lamp = bench.device(edit wiring, 10, battery, bank: :surge)
  expect interrupted_by(wiring, Plug { item: strip }) == [till]
  expect interrupted_by(wiring, Plug { item: battery }) == [lamp]
}

test "pulling a battery's plug darkens what it can't carry" {
  var wiring = bench.new()
  good = bench.battery(edit wiring, 100, rated_watts: 100)
  worn_out = bench.battery(edit wiring, 100, health: 0)
  too_small = bench.battery(edit wiring, 100, rated_watts: 99)
  devices = [good, worn_out, too_small].map(battery => bench.device(edit wiring, 100, battery))
  expect interrupted_by(wiring, Plug { item: good }).is_empty()
  expect interrupted_by(wiring, Plug { item: worn_out }) == [devices[1]]
  expect interrupted_by(wiring, Plug { item: too_small }) == [devices[2]]
}

test "a second cord in a flat battery is no help, and what's already dark isn't restarted" {
  var wiring = bench.new()
  flat = bench.battery(edit wiring, 100, feed: none)
  server = bench.device(edit wiring, 100, bench.wall, second_feed: flat)
  lamp = bench.device(edit wiring, 10, flat, bank: :surge)
  expect interrupted_by(wiring, Plug { item: server }) == [server]
  expect interrupted_by(wiring, Plug { item: lamp }).is_empty()
}

// The rest is a model that pulls the plug, and then drops each battery that can't carry what's left
// to it.
fn has_mains(wiring: Wiring, id: Id) -> Bool {
  wiring.items[id].kind is :wall(_)
    or Cord.all.any(
      cord => wiring.plugs.get(Plug { item: id, cord }) is some(outlet)
        and has_mains(wiring, outlet.item)
    )
}

// The battery that a cord draws on. One that has mains power draws on none.
fn battery_for(wiring: Wiring, plug: Plug, working: [Id]) -> Id? {
  outlet = try wiring.plugs.get(plug)
  if has_mains(wiring, outlet.item) { return none }
  if battery_for(wiring, Plug { item: outlet.item }, working) is some(above) { return above }
  if outlet.bank == :main and working.has(outlet.item) { outlet.item } else { none }
}

fn can_carry(wiring: Wiring, id: Id, watts: Int) -> Bool {
  wiring.items[id].kind is :battery(battery)
    and watts <= min(battery.rated_watts, battery.watt_hours * 36 * battery.health)
}

fn goes_dark(wiring: Wiring, plug: Plug) -> List<Id> {
  var pulled = copy wiring
  pulled.disconnect(plug)
  var working =
    wiring.items.filter((id, item) => item.kind is :battery(_) and has_mains(wiring, id)).keys()
  loop {
    var asked = Map<Id, Int>(), dark = List<Id>()
    for id, item in wiring.items {
      :device(device) = item.kind else continue
      sources = Cord.all.filter_map(cord => battery_for(pulled, Plug { item: id, cord }, working))
      if sources.is_empty() and has_mains(wiring, id) and not has_mains(pulled, id) {
        dark.push(id)
      }

      for index, source in sources {
        asked.get_or_insert(source, 0) += (device.watts + sources.size - 1 - index) / sources.size
      }
    }

    if asked.all((id, watts) => can_carry(wiring, id, watts)) { return dark }
    working.retain(id => can_carry(wiring, id, asked.get(id) else 0))
  }
}

test "just the devices that would go dark are warned of, whichever plug is pulled" (seed: u32) {
  wiring = bench.random_wiring(seed)
  for plug in wiring.all_plugs() {
    expect interrupted_by(wiring, plug) == goes_dark(wiring, plug)
  }
}
