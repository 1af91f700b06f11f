// A move's costs are compared with a model, for every plug in every outlet of a random store.
import random
import ./bench
import ./equipment { Device, Item }
import ./moves { moved }
import ./snapshot { Snapshot }
import ./store { Service }

fn all_moves(wiring: Wiring) -> List<Wiring> {
  outlets = wiring.all_outlets()
  wiring.all_plugs().flat_map(plug => outlets.filter_map(to => moved(wiring, plug, to)))
}

fn devices_of(wiring: Wiring) -> List<Id> {
  wiring.items.filter((_, item) => item.kind is :device(_)).keys()
}

// The first moment at which the board shows each device as off.
fn dark_times(wiring: Wiring) -> Map<Id, Seconds> {
  outage = forecast(wiring)
  var times = Map<Id, Seconds>()
  for time in [0] + outage.phases.map(phase => phase.end) {
    board = Snapshot.at(outage, time)
    for id in devices_of(wiring) {
      if not times.has(id) and not board.is_powered(wiring, id) { times[id] = time }
    }
  }

  times
}

test "just the unlisted devices that would go dark sooner are reported" (seed: u32) {
  wiring = bench.random_wiring(seed)
  var rng = random.new(seed), unlisted = List<Id>(), checkout = List<Id>(), cards = List<Id>()
  for id in devices_of(wiring) {
    match rng.below(4) {
      0 => checkout.push(id)
      1 => cards.push(id)
      else => unlisted.push(id)
    }
  }

  var store = bench.store_of(wiring, checkout)
  store.add_service(Service { name: "Cards", needs: cards })
  was = dark_times(wiring)
  for after in all_moves(wiring) {
    now = dark_times(after)
    expect unlisted_losses(store, after).map(loss => (loss.device, loss.stop))
      == unlisted.filter(id => now[id] < was[id]).map(id => (id, now[id]))
  }
}

test "devices come in the order they were recorded, whatever their numbers or outlets" {
  var wiring = bench.new()
  strip = bench.strip(edit wiring, bench.battery(edit wiring, 100))
  for id in [30, 10, 20] {
    wiring.put(id, Item { name: "Item {id}", kind: :device(Device { watts: 10 }) })
  }

  for id in [20, 30, 10] { bench.plug(edit wiring, id, strip) }
  store = bench.store_of(wiring, [])
  bench.plug(edit wiring, strip, bench.wall)
  expect unlisted_losses(store, wiring).map(loss => loss.device) == [30, 10, 20]
}
