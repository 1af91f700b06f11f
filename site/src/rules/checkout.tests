import ./bench
import ./equipment { Id, WattHours }
import ./forecast { forecast }
import ./shops
import ./snapshot { Snapshot }
import ./store { LanesNeeded }

fn minutes_and_blame(store: Store) -> (Int?, Text) {
  outage = forecast(store.wiring)
  blamed = first_to_stop_checkout(store, outage).map(load => "{store.name_of(load.device)}")
  (checkout_stop(store, outage).map(seconds => seconds / 60), blamed.join(", "))
}

test "checkout stops with its own devices or when its lanes run short, and blames just those" {
  (needed, rack, minutes, blamed) = each(
    (1, 200, 60, "Till 1, Printer 1"),
    (2, 200, 45, "Till 2, Printer 2"),
    (3, 200, 6, "Till 3, Printer 3"),
    (2, 25, 15, "Server"),
    (2, 75, 45, "Server, Till 2, Printer 2"),
    (1, 75, 45, "Server"),
  )
  expect minutes_and_blame(shops.three_lanes(LanesNeeded(needed), rack: WattHours(rack)))
    == (minutes, blamed)
}

test "parts of different lanes don't make up a lane" {
  expect minutes_and_blame(shops.crossed_lanes()) == (0, "Printer 1, Till 2")
}

test "a device in two lanes is one load, and is named once" {
  store = shops.shared_printer()
  expect minutes_and_blame(store) == (30, "Printer")
  expect Snapshot.at(forecast(store.wiring), none).watts[bench.id_of(store, "Small UPS")] == 20
}

test "a lane with no devices isn't counted" {
  var store = shops.three_lanes(3)
  store.set_lane_devices("Lane 3", [])
  expect minutes_and_blame(store) == (none, "")
  store.set_lanes_needed(2)
  expect minutes_and_blame(store) == (45, "Till 2, Printer 2")
}

// The model reads the board at each moment that something changes, until checkout is down.
fn model(store: Store) -> (Seconds?, List<Id>) {
  outage = forecast(store.wiring)
  var open = store.lanes.filter(lane => not lane.needs.is_empty())
  if open.size < store.lanes_needed { return (none, []) }
  for time in [0] + outage.phases.map(phase => phase.end) {
    board = Snapshot.at(outage, time)
    dark = store.wiring.items.keys().filter(id => not board.is_powered(store.wiring, id))
    closing = open.filter(lane => lane.needs.any(id => dark.has(id)))
    open.retain(lane => not closing.has(lane))
    is_short = open.size < store.lanes_needed
    blamed = dark.filter(
      id => store.checkout().needs.has(id) or (is_short and closing.any(lane => lane.needs.has(id)))
    )
    if not blamed.is_empty() { return (time, blamed) }
  }

  panic("every device stops in the end")
}

test "checkout's time and blame agree with a model that watches the board" (seed: u32) {
  store = shops.random_shop(seed)
  outage = forecast(store.wiring)
  blamed = first_to_stop_checkout(store, outage).map(load => load.device)
  expect (checkout_stop(store, outage), blamed) == model(store)
}
