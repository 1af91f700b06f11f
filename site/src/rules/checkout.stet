// When checkout stops. It needs every device on its own list, and enough whole lanes.
import ./circuit { Load }
import ./equipment { Id }
import ./forecast { forecast, service_stop, service_stops, stopping_before }
import ./outage { Outage, Phase, Seconds }
import ./store { Lane, Store }
import ./wiring { Wiring }

part lemmas/checkout

// The outage has each of the store's devices once, as any forecast of its equipment does.
pub spec fn covers(outage: Outage, store: Store) -> Bool {
  outage.circuit.loads.all_distinct(load => load.device)
    and has_loads_for(outage, store.services[0].needs)
    and every lane in store.lanes { has_loads_for(outage, lane.needs) }
}

spec fn has_loads_for(outage: Outage, needs: [Id]) -> Bool {
  every id in needs {
    any load in outage.circuit.loads { load.device == id }
  }
}

spec fn all_last_until(outage: Outage, needs: [Id], time: Seconds) -> Bool {
  every load in outage.circuit.loads {
    if needs.has(load.device) { time <= outage.stop_of(load) }
  }
}

// A lane is open while it's whole, so parts of different lanes never make up one.
spec fn is_open_until(outage: Outage, lane: Lane, time: Seconds) -> Bool {
  not lane.needs.is_empty() and all_last_until(outage, lane.needs, time)
}

spec fn open_lanes(store: Store, outage: Outage, time: Seconds) -> Int {
  store.lanes.count(lane => is_open_until(outage, lane, time))
}

spec fn counted_lanes(store: Store) -> Int { store.lanes.count(lane => not lane.needs.is_empty()) }

spec fn sells_until(store: Store, outage: Outage, time: Seconds) -> Bool {
  all_last_until(outage, store.services[0].needs, time)
    and (store.lanes.is_empty() or open_lanes(store, outage, time) >= store.lanes_needed)
}

spec fn is_assessed(store: Store) -> Bool {
  if store.lanes.is_empty() {
    not store.services[0].needs.is_empty()
  } else {
    counted_lanes(store) >= store.lanes_needed
  }
}

// This is none for a store that can't be assessed.
pub fn checkout_stop(store: Store, outage: Outage) -> Seconds? {
  claim if store.lanes.is_empty() { result == service_stop(outage, store.services[0].needs) }
  claim if covers(outage, store) { (result is not none) == is_assessed(store) }

  // Checkout runs just as long as all its own devices and the needed number of whole lanes do.
  claim if covers(outage, store) and result is some(stop) {
    every time: Seconds { (time <= stop) == sells_until(store, outage, time) }
  }

  // Nobody is told that a store is selling while too few of its lanes have power throughout.
  claim if covers(outage, store) and not store.lanes.is_empty() and result is some(stop) {
    every phase in outage.phases {
      phase.start >= stop
        or store.lanes.count(lane => has_power(outage, lane, phase.working)) >= store.lanes_needed
    }
  }

  own = service_stop(outage, store.checkout().needs)
  if store.lanes.is_empty() { return own }
  short = try lanes_run_short(store, outage)
  stop = min(short, own else short)
  prove every phase in outage.phases {
    if phase.start < stop {
      open_lanes(store, outage, stop)
        <= store.lanes.count(lane => has_power(outage, lane, phase.working))
    }
  } by {
    open_lanes_have_power(store, outage, stop, phase)
  }

  stop
}

spec fn has_power(outage: Outage, lane: Lane, working: [Id]) -> Bool {
  not lane.needs.is_empty() and every load in outage.circuit.loads {
    if lane.needs.has(load.device) { load.is_running(working) }
  }
}

// When each lane stops, leaving out those that have no devices.
fn lane_stops(store: Store, outage: Outage) -> List<Seconds> {
  claim if covers(outage, store) { result.size == counted_lanes(store) }
  claim if covers(outage, store) {
    every time: Seconds {
      result.count(stop => stop >= time) == open_lanes(store, outage, time)
    }
  }

  stops = service_stops(outage, store.lanes)
  prove every time: Seconds {
    if covers(outage, store) {
      stops.filter_map(stop => stop).count(stop => stop >= time) == open_lanes(store, outage, time)
    }
  } by {
    counts_the_open(outage, store.lanes, stops, time)
  }

  stops.filter_map(stop => stop)
}

// When fewer lanes than needed are left. This is none if too few have devices.
fn lanes_run_short(store: Store, outage: Outage) -> Seconds? {
  claim if covers(outage, store) {
    (result is none) == (counted_lanes(store) < store.lanes_needed)
  }

  claim if covers(outage, store) and result is some(short) {
    every time: Seconds {
      (time <= short) == (open_lanes(store, outage, time) >= store.lanes_needed)
    }
  }

  stops = lane_stops(store, outage).sorted()
  prove every time: Seconds {
    if store.lanes_needed <= stops.size {
      (time <= stops[stops.size - store.lanes_needed])
        == (stops.count(stop => stop >= time) >= store.lanes_needed)
    }
  } by {
    nth_longest(stops, store.lanes_needed, time)
  }

  try stops.get(stops.size - store.lanes_needed)
}

// How many lanes last to the target on their own devices, and how many count. This is none for a
// store that has no lanes, or can't be assessed.
pub fn lanes_at_target(store: Store, outage: Outage, target: Seconds) -> (Int, Int)? {
  claim if covers(outage, store) {
    (result is none) == (store.lanes.is_empty() or not is_assessed(store))
  }

  claim if covers(outage, store) and result is some((good, counted)) {
    good == open_lanes(store, outage, target) and counted == counted_lanes(store)
  }

  stops = lane_stops(store, outage)
  if stops.size < store.lanes_needed { return none }
  (stops.count(stop => stop >= target), stops.size)
}

// The devices that bring checkout down, in the order that they were recorded.
pub fn first_to_stop_checkout(store: Store, outage: Outage) -> List<Load> {
  claim if covers(outage, store) {
    every load: Load {
      result.has(load) == (outage.circuit.loads.has(load) and is_to_blame(store, outage, load))
    }
  }

  stop = checkout_stop(store, outage) else return []
  is_short = lanes_run_short(store, outage) == stop
  closing = store.lanes.filter(lane => is_short and service_stop(outage, lane.needs) == stop)
  needs = store.checkout().needs + closing.flat_map(lane => lane.needs)
  prove every lane in store.lanes {
    if covers(outage, store) and service_stop(outage, lane.needs) == stop {
      is_open_until(outage, lane, stop)
    }
  }

  prove every id: Id {
    if covers(outage, store) and needs.has(id) and not store.services[0].needs.has(id) {
      any lane in store.lanes { lane.needs.has(id) and is_open_until(outage, lane, stop) }
    }
  }

  prove if covers(outage, store) { sells_until(store, outage, stop) }
  prove if covers(outage, store) and not store.lanes.is_empty() {
    is_short == runs_short_at(store, outage, stop)
  }

  prove every id: Id {
    needs.has(id) == (store.services[0].needs.has(id) or any lane in closing { lane.needs.has(id) })
  }

  stopping_before(outage, needs, stop + 1)
}

spec fn runs_short_at(store: Store, outage: Outage, time: Seconds) -> Bool {
  every later: Seconds {
    later <= time or open_lanes(store, outage, later) < store.lanes_needed
  }
}

// It stops in checkout's last second. It's on checkout's own list, or else the lanes run short then
// and it's in one that stops then.
spec fn is_to_blame(store: Store, outage: Outage, load: Load) -> Bool {
  stop = outage.stop_of(load)
  checkout_stop(store, outage) == stop
    and (store.services[0].needs.has(load.device)
      or (runs_short_at(store, outage, stop) and any lane in store.lanes {
        lane.needs.has(load.device) and is_open_until(outage, lane, stop)
      }))
}

// `bar` is a time that checkout should last until, and a device is weak if it stops before then.
// These are the weak ones that hold checkout back: those on its own list and in its best lanes.
pub fn in_the_way(store: Store, outage: Outage, bar: Seconds) -> List<Id> {
  claim result
    == outage.circuit.loads
      .filter(
        load => outage.stop_of(load) < bar
          and is_relied_on(store, best_lanes(store, outage, bar), load.device)
      )
      .map(load => load.device)

  // Something is in the way just when checkout falls short.
  claim if covers(outage, store) and checkout_stop(store, outage) is some(stop) {
    result.is_empty() == (stop >= bar)
  }

  own = store.checkout().needs
  best = best_lanes(store, outage, bar)
  in_lanes = Set.of(best.flat_map(at => store.lanes[at].needs))
  prove every id: Id {
    (own.has(id) or in_lanes.has(id)) == is_relied_on(store, best, id)
  }

  proof filter_same(
    outage.circuit.loads,
    load => (own.has(load.device) or in_lanes.has(load.device)) and outage.stop_of(load) < bar,
    load => outage.stop_of(load) < bar and is_relied_on(store, best, load.device),
  )
  proof is_clear_when_selling(store, outage, bar, best)
  outage.circuit.loads
    .filter(
      load => (own.has(load.device) or in_lanes.has(load.device)) and outage.stop_of(load) < bar
    )
    .map(load => load.device)
}

spec fn is_relied_on(store: Store, best: [Int], device: Id) -> Bool {
  store.services[0].needs.has(device) or any at in best { store.lanes[at].needs.has(device) }
}

// The positions of the needed number of lanes that have the fewest weak devices.
fn best_lanes(store: Store, outage: Outage, bar: Seconds) -> List<Int> {
  claim result.size == min(store.lanes_needed, counted_lanes(store))
  claim are_the_best(store, outage, bar, result)

  if store.lanes.is_empty() { return [] }
  weak =
    Set.of(outage.circuit.loads.filter(load => outage.stop_of(load) < bar).map(load => load.device))
  weak_counts = store.lanes.map(lane => lane.needs.count(id => weak.has(id)))
  prove every id: Id { weak.has(id) == is_weak(outage, id, bar) }
  prove every at, lane in store.lanes { weak_counts[at] == weak_count(outage, lane, bar) } by {
    count_same(lane.needs, id => weak.has(id), id => is_weak(outage, id, bar))
  }

  ranked = List
    .filled_by(store.lanes.size, at => at)
    .filter(at => not store.lanes[at].needs.is_empty())
    .sorted_by(at => (weak_counts[at], at))
  prove every at, lane in store.lanes { lane.needs.is_empty() or ranked.has(at) }
  ranked.first_items(store.lanes_needed).list()
}

// A lane that counts is only passed over if it has more weak devices, or as many and was added
// later.
spec fn are_the_best(store: Store, outage: Outage, bar: Seconds, best: [Int]) -> Bool {
  best.all_distinct(at => at) and every at in best {
    0 <= at < store.lanes.size
      and not store.lanes[at].needs.is_empty()
      and every other, lane in store.lanes {
        (ours, theirs) = (weak_count(outage, store.lanes[at], bar), weak_count(outage, lane, bar))
        lane.needs.is_empty() or best.has(other) or ours < theirs or (ours == theirs and at < other)
      }
  }
}

spec fn weak_count(outage: Outage, lane: Lane, bar: Seconds) -> Int {
  lane.needs.count(id => is_weak(outage, id, bar))
}

spec fn is_weak(outage: Outage, device: Id, bar: Seconds) -> Bool {
  any load in outage.circuit.loads { load.device == device and outage.stop_of(load) < bar }
}
