part of checkout

// So the claims on checkout hold for the store as it's wired, and after any move.
pub proof fn forecast_covers(store: Store, wiring: Wiring) {
  require identical(wiring.items, store.wiring.items)
  claim covers(forecast(wiring), store)
}

proof fn count_grows<T: Exact>(xs: [T], fewer: fn(T) -> Bool, more: fn(T) -> Bool) {
  require every x in xs { not fewer(x) or more(x) }
  claim xs.count(fewer) <= xs.count(more)
}

proof fn open_lanes_have_power(store: Store, outage: Outage, time: Seconds, phase: Phase) {
  require outage.phases.has(phase) and phase.start < time
  claim open_lanes(store, outage, time)
    <= store.lanes.count(lane => has_power(outage, lane, phase.working))

  count_grows(
    store.lanes,
    lane => is_open_until(outage, lane, time),
    lane => has_power(outage, lane, phase.working),
  )
}

proof fn is_open_until_its_stop(outage: Outage, lane: Lane, time: Seconds) {
  require has_loads_for(outage, lane.needs)
  claim is_open_until(outage, lane, time)
    == (service_stop(outage, lane.needs) is some(stop) and stop >= time)
}

// In a sorted list, the item that's `n` from the end is the latest time that `n` of them reach.
proof fn nth_longest(stops: [Seconds], n: Int, time: Seconds) {
  require 1 <= n <= stops.size
  require every j in 0..stops.size {
    every i in 0..j { stops[i] <= stops[j] }
  }

  claim (time <= stops[stops.size - n]) == (stops.count(stop => stop >= time) >= n)

  // The stops are in order, so those that last until `time` are all at the end.
  at = stops.size - n + if time <= stops[stops.size - n] { 0 } else { 1 }
  prove stops == stops[..at] + stops[at..]
  if time <= stops[stops.size - n] { prove stops[at..].count(stop => stop >= time) == n }
}

// The best lanes have no weak device just when enough lanes are open.
proof fn best_are_open(store: Store, outage: Outage, bar: Seconds, best: [Int]) {
  require are_the_best(store, outage, bar, best) and best.size == store.lanes_needed
  claim (every at in best { is_open_until(outage, store.lanes[at], bar) })
    == (open_lanes(store, outage, bar) >= store.lanes_needed)

  positions = range_list(0, store.lanes.size)
  prove every at in 0..store.lanes.size { positions[at] == at and positions.has(at) }
  open = positions.filter(at => is_open_until(outage, store.lanes[at], bar))
  prove every lane in store.lanes {
    (weak_count(outage, lane, bar) == 0) == all_last_until(outage, lane.needs, bar)
  }

  if every at in best { is_open_until(outage, store.lanes[at], bar) } {
    prove every at in best { open.has(at) }
    pigeonhole(best, at => at, open)
  } else {
    // A lane that's open would have been chosen before one that isn't.
    prove every at in open { best.has(at) }
    pigeonhole(open, at => at, best)
  }
}

proof fn is_clear_when_selling(store: Store, outage: Outage, bar: Seconds, best: [Int]) {
  require are_the_best(store, outage, bar, best)
  require best.size == min(store.lanes_needed, counted_lanes(store))
  claim if is_assessed(store) {
    sells_until(store, outage, bar) == every load in outage.circuit.loads {
      outage.stop_of(load) >= bar or not is_relied_on(store, best, load.device)
    }
  }

  if is_assessed(store) and not store.lanes.is_empty() { best_are_open(store, outage, bar, best) }
}

proof fn counts_the_open(outage: Outage, lanes: [Lane], stops: [Seconds?], time: Seconds) {
  require stops.size == lanes.size
  require every at, lane in lanes {
    has_loads_for(outage, lane.needs) and stops[at] == service_stop(outage, lane.needs)
  }

  claim stops.filter_map(stop => stop).count(stop => stop >= time)
    == lanes.count(lane => is_open_until(outage, lane, time))

  if lanes.size > 0 {
    last = lanes.size - 1
    counts_the_open(outage, lanes[..last], stops[..last], time)
    is_open_until_its_stop(outage, lanes[last], time)
  }
}
