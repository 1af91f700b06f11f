// When checkout stops. It needs every device on its own list, and enough whole lanes.
import ./circuit { Load }
import ./equipment { Id }
import ./forecast { service_stop, service_stops, stopping_before }
import ./outage { Outage, Seconds }
import ./store { Service, Store, checkout_name }

// This is none for a store that can't be assessed.
pub fn checkout_stop(store: Store, outage: Outage) -> Seconds? {
  own = service_stop(outage, store.checkout().needs)
  if store.lanes.is_empty() { return own }
  short = try lanes_run_short(store, outage)
  min(short, own else short)
}

// When any of a store's services or lanes stops.
pub fn stop_of(store: Store, outage: Outage, service: Service) -> Seconds? {
  if service.name == checkout_name {
    checkout_stop(store, outage)
  } else {
    service_stop(outage, service.needs)
  }
}

// When each lane stops, leaving out those that have no devices.
fn lane_stops(store: Store, outage: Outage) -> List<Seconds> {
  service_stops(outage, store.lanes).filter_map(stop => stop)
}

// When fewer lanes than needed are left. This is none if too few have devices.
fn lanes_run_short(store: Store, outage: Outage) -> Seconds? {
  stops = lane_stops(store, outage).sorted()
  try stops.get(stops.size - store.lanes_needed)
}

// How many lanes last to the target on their own devices, and how many count. This is none for a
// store that has no lanes, or can't be assessed.
pub fn lanes_at_target(store: Store, outage: Outage, target: Seconds) -> (Int, Int)? {
  stops = lane_stops(store, outage)
  if stops.size < store.lanes_needed { return none }
  (stops.count(stop => stop >= target), stops.size)
}

// The devices that bring checkout down, in the order that they were recorded.
pub fn first_to_stop_checkout(store: Store, outage: Outage) -> List<Load> {
  stop = checkout_stop(store, outage) else return []
  var needs = copy store.checkout().needs
  if lanes_run_short(store, outage) == stop {
    for lane in store.lanes {
      if service_stop(outage, lane.needs) == stop { needs.extend(lane.needs) }
    }
  }

  stopping_before(outage, needs, stop + 1)
}

// The devices that keep checkout from lasting until `bar`: the weak ones on its own list and in its
// best lanes.
pub fn in_the_way(store: Store, outage: Outage, bar: Seconds) -> List<Id> {
  own = store.checkout().needs
  if store.lanes.is_empty() {
    return stopping_before(outage, own, bar).map(load => load.device)
  }

  weak = outage.circuit.loads.filter(load => outage.stop_of(load) < bar).map(load => load.device)
  in_lanes = Set.of(best_lanes(store, Set.of(weak)).flat_map(at => store.lanes[at].needs))
  weak.filter(id => own.has(id) or in_lanes.has(id))
}

// The positions of the needed number of lanes that have the fewest weak devices.
fn best_lanes(store: Store, weak: Set<Id>) -> List<Int> {
  weak_counts = store.lanes.map(lane => lane.needs.count(id => weak.has(id)))
  List
    .filled_by(store.lanes.size, at => at)
    .filter(at => not store.lanes[at].needs.is_empty())
    .sorted_by(at => (weak_counts[at], at))
    .first_items(store.lanes_needed)
    .list()
}
