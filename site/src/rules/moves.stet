// Finds the single plug moves that would keep checkout going for longer. Each one is tried on a
// copy of the wiring, so what it promises is what the forecast will say once it's made. That
// promise is spelled out in promise.stet, and bans.stet has what no move may do.
import ./bans { Chain, chains_in, makes_a_new_chain, overloads_a_battery }
import ./checkout { checkout_stop, in_the_way }
import ./circuit { Load, Route, is_on_mains, route_of, route_to }
import ./costs { Cut }
import ./equipment { Cord, Id, Outlet, Plug }
import ./forecast { forecast, service_stop, service_stops, stopping_before }
import ./outage { Outage, Seconds }
import ./promise { are_the_cuts, is_bar, keeps_its_promise, stays_on_its_socket }
import ./store { Service, Store }
import ./wiring { Wiring, moved }

// A smaller gain isn't worth a visit, unless it reaches the target.
const worthwhile_gain = 60

pub data Move {
  plug: Plug,
  to: Outlet,

  // When checkout would stop after the move.
  checkout: Seconds,

  // The devices that would still hold checkout back. If several stop together, no one move may save
  // them all.
  in_the_way: List<Id>,

  // The other services, and then the lanes, that would stop sooner.
  cuts: List<Cut>,

  // The plug stays on its wall socket, so its cord is likely to reach.
  is_nearby: Bool,
}

// The move isn't enough by itself, but leaves fewer devices in the way.
pub fn Move.is_first_step(self) -> Bool { not @in_the_way.is_empty() }

// How things stand before any move.
data Baseline {
  target: Seconds,
  outage: Outage,
  checkout: Seconds,

  // How long checkout has to last for a move to be worth making by itself: a minute longer than
  // now, or to a target that it misses, whichever is sooner.
  bar: Seconds,

  // The devices, on checkout's own list or in any lane, that stop before `bar`.
  weak: List<Id>,

  // The weak devices that hold checkout back, which leaves out the lanes that it can do without.
  in_the_way: List<Id>,

  // The other services and then the lanes, and when each stops.
  others: List<Service>,
  other_stops: List<Seconds?>,
  chains: Set<Chain>,
}

// The best outlet for each plug that's worth moving, with the most useful move first.
pub fn suggest(store: Store, target: Seconds) -> List<Move> {
  claim every move in result { keeps_its_promise(store, target, move) }

  baseline = baseline_of(store, target) else return []
  destinations = free_outlets_by_route(store.wiring)
  var moves = List<Move>()
  for plug in plugs_to_try(store, baseline) {
    invariant every move in moves { keeps_its_promise(store, target, move) }

    outlets = outlets_to_try(store.wiring, plug, destinations)
    if move_to_best_outlet(store, baseline, plug, outlets) is some(best) { moves.push(best) }
  }

  moves.sorted_by(move => rank(move, target))
}

fn move_to_best_outlet(store: Store, baseline: Baseline, plug: Plug, outlets: [Outlet]) -> Move? {
  proved require is_baseline_of(store, baseline)
  claim if result is some(move) { keeps_its_promise(store, baseline.target, move) }

  var options = List<Move>()
  for outlet in outlets {
    invariant every move in options { keeps_its_promise(store, baseline.target, move) }

    if try_move(store, baseline, plug, outlet) is some(move) { options.push(move) }
  }

  try options.min_by(move => rank(move, baseline.target))
}

fn baseline_of(store: Store, target: Seconds) -> Baseline? {
  claim if result is some(baseline) {
    baseline.target == target and is_baseline_of(store, baseline)
  }

  outage = forecast(store.wiring)
  checkout = try checkout_stop(store, outage)
  bar = if checkout < target {
    min(checkout + worthwhile_gain, target)
  } else {
    checkout + worthwhile_gain
  }

  others = store.services[1..] + store.lanes
  listed = store.checkout().needs + store.lanes.flat_map(lane => lane.needs)
  Baseline {
    target,
    outage,
    checkout,
    bar,
    weak: stopping_before(outage, listed, bar).map(load => load.device),
    in_the_way: in_the_way(store, outage, bar),
    others,
    other_stops: service_stops(outage, others),
    chains: Set.of(chains_in(store.wiring)),
  }
}

spec fn is_baseline_of(store: Store, baseline: Baseline) -> Bool {
  identical(baseline.outage, forecast(store.wiring))
    and checkout_stop(store, baseline.outage) == baseline.checkout
    and is_bar(baseline.checkout, baseline.target, baseline.bar)
    and baseline.in_the_way == in_the_way(store, baseline.outage, baseline.bar)
    and baseline.others == store.services[1..] + store.lanes
    and baseline.other_stops.size == baseline.others.size
    and every at, other in baseline.others {
      baseline.other_stops[at] == service_stop(baseline.outage, other.needs)
    }
}

// Moving any other plug can only add to the load on the weak devices' batteries, which never helps.
fn plugs_to_try(store: Store, baseline: Baseline) -> List<Plug> {
  wiring = store.wiring
  weak = stopping_before(baseline.outage, baseline.weak, baseline.bar)
  var items = Set<Id>()
  for load in linked_to(weak, baseline.outage.circuit.loads) {
    items.add(load.device)
    for cord in Cord.all {
      outlet = wiring.plugs.get(Plug { item: load.device, cord }) else continue
      for step in wiring.upstream(outlet) { items.add(step.item) }
    }
  }

  wiring.all_plugs().filter(plug => items.has(plug.item))
}

// These loads, those that share a battery with them, those that share one with those, and so on.
fn linked_to(first: [Load], loads: [Load]) -> List<Load> {
  var linked = first.list()
  loop {
    batteries = Set.of(linked.flat_map(load => load.route_a + load.route_b))
    more = loads.filter(
      load => (load.route_a + load.route_b).any(id => batteries.has(id)) and not linked.has(load)
    )
    if more.is_empty() { return linked }
    linked.extend(more)
  }
}

// Outlets with the same batteries behind them behave alike, so only one of each sort needs trying.
fn free_outlets_by_route(wiring: Wiring) -> Map<Route, List<Outlet>> {
  taken = Set.of(wiring.plugs.values())
  wiring.all_outlets()
    .filter(outlet => not taken.has(outlet) and wiring.reaches_wall(outlet))
    .sorted_by(outlet => wiring.upstream(outlet).size)
    .group_by(outlet => route_to(wiring, outlet))
}

fn outlets_to_try(
  wiring: Wiring,
  plug: Plug,
  destinations: Map<Route, List<Outlet>>,
) -> List<Outlet> {
  present = if is_on_mains(wiring, plug) { some(route_of(wiring, plug)) } else { none }
  destinations.filter_map((route, outlets) => {
    if present == route { return none }
    allowed = outlets.filter(outlet => wiring.objection(plug, outlet) is none)
    allowed.first_where(outlet => is_nearby(wiring, plug, outlet)) else try allowed.first()
  })
}

fn is_nearby(wiring: Wiring, plug: Plug, to: Outlet) -> Bool {
  claim result == stays_on_its_socket(wiring, plug, to)

  from = wiring.plugs.get(plug) else return true
  wiring.upstream(from).last()?.item == wiring.upstream(to).last()?.item
}

// This is none unless the move helps.
fn try_move(store: Store, baseline: Baseline, plug: Plug, to: Outlet) -> Move? {
  proved require is_baseline_of(store, baseline)
  claim if result is some(move) { keeps_its_promise(store, baseline.target, move) }

  after = try moved(store.wiring, plug, to)
  outage = forecast(after)
  checkout = try checkout_stop(store, outage)
  if checkout < baseline.checkout { return none }
  still_in_the_way = in_the_way(store, outage, baseline.bar)
  prove still_in_the_way.is_empty() == (checkout >= baseline.bar)
  if still_in_the_way.size >= baseline.in_the_way.size { return none }

  // Where lanes share devices, a move that only does harm can change which lanes are best, and so
  // leave fewer devices in the way. It's no step forward.
  if stopping_before(outage, baseline.weak, baseline.bar).size == baseline.weak.size { return none }
  if not is_on_mains(after, plug) or overloads_a_battery(baseline.outage, outage) { return none }
  if makes_a_new_chain(baseline.chains, after) { return none }
  Move {
    plug,
    to,
    checkout,
    in_the_way: still_in_the_way,
    cuts: listed_cuts(store, baseline, outage),
    is_nearby: is_nearby(store.wiring, plug, to),
  }
}

// Checkout is left out. No move stops it sooner, though one may cut into what its own list had to
// spare.
fn listed_cuts(store: Store, baseline: Baseline, after: Outage) -> List<Cut> {
  proved require is_baseline_of(store, baseline)
  proved require after.circuit.loads.all_distinct(load => load.device)
  claim are_the_cuts(store.services[1..] + store.lanes, baseline.outage, after, result)

  stops = service_stops(after, baseline.others)
  var found = List<Cut>()
  for at, service in baseline.others {
    if stops[at] is some(stop) and baseline.other_stops[at] is some(was) and stop < was {
      found.push(Cut { name: service.name, stop })
    }
  }

  found
}

// Once checkout meets the target, extra minutes count for less than keeping the other services
// and the lanes above it, and than staying within reach.
fn rank(move: Move, target: Seconds) -> (Int, Int, Int, Bool, Int) {
  sacrificed = move.cuts.count(cut => cut.stop < target)
  (
    -min(move.checkout, target),
    move.in_the_way.size,
    sacrificed,
    not move.is_nearby,
    -move.checkout,
  )
}
