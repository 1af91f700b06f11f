// Finds the single plug moves that would keep checkout going for longer. Each one is tried on a
// copy of the wiring, so what it promises is what the forecast will say once it's made.
import ./checkout { checkout_stop, in_the_way }
import ./circuit {
  Circuit, Load, Route, batteries_behind, is_on_mains, is_wired_to_wall, route_of, route_to,
}
import ./equipment { Battery, Cord, Id, Outlet, Plug }
import ./forecast { forecast, service_stop, service_stops, stopping_before }
import ./outage { Outage, Seconds }
import ./store { Service, Store }
import ./wiring { Wiring }

// A smaller gain isn't worth a visit, unless it reaches the target.
const worthwhile_gain = 60

// Another service or a lane that a move would stop sooner, and when it would stop.
pub data Loss { service: Text, stop: Seconds }

// `checkout` is when checkout would stop after the move. If several devices stop together, no one
// move may save them all, and `still_weak` has those left in the way. A move that isn't
// `nearby` ends up on another wall socket, where the cord may not reach.
pub data Move {
  plug: Plug,
  to: Outlet,
  checkout: Seconds,
  still_weak: List<Id>,
  losses: List<Loss>,
  is_nearby: Bool,
}

// How things stand before any move. `weak` has the devices, on checkout's own list or in any lane,
// that stop before `bar`. `in_the_way` is how many of those hold checkout back. `others` has
// the other services, and then the lanes.
data Baseline {
  target: Seconds,
  outage: Outage,
  checkout: Seconds,
  bar: Seconds,
  weak: List<Id>,
  in_the_way: Int,
  others: List<Service>,
  other_stops: List<Seconds?>,
  chains: Set<(Id, Id)>,
}

// The best outlet for each plug that's worth moving, with the most useful move first.
pub fn suggest(store: Store, target: Seconds) -> List<Move> {
  claim every move in result { keeps_its_promise(store, target, move) }

  baseline = baseline_of(store, target) else return []
  destinations = free_outlets_by_route(store.wiring)
  var moves = List<Move>()
  for plug in plugs_to_try(store, baseline) {
    invariant every move in moves { keeps_its_promise(store, target, move) }

    outlets = outlets_to_try(store.wiring, plug, destinations)
    if best_move(store, baseline, plug, outlets) is some(best) { moves.push(best) }
  }

  moves.sorted_by(move => rank(move, target))
}

fn best_move(store: Store, baseline: Baseline, plug: Plug, outlets: [Outlet]) -> Move? {
  proved require is_baseline_of(store, baseline)
  claim if result is some(move) { keeps_its_promise(store, baseline.target, move) }

  var options = List<Move>()
  for outlet in outlets {
    invariant every move in options { keeps_its_promise(store, baseline.target, move) }

    if try_move(store, baseline, plug, outlet) is some(move) { options.push(move) }
  }

  try options.min_by(move => rank(move, baseline.target))
}

// The move can be made, and leaves its plug on mains power. All that it says of what would follow
// is what the forecast then says.
spec fn keeps_its_promise(store: Store, target: Seconds, move: Move) -> Bool {
  after = moved(store.wiring, move.plug, move.to) else return false
  is_wired_to_wall(after, move.plug)
    and move.is_nearby == stays_on_its_socket(store.wiring, move.plug, move.to)
    and helps_as_it_says(store, target, forecast(store.wiring), forecast(after), move)
    and spares_the_batteries(forecast(store.wiring), forecast(after))
    and trips_nothing_new(forecast(store.wiring), forecast(after))
    and are_the_losses(
      store.services[1..] + store.lanes,
      forecast(store.wiring),
      forecast(after),
      move.losses,
    )
}

spec fn helps_as_it_says(
  store: Store,
  target: Seconds,
  before: Outage,
  after: Outage,
  move: Move,
) -> Bool {
  now = checkout_stop(store, before) else return false
  checkout_stop(store, after) == move.checkout
    and move.checkout >= now
    and (any bar: Seconds {
      is_bar(now, target, bar)
        and move.still_weak == in_the_way(store, after, bar)
        and move.still_weak.size < in_the_way(store, before, bar).size
    })
    // A move that isn't offered as a first step is worth making by itself.
    and move.still_weak.is_empty() == is_worth_a_visit(now, move.checkout, target)
}

// It gains a minute, or reaches a target that was being missed.
spec fn is_worth_a_visit(now: Seconds, later: Seconds, target: Seconds) -> Bool {
  later >= now + 60 or now < target <= later
}

// At 0:00:00, no battery that was in service is asked for more than its rating, unless it was
// already asked for as much then.
spec fn spares_the_batteries(before: Outage, after: Outage) -> Bool {
  every id, battery in before.circuit.batteries {
    every phase in after.phases {
      if phase.start == 0 and phase.watts.get(id) is some(watts) and watts > battery.rated_watts {
        is_asked_at_once(before, id, watts)
      }
    }
  }
}

spec fn is_asked_at_once(outage: Outage, battery: Id, watts: Int) -> Bool {
  any phase in outage.phases {
    phase.start == 0 and phase.watts.get(battery) is some(asked) and asked >= watts
  }
}

// Following the advice never costs a store a battery in the moment that it's needed.
spec fn trips_nothing_new(before: Outage, after: Outage) -> Bool {
  every id, battery in before.circuit.batteries {
    if trips_at_once(after, id, battery) { trips_at_once(before, id, battery) }
  }
}

// The log would say at 0:00:00 that this battery shuts down, overloaded.
spec fn trips_at_once(outage: Outage, id: Id, battery: Battery) -> Bool {
  any phase in outage.phases {
    phase.end == 0
      and phase.failing.has(id)
      and phase.watts.get(id) is some(watts)
      and watts > battery.rated_watts
  }
}

// Each of these that would stop sooner is listed with its new time, and no other is.
spec fn are_the_losses(services: [Service], before: Outage, after: Outage, listed: [Loss]) -> Bool {
  (every service in services {
    if stops_sooner(service, before, after) {
      any loss in listed { is_loss_of(service, after, loss) }
    }
  })
    and every loss in listed {
      any service in services {
        stops_sooner(service, before, after) and is_loss_of(service, after, loss)
      }
    }
}

spec fn stops_sooner(service: Service, before: Outage, after: Outage) -> Bool {
  service_stop(before, service.needs) is some(was)
    and service_stop(after, service.needs) is some(stop)
    and stop < was
}

spec fn is_loss_of(service: Service, after: Outage, loss: Loss) -> Bool {
  loss.service == service.name and service_stop(after, service.needs) == loss.stop
}

// The cords from the plug's outlet and from the new one end at the same item. That's no worry for a
// plug that isn't in any outlet.
spec fn stays_on_its_socket(wiring: Wiring, plug: Plug, to: Outlet) -> Bool {
  from = wiring.plugs.get(plug) else return true
  any one: List<Outlet> {
    wiring.is_upstream(from, one) and any other: List<Outlet> {
      wiring.is_upstream(to, other) and one.last()?.item == other.last()?.item
    }
  }
}

pub fn moved(wiring: Wiring, plug: Plug, to: Outlet) -> Wiring? {
  claim (result is none) == (wiring.objection(plug, to) is not none)

  // Just that plug moves.
  claim if result is some(after) {
    after.plugs.get(plug) == to and after.changes_only_plug(wiring, plug)
  }

  var after = copy wiring
  after.connect(plug, to) catch _ { return none }
  after
}

fn baseline_of(store: Store, target: Seconds) -> Baseline? {
  claim if result is some(baseline) {
    baseline.target == target and is_baseline_of(store, baseline)
  }

  outage = forecast(store.wiring)
  checkout = try checkout_stop(store, outage)
  bar = if checkout < target {
    min(checkout + worthwhile_gain, target)
  } else {
    checkout + worthwhile_gain
  }

  others = store.services[1..] + store.lanes
  listed = store.checkout().needs + store.lanes.flat_map(lane => lane.needs)
  Baseline {
    target,
    outage,
    checkout,
    bar,
    weak: stopping_before(outage, listed, bar).map(load => load.device),
    in_the_way: in_the_way(store, outage, bar).size,
    others,
    other_stops: service_stops(outage, others),
    chains: Set.of(chains_in(store.wiring)),
  }
}

spec fn is_baseline_of(store: Store, baseline: Baseline) -> Bool {
  identical(baseline.outage, forecast(store.wiring))
    and checkout_stop(store, baseline.outage) == baseline.checkout
    and is_bar(baseline.checkout, baseline.target, baseline.bar)
    and baseline.in_the_way == in_the_way(store, baseline.outage, baseline.bar).size
    and baseline.others == store.services[1..] + store.lanes
    and baseline.other_stops.size == baseline.others.size
    and every at, other in baseline.others {
      baseline.other_stops[at] == service_stop(baseline.outage, other.needs)
    }
}

spec fn is_bar(now: Seconds, target: Seconds, bar: Seconds) -> Bool {
  every later: Seconds { is_worth_a_visit(now, later, target) == (later >= bar) }
}

// Moving any other plug can only add to the load on the weak devices' batteries, which never helps.
fn plugs_to_try(store: Store, baseline: Baseline) -> List<Plug> {
  wiring = store.wiring
  weak = stopping_before(baseline.outage, baseline.weak, baseline.bar)
  var items = Set<Id>()
  for load in linked_to(weak, baseline.outage.circuit.loads) {
    items.add(load.device)
    for cord in Cord.all {
      outlet = wiring.plugs.get(Plug { item: load.device, cord }) else continue
      for step in wiring.upstream(outlet) { items.add(step.item) }
    }
  }

  wiring.all_plugs().filter(plug => items.has(plug.item))
}

// These loads, those that share a battery with them, those that share one with those, and so on.
fn linked_to(first: [Load], loads: [Load]) -> List<Load> {
  var linked = first.list()
  loop {
    batteries = Set.of(linked.flat_map(load => load.route_a + load.route_b))
    more = loads.filter(
      load => (load.route_a + load.route_b).any(id => batteries.has(id)) and not linked.has(load)
    )
    if more.is_empty() { return linked }
    linked.extend(more)
  }
}

// Outlets with the same batteries behind them behave alike, so only one of each sort needs trying.
fn free_outlets_by_route(wiring: Wiring) -> Map<Route, List<Outlet>> {
  taken = Set.of(wiring.plugs.values())
  wiring.all_outlets()
    .filter(outlet => not taken.has(outlet) and wiring.reaches_wall(outlet))
    .sorted_by(outlet => wiring.upstream(outlet).size)
    .group_by(outlet => route_to(wiring, outlet))
}

fn outlets_to_try(
  wiring: Wiring,
  plug: Plug,
  destinations: Map<Route, List<Outlet>>,
) -> List<Outlet> {
  present = if is_on_mains(wiring, plug) { some(route_of(wiring, plug)) } else { none }
  destinations.filter_map((route, outlets) => {
    if present == route { return none }
    allowed = outlets.filter(outlet => wiring.objection(plug, outlet) is none)
    allowed.first_where(outlet => is_nearby(wiring, plug, outlet)) else try allowed.first()
  })
}

fn is_nearby(wiring: Wiring, plug: Plug, to: Outlet) -> Bool {
  claim result == stays_on_its_socket(wiring, plug, to)

  from = wiring.plugs.get(plug) else return true
  wiring.upstream(from).last()?.item == wiring.upstream(to).last()?.item
}

// This is none unless the move helps.
fn try_move(store: Store, baseline: Baseline, plug: Plug, to: Outlet) -> Move? {
  proved require is_baseline_of(store, baseline)
  claim if result is some(move) { keeps_its_promise(store, baseline.target, move) }

  after = try moved(store.wiring, plug, to)
  outage = forecast(after)
  checkout = try checkout_stop(store, outage)
  if checkout < baseline.checkout { return none }
  still_weak = in_the_way(store, outage, baseline.bar)
  prove still_weak.is_empty() == (checkout >= baseline.bar)
  if still_weak.size >= baseline.in_the_way { return none }

  // Where lanes share devices, a move that only does harm can change which lanes are best, and so
  // leave fewer devices in the way. It's no step forward.
  if stopping_before(outage, baseline.weak, baseline.bar).size == baseline.weak.size { return none }
  if not is_on_mains(after, plug) or overloads_a_battery(baseline.outage, outage) { return none }

  // Makers warn against running one battery from another, so a move never brings that about.
  if chains_in(after).any(chain => not baseline.chains.has(chain)) { return none }
  Move {
    plug,
    to,
    checkout,
    still_weak,
    losses: losses(store, baseline, outage),
    is_nearby: is_nearby(store.wiring, plug, to),
  }
}

// At 0:00:00, a battery that was in service would be above its rating, or further above it. It may
// hold only devices that no service lists, so a move's losses can't be relied on to say so.
fn overloads_a_battery(before: Outage, after: Outage) -> Bool {
  claim result == not spares_the_batteries(before, after)
  claim result or trips_nothing_new(before, after)

  for id, battery in before.circuit.batteries {
    peak = opening_peak(after, id)
    if peak > max(battery.rated_watts, opening_peak(before, id)) {
      prove is_asked_at_once(after, id, peak) and not is_asked_at_once(before, id, peak)
      return true
    }
  }

  false
}

// The most that a battery is asked for at 0:00:00. Several phases start then if others go at once,
// and leave it their loads.
fn opening_peak(outage: Outage, battery: Id) -> Int {
  claim every watts: Int {
    if watts > 0 {
      (watts <= result) == is_asked_at_once(outage, battery, watts)
    }
  }

  var peak = 0
  for phase in outage.phases {
    if phase.start == 0 and phase.watts.get(battery) is some(watts) { peak = max(peak, watts) }
  }

  peak
}

// Each battery that runs from another, paired with that one, whether or not they reach a wall
// socket.
fn chains_in(wiring: Wiring) -> List<(Id, Id)> {
  var chains = List<(Id, Id)>()
  for plug, outlet in wiring.plugs {
    if wiring.items[plug.item].kind is not :battery(_) { continue }
    for feeder in batteries_behind(wiring, outlet) { chains.push((plug.item, feeder)) }
  }

  chains
}

// Checkout is left out. No move stops it sooner, though one may cut into what its own list had to
// spare.
fn losses(store: Store, baseline: Baseline, after: Outage) -> List<Loss> {
  proved require is_baseline_of(store, baseline)
  proved require after.circuit.loads.all_distinct(load => load.device)
  claim are_the_losses(store.services[1..] + store.lanes, baseline.outage, after, result)

  stops = service_stops(after, baseline.others)
  var found = List<Loss>()
  for at, service in baseline.others {
    if stops[at] is some(stop) and baseline.other_stops[at] is some(was) and stop < was {
      found.push(Loss { service: service.name, stop })
    }
  }

  found
}

// Once checkout meets the target, extra minutes count for less than keeping the other services
// and the lanes above it, and than staying within reach.
fn rank(move: Move, target: Seconds) -> (Int, Int, Int, Bool, Int) {
  sacrificed = move.losses.count(loss => loss.stop < target)
  (
    -min(move.checkout, target),
    move.still_weak.size,
    sacrificed,
    not move.is_nearby,
    -move.checkout,
  )
}

// The devices that go dark while this plug is out, even though the mains are on. For all that hangs
// on the plug it's a small power cut, which a flat or overloaded battery doesn't ride out.
pub fn interrupted_by(wiring: Wiring, plug: Plug) -> List<Id> {
  var pulled = copy wiring
  pulled.disconnect(plug)
  circuit = Circuit.of(wiring)
  loads = circuit.loads.map(load => Load {
    ..load,
    route_a: stranded_route(pulled, Plug { item: load.device, cord: :a }),
    route_b: stranded_route(pulled, Plug { item: load.device, cord: :b }),
  })

  cut = Outage.of(Circuit { ..circuit, loads })
  loads
    .filter(load => cut.stop_of(load) == 0)
    .map(load => load.device)
    .filter(device => has_mains(wiring, device) and not has_mains(pulled, device))
}

// The batteries behind a cord that doesn't reach a wall socket.
fn stranded_route(wiring: Wiring, plug: Plug) -> Route {
  outlet = wiring.plugs.get(plug) else return []
  if wiring.reaches_wall(outlet) { [] } else { batteries_behind(wiring, outlet) }
}

fn has_mains(wiring: Wiring, device: Id) -> Bool {
  Cord.all.any(cord => is_on_mains(wiring, Plug { item: device, cord }))
}
