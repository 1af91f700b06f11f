// Finds the single plug moves that would keep checkout going for longer. Each one is tried on a
// copy of the wiring, so what it promises is what the forecast will say once it's made.
import ./circuit { Route, is_backed, is_on_mains, route_of, route_to }
import ./equipment { Id, Outlet, Plug }
import ./forecast { forecast, service_stop, stopping_before }
import ./outage { Outage, Seconds }
import ./store { Store }
import ./wiring { Wiring }

// A smaller gain isn't worth a visit, unless it reaches the target.
const worthwhile_gain = 60

// Another service that a move would stop sooner, and when it would stop.
pub data Loss { service: Text, stop: Seconds }

// `checkout` is when checkout would stop after the move. If several devices stop together, no one
// move may save them all, and `still_weak` has those that this one leaves. A move that isn't
// `nearby` ends up on another wall socket, where the cord may not reach.
pub data Move {
  plug: Plug,
  to: Outlet,
  checkout: Seconds,
  still_weak: List<Id>,
  losses: List<Loss>,
  is_nearby: Bool,
}

// How things stand before any move. A needed device is weak if it stops before `bar`.
data Baseline { outage: Outage, checkout: Seconds, bar: Seconds, weak_count: Int, chained: Int }

// The best outlet for each plug that's worth moving, with the most useful move first.
pub fn suggest(store: Store, target: Seconds) -> List<Move> {
  claim every move in result { keeps_its_promise(store, move) }

  baseline = baseline_of(store, target) else return []
  destinations = free_outlets_by_route(store.wiring)
  var moves = List<Move>()
  for plug in store.wiring.all_plugs() {
    options = outlets_to_try(store.wiring, plug, destinations)
      .filter_map(outlet => try_move(store, baseline, plug, outlet))
    if options.min_by(move => rank(move, target)) is some(best) { moves.push(best) }
  }

  moves.sorted_by(move => rank(move, target))
}

// The move can be made, checkout then stops just when it says, and that's no sooner than now. Nor
// does it get there by leaving something without mains power.
spec fn keeps_its_promise(store: Store, move: Move) -> Bool {
  needs = store.services[0].needs
  moved(store.wiring, move.plug, move.to) is some(after)
    and is_on_mains(after, move.plug)
    and service_stop(forecast(after), needs) == move.checkout
    and service_stop(forecast(store.wiring), needs) is some(now)
    and move.checkout >= now
}

pub fn moved(wiring: Wiring, plug: Plug, to: Outlet) -> Wiring? {
  var after = copy wiring
  after.connect(plug, to) catch _ { return none }
  after
}

fn baseline_of(store: Store, target: Seconds) -> Baseline? {
  needs = store.checkout().needs
  outage = forecast(store.wiring)
  checkout = try service_stop(outage, needs)
  bar = if checkout < target {
    min(checkout + worthwhile_gain, target)
  } else {
    checkout + worthwhile_gain
  }

  weak_count = stopping_before(outage, needs, bar).size
  Baseline { outage, checkout, bar, weak_count, chained: chained_count(store.wiring) }
}

// Outlets with the same batteries behind them behave alike, so only one of each sort needs trying.
fn free_outlets_by_route(wiring: Wiring) -> Map<Route, List<Outlet>> {
  taken = Set.of(wiring.plugs.values())
  wiring.all_outlets()
    .filter(outlet => not taken.has(outlet) and wiring.reaches_wall(outlet))
    .sorted_by(outlet => wiring.upstream(outlet).size)
    .group_by(outlet => route_to(wiring, outlet))
}

fn outlets_to_try(
  wiring: Wiring,
  plug: Plug,
  destinations: Map<Route, List<Outlet>>,
) -> List<Outlet> {
  present = if is_on_mains(wiring, plug) { some(route_of(wiring, plug)) } else { none }
  destinations.filter_map((route, outlets) => {
    if present == route { return none }
    allowed = outlets.filter(outlet => wiring.objection(plug, outlet) is none)
    allowed.first_where(outlet => is_nearby(wiring, plug, outlet)) else try allowed.first()
  })
}

fn is_nearby(wiring: Wiring, plug: Plug, to: Outlet) -> Bool {
  from = wiring.plugs.get(plug) else return true
  wiring.upstream(from).last()?.item == wiring.upstream(to).last()?.item
}

// This is none unless the move helps.
fn try_move(store: Store, baseline: Baseline, plug: Plug, to: Outlet) -> Move? {
  needs = store.checkout().needs
  after = try moved(store.wiring, plug, to)
  outage = forecast(after)
  checkout = try service_stop(outage, needs)
  still_weak = stopping_before(outage, needs, baseline.bar).map(load => load.device)
  if checkout < baseline.checkout or still_weak.size >= baseline.weak_count { return none }
  if not is_on_mains(after, plug) or chained_count(after) > baseline.chained { return none }
  Move {
    plug,
    to,
    checkout,
    still_weak,
    losses: losses(store, baseline.outage, outage),
    is_nearby: is_nearby(store.wiring, plug, to),
  }
}

// Makers warn against running one battery from another, so that's never advised.
fn chained_count(wiring: Wiring) -> Int {
  wiring.items.count(
    (id, item) => item.kind is :battery(_) and not route_of(wiring, Plug { item: id }).is_empty()
  )
}

fn losses(store: Store, before: Outage, after: Outage) -> List<Loss> {
  store.services.filter_map(service => {
    stop = try service_stop(after, service.needs)
    if stop >= try service_stop(before, service.needs) { return none }
    Loss { service: service.name, stop }
  })
}

// Once checkout meets the target, extra minutes count for less than keeping the other services
// above it, and than staying within reach.
fn rank(move: Move, target: Seconds) -> (Int, Int, Int, Bool, Int) {
  sacrificed = move.losses.count(loss => loss.stop < target)
  (
    -min(move.checkout, target),
    move.still_weak.size,
    sacrificed,
    not move.is_nearby,
    -move.checkout,
  )
}

// The devices that go dark while this plug is out, even though the mains are on.
pub fn interrupted_by(wiring: Wiring, plug: Plug) -> List<Id> {
  var pulled = copy wiring
  pulled.disconnect(plug)
  wiring.items.filter_map((id, item) => {
    plugs = item.kind.plugs(id)
    goes_dark = item.kind is :device(_)
      and plugs.any(own => is_on_mains(wiring, own))
      and not plugs.any(own => has_power(pulled, own))
    if goes_dark { id } else { none }
  })
}

fn has_power(wiring: Wiring, plug: Plug) -> Bool {
  outlet = wiring.plugs.get(plug) else return false
  wiring.reaches_wall(outlet) or wiring.upstream(outlet).any(step => is_backed(wiring, step))
}
