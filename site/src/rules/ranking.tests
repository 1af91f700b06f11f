// The suggestions are compared with a model that tries every plug in every outlet. It takes its
// times and loads from the forecast, and shares nothing with the search.
import random
import ./bench
import ./circuit { Circuit, battery_loads }
import ./equipment { Id, Outlet, Plug }
import ./forecast { forecast }
import ./moves { suggest }
import ./outage { Seconds }
import ./shops
import ./store { Service, Store }
import ./wiring { Wiring }

// One allowed move, and when each device would then stop.
data Trial { plug: Plug, to: Outlet, stops: Map<Id, Seconds>, is_nearby: Bool }

// What a technician weighs in choosing a move.
data Merits { checkout: Seconds, weak: List<Id>, cuts: List<(Text, Seconds)>, is_nearby: Bool }

fn stops_of(wiring: Wiring) -> Map<Id, Seconds> {
  outage = forecast(wiring)
  Map.of(outage.circuit.loads, load => (load.device, outage.stop_of(load)))
}

fn lasts(stops: Map<Id, Seconds>, service: Service) -> Seconds {
  service.needs.map(id => stops[id]).min() else panic("each service here needs a device")
}

fn whole_lanes(store: Store) -> List<Service> {
  store.lanes.filter(lane => not lane.needs.is_empty())
}

// The first time at which a device of its own has stopped, or too few lanes are left.
fn checkout_lasts(store: Store, stops: Map<Id, Seconds>) -> Seconds {
  if store.lanes.is_empty() { return lasts(stops, store.checkout()) }
  stops.values()
      .sorted()
      .first_where(
        time => store.checkout().needs.any(id => stops[id] <= time)
          or whole_lanes(store).count(lane => lasts(stops, lane) > time) < store.lanes_needed
      )
    else panic("every lane stops in the end")
}

fn first_supply(wiring: Wiring, id: Id) -> Id {
  first_supply(wiring, wiring.plugs.get(Plug { item: id })?.item else return id)
}

fn is_charging(wiring: Wiring, id: Id) -> Bool {
  wiring.items[first_supply(wiring, id)].kind is :wall(_)
}

fn runs_from(wiring: Wiring, id: Id, battery: Id) -> Bool {
  outlet = wiring.plugs.get(Plug { item: id }) else return false
  (outlet.item == battery and outlet.bank == :main) or runs_from(wiring, outlet.item, battery)
}

fn makes_a_chain(before: Wiring, after: Wiring) -> Bool {
  batteries = before.items.filter((_, item) => item.kind is :battery(_)).keys()
  batteries.any(
    id => batteries.any(other => runs_from(after, id, other) and not runs_from(before, id, other))
  )
}

// The most that each battery is asked for at 0:00:00, as those that can't last a second drop out.
fn first_demands(wiring: Wiring) -> Map<Id, Int> {
  circuit = Circuit.of(wiring)
  var working = circuit.batteries.keys(), most = Map<Id, Int>()
  loop {
    asked = battery_loads(circuit.loads, working)
    for id, watts in asked { most[id] = max(watts, most.get(id) else 0) }
    gone = asked.filter(
      (id, watts) => watts > min(circuit.batteries[id].rated_watts, circuit.batteries[id].joules())
    )
    if gone.is_empty() { return most }
    working.retain(id => not gone.has(id))
  }
}

// A battery that was in service goes above its rating, or further above it.
fn overloads_a_battery(before: Wiring, after: Wiring) -> Bool {
  was = first_demands(before)
  first_demands(after).any(
    (id, watts) => before.items[id].kind is :battery(battery)
      and is_charging(before, id)
      and watts > battery.rated_watts
      and watts > (was.get(id) else 0)
  )
}

fn all_trials(wiring: Wiring) -> List<Trial> {
  var trials = List<Trial>()
  for plug in wiring.all_plugs() {
    socket = wiring.plugs.get(plug).map(from => first_supply(wiring, from.item))
    for to in wiring.all_outlets() {
      var after = copy wiring
      after.connect(plug, to) catch _ { continue }
      if not is_charging(after, to.item) or makes_a_chain(wiring, after) { continue }
      if overloads_a_battery(wiring, after) { continue }
      is_nearby = socket is none or socket == first_supply(wiring, to.item)
      trials.push(Trial { plug, to, stops: stops_of(after), is_nearby })
    }
  }

  trials
}

// This is none for a move that doesn't help.
fn merits_of(store: Store, present: Map<Id, Seconds>, trial: Trial, target: Seconds) -> Merits? {
  (now, checkout) = (checkout_lasts(store, present), checkout_lasts(store, trial.stops))
  (was_weak, is_weak) = (all_weak(present, now, target), all_weak(trial.stops, now, target))
  weak = blockers(store, is_weak)
  if checkout < now or weak.size >= blockers(store, was_weak).size { return none }
  saved = was_weak.filter(id => not is_weak.has(id))
  if not (store.lanes + [store.checkout()]).any(list => list.needs.any(id => saved.has(id))) {
    return none
  }

  cuts = (store.services[1..] + whole_lanes(store))
    .filter(service => lasts(trial.stops, service) < lasts(present, service))
    .map(service => (Text(service.name), lasts(trial.stops, service)))
  Merits { checkout, weak, cuts, is_nearby: trial.is_nearby }
}

fn all_weak(stops: Map<Id, Seconds>, now: Seconds, target: Seconds) -> List<Id> {
  stops.filter((_, stop) => stop - now < 60 and not (now < target <= stop)).keys()
}

// The best lanes are picked one at a time: first those with no weak device, then one, and so on.
fn blockers(store: Store, weak: [Id]) -> List<Id> {
  var needs = copy store.checkout().needs, picked = 0
  for weak_count in 0..=weak.size {
    for lane in whole_lanes(store) {
      if picked < store.lanes_needed and lane.needs.count(id => weak.has(id)) == weak_count {
        needs.extend(lane.needs)
        picked += 1
      }
    }
  }

  weak.filter(id => needs.has(id))
}

fn sacrificed(merits: Merits, target: Seconds) -> Int {
  merits.cuts.count(((_, stop)) => stop < target)
}

fn is_better(a: Merits, b: Merits, target: Seconds) -> Bool {
  both_meet = a.checkout >= target and b.checkout >= target
  if a.checkout != b.checkout and not both_meet { return a.checkout > b.checkout }
  if a.weak.size != b.weak.size { return a.weak.size < b.weak.size }
  (by_a, by_b) = (sacrificed(a, target), sacrificed(b, target))
  if by_a != by_b { return by_a < by_b }
  if a.is_nearby != b.is_nearby { return a.is_nearby }
  a.checkout > b.checkout
}

// Checkout and two other services each need up to three devices.
fn random_store(seed: u32) -> Store {
  wiring = bench.random_wiring(seed)
  var rng = random.new(seed), devices = stops_of(wiring).keys(), store = bench.store_of(wiring, [])
  for name in ["Cards", "Phones"] { store.add_service(Service { name }) }
  for name in ["Checkout", "Cards", "Phones"] {
    rng.shuffle(edit devices)
    store.set_needs(name, devices.first_items(1 + rng.below(3)))
  }

  store
}

// These are just at and just past each time that a move gives, and out of every move's reach.
fn telling_targets(store: Store, trials: [Trial]) -> Set<Seconds> {
  reached = trials.map(trial => checkout_lasts(store, trial.stops))
  Set.of(reached.flat_map(stop => [max(stop, 1), stop + 1]) + [86_400])
}

test "each plug that can help is offered its best outlet, with the best move first" (seed: u32) {
  expect_the_best_moves(random_store(seed))
}

test "that's so with lanes too, and nothing is offered if too few have devices" (seed: u32) {
  store = shops.random_shop(seed)
  if whole_lanes(store).size < store.lanes_needed {
    expect suggest(store, 300).is_empty()
  } else {
    expect_the_best_moves(store)
  }
}

fn expect_the_best_moves(store: Store) {
  (present, trials) = (stops_of(store.wiring), all_trials(store.wiring))
  for target in telling_targets(store, trials) {
    helpful = trials.filter_map(
      trial => (trial.plug, trial.to, try merits_of(store, present, trial, target))
    )
    offered = suggest(store, target).map(move => {
      found = helpful.first_where(((plug, to, _)) => plug == move.plug and to == move.to)
        else panic("a move was offered that isn't allowed, or doesn't help")
      expect (move.checkout, move.in_the_way) == (found.2.checkout, found.2.weak)
      expect move.cuts.map(cut => (cut.name, cut.stop)) == found.2.cuts
      found
    })

    for (plug, _, merits) in helpful {
      expect offered.count(move => move.0 == plug) == 1
      expect not offered.any(move => move.0 == plug and is_better(merits, move.2, target))
    }

    for at in 1..offered.size {
      expect not is_better(offered[at].2, offered[at - 1].2, target)
    }
  }
}

test "no suggestion takes mains power from anything" (seed: u32) {
  store = random_store(seed)
  for move in suggest(store, 300) {
    var after = copy store.wiring
    after.connect(move.plug, move.to)
    for plug, outlet in store.wiring.plugs {
      expect is_charging(after, after.plugs[plug].item)
        or not is_charging(store.wiring, outlet.item)
    }
  }
}
