// The wiring as a power cut sees it: which batteries stand behind each cord, and how each device's
// load is shared between them.
import ./equipment { Battery, Cord, Id, Kind, Outlet, Plug, Watts }
import ./wiring { Wiring }

part lemmas/circuit

// The batteries that can power a cord, nearest the wall first. One that's further along passes the
// power through, and only starts to drain when those before it have gone.
pub type Route = List<Id>

// A device, with a route for each cord. A cord that's missing or unplugged has an empty route.
pub data Load { device: Id, watts: Watts, route_a: Route, route_b: Route }

pub data Circuit { batteries: Map<Id, Battery>, loads: List<Load> }

// What one device takes from one battery.
pub data Draw { device: Id, cord: Cord, battery: Id, watts: Int }

// The circuit has just the recorded batteries and devices, behind just the recorded cords.
pub spec fn Circuit.is_of(self, wiring: Wiring) -> Bool {
  has_the_batteries(wiring, @batteries)
    and has_one_load_per_device(wiring, @loads)
    and every load in @loads { is_as_recorded(wiring, load) }
}

spec fn has_the_batteries(wiring: Wiring, batteries: Map<Id, Battery>) -> Bool {
  (every id, battery in batteries { wiring.items.get(id)?.kind == some(Kind.battery(battery)) })
    and every id, item in wiring.items {
      batteries.has(id)
        == (item.kind is :battery(_) and is_wired_to_wall(wiring, Plug { item: id }))
    }
}

// That's so however many cords the device has.
spec fn has_one_load_per_device(wiring: Wiring, loads: [Load]) -> Bool {
  loads.all_distinct(load => load.device) and every id, item in wiring.items {
    item.kind is not :device(_) or any load in loads { load.device == id }
  }
}

spec fn is_as_recorded(wiring: Wiring, load: Load) -> Bool {
  wiring.items.get(load.device)?.kind is some(:device(device))
    and load.watts == device.watts
    and is_route_of(wiring, Plug { item: load.device, cord: :a }, load.route_a)
    and is_route_of(wiring, Plug { item: load.device, cord: :b }, load.route_b)
}

pub spec fn is_wired_to_wall(wiring: Wiring, plug: Plug) -> Bool {
  wiring.plugs.get(plug) is some(outlet)
    and any path: List<Outlet> { wiring.is_path_to_wall(outlet, path) }
}

spec fn is_route_of(wiring: Wiring, plug: Plug, route: [Id]) -> Bool {
  outlet = wiring.plugs.get(plug) else return route.is_empty()
  is_route_to(wiring, outlet, route)
}

// The route has each battery whose backed-up side is on the way to the wall, nearest the wall
// first. It's empty if there's no way to the wall.
spec fn is_route_to(wiring: Wiring, outlet: Outlet, route: [Id]) -> Bool {
  (route.is_empty() or any path: List<Outlet> { wiring.is_path_to_wall(outlet, path) })
    and every path: List<Outlet> {
      if wiring.is_path_to_wall(outlet, path) { route == batteries_on(wiring, path) }
    }
}

spec fn batteries_on(wiring: Wiring, path: [Outlet]) -> [Id] {
  path.filter(step => gives_backup(wiring, step)).map(step => step.item).reversed()
}

spec fn gives_backup(wiring: Wiring, outlet: Outlet) -> Bool {
  wiring.items.get(outlet.item) is some(item) and item.kind is :battery(_) and outlet.bank != :surge
}

pub fn Circuit.of(wiring: Wiring) -> Circuit {
  claim result.is_of(wiring)

  var batteries = Map<Id, Battery>(), loads = List<Load>()
  for id, item in wiring.items {
    match item.kind {
      // A battery that doesn't reach a wall socket can't charge, so it counts as flat.
      :battery(battery) => if is_on_mains(wiring, Plug { item: id }) { batteries[id] = battery }
      :device(device) => loads.push(Load {
        device: id,
        watts: device.watts,
        route_a: route_of(wiring, Plug { item: id, cord: :a }),
        route_b: route_of(wiring, Plug { item: id, cord: :b }),
      })
      :wall(_) | :strip(_) => {}
    }
  }

  Circuit { batteries, loads }
}

pub fn is_on_mains(wiring: Wiring, plug: Plug) -> Bool {
  claim result == is_wired_to_wall(wiring, plug)

  wiring.plugs.get(plug) is some(outlet) and wiring.reaches_wall(outlet)
}

pub fn route_of(wiring: Wiring, plug: Plug) -> Route {
  claim is_route_of(wiring, plug, result)

  route_to(wiring, wiring.plugs.get(plug) else return [])
}

pub fn route_to(wiring: Wiring, outlet: Outlet) -> Route {
  claim is_route_to(wiring, outlet, result)

  if wiring.reaches_wall(outlet) { batteries_behind(wiring, outlet) } else { [] }
}

pub fn batteries_behind(wiring: Wiring, outlet: Outlet) -> Route {
  wiring.upstream(outlet).filter(step => is_backed(wiring, step)).map(step => step.item).reversed()
}

fn is_backed(wiring: Wiring, outlet: Outlet) -> Bool {
  outlet.bank == :main and wiring.items.get(outlet.item)?.kind is some(:battery(_))
}

pub fn is_on_two_batteries(wiring: Wiring, device: Id) -> Bool {
  claim result == has_separate_batteries(wiring, device)

  a = route_of(wiring, Plug { item: device, cord: :a })
  b = route_of(wiring, Plug { item: device, cord: :b })
  proof route_has_those_behind(wiring, Plug { item: device, cord: :a }, a)
  proof route_has_those_behind(wiring, Plug { item: device, cord: :b }, b)
  prove a.is_empty() or is_behind(wiring, a[0], Plug { item: device, cord: :a })
  prove b.is_empty() or is_behind(wiring, b[0], Plug { item: device, cord: :b })
  not a.is_empty() and not b.is_empty() and not a.any(battery => b.has(battery))
}

// Each of the device's two cords has a battery behind it, and no battery is behind both.
pub spec fn has_separate_batteries(wiring: Wiring, device: Id) -> Bool {
  (a, b) = (Plug { item: device, cord: :a }, Plug { item: device, cord: :b })
  (any battery: Id { is_behind(wiring, battery, a) })
    and (any battery: Id { is_behind(wiring, battery, b) })
    and every battery: Id {
      not (is_behind(wiring, battery, a) and is_behind(wiring, battery, b))
    }
}

// The battery could power this cord by itself.
pub spec fn is_behind(wiring: Wiring, battery: Id, plug: Plug) -> Bool {
  is_live(wiring, plug, [battery])
}

// The battery that's powering a route, given those that are still working.
pub fn source(route: [Id], working: [Id]) -> Id? {
  claim (result is none) == every battery in route { not working.has(battery) }
  claim every battery: Id { (result == battery) == is_source(route, working, battery) }

  try route.first_where(battery => working.has(battery))
}

// The battery is working, and none that's nearer the wall on this route is.
spec fn is_source(route: [Id], working: [Id], battery: Id) -> Bool {
  working.has(battery) and any at in 0..route.size {
    route[at] == battery and every nearer in 0..at { not working.has(route[nearer]) }
  }
}

pub fn Load.is_running(self, working: [Id]) -> Bool {
  // A device with two cords runs until both are dead.
  claim result == any battery in working { @route_a.has(battery) or @route_b.has(battery) }

  source(@route_a, working) is not none or source(@route_b, working) is not none
}

// One of the batteries that are working is behind a cord that was recorded for this device.
pub spec fn has_live_cord(wiring: Wiring, device: Id, working: [Id]) -> Bool {
  is_live(wiring, Plug { item: device, cord: :a }, working)
    or is_live(wiring, Plug { item: device, cord: :b }, working)
}

spec fn is_live(wiring: Wiring, plug: Plug, working: [Id]) -> Bool {
  wiring.plugs.get(plug) is some(outlet) and any path: List<Outlet> {
    wiring.is_path_to_wall(outlet, path) and has_working_battery(wiring, path, working)
  }
}

spec fn has_working_battery(wiring: Wiring, path: [Outlet], working: [Id]) -> Bool {
  any step in path { gives_backup(wiring, step) and working.has(step.item) }
}

// Two live cords carry half of the load each, and cord A takes an odd watt.
pub fn Load.draws(self, working: [Id]) -> List<Draw> {
  // A load is never counted twice, and none of it is lost.
  claim result.sum(draw => draw.watts) == if @is_running(working) { @watts } else { 0 }
  claim every draw in result { draw.watts >= 0 and working.has(draw.battery) }
  claim every battery: Id {
    watts_drawn(result, battery) == share(self, working, battery)
  }

  half = @watts / 2
  match (source(@route_a, working), source(@route_b, working)) {
    (some(a), some(b)) => [@draw(:a, a, @watts - half), @draw(:b, b, half)]
    (some(a), none) => [@draw(:a, a, @watts)]
    (none, some(b)) => [@draw(:b, b, @watts)]
    (none, none) => []
  }
}

spec fn watts_drawn(draws: [Draw], battery: Id) -> Int {
  draws.sum(draw => if draw.battery == battery { draw.watts } else { 0 })
}

// What a battery gives to one device.
spec fn share(load: Load, working: [Id], battery: Id) -> Int {
  is_split = (any id in load.route_a { working.has(id) })
    and any id in load.route_b { working.has(id) }
  by_a = if is_split { (load.watts + 1) / 2 } else { load.watts }
  by_b = if is_split { load.watts / 2 } else { load.watts }
  (if is_source(load.route_a, working, battery) { by_a } else { 0 })
    + if is_source(load.route_b, working, battery) { by_b } else { 0 }
}

fn Load.draw(self, cord: Cord, battery: Id, watts: Int) -> Draw {
  Draw { device: @device, cord, battery, watts }
}

// The watts that each battery is giving. One that has no load is left out.
pub fn battery_loads(loads: [Load], working: [Id]) -> Map<Id, Int> {
  // Between them, the batteries give just what the running devices use.
  claim result.values().sum() == watts_in_use(loads, working)
  claim every battery, watts in result { watts > 0 and working.has(battery) }
  claim is_shared_out(loads, working, result) and drains_only_behind_cords(loads, working, result)

  var totals = Map<Id, Int>()
  for at, load in loads {
    invariant is_shared_out(loads[..at], working, totals)
    invariant drains_only_behind_cords(loads, working, totals)

    spec before = totals
    draws = load.draws(working)
    for done, draw in draws {
      invariant every battery: Id {
        (totals.get(battery) else 0)
          == (before.get(battery) else 0) + watts_drawn(draws[..done], battery)
      }

      invariant drains_only_behind_cords(loads, working, totals)

      if draw.watts > 0 { totals.get_or_insert(draw.battery, 0) += draw.watts }
    }
  }

  totals
}

// Each battery gives its share of each device's load, and nothing else.
pub spec fn is_shared_out(loads: [Load], working: [Id], watts: Map<Id, Int>) -> Bool {
  every battery: Id {
    (watts.get(battery) else 0) == loads.sum(load => share(load, working, battery))
  }
}

// No battery is drained unless it's working, and is behind a device's cord.
pub spec fn drains_only_behind_cords(loads: [Load], working: [Id], watts: Map<Id, Int>) -> Bool {
  every battery, _ in watts {
    working.has(battery)
      and any load in loads { load.route_a.has(battery) or load.route_b.has(battery) }
  }
}

pub spec fn watts_in_use(loads: [Load], working: [Id]) -> Int {
  loads.sum(load => if load.is_running(working) { load.watts } else { 0 })
}
