// The wiring as a power cut sees it: which batteries stand behind each cord, and how each device's
// load is shared between them.
import ./equipment { Battery, Cord, Id, Outlet, Plug, Watts }
import ./wiring { Wiring }

// The batteries that can power a cord, nearest the wall first. One that's further along passes the
// power through, and only starts to drain when those before it have gone.
pub type Route = List<Id>

// A device, with a route for each cord. A cord that's missing or unplugged has an empty route.
pub data Load { device: Id, watts: Watts, route_a: Route, route_b: Route }

pub data Circuit { batteries: Map<Id, Battery>, loads: List<Load> }

// What one device takes from one battery.
pub data Draw { device: Id, cord: Cord, battery: Id, watts: Int }

pub fn Circuit.of(wiring: Wiring) -> Circuit {
  // Each device has one load, however many cords it has.
  claim every id, item in wiring.items {
    if item.kind is :device(device) {
      any load in result.loads { load.device == id and load.watts == device.watts }
    }
  }

  claim every j, load in result.loads {
    every i in 0..j { result.loads[i].device != load.device }
  }

  var batteries = Map<Id, Battery>(), loads = List<Load>()
  for id, item in wiring.items {
    match item.kind {
      // A battery that doesn't reach a wall socket can't charge, so it counts as flat.
      :battery(battery) => if is_on_mains(wiring, Plug { item: id }) { batteries[id] = battery }
      :device(device) => loads.push(Load {
        device: id,
        watts: device.watts,
        route_a: route_of(wiring, Plug { item: id, cord: :a }),
        route_b: route_of(wiring, Plug { item: id, cord: :b }),
      })
      :wall(_) | :strip(_) => {}
    }
  }

  Circuit { batteries, loads }
}

pub fn is_on_mains(wiring: Wiring, plug: Plug) -> Bool {
  wiring.plugs.get(plug) is some(outlet) and wiring.reaches_wall(outlet)
}

pub fn route_of(wiring: Wiring, plug: Plug) -> Route {
  route_to(wiring, wiring.plugs.get(plug) else return [])
}

pub fn route_to(wiring: Wiring, outlet: Outlet) -> Route {
  if not wiring.reaches_wall(outlet) { return [] }
  wiring.upstream(outlet).filter(step => is_backed(wiring, step)).map(step => step.item).reversed()
}

pub fn is_backed(wiring: Wiring, outlet: Outlet) -> Bool {
  outlet.bank == :main and wiring.items.get(outlet.item)?.kind is some(:battery(_))
}

// The battery that's powering a route, given those that are still working.
pub fn source(route: [Id], working: [Id]) -> Id? {
  claim (result is none) == every battery in route { not working.has(battery) }
  claim if result is some(battery) { route.has(battery) and working.has(battery) }

  try route.first_where(battery => working.has(battery))
}

pub fn Load.is_running(self, working: [Id]) -> Bool {
  // A device with two cords runs until both are dead.
  claim result == any battery in working { @route_a.has(battery) or @route_b.has(battery) }

  source(@route_a, working) is not none or source(@route_b, working) is not none
}

// Two live cords carry half of the load each, and cord A takes an odd watt.
pub fn Load.draws(self, working: [Id]) -> List<Draw> {
  // A load is never counted twice, and none of it is lost.
  claim result.sum(draw => draw.watts) == if @is_running(working) { @watts } else { 0 }
  claim every draw in result { draw.watts >= 0 and working.has(draw.battery) }

  half = @watts / 2
  match (source(@route_a, working), source(@route_b, working)) {
    (some(a), some(b)) => [@draw(:a, a, @watts - half), @draw(:b, b, half)]
    (some(a), none) => [@draw(:a, a, @watts)]
    (none, some(b)) => [@draw(:b, b, @watts)]
    (none, none) => []
  }
}

fn Load.draw(self, cord: Cord, battery: Id, watts: Int) -> Draw {
  Draw { device: @device, cord, battery, watts }
}

// The watts that each battery is giving. One that has no load is left out.
pub fn battery_loads(loads: [Load], working: [Id]) -> Map<Id, Int> {
  // Between them, the batteries give just what the running devices use.
  claim result.values().sum() == watts_in_use(loads, working)
  claim every battery, watts in result { watts > 0 and working.has(battery) }

  var totals = Map<Id, Int>()
  for load in loads {
    for draw in load.draws(working) {
      if draw.watts > 0 { totals.get_or_insert(draw.battery, 0) += draw.watts }
    }
  }

  totals
}

pub spec fn watts_in_use(loads: [Load], working: [Id]) -> Int {
  loads.sum(load => if load.is_running(working) { load.watts } else { 0 })
}
