part of circuit

pub proof fn runs_on_its_recorded_cords(wiring: Wiring, load: Load, working: [Id]) {
  require is_as_recorded(wiring, load)
  claim load.is_running(working) == has_live_cord(wiring, load.device, working)

  route_is_live(wiring, Plug { item: load.device, cord: :a }, load.route_a, working)

  // The second cord counts in just the same way.
  route_is_live(wiring, Plug { item: load.device, cord: :b }, load.route_b, working)
}

proof fn route_has_those_behind(wiring: Wiring, plug: Plug, route: [Id]) {
  require is_route_of(wiring, plug, route)
  claim every battery: Id { is_behind(wiring, battery, plug) == route.has(battery) }

  prove every battery: Id { is_behind(wiring, battery, plug) == route.has(battery) } by {
    route_is_live(wiring, plug, route, [battery])
  }
}

proof fn route_is_live(wiring: Wiring, plug: Plug, route: [Id], working: [Id]) {
  require is_route_of(wiring, plug, route)
  claim is_live(wiring, plug, working) == any battery in route { working.has(battery) }

  outlet = wiring.plugs.get(plug) else return
  prove every path: List<Outlet> {
    if wiring.is_path_to_wall(outlet, path) {
      (any battery in route { working.has(battery) }) == has_working_battery(wiring, path, working)
    }
  } by {
    same_batteries(wiring, path, route, working)
  }
}

proof fn same_batteries(wiring: Wiring, path: [Outlet], route: [Id], working: [Id]) {
  require route == batteries_on(wiring, path)
  claim (any battery in route { working.has(battery) })
    == has_working_battery(wiring, path, working)

  backed = path.filter(step => gives_backup(wiring, step))
  prove every battery in route {
    any step in backed { step.item == battery }
  }
}
