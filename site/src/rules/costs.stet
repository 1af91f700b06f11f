// What a move would cost single devices: less time, a second battery, or a restart. The search only
// weighs cuts to services and lanes, so these are worked out just for the moves that are shown.
import ./circuit {
  Circuit, Load, Route, batteries_behind, has_separate_batteries, is_behind, is_on_mains,
  is_on_two_batteries,
}
import ./equipment { Cord, Id, Plug }
import ./forecast { forecast, service_stop }
import ./outage { Outage, Seconds }
import ./store { Store }
import ./wiring { Wiring }

// A service, a lane or a device that a move would stop sooner, and when it would stop.
pub data Cut { name: Text, stop: Seconds }

// The devices that no service or lane lists, and that would stop sooner if the store were wired as
// `moved` is. They're in the order that they were recorded.
pub fn unlisted_cuts(store: Store, moved: Wiring) -> List<Cut> {
  claim are_the_device_cuts(
    store,
    forecast(store.wiring),
    forecast(moved),
    store.wiring.items.keys(),
    result,
  )

  (before, after) = (forecast(store.wiring), forecast(moved))
  ids = store.wiring.items.keys()
  var cuts = List<Cut>()
  for at, id in ids {
    invariant are_the_device_cuts(store, before, after, ids[..at], cuts)

    if store.wiring.items[id].kind is not :device(_) or store.lists(id) { continue }
    if sooner_stop(before, after, id) is some(stop) {
      cuts.push(Cut { name: store.name_of(id), stop })
    }
  }

  cuts
}

// When the device stops after a move, if that's sooner than before.
fn sooner_stop(before: Outage, after: Outage, device: Id) -> Seconds? {
  proved require before.circuit.loads.all_distinct(load => load.device)
  proved require after.circuit.loads.all_distinct(load => load.device)
  claim (result is not none) == is_cut(before, after, device)
  claim if result is some(stop) { stops_at(after, device, stop) }

  stop = try service_stop(after, [device])
  if stop >= try service_stop(before, [device]) { return none }
  stop
}

// Of these items, just the unlisted devices that would stop sooner are named, in the same order,
// each with its new time.
spec fn are_the_device_cuts(
  store: Store,
  before: Outage,
  after: Outage,
  items: [Id],
  cuts: [Cut],
) -> Bool {
  devices = items.filter(id => not is_listed(store, id) and is_cut(before, after, id))
  cuts.size == devices.size and every at, device in devices {
    store.wiring.items.get(device)?.name == cuts[at].name and stops_at(after, device, cuts[at].stop)
  }
}

spec fn is_listed(store: Store, device: Id) -> Bool {
  (any service in store.services { service.needs.has(device) })
    or any lane in store.lanes { lane.needs.has(device) }
}

spec fn is_cut(before: Outage, after: Outage, device: Id) -> Bool {
  any now in after.circuit.loads {
    now.device == device and any was in before.circuit.loads {
      was.device == device and after.stop_of(now) < before.stop_of(was)
    }
  }
}

spec fn stops_at(outage: Outage, device: Id, stop: Seconds) -> Bool {
  any load in outage.circuit.loads { load.device == device and outage.stop_of(load) == stop }
}

// The devices that are on two batteries before a move, and not after it.
pub fn left_on_one_battery(before: Wiring, after: Wiring) -> List<Id> {
  claim every id: Id {
    result.has(id) == (has_separate_batteries(before, id) and not has_separate_batteries(after, id))
  }

  // Nobody comes to depend on one battery without being told.
  claim every id: Id {
    if has_separate_batteries(before, id) and not result.has(id) {
      every bad: Id { has_backup_without(after, id, bad) }
    }
  }

  prove every id: Id {
    before.items.has(id) or not before.plugs.has(Plug { item: id })
  }

  before.items.keys()
    .filter(id => is_on_two_batteries(before, id) and not is_on_two_batteries(after, id))
}

spec fn has_backup_without(wiring: Wiring, device: Id, bad: Id) -> Bool {
  is_backed_without(wiring, Plug { item: device, cord: :a }, bad)
    or is_backed_without(wiring, Plug { item: device, cord: :b }, bad)
}

spec fn is_backed_without(wiring: Wiring, plug: Plug, bad: Id) -> Bool {
  not is_behind(wiring, bad, plug) and any battery: Id { is_behind(wiring, battery, plug) }
}

// The devices that go dark while this plug is out, even though the mains are on. For all that hangs
// on the plug it's a small power cut, which a flat or overloaded battery doesn't ride out.
pub fn interrupted_by(wiring: Wiring, plug: Plug) -> List<Id> {
  var pulled = copy wiring
  pulled.disconnect(plug)
  circuit = Circuit.of(wiring)
  loads = circuit.loads.map(load => Load {
    ..load,
    route_a: stranded_route(pulled, Plug { item: load.device, cord: :a }),
    route_b: stranded_route(pulled, Plug { item: load.device, cord: :b }),
  })

  cut = Outage.of(Circuit { ..circuit, loads })
  loads
    .filter(load => cut.stop_of(load) == 0)
    .map(load => load.device)
    .filter(device => has_mains(wiring, device) and not has_mains(pulled, device))
}

// The batteries behind a cord that doesn't reach a wall socket.
fn stranded_route(wiring: Wiring, plug: Plug) -> Route {
  outlet = wiring.plugs.get(plug) else return []
  if wiring.reaches_wall(outlet) { [] } else { batteries_behind(wiring, outlet) }
}

fn has_mains(wiring: Wiring, device: Id) -> Bool {
  Cord.all.any(cord => is_on_mains(wiring, Plug { item: device, cord }))
}
