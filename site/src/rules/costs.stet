// What a move would cost single devices. The search doesn't weigh these, so they're only worked out
// for the moves that are shown.
import ./circuit {
  Circuit, Load, Route, batteries_behind, has_separate_batteries, is_behind, is_on_mains,
  is_on_two_batteries,
}
import ./equipment { Cord, Id, Plug }
import ./forecast { forecast, service_stop }
import ./outage { Outage, Seconds }
import ./store { Store }
import ./wiring { Wiring }

// A device that would stop sooner, and when it would stop.
pub data DeviceLoss { device: Id, stop: Seconds }

// The devices that no service or lane lists, and that would stop sooner if the store were wired as
// `moved` is. They're in the order that they were recorded.
pub fn unlisted_losses(store: Store, moved: Wiring) -> List<DeviceLoss> {
  // Just those devices are listed, each with its new time.
  claim every loss: DeviceLoss {
    result.has(loss)
      == (not is_listed(store, loss.device)
        and is_cut(forecast(store.wiring), forecast(moved), loss))
  }

  (before, after) = (forecast(store.wiring), forecast(moved))
  devices = unlisted_devices(store)
  var losses = List<DeviceLoss>()
  for at, device in devices {
    invariant every loss: DeviceLoss {
      losses.has(loss) == (devices[..at].has(loss.device) and is_cut(before, after, loss))
    }

    if loss_of(before, after, device) is some(loss) { losses.push(loss) }
  }

  losses
}

fn unlisted_devices(store: Store) -> List<Id> {
  claim every id: Id {
    result.has(id)
      == (store.wiring.items.get(id)?.kind is some(:device(_)) and not is_listed(store, id))
  }

  store.wiring.items.filter((id, item) => item.kind is :device(_) and not store.lists(id)).keys()
}

fn loss_of(before: Outage, after: Outage, device: Id) -> DeviceLoss? {
  proved require before.circuit.loads.all_distinct(load => load.device)
  proved require after.circuit.loads.all_distinct(load => load.device)
  claim every loss: DeviceLoss {
    (result == loss) == (loss.device == device and is_cut(before, after, loss))
  }

  stop = try service_stop(after, [device])
  if stop >= try service_stop(before, [device]) { return none }
  DeviceLoss { device, stop }
}

spec fn is_listed(store: Store, device: Id) -> Bool {
  (any service in store.services { service.needs.has(device) })
    or any lane in store.lanes { lane.needs.has(device) }
}

spec fn is_cut(before: Outage, after: Outage, loss: DeviceLoss) -> Bool {
  (any load in after.circuit.loads {
    load.device == loss.device and after.stop_of(load) == loss.stop
  })
    and any load in before.circuit.loads {
      load.device == loss.device and before.stop_of(load) > loss.stop
    }
}

// The devices that are on two batteries before a move, and not after it.
pub fn left_on_one_battery(before: Wiring, after: Wiring) -> List<Id> {
  claim every id: Id {
    result.has(id) == (has_separate_batteries(before, id) and not has_separate_batteries(after, id))
  }

  // Nobody comes to depend on one battery without being told.
  claim every id: Id {
    if has_separate_batteries(before, id) and not result.has(id) {
      every bad: Id { has_backup_without(after, id, bad) }
    }
  }

  prove every id: Id {
    before.items.has(id) or not before.plugs.has(Plug { item: id })
  }

  before.items.keys()
    .filter(id => is_on_two_batteries(before, id) and not is_on_two_batteries(after, id))
}

spec fn has_backup_without(wiring: Wiring, device: Id, bad: Id) -> Bool {
  is_backed_without(wiring, Plug { item: device, cord: :a }, bad)
    or is_backed_without(wiring, Plug { item: device, cord: :b }, bad)
}

spec fn is_backed_without(wiring: Wiring, plug: Plug, bad: Id) -> Bool {
  not is_behind(wiring, bad, plug) and any battery: Id { is_behind(wiring, battery, plug) }
}

// The devices that go dark while this plug is out, even though the mains are on. For all that hangs
// on the plug it's a small power cut, which a flat or overloaded battery doesn't ride out.
pub fn interrupted_by(wiring: Wiring, plug: Plug) -> List<Id> {
  var pulled = copy wiring
  pulled.disconnect(plug)
  circuit = Circuit.of(wiring)
  loads = circuit.loads.map(load => Load {
    ..load,
    route_a: stranded_route(pulled, Plug { item: load.device, cord: :a }),
    route_b: stranded_route(pulled, Plug { item: load.device, cord: :b }),
  })

  cut = Outage.of(Circuit { ..circuit, loads })
  loads
    .filter(load => cut.stop_of(load) == 0)
    .map(load => load.device)
    .filter(device => has_mains(wiring, device) and not has_mains(pulled, device))
}

// The batteries behind a cord that doesn't reach a wall socket.
fn stranded_route(wiring: Wiring, plug: Plug) -> Route {
  outlet = wiring.plugs.get(plug) else return []
  if wiring.reaches_wall(outlet) { [] } else { batteries_behind(wiring, outlet) }
}

fn has_mains(wiring: Wiring, device: Id) -> Bool {
  Cord.all.any(cord => is_on_mains(wiring, Plug { item: device, cord }))
}
