// What a move would cost single devices. The search doesn't weigh these, so they're only worked out
// for the moves that are shown.
import ./circuit { is_on_two_batteries }
import ./equipment { Id }
import ./forecast { forecast, service_stop }
import ./outage { Seconds }
import ./store { Store }
import ./wiring { Wiring }

// A device that would stop sooner, and when it would stop.
pub data DeviceLoss { device: Id, stop: Seconds }

// The devices that no service lists, and that would stop sooner if the store were wired as `moved`
// is. They're in the order that they were recorded.
pub fn unlisted_losses(store: Store, moved: Wiring) -> List<DeviceLoss> {
  (before, after) = (forecast(store.wiring), forecast(moved))
  store.wiring.items.keys().filter_map(device => {
    if store.services.any(service => service.needs.has(device)) { return none }
    stop = try service_stop(after, [device])
    if stop >= try service_stop(before, [device]) { return none }
    DeviceLoss { device, stop }
  })
}

// The devices that are on two batteries before a move, and not after it.
pub fn left_on_one_battery(before: Wiring, after: Wiring) -> List<Id> {
  before.items.keys()
    .filter(id => is_on_two_batteries(before, id) and not is_on_two_batteries(after, id))
}
