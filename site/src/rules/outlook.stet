// What the page says of a service or a lane: when it stops, or else why that can't be said, and
// which devices are to blame. Checkout has rules of its own, and this picks the ones that apply.
import ./checkout { checkout_stop, covers, first_to_stop_checkout }
import ./equipment { Id }
import ./forecast { first_to_stop, service_stop }
import ./outage { Outage, Seconds }
import ./store { Service, Store }

// Only checkout can have too few lanes. `counted` is how many of them have devices.
pub type Outlook = stops(Seconds) | no_devices | too_few_lanes(needed: Int, counted: Int)

pub fn Outlook.stop(self) -> Seconds? {
  if self is :stops(seconds) { seconds } else { none }
}

pub fn checkout_outlook(store: Store, outage: Outage) -> Outlook {
  claim result.stop() == checkout_stop(store, outage)

  // The reason that's given for not assessing a store is true.
  claim if covers(outage, store) {
    match result {
      :stops(_) => true
      :no_devices => store.lanes.is_empty() and store.services[0].needs.is_empty()
      :too_few_lanes(needed, counted) => not store.lanes.is_empty()
        and counted < needed
        and needed == store.lanes_needed
        and counted == store.lanes.count(lane => not lane.needs.is_empty())
    }
  }

  if checkout_stop(store, outage) is some(stop) { return :stops(stop) }
  if store.lanes.is_empty() { return :no_devices }
  :too_few_lanes(store.lanes_needed, store.lanes.count(lane => not lane.needs.is_empty()))
}

pub fn outlook_of(store: Store, outage: Outage, service: Service) -> Outlook {
  if service.is_checkout() { return checkout_outlook(store, outage) }
  :stops(service_stop(outage, service.needs) else return :no_devices)
}

// The devices that are named as "First to stop".
pub fn blamed_for(store: Store, outage: Outage, service: Service) -> List<Id> {
  loads = if service.is_checkout() {
    first_to_stop_checkout(store, outage)
  } else {
    first_to_stop(outage, service.needs)
  }

  loads.map(load => load.device)
}
