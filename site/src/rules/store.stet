// A store: its wiring, and the services that depend on it.

import ./equipment { Id, Item, Name, Outlet, Plug }
import ./ids
import ./wiring { Refusal, Wiring }

pub const checkout_name = "Checkout"

// `needs` lists the devices that the service can't do without.
pub data Service { name: Name, needs: List<Id> = [] }

// The first service is always checkout.
pub type Store { pub name: Name, pub readonly wiring: Wiring, pub readonly services: List<Service> }
  claim @services.size >= 1
  // A service only needs devices that the store has.
  claim every service in @services { are_devices(@wiring.items, service.needs) }

fn are_devices(items: Map<Id, Item>, needs: [Id]) -> Bool {
  needs.all(id => items.get(id)?.kind is some(:device(_)))
}

pub fn Store.new(name: Name) -> Store {
  Store { name, wiring: Wiring(), services: [Service { name: checkout_name }] }
}

pub fn Store.checkout(self) -> read Service { @services[0] }

pub fn Store.name_of(self, id: Id) -> Str { @wiring.items[id].name }

pub fn Store.services_needing(self, id: Id) -> List<Text> {
  @services.filter(service => service.needs.has(id)).map(service => service.name)
}

pub fn Store.unused_id(self) -> Id {
  claim not @wiring.items.has(result)
  claim never panics

  ids.unused(@wiring.items.keys())
}

// Adds an item or replaces one. A device that a service needs has to stay a device.
pub fn Store.put_item(edit self, id: Id, item: Item) {
  if item.kind is not :device(_) and @services.any(service => service.needs.has(id)) {
    fail Refusal.in_use
  }

  @wiring.put(id, item)
}

pub fn Store.remove_item(edit self, id: Id) {
  @services =
    @services.map(service => Service { ..service, needs: service.needs.filter(need => need != id) })
  @wiring.remove(id)
}

pub fn Store.connect(edit self, plug: Plug, outlet: Outlet) { @wiring.connect(plug, outlet) }

pub fn Store.disconnect(edit self, plug: Plug) { @wiring.disconnect(plug) }

pub fn Store.add_service(edit self, service: Service) {
  if @services.any(other => other.name == service.name) { fail Refusal.in_use }
  if not are_devices(@wiring.items, service.needs) { fail Refusal.missing }
  @services.push(service)
}

pub fn Store.set_needs(edit self, service_name: Str, needs: [Id]) {
  position = @services.find_where(service => service.name == service_name) else fail Refusal.missing
  if not are_devices(@wiring.items, needs) { fail Refusal.missing }
  @services[position].needs = needs.list()
}

pub fn Store.remove_service(edit self, service_name: Str) {
  position = @services.find_where(service => service.name == service_name) else fail Refusal.missing
  if position == 0 { fail Refusal.in_use }
  _ = @services.remove(position)
}

pub data SavedItem { id: Id, item: Item }
pub data SavedCord { plug: Plug, outlet: Outlet }

pub data SavedStore {
  name: Name,
  items: List<SavedItem>,
  cords: List<SavedCord>,
  checkout: List<Id>,
  other_services: List<Service>,
}

// A saved store is rebuilt one plug at a time, so a file that breaks a rule can't be loaded.
pub Store is StandIn {
  fn stand_in(self) -> SavedStore {
    SavedStore {
      name: @name,
      items: @wiring.items.map((id, item) => SavedItem { id, item }),
      cords: @wiring.plugs.map((plug, outlet) => SavedCord { plug, outlet }),
      checkout: @checkout().needs,
      other_services: @services[1..].list(),
    }
  }

  rejection = "has a loop, two plugs in one outlet, or equipment that's missing or listed twice"

  fn from_stand_in(take saved: SavedStore) -> Store? {
    store = rebuild(saved) catch _ { return none }
    has_repeats =
      store.wiring.items.size < saved.items.size or store.wiring.plugs.size < saved.cords.size
    repeats_a_need = store.services.any(service => Set.of(service.needs).size < service.needs.size)
    if has_repeats or repeats_a_need { none } else { store }
  }
}

fn rebuild(saved: SavedStore) -> Store {
  var store = Store(saved.name)
  for entry in saved.items { store.put_item(entry.id, entry.item) }
  for cord in saved.cords { store.connect(cord.plug, cord.outlet) }
  store.set_needs(checkout_name, saved.checkout)
  for service in saved.other_services { store.add_service(service) }
  store
}
