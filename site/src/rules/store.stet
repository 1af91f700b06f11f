// A store: its wiring, and the services that depend on it.

import json { Json }
import ./equipment { Id, Item, Name, Outlet, Plug }
import ./ids
import ./register { is_same_name }
import ./wiring { Refusal, Wiring }

pub const checkout_name = "Checkout"

// `needs` lists the devices that the service can't do without.
pub data Service { name: Name, needs: List<Id> = [] }

// A saved store is only read back if it keeps these claims, so the page mustn't hold one that
// doesn't. A sample is an invented store, and any other is the user's own.
pub type Store {
  pub readonly name: Name,
  pub readonly is_sample: Bool,
  pub readonly wiring: Wiring,
  pub readonly services: List<Service>,
}
  // The first service is always checkout, and a name picks out one service.
  claim @services.size >= 1 and @services[0].name == checkout_name
  claim every j, later in @services {
    every i in 0..j { @services[i].name != later.name }
  }
  // A service only needs devices that the store has, and lists each once.
  claim every service in @services { are_devices(@wiring.items, service.needs) }
  claim every service in @services { service.needs.all_distinct(id => id) }

fn are_devices(items: Map<Id, Item>, needs: [Id]) -> Bool {
  needs.all(id => items.get(id)?.kind is some(:device(_)))
}

pub fn Store.new(name: Name, is_sample: Bool = false) -> Store {
  Store { name, is_sample, wiring: Wiring(), services: [Service { name: checkout_name }] }
}

// A copy is the user's own, even if it's of a sample.
pub fn Store.copy_named(self, name: Name) -> Store {
  claim not result.is_sample and result.name == name and result.has_the_equipment_of(self)

  Store { ..self, name, is_sample: false }
}

// Another name makes a sample the user's own. The same name, spelled another way, doesn't.
pub fn Store.rename(edit self, name: Name) {
  claim @is_sample == (old @is_sample and is_same_name(old @name, name))
  claim @name == name and @has_the_equipment_of(old self)

  if not is_same_name(@name, name) { @is_sample = false }
  @name = name
}

spec fn Store.has_the_equipment_of(self, other: Store) -> Bool {
  identical(@wiring, other.wiring) and @services == other.services
}

pub fn Store.checkout(self) -> read Service { @services[0] }

pub fn Store.name_of(self, id: Id) -> Str { @wiring.items[id].name }

pub fn Store.services_needing(self, id: Id) -> List<Text> {
  @services.filter(service => service.needs.has(id)).map(service => service.name)
}

pub fn Store.unused_id(self) -> Id {
  claim not @wiring.items.has(result)
  claim never panics

  ids.unused(@wiring.items.keys())
}

pub spec fn Store.changes_only_wiring(self, before: Store) -> Bool {
  @name == before.name and @is_sample == before.is_sample and @services == before.services
}

spec fn Store.changes_only_services(self, before: Store) -> Bool {
  @name == before.name and @is_sample == before.is_sample and identical(@wiring, before.wiring)
}

// Adds an item or replaces one. A device that a service needs has to stay a device.
pub fn Store.put_item(edit self, id: Id, item: Item) {
  spec is_needed = any service in old @services { service.needs.has(id) }
  claim succeeds == ((old @wiring).can_put(id, item) and (item.kind is :device(_) or not is_needed))
  claim if fails { identical(self, old self) } else { @wiring.items.get(id) == item }
  claim @changes_only_wiring(old self) and @wiring.changes_only_item(old @wiring, id)

  if item.kind is not :device(_) and @services.any(service => service.needs.has(id)) {
    fail Refusal.in_use
  }

  @wiring.put(id, item)
}

pub fn Store.remove_item(edit self, id: Id) {
  claim @name == old @name and @is_sample == old @is_sample and @wiring.lacks_only(old @wiring, id)

  // Each service goes on needing all its other devices.
  claim @services.size == old @services.size and every i, was in old @services {
    @services[i].name == was.name and every need: Id {
      @services[i].needs.has(need) == (was.needs.has(need) and need != id)
    }
  }

  @services =
    @services.map(service => Service { ..service, needs: service.needs.filter(need => need != id) })
  @wiring.remove(id)
}

pub fn Store.connect(edit self, plug: Plug, outlet: Outlet) {
  claim succeeds == ((old @wiring).objection(plug, outlet) is none)
  claim if fails { identical(self, old self) } else { @wiring.plugs.get(plug) == outlet }
  claim @changes_only_wiring(old self) and @wiring.changes_only_plug(old @wiring, plug)

  @wiring.connect(plug, outlet)
}

pub fn Store.disconnect(edit self, plug: Plug) {
  claim not @wiring.plugs.has(plug)
  claim @changes_only_wiring(old self) and @wiring.changes_only_plug(old @wiring, plug)

  @wiring.disconnect(plug)
}

spec fn Store.has_service(self, name: Str) -> Bool {
  any service in @services { service.name == name }
}

spec fn Store.can_need(self, needs: [Id]) -> Bool {
  needs.all_distinct(id => id) and every id in needs {
    @wiring.items.get(id) is some(item) and item.kind is :device(_)
  }
}

pub fn Store.add_service(edit self, service: Service) {
  claim succeeds == (not (old self).has_service(service.name) and @can_need(service.needs))
  claim if fails { identical(self, old self) } else { @services == old @services + [service] }
  claim @changes_only_services(old self)

  if @services.any(other => other.name == service.name) { fail Refusal.in_use }
  @check_needs(service.needs)
  @services.push(service)
}

pub fn Store.set_needs(edit self, service_name: Str, needs: [Id]) {
  claim succeeds == ((old self).has_service(service_name) and @can_need(needs))
  claim if fails { identical(self, old self) }
  claim @changes_only_services(old self)
  claim @services.size == old @services.size and every i, was in old @services {
    is_changed = succeeds and was.name == service_name
    @services[i].name == was.name
      and @services[i].needs == if is_changed { needs } else { was.needs[..] }
  }

  position = @services.find_where(service => service.name == service_name) else fail Refusal.missing
  @check_needs(needs)
  @services[position].needs = needs.list()
}

fn Store.check_needs(self, needs: [Id]) {
  claim succeeds == @can_need(needs)

  if not are_devices(@wiring.items, needs) { fail Refusal.missing }
  var listed = Set<Id>()
  for id in needs {
    if not listed.add(id) { fail Refusal.in_use }
  }
}

pub fn Store.remove_service(edit self, service_name: Str) {
  claim succeeds == ((old self).has_service(service_name) and service_name != checkout_name)
  claim if fails { identical(self, old self) }
  claim if succeeds {
    @services == (old @services).filter(kept => kept.name != service_name)
  }

  claim @changes_only_services(old self)

  position = @services.find_where(service => service.name == service_name) else fail Refusal.missing
  if position == 0 { fail Refusal.in_use }
  _ = @services.remove(position)
}

pub data SavedItem { id: Id, item: Item }
pub data SavedCord { plug: Plug, outlet: Outlet }

// A store that was saved before samples were marked is the user's own.
pub data SavedStore {
  name: Name,
  is_sample: Bool = false,
  items: List<SavedItem>,
  cords: List<SavedCord>,
  checkout: List<Id>,
  other_services: List<Service>,
}

SavedStore is Json { omits_defaults = true }

// A saved store is rebuilt one plug at a time, so a file that breaks a rule can't be loaded.
pub Store is StandIn {
  fn stand_in(self) -> SavedStore {
    SavedStore {
      name: @name,
      is_sample: @is_sample,
      items: @wiring.items.map((id, item) => SavedItem { id, item }),
      cords: @wiring.plugs.map((plug, outlet) => SavedCord { plug, outlet }),
      checkout: @checkout().needs,
      other_services: @services[1..].list(),
    }
  }

  rejection = "has a loop, two plugs in one outlet, or equipment that's missing or listed twice"

  fn from_stand_in(take saved: SavedStore) -> Store? {
    store = rebuild(saved) catch _ { return none }
    has_repeats =
      store.wiring.items.size < saved.items.size or store.wiring.plugs.size < saved.cords.size
    if has_repeats { none } else { store }
  }
}

fn rebuild(saved: SavedStore) -> Store {
  var store = Store(saved.name, is_sample: saved.is_sample)
  for entry in saved.items { store.put_item(entry.id, entry.item) }
  for cord in saved.cords { store.connect(cord.plug, cord.outlet) }
  store.set_needs(checkout_name, saved.checkout)
  for service in saved.other_services { store.add_service(service) }
  store
}
