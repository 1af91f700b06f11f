// A store: its wiring, and the services and checkout lanes that depend on it.

import json { Json }
import unicode
import ./equipment { Id, Item, Name, Outlet, Plug, max_name_length }
import ./ids
import ./register { is_same_name }
import ./wiring { Refusal, Wiring }

pub const checkout_name = "Checkout"

// `needs` lists the devices that the service can't do without.
pub data Service { name: Name, needs: List<Id> = [] }

// No lane or other service of a store can have checkout's name.
pub fn Service.is_checkout(self) -> Bool { @name == checkout_name }

// A lane is like a service in itself, but checkout only needs some of its lanes.
pub type Lane = Service
pub type LanesNeeded = Int where 1 <= it <= 99, "Enter a whole number from 1 to 99."

// What goes by a name.
pub type Holder = service | lane

// A name as the page's fields give it.
pub type LaneName = Name where unicode.trim(it) == it and it.char_count() <= max_name_length

// A saved store is only read back if it keeps these claims, so the page mustn't hold one that
// doesn't. A sample is an invented store, and any other is the user's own.
pub type Store {
  pub readonly name: Name,
  pub readonly is_sample: Bool,
  pub readonly wiring: Wiring,
  pub readonly services: List<Service>,
  pub readonly lanes: List<Lane> = [],
  pub readonly lanes_needed: LanesNeeded = 1,
}
  // The first service is always checkout, and a name picks out one service.
  claim @services.size >= 1 and @services[0].name == checkout_name
  claim every j, later in @services {
    every i in 0..j { @services[i].name != later.name }
  }
  // A service only needs devices that the store has, and lists each once.
  claim every service in @services { are_devices(@wiring.items, service.needs) }
  claim every service in @services { service.needs.all_distinct(id => id) }
  // So does a lane.
  claim every lane in @lanes { are_devices(@wiring.items, lane.needs) }
  claim every lane in @lanes { lane.needs.all_distinct(id => id) }
  // No lane's name could be taken for another's, or for a service's.
  claim every j, later in @lanes {
    every i in 0..j {
      @lanes[i].name != later.name and not is_same_name(@lanes[i].name, later.name)
    }
  }
  claim every lane in @lanes {
    every service in @services { not is_same_name(service.name, lane.name) }
  }

fn are_devices(items: Map<Id, Item>, needs: [Id]) -> Bool {
  needs.all(id => items.get(id)?.kind is some(:device(_)))
}

pub fn Store.new(name: Name, is_sample: Bool = false) -> Store {
  Store { name, is_sample, wiring: Wiring(), services: [Service { name: checkout_name }] }
}

// A copy is the user's own, even if it's of a sample.
pub fn Store.copy_named(self, name: Name) -> Store {
  claim not result.is_sample and result.name == name and result.has_the_equipment_of(self)

  Store { ..self, name, is_sample: false }
}

// Another name makes a sample the user's own. The same name, spelled another way, doesn't.
pub fn Store.rename(edit self, name: Name) {
  claim @is_sample == (old @is_sample and is_same_name(old @name, name))
  claim @name == name and @has_the_equipment_of(old self)

  if not is_same_name(@name, name) { @is_sample = false }
  @name = name
}

spec fn Store.has_the_equipment_of(self, other: Store) -> Bool {
  identical(@wiring, other.wiring) and @services == other.services and @has_the_lanes_of(other)
}

spec fn Store.has_the_lanes_of(self, other: Store) -> Bool {
  @lanes == other.lanes and @lanes_needed == other.lanes_needed
}

pub fn Store.checkout(self) -> read Service { @services[0] }

pub fn Store.name_of(self, id: Id) -> Str { @wiring.items[id].name }

pub fn Store.services_needing(self, id: Id) -> List<Text> {
  @services.filter(service => service.needs.has(id)).map(service => service.name)
}

pub fn Store.lanes_needing(self, id: Id) -> List<Text> {
  @lanes.filter(lane => lane.needs.has(id)).map(lane => lane.name)
}

pub fn Store.lists(self, id: Id) -> Bool {
  @services.any(service => service.needs.has(id)) or @lanes.any(lane => lane.needs.has(id))
}

pub fn Store.unused_id(self) -> Id {
  claim not @wiring.items.has(result)
  claim never panics

  ids.unused(@wiring.items.keys())
}

pub spec fn Store.changes_only_wiring(self, before: Store) -> Bool {
  @name == before.name
    and @is_sample == before.is_sample
    and @services == before.services
    and @has_the_lanes_of(before)
}

spec fn Store.changes_only_services(self, before: Store) -> Bool {
  @name == before.name
    and @is_sample == before.is_sample
    and identical(@wiring, before.wiring)
    and @has_the_lanes_of(before)
}

spec fn Store.changes_only_lanes(self, before: Store) -> Bool {
  @name == before.name
    and @is_sample == before.is_sample
    and identical(@wiring, before.wiring)
    and @services == before.services
    and @lanes_needed == before.lanes_needed
}

// Adds an item or replaces one. A device that a service or a lane needs has to stay a device.
pub fn Store.put_item(edit self, id: Id, item: Item) {
  spec is_needed = (any service in old @services { service.needs.has(id) })
    or any lane in old @lanes { lane.needs.has(id) }
  claim succeeds == ((old @wiring).can_put(id, item) and (item.kind is :device(_) or not is_needed))
  claim if fails { identical(self, old self) } else { @wiring.items.get(id) == item }
  claim @changes_only_wiring(old self) and @wiring.changes_only_item(old @wiring, id)

  if item.kind is not :device(_) and @lists(id) { fail Refusal.in_use }
  @wiring.put(id, item)
}

pub fn Store.remove_item(edit self, id: Id) {
  claim @name == old @name and @is_sample == old @is_sample and @wiring.lacks_only(old @wiring, id)

  // Each service goes on needing all its other devices.
  claim @services.size == old @services.size and every i, was in old @services {
    @services[i].name == was.name and every need: Id {
      @services[i].needs.has(need) == (was.needs.has(need) and need != id)
    }
  }

  // So does each lane, and as many are needed as before.
  claim @lanes_needed == old @lanes_needed
  claim @lanes.size == old @lanes.size and every i, was in old @lanes {
    @lanes[i].name == was.name and every need: Id {
      @lanes[i].needs.has(need) == (was.needs.has(need) and need != id)
    }
  }

  @services = @services.map(service => service.without(id))
  @lanes = @lanes.map(lane => lane.without(id))
  @wiring.remove(id)
}

fn Service.without(self, id: Id) -> Service {
  Service { ..self, needs: @needs.filter(need => need != id) }
}

pub fn Store.connect(edit self, plug: Plug, outlet: Outlet) {
  claim succeeds == ((old @wiring).objection(plug, outlet) is none)
  claim if fails { identical(self, old self) } else { @wiring.plugs.get(plug) == outlet }
  claim @changes_only_wiring(old self) and @wiring.changes_only_plug(old @wiring, plug)

  @wiring.connect(plug, outlet)
}

pub fn Store.disconnect(edit self, plug: Plug) {
  claim not @wiring.plugs.has(plug)
  claim @changes_only_wiring(old self) and @wiring.changes_only_plug(old @wiring, plug)

  @wiring.disconnect(plug)
}

pub fn Store.swap(edit self, one: Plug, other: Plug) {
  claim succeeds == ((old @wiring).objection_to_swap(one, other) is none)
  claim if fails { identical(self, old self) } else { @wiring.swaps_only(old @wiring, one, other) }
  claim @changes_only_wiring(old self)

  @wiring.swap(one, other)
}

spec fn Store.has_service(self, name: Str) -> Bool {
  any service in @services { service.name == name }
}

spec fn Store.can_need(self, needs: [Id]) -> Bool {
  needs.all_distinct(id => id) and every id in needs {
    @wiring.items.get(id) is some(item) and item.kind is :device(_)
  }
}

pub fn Store.add_service(edit self, service: Service) {
  spec is_free = not (old self).has_service(service.name)
    and every lane in old @lanes { not is_same_name(service.name, lane.name) }
  claim succeeds == (is_free and @can_need(service.needs))
  claim if fails { identical(self, old self) } else { @services == old @services + [service] }
  claim @changes_only_services(old self)

  if @services.any(other => other.name == service.name) { fail Refusal.in_use }
  if @lanes.any(lane => is_same_name(service.name, lane.name)) { fail Refusal.in_use }
  @check_needs(service.needs)
  @services.push(service)
}

pub fn Store.set_needs(edit self, service_name: Str, needs: [Id]) {
  claim succeeds == ((old self).has_service(service_name) and @can_need(needs))
  claim if fails { identical(self, old self) }
  claim @changes_only_services(old self)
  claim @services.size == old @services.size and every i, was in old @services {
    is_changed = succeeds and was.name == service_name
    @services[i].name == was.name
      and @services[i].needs == if is_changed { needs } else { was.needs[..] }
  }

  position = @services.find_where(service => service.name == service_name) else fail Refusal.missing
  @check_needs(needs)
  @services[position].needs = needs.list()
}

fn Store.check_needs(self, needs: [Id]) {
  claim succeeds == @can_need(needs)

  if not are_devices(@wiring.items, needs) { fail Refusal.missing }
  var listed = Set<Id>()
  for id in needs {
    if not listed.add(id) { fail Refusal.in_use }
  }
}

pub fn Store.remove_service(edit self, service_name: Str) {
  claim succeeds == ((old self).has_service(service_name) and service_name != checkout_name)
  claim if fails { identical(self, old self) }
  claim if succeeds {
    @services == (old @services).filter(kept => kept.name != service_name)
  }

  claim @changes_only_services(old self)

  position = @services.find_where(service => service.name == service_name) else fail Refusal.missing
  if position == 0 { fail Refusal.in_use }
  _ = @services.remove(position)
}

spec fn Store.has_lane(self, name: Str) -> Bool {
  any lane in @lanes { lane.name == name }
}

// The service or the lane that has this name, leaving out a lane that's being renamed.
pub fn Store.holder_of(self, name: Str, renamed: Str? = none) -> Holder? {
  claim (result is none)
    == ((every service in @services { not is_same_name(service.name, name) })
      and every lane in @lanes { renamed == lane.name or not is_same_name(lane.name, name) })

  if @services.any(service => is_same_name(service.name, name)) { return :service }
  if @lanes.any(lane => renamed != lane.name and is_same_name(lane.name, name)) { return :lane }
  none
}

pub fn Store.add_lane(edit self, name: LaneName) {
  claim succeeds == ((old self).holder_of(name) is none)
  claim if fails { identical(self, old self) } else { @lanes == old @lanes + [Lane { name }] }
  claim @changes_only_lanes(old self)

  if @holder_of(name) is not none { fail Refusal.in_use }
  @lanes.push(Lane { name })
}

// The lane keeps its devices, and its place among the others.
pub fn Store.rename_lane(edit self, lane_name: Str, name: LaneName) {
  claim succeeds
    == ((old self).has_lane(lane_name) and (old self).holder_of(name, renamed: lane_name) is none)
  claim if fails { identical(self, old self) }
  claim @changes_only_lanes(old self)
  claim @lanes.size == old @lanes.size and every i, was in old @lanes {
    is_changed = succeeds and was.name == lane_name
    @lanes[i].needs == was.needs and @lanes[i].name == if is_changed { name } else { was.name }
  }

  position = @lanes.find_where(lane => lane.name == lane_name) else fail Refusal.missing
  if @holder_of(name, renamed: lane_name) is not none { fail Refusal.in_use }
  @lanes[position].name = name
}

pub fn Store.set_lane_devices(edit self, lane_name: Str, needs: [Id]) {
  claim succeeds == ((old self).has_lane(lane_name) and @can_need(needs))
  claim if fails { identical(self, old self) }
  claim @changes_only_lanes(old self)
  claim @lanes.size == old @lanes.size and every i, was in old @lanes {
    is_changed = succeeds and was.name == lane_name
    @lanes[i].name == was.name and @lanes[i].needs == if is_changed { needs } else { was.needs[..] }
  }

  position = @lanes.find_where(lane => lane.name == lane_name) else fail Refusal.missing
  @check_needs(needs)
  @lanes[position].needs = needs.list()
}

pub fn Store.remove_lane(edit self, lane_name: Str) {
  claim succeeds == (old self).has_lane(lane_name)
  claim @lanes == (old @lanes).filter(kept => kept.name != lane_name)
  claim @changes_only_lanes(old self)

  position = @lanes.find_where(lane => lane.name == lane_name) else fail Refusal.missing
  _ = @lanes.remove(position)
}

pub fn Store.set_lanes_needed(edit self, needed: LanesNeeded) {
  claim identical(self, Store { ..old self, lanes_needed: needed })

  @lanes_needed = needed
}

pub data SavedItem { id: Id, item: Item }
pub data SavedCord { plug: Plug, outlet: Outlet }

// A store that was saved before samples were marked is the user's own, and one that was saved
// before there were lanes has none.
pub data SavedStore {
  name: Name,
  is_sample: Bool = false,
  items: List<SavedItem>,
  cords: List<SavedCord>,
  checkout: List<Id>,
  other_services: List<Service>,
  lanes: List<Lane> = [],
  lanes_needed: LanesNeeded = 1,
}

SavedStore is Json { omits_defaults = true }

// A saved store is rebuilt one plug at a time, so a file that breaks a rule can't be loaded.
pub Store is StandIn {
  fn stand_in(self) -> SavedStore {
    SavedStore {
      name: @name,
      is_sample: @is_sample,
      items: @wiring.items.map((id, item) => SavedItem { id, item }),
      cords: @wiring.plugs.map((plug, outlet) => SavedCord { plug, outlet }),
      checkout: @checkout().needs,
      other_services: @services[1..].list(),
      lanes: @lanes,
      lanes_needed: @lanes_needed,
    }
  }

  rejection = "has a loop, two plugs in one outlet, equipment that's missing or listed twice, or a lane that couldn't have been recorded"

  fn from_stand_in(take saved: SavedStore) -> Store? {
    store = rebuild(saved) catch _ { return none }
    has_repeats =
      store.wiring.items.size < saved.items.size or store.wiring.plugs.size < saved.cords.size
    if has_repeats { none } else { store }
  }
}

fn rebuild(saved: SavedStore) -> Store {
  var store = Store(saved.name, is_sample: saved.is_sample)
  for entry in saved.items { store.put_item(entry.id, entry.item) }
  for cord in saved.cords { store.connect(cord.plug, cord.outlet) }
  store.set_needs(checkout_name, saved.checkout)
  for service in saved.other_services { store.add_service(service) }
  for lane in saved.lanes {
    store.add_lane(LaneName.of(lane.name) else fail Refusal.missing)
    store.set_lane_devices(lane.name, lane.needs)
  }

  store.set_lanes_needed(saved.lanes_needed)
  store
}
