// A store's equipment, and what is plugged into what. Other files can read a Wiring but can only
// change it through the methods here, each of which has to keep its claims true.
import ./equipment { Id, Item, Outlet, Plug }

part lemmas/wiring

pub type Wiring {
  pub readonly items: Map<Id, Item> = Map(),
  pub readonly plugs: Map<Plug, Outlet> = Map(),
}
  // An outlet holds one plug.
  claim every plug, outlet in @plugs {
    every other, other_outlet in @plugs { plug == other or outlet != other_outlet }
  }
  // Power can never loop back to its source.
  claim every group: List<Id> { not is_loop(@plugs, group) }
  // Every cord runs from a real plug to a real outlet.
  claim every plug, outlet in @plugs { is_plug_of(@items, plug) and is_outlet_of(@items, outlet) }

pub type Refusal = missing | outlet_taken | would_loop | in_use

// A group holds a loop if each of its members is plugged into one of its members.
spec fn is_loop(plugs: Map<Plug, Outlet>, group: [Id]) -> Bool {
  not group.is_empty() and every item in group {
    leads_into(plugs, Plug { item, cord: :a }, group)
      or leads_into(plugs, Plug { item, cord: :b }, group)
  }
}

spec fn leads_into(plugs: Map<Plug, Outlet>, plug: Plug, group: [Id]) -> Bool {
  plugs.get(plug) is some(outlet) and group.has(outlet.item)
}

fn is_plug_of(items: Map<Id, Item>, plug: Plug) -> Bool {
  items.get(plug.item) is some(item) and item.kind.has_cord(plug.cord)
}

fn is_outlet_of(items: Map<Id, Item>, outlet: Outlet) -> Bool {
  items.get(outlet.item) is some(item) and 1 <= outlet.number <= item.kind.outlet_count(outlet.bank)
}

pub fn Wiring.new() -> Wiring { Wiring {} }

pub fn Wiring.all_plugs(self) -> List<Plug> {
  claim every plug: Plug { result.has(plug) == is_plug_of(@items, plug) }

  @items.map((id, item) => item.kind.plugs(id)).flatten()
}

pub fn Wiring.all_outlets(self) -> List<Outlet> {
  claim every outlet: Outlet { result.has(outlet) == is_outlet_of(@items, outlet) }

  @items.map((id, item) => item.kind.outlets(id)).flatten()
}

pub fn Wiring.occupant(self, outlet: Outlet) -> Plug? {
  claim if result is some(plug) { @plugs.get(plug) == outlet }
  claim if result is none {
    every _, taken in @plugs { taken != outlet }
  }

  for plug, taken in @plugs {
    if taken == outlet { return plug }
  }

  none
}

// The outlets that power passes through on its way to this one, starting with this one. The last
// belongs to a wall socket, or to something that isn't plugged in.
pub fn Wiring.upstream(self, outlet: Outlet) -> List<Outlet> {
  claim terminates
  claim @is_upstream(outlet, result)
  claim every other: List<Outlet> {
    if @is_upstream(outlet, other) { other == result }
  }

  var path: List<Outlet> = [outlet]
  while @plugs.get(Plug { item: path[path.size - 1].item }) is some(next) {
    // No item comes twice, so the path has to end.
    invariant path.size <= @items.size + 1
    decreases @items.size + 1 - path.size

    path.push(next)
    proof visits_each_item_once(self, path)
  }

  prove every other: List<Outlet> {
    if @is_upstream(outlet, other) { other == path }
  } by {
    has_one_path(self, outlet, other, path)
  }

  path
}

// The path starts at this outlet, and follows the recorded cords for as far as they go.
pub spec fn Wiring.is_upstream(self, outlet: Outlet, path: [Outlet]) -> Bool {
  path.size >= 1
    and path[0] == outlet
    and not @plugs.has(Plug { item: path[path.size - 1].item })
    and is_joined(@plugs, path)
}

spec fn is_joined(plugs: Map<Plug, Outlet>, path: [Outlet]) -> Bool {
  every i in 1..path.size { plugs.get(Plug { item: path[i - 1].item }) == path[i] }
}

// The recorded cords lead from this outlet, through the others on the path, to a wall socket.
pub spec fn Wiring.is_path_to_wall(self, outlet: Outlet, path: [Outlet]) -> Bool {
  @is_upstream(outlet, path) and @items.get(path[path.size - 1].item)?.kind is some(:wall(_))
}

pub fn Wiring.reaches_wall(self, outlet: Outlet) -> Bool {
  claim result == any path: List<Outlet> { @is_path_to_wall(outlet, path) }

  @upstream(outlet).any(step => @items.get(step.item)?.kind is some(:wall(_)))
}

// Why this plug can't go in this outlet, or none if it can.
pub fn Wiring.objection(self, plug: Plug, outlet: Outlet) -> Refusal? {
  // A plug is only refused for a reason that's true.
  claim if result is some(refusal) { @is_reason(refusal, plug, outlet) }

  if not is_plug_of(@items, plug) or not is_outlet_of(@items, outlet) { return :missing }
  if @occupant(outlet) is some(occupant) and occupant != plug { return :outlet_taken }
  if @upstream(outlet).any(step => step.item == plug.item) { return :would_loop }
  none
}

spec fn Wiring.is_reason(self, refusal: Refusal, plug: Plug, outlet: Outlet) -> Bool {
  match refusal {
    :missing => not is_plug_of(@items, plug) or not is_outlet_of(@items, outlet)
    :outlet_taken => any other, taken in @plugs { other != plug and taken == outlet }
    :would_loop => @feeds(plug.item, outlet)
    :in_use => false
  }
}

// The outlet is one of this item's, or its power comes through one.
spec fn Wiring.feeds(self, item: Id, outlet: Outlet) -> Bool {
  any path: List<Outlet> {
    @is_upstream(outlet, path) and any step in path { step.item == item }
  }
}

// It has the same equipment as before, and every other plug is where it was.
pub spec fn Wiring.changes_only_plug(self, before: Wiring, plug: Plug) -> Bool {
  identical(@items, before.items) and every other: Plug {
    other == plug or @plugs.get(other) == before.plugs.get(other)
  }
}

// Puts a plug in an outlet, taking it out of the one that it was in.
pub fn Wiring.connect(edit self, plug: Plug, outlet: Outlet) {
  claim succeeds == ((old self).objection(plug, outlet) is none)
  claim if fails { identical(self, old self) } else { @plugs.get(plug) == outlet }
  claim @changes_only_plug(old self, plug)

  if @objection(plug, outlet) is some(refusal) { fail refusal }
  spec before = @plugs
  spec path = @upstream(outlet)
  prove every step in path { is_outlet_of(@items, step) }
  @plugs[plug] = outlet
  prove every group: List<Id> { not is_loop(@plugs, group) } by {
    stays_loop_free(before, @plugs, plug, path, group)
  }
}

// A copy of the wiring with this plug in this outlet, or none if it can't go there.
pub fn moved(wiring: Wiring, plug: Plug, to: Outlet) -> Wiring? {
  claim (result is none) == (wiring.objection(plug, to) is not none)

  // Just that plug moves.
  claim if result is some(after) {
    after.plugs.get(plug) == to and after.changes_only_plug(wiring, plug)
  }

  var after = copy wiring
  after.connect(plug, to) catch _ { return none }
  after
}

pub fn Wiring.disconnect(edit self, plug: Plug) {
  claim not @plugs.has(plug) and @changes_only_plug(old self, plug)

  @plugs.swap_remove(plug)
}

// Why these two plugs can't change places, or none if they can.
pub fn Wiring.objection_to_swap(self, one: Plug, other: Plug) -> Refusal? {
  claim result
    == if @plugs.get(one) is some(here) and @plugs.get(other) is some(there) {
      if @feeds(one.item, there) or @feeds(other.item, here) {
        some(Refusal.would_loop)
      } else {
        none
      }
    } else {
      some(Refusal.missing)
    }

  here = @plugs.get(one) else return :missing
  there = @plugs.get(other) else return :missing
  if @upstream(there).any(step => step.item == one.item) { return :would_loop }
  if @upstream(here).any(step => step.item == other.item) { return :would_loop }
  none
}

// Each of the two plugs is where the other was. The equipment and every other plug are as they
// were.
pub spec fn Wiring.swaps_only(self, before: Wiring, one: Plug, other: Plug) -> Bool {
  @plugs.get(one) == before.plugs.get(other)
    and @plugs.get(other) == before.plugs.get(one)
    and identical(@items, before.items)
    and every plug: Plug {
      plug == one or plug == other or @plugs.get(plug) == before.plugs.get(plug)
    }
}

pub fn Wiring.swap(edit self, one: Plug, other: Plug) {
  claim succeeds == ((old self).objection_to_swap(one, other) is none)
  claim if fails { identical(self, old self) } else { @swaps_only(old self, one, other) }

  // No plug is left hanging, and no outlet is freed or filled.
  claim every plug: Plug { @plugs.has(plug) == (old @plugs).has(plug) }
  claim every outlet: Outlet {
    (@occupant(outlet) is none) == ((old self).occupant(outlet) is none)
  }

  if @objection_to_swap(one, other) is some(refusal) { fail refusal }
  (here, there) = (@plugs[one], @plugs[other])
  spec before = self
  @plugs[one] = there
  spec halfway = @plugs
  @plugs[other] = here
  prove every group: List<Id> { not is_loop(@plugs, group) } by {
    swap_stays_loop_free(before, halfway, @plugs, one, other, group)
  }
}

// Every plug is where it was, and every other item is as it was.
pub spec fn Wiring.changes_only_item(self, before: Wiring, id: Id) -> Bool {
  identical(@plugs, before.plugs)
    and every other: Id { other == id or @items.get(other) == before.items.get(other) }
}

// This item has each plug and outlet that's in use at this id.
pub spec fn Wiring.can_put(self, id: Id, item: Item) -> Bool {
  every plug, outlet in @plugs {
    (plug.item != id or item.kind.has_cord(plug.cord))
      and (outlet.item != id or outlet.number <= item.kind.outlet_count(outlet.bank))
  }
}

// Adds an item or replaces one. It's refused if that would take away a plug or an outlet in use.
pub fn Wiring.put(edit self, id: Id, item: Item) {
  claim succeeds == (old self).can_put(id, item)
  claim if fails { identical(self, old self) } else { @items.get(id) == item }
  claim @changes_only_item(old self, id)

  for plug, outlet in @plugs {
    loses_plug = plug.item == id and not item.kind.has_cord(plug.cord)
    loses_outlet = outlet.item == id and outlet.number > item.kind.outlet_count(outlet.bank)
    if loses_plug or loses_outlet { fail Refusal.in_use }
  }

  @items[id] = item
}

// The item has gone, with the cords that ran to it or from it. All else is as it was.
pub spec fn Wiring.lacks_only(self, before: Wiring, id: Id) -> Bool {
  not @items.has(id)
    and (every other: Id { other == id or @items.get(other) == before.items.get(other) })
    and (every plug, outlet in @plugs { before.plugs.get(plug) == outlet })
    and every plug, outlet in before.plugs {
      @plugs.has(plug) == (plug.item != id and outlet.item != id)
    }
}

// Removes an item. Whatever was plugged into it is left unplugged.
pub fn Wiring.remove(edit self, id: Id) {
  claim @lacks_only(old self, id)

  @plugs.retain((plug, outlet) => plug.item != id and outlet.item != id)
  @items.retain((other, _) => other != id)
}
