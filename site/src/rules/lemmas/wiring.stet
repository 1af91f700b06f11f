part of wiring

// If an item came twice, the steps in between would be a loop.
proof fn visits_each_item_once(wiring: Wiring, path: [Outlet]) {
  require is_joined(wiring.plugs, path) and 2 <= path.size <= Size.max_items()
  claim path.size <= wiring.items.size

  prove every j in 0..path.size {
    every i in 0..j { path[i].item != path[j].item }
  } by {
    never_returns(wiring, path, i, j)
  }

  prove every step in path { wiring.items.has(step.item) }

  pigeonhole(path, step => step.item, wiring.items.keys())
}

proof fn never_returns(wiring: Wiring, path: [Outlet], from: Int, to: Int) {
  require is_joined(wiring.plugs, path) and 0 <= from < to < path.size <= Size.max_items()
  claim path[from].item != path[to].item

  group = path[from..to].map(step => step.item)
  if path[from].item == path[to].item {
    prove every i in from..=to { group.has(path[i].item) }

    // Each of these items is plugged into the next, and the last into the first.
    prove every i in from..to { leads_into(wiring.plugs, Plug { item: path[i].item }, group) }

    // That's a loop, which a Wiring never has.
    prove is_loop(wiring.plugs, group)
  }
}

proof fn has_one_path(wiring: Wiring, outlet: Outlet, one: [Outlet], other: [Outlet]) {
  require wiring.is_upstream(outlet, one) and wiring.is_upstream(outlet, other)
  claim one == other

  prove every i in 0..min(one.size, other.size) { one[i] == other[i] }
}

// A new loop would have to use the new cord, and so take in everything upstream of it. But the last
// item upstream is plugged into nothing.
proof fn stays_loop_free(
  before: Map<Plug, Outlet>,
  after: Map<Plug, Outlet>,
  plug: Plug,
  path: [Outlet],
  group: [Id],
) {
  require not is_loop(before, group)
  require path.size >= 1 and after.get(plug) == path[0]
  require every other: Plug { other == plug or after.get(other) == before.get(other) }
  require every step in path {
    step.item != plug.item and not before.has(Plug { item: step.item, cord: :b })
  }

  require is_joined(before, path)
  require not before.has(Plug { item: path[path.size - 1].item })
  claim not is_loop(after, group)

  if is_loop(after, group) {
    prove group.has(path[0].item)
    prove every i in 0..path.size { group.has(path[i].item) }
    prove group.has(path[path.size - 1].item)
  }
}

// A swap is two moves, and the first doesn't change the way from the second's outlet to the wall.
proof fn swap_stays_loop_free(
  before: Wiring,
  halfway: Map<Plug, Outlet>,
  after: Map<Plug, Outlet>,
  one: Plug,
  other: Plug,
  group: [Id],
) {
  require before.objection_to_swap(one, other) is none
  require halfway.get(one) == before.plugs.get(other) and after.get(other) == before.plugs.get(one)
  require every plug: Plug { plug == one or halfway.get(plug) == before.plugs.get(plug) }
  require every plug: Plug { plug == other or after.get(plug) == halfway.get(plug) }
  claim not is_loop(after, group)

  first = before.upstream(before.plugs[other])
  second = before.upstream(before.plugs[one])
  prove every step in first { is_outlet_of(before.items, step) }
  prove every step in second { is_outlet_of(before.items, step) }
  stays_loop_free(before.plugs, halfway, one, first, group)
  never_feeds_itself(before, one, second)
  stays_loop_free(halfway, after, other, second, group)
}

proof fn never_feeds_itself(wiring: Wiring, plug: Plug, path: List<Outlet>) {
  require wiring.plugs.get(plug) is some(outlet) and wiring.is_upstream(outlet, path)
  claim every step in path { step.item != plug.item }

  prove every step in path { is_outlet_of(wiring.items, step) }

  if path.find_where(step => step.item == plug.item) is some(at) {
    prove plug.cord == :a
    prove at + 1 < path.size and path[at + 1] == path[0]
    never_returns(wiring, path, 0, at + 1)
  }
}
