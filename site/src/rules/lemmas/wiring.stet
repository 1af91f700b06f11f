part of wiring

// If an item came twice, the steps in between would be a loop.
proof fn visits_each_item_once(wiring: Wiring, path: [Outlet]) {
  require is_joined(wiring.plugs, path) and 2 <= path.size <= Size.max_items()
  claim path.size <= wiring.items.size

  prove every j in 0..path.size {
    every i in 0..j { path[i].item != path[j].item }
  } by {
    never_returns(wiring, path, i, j)
  }

  prove every step in path { wiring.items.has(step.item) }

  pigeonhole(path, step => step.item, wiring.items.keys())
}

proof fn never_returns(wiring: Wiring, path: [Outlet], from: Int, to: Int) {
  require is_joined(wiring.plugs, path) and 0 <= from < to < path.size <= Size.max_items()
  claim path[from].item != path[to].item

  group = path[from..to].map(step => step.item)
  if path[from].item == path[to].item {
    prove every i in from..=to { group.has(path[i].item) }

    // Each of these items is plugged into the next, and the last into the first.
    prove every i in from..to { leads_into(wiring.plugs, Plug { item: path[i].item }, group) }

    // That's a loop, which a Wiring never has.
    prove is_loop(wiring.plugs, group)
  }
}

proof fn has_one_path(wiring: Wiring, outlet: Outlet, one: [Outlet], other: [Outlet]) {
  require wiring.is_upstream(outlet, one) and wiring.is_upstream(outlet, other)
  claim one == other

  prove every i in 0..min(one.size, other.size) { one[i] == other[i] }
}

// A new loop would have to use the new cord, and so take in everything upstream of it. But the last
// item upstream is plugged into nothing.
proof fn stays_loop_free(
  before: Map<Plug, Outlet>,
  after: Map<Plug, Outlet>,
  plug: Plug,
  path: [Outlet],
  group: [Id],
) {
  require not is_loop(before, group)
  require path.size >= 1 and after.get(plug) == path[0]
  require every other: Plug { other == plug or after.get(other) == before.get(other) }
  require every step in path {
    step.item != plug.item and not before.has(Plug { item: step.item, cord: :b })
  }

  require is_joined(before, path)
  require not before.has(Plug { item: path[path.size - 1].item })
  claim not is_loop(after, group)

  if is_loop(after, group) {
    prove group.has(path[0].item)
    prove every i in 0..path.size { group.has(path[i].item) }
    prove group.has(path[path.size - 1].item)
  }
}
