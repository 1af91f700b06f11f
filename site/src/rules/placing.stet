// What happens when the plug in hand is put on an outlet: it moves there, or swaps with the plug
// that's there.
import ./checkout { checkout_stop }
import ./equipment { Outlet, Plug }
import ./forecast { forecast }
import ./outage { Seconds }
import ./store { Store }
import ./wiring { Wiring }

// The plug that would have to make way. There's none for a plug that has no outlet to give it.
pub fn displaced(wiring: Wiring, plug: Plug, outlet: Outlet) -> Plug? {
  claim every other: Plug {
    (result == other)
      == (wiring.plugs.has(plug) and other != plug and wiring.plugs.get(other) == outlet)
  }

  if (try wiring.plugs.get(plug)) == outlet { none } else { wiring.occupant(outlet) }
}

// The same, if the two can swap.
pub fn swap_partner(wiring: Wiring, plug: Plug, outlet: Outlet) -> Plug? {
  claim every other: Plug {
    (result == other)
      == (other != plug
        and wiring.plugs.get(other) == outlet
        and wiring.objection_to_swap(plug, other) is none)
  }

  other = try displaced(wiring, plug, outlet)
  if wiring.objection_to_swap(plug, other) is none { other } else { none }
}

pub fn place(edit store: Store, plug: Plug, outlet: Outlet) {
  spec before = old store.wiring
  spec partner = swap_partner(before, plug, outlet)
  claim succeeds == (partner is not none or before.objection(plug, outlet) is none)
  claim if fails { identical(store, old store) } else { store.wiring.plugs.get(plug) == outlet }
  claim store.changes_only_wiring(old store)
  claim match partner {
    some(other) => store.wiring.swaps_only(before, plug, other)
    none => store.wiring.changes_only_plug(before, plug)
  }

  match displaced(store.wiring, plug, outlet) {
    some(other) => store.swap(plug, other)
    none => store.connect(plug, outlet)
  }
}

// This is none if the plug can't go there, or the store isn't assessed.
pub fn checkout_after(store: Store, plug: Plug, outlet: Outlet) -> Seconds? {
  // Once the plug is placed, checkout lasts just as long as this said.
  claim match placed(store, plug, outlet) {
    some(later) => result == checkout_stop(later, forecast(later.wiring))
    none => result is none
  }

  var after = copy store
  place(edit after, plug, outlet) catch _ { return none }
  checkout_stop(after, forecast(after.wiring))
}

spec fn placed(store: Store, plug: Plug, outlet: Outlet) -> Store? {
  var later = store
  place(edit later, plug, outlet) catch _ { return none }
  later
}
