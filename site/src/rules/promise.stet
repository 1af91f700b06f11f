// What a suggested move promises, as spec functions that the search is proved against. They say
// again what moves.stet and bans.stet work out, and have to stay apart from that code, or one slip
// would change both.
import ./checkout { checkout_stop, in_the_way }
import ./circuit { is_wired_to_wall }
import ./costs { Cut }
import ./equipment { Battery, Id, Outlet, Plug }
import ./forecast { forecast, service_stop }
import ./moves { Move }
import ./outage { Outage, Seconds }
import ./store { Service, Store }
import ./wiring { Wiring, moved }

// The move can be made, and leaves its plug on mains power. All that it says of what would follow
// is what the forecast then says.
pub spec fn keeps_its_promise(store: Store, target: Seconds, move: Move) -> Bool {
  after = moved(store.wiring, move.plug, move.to) else return false
  is_wired_to_wall(after, move.plug)
    and move.is_nearby == stays_on_its_socket(store.wiring, move.plug, move.to)
    and helps_as_it_says(store, target, forecast(store.wiring), forecast(after), move)
    and spares_the_batteries(forecast(store.wiring), forecast(after))
    and trips_nothing_new(forecast(store.wiring), forecast(after))
    and are_the_cuts(
      store.services[1..] + store.lanes,
      forecast(store.wiring),
      forecast(after),
      move.cuts,
    )
}

spec fn helps_as_it_says(
  store: Store,
  target: Seconds,
  before: Outage,
  after: Outage,
  move: Move,
) -> Bool {
  now = checkout_stop(store, before) else return false
  checkout_stop(store, after) == move.checkout
    and move.checkout >= now
    and (any bar: Seconds {
      is_bar(now, target, bar)
        and move.in_the_way == in_the_way(store, after, bar)
        and move.in_the_way.size < in_the_way(store, before, bar).size
    })
    // A move that isn't offered as a first step is worth making by itself.
    and move.in_the_way.is_empty() == is_worth_a_visit(now, move.checkout, target)
}

// It gains a minute, or reaches a target that was being missed.
spec fn is_worth_a_visit(now: Seconds, later: Seconds, target: Seconds) -> Bool {
  later >= now + 60 or now < target <= later
}

// The bar is the earliest time for checkout to stop that makes a move worth a visit.
pub spec fn is_bar(now: Seconds, target: Seconds, bar: Seconds) -> Bool {
  every later: Seconds { is_worth_a_visit(now, later, target) == (later >= bar) }
}

// At 0:00:00, no battery that was in service is asked for more than its rating, unless it was
// already asked for as much then.
pub spec fn spares_the_batteries(before: Outage, after: Outage) -> Bool {
  every id, battery in before.circuit.batteries {
    every phase in after.phases {
      if phase.start == 0 and phase.watts.get(id) is some(watts) and watts > battery.rated_watts {
        is_asked_at_once(before, id, watts)
      }
    }
  }
}

pub spec fn is_asked_at_once(outage: Outage, battery: Id, watts: Int) -> Bool {
  any phase in outage.phases {
    phase.start == 0 and phase.watts.get(battery) is some(asked) and asked >= watts
  }
}

// Following the advice never costs a store a battery in the moment that it's needed.
pub spec fn trips_nothing_new(before: Outage, after: Outage) -> Bool {
  every id, battery in before.circuit.batteries {
    if trips_at_once(after, id, battery) { trips_at_once(before, id, battery) }
  }
}

// The log would say at 0:00:00 that this battery shuts down, overloaded.
spec fn trips_at_once(outage: Outage, id: Id, battery: Battery) -> Bool {
  any phase in outage.phases {
    phase.end == 0
      and phase.failing.has(id)
      and phase.watts.get(id) is some(watts)
      and watts > battery.rated_watts
  }
}

// Each of these that would stop sooner is listed with its new time, and no other is.
pub spec fn are_the_cuts(
  services: [Service],
  before: Outage,
  after: Outage,
  listed: [Cut],
) -> Bool {
  (every service in services {
    if stops_sooner(service, before, after) {
      any cut in listed { is_cut_of(service, after, cut) }
    }
  })
    and every cut in listed {
      any service in services {
        stops_sooner(service, before, after) and is_cut_of(service, after, cut)
      }
    }
}

spec fn stops_sooner(service: Service, before: Outage, after: Outage) -> Bool {
  service_stop(before, service.needs) is some(was)
    and service_stop(after, service.needs) is some(stop)
    and stop < was
}

spec fn is_cut_of(service: Service, after: Outage, cut: Cut) -> Bool {
  cut.name == service.name and service_stop(after, service.needs) == cut.stop
}

// The cords from the plug's outlet and from the new one end at the same item. That's no worry for a
// plug that isn't in any outlet.
pub spec fn stays_on_its_socket(wiring: Wiring, plug: Plug, to: Outlet) -> Bool {
  from = wiring.plugs.get(plug) else return true
  any one: List<Outlet> {
    wiring.is_upstream(from, one) and any other: List<Outlet> {
      wiring.is_upstream(to, other) and one.last()?.item == other.last()?.item
    }
  }
}
