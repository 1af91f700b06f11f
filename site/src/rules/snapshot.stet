// How things stand at one moment of a power cut.
import ./circuit { Load, battery_loads, is_on_mains, route_of, source }
import ./equipment { Id, Plug }
import ./outage { Outage, Phase, Seconds, joules_used }
import ./wiring { Wiring }

// `overload` is the load that tripped the battery, or none if it simply ran empty.
pub data Failure { battery: Id, at: Seconds, overload: Int? }

// `watts` has each battery's load, and `percent` its charge. While the mains are still on, the
// loads are those that the cut would bring.
pub data Snapshot {
  time: Seconds?,
  working: List<Id>,
  failures: List<Failure>,
  watts: Map<Id, Int>,
  percent: Map<Id, Int>,
}

pub type Feed = mains | battery(Id) | dead

pub fn failures_in(outage: Outage) -> List<Failure> {
  outage.phases.flat_map(phase => phase.failing.map(battery => {
    watts = phase.watts[battery]
    is_overloaded = watts > outage.circuit.batteries[battery].rated_watts
    Failure { battery, at: phase.end, overload: if is_overloaded { watts } else { none } }
  }))
}

// The failure that leaves a device with no power. It's none if it never had a battery.
pub fn last_failure(outage: Outage, load: Load) -> Failure? {
  phase = try outage.phases.last_where(phase => load.is_running(phase.working))
  try failures_in(outage).last_where(
    failure => phase.failing.has(failure.battery) and load.is_running([failure.battery])
  )
}

// A `time` of none is before the cut.
pub fn Snapshot.at(outage: Outage, time: Seconds?) -> Snapshot {
  failed = failures_in(outage).filter(failure => time is some(now) and failure.at <= now)
  working =
    outage.circuit.batteries.keys().filter(id => not failed.any(failure => failure.battery == id))
  percent =
    Map.of(outage.circuit.batteries.keys(), id => (id, percent_left(outage, id, time else 0)))
  Snapshot {
    time,
    working,
    failures: failed,
    watts: battery_loads(outage.circuit.loads, working),
    percent,
  }
}

pub fn percent_left(outage: Outage, battery: Id, time: Seconds) -> Int {
  full = outage.circuit.batteries[battery].joules()
  so_far = outage.phases.map(phase => Phase { ..phase, end: time.clamp(phase.start, phase.end) })
  if full == 0 { 0 } else { (full - joules_used(so_far, battery)) * 100 / full }
}

// Before the cut, a cord counts as fed by the battery that would take over.
pub fn Snapshot.feed(self, wiring: Wiring, plug: Plug) -> Feed {
  if source(route_of(wiring, plug), @working) is some(battery) { return :battery(battery) }
  if @time is none and is_on_mains(wiring, plug) { :mains } else { :dead }
}

pub fn Snapshot.is_powered(self, wiring: Wiring, id: Id) -> Bool {
  kind = wiring.items[id].kind
  match kind {
    :wall(_) => @time is none
    :battery(_) => @working.has(id)
    :strip(_) | :device(_) => kind.plugs(id).any(plug => @feed(wiring, plug) != :dead)
  }
}
