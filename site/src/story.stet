// Tells what happens in a power cut, and why checkout stops.
import ./rules/checkout { first_to_stop_checkout }
import ./rules/circuit { Load, is_on_mains }
import ./rules/equipment { Id }
import ./rules/outage { Outage, Seconds }
import ./rules/outlook { outlook_of }
import ./rules/snapshot { Failure, failures_in, last_failure }
import ./rules/store { Store }
import ./words

// All that happens in one second of the cut.
pub data Event { key at: Seconds, lines: List<Text>, stopped_services: List<Text> }

type Cause = unplugged | surge_only(Id) | no_battery | battery(Failure)

pub fn headline(checkout: Seconds?) -> Text {
  seconds = checkout else return "Checkout can't be assessed yet"
  if seconds == 0 { return "Checkout stops the moment the power fails" }
  "Checkout keeps going for {words.duration(seconds)}"
}

pub fn why_checkout_stops(store: Store, outage: Outage) -> Text {
  first_to_stop_checkout(store, outage)
    .group_by(load => cause_of(store, outage, load))
    .map((cause, loads) => explain(store, cause, loads.map(load => load.device)))
    .join(" ")
}

fn cause_of(store: Store, outage: Outage, load: Load) -> Cause {
  if last_failure(outage, load) is some(failure) { return :battery(failure) }
  wiring = store.wiring
  plugs =
    wiring.items[load.device].kind.plugs(load.device).filter(plug => is_on_mains(wiring, plug))
  if plugs.is_empty() { return :unplugged }
  path = plugs.flat_map(plug => wiring.upstream(wiring.plugs[plug]))
  if path.first_where(step => step.bank == :surge) is some(step) {
    :surge_only(step.item)
  } else {
    :no_battery
  }
}

fn explain(store: Store, cause: Cause, devices: [Id]) -> Text {
  match cause {
    :unplugged => "{subject(store, devices, "isn't", "aren't")} connected to a wall socket."
    :surge_only(battery) => "{subject(store, devices, "is", "are")} on the surge-only side of {store.name_of(battery)}, which gives no backup."
    :no_battery => "{subject(store, devices, "has", "have")} no battery."
    :battery(failure) =>
      "{subject(store, devices, "goes", "go")} off when {describe(store, failure)}."
  }
}

fn subject(store: Store, devices: [Id], singular: Str, plural: Str) -> Text {
  "{words.names(store, devices)} {if devices.size == 1 { singular } else { plural }}"
}

fn describe(store: Store, failure: Failure) -> Text {
  name = store.name_of(failure.battery)
  watts = failure.overload else return "{name} runs empty"
  "{name} shuts down, overloaded at {watts.with_commas()} W"
}

pub fn events(store: Store, outage: Outage) -> List<Event> {
  times = Set.of([0] + outage.phases.map(phase => phase.end)).into_list()
  stops = store.services.map(service => (service.name, outlook_of(store, outage, service).stop()))
  lanes =
    store.lanes.filter_map(lane => (Text(lane.name), try outlook_of(store, outage, lane).stop()))
  times.map(at => Event {
    at,
    lines: lines_at(store, outage, at) + lanes_closing(lanes, at),
    stopped_services: stops.filter(((_, stop)) => stop == at).map(((name, _)) => name),
  })
}

fn lines_at(store: Store, outage: Outage, at: Seconds) -> List<Text> {
  var lines = List<Text>()
  if at == 0 { lines.push("The power fails.") }
  for failure in failures_in(outage).filter(failure => failure.at == at) {
    lines.push("{describe(store, failure)}.")
    lines.extend(shifts(store, outage, failure))
  }

  stopped = outage.circuit.loads.filter(load => outage.stop_of(load) == at).map(load => load.device)
  if not stopped.is_empty() { lines.push("{subject(store, stopped, "goes", "go")} off.") }
  lines
}

// `lanes` has the name and the stopping time of each lane that counts.
fn lanes_closing(lanes: [(Text, Seconds)], at: Seconds) -> List<Text> {
  closing = lanes.filter(((_, stop)) => stop == at).map(((name, _)) => name)
  if closing.is_empty() { return [] }
  open = lanes.count(((_, stop)) => stop > at)
  left = if open == 0 { "no lanes are" } else { open.with_noun("lane is", "lanes are") }
  ["{words.list(closing)} {if closing.size == 1 { "stops" } else { "stop" }}, and {left} left."]
}

// Says which two-corded devices lose a cord to this failure, and put their whole load on the other.
fn shifts(store: Store, outage: Outage, failure: Failure) -> List<Text> {
  index = outage.phases.find_where(phase => phase.failing.has(failure.battery)) else return []
  before = outage.phases[index]
  after = outage.phases.get(index + 1) else return []
  outage.circuit.loads.filter_map(load => {
    was = load.draws(before.working)
    [now] = load.draws(after.working) else return none
    if was.size < 2
        or not was.any(draw => draw.battery == failure.battery and draw.cord != now.cord) {
      return none
    }

    "{store.name_of(load.device)} shifts all {load.watts.with_commas()} W to {store.name_of(now.battery)}."
  })
}
