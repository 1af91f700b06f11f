// What no suggested move may do, however much it would gain: overload a battery as the power fails,
// or run one battery from another.
import ./circuit { batteries_behind }
import ./equipment { Id }
import ./outage { Outage }
import ./promise { is_asked_at_once, spares_the_batteries, trips_nothing_new }
import ./wiring { Wiring }

// A battery, and another that it runs from.
pub type Chain = (Id, Id)

// At 0:00:00, a battery that was in service would be above its rating, or further above it. It may
// hold only devices that no service lists, so a move's cuts can't be relied on to say so.
pub fn overloads_a_battery(before: Outage, after: Outage) -> Bool {
  claim result == not spares_the_batteries(before, after)
  claim result or trips_nothing_new(before, after)

  for id, battery in before.circuit.batteries {
    peak = opening_peak(after, id)
    if peak > max(battery.rated_watts, opening_peak(before, id)) {
      prove is_asked_at_once(after, id, peak) and not is_asked_at_once(before, id, peak)
      return true
    }
  }

  false
}

// The most that a battery is asked for at 0:00:00. Several phases start then if others go at once,
// and leave it their loads.
fn opening_peak(outage: Outage, battery: Id) -> Int {
  claim every watts: Int {
    if watts > 0 {
      (watts <= result) == is_asked_at_once(outage, battery, watts)
    }
  }

  var peak = 0
  for phase in outage.phases {
    if phase.start == 0 and phase.watts.get(battery) is some(watts) { peak = max(peak, watts) }
  }

  peak
}

// Makers warn against running one battery from another. `chains` are those before the move.
pub fn makes_a_new_chain(chains: Set<Chain>, after: Wiring) -> Bool {
  chains_in(after).any(chain => not chains.has(chain))
}

// This has them all, whether or not they reach a wall socket.
pub fn chains_in(wiring: Wiring) -> List<Chain> {
  var chains = List<Chain>()
  for plug, outlet in wiring.plugs {
    if wiring.items[plug.item].kind is not :battery(_) { continue }
    for feeder in batteries_behind(wiring, outlet) { chains.push((plug.item, feeder)) }
  }

  chains
}
