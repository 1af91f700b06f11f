// Follows a power cut from its first second until nothing is left running.
import ./circuit {
  Circuit, Load, battery_loads, drains_only_behind_cords, is_shared_out, watts_in_use,
}
import ./equipment { Battery, Id }

// Time since the power failed.
pub type Seconds = Int

// A stretch of time in which no load changes. It ends when the batteries in `failing` go. It takes
// no time at all if one of them is overloaded.
pub data Phase {
  start: Seconds,
  end: Seconds,
  working: List<Id>,
  watts: Map<Id, Int>,
  failing: List<Id>,
}

pub type Outage { pub readonly circuit: Circuit, pub readonly phases: List<Phase> }
  claim is_in_order(@phases)
  // No load is ever counted twice, or left out.
  claim every phase in @phases { counts_each_load_once(@circuit, phase) }
  // Each load falls on the batteries that are behind it.
  claim every phase in @phases { loads_the_right_batteries(@circuit, phase) }
  // No battery gives more power than it's rated for, or more energy than it holds.
  claim every phase in @phases { keeps_to_ratings(@circuit, phase) }
  claim is_within_capacity(@circuit, @phases)
  // Nor is the estimate cut short: a battery only goes when it has to, and nothing is left running.
  claim every i, phase in @phases { follows_on(@circuit, @phases[..i], phase) }
  claim watts_in_use(@circuit.loads, survivors(@circuit, @phases)) == 0

// Time only goes forward, and a battery that has gone never comes back.
spec fn is_in_order(phases: [Phase]) -> Bool {
  every j, later in phases {
    0 <= later.start <= later.end and every i in 0..j {
      phases[i].end <= later.start and every id in later.working { phases[i].working.has(id) }
    }
  }
}

spec fn counts_each_load_once(circuit: Circuit, phase: Phase) -> Bool {
  phase.watts.values().sum() == watts_in_use(circuit.loads, phase.working)
}

spec fn loads_the_right_batteries(circuit: Circuit, phase: Phase) -> Bool {
  is_shared_out(circuit.loads, phase.working, phase.watts)
    and drains_only_behind_cords(circuit.loads, phase.working, phase.watts)
}

spec fn is_within_capacity(circuit: Circuit, phases: [Phase]) -> Bool {
  every id, battery in circuit.batteries { joules_given(phases, id) <= battery.joules() }
}

spec fn joules_given(phases: [Phase], battery: Id) -> Int {
  phases.sum(phase => (phase.watts.get(battery) else 0) * (phase.end - phase.start))
}

spec fn keeps_to_ratings(circuit: Circuit, phase: Phase) -> Bool {
  phase.start == phase.end or every id, watts in phase.watts {
    circuit.batteries.get(id) is some(battery) and watts <= battery.rated_watts
  }
}

// The phase takes up where the past left off, and loses just the batteries that can't last another
// second. There's at least one.
spec fn follows_on(circuit: Circuit, past: [Phase], phase: Phase) -> Bool {
  phase.start == (past.last()?.end else 0)
    and phase.working == survivors(circuit, past)
    and are_spent(circuit, past, phase.watts, phase.end - phase.start, phase.failing)
}

spec fn are_spent(
  circuit: Circuit,
  past: [Phase],
  watts: Map<Id, Int>,
  seconds: Int,
  gone: [Id],
) -> Bool {
  not gone.is_empty() and (every id in gone { watts.has(id) }) and every id, load in watts {
    gone.has(id) != can_carry(circuit, past, id, load, seconds + 1)
  }
}

spec fn survivors(circuit: Circuit, past: [Phase]) -> [Id] {
  last = past.last() else return circuit.batteries.keys()
  last.working.filter(id => not last.failing.has(id))
}

pub fn Outage.of(circuit: Circuit) -> Outage {
  claim identical(result.circuit, circuit)
  claim terminates

  var phases = List<Phase>(), working = circuit.batteries.keys(), now = 0
  loop {
    decreases working.size

    phase = next_phase(circuit, phases, working, now) else break
    working.retain(id => not phase.failing.has(id))
    now = phase.end
    phases.push(phase)
  }

  Outage { circuit, phases }
}

// This is none once no battery has a load.
fn next_phase(circuit: Circuit, past: [Phase], working: [Id], now: Seconds) -> Phase? {
  proved require is_within_capacity(circuit, past)
  proved require every id in working { circuit.batteries.has(id) }
  proved require now == (past.last()?.end else 0) and working == survivors(circuit, past)
  claim if result is some(phase) { follows_on(circuit, past, phase) }
  claim if result is some(phase) {
    any id in working { phase.failing.has(id) }
  }

  claim if result is none { watts_in_use(circuit.loads, working) == 0 }
  claim if result is some(phase) {
    now == phase.start <= phase.end
      and phase.working == working
      and counts_each_load_once(circuit, phase)
      and loads_the_right_batteries(circuit, phase)
      and keeps_to_ratings(circuit, phase)
      and is_within_capacity(circuit, past + [phase])
  }

  watts = battery_loads(circuit.loads, working)
  (seconds, failing) = try first_to_fail(circuit, past, watts)
  Phase { start: now, end: now + seconds, working: working.list(), watts, failing }
}

// How long all the batteries can keep up these loads, and which of them go at the end of that.
fn first_to_fail(circuit: Circuit, past: [Phase], watts: Map<Id, Int>) -> (Seconds, List<Id>)? {
  proved require is_within_capacity(circuit, past)
  proved require every id, load in watts { load > 0 and circuit.batteries.has(id) }
  claim (result is none) == watts.is_empty()
  claim if result is some((seconds, _)) {
    seconds >= 0 and every id, load in watts { can_carry(circuit, past, id, load, seconds) }
  }

  claim if result is some((seconds, gone)) { are_spent(circuit, past, watts, seconds, gone) }

  var shortest = Int.max_value(), failing = List<Id>()
  for id, load in watts {
    invariant shortest >= 0

    invariant every done, its_load in watts {
      _rest.has(done) or can_carry(circuit, past, done, its_load, shortest)
    }

    invariant every id_gone in failing { watts.has(id_gone) and not _rest.has(id_gone) }
    invariant not failing.is_empty()
      or (shortest == Int.max_value() and every left, _ in watts { _rest.has(left) })
    invariant every done, its_load in watts {
      _rest.has(done) or failing.has(done) != can_carry(circuit, past, done, its_load, shortest + 1)
    }

    seconds = runtime(circuit.batteries[id], joules_used(past, id), load)
    if seconds < shortest { (shortest, failing) = (seconds, []) }
    if seconds == shortest { failing.push(id) }
  }

  if watts.is_empty() { none } else { (shortest, failing) }
}

spec fn can_carry(circuit: Circuit, past: [Phase], id: Id, watts: Int, seconds: Int) -> Bool {
  circuit.batteries.get(id) is some(battery)
    and (seconds == 0 or watts <= battery.rated_watts)
    and joules_given(past, id) + watts * seconds <= battery.joules()
}

// A battery is empty once it can't carry its load for another whole second.
fn runtime(battery: Battery, spent: Int, watts: Int) -> Seconds {
  if watts > battery.rated_watts { 0 } else { (battery.joules() - spent) / watts }
}

pub fn joules_used(phases: [Phase], battery: Id) -> Int {
  claim result == joules_given(phases, battery)

  phases.sum(phase => (phase.watts.get(battery) else 0) * (phase.end - phase.start))
}

// When a device stops. That's 0 for one that has no battery behind it.
pub fn Outage.stop_of(self, load: Load) -> Seconds {
  // It runs for as long as either cord is live, and no longer.
  claim every phase in @phases {
    if load.is_running(phase.working) { phase.end <= result } else { result <= phase.start }
  }

  claim result == 0 or any phase in @phases { result == phase.end }

  @phases.last_where(phase => load.is_running(phase.working))?.end else 0
}

// When the last device stops.
pub fn Outage.end(self) -> Seconds { @phases.last()?.end else 0 }
