// When each service stops, and whether that's good enough.
import ./circuit { Circuit, Load, has_live_cord, runs_on_its_recorded_cords }
import ./equipment { Id }
import ./outage { Outage, Seconds }
import ./store { Service }
import ./wiring { Wiring }

// A store that can't be assessed is `unknown`, and never counts as meeting the target.
pub type Verdict = misses | unknown | meets

pub fn forecast(wiring: Wiring) -> Outage {
  claim terminates
  claim result.circuit.is_of(wiring)

  // A device runs until both of the cords that were recorded for it are dead.
  claim every load in result.circuit.loads {
    every phase in result.phases {
      if has_live_cord(wiring, load.device, phase.working) {
        phase.end <= result.stop_of(load)
      } else {
        result.stop_of(load) <= phase.start
      }
    }
  }

  outage = Outage.of(Circuit.of(wiring))
  prove every load in outage.circuit.loads {
    every phase in outage.phases {
      load.is_running(phase.working) == has_live_cord(wiring, load.device, phase.working)
    }
  } by {
    runs_on_its_recorded_cords(wiring, load, phase.working)
  }

  outage
}

// When a service with these needs stops. It's none if the service needs no device.
pub fn service_stop(outage: Outage, needs: [Id]) -> Seconds? {
  // A service stops when its first indispensable device does.
  claim every load in outage.circuit.loads {
    if needs.has(load.device) { result is some(stop) and stop <= outage.stop_of(load) }
  }

  claim if result is some(stop) {
    any load in outage.circuit.loads { needs.has(load.device) and stop == outage.stop_of(load) }
  }

  // Nobody is told that a service is up while something that it needs has no power.
  claim if result is some(stop) {
    every load in outage.circuit.loads {
      every phase in outage.phases {
        if needs.has(load.device) and phase.start < stop { load.is_running(phase.working) }
      }
    }
  }

  var first: Seconds? = none
  for load in outage.circuit.loads {
    if not needs.has(load.device) { continue }
    stop = outage.stop_of(load)
    first = min(stop, first else stop)
  }

  first
}

// The same for many services or lanes, with one pass over the devices in place of one for each.
pub fn service_stops(outage: Outage, services: [Service]) -> List<Seconds?> {
  claim result.size == services.size
  claim if outage.circuit.loads.all_distinct(load => load.device) {
    every at, service in services { result[at] == service_stop(outage, service.needs) }
  }

  if services.is_empty() { return [] }
  stops = Map.of(outage.circuit.loads, load => (load.device, outage.stop_of(load)))
  services.map(service => service.needs.filter_map(id => try stops.get(id)).min())
}

// The needed devices that stop before `deadline`.
pub fn stopping_before(outage: Outage, needs: [Id], deadline: Seconds) -> List<Load> {
  outage.circuit.loads.filter(load => needs.has(load.device) and outage.stop_of(load) < deadline)
}

// The devices that bring a service down. There are several if they stop together.
pub fn first_to_stop(outage: Outage, needs: [Id]) -> List<Load> {
  // Just the needed devices that stop with the service are blamed.
  claim every load in result {
    needs.has(load.device) and service_stop(outage, needs) == outage.stop_of(load)
  }

  claim every load in outage.circuit.loads {
    if needs.has(load.device) and service_stop(outage, needs) == outage.stop_of(load) {
      result.has(load)
    }
  }

  stopping_before(outage, needs, (service_stop(outage, needs) else return []) + 1)
}

pub fn verdict(stop: Seconds?, target: Seconds) -> Verdict {
  claim (result == :meets) == (stop is some(seconds) and seconds >= target)
  claim (result == :unknown) == (stop is none)

  seconds = stop else return :unknown
  if seconds < target { :misses } else { :meets }
}
