import ./bench
import ./forecast { forecast }

test "charge and load are right before, during and after a shift" {
  var wiring = bench.new()
  small = bench.battery(edit wiring, 50)
  large = bench.battery(edit wiring, 200)
  server = bench.device(edit wiring, 200, small, second_feed: large)
  outage = forecast(wiring)

  early = Snapshot.at(outage, 900)
  expect early.percent.values() == [50, 87] and early.watts.values() == [100, 100]

  late = Snapshot.at(outage, 1800)
  expect late.percent.values() == [0, 75] and late.watts == Map.of_pairs([(large, 200)])
  expect late.feed(wiring, Plug { item: server }) == :dead and late.is_powered(wiring, server)
  expect last_failure(outage, outage.circuit.loads[0])
    == Failure { battery: large, at: 4500, overload: none }
}

test "each device's stop is blamed on its own battery, and for the right reason" {
  var wiring = bench.new()
  at_rating = bench.battery(edit wiring, 100, rated_watts: 100)
  roomy = bench.battery(edit wiring, 100)
  too_small = bench.battery(edit wiring, 100, rated_watts: 99)
  worn_out = bench.battery(edit wiring, 100, health: 0)
  for battery in [at_rating, roomy, too_small, worn_out] { bench.device(edit wiring, 100, battery) }

  outage = forecast(wiring)
  expect outage.circuit.loads.filter_map(load => last_failure(outage, load)) == [
    Failure { battery: at_rating, at: 3600, overload: none },
    Failure { battery: roomy, at: 3600, overload: none },
    Failure { battery: too_small, at: 0, overload: 100 },
    Failure { battery: worn_out, at: 0, overload: none },
  ]
  expect Snapshot.at(outage, 900).percent.values() == [75, 75, 100, 0]
}

test "a device is shown as on until just the time that it's said to stop" (seed: u32) {
  wiring = bench.random_wiring(seed)
  outage = forecast(wiring)
  for load in outage.circuit.loads {
    stop = outage.stop_of(load)
    expect not Snapshot.at(outage, stop).is_powered(wiring, load.device)
    expect stop == 0 or Snapshot.at(outage, stop - 1).is_powered(wiring, load.device)
    expect (last_failure(outage, load)?.at else 0) == stop
  }
}
