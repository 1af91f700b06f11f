import ./bench

test "a service stops with its first device, whatever its others and the rest do" {
  var wiring = bench.new()
  server = bench.device(edit wiring, 200, bench.battery(edit wiring, 200))
  shared = bench.battery(edit wiring, 20)
  switch = bench.device(edit wiring, 30, shared)
  router = bench.device(edit wiring, 10, shared)
  printer = bench.device(edit wiring, 300, bench.wall)

  outage = forecast(wiring)
  expect service_stop(outage, [server]) == 3600
  expect service_stop(outage, [server, switch]) == 1800
  expect service_stop(outage, [printer, server]) == 0
  expect service_stop(outage, []) is none
  expect first_to_stop(outage, [router, server, switch]).map(load => load.device)
    == [switch, router]
}

expect verdict(1800, 1800) == :meets
expect verdict(1799, 1800) == :misses
