import ./bench

test "a two-corded load is split, and moves to the cord that's left" {
  var wiring = bench.new()
  left = bench.battery(edit wiring, 100)
  right = bench.battery(edit wiring, 100)
  bench.device(edit wiring, 301, left, second_feed: right)
  bench.device(edit wiring, 40, bench.strip(edit wiring, right))

  loads = Circuit.of(wiring).loads
  expect battery_loads(loads, [left, right]) == Map.of_pairs([(left, 151), (right, 190)])
  expect battery_loads(loads, [right]) == Map.of_pairs([(right, 341)])
  expect battery_loads(loads, [left]) == Map.of_pairs([(left, 301)])
}

test "two cords on one battery count once, and a cord in the wall carries nothing" {
  var wiring = bench.new()
  battery = bench.battery(edit wiring, 100)
  bench.device(edit wiring, 300, battery, second_feed: battery)
  bench.device(edit wiring, 50, bench.wall, second_feed: battery)
  expect battery_loads(Circuit.of(wiring).loads, [battery]) == Map.of_pairs([(battery, 350)])
}

test "a surge-only outlet skips its own battery, but not one further up" {
  var wiring = bench.new()
  upper = bench.battery(edit wiring, 100)
  lower = bench.battery(edit wiring, 100, feed: upper)
  expect route_to(wiring, Outlet { item: lower, number: 1 }) == [upper, lower]
  expect route_to(wiring, Outlet { item: lower, number: 1, bank: :surge }) == [upper]
  expect route_to(wiring, Outlet { item: upper, number: 1, bank: :surge }).is_empty()
}

test "a battery that doesn't reach the wall powers nothing" {
  var wiring = bench.new()
  device = bench.device(edit wiring, 50, bench.battery(edit wiring, 100, feed: none))
  expect Circuit.of(wiring).batteries.is_empty()
  expect route_of(wiring, Plug { item: device }).is_empty()
}
