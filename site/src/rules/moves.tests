import ./bench
import ./samples
import ./store { Service }
import ../words

const target = 1800

test "a switch in the wall is moved to the server's battery" {
  var wiring = bench.new()
  battery = bench.battery(edit wiring, 200)
  server = bench.device(edit wiring, 200, battery)
  switch = bench.device(edit wiring, 40, bench.wall)

  [move] = suggest(bench.store_of(wiring, [server, switch]), target) else panic("one move helps")
  expect move.plug == Plug { item: switch } and move.to == Outlet { item: battery, number: 2 }
  expect move.checkout == 3000 and move.in_the_way.is_empty()
}

test "taking load off a battery helps, and what that costs is given" {
  var wiring = bench.new()
  battery = bench.battery(edit wiring, 100)
  server = bench.device(edit wiring, 100, battery)
  cameras = bench.device(edit wiring, 300, battery)
  var store = bench.store_of(wiring, [server])
  store.add_service(Service { name: "Security", needs: [cameras] })

  [move] = suggest(store, target) else panic("one move helps")
  expect move.plug == Plug { item: cameras } and move.to.item == bench.wall
  expect move.checkout == 3600 and move.cuts == [Cut { name: "Security", stop: 0 }]
}

test "when two devices stop together, saving either is offered as a first step" {
  var wiring = bench.new()
  bench.battery(edit wiring, 100)
  switch = bench.device(edit wiring, 40, bench.wall)
  router = bench.device(edit wiring, 20, bench.wall)

  moves = suggest(bench.store_of(wiring, [switch, router]), target)
  expect moves.map(move => (move.plug.item, move.checkout, move.in_the_way))
    == [(switch, 0, [router]), (router, 0, [switch])]
}

test "a move that would overload a battery, or chain two, isn't offered" {
  var wiring = bench.new()
  bench.battery(edit wiring, 500, rated_watts: 199)
  server = bench.device(edit wiring, 200, bench.battery(edit wiring, 10))
  expect suggest(bench.store_of(wiring, [server]), target).is_empty()

  var roomy = bench.new()
  bench.battery(edit roomy, 500)
  till = bench.device(edit roomy, 200, bench.battery(edit roomy, 10))
  expect suggest(bench.store_of(roomy, [till]), target).map(move => move.plug.item) == [till]
}

test "a printer goes to the wall that it's already beside" {
  var wiring = bench.new()
  near_wall = bench.add(edit wiring, :wall(2))
  battery = bench.battery(edit wiring, 100, feed: near_wall)
  till = bench.device(edit wiring, 100, battery)
  bench.device(edit wiring, 300, battery)

  [move] = suggest(bench.store_of(wiring, [till]), target) else panic("one move helps")
  expect move.to == Outlet { item: near_wall, number: 2 } and move.is_nearby
}

test "a gain of under a minute is only offered if it reaches the target" {
  var wiring = bench.new()
  battery = bench.battery(edit wiring, 100)
  server = bench.device(edit wiring, 200, battery)
  bench.device(edit wiring, 1, battery)
  store = bench.store_of(wiring, [server])
  expect suggest(store, 1800).map(move => move.checkout) == [1800]
  expect suggest(store, 3600).is_empty()
}

test "trying every plug in every outlet finds nothing better" (seed: u32) {
  wiring = bench.random_wiring(seed)
  needs = forecast(wiring).circuit.loads.map(load => load.device).first_items(2).list()
  now = service_stop(forecast(wiring), needs) else panic("there's always a device")

  var best = now
  for plug in wiring.all_plugs() {
    for outlet in wiring.all_outlets() {
      after = moved(wiring, plug, outlet) else continue
      if not is_on_mains(after, plug) { continue }
      if overloads_a_battery(forecast(wiring), forecast(after)) { continue }
      if chains_in(after).any(chain => not chains_in(wiring).has(chain)) { continue }
      best = max(best, service_stop(forecast(after), needs) else 0)
    }
  }

  offered = suggest(bench.store_of(wiring, needs), 86_400).first()?.checkout else now
  expect offered == best or (offered <= best and best < now + 60)
}

test "a battery that runs from another is never moved to a third" {
  var wiring = bench.new()
  small = bench.battery(edit wiring, 10)
  bench.battery(edit wiring, 500)
  till = bench.device(edit wiring, 200, bench.battery(edit wiring, 10, feed: small))
  expect suggest(bench.store_of(wiring, [till]), target).map(move => move.plug.item) == [till]
}

test "a battery that has come unplugged is plugged back in, even if another runs from it" {
  var wiring = bench.new()
  loose = bench.battery(edit wiring, 100, feed: none)
  till = bench.device(edit wiring, 200, bench.battery(edit wiring, 100, feed: loose))
  moves = suggest(bench.store_of(wiring, [till]), target)
  expect moves.first().map(move => (move.plug.item, move.checkout)) == (loose, 3600)
}

test "a printer isn't moved to a battery that's too small for it, however near that is" {
  var wiring = bench.new()
  near_wall = bench.add(edit wiring, :wall(2))
  battery = bench.battery(edit wiring, 100, feed: near_wall)
  small = bench.battery(edit wiring, 100, feed: near_wall, rated_watts: 100)
  till = bench.device(edit wiring, 100, battery)
  printer = bench.device(edit wiring, 300, battery)
  bench.device(edit wiring, 60, small)

  // That leaves no outlet without backup on this wall socket.
  for full in [battery, battery, small, small] { bench.device(edit wiring, 5, full, bank: :surge) }

  [move] = suggest(bench.store_of(wiring, [till]), target) else panic("one move helps")
  expect (move.plug.item, move.to.item) == (printer, bench.wall)
}

test "a printer that's two servers away from checkout's battery is still worth moving" {
  var wiring = bench.new()
  batteries = [200, 50, 20].map(watt_hours => bench.battery(edit wiring, watt_hours))
  till = bench.device(edit wiring, 100, batteries[0])
  for at in 0..2 {
    bench.device(edit wiring, 200, batteries[at], second_feed: batteries[at + 1])
  }

  printer = bench.device(edit wiring, 300, batteries[2])

  // The batteries go at 180, 660 and 2,620 s, and without the printer at 720, 840 and 2,680 s.
  moves = suggest(bench.store_of(wiring, [till]), target)
  expect moves.first_where(move => move.plug.item == printer)?.checkout == 2680
}

test "a move that saves no device isn't a first step, though it changes which lane is best" {
  var wiring = bench.new()
  switch = bench.device(edit wiring, 40, bench.wall)
  till = bench.device(edit wiring, 80, bench.wall)
  printer = bench.device(edit wiring, 20, bench.battery(edit wiring, 100))
  scanner = bench.device(edit wiring, 10, bench.battery(edit wiring, 100))
  var store = bench.store_of(wiring, [switch])
  bench.add_lane(edit store, [till, printer])
  bench.add_lane(edit store, [switch, scanner])

  // With the printer in the wall, the second lane is best, and only the switch is in the way.
  bench.plug(edit wiring, printer, bench.wall)
  baseline = baseline_of(store, target) else panic("the store is assessed")
  expect baseline.in_the_way == [switch, till]
    and in_the_way(store, forecast(wiring), baseline.bar) == [switch]
  expect try_move(store, baseline, Plug { item: printer }, wiring.plugs[Plug { item: printer }])
    is none
  expect suggest(store, target).map(move => move.plug.item) == [switch, till]
}

// The last version without lanes gave these, so don't work them out afresh.
test "the samples have no lanes, and get the moves that they always did" {
  stores = samples.sample_register().stores.values()
  expect stores.all(store => store.lanes.is_empty())
  offered = stores.flat_map(
    store => suggest(store, target).map(move => "{words.move(store, move)}: {move.checkout}")
  )
  expect offered == [
    "Move Network switch to Rack UPS B outlet 3: 2892",
    "Move Label printer to Checkout wall outlet 2: 2892",
    "Move Main till to Rack UPS B outlet 3: 1055",
    "Move Receipt printer to Rack UPS A outlet 3: 859",
    "Move Router to Till UPS outlet 4: 2492",
    "Move Network switch to Till UPS outlet 4: 2063",
    "Move Rack strip to Till UPS outlet 4: 1770",
    "Move Camera recorder to Rack UPS B outlet 3: 1620",
    "Move Store server cord A to Till UPS outlet 4: 1396",
    "Move Store server cord B to Till UPS outlet 4: 1288",
    "Move Rack strip to Rack UPS B outlet 2: 0",
    "Move Network switch to Rack UPS A outlet 3: 0",
    "Move Receipt printer to Till UPS outlet 2: 0",
    "Move Camera recorder to Office wall outlet 3: 1301",
    "Move Router to Office wall outlet 3: 1253",
    "Move Card terminal to Rack UPS A outlet 3: 3183",
    "Move Receipt printer to Rack UPS B outlet 3: 3092",
    "Move Receipt printer to Rack UPS B outlet 3: 5195",
    "Move Card terminal to Rack UPS A outlet 3: 5040",
  ]
}

// Each till is on a strip with four more devices, and has a battery of its own. The first holds
// 40 Wh, and each of the next `growth` more. Checkout needs some of the tills, and a server that's
// on two more batteries. No lanes are recorded.
fn tills_on_their_own_batteries(needed_tills: Int, growth: Int, tills: Int = 60) -> Store {
  var wiring = bench.new(), needs = List<Id>()
  for till in 0..tills {
    wall = bench.add(edit wiring, :wall(2))
    strip = bench.add(edit wiring, :strip(6))
    bench.plug(edit wiring, strip, bench.battery(edit wiring, 40 + till * growth, feed: wall))
    devices = [80, 15, 12, 20, 9].map(watts => bench.device(edit wiring, watts, strip))
    if till < needed_tills { needs.push(devices[0]) }
  }

  (one, other) = (bench.battery(edit wiring, 300), bench.battery(edit wiring, 350))
  needs.push(bench.device(edit wiring, 300, one, second_feed: other))
  bench.store_of(wiring, needs)
}

// It's the test's limit on steps that this relies on, so it mustn't be given a time limit.
test "a store with sixty lanes is searched within a test's usual limit" {
  // A lone till moves to the battery that has 350 Wh for it and half of the server. If there are
  // more, the second till then holds checkout back, with 136 W on its battery.
  (needed_tills, growth, best) =
    each((1, 1, 5478), (1, 0, 5478), (4, 0, 1058), (60, 1, 1085), (60, 5, 1191))
  expect suggest(tills_on_their_own_batteries(needed_tills, growth), target).first()?.checkout
    == best
}

// This too relies on the test's limit on steps.
test "so is a store of thirty identical lanes, of which checkout needs some" {
  var store = tills_on_their_own_batteries(0, 0, tills: 30)
  devices = forecast(store.wiring).circuit.loads.map(load => load.device)
  for lane in devices[..150].chunks(5) { bench.add_lane(edit store, lane) }

  // A lane's strip moves to the battery that has 350 Wh for it and half of the server. Any other
  // lane has 40 Wh for 136 W.
  (needed, best) = each((1, 4405), (15, 1058), (30, 1058))
  store.set_lanes_needed(needed)
  expect suggest(store, target).first()?.checkout == best
}
