import ./bench { random_wiring, wall }
import ./equipment { Device }

const first_strip = 1
const second_strip = 2
const third_strip = 3
const server = 4

fn nothing_plugged_in() -> Wiring {
  var wiring = bench.new(outlets: 2)
  for _ in first_strip..=third_strip { bench.add(edit wiring, :strip(2), name: "Strip") }
  bench.add(edit wiring, :device(Device { watts: 9, has_two_cords: true }), name: "Server")
  wiring
}

fn outlet(item: Id, number: Int) -> Outlet { Outlet { item, number } }

test "an outlet holds one plug, until that plug moves" {
  var wiring = nothing_plugged_in()
  wiring.connect(Plug { item: server }, outlet(wall, 1))
  expect wiring.connect(Plug { item: server, cord: :b }, outlet(wall, 1)) fails :outlet_taken
  wiring.connect(Plug { item: server }, outlet(wall, 2))
  wiring.connect(Plug { item: server, cord: :b }, outlet(wall, 1))
}

test "a strip can't be fed by itself, however long the way round" {
  var wiring = nothing_plugged_in()
  expect wiring.connect(Plug { item: first_strip }, outlet(first_strip, 1)) fails :would_loop
  wiring.connect(Plug { item: second_strip }, outlet(first_strip, 1))
  wiring.connect(Plug { item: third_strip }, outlet(second_strip, 1))
  expect wiring.connect(Plug { item: first_strip }, outlet(third_strip, 1)) fails :would_loop
  expect not wiring.reaches_wall(outlet(third_strip, 1))
  wiring.connect(Plug { item: first_strip }, outlet(wall, 1))
  expect wiring.reaches_wall(outlet(third_strip, 1))
}

test "a strip can't swap with anything that it feeds, and nor can a plug that's in no outlet" {
  var wiring = nothing_plugged_in()
  wiring.connect(Plug { item: first_strip }, outlet(wall, 1))
  wiring.connect(Plug { item: second_strip }, outlet(first_strip, 1))
  wiring.connect(Plug { item: server }, outlet(second_strip, 1))
  before = copy wiring
  for (item, refusal) in [
    (second_strip, Refusal.would_loop),
    (server, :would_loop),
    (third_strip, :missing),
  ] {
    expect wiring.objection_to_swap(Plug { item: first_strip }, Plug { item }) == refusal
    expect wiring.objection_to_swap(Plug { item }, Plug { item: first_strip }) == refusal
  }

  expect wiring.swap(Plug { item: server }, Plug { item: first_strip }) fails :would_loop
  expect wiring == before
}

// This is none if a step is refused.
fn swapped_in_three_changes(wiring: Wiring, one: Plug, other: Plug) -> Wiring? {
  var after = copy wiring
  after.disconnect(other)
  after.connect(one, try wiring.plugs.get(other)) catch _ { return none }
  after.connect(other, try wiring.plugs.get(one)) catch _ { return none }
  after
}

test "a swap does just what three changes would, or else nothing" (seed: u32) {
  wiring = random_wiring(seed)
  for one in wiring.all_plugs() {
    for other in wiring.all_plugs() {
      expected = swapped_in_three_changes(wiring, one, other)
      var after = copy wiring
      after.swap(one, other) catch _ {
        expect expected is none and after == wiring
        continue
      }

      expect expected == after
    }
  }
}

test "plugs and outlets that don't exist are refused" {
  var wiring = nothing_plugged_in()
  for place in [outlet(wall, 0), outlet(wall, 3), outlet(server, 1), outlet(9, 1)] {
    expect wiring.connect(Plug { item: first_strip }, place) fails :missing
  }

  expect wiring.connect(Plug { item: wall }, outlet(first_strip, 1)) fails :missing
  expect wiring.connect(Plug { item: first_strip, cord: :b }, outlet(wall, 1)) fails :missing
}

test "an outlet in use can't be edited away, and removing a strip unplugs what it held" {
  var wiring = nothing_plugged_in()
  wiring.connect(Plug { item: first_strip }, outlet(wall, 1))
  wiring.connect(Plug { item: server }, outlet(first_strip, 2))
  wiring.connect(Plug { item: server, cord: :b }, outlet(wall, 2))
  expect wiring.put(first_strip, Item { name: "Strip", kind: :strip(1) }) fails :in_use
  wiring.remove(first_strip)
  expect wiring.plugs.keys() == [Plug { item: server, cord: :b }]
}
