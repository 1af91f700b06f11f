import ./bench
import ./equipment { Device }

fn store_with_a_till() -> Store {
  var store = Store("Corner")
  store.put_item(1, Item { name: "Wall", kind: :wall(2) })
  store.put_item(2, Item { name: "Till", kind: :device(Device { watts: 60 }) })
  store.set_needs("Checkout", [2])
  store
}

test "a service can only need a device" {
  var store = store_with_a_till()
  expect store.set_needs("Checkout", [1]) fails :missing
  expect store.add_service(Service { name: "Cards", needs: [7] }) fails :missing
  expect store.put_item(2, Item { name: "Till", kind: :strip(4) }) fails :in_use
  expect store.services == [Service { name: "Checkout", needs: [2] }]
}

test "a service can't list a device twice, since such a store couldn't be read back" {
  var store = store_with_a_till()
  expect store.set_needs("Checkout", [2, 2]) fails :in_use
  expect store.add_service(Service { name: "Cards", needs: [2, 2] }) fails :in_use
}

test "a device that's removed leaves every service" {
  var store = store_with_a_till()
  store.add_service(Service { name: "Cards", needs: [2] })
  expect store.services_needing(2) == ["Checkout", "Cards"]
  store.remove_item(2)
  expect store.services.all(service => service.needs.is_empty())
}

test "any service but checkout can be removed" {
  var store = store_with_a_till()
  store.add_service(Service { name: "Cards" })
  expect store.remove_service("Checkout") fails :in_use
  store.remove_service("Cards")
  expect store.services.size == 1
}

fn store_with_two_lanes() -> Store {
  var store = store_with_a_till()
  store.put_item(3, Item { name: "Printer", kind: :device(Device { watts: 20 }) })
  bench.add_lane(edit store, [2, 3])
  bench.add_lane(edit store, [3])
  store
}

test "a lane can only need a device, and lists it once" {
  var store = store_with_two_lanes()
  expect store.set_lane_devices("Lane 1", [1]) fails :missing
  expect store.set_lane_devices("Lane 1", [2, 2]) fails :in_use
  expect store.set_lane_devices("Checkout", [2]) fails :missing
  expect store.put_item(3, Item { name: "Printer", kind: :strip(4) }) fails :in_use
  expect store == store_with_two_lanes()
}

test "no lane has the name of another, or of a service" {
  var store = store_with_two_lanes()
  expect store.add_lane("lane 1") fails :in_use
  expect store.add_lane("CHECKOUT") fails :in_use
  expect store.add_service(Service { name: "lane 2" }) fails :in_use
  expect store.rename_lane("Lane 1", "lane 2") fails :in_use
  expect store.rename_lane("Lane 1", "Checkout") fails :in_use
  store.rename_lane("Lane 1", "LANE 1")
  expect store.lanes
    == [Lane { name: "LANE 1", needs: [2, 3] }, Lane { name: "Lane 2", needs: [3] }]
}

test "a device that's removed leaves every lane, and the number needed stays through it all" {
  var store = store_with_two_lanes()
  expect store.lanes_needed == 1
  store.set_lanes_needed(2)
  store.remove_item(3)
  expect store.lanes.map(lane => lane.needs) == [[2], []]
  for name in ["Lane 2", "Lane 1"] { store.remove_lane(name) }
  expect store.lanes.is_empty() and store.lanes_needed == 2
}
