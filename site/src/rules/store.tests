import ./equipment { Device }

fn store_with_a_till() -> Store {
  var store = Store("Corner")
  store.put_item(1, Item { name: "Wall", kind: :wall(2) })
  store.put_item(2, Item { name: "Till", kind: :device(Device { watts: 60 }) })
  store.set_needs("Checkout", [2])
  store
}

test "a service can only need a device" {
  var store = store_with_a_till()
  expect store.set_needs("Checkout", [1]) fails :missing
  expect store.add_service(Service { name: "Cards", needs: [7] }) fails :missing
  expect store.put_item(2, Item { name: "Till", kind: :strip(4) }) fails :in_use
  expect store.services == [Service { name: "Checkout", needs: [2] }]
}

test "a service can't list a device twice, since such a store couldn't be read back" {
  var store = store_with_a_till()
  expect store.set_needs("Checkout", [2, 2]) fails :in_use
  expect store.add_service(Service { name: "Cards", needs: [2, 2] }) fails :in_use
}

test "a device that's removed leaves every service" {
  var store = store_with_a_till()
  store.add_service(Service { name: "Cards", needs: [2] })
  expect store.services_needing(2) == ["Checkout", "Cards"]
  store.remove_item(2)
  expect store.services.all(service => service.needs.is_empty())
}

test "any service but checkout can be removed" {
  var store = store_with_a_till()
  store.add_service(Service { name: "Cards" })
  expect store.remove_service("Checkout") fails :in_use
  store.remove_service("Cards")
  expect store.services.size == 1
}
