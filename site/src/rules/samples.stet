// The stores that a first visit shows. They have the same equipment, and each of the first five has
// a different thing wrong with it.
import ./equipment { Bank, Battery, Cord, Device, Id, Item, Kind, Name, Outlet, Percent, Plug }
import ./equipment { Role, WattHours, Watts }
import ./register { Register }
import ./store { Service, Store, checkout_name }

table Part    | label: Name       | kind: Kind {
  office_wall | "Office wall"     | :wall(6)
  front_wall  | "Checkout wall"   | :wall(3)
  ups_a       | "Rack UPS A"      | battery(120, 600)
  ups_b       | "Rack UPS B"      | battery(200, 600)
  till_ups    | "Till UPS"        | battery(90, 450)
  strip       | "Rack strip"      | :strip(4)
  server      | "Store server"    | :device(Device { watts: 240, has_two_cords: true, role: :server })
  switch      | "Network switch"  | device(45, :network)
  router      | "Router"          | device(18, :network)
  monitor     | "Fridge monitor"  | device(8, :other)
  recorder    | "Camera recorder" | device(60, :camera)
  till        | "Main till"       | device(85, :till)
  receipts    | "Receipt printer" | device(15, :printer)
  terminal    | "Card terminal"   | device(12, :terminal)
  labels      | "Label printer"   | device(280, :printer)
}

fn battery(watt_hours: WattHours, rated_watts: Watts, health: Percent = 100) -> Kind {
  :battery(Battery { watt_hours, health, rated_watts, outlets: 4, surge_outlets: 1 })
}

fn device(watts: Watts, role: Role) -> Kind { :device(Device { watts, role }) }

fn ids(parts: [Part]) -> List<Id> { parts.map(part => Int(part)) }

fn plug(
  edit store: Store,
  part: Part,
  feed: Part,
  number: Int,
  cord: Cord = :a,
  bank: Bank = :main,
) {
  store.connect(Plug { item: Int(part), cord }, Outlet { item: Int(feed), number, bank }) catch _ {
    panic("a sample is wired wrongly")
  }
}

fn fit(edit store: Store, part: Part, kind: Kind) {
  store.put_item(Int(part), Item { name: part.label, kind }) catch _ {
    panic("a sample's part doesn't fit")
  }
}

// A store that's wired as it should be.
pub fn typical_store(name: Name, is_sample: Bool = false) -> Store {
  claim result.is_sample == is_sample

  var store = Store(name, is_sample: is_sample)
  for part in Part.all { fit(edit store, part, part.kind) }
  plug(edit store, :ups_a, :office_wall, 1)
  plug(edit store, :ups_b, :office_wall, 2)
  plug(edit store, :till_ups, :front_wall, 1)
  plug(edit store, :labels, :front_wall, 2)
  plug(edit store, :recorder, :ups_a, 1)
  plug(edit store, :server, :ups_a, 2)
  plug(edit store, :server, :ups_b, 1, cord: :b)
  plug(edit store, :strip, :ups_b, 2)
  for index, part in [Part.switch, :router, :monitor] { plug(edit store, part, :strip, index + 1) }
  for index, part in [Part.till, :receipts, :terminal] {
    plug(edit store, part, :till_ups, index + 1)
  }

  add_services(edit store) catch _ { panic("a sample's services need only its devices") }
  store
}

fn add_services(edit store: Store) {
  store.set_needs(checkout_name, ids([:server, :switch, :till, :receipts]))
  store.add_service(Service { name: "Card payments", needs: ids([:switch, :router, :terminal]) })
  store.add_service(Service { name: "Fridge alarms", needs: ids([:monitor, :router]) })
  store.add_service(Service { name: "Security cameras", needs: ids([:recorder]) })
}

fn sample(name: Name) -> Store { typical_store(name, is_sample: true) }

pub fn sample_register() -> Register {
  // The server has an hour, and the switch that it needs has nothing.
  var harbour = sample("Harbour Road")
  plug(edit harbour, :switch, :office_wall, 3)

  // A printer that nobody needs eats the till's battery.
  var mill = sample("Mill Lane")
  plug(edit mill, :labels, :till_ups, 4)

  // When the worn battery empties, the server's whole load is too much for the other.
  var station = sample("Station Square")
  fit(edit station, :ups_a, battery(120, 600, health: 45))
  fit(edit station, :ups_b, battery(200, 300))

  // Two devices have no battery, so it takes two moves.
  var northgate = sample("Northgate")
  plug(edit northgate, :strip, :ups_b, 1, bank: :surge)
  plug(edit northgate, :receipts, :front_wall, 3)

  // Every battery is worn out, and no one move can make up for that.
  var old_town = sample("Old Town")
  fit(edit old_town, :ups_a, battery(120, 600, health: 40))
  fit(edit old_town, :ups_b, battery(200, 600, health: 35))
  fit(edit old_town, :till_ups, battery(90, 450, health: 45))

  var meadow = sample("Meadow Park")
  fit(edit meadow, :ups_b, battery(400, 900))
  fit(edit meadow, :till_ups, battery(140, 450))

  var register = Register { target_minutes: 30, stores: Map() }
  for store in [harbour, mill, station, northgate, old_town, sample("Riverside"), meadow] {
    register.add(store)
  }

  register
}
