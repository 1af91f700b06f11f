import ./bench
import ./equipment { Cord, Item, Kind, Outlet, Plug }
import ./forecast { forecast, service_stop }
import ./samples
import ./store { LaneName, LanesNeeded, Service }

test "the samples stop when a calculation by hand says" {
  stops = samples.sample_register().stores
    .map((_, store) => service_stop(forecast(store.wiring), store.checkout().needs) else -1)

  // Mill Lane has 90 Wh for 392 W. At Station Square, 54 Wh last 1080 s at 180 W, and then 311 W
  // overload the other battery. At Old Town, 48 Wh last 960 s, which leaves 68,640 J for 311 W.
  // Riverside has 90 Wh for 112 W, and Meadow Park 140 Wh.
  expect stops == [0, 826, 1080, 0, 1180, 2892, 4500]
}

test "a register reads back as it was written" (seed: u32) {
  var register = samples.sample_register()
  register.add(bench.store_of(bench.random_wiring(seed), []))
  expect json.decode<Register>(json.encode(register)) == register
}

// The page's first version wrote this, so don't write it afresh.
const first_backup: [u8] = embed "first-backup.json"

test "a backup from the first version is restored whole" {
  text = first_backup.utf8() else panic("a backup is text")
  register = json.decode<Register>(text)
  expect json.encode(register) == text.trim() and register.name_clash() is none

  // Only the cameras have backup for all that they need, which is 120 Wh for 180 W.
  store = register.stores[4]
  expect store.lanes.is_empty() and store.lanes_needed == 1
  expect store.services.map(service => service_stop(forecast(store.wiring), service.needs) else -1)
    == [0, 0, 0, 2400]
}

// With so few numbers and names, edits often run into one another.
type Few = Int where 0 <= it <= 5

table Label | text: LaneName {
  checkout  | "Checkout"
  cards     | "Cards"
  phones    | "Phones"
  shouted   | "PHONES"
}

type Edit =
  | put(Few, Kind)
  | remove(Few)
  | connect(Few, Cord, Few, Few)
  | disconnect(Few, Cord)
  | swap(Few, Cord, Few, Cord)
  | add_service(Label, List<Few>)
  | set_needs(Label, List<Few>)
  | remove_service(Label)
  | add_lane(Label)
  | rename_lane(Label, Label)
  | set_lane_devices(Label, List<Few>)
  | remove_lane(Label)
  | set_lanes_needed(LanesNeeded)

fn make(edit store: Store, change: Edit) {
  match change {
    :put(id, kind) => store.put_item(id, Item { name: "Item {id}", kind })
    :remove(id) => store.remove_item(id)
    :connect(item, cord, feed, number) =>
      store.connect(Plug { item, cord }, Outlet { item: feed, number })
    :disconnect(item, cord) => store.disconnect(Plug { item, cord })
    :swap(item, cord, other, other_cord) =>
      store.swap(Plug { item, cord }, Plug { item: other, cord: other_cord })
    :add_service(label, needs) =>
      store.add_service(Service { name: label.text, needs: needs.map(id => Int(id)) })
    :set_needs(label, needs) => store.set_needs(label.text, needs.map(id => Int(id)))
    :remove_service(label) => store.remove_service(label.text)
    :add_lane(label) => store.add_lane(label.text)
    :rename_lane(label, next) => store.rename_lane(label.text, next.text)
    :set_lane_devices(label, needs) => store.set_lane_devices(label.text, needs.map(id => Int(id)))
    :remove_lane(label) => store.remove_lane(label.text)
    :set_lanes_needed(needed) => store.set_lanes_needed(needed)
  }
}

test "no edit leaves a store that can't be read back" (seed: u32, changes: List<Edit>) {
  var store = bench.store_of(bench.random_wiring(seed), [])
  for change in changes {
    make(edit store, change) catch _ { continue }
    register = Register { target_minutes: 30, stores: Map.of_pairs([(1, store)]) }
    expect json.decode<Register>(json.encode(register)) == register
  }
}

fn file_with(cords: [(Int, Int, Int)]) -> Text {
  strips = [1, 2, 3].map(id => json.fill(`{"id":?,"item":{"name":"Strip","kind":{"strip":2}}}`, id))
  plugs = cords.map(
    ((plug, feed, number)) => json.fill(
      `{"plug":{"item":?},"outlet":{"item":?,"number":?}}`,
      plug,
      feed,
      number,
    )
  )
  store = `{"name":"A","checkout":[],"other_services":[],"items":[`
    + strips.join(",")
    + `],"cords":[`
    + plugs.join(",")
    + "]}"
  `{"target_minutes":30,"stores":[[1,` + store + "]]}"
}

test "a file that breaks a rule isn't loaded" {
  expect json.try_decode<Register>(file_with([(1, 2, 1), (2, 3, 1)])) is not none
  expect json.try_decode<Register>(file_with([(1, 2, 1), (2, 3, 1), (3, 1, 1)])) is none
  expect json.try_decode<Register>(file_with([(1, 3, 1), (2, 3, 1)])) is none
  expect json.try_decode<Register>(file_with([(1, 3, 1), (1, 3, 2)])) is none
  expect json.try_decode<Register>(file_with([(1, 3, 3)])) is none
  expect json.try_decode<Register>(`{}`) is none

  sample = json.encode(samples.sample_register())
  expect json.try_decode<Register>(sample.replace(`"checkout":[6,`, `"checkout":[6,6,`)) is none
  expect json.try_decode<Register>(sample.replace(`"checkout":[6,`, `"checkout":[99,`)) is none
  expect json.try_decode<Register>(sample.replace("Fridge alarms", "Card payments")) is none
  expect json.try_decode<Register>(sample.replace(`[[1,`, `[[2,`)) is none
}

test "a file isn't loaded if the page couldn't have recorded its lanes" {
  var store = samples.typical_store("High Street")
  bench.add_lane(edit store, [11, 12])
  bench.add_lane(edit store, [])
  store.set_lanes_needed(99)
  register = Register { target_minutes: 30, stores: Map.of_pairs([(1, store)]) }
  file = json.encode(register)
  expect json.decode<Register>(file) == register
  expect json.try_decode<Register>(file.replace("Lane 2", "é".repeat(60))) is not none

  // Item 2 is a battery.
  for needs in ["[11,2]", "[11,99]", "[11,11]"] {
    expect json.try_decode<Register>(file.replace(`"needs":[11,12]`, `"needs":` + needs)) is none
  }

  for name in [
    "Lane 1",
    "lane 1",
    "checkout",
    "Fridge alarms",
    "",
    "\u{a0}",
    "Lane 2 ",
    "é".repeat(61),
  ] {
    expect json.try_decode<Register>(file.replace("Lane 2", name)) is none
  }

  for needed in ["0", "100", "1.5"] {
    expect json.try_decode<Register>(file.replace(`_needed":99`, `_needed":` + needed)) is none
  }
}

test "names only clash among stores, or among one store's items or its services" {
  sample = json.encode(samples.sample_register())
  for renamed in ["Harbour Road", "Checkout", "Maín till", "Main till 2"] {
    expect json.decode<Register>(sample.replace("Router", renamed)).name_clash() is none
  }

  expect json.decode<Register>(sample.replace("Router", "MAIN TILL")).name_clash()
    == :items("Harbour Road", "Main till")
}
