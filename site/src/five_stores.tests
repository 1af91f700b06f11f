// Five stores with one till each, which between them have every way of being left without a move.
import test_tabs { BrowserTab, css }
import ./browsing {
  add_store, advice_for, download_report, headline, move_card, move_titles, open_register,
  saved_register, submit,
}
import ./rules/bench
import ./rules/equipment { Name, Plug, WattHours }
import ./rules/register { Register }
import ./rules/store { Store }

with test_tabs

fn till_on_a_battery(name: Name, watt_hours: WattHours = 100) -> Store {
  var wiring = bench.new(outlets: 2)
  ups = bench.battery(edit wiring, watt_hours, name: "UPS", model: :plain)
  till = bench.device(edit wiring, 100, ups, name: "Till")
  bench.store_of(wiring, [till], name: name)
}

fn five_stores() -> List<Store> {
  var depot = till_on_a_battery("Depot")
  depot.set_needs("Checkout", [])
  var kiosk = till_on_a_battery("Kiosk")
  bench.add_lane(edit kiosk, [])
  var loose = till_on_a_battery("Loose")
  loose.disconnect(Plug { item: bench.id_of(loose, "Till") })
  [
    depot,
    kiosk,
    till_on_a_battery("Long"),
    till_on_a_battery(`Short, "Old"`, watt_hours: 20),
    loose,
  ]
}

fn open_list(stores: [Store] = five_stores()) -> BrowserTab {
  var register = Register { target_minutes: 30, stores: Map() }
  for store in stores { register.add(store) }
  open_register(register)
}

fn why_no_moves(tab: BrowserTab) -> List<Text> { tab.texts(css(".panel:has(.moves) > p")) }

test "a store whose checkout needs nothing says so on every screen" {
  tab = open_list()
  expect advice_for(tab, "Depot") == "List the devices that checkout needs"
  tab.click("Depot")
  expect tab.texts(css(".finding p"))
    == ["Record the equipment, and then say under Services which devices checkout needs."]
  expect why_no_moves(tab) == ["These appear once checkout has its devices."]
  expect tab.texts(css(".line.service :is(.name, .figure)")) == ["Checkout", "No devices"]
  tab.click("Services")
  expect tab.texts(css("[aria-label=Checkout] .lasts")) == ["Needs nothing yet"]
}

test "a store whose only lane is empty isn't assessed, though checkout has a device of its own" {
  tab = open_list(stores: five_stores()[..3])
  expect tab.texts(css("h1")) == ["2 stores are still to be assessed"]
  expect advice_for(tab, "Kiosk") == "1 lane is needed, and none has devices"
  tab.click("Kiosk")
  expect tab.texts(css(".finding p"))
    == ["1 lane is needed, and none has devices. Both are set under Services."]
}

test "a store that no move helps is only told what to buy if it misses the target" {
  (name, lasts, why) = each(
    ("Long", "1 h", "No single move would add another minute."),
    (
      `Short, "Old"`,
      "12 min",
      "No single move would add a minute. Look at a larger or newer battery, or at adding a strip if the outlets are full.",
    ),
  )
  tab = open_list()
  tab.click(name)
  expect headline(tab) == "Checkout keeps going for {lasts}" and why_no_moves(tab) == [why]
}

test "a till that's in no outlet is plugged in, at no cost" {
  tab = open_list()
  tab.click("Loose")
  expect tab.texts(css(".line.battery :is(.name, .figure)")) == ["UPS", "No load"]
  expect move_titles(tab) == ["Plug Till into UPS outlet 1"]
  expect move_card(tab, "Plug Till into UPS outlet 1") == ["Checkout: 0 min → 1 h"]
  tab.click("Record: Plug Till into UPS outlet 1")
  expect tab.is_visible("Plugged Till into UPS outlet 1.")
  expect headline(tab) == "Checkout keeps going for 1 h"
}

test "the report quotes what needs it, and ends with the stores that aren't assessed" {
  expect download_report(open_list()) == [
    `Loose,Misses target,30,0,Till,Plug Till into UPS outlet 1,60,`,
    `"Short, ""Old""",Misses target,30,12,Till,No single move helps,,`,
    `Long,Meets target,30,60,Till,None needed,,`,
    `Depot,Not assessed,30,,,List the devices that checkout needs,,`,
    `Kiosk,Not assessed,30,,,"1 lane is needed, and none has devices",,`,
  ]
}

test "a blank name is refused for a store or a lane, until another is typed" {
  (clicks, field) = each(
    ("Add store", "Name"),
    ("Kiosk, Store options, Rename store", "Name"),
    ("Kiosk, Services", "New lane"),
    ("Kiosk, Services, Rename lane Lane 1", "Name"),
  )
  tab = open_list()
  for control in clicks.split_text(", ") { tab.click(control) }
  submit(tab, field, "   ")
  expect tab.is_visible("Give it a name.") and tab.is_disabled("Undo")
  tab.type(field, "Express")
  expect not tab.is_visible("Give it a name.")
}

test "a new store's name loses its outer spaces" {
  tab = open_list()
  add_store(tab, " Quayside ", "No equipment")
  expect tab.is_visible("Added Quayside.") and saved_register(tab).stores[6].name == "Quayside"
}

test "a lane may have a device's name" {
  tab = open_list()
  for control in ["Kiosk", "Services"] { tab.click(control) }
  submit(tab, "New lane", "Till")
  expect tab.texts(css(".lanes h2")) == ["Lane 1", "Till"]
}
