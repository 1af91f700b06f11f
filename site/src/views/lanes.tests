// A store with lanes, on each of the page's screens.
import test_tabs { BrowserTab, css, open_tab }
import ../browsing {
  add_need, add_store, ask_for_report, choose_backup, delete_all_stores, headline, last_download,
  move_card, move_titles, open_store, report_rows, step_by, submit, wait_for_moves,
}
import ../rules/bench
import ../rules/shops
import ../rules/store { LaneName, Service }

with test_tabs

test "every screen gives checkout's time with its lanes" {
  tab = open_store(shops.three_lanes(2))
  expect headline(tab) == "Checkout keeps going for 45 min"
  expect tab.has_text(css(".finding"), "Till 2 and Printer 2 go off when UPS 2 runs empty.")
  expect tab.texts(css(".figure"))[0] == "45 min"
  expect tab.texts(css(".events b"))[2] == "0:45:00"
  expect tab.texts(css(".events li:nth-child(3) .badge")) == ["Checkout down"]

  // UPS 2 would have 75 Wh for the till's 80 W.
  tab.click("Plug of Printer 2")
  tab.hover("Rack UPS outlet 2")
  expect tab.has_text(css(".board-bar"), "With this one, checkout lasts 56 min.")

  tab.click("Services")
  expect tab.texts(css("[aria-label=Checkout] :is(.lasts, small)"))
    == ["Lasts 45 min", "First to stop: Till 2 and Printer 2"]
  tab.click("All stores")
  expect tab.texts(css(".runtime b")) == ["45 min"]
  expect tab.texts(css("tbody .wraps")) == ["Till 2 and Printer 2", "None needed"]
}

test "with every lane needed, the worst lane's till is moved" {
  tab = open_store(shops.three_lanes(3))

  // The server would have less to spare, which doesn't cut checkout.
  expect move_titles(tab)[0] == "Move Till 3 to Rack UPS outlet 2"
  expect move_card(tab, move_titles(tab)[0]) == ["Checkout: 6 min → 30 min", "Restarts Till 3."]
  tab.click("Record: {move_titles(tab)[0]}")
  expect headline(tab) == "Checkout keeps going for 30 min"
}

test "a lane that's cut but still meets the target is named, without colour" {
  tab = open_store(shops.three_lanes(2, rack: 25))
  expect move_titles(tab) == ["Move Server to UPS 1 outlet 3"]
  expect move_card(tab, move_titles(tab)[0])
    == ["Checkout: 15 min → 30 min", "Cuts Lane 1 to 30 min.", "Restarts Server."]
  expect tab.count(css(".cautions .warning")) == 0
}

test "either of two half-saved lanes can be made whole" {
  tab = open_store(shops.crossed_lanes())
  expect move_titles(tab) == ["Move Printer 1 to UPS outlet 3", "Move Till 2 to UPS outlet 3"]
  expect move_card(tab, move_titles(tab)[0]) == ["Checkout: 0 min → 50 min", "Restarts Printer 1."]
  expect move_card(tab, move_titles(tab)[1]) == ["Checkout: 0 min → 33 min", "Restarts Till 2."]
}

test "a lane is cut after the services and before the unlisted devices, unless it's needed" {
  tab = open_store(shops.till_on_a_strip(1))
  expect move_titles(tab)[0] == "Move Strip to Wall outlet 2"
  expect move_card(tab, move_titles(tab)[0])[..2]
    == ["Checkout: 15 min → 36 min", "Cuts Returns to 0 min, Lane 2 to 0 min and Lamp to 0 min."]
  tab.click("All stores")
  wait_for_moves(tab)
  expect tab.texts(css("tbody .wraps"))[1]
    == "Move Strip to Wall outlet 2, at a cost to Returns and Lane 2 → 36 min"

  expect move_titles(open_store(shops.till_on_a_strip(2))).is_empty()
}

test "first steps are towards the lanes with the fewest weak devices" {
  held = "A first step. Checkout would still be held back by"
  one = open_store(shops.all_in_the_wall(1))
  expect move_titles(one) == ["Move Till 2 to UPS outlet 1", "Move Printer 2 to UPS outlet 1"]
  expect one.texts(css(".outcome")) == ["{held} Printer 2.", "{held} Till 2."]

  both = open_store(shops.all_in_the_wall(2))
  expect move_titles(both).size == 5
  expect both.texts(css(".outcome")) == [
    "{held} Printer 1, Scanner 1, Till 2 and Printer 2.",
    "{held} Till 1, Scanner 1, Till 2 and Printer 2.",
    "{held} Till 1, Printer 1, Till 2 and Printer 2.",
    "{held} Till 1, Printer 1, Scanner 1 and Printer 2.",
    "{held} Till 1, Printer 1, Scanner 1 and Till 2.",
  ]
}

const services_tab = "/stores/1?section=services"

fn lanes(tab: BrowserTab) -> List<Text> { tab.texts(css(".lanes :is(h2, .lasts)")) }

test "lanes are added, filled, renamed and counted, and last through a reload" {
  var store = shops.three_lanes(1)
  for lane in copy store.lanes { store.remove_lane(lane.name) }
  tab = open_store(store, address: services_tab)
  expect headline(tab) == "Checkout keeps going for 2 h" and not tab.is_visible("Lanes needed")

  for (lane, till) in [("Express", "Till 3"), ("Kiosk", "Till 2")] {
    submit(tab, "New lane", " {lane} ")
    add_need(tab, lane, till)
  }

  expect tab.value("Lanes needed") == "1" and headline(tab) == "Checkout keeps going for 45 min"
  submit(tab, "Lanes needed", "2")
  tab.click("Rename lane Express")
  expect tab.value("Name") == "Express"
  submit(tab, "Name", "EXPRESS")
  tab.reload()
  expect lanes(tab) == ["EXPRESS", "Lasts 6 min", "Kiosk", "Lasts 45 min"]
  expect tab.value("Lanes needed") == "2" and headline(tab) == "Checkout keeps going for 6 min"
}

test "a name that's taken is refused, and so is a number of lanes that's out of range" {
  tab = open_store(shops.three_lanes(2), address: services_tab)
  for (field, name, holder) in [
    ("New lane", "lane 1", "lane"),
    ("New lane", "Checkout", "service"),
    ("New service", "Lane 2", "lane"),
  ] {
    submit(tab, field, name)
    expect tab.is_visible("This store already has a {holder} called {name}.")
  }

  tab.click("Rename lane Lane 1")
  submit(tab, "Name", "lane 3")
  expect tab.is_visible("This store already has a lane called lane 3.")
  tab.click("Cancel")

  for mistake in ["0", "100", "1.5", ""] { submit(tab, "Lanes needed", mistake) }
  expect tab.is_disabled("Undo")
  tab.reload()
  expect tab.value("Lanes needed") == "2"
}

test "without its lanes checkout has just its own list, and Undo brings back the last" {
  tab = open_store(shops.three_lanes(2), address: services_tab)
  for n in [3, 2, 1] { tab.click("Remove lane Lane {n}") }
  expect headline(tab) == "Checkout keeps going for 2 h" and lanes(tab).is_empty()
  expect at_target(tab) == [""]
  tab.back()
  step_by(tab, "Undo")
  expect lanes(tab) == ["Lane 1", "Lasts 1 h"] and tab.value("Lanes needed") == "2"
  expect tab.texts(css(".lanes small")) == ["First to stop: Till 1 and Printer 1"]
}

test "renaming a lane erases nothing that another tab did meanwhile" {
  first = open_store(shops.three_lanes(2), address: services_tab)
  second = open_tab(services_tab)
  first.click("Rename lane Lane 2")
  second.click("Remove lane Lane 1")
  add_need(second, "Lane 2", "Till 3")
  submit(first, "Name", "Kiosk")
  expect lanes(second) == ["Kiosk", "Lasts 6 min", "Lane 3", "Lasts 6 min"]

  first.click("Rename lane Kiosk")
  second.click("Remove lane Kiosk")
  expect first.count(css("dialog")) == 0
}

fn at_target(tab: BrowserTab) -> List<Text> {
  tab.click("All stores")
  tab.texts(css("tbody .lanes"))
}

test "the list counts the lanes whose own devices last to the target" {
  for needed in [1, 2, 3] {
    expect at_target(open_store(shops.three_lanes(needed))) == ["2 of 3"]
  }

  expect at_target(open_store(shops.three_lanes(2, rack: 25))) == ["2 of 3"]
  expect at_target(open_store(shops.crossed_lanes())) == ["0 of 2"]

  tab = open_store(shops.shared_printer())
  expect at_target(tab) == ["2 of 2"] and tab.texts(css("td .badge")) == ["Meets target"]
}

test "a store with too few lanes that have devices isn't assessed, and says why" {
  var store = shops.three_lanes(3)
  for name in ["Till 3", "Printer 3"] { store.remove_item(bench.id_of(store, name)) }
  why = "3 lanes are needed, and 2 have devices"
  tab = open_store(store)
  expect tab.texts(css(".finding :is(.badge, p)"))
    == ["Not assessed", "{why}. Both are set under Services."]
  expect move_titles(tab).is_empty()
    and tab.is_visible("These appear once enough lanes have devices.")
  expect tab.texts(css(".figure"))[0] == "Not assessed" and not tab.is_visible("Checkout down")
  expect at_target(tab) == [""] and tab.texts(css("tbody .wraps")) == ["", why]

  tab.visit(services_tab)
  expect tab.texts(css(".lasts"))
    == ["Not assessed", "Lasts 1 h", "Lasts 45 min", "Needs nothing yet"]
  expect tab.value("Lanes needed") == "3"
  submit(tab, "Lanes needed", "2")
  expect headline(tab) == "Checkout keeps going for 45 min" and at_target(tab) == ["2 of 2"]
}

test "lanes last through a copy, a reload and a backup, and are in the report" {
  tab = open_store(shops.three_lanes(2), address: "/")
  add_store(tab, "Low Street", "A copy of High Street")
  tab.reload()
  tab.click("All stores")
  tab.click("Back up")
  backup = last_download(tab)
  delete_all_stores(tab)

  // Item 2 is UPS 1.
  choose_backup(tab, backup.replace(`"needs":[6,7]`, `"needs":[6,2]`))
  expect tab.has_text(css(".toasts"), "a lane that couldn't have been recorded")
  expect tab.is_visible("No stores yet")

  choose_backup(tab, backup)
  ask_for_report(tab)
  expect report_rows(tab)[0]
    == "High Street,Meets target,30,45,Till 2 and Printer 2,None needed,,2 of 3"
  for id in [1, 2] {
    tab.visit("/stores/{id}?section=services")
    expect lanes(tab) == ["Lane 1", "Lasts 1 h", "Lane 2", "Lasts 45 min", "Lane 3", "Lasts 6 min"]
    expect tab.value("Lanes needed") == "2"
  }
}

test "the timeline has each lane under Checkout, and the log says how many are left" {
  var store = shops.three_lanes(2)
  store.add_lane("Spare")
  store.add_service(Service { name: "Stock", needs: store.checkout().needs })
  tab = open_store(store)
  expect tab.texts(css(".line.service .name"))
    == ["Checkout", "Lane 1", "Lane 2", "Lane 3", "Spare", "Stock"]
  expect tab.texts(css(".line.service .figure"))
    == ["45 min", "1 h", "45 min", "6 min", "No devices", "2 h"]
  expect tab.texts(css(".events b"))[1] == "0:06:00"
  expect tab.texts(css(".events p"))[1..4] == [
    "UPS 3 runs empty. Till 3 and Printer 3 go off. Lane 3 stops, and 2 lanes are left.",
    "UPS 2 runs empty. Till 2 and Printer 2 go off. Lane 2 stops, and 1 lane is left.",
    "UPS 1 runs empty. Till 1 and Printer 1 go off. Lane 1 stops, and no lanes are left.",
  ]
  tab.click("Go to 0:06:00")
  expect tab.texts(css(".down .name")) == ["Lane 3"]

  expect open_store(shops.crossed_lanes()).texts(css(".events p"))[0]
    == "The power fails. Printer 1 and Till 2 go off. Lane 1 and Lane 2 stop, and no lanes are left."
}

test "the board and the equipment list say which lanes a device is in" {
  expect open_store(shops.three_lanes(1)).texts(css(".device[data-verdict=misses] b"))
    == ["Till 3", "Printer 3"]

  tab = open_store(shops.shared_printer())
  expect tab.texts(css(".device small"))
    == ["80 W · Lane 1", "20 W · Lane 1, Lane 2", "80 W · Lane 2"]
  expect tab.attribute("Edit Printer", "data-tip") == "In Lane 1 and Lane 2"

  tab.click("Equipment")
  expect tab.texts(css("tbody tr:nth-child(5) .wraps")).last() == "Lane 1, Lane 2"
  tab.click("Remove Printer")
  expect tab.is_visible("Lane 1 and Lane 2 will be assessed without it.")
  tab.click("Remove")
  expect headline(tab) == "Checkout keeps going for 1 h 15 min"
}

test "a store with lanes fits a phone, and random clicking and typing never breaks it" {
  set_time_limit(120s)
  var store = shops.three_lanes(2)
  store.rename_lane("Lane 1", LaneName("W".repeat(60)))
  tab = open_store(store, address: each("/", "/stores/1", services_tab))
  tab.resize(360, 740)
  expect not tab.overflows_horizontally(css("html"))
  tab.run_random_steps(40)
}
