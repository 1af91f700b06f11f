// Swapping two plugs on the board.
import json
import random
import test_tabs { BrowserTab, css, open_blank_tab }
import ../browsing {
  headline, open_store, register_of, save_register, saved_register, step_by, wait_for_moves,
}
import ../rules/bench { id_of }
import ../rules/checkout { checkout_stop }
import ../rules/equipment { Item, Name, Outlet, Plug }
import ../rules/forecast { forecast }
import ../rules/shops { full_battery }
import ../rules/store { Store }
import ../story
import ../words

with test_tabs

const at_the_printer =
  "Choose an outlet for Switch. Swaps with Label printer. With this one, checkout lasts 40 min."

// This is empty when nothing is in hand.
fn line(tab: BrowserTab) -> Text { tab.texts(css(".board-bar [role=status]")).join("") }

fn places(tab: BrowserTab, plugs: [Str]) -> List<Text> {
  plugs.map(name => tab.attribute("Plug of {name}", "data-tip") else panic("a plug has a tip"))
}

fn is_marked(tab: BrowserTab, outlet: Str, mark: Str) -> Bool {
  tab.count(css(".outlet.{mark}[aria-label='{outlet}']")) == 1
}

fn with_the_switch_saved() -> Store {
  var store = full_battery()
  (switch, printer) =
    (Plug { item: id_of(store, "Switch") }, Plug { item: id_of(store, "Label printer") })
  store.disconnect(printer)
  store.connect(switch, Outlet { item: id_of(store, "UPS"), number: 2 })
  store.connect(printer, Outlet { item: id_of(store, "Wall"), number: 2 })
  store
}

test "the line says what a swap would gain, and making it is one change" {
  tab = open_store(full_battery())
  expect tab.count(css(".swappable")) == 0
  tab.click("Plug of Switch")
  tab.hover("UPS outlet 2")
  expect ["Wall outlet 1", "UPS outlet 1", "UPS outlet 2"].all(
    at => is_marked(tab, at, "swappable")
  )
  expect tab.count(css(".swappable")) == 3 and tab.count(css(".open.taken")) == 0
  expect is_marked(tab, "UPS surge-only outlet 1", "open")
  expect line(tab) == at_the_printer
  expect saved_register(tab).stores[1] == full_battery() and tab.is_disabled("Undo")

  tab.click("UPS outlet 2")
  expect tab.is_visible("Swapped Switch and Label printer.") and line(tab) == ""
  expect saved_register(tab).stores[1] == with_the_switch_saved()
  expect headline(tab) == "Checkout keeps going for 40 min"

  step_by(tab, "Undo")
  expect saved_register(tab).stores[1] == full_battery() and tab.is_disabled("Undo")
  expect headline(tab) == "Checkout stops the moment the power fails"
  step_by(tab, "Redo")
  expect headline(tab) == "Checkout keeps going for 40 min"
  tab.reload()
  expect headline(tab) == "Checkout keeps going for 40 min"
}

fn expect_the_printer_swapped(tab: BrowserTab) {
  expect tab.is_visible("Swapped Label printer and Switch.") and line(tab) == ""
  expect saved_register(tab).stores[1] == with_the_switch_saved()
}

test "two plugs are swapped by dragging" {
  tab = open_store(full_battery())
  tab.drag("Plug of Label printer", "Wall outlet 2")
  expect_the_printer_swapped(tab)
}

test "two plugs are swapped by two taps on a phone" {
  tab = open_blank_tab()
  tab.add_touch_screen()
  tab.resize(360, 740)
  tab.visit("/stores/1")
  save_register(tab, register_of(full_battery()))
  tab.tap("Plug of Label printer")
  tab.tap("Wall outlet 2")
  expect_the_printer_swapped(tab)
}

test "two plugs are swapped by the keyboard, which is told what it would gain" {
  tab = open_store(full_battery())
  tab.press_in("Plug of Label printer", "enter")
  tab.focus("Wall outlet 1")
  tab.press("tab")
  expect line(tab)
    == "Choose an outlet for Label printer. Swaps with Switch. With this one, checkout lasts 40 min."
  tab.press(each("enter", "space"))
  expect_the_printer_swapped(tab)
}

test "the other plug gets the outlet that was left, even if that's surge-only" {
  var store = full_battery()
  surge_only = Outlet { item: id_of(store, "UPS"), number: 1, bank: :surge }
  store.connect(Plug { item: id_of(store, "Switch") }, surge_only)
  tab = open_store(store)
  tab.click("Plug of Switch")
  tab.click("UPS outlet 1")
  expect places(tab, ["Switch", "Server"]) == ["UPS outlet 1", "UPS surge-only outlet 1"]
  expect headline(tab) == "Checkout stops the moment the power fails"
  tab.click("Services")
  expect tab.texts(css("[aria-label=Checkout] small")) == ["First to stop: Server"]
}

test "a strip that's swapped takes its plugs with it" {
  tab = open_store(full_battery(has_strip: true))
  tab.click("Plug of Strip")
  tab.click("UPS outlet 2")
  expect places(tab, ["Strip", "Label printer", "Switch", "Lamp"])
    == ["UPS outlet 2", "Wall outlet 2", "Strip outlet 1", "Strip outlet 2"]
  expect tab.texts(css(".reading")) == ["200 of 600 W"]
  expect headline(tab) == "Checkout keeps going for 30 min"
  expect tab.has_text(css(".finding"), "Meets target")
}

test "a plug that's in no outlet is refused at a taken one, and stays in hand" {
  tab = open_store(full_battery())
  tab.click("Plug of Switch")
  tab.click("Unplug")
  tab.click("Plug of Switch")
  expect tab.count(css(".taken:is(.swappable, .open)")) == 0
  tab.click("UPS outlet 2")
  expect tab.is_visible("That outlet already holds a plug.")
  expect places(tab, ["Switch", "Label printer"]) == ["Not plugged in", "UPS outlet 2"]
  expect line(tab) == "Choose an outlet for Switch."
}

test "choosing a plug's own outlet just puts it down" {
  tab = open_store(full_battery())
  tab.click("Plug of Server")
  tab.click("UPS outlet 1")
  expect line(tab) == ""
    and tab.is_disabled("Undo")
    and saved_register(tab).stores[1] == full_battery()
}

test "the two cords of one device swap, and the odd watt goes with cord A" {
  tab = open_store(shops.server_on_two_batteries())
  expect tab.texts(css(".reading")) == ["51 of 600 W", "50 of 600 W"]
  tab.click("Plug of Server cord A")
  tab.click("UPS 2 outlet 1")
  expect tab.is_visible("Swapped Server cord A and Server cord B.")
  expect tab.texts(css(".reading")) == ["50 of 600 W", "51 of 600 W"]
}

test "a swap can make a lane whole" {
  tab = open_store(shops.crossed_lanes(is_full: true), address: "/")
  expect tab.is_visible("0 of 2")
  tab.click("Bench")
  tab.click("Plug of Printer 1")
  tab.hover("UPS outlet 2")
  expect line(tab)
    == "Choose an outlet for Printer 1. Swaps with Printer 2. With this one, checkout lasts 1 h."
  tab.click("UPS outlet 2")
  expect headline(tab) == "Checkout keeps going for 1 h"
  tab.click("All stores")
  expect tab.is_visible("1 of 2")
}

test "a store that isn't assessed is told only what it swaps with" {
  var store = shops.crossed_lanes(is_full: true)
  store.set_lanes_needed(3)
  tab = open_store(store)
  tab.click("Plug of Printer 1")
  tab.hover("UPS outlet 2")
  expect line(tab) == "Choose an outlet for Printer 1. Swaps with Printer 2."
  tab.click("UPS outlet 2")
  expect places(tab, ["Printer 1", "Printer 2"]) == ["UPS outlet 2", "Wall outlet 2"]
}

test "the hint mentions swapping, but no move or form offers a swap" {
  tab = open_store(full_battery(), address: "/")
  wait_for_moves(tab)
  expect tab.is_visible("No single move helps")
  tab.click("Bench")
  expect tab.has_text(css(".board-bar"), "the two plugs swap") and tab.count(css(".move")) == 0
  tab.click("Edit Switch")
  expect tab.texts(css("option", showing: "UPS")) == ["UPS surge-only outlet 1 (no backup)"]
  expect tab.count(css("option"), showing: "Wall outlet 2") == 1
}

// If the board moved, a click could land on the next outlet, and swap the wrong plug.
test "the board stays still while the line above it grows, and the line stays in sight" {
  set_time_limit(120s)
  var store = full_battery()
  long_name: Name = "Label printer in the cupboard behind the bakery's cold room"
  printer = id_of(store, "Label printer")
  store.put_item(printer, Item { ..store.wiring.items[printer], name: long_name })
  tab = open_store(store)
  tab.resize(each(360, 420, 900, 1280), 1400)
  at_rest = tab.bounding_box(css(".board"))
  tab.click("Plug of Switch")
  expect tab.bounding_box(css(".board")) == at_rest
  tab.hover("UPS outlet 2")
  expect line(tab) == at_the_printer.replace("Label printer", long_name)
  expect tab.bounding_box(css(".board")).y == at_rest.y
  bar = tab.bounding_box(css(".board-bar.active"))
  expect bar.y + bar.height <= at_rest.y

  tab.resize(360, 400)
  tab.scroll_by(css("html"), 0.0, tab.bounding_box(css(".board")).y)
  expect tab.bounding_box(css(".board")).y < 1.0
  expect tab.bounding_box(css(".board-bar.active")).y >= 0.0
}

test "on a random store, a marked outlet swaps as the line said, and no other taken one does" {
  set_time_limit(120s)
  seed = u32(each(0..40))
  var rng = random.new(seed), expected = shops.random_shop(seed)
  store = copy expected
  var plugs = store.wiring.plugs.keys()
  rng.shuffle(edit plugs)
  [one, other, ..] = plugs[..] else return
  (here, there) = (store.wiring.plugs[one], store.wiring.plugs[other])
  outlet = words.outlet(store, there)

  tab = open_store(store)
  tab.press_in("Plug of {words.plug(store, one)}", "enter")
  tab.press_in(outlet, "x")
  (said, was_marked) = (line(tab), is_marked(tab, outlet, "swappable"))
  tab.press("enter")
  var told = "Choose an outlet for {words.plug(store, one)}."
  if was_marked {
    expected.disconnect(other)
    expected.connect(one, there)
    expected.connect(other, here)
    told.add(" Swaps with {words.plug(store, other)}.")
    if checkout_stop(expected, forecast(expected.wiring)) is some(stop) {
      told.add(" With this one, checkout lasts {words.duration(stop)}.")
      expect headline(tab) == story.headline(stop)
    }
  } else {
    expect tab.is_visible("That would loop the power back to where it comes from.")
  }

  expect said == told and saved_register(tab).stores[1] == expected
}
