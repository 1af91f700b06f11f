import test_tabs { BrowserTab, css, open_tab }
import ../browsing { headline, step_by }

with test_tabs

fn row(tab: BrowserTab, number: Int) -> List<Text> {
  tab.texts(css("tbody tr:nth-child({number}) :is(.name, .wraps, .lasts)"))
}

test "the list has each item's details, outlets, services and time" {
  tab = open_tab("/stores/3")
  tab.click("Equipment")
  expect tab.count(css("tbody .name")) == 15
  expect row(tab, 3)
    == ["Rack UPS A", "Battery", "120 Wh at 45% health, up to 600 W", "Office wall outlet 1", ""]
  expect row(tab, 7) == [
    "Store server",
    "Device",
    "240 W, two cords",
    "Rack UPS A outlet 2, Rack UPS B outlet 1",
    "Checkout",
    "18 min",
  ]
}

test "removing a strip warns of what it holds, and Undo plugs all that back in" {
  tab = open_tab("/stores/6?section=equipment")
  tab.click("Remove Rack strip")
  expect tab.is_visible("Network switch, Router and Fridge monitor will be left unplugged.")
  tab.click("Cancel")
  expect tab.is_disabled("Undo")

  tab.click("Remove Rack strip")
  tab.click("Remove")
  expect tab.has_text(css(".finding"), "Network switch isn't connected to a wall socket.")
  step_by(tab, "Undo")
  expect headline(tab) == "Checkout keeps going for 48 min"
}

test "removing a needed device warns which services it leaves" {
  tab = open_tab("/stores/1?section=equipment")
  tab.click("Remove Network switch")
  expect tab.is_visible("Checkout and Card payments will be assessed without it.")
  tab.click("Remove")
  expect headline(tab) == "Checkout keeps going for 48 min"
}

test "a form and a held plug go when another tab removes their device" {
  (first, second, third) =
    (open_tab("/stores/1"), open_tab("/stores/1"), open_tab("/stores/1?section=equipment"))
  first.click("Edit Label printer")
  second.click("Plug of Label printer")
  third.click("Remove Label printer")
  expect first.count(css("dialog")) == 0 and second.count(css(".board-bar.active")) == 0
}
