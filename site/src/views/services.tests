import test_tabs { css, open_tab }
import ../browsing { add_need, headline }

with test_tabs

test "a service lasts as long as the first device that it needs" {
  tab = open_tab("/stores/6?section=services")
  expect tab.texts(css(".lasts"))
    == ["Lasts 48 min", "Lasts 48 min", "Lasts 54 min", "Lasts 40 min"]

  add_need(tab, "Checkout", "Camera recorder")
  expect headline(tab) == "Checkout keeps going for 40 min"
  expect tab.texts(css("[aria-label=Checkout] small")) == ["First to stop: Camera recorder"]

  tab.click(css("[aria-label=Checkout] [aria-label='Remove: Camera recorder']"))
  expect headline(tab) == "Checkout keeps going for 48 min"
}

test "services are added once each, and any but checkout can be removed" {
  tab = open_tab("/stores/6?section=services")
  tab.type("New service", "Labels")
  tab.click("Add service")
  expect tab.texts(css("[aria-label=Labels] .lasts")) == ["Needs nothing yet"]
  tab.click("Add service")
  expect tab.is_visible("Give it a name.")
  tab.type("New service", "checkout")
  tab.click("Add service")
  expect tab.is_visible("This store already has a service called checkout.")

  add_need(tab, "Labels", "Label printer")
  expect tab.texts(css("[aria-label=Labels] .lasts")) == ["Lasts 0 min"]
  tab.click("Remove service Card payments")
  expect tab.texts(css(".service h2"))
    == ["Checkout", "Fridge alarms", "Security cameras", "Labels"]
  expect tab.count(css("[aria-label^='Remove service']")) == 3
}

test "a double click removes one service" {
  tab = open_tab("/stores/6?section=services")
  tab.resize(1440, 900)
  tab.double_click("Remove service Card payments")
  expect tab.count(css(".service")) == 3
}
