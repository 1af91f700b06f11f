import test_tabs { css, open_tab }
import ../browsing { add_item, add_need, add_store, headline, rename_store, step_by }

with test_tabs

test "a store is recorded from nothing, and isn't assessed until checkout has a device" {
  tab = open_tab("/")
  add_store(tab, "Corner Shop", "No equipment")
  expect headline(tab) == "Checkout can't be assessed yet"
  expect tab.is_visible("Nothing has been recorded here yet")

  add_item(tab, "Wall socket", [("Name", "Wall")])
  add_item(tab, "Battery", [
    ("Name", "UPS"),
    ("Usable energy in Wh", "100"),
    ("Rating in watts", "300"),
    ("Plugged into", "Wall outlet 1"),
  ])
  add_item(tab, "Power strip", [("Name", "Strip"), ("Plugged into", "UPS outlet 1")])
  add_item(tab, "Device", [
    ("Name", "Till"), ("Power in watts", "150"), ("Plugged into", "Strip outlet 3"),
  ])
  expect tab.is_visible("Not assessed")

  tab.click("Services")
  add_need(tab, "Checkout", "Till")
  tab.reload()
  expect headline(tab) == "Checkout keeps going for 40 min" and tab.is_visible("Meets target")
}

test "a copy is a store of its own, and needs a name of its own" {
  tab = open_tab("/")
  add_store(tab, "harbour road", "A copy of Harbour Road")
  expect tab.is_visible("There's already a store called harbour road.")
  tab.type("Name", "Quayside")
  tab.click("Save")
  tab.click("Record: Move Network switch to Rack UPS B outlet 3")
  tab.click("All stores")
  expect tab.texts(css("h1")) == ["Every store can keep selling for 30 min"]
  expect tab.count(css("a.row-link")) == 8 and tab.count(css("td .badge.danger")) == 5
}

test "a store is renamed, deleted, and brought back by Undo" {
  tab = open_tab("/stores/2")
  tab.click("Store options")
  tab.click("Rename store")
  expect tab.value("Name") == "Mill Lane"
  tab.type("Name", "Mill Street")
  tab.click("Save")

  tab.click("Store options")
  tab.click("Delete store")
  tab.click("Delete")
  expect tab.texts(css("h1")) == ["4 of 6 stores would stop selling in under 30 min"]
  step_by(tab, "Undo")
  expect tab.is_visible("Mill Street")
}

test "a store can't be renamed to another's name, but can respell its own" {
  tab = open_tab("/stores/2")
  rename_store(tab, "riverside")
  expect tab.is_visible("There's already a store called riverside.")
  tab.type("Name", "MILL LANE")
  tab.click("Save")
  expect tab.texts(css("h1")) == ["MILL LANE"]
}

test "a store that isn't assessed never counts as meeting the target" {
  tab = open_tab("/")
  tab.click("clear them and record your own")
  add_store(tab, "Typical", "A typical store's equipment")
  tab.click("All stores")
  expect tab.texts(css("h1")) == ["Every store can keep selling for 30 min"]

  add_store(tab, "Blank", "No equipment")
  tab.click("All stores")
  expect tab.texts(css("h1")) == ["1 store is still to be assessed"]
  expect tab.texts(css("td .badge")) == ["Meets target", "Not assessed"]
}
