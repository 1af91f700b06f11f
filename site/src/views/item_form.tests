import test_tabs { css, open_tab, role }
import ../browsing { add_item, headline, saved_text, start_adding }

with test_tabs

test "a new device is plugged in, and drains its battery" {
  tab = open_tab("/stores/6")
  add_item(tab, "Device", [
    ("Name", "Second till"), ("Power in watts", "88"), ("Plugged into", "Till UPS outlet 4"),
  ])

  // 90 Wh for 200 W.
  expect headline(tab) == "Checkout keeps going for 27 min" and tab.count(css("dialog")) == 0
}

test "a battery's form shows what was recorded, and a change of health counts" {
  tab = open_tab("/stores/6")
  tab.click("Edit Till UPS")
  fields = [
    "Usable energy in Wh",
    "Health in %",
    "Rating in watts",
    "Outlets with backup",
    "Surge-only outlets",
  ]
  expect fields.map(label => tab.value(label)) == ["90", "100", "450", "4", "1"]
  tab.click("Save")
  expect tab.is_disabled("Undo")

  tab.click("Edit Till UPS")
  tab.type("Health in %", "50")
  tab.click("Save")
  expect headline(tab) == "Checkout keeps going for 24 min"
}

test "a half-filled form says what's wrong, and Cancel leaves nothing behind" {
  tab = open_tab("/stores/6")
  add_item(tab, "Device", [("Name", " ")])
  expect tab.is_visible("Give it a name.")
  tab.type("Name", "router ")
  tab.click("Save")
  expect tab.is_visible("This store already has something called router.")
  tab.type("Name", "Scale")
  tab.click("Save")
  expect tab.is_visible("Fill in every number.")
  for watts in ["0", "-5", "20001", "many"] {
    tab.type("Power in watts", watts)
    tab.click("Save")
  }

  tab.click("Cancel")
  start_adding(tab, "Device", [("Name", "Scale")])
  expect tab.value("Power in watts") == "" and saved_text(tab) is none
}

test "a complaint goes when any field is changed, and a name stops at 60 characters" {
  tab = open_tab("/stores/6")
  add_item(tab, "Device", [("Name", "Scale")])
  expect tab.is_visible("Fill in every number.") and tab.attribute("Name", "maxlength") == "60"
  tab.type("Power in watts", "14")
  expect not tab.is_visible("Fill in every number.") and tab.value("Name") == "Scale"
}

test "an item can't be renamed to another's name" {
  tab = open_tab("/stores/6")
  tab.click("Edit Router")
  tab.type("Name", "main till")
  tab.click("Save")
  expect tab.is_visible("This store already has something called main till.")
}

test "two cords can't share an outlet, and the refusal leaves them where they were" {
  tab = open_tab("/stores/6")
  tab.click("Edit Store server")
  tab.type("Cord B is in", "Rack UPS A outlet 2")
  tab.click("Save")
  expect tab.is_visible("An outlet holds one plug, so give each cord a free outlet of its own.")
  tab.click("Cancel")
  expect tab.count(css(".plug.loose")) == 0 and tab.is_disabled("Undo")
}

test "a server that loses its second cord frees that outlet" {
  tab = open_tab("/stores/6")
  tab.click("Edit Store server")
  tab.click("It has two cords")
  tab.click("Save")
  expect tab.texts(css(".reading")) == ["300 of 600 W", "71 of 600 W", "112 of 450 W"]
  expect tab.attribute("Rack UPS B outlet 1", "data-tip") == "Free"
}

test "the form offers no outlet that's taken or would loop, and keeps those in use" {
  tab = open_tab("/stores/6")
  tab.click("Edit Rack UPS B")
  expect tab.count(css("option"), showing: "Rack strip") == 0
  expect tab.count(css("option"), showing: "Office wall") == 5
  tab.type("Outlets with backup", "1")
  tab.click("Save")
  expect tab.is_visible("That would take away an outlet that holds a plug. Move the plug first.")
}

test "saving any item's form untouched changes nothing" {
  tab = open_tab("/stores/3")
  for name in ["Office wall", "Rack UPS A", "Rack UPS B", "Rack strip", "Store server", "Router"] {
    tab.click("Edit {name}")
    tab.click("Save")
  }

  expect tab.count(css("dialog")) == 0 and tab.is_disabled("Undo")
}

test "a form that was left open doesn't take back a move that another tab recorded" {
  (first, second) = (open_tab("/stores/1"), open_tab("/stores/1"))
  first.click("Edit Network switch")
  second.click("Record: Move Network switch to Rack UPS B outlet 3")
  first.type("Name", "Core switch")
  first.click("Save")
  expect headline(second) == "Checkout keeps going for 48 min"
  expect first.has_text(role(:alert), "Another tab has changed this since you opened it.")

  first.click("Cancel")
  first.click("Edit Network switch")
  first.type("Name", "Core switch")
  first.click("Save")
  expect second.is_visible("Edit Core switch")
  expect headline(second) == "Checkout keeps going for 48 min"
}
