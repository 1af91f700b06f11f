import test_tabs { BrowserTab, css, open_tab }

with test_tabs

const save_the_switch = "Move Network switch to Rack UPS B outlet 3"

fn headline(tab: BrowserTab) -> Text { tab.texts(css(".finding h2")).join("") }

test "a move says what it gains and costs, and recording it gives just that" {
  tab = open_tab("/stores/1")

  // With the switch, Rack UPS B has 261,600 J left at 40 minutes, for 311 W. The till then goes
  // first.
  expect tab.texts(css(".move h3"))[0] == save_the_switch
  expect tab.texts(css(".outcome"))[0] == "Checkout: 0 min → 48 min"
  expect tab.texts(css(".move:first-child .cautions li"))
    == ["Cuts Fridge alarms to 54 min.", "Restarts Network switch."]

  tab.click("Record: {save_the_switch}")
  tab.reload()
  expect headline(tab) == "Checkout keeps going for 48 min"
  tab.click("All stores")
  expect tab.texts(css("h1")) == ["4 of 7 stores would stop selling in under 30 min"]
}

test "a preview redraws the board and the timeline, and saves nothing" {
  tab = open_tab("/stores/1")
  tab.click("Preview: {save_the_switch}")
  expect tab.texts(css(".figure"))[0] == "48 min"
  expect tab.texts(css(".reading")) == ["180 of 600 W", "191 of 600 W", "112 of 450 W"]
  expect tab.count(css(".wire.marked")) == 1
  expect headline(tab) == "Checkout stops the moment the power fails" and tab.is_disabled("Undo")

  tab.click("End preview")
  expect tab.texts(css(".figure"))[0] == "0 min" and tab.count(css(".wire.marked")) == 0
}

test "a preview doesn't come back when its move is undone" {
  tab = open_tab("/stores/1")
  tab.click("Preview: {save_the_switch}")
  tab.click("Record: {save_the_switch}")
  tab.click("Undo")
  expect tab.texts(css(".figure"))[0] == "0 min" and not tab.is_visible("End preview")
}

test "a store with two faults is mended by a first step, and then a second" {
  tab = open_tab("/stores/4")
  expect tab.texts(css(".outcome"))[0]
    == "A first step. Checkout would still be held back by Receipt printer."
  tab.click("Show all 3 moves")
  expect tab.count(css(".move")) == 3
  tab.click("Record: Move Rack strip to Rack UPS B outlet 2")
  tab.click("Record: Move Receipt printer to Till UPS outlet 2")
  expect headline(tab) == "Checkout keeps going for 48 min"
}

test "a move that falls short says so" {
  tab = open_tab("/stores/5")
  expect tab.texts(css(".outcome"))[0] == "Checkout: 19 min → 21 min, still short of the target"
}

test "a double click records one move, and not the next that takes its place" {
  tab = open_tab("/stores/4")
  tab.resize(1440, 900)
  tab.double_click("Record: Move Rack strip to Rack UPS B outlet 2")
  tab.click("Undo")
  expect tab.is_disabled("Undo")
}
