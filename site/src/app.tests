import json
import test_tabs { css, open_tab, wait }
import ./browsing { headline, move_card, move_titles, open_register, save_text }
import ./rules/bench
import ./rules/equipment { Id }
import ./rules/samples
import ./rules/store { Store }

with test_tabs

test "the example in README.md runs as it's shown" {
  tab = open_tab("/")
  expect tab.texts(css("h1")) == ["5 of 7 stores would stop selling in under 30 min"]
  expect tab.texts(css("a.row-link"))[0] == "Harbour Road"
  tab.click("Harbour Road")
  expect headline(tab) == "Checkout stops the moment the power fails"
  expect tab.is_visible("Network switch has no battery. The target is 30 min.")

  tab.set_frame_rate(4)
  tab.click("Cut the power")
  wait(1s)
  expect tab.texts(css("[aria-label='Store server'] .lasts")) == ["1 h 3 min"]
  expect tab.texts(css(".line.service :is(.name, .figure)"))[..2] == ["Checkout", "Down at 0 min"]

  title = "Move Network switch to Rack UPS B outlet 3"
  expect tab.is_visible("Plug moves that would help") and move_titles(tab)[0] == title
  expect move_card(tab, title)
    == ["Checkout: 0 min → 48 min", "Cuts Fridge alarms to 54 min.", "Restarts Network switch."]
  tab.click("Preview: {title}")
  expect tab.is_visible("End preview") and tab.is_disabled("Undo")

  tab.click("Record: {title}")
  expect tab.is_visible("Plugged Network switch into Rack UPS B outlet 3.")
  expect headline(tab) == "Checkout keeps going for 48 min"
  tab.click("All stores")
  expect tab.texts(css("h1")) == ["4 of 7 stores would stop selling in under 30 min"]
}

test "no screen spills out of a phone, and a typical board fits a small laptop" {
  tab = open_tab("/")
  tab.resize(360, 740)
  for address in ["/", "/stores/3", "/stores/3?section=equipment", "/stores/3?section=services"] {
    tab.visit(address)
    expect not tab.overflows_horizontally(css("html"))
  }

  tab.resize(1280, 800)
  tab.visit("/stores/3")
  expect not tab.overflows_horizontally(css(".scroller"))
}

test "an unknown address leads back to the stores" {
  tab = open_tab("/nowhere")
  tab.click("See all stores")
  expect tab.count(css("a.row-link")) == 7
}

test "random clicking and typing never breaks a screen" {
  set_time_limit(120s)
  address = each("/", "/stores/3", "/stores/4?section=equipment", "/stores/1?section=services")
  open_tab(address).run_random_steps(40)
}

// Sixteen tills, each on a strip with four more devices, on eight batteries. Two servers are on
// those too, and checkout needs them and all of the first strip. No lanes are recorded.
fn tills_that_share_batteries() -> Store {
  var wiring = bench.new(), needs = List<Id>()
  batteries = List.filled_by(8, index => bench.battery(edit wiring, 100 + index * 10))
  for till in 0..16 {
    strip = bench.strip(edit wiring, batteries[till / 2], outlets: 6)
    for watts in [80, 15, 12, 20, 9] {
      device = bench.device(edit wiring, watts, strip)
      if till == 0 { needs.push(device) }
    }
  }

  for pair in 0..2 {
    needs.push(
      bench.device(edit wiring, 300, batteries[pair * 2], second_feed: batteries[pair * 2 + 1])
    )
  }

  bench.store_of(wiring, needs)
}

test "a chain of 210 stores and a hypermarket can be worked on" {
  set_time_limit(120s)
  var chain = samples.sample_register()
  models = chain.stores.values()
  chain.stores.clear()
  for _ in 0..30 {
    for model in models { chain.add(model.copy_named(model.name)) }
  }

  largest = chain.add(tills_that_share_batteries())
  tab = open_register(chain)
  expect tab.texts(css("h1")) == ["151 of 211 stores would stop selling in under 30 min"]

  // The first battery has 100 Wh for two strips of 136 W and half of a server.
  tab.visit("/stores/{largest}")
  expect headline(tab) == "Checkout keeps going for 14 min"
  tab.click(css(".move:first-child button:first-child"))
  expect tab.is_enabled("Undo")
  tab.click("Cut the power")
  wait(1s)
  expect tab.is_visible("Pause")
}

test "every screen warns of a register that can't be read, and hands over what was saved" {
  address = each(
    "/",
    "/stores/1",
    "/stores/1?section=equipment",
    "/stores/1?section=services",
    "/stores/99",
    "/nowhere",
  )

  // One figure of one store is out of range, and all the rest could be rescued.
  damaged = json.encode(samples.sample_register()).replace(`"health":35`, `"health":135`)
  tab = open_tab(address)
  save_text(tab, damaged)
  tab.reload()
  expect tab.has_text(css("main"), "can't be read")
  expect tab.count(css(".alert")) == 1
  tab.click("Download what was saved")
  expect tab.downloads().map(file => file.text()) == [damaged]
}
