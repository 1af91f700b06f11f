import test_tabs { BrowserTab, css, open_blank_tab, open_tab, wait }
import ../browsing {
  advice_for, download_report, headline, move_card, open_store, register_of, save_register,
  saved_register, step_by, wait_for_moves,
}
import ../rules/bench
import ../rules/equipment { OutletCount }
import ../rules/moves { Move, suggest }
import ../rules/register { TargetMinutes }
import ../rules/shops
import ../rules/store { Service, Store }
import ../words

with test_tabs

const save_the_switch = "Move Network switch to Rack UPS B outlet 3"

test "a move says what it gains and costs, and recording it gives just that" {
  tab = open_tab("/stores/1")

  // With the switch, Rack UPS B has 261,600 J left at 40 minutes, for 311 W. The till then goes
  // first.
  expect tab.texts(css(".move h3"))[0] == save_the_switch
  expect tab.texts(css(".outcome"))[0] == "Checkout: 0 min → 48 min"
  expect tab.texts(css(".move:first-child .cautions li"))
    == ["Cuts Fridge alarms to 54 min.", "Restarts Network switch."]

  tab.click("Record: {save_the_switch}")
  tab.reload()
  expect headline(tab) == "Checkout keeps going for 48 min"
  tab.click("All stores")
  expect tab.texts(css("h1")) == ["4 of 7 stores would stop selling in under 30 min"]
}

test "a preview redraws the board and the timeline, and saves nothing" {
  tab = open_tab("/stores/1")
  tab.click("Preview: {save_the_switch}")
  expect tab.texts(css(".figure"))[0] == "48 min"
  expect tab.texts(css(".reading")) == ["180 of 600 W", "191 of 600 W", "112 of 450 W"]
  expect tab.count(css(".wire.marked")) == 1
  expect headline(tab) == "Checkout stops the moment the power fails" and tab.is_disabled("Undo")

  tab.click("End preview")
  expect tab.texts(css(".figure"))[0] == "0 min" and tab.count(css(".wire.marked")) == 0
}

test "a preview doesn't come back when its move is undone" {
  tab = open_tab("/stores/1")
  tab.click("Preview: {save_the_switch}")
  tab.click("Record: {save_the_switch}")
  step_by(tab, "Undo")
  expect tab.texts(css(".figure"))[0] == "0 min" and not tab.is_visible("End preview")
}

test "a store with two faults is mended by a first step, and then a second" {
  tab = open_tab("/stores/4")
  expect tab.texts(css(".outcome"))[0]
    == "A first step. Checkout would still be held back by Receipt printer."
  tab.click("Show all 3 moves")
  expect tab.count(css(".move")) == 3
  tab.click("Record: Move Rack strip to Rack UPS B outlet 2")
  tab.click("Record: Move Receipt printer to Till UPS outlet 2")
  expect headline(tab) == "Checkout keeps going for 48 min"
}

test "a move that falls short says so" {
  tab = open_tab("/stores/5")
  expect tab.texts(css(".outcome"))[0] == "Checkout: 19 min → 21 min, still short of the target"
}

test "a double click records one move, and not the next that takes its place" {
  tab = open_tab("/stores/4")
  tab.resize(1440, 900)
  tab.double_click("Record: Move Rack strip to Rack UPS B outlet 2")
  step_by(tab, "Undo")
  expect tab.is_disabled("Undo")
}

// The till is in one wall, and the battery in another. It has 100 Wh for 100 W, so with the till's
// 100 W all three services would last for 30 minutes.
fn open_shop(target_minutes: TargetMinutes) -> BrowserTab {
  var wiring = bench.new()
  battery = bench.battery(edit wiring, 100, feed: bench.add(edit wiring, :wall(1)))
  till = bench.device(edit wiring, 100, bench.wall)
  cameras = bench.device(edit wiring, 60, battery)
  phones = bench.device(edit wiring, 40, battery)
  var store = bench.store_of(wiring, [till])
  store.add_service(Service { name: "Security", needs: [cameras] })
  store.add_service(Service { name: "Phones", needs: [phones] })

  open_store(store, address: "/", target_minutes: target_minutes)
}

const move_the_till = "Move Item 3 to Item 2 outlet 3"

test "a move that just meets the target lists every caution, and raises no alarm" {
  tab = open_shop(30)
  wait_for_moves(tab)
  expect tab.has_text(css("tbody"), "{move_the_till} → 30 min")
  tab.click("Bench")
  expect tab.texts(css(".outcome")) == ["Checkout: 0 min → 30 min"]
  expect tab.texts(css(".cautions li")) == [
    "Cuts Security to 30 min and Phones to 30 min.",
    "Restarts Item 3.",
    "It's on another wall socket, so check that the cord reaches.",
  ]
  expect tab.count(css(".outcome .success")) == 1 and tab.count(css(".cautions .warning")) == 0
}

test "a move that leaves other services short of the target warns of that" {
  tab = open_shop(31)
  wait_for_moves(tab)
  expect tab.has_text(css("tbody"), "{move_the_till}, at a cost to Security and Phones → 30 min")
  tab.click("Bench")
  expect tab.texts(css(".outcome")) == ["Checkout: 0 min → 30 min, still short of the target"]
  expect tab.texts(css(".cautions .warning")) == ["Cuts Security to 30 min and Phones to 30 min."]
  expect tab.count(css(".outcome .success")) == 0
}

test "a device that no service lists is cut by name, after the services" {
  var wiring = bench.new(outlets: 4)
  battery = bench.battery(edit wiring, 60, name: "UPS", model: :plain)
  till = bench.device(edit wiring, 100, battery, name: "Till")
  strip = bench.strip(edit wiring, battery, name: "Strip")
  recorder = bench.device(edit wiring, 80, strip, name: "Recorder")
  bench.device(edit wiring, 20, strip, name: "Alarm panel")
  var store = bench.store_of(wiring, [till])

  tab = open_store(store)
  expect move_card(tab, "Move Strip to Wall outlet 2") == [
    "Checkout: 18 min → 36 min",
    "Cuts Recorder to 0 min and Alarm panel to 0 min.",
    "Restarts Recorder and Alarm panel.",
  ]
  expect move_card(tab, "Move Recorder to Wall outlet 2")
    == ["Checkout: 18 min → 30 min", "Cuts Recorder to 0 min.", "Restarts Recorder."]

  // The list of stores still only weighs the services.
  tab.click("All stores")
  wait_for_moves(tab)
  expect tab.texts(css("tbody .wraps")) == ["Till", "Move Strip to Wall outlet 2 → 36 min"]

  store.add_service(Service { name: "Cameras", needs: [recorder] })
  expect move_card(open_store(store), "Move Strip to Wall outlet 2")[1]
    == "Cuts Cameras to 0 min and Alarm panel to 0 min."
}

test "a device's cut is coloured if it misses the target, and one with nothing to lose has none" {
  (target_minutes, warnings) = each((30, 0), (50, 0), (51, 1))
  var wiring = bench.new(outlets: 4)
  battery = bench.battery(edit wiring, 100, name: "UPS", model: :plain)
  bench.device(edit wiring, 20, battery, name: "Alarm panel")
  till = bench.device(edit wiring, 100, bench.wall, name: "Till")
  bench.device(edit wiring, 10, bench.wall, name: "Lamp")

  tab = open_store(bench.store_of(wiring, [till]), target_minutes: target_minutes)
  [outcome, cuts, _] =
    move_card(tab, "Move Till to UPS outlet 2") else panic("the card has three lines")
  expect outcome.starts_with("Checkout: 0 min → 50 min") and cuts == "Cuts Alarm panel to 50 min."
  expect tab.count(css(".cautions .warning")) == warnings
}

test "Mill Lane's best move says that it takes the label printer's backup" {
  expect move_card(open_tab("/stores/2"), "Move Label printer to Checkout wall outlet 2")
    == ["Checkout: 13 min → 48 min", "Cuts Label printer to 0 min.", "Restarts Label printer."]
}

test "a move says when it takes a server from two batteries to one" {
  (wall_outlets, second_move) =
    each((4, "Move Server cord A to Wall outlet 3"), (2, "Move Server cord A to UPS B outlet 2"))
  var wiring = bench.new(outlets: OutletCount(wall_outlets))
  ups_a = bench.battery(edit wiring, 60, name: "UPS A", model: :plain)
  ups_b = bench.battery(edit wiring, 300, name: "UPS B", model: :plain)
  server = bench.device(edit wiring, 200, ups_a, name: "Server", second_feed: ups_b)
  switch = bench.device(edit wiring, 60, ups_a, name: "Switch")

  tab = open_store(bench.store_of(wiring, [server, switch]))
  expect tab.texts(css(".move h3")) == ["Move Switch to UPS B outlet 2", second_move]
  expect move_card(tab, "Move Switch to UPS B outlet 2")
    == ["Checkout: 22 min → 1 h 23 min", "Restarts Switch."]
  expect move_card(tab, second_move) == ["Checkout: 22 min → 1 h", "Leaves Server on one battery."]
}

test "a strip's move names every server that it leaves on one battery" {
  var wiring = bench.new(outlets: 4)
  ups_a = bench.battery(edit wiring, 100, name: "UPS A", model: :plain)
  ups_b = bench.battery(edit wiring, 400, name: "UPS B", model: :plain)
  till = bench.device(edit wiring, 100, ups_a, name: "Till")
  strip = bench.strip(edit wiring, ups_a, name: "Strip")
  for name in ["Server", "Spare"] {
    bench.device(edit wiring, 200, strip, name: name, second_feed: ups_b)
  }

  // As things are, UPS B gives 200 W for 20 minutes, and then 400 W for another 50.
  tab = open_store(bench.store_of(wiring, [till]))
  expect move_card(tab, "Move Strip to Wall outlet 3") == [
    "Checkout: 20 min → 1 h",
    "Cuts Server to 1 h and Spare to 1 h.",
    "Leaves Server and Spare on one battery.",
  ]
}

test "a server's cord that goes to a third battery leaves it on two" {
  lines = move_card(open_tab("/stores/3"), "Move Store server cord A to Till UPS outlet 4")
  expect lines[0].starts_with("Checkout: 18 min → ")
  expect not lines.any(line => line.contains("on one battery"))
}

test "a move's card has every kind of line in order, and its row has the costs that count" {
  var wiring = bench.new(outlets: 2)
  ups_a = bench.battery(edit wiring, 60, name: "UPS A", model: :plain, outlets: 2)
  ups_b = bench.battery(edit wiring, 300, name: "UPS B", model: :plain, outlets: 1)
  bench.add(edit wiring, :wall(1), name: "Office wall")
  till_1 = bench.device(edit wiring, 100, ups_a, name: "Till 1")
  strip = bench.strip(edit wiring, ups_a, name: "Strip")
  bench.device(edit wiring, 10, strip, name: "Lamp")
  till_2 = bench.device(edit wiring, 60, strip, name: "Till 2")
  handset = bench.device(edit wiring, 20, strip, name: "Handset")
  bench.device(edit wiring, 100, strip, name: "Server", second_feed: ups_b)
  var store = bench.store_of(wiring, [])
  for till in [till_1, till_2] { bench.add_lane(edit store, [till]) }
  store.add_service(Service { name: "Phones", needs: [handset] })

  title = "Move Strip to Office wall outlet 1"
  tab = open_store(store, address: "/")
  wait_for_moves(tab)
  expect advice_for(tab, "Bench") == "{title}, at a cost to Phones and Lane 2 → 36 min"
  tab.click("Bench")
  expect move_card(tab, title) == [
    "Checkout: 15 min → 36 min",
    "Cuts Phones to 0 min, Lane 2 to 0 min, Lamp to 0 min and Server to 3 h.",
    "Leaves Server on one battery.",
    "Restarts Lamp, Till 2 and Handset.",
    "It's on another wall socket, so check that the cord reaches.",
  ]
}

const till_to_small = "Move Till to Small outlet 2"
const cord_a_to_small = "Move Server cord A to Small outlet 2"
const cord_b_to_small = "Move Server cord B to Small outlet 2"

// Old is dead or overloaded, so with cord B, Small would have all of the server and the monitor.
test "no move trips a battery with the load that it takes over as the power fails" {
  (health, rating, small_rating) = each((0, 600, 200), (100, 100, 200), (0, 600, 247))
  tab = open_store(shops.server_on_an_old_battery(health, rating, small_rating))
  expect tab.texts(css(".move h3")) == [till_to_small, cord_a_to_small]
    and tab.count(css(".more")) == 0
  expect tab.texts(css(".outcome"))
    == ["Checkout: 17 min → 55 min", "Checkout: 17 min → 27 min, still short of the target"]

  tab.click("All stores")
  wait_for_moves(tab)
  expect tab.texts(css("tbody .wraps")) == ["Till", "{till_to_small} → 55 min"]
  expect download_report(tab) == ["Bench,Misses target,30,17,Till,{till_to_small},55,"]
}

test "a move may take a battery up to its rating" {
  tab = open_store(shops.server_on_an_old_battery(0, 600, 248))
  expect move_card(tab, cord_b_to_small)[0] == "Checkout: 17 min → 1 h"
  expect tab.texts(css(".move h3")) == [cord_b_to_small, till_to_small, cord_a_to_small]
}

test "a move may overload a battery later in the cut, and says what that costs" {
  tab = open_store(shops.server_on_an_old_battery(1, 600, 200))
  expect tab.texts(css(".move h3"))[0] == cord_b_to_small
  expect move_card(tab, cord_b_to_small)[1] == "Cuts Fridge monitor to 30 s and Server to 30 s."
}

// The till's best move is to UPS, and from there its best is to Rack UPS.
fn till_with_two_batteries_to_go_to() -> Store {
  var wiring = bench.new(outlets: 2)
  battery = bench.battery(edit wiring, 100, name: "UPS", model: :plain)
  till = bench.device(edit wiring, 100, bench.wall, name: "Till")
  monitor = bench.device(edit wiring, 10, battery, name: "Monitor")
  recorder = bench.device(edit wiring, 20, battery, name: "Recorder")
  office_wall = bench.add(edit wiring, :wall(2), name: "Office wall")
  bench.battery(edit wiring, 300, feed: office_wall, name: "Rack UPS", model: :plain)
  var store = bench.store_of(wiring, [till])
  store.add_service(Service { name: "Fridge alarms", needs: [monitor] })
  store.add_service(Service { name: "Security cameras", needs: [recorder] })
  store
}

const record_first_move = "Record: Move Till to UPS outlet 3"

test "a double click or tap records one move, though the same plug has another" {
  (is_phone, gap) = (each(false, true), each(80ms, 300ms))
  tab = open_blank_tab()
  if is_phone { tab.add_touch_screen() }
  tab.resize(if is_phone { 390 } else { 1400 }, 900)
  save_register(tab, register_of(till_with_two_batteries_to_go_to()))
  tab.visit("/stores/1")
  expect tab.texts(css(".move h3")) == ["Move Till to UPS outlet 3"]

  // The second press is on the same spot of the screen, whatever has come there.
  tab.hover(record_first_move)
  button = tab.bounding_box(record_first_move)
  (x, y) = (button.x + button.width / 2.0, button.y + button.height / 2.0)
  for _ in 0..2 {
    now = tab.bounding_box(css("body"))
    if is_phone {
      tab.finger_down(css("body"), x - now.x, y - now.y)
      tab.finger_up()
    } else {
      tab.pointer_down()
      tab.pointer_up()
    }

    wait(gap)
  }

  expect tab.texts(css(".toast")) == ["Plugged Till into UPS outlet 3. ×"]
  expect headline(tab) == "Checkout keeps going for 46 min"
  step_by(tab, "Undo")
  expect headline(tab) == "Checkout stops the moment the power fails" and tab.is_disabled("Undo")
}

test "a separate click records the next move" {
  tab = open_store(till_with_two_batteries_to_go_to())
  tab.click(record_first_move)
  wait(2s)
  tab.click("Record: Move Till to Rack UPS outlet 1")
  expect headline(tab) == "Checkout keeps going for 3 h"
}

// A random store and a target, with a move on show that leaves another in the same place in the
// list. That's of the same plug, or else of another one.
fn move_with_a_sequel(first_seed: Int, is_same_plug: Bool) -> (Store, TargetMinutes, Move) {
  for seed in first_seed..first_seed + 1000 {
    (store, minutes) = (shops.random_shop(u32(seed)), TargetMinutes(1 + seed % 3))
    for at, move in suggest(store, minutes * 60).first_items(2) {
      var after = copy store
      after.connect(move.plug, move.to)
      if suggest(after, minutes * 60).get(at) is some(next)
          and (next.plug == move.plug) == is_same_plug {
        return (store, minutes, move)
      }
    }
  }

  panic("no store has such a move")
}

test "a double click changes the register by just its own move, whatever comes next" {
  set_time_limit(120s)
  (store, minutes, move) = move_with_a_sequel(1000 * each(0..8), each(true, false))
  tab = open_store(store, target_minutes: minutes)
  tab.double_click("Record: {words.move(store, move)}")
  var after = copy store
  after.connect(move.plug, move.to)
  expect saved_register(tab).stores[1] == after
}
