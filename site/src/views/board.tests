import json
import test_tabs { BrowserTab, css, open_blank_tab, open_tab, role, wait }
import ../browsing { headline, open_store, save_text, saved_text }
import ../rules/samples
import ../rules/shops
import ../words

with test_tabs

// What one part of an item's card on the board says.
fn item_card(tab: BrowserTab, name: Str, part: Str) -> List<Text> {
  tab.texts(css(".item[aria-label='{name}'] {part}"))
}

test "the board shows each device's time, each battery's load, and which cords have backup" {
  tab = open_tab("/stores/1")

  // Rack UPS A has 120 Wh for 180 W. By then B has 369,600 J left, for 266 W.
  expect item_card(tab, "Camera recorder", ".lasts") == ["40 min"]
  expect item_card(tab, "Store server", ".lasts") == ["1 h 3 min"]
  expect item_card(tab, "Network switch", ".lasts") == ["0 min"]
  expect tab.texts(css(".reading")) == ["180 of 600 W", "146 of 600 W", "112 of 450 W"]

  // The three batteries, the switch and the label printer are straight in the wall.
  expect tab.count(css(".wire[data-feed=mains]")) == 5
  expect [0, 1, 2].map(hue => tab.count(css(".wire[data-hue='{hue}']"))) == [2, 4, 3]
  expect tab.count(css(".outlet.taken")) == 14 and tab.count(css(".item.off")) == 0
}

test "a plug is moved by two clicks, or by dragging" {
  tab = open_tab("/stores/1")
  tab.click("Plug of Network switch")
  tab.hover("Till UPS outlet 4")

  // The Till UPS has 90 Wh, and would have 157 W on it.
  expect tab.has_text(css(".board-bar"), "With this one, checkout lasts 34 min.")
  tab.click("Rack strip outlet 1")
  expect headline(tab) == "Checkout keeps going for 48 min"

  tab.drag("Plug of Label printer", "Till UPS outlet 4")
  expect headline(tab) == "Checkout keeps going for 13 min"
  expect tab.count(css(".plug[aria-pressed=true]")) == 0
}

test "a loop is refused, at a free outlet or a taken one, and the plug stays in hand" {
  outlet = each("Rack strip outlet 4", "Rack strip outlet 2")
  tab = open_tab("/stores/1")
  tab.click("Plug of Rack UPS B")
  expect tab.count(css(".item[aria-label='Rack strip'] :is(.open, .swappable)")) == 0
  expect tab.count(css(".item[aria-label='Office wall'] .open")) == 3
  expect tab.count(css(".item[aria-label='Office wall'] .swappable")) == 2
  tab.hover(outlet)
  expect tab.texts(css(".board-bar [role=status]")) == ["Choose an outlet for Rack UPS B."]
  tab.click(outlet)
  expect tab.is_visible("That would loop the power back to where it comes from.")
  expect tab.is_disabled("Undo") and tab.is_visible("Choose an outlet for Rack UPS B.")
}

test "a move that's given up changes nothing" {
  tab = open_tab("/stores/1")
  tab.click("Plug of Router")
  tab.press("escape")
  tab.click("Till UPS outlet 4")
  tab.drag("Plug of Router", css("h1"))
  tab.click("Till UPS outlet 4")
  tab.click("Plug of Router")
  tab.click("Rack strip outlet 2")
  expect tab.is_disabled("Undo") and tab.count(css(".plug[aria-pressed=true]")) == 0
}

fn point_at_middle(tab: BrowserTab, target: Str) {
  box = tab.bounding_box(target)
  tab.point_at(target, box.width / 2.0, box.height / 2.0)
}

fn start_dragging_the_switch() -> BrowserTab {
  tab = open_tab("/stores/1")
  tab.resize(1400, 1100)
  point_at_middle(tab, "Plug of Network switch")
  tab.pointer_down()
  tab
}

fn go_to_tooltip_of(tab: BrowserTab, outlet: Str) {
  point_at_middle(tab, outlet)
  wait(500ms)
  point_at_middle(tab, role(:tooltip))
}

test "a drag carries on across a tooltip, to a taken outlet or a free one" {
  (first, last, line, outcome) = each(
    (
      "Rack UPS B outlet 3",
      "Rack strip outlet 2",
      "Swaps with Router. With this one, checkout lasts 48 min.",
      "Swapped Network switch and Router.",
    ),
    (
      "Office wall outlet 4",
      "Rack UPS B outlet 3",
      "With this one, checkout lasts 48 min.",
      "Plugged Network switch into Rack UPS B outlet 3.",
    ),
  )
  tab = start_dragging_the_switch()
  go_to_tooltip_of(tab, first)
  expect tab.texts(role(:tooltip)) == ["Free"]
  point_at_middle(tab, last)
  expect tab.texts(css(".board-bar [role=status]"))
    == ["Choose an outlet for Network switch. {line}"]
  tab.pointer_up()
  expect tab.is_visible(outcome) and headline(tab) == "Checkout keeps going for 48 min"
}

fn is_in_hand(tab: BrowserTab) -> Bool { tab.count(css(".plug[aria-pressed=true]")) == 1 }

test "a dragged plug stays in hand over everything, rests and tooltips included" {
  set_time_limit(120s)
  tab = start_dragging_the_switch()
  store = copy samples.sample_register().stores[1]
  for outlet in store.wiring.all_outlets() {
    go_to_tooltip_of(tab, words.outlet(store, outlet))
    expect is_in_hand(tab)
  }

  cards = store.wiring.items.values().map(item => role(:group, item.name))
  for target in cards + [css(".board-bar.active"), css("h1")] {
    point_at_middle(tab, target)
    expect is_in_hand(tab)
  }

  point_at_middle(tab, "Rack UPS B outlet 3")
  tab.pointer_up()
  expect not is_in_hand(tab) and headline(tab) == "Checkout keeps going for 48 min"
}

test "letting go anywhere but on an outlet empties the hand, and changes nothing" {
  place = each(role(:tooltip), role(:group, "Till UPS"), css(".board-bar.active"), css("h1"))
  tab = start_dragging_the_switch()
  go_to_tooltip_of(tab, "Office wall outlet 4")
  point_at_middle(tab, place)
  expect is_in_hand(tab)
  tab.pointer_up()
  expect not is_in_hand(tab)
  tab.click("Rack UPS B outlet 3")
  expect saved_text(tab) is none and tab.is_disabled("Undo")
}

test "a server runs on one cord, and stops without both" {
  tab = open_tab("/stores/6")
  tab.click("Rack UPS A outlet 2")
  tab.click("Unplug")

  // Rack UPS B has 200 Wh for 311 W.
  expect headline(tab) == "Checkout keeps going for 38 min"
  tab.click("Plug of Store server cord B")
  tab.click("Unplug")
  expect tab.has_text(css(".finding"), "Store server isn't connected to a wall socket.")
  expect tab.count(css(".plug.loose")) == 2
}

test "a battery that's unplugged counts as flat" {
  tab = open_tab("/stores/6")
  tab.click("Plug of Till UPS")
  tab.click("Unplug")
  expect item_card(tab, "Till UPS", ".reading") == ["Not charging"]
  expect headline(tab) == "Checkout stops the moment the power fails"
}

test "just the devices and services that fall short are marked" {
  tab = open_tab("/stores/1")
  expect tab.texts(css(".device[data-verdict=misses] b")) == ["Network switch"]
  expect tab.texts(css(".device[data-verdict=meets] b"))
    == ["Store server", "Main till", "Receipt printer"]
  expect tab.texts(css(".service[data-verdict=misses] .name")) == ["Checkout", "Card payments"]
}

test "the keyboard is told how long checkout would last with an outlet" {
  tab = open_tab("/stores/1")
  tab.press_in("Plug of Network switch", "enter")
  tab.focus("Till UPS outlet 3")
  tab.press("tab")
  expect tab.is_focused("Till UPS outlet 4")
  expect tab.has_text(css(".board-bar"), "With this one, checkout lasts 34 min.")
  tab.press("enter")
  expect headline(tab) == "Checkout keeps going for 34 min"
}

test "at every outlet, the keyboard is told just what the mouse is" {
  set_time_limit(120s)
  (keys, mouse) = (open_tab("/stores/1"), open_tab("/stores/1"))
  keys.press_in("Plug of Network switch", "enter")
  mouse.click("Plug of Network switch")
  store = copy samples.sample_register().stores[1]
  for outlet in store.wiring.all_outlets() {
    label = words.outlet(store, outlet)
    while not keys.is_focused(label) { keys.press("tab") }
    mouse.hover(label)
    expect keys.texts(css(".board-bar")) == mouse.texts(css(".board-bar"))
  }
}

// The long name all but fills the line above the board, so more words there would move the outlets.
test "a plug is moved by two taps on a phone" {
  name = "Network switch in the cupboard behind the bakery's cold room"
  tab = open_blank_tab()
  tab.add_touch_screen()
  tab.resize(360, 740)
  tab.visit("/stores/1")
  save_text(tab, json.encode(samples.sample_register()).replace("Network switch", name))
  tab.tap("Plug of {name}")
  tab.tap("Till UPS outlet 4")
  expect headline(tab) == "Checkout keeps going for 34 min"
}

fn are_within_a_phone(tab: BrowserTab, target: Str) -> Bool {
  boxes = tab.bounding_boxes(target)
  not boxes.is_empty() and boxes.all(box => box.x >= 0.0 and box.x + box.width <= 360.0)
}

test "on a phone the board opens on the devices, and then stays where it's put" {
  tab = open_tab("/")
  tab.resize(360, 740)
  tab.click("Harbour Road")
  expect are_within_a_phone(tab, css(".device, .item:has(.device) .plug"))
  tab.reload()
  expect are_within_a_phone(tab, css(".device"))

  tab.scroll_by(css(".scroller"), -1000.0, 0.0)
  tab.click("Record: Move Network switch to Rack UPS B outlet 3")
  expect are_within_a_phone(tab, css(".item[aria-label='Office wall']"))
}

test "a board with no devices yet opens on its wall socket" {
  tab = open_store(shops.empty_shop(), address: "/")
  tab.resize(360, 740)
  tab.click("Bench")
  expect are_within_a_phone(tab, css(".item"))
}

test "a phone that's turned upright shows the devices" {
  tab = open_tab("/")
  tab.resize(860, 360)
  tab.click("Harbour Road")
  tab.resize(360, 860)
  expect are_within_a_phone(tab, css(".device"))
}
