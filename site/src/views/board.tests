import test_tabs { BrowserTab, css, open_tab }

with test_tabs

fn card(tab: BrowserTab, name: Str, part: Str) -> List<Text> {
  tab.texts(css(".item[aria-label='{name}'] {part}"))
}

test "the board shows each device's time, each battery's load, and which cords have backup" {
  tab = open_tab("/stores/1")

  // Rack UPS A has 120 Wh for 180 W. By then B has 369,600 J left, for 266 W.
  expect card(tab, "Camera recorder", ".lasts") == ["40 min"]
  expect card(tab, "Store server", ".lasts") == ["1 h 3 min"]
  expect card(tab, "Network switch", ".lasts") == ["0 min"]
  expect tab.texts(css(".reading")) == ["180 of 600 W", "146 of 600 W", "112 of 450 W"]

  // The three batteries, the switch and the label printer are straight in the wall.
  expect tab.count(css(".wire[data-feed=mains]")) == 5
  expect [0, 1, 2].map(hue => tab.count(css(".wire[data-hue='{hue}']"))) == [2, 4, 3]
  expect tab.count(css(".outlet.taken")) == 14 and tab.count(css(".item.off")) == 0
}
