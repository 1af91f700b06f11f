// A store with lanes, on each of the page's screens.
import test_tabs { BrowserTab, css }
import ../rules/shops
import ../rules/store { Store }
import ./advice { open_with }

with test_tabs

fn open(store: Store, address: Str = "/stores/1") -> BrowserTab { open_with(store, address, 30) }

fn headline(tab: BrowserTab) -> Text { tab.texts(css(".finding h2")).join("") }

test "every screen gives checkout's time with its lanes" {
  tab = open(shops.three_lanes(2))
  expect headline(tab) == "Checkout keeps going for 45 min"
  expect tab.has_text(css(".finding"), "Till 2 and Printer 2 go off when UPS 2 runs empty.")
  expect tab.texts(css(".figure"))[0] == "45 min"
  expect tab.texts(css(".events b"))[2] == "0:45:00"
  expect tab.texts(css(".events li:nth-child(3) .badge")) == ["Checkout down"]

  // UPS 2 would have 75 Wh for the till's 80 W.
  tab.click("Plug of Printer 2")
  tab.hover("Rack UPS outlet 2")
  expect tab.has_text(css(".board-bar"), "With this one, checkout lasts 56 min.")

  tab.click("Services")
  expect tab.texts(css("[aria-label=Checkout] :is(.lasts, small)"))
    == ["Lasts 45 min", "First to stop: Till 2 and Printer 2"]
  tab.click("All stores")
  expect tab.texts(css(".runtime b")) == ["45 min"]
  expect tab.texts(css("tbody .wraps")) == ["Till 2 and Printer 2", "None needed"]
}
