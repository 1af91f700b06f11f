import test_tabs { css, open_tab }

with test_tabs

test "each store says why its checkout stops" {
  tab = open_tab("/")
  tab.click("Harbour Road")
  expect tab.texts(css(".finding h2")) == ["Checkout stops the moment the power fails"]
  expect tab.is_visible("Network switch has no battery. The target is 30 min.")

  tab.visit("/stores/2")
  expect tab.texts(css(".finding h2")) == ["Checkout keeps going for 13 min"]
  expect tab.has_text(
    css(".finding"),
    "Main till and Receipt printer go off when Till UPS runs empty.",
  )

  tab.visit("/stores/4")
  expect tab.has_text(
    css(".finding"),
    "Network switch is on the surge-only side of Rack UPS B, which gives no backup. Receipt printer has no battery.",
  )

  tab.visit("/stores/99")
  expect tab.is_visible("This store isn't in the register")
}

test "the log tells how a shifting load overloads the second battery" {
  tab = open_tab("/stores/3")
  expect tab.texts(css(".events b")) == ["0:00:00", "0:18:00", "0:48:12"]
  expect tab.texts(css(".events p")) == [
    "The power fails. Label printer goes off.",
    "Rack UPS A runs empty. Store server shifts all 240 W to Rack UPS B. Rack UPS B shuts down, overloaded at 311 W. Store server, Network switch, Router, Fridge monitor and Camera recorder go off.",
    "Till UPS runs empty. Main till, Receipt printer and Card terminal go off.",
  ]
  expect tab.count(css(".events li:nth-child(2) .badge")) == 4
}
