import test_tabs { css, open_tab, role, wait }
import ../browsing { headline }

with test_tabs

test "each store says why its checkout stops" {
  tab = open_tab("/")
  tab.click("Harbour Road")
  expect headline(tab) == "Checkout stops the moment the power fails"
  expect tab.is_visible("Network switch has no battery. The target is 30 min.")

  tab.visit("/stores/2")
  expect headline(tab) == "Checkout keeps going for 13 min"
  expect tab.has_text(
    css(".finding"),
    "Main till and Receipt printer go off when Till UPS runs empty.",
  )

  tab.visit("/stores/4")
  expect tab.has_text(
    css(".finding"),
    "Network switch is on the surge-only side of Rack UPS B, which gives no backup. Receipt printer has no battery.",
  )

  tab.visit("/stores/99")
  expect tab.is_visible("This store isn't in the register")
}

test "the log tells how a shifting load overloads the second battery" {
  tab = open_tab("/stores/3")
  expect tab.texts(css(".events b")) == ["0:00:00", "0:18:00", "0:48:12"]
  expect tab.texts(css(".events p")) == [
    "The power fails. Label printer goes off.",
    "Rack UPS A runs empty. Store server shifts all 240 W to Rack UPS B. Rack UPS B shuts down, overloaded at 311 W. Store server, Network switch, Router, Fridge monitor and Camera recorder go off.",
    "Till UPS runs empty. Main till, Receipt printer and Card terminal go off.",
  ]
  expect tab.count(css(".events li:nth-child(2) .badge")) == 4
}

test "the timeline draws each service and battery to scale" {
  tab = open_tab("/stores/1")
  expect tab.texts(css(".figure")) == [
    "0 min", "0 min", "1 h 3 min", "40 min", "Empty at 40 min", "Empty at 1 h 3 min",
    "Empty at 48 min",
  ]

  // The axis is 70 minutes long. Rack UPS B has 51% left when the server's load shifts to it,
  // and 238,728 of its 720,000 J when the till stops.
  expect tab.attribute(css(".service:nth-child(5) i"), "style")?.contains("57.14%") == true
  expect tab.attribute(css(".marks .target"), "style")?.contains("42.857") == true
  expect tab.attribute(css(".battery[data-hue='1'] polygon"), "points")
    == "0,100 0.0,0 57.1,49 68.9,67 90.2,100 90.2,100"
}

test "moving through the cut shows the load shift, and things go off" {
  tab = open_tab("/stores/1")
  tab.type("Time since the power failed", "1200")
  expect tab.texts(css(".gauge")) == ["50%", "75%", "58%"]
  expect tab.texts(css(".item.off b"))
    == ["Office wall", "Checkout wall", "Network switch", "Label printer"]
  expect tab.texts(css(".down .name")) == ["Checkout", "Card payments"]

  tab.click("Go to 0:40:00")
  expect tab.texts(css(".reading")) == ["Empty", "266 of 600 W", "112 of 450 W"]
  expect tab.texts(css(".down .name")) == ["Checkout", "Card payments", "Security cameras"]
  expect tab.count(css(".wire[data-feed=dead]")) == 7

  tab.click("Restore power")
  expect tab.is_visible("Mains on") and tab.count(css(".item.off")) == 0
}

test "an overloaded battery goes off with charge to spare" {
  tab = open_tab("/stores/3")
  tab.click("Go to 0:18:00")
  expect tab.texts(css(".reading")) == ["Empty", "Overloaded at 311 W", "112 of 450 W"]
  expect tab.texts(css(".gauge")) == ["0%", "71%", "62%"]
  expect tab.is_visible("Trips at 18 min")
}

test "the cut plays, pauses, ends and starts again" {
  tab = open_tab("/stores/1")
  tab.set_frame_rate(10)
  tab.click("Cut the power")
  wait(3s)
  tab.click("Pause")
  paused_at = tab.texts(role(:timer))
  expect "0:13:00" <= paused_at[0] <= "0:15:00"
  wait(2s)
  expect tab.texts(role(:timer)) == paused_at

  tab.click("Play")
  wait(13s)
  expect tab.texts(role(:timer)) == ["1:10:00"] and tab.count(css(".item:not(.off)")) == 0
  tab.click("Play again")
  wait(1s)
  tab.click("Restore power")
  wait(1s)
  expect tab.is_visible("Mains on") and tab.is_visible("Cut the power")
}
