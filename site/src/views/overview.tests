import test_tabs { css, open_tab, wait }
import ../browsing { step_by, type_target, wait_for_moves }

with test_tabs

test "the stores are listed worst first, with their times, weak links and moves" {
  tab = open_tab("/")
  expect tab.texts(css("h1")) == ["5 of 7 stores would stop selling in under 30 min"]
  expect tab.texts(css("a.row-link")) == [
    "Harbour Road", "Northgate", "Mill Lane", "Station Square", "Old Town", "Riverside",
    "Meadow Park",
  ]
  expect tab.texts(css(".runtime b"))
    == ["0 min", "0 min", "13 min", "18 min", "19 min", "48 min", "1 h 15 min"]
  expect tab.texts(css("td .badge"))
    == List<Text>.filled(5, "Misses target") + List<Text>.filled(2, "Meets target")
  wait_for_moves(tab)
  expect tab.texts(css("tbody tr:first-child .wraps"))
    == ["Network switch", "Move Network switch to Rack UPS B outlet 3 → 48 min"]
  expect tab.texts(css("tbody tr:nth-child(2) .wraps"))[1]
    == "Move Rack strip to Rack UPS B outlet 2, as a first step"
  expect tab.texts(css("tbody tr:nth-child(5) .wraps"))[1]
    == "Move Camera recorder to Office wall outlet 3, at a cost to Security cameras → 21 min"
}

test "a new target changes who misses it, and is kept" {
  tab = open_tab("/")
  type_target(tab, "18")
  expect tab.texts(css("h1")) == ["3 of 7 stores would stop selling in under 18 min"]
  for mistake in ["0", "", "soon"] { type_target(tab, mistake) }
  tab.reload()
  expect tab.value("Target in minutes") == "18"
}

test "a change can be undone and redone, by button or by key" {
  tab = open_tab("/")
  expect tab.is_disabled("Undo")
  type_target(tab, "18")
  type_target(tab, "45")
  step_by(tab, "Undo")
  expect tab.value("Target in minutes") == "18"
    and tab.is_visible("Undone: Set the target to 45 min.")
  tab.press("ctrl+z")
  wait(150ms)
  expect tab.value("Target in minutes") == "30" and tab.is_disabled("Undo")
  step_by(tab, "Redo")
  expect tab.value("Target in minutes") == "18"
    and tab.is_visible("Redone: Set the target to 18 min.")
}

test "Undo can't erase what another tab did" {
  (first, second) = (open_tab("/"), open_tab("/"))
  type_target(first, "18")
  type_target(second, "45")
  expect first.value("Target in minutes") == "45" and first.is_disabled("Undo")
  step_by(second, "Undo")
  expect first.value("Target in minutes") == "18"
}

test "each bar is drawn against the target, which is half way along" {
  tab = open_tab("/")
  wait_for_moves(tab)
  track = tab.bounding_boxes(css(".track"))[2].width
  (now, gain) =
    (tab.bounding_box(css("tr:nth-child(3) .now")), tab.bounding_box(css("tr:nth-child(3) .gain")))

  // Mill Lane has 826 s, and 2,892 s after its move, on a track of 3,600 s.
  expect (now.width * 100.0 / track).round() == 22.0
    and (gain.width * 100.0 / track).round() == 80.0
}

test "the list can be cut down to the stores that miss the target" {
  tab = open_tab("/")
  tab.click("Filter by Status")
  tab.click(css("[role^=menuitem], [role=option], label", showing: "Misses target"))
  expect tab.count(css("a.row-link")) == 5
}
