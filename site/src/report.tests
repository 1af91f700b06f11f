import test_tabs { css, open_tab, wait }
import ./browsing { ask_for_report, last_download, open_chain, report_rows, wait_for_moves }

with test_tabs

test "the report has each store's figures, worst first" {
  tab = open_tab("/")
  wait_for_moves(tab)
  ask_for_report(tab)
  report = last_download(tab)
  lines = report.lines()
  expect lines.size == 8 and lines[0].ends_with(",Minutes after it,Lanes at target")
  expect lines[3]
    == "Mill Lane (sample),Misses target,30,13,Main till and Receipt printer,Move Label printer to Checkout wall outlet 2,48,"
  expect lines[7]
    == "Meadow Park (sample),Meets target,30,75,Main till and Receipt printer,None needed,,"
}

const preparing = "The report is being prepared, and will download once it has every best move."

test "a report that's asked for early comes once, complete and up to date, on any screen" {
  tab = open_chain()
  for _ in 0..2 { ask_for_report(tab) }
  wait(50ms)
  expect tab.count(css(".toast"), showing: preparing) == 1 and tab.downloads().is_empty()

  // This store's search is over, so the change has to start another.
  tab.click("Store 1")
  tab.click("Plug of Store server cord A")
  tab.click("Unplug")
  best = tab.texts(css(".move h3"))[0]
  wait(1s)
  expect tab.downloads().size == 1 and not tab.is_visible(preparing)
  rows = report_rows(tab)
  expect rows.size == 90 and rows[0].starts_with("Store 1,Misses target,30,0,Network switch,{best}")
  expect rows.count(row => row.ends_with(",Move Network switch to Rack UPS B outlet 3,48,")) == 89
}

test "a report can be called off, and closing its notice doesn't do that" {
  (button, downloads) = each(("Cancel", 0), ("Dismiss", 1))
  tab = open_chain()
  ask_for_report(tab)
  tab.click(button)
  wait(1s)
  expect tab.downloads().size == downloads and not tab.is_visible(preparing)
}
