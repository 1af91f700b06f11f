import test_tabs { css, open_tab }

with test_tabs

test "no screen spills out of a phone, and a typical board fits a small laptop" {
  tab = open_tab("/")
  tab.resize(360, 740)
  for address in ["/", "/stores/3", "/stores/3?section=equipment", "/stores/3?section=services"] {
    tab.visit(address)
    expect not tab.overflows_horizontally(css("html"))
  }

  tab.resize(1280, 800)
  tab.visit("/stores/3")
  expect not tab.overflows_horizontally(css(".scroller"))
}

test "an unknown address leads back to the stores" {
  tab = open_tab("/nowhere")
  tab.click("See all stores")
  expect tab.count(css("a.row-link")) == 7
}
