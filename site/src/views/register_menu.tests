import test_tabs { BrowserTab, css, open_tab }

with test_tabs

fn last_download(tab: BrowserTab) -> Text {
  (tab.downloads().last() else panic("nothing was downloaded")).text()
}

fn choose_backup(tab: BrowserTab, contents: Str) {
  tab.add_file("backup.json", "application/json", contents.bytes)
  tab.click("Restore")
  tab.type(css("input[type=file]"), "backup.json")
}

test "a backup restores the same register in another browser" {
  tab = open_tab("/stores/1")
  tab.click("Record: Move Network switch to Rack UPS B outlet 3")
  tab.click("All stores")
  tab.click("Back up")

  other = open_tab("/", browser: "phone")
  choose_backup(other, last_download(tab))
  expect other.is_visible("The 7 stores here will be replaced by 7, with a target of 30 minutes.")
  other.click("Replace")
  expect other.texts(css("h1")) == ["4 of 7 stores would stop selling in under 30 min"]
  expect other.texts(css("td")) == tab.texts(css("td"))
}

test "a backup with two plugs in one outlet is refused, and so is any other file" {
  tab = open_tab("/")
  tab.click("Back up")
  for contents in [last_download(tab).replace(`"number":2`, `"number":1`), `{}`, "milk, eggs"] {
    choose_backup(tab, contents)
    expect tab.has_text(css(".toasts"), "backup.json isn't a valid backup, so nothing was changed.")
    expect tab.count(css("dialog")) == 0 and tab.is_disabled("Undo")
    tab.click("Dismiss")
  }
}

test "the report has each store's figures, worst first" {
  tab = open_tab("/")
  tab.click("More")
  tab.click("Download a CSV report")
  report = last_download(tab)
  lines = report.lines()
  expect lines.size == 8
  expect lines[3]
    == "Mill Lane,Misses target,30,13,Main till and Receipt printer,Move Label printer to Checkout wall outlet 2,48"
  expect lines[7] == "Meadow Park,Meets target,30,75,Main till and Receipt printer,None needed,"
}

test "the samples can be cleared, stay cleared, and can be brought back" {
  tab = open_tab("/")
  tab.click("clear them and record your own")
  tab.reload()
  expect tab.is_visible("No stores yet") and tab.is_visible("Add a store to begin.")
  tab.click("More")
  tab.click("Load the sample stores")
  expect tab.count(css("a.row-link")) == 7
}

test "a damaged register is reported" {
  tab = open_tab("/")
  tab.store(:local, "register", "damaged")
  tab.reload()
  expect tab.has_text(css(".alert"), "can't be read")
}
