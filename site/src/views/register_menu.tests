import test_tabs { BrowserTab, css, open_tab }
import ../browsing {
  add_item, choose_backup, last_download, rename_store, save_text, wait_for_moves,
}

with test_tabs

test "a backup restores the same register in another browser" {
  tab = open_tab("/stores/1")
  tab.click("Record: Move Network switch to Rack UPS B outlet 3")
  tab.click("All stores")
  tab.click("Back up")

  other = open_tab("/", browser: "phone")
  choose_backup(other, last_download(tab))
  expect other.is_visible("The 7 stores here will be replaced by 7, with a target of 30 minutes.")
  other.click("Replace")
  expect other.texts(css("h1")) == ["4 of 7 stores would stop selling in under 30 min"]
  for browser_tab in [tab, other] { wait_for_moves(browser_tab) }
  expect other.texts(css("td")) == tab.texts(css("td"))
}

test "a backup with two plugs in one outlet is refused, and so is any other file" {
  tab = open_tab("/")
  tab.click("Back up")
  for contents in [last_download(tab).replace(`"number":2`, `"number":1`), `{}`, "milk, eggs"] {
    choose_backup(tab, contents)
    expect tab.has_text(css(".toasts"), "backup.json isn't a valid backup, so nothing was changed.")
    expect tab.count(css("dialog")) == 0 and tab.is_disabled("Undo")
    tab.click("Dismiss")
  }
}

test "a backup is refused if it has two names that the forms would take for the same" {
  (name, renamed, reason) = each(
    ("Mill Lane", "Harbour Road", "It has two stores called Harbour Road."),
    ("Meadow Park", "HARBOUR ROAD", "It has two stores called HARBOUR ROAD."),
    ("Router", "Main till", "Harbour Road has two items called Main till."),
    ("Label printer", "router ", "Harbour Road has two items called router"),
    ("Fridge alarms", "card payments", "Harbour Road has two services called card payments."),
    ("Fridge alarms", "checkout", "Harbour Road has two services called checkout."),
  )
  tab = open_tab("/")
  tab.click("Back up")
  choose_backup(tab, last_download(tab).replace("\"{name}\"", "\"{renamed}\""))
  expect tab.has_text(css(".toasts"), "so nothing was changed. {reason}")
  expect tab.count(css("dialog")) == 0 and tab.is_disabled("Undo")
}

test "a register that was saved with a repeated name still opens, and can be mended" {
  tab = open_tab("/")
  tab.click("Back up")
  save_text(tab, last_download(tab).replace("Mill Lane", "Harbour Road"))
  tab.reload()
  expect tab.count(css("a.row-link", text: "Harbour Road")) == 2

  tab.visit("/stores/2")
  rename_store(tab, "Mill Street")
  tab.click("All stores")
  tab.click("Back up")
  choose_backup(tab, last_download(tab))
  expect tab.is_visible("Replace the register?")
}

test "a register with a repeated name isn't backed up to a file that Restore would refuse" {
  tab = open_tab("/")
  tab.click("Back up")
  save_text(tab, last_download(tab).replace("Mill Lane", "Harbour Road"))
  tab.click("Back up")
  expect tab.downloads().size == 1
  expect tab.has_text(css(".toasts"), "It has two stores called Harbour Road.")
}

test "the samples can be cleared, stay cleared, and can be brought back" {
  tab = open_tab("/")
  tab.click("clear them and record your own")
  tab.reload()
  expect tab.is_visible("No stores yet") and tab.is_visible("Add a store to begin.")
  tab.click("More")
  tab.click("Load the sample stores")
  expect tab.count(css("a.row-link")) == 7
}

test "a damaged register is reported" {
  tab = open_tab("/")
  save_text(tab, "damaged")
  tab.reload()
  expect tab.has_text(css(".alert"), "can't be read")
}

test "a link to a store doesn't show a sample in its place without saying so" {
  tab = open_tab("/stores/1")
  save_text(tab, "damaged")
  tab.reload()
  expect tab.has_text(css("main"), "can't be read")
}

// Harbour Road gets the highest number that there is, and so does each store's label printer.
fn restore_highest_numbers(tab: BrowserTab) {
  tab.click("Back up")
  highest = "9223372036854775807"
  backup = last_download(tab)
    .replace(`[[1,`, "[[{highest},")
    .replace(`"id":14,`, "\"id\":{highest},")
    .replace(`"item":14,`, "\"item\":{highest},")
  choose_backup(tab, backup)
  tab.click("Replace")
}

test "a store can be added after restoring one with the highest number" {
  tab = open_tab("/")
  restore_highest_numbers(tab)
  tab.click("Add store")
  tab.type("Name", "Quayside")
  tab.click("Save")
  expect tab.texts(css("h1")) == ["Quayside"]

  tab.visit("/stores/9223372036854775807")
  expect tab.texts(css("h1")) == ["Harbour Road"]
}

test "equipment can be added after restoring an item with the highest number" {
  tab = open_tab("/")
  restore_highest_numbers(tab)
  tab.click("Riverside")
  add_item(tab, "Wall socket", [("Name", "Bakery wall")])
  expect tab.is_visible("Edit Bakery wall") and tab.is_visible("Edit Label printer")
}
