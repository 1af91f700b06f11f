// The samples are kept apart from the user's own stores, on every screen and in every file.
import test_tabs { BrowserTab, css, open_tab }
import ./register_menu { choose_backup, last_download }
import ./store_forms { add_store }

with test_tabs

fn marks(tab: BrowserTab) -> Int { tab.count(css(".sample-mark", text: "Sample")) }

fn unmarked(tab: BrowserTab) -> List<Text> {
  tab.texts(css("tr:not(:has(.sample-mark)) a.row-link"))
}

fn rename(tab: BrowserTab, name: Str, new_name: Str) {
  tab.click(name)
  tab.click("Store options")
  tab.click("Rename store")
  tab.type("Name", new_name)
  tab.click("Save")
  tab.click("All stores")
}

fn add(tab: BrowserTab, name: Str, start: Str) {
  add_store(tab, name, start)
  expect marks(tab) == 0 and tab.title() == name
  tab.click("All stores")
}

fn delete_all(tab: BrowserTab) {
  tab.click("More")
  tab.click("Delete all stores")
  tab.click("Delete")
}

test "a sample stays marked through a move and a reload" {
  tab = open_tab("/stores/1")
  tab.click("Record: Move Network switch to Rack UPS B outlet 3")
  tab.reload()
  expect marks(tab) == 1 and tab.title() == "Harbour Road (sample)"

  tab.click("All stores")
  expect marks(tab) == 7
  expect tab.texts(css("h1")) == ["4 of 7 stores would stop selling in under 30 min"]
}

test "the samples are marked when they're loaded again" {
  tab = open_tab("/")
  delete_all(tab)
  tab.click("More")
  tab.click("Load the sample stores")
  expect marks(tab) == 7
}

test "an added store is the user's own, and a backup keeps which is which" {
  tab = open_tab("/")
  add(
    tab,
    "High Street",
    each("A copy of Mill Lane", "A typical store's equipment", "No equipment"),
  )
  expect marks(tab) == 7 and unmarked(tab) == ["High Street"]

  tab.click("Back up")
  delete_all(tab)
  choose_backup(tab, last_download(tab))
  expect marks(tab) == 7 and unmarked(tab) == ["High Street"]

  tab.click("Add store")
  expect tab.count(css("optgroup[label=Samples] option")) == 7
  expect tab.texts(css("dialog select > option")).last() == "A copy of High Street"
}

test "another name makes a sample the user's own, until that's undone" {
  tab = open_tab("/")
  rename(tab, "Riverside", "Quay Street")
  expect marks(tab) == 6 and unmarked(tab) == ["Quay Street"]

  tab.click("Undo")
  expect marks(tab) == 7
  expect tab.texts(css("h1")) == ["5 of 7 stores would stop selling in under 30 min"]

  // A sample's old name doesn't make it a sample again.
  tab.click("Redo")
  rename(tab, "Quay Street", "Riverside")
  expect unmarked(tab) == ["Riverside"]
}

test "saving a sample's own name, however it's spelled, leaves it marked" {
  tab = open_tab("/")
  rename(tab, "Riverside", each("Riverside", " RIVERSIDE "))
  expect marks(tab) == 7
}

test "a new store isn't marked for having a deleted sample's name or number" {
  name = each("Mill Lane", "Meadow Park")
  tab = open_tab("/")
  tab.click(name)
  tab.click("Store options")
  tab.click("Delete store")
  tab.click("Delete")
  add(tab, name, "No equipment")
  expect marks(tab) == 6 and unmarked(tab) == [name]
}

const first_backup: [u8] = embed "../rules/first-backup.json"

test "a Northgate that the first version backed up or saved is the user's own" {
  text = first_backup.utf8() else panic("a backup is text")
  tab = open_tab("/")
  if each(true, false) {
    choose_backup(tab, text)
    tab.click("Replace")
  } else {
    tab.store(:local, "register", text)
    tab.reload()
  }

  expect marks(tab) == 0 and unmarked(tab) == ["Northgate"]
  expect tab.texts(css("h1")) == ["1 of 1 store would stop selling in under 30 min"]
}
