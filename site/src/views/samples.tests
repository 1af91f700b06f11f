// The samples are kept apart from the user's own stores, on every screen and in every file.
import json
import test_tabs { BrowserTab, css, open_tab }
import ../browsing {
  add_store, choose_backup, delete_all_stores, download_report, last_download, rename_store,
  save_text, step_by,
}
import ../rules/register { Register }

with test_tabs

fn marks(tab: BrowserTab) -> Int { tab.count(css(".sample-mark", text: "Sample")) }

fn unmarked(tab: BrowserTab) -> List<Text> {
  tab.texts(css("tr:not(:has(.sample-mark)) a.row-link"))
}

fn notice(tab: BrowserTab) -> Text { tab.texts(css(".alert")).join("") }

const remove_samples = "clear them and record your own"

fn rename(tab: BrowserTab, name: Str, new_name: Str) {
  tab.click(name)
  rename_store(tab, new_name)
  tab.click("All stores")
}

fn add(tab: BrowserTab, name: Str, start: Str) {
  add_store(tab, name, start)
  expect marks(tab) == 0 and tab.title() == name
  tab.click("All stores")
}

test "a sample stays marked through a move and a reload" {
  tab = open_tab("/stores/1")
  tab.click("Record: Move Network switch to Rack UPS B outlet 3")
  tab.reload()
  expect marks(tab) == 1 and tab.title() == "Harbour Road (sample)"

  tab.click("All stores")
  expect marks(tab) == 7
  expect notice(tab).contains("Renaming a sample keeps it") and not notice(tab).contains("counted")
  expect tab.texts(css("h1")) == ["4 of 7 stores would stop selling in under 30 min"]
  rows = download_report(tab)
  expect rows.size == 7 and rows.all(row => row.contains(" (sample),"))
  expect rows[0].starts_with("Northgate (sample),")
}

test "the samples are marked when they're loaded again" {
  tab = open_tab("/")
  delete_all_stores(tab)
  tab.click("More")
  tab.click("Load the sample stores")
  expect marks(tab) == 7
}

test "an added store is the user's own, and a backup keeps which is which" {
  tab = open_tab("/")
  add(
    tab,
    "High Street",
    each("A copy of Mill Lane", "A typical store's equipment", "No equipment"),
  )
  expect marks(tab) == 7 and unmarked(tab) == ["High Street"]

  tab.click("Back up")
  delete_all_stores(tab)
  choose_backup(tab, last_download(tab))
  expect marks(tab) == 7 and unmarked(tab) == ["High Street"]

  tab.click("Add store")
  expect tab.count(css("optgroup[label=Samples] option")) == 7
  expect tab.texts(css("dialog select > option")).last() == "A copy of High Street"
}

fn expect_high_street_alone_counts(tab: BrowserTab) {
  expect marks(tab) == 7 and unmarked(tab) == ["High Street"]
  expect tab.texts(css("h1")) == ["1 of 1 store would stop selling in under 30 min"]
  expect notice(tab).contains("The sample stores aren't counted in the headline or the report.")
  expect notice(tab).contains("Renaming a sample keeps it")
  expect download_report(tab) == [
    "High Street,Misses target,30,13,Main till and Receipt printer,Move Label printer to Checkout wall outlet 2,48,",
  ]
}

test "beside a store of the user's own, the samples are listed but not counted" {
  tab = open_tab("/")
  add(tab, "High Street", "A copy of Mill Lane")
  expect_high_street_alone_counts(tab)

  tab.click("Back up")
  delete_all_stores(tab)
  choose_backup(tab, last_download(tab))
  expect_high_street_alone_counts(tab)
}

test "the notice's link removes just the samples, as one change" {
  tab = open_tab("/")
  add(tab, "High Street", "A copy of Mill Lane")
  tab.click("Back up")
  before = json.decode<Register>(last_download(tab))

  tab.click(remove_samples)
  expect tab.texts(css("a.row-link")) == ["High Street"] and notice(tab) == ""
  tab.click("Back up")
  expect json.decode<Register>(last_download(tab))
    == Register { ..before, stores: Map.of_pairs([(8, before.stores[8])]) }

  step_by(tab, "Undo")
  expect_high_street_alone_counts(tab)
}

test "the link spares what another tab has just made the user's own" {
  (tab, other) = (open_tab("/"), open_tab("/"))
  rename(other, "Riverside", "Quay Street")
  add(other, "High Street", "No equipment")
  tab.click(remove_samples)
  expect other.texts(css("a.row-link")) == ["Quay Street", "High Street"]
}

test "the notice goes with the last sample, and not before" {
  tab = open_tab("/")
  for name in tab.texts(css("a.row-link")) {
    expect tab.is_visible(remove_samples)
    rename(tab, name, "Our {name}")
  }

  expect marks(tab) == 0 and notice(tab) == ""
  expect tab.texts(css("h1")) == ["5 of 7 stores would stop selling in under 30 min"]
}

test "the question before a restore counts the samples apart" {
  tab = open_tab("/")
  add(tab, "High Street", "No equipment")
  tab.click("Back up")
  choose_backup(tab, last_download(tab))
  expect tab.is_visible(
    "The 1 store and 7 samples here will be replaced by 1 store and 7 samples, with a target of 30 minutes."
  )
}

test "the Status filter has no tallies while they would add samples to real stores" {
  tab = open_tab("/")
  tab.resize(1280, 800)
  tab.click("Filter by Status")
  expect tab.texts(css("label > small")) == ["5", "0", "2"] and tab.is_visible(css("label > small"))

  tab.press("escape")
  add(tab, "High Street", "A copy of Mill Lane")
  tab.click("Filter by Status")
  expect tab.has_text(css("[popover]:popover-open"), "Misses target")
  expect not tab.is_visible(css("label > small"))
}

test "another name makes a sample the user's own, until that's undone" {
  tab = open_tab("/")
  rename(tab, "Riverside", "Quay Street")
  expect marks(tab) == 6 and unmarked(tab) == ["Quay Street"]
  expect tab.texts(css("h1")) == ["Every store can keep selling for 30 min"]

  step_by(tab, "Undo")
  expect marks(tab) == 7
  expect tab.texts(css("h1")) == ["5 of 7 stores would stop selling in under 30 min"]

  // A sample's old name doesn't make it a sample again.
  step_by(tab, "Redo")
  rename(tab, "Quay Street", "Riverside")
  expect unmarked(tab) == ["Riverside"]
}

test "saving a sample's own name, however it's spelled, leaves it marked" {
  tab = open_tab("/")
  rename(tab, "Riverside", each("Riverside", " RIVERSIDE "))
  expect marks(tab) == 7
}

test "a new store isn't marked for having a deleted sample's name or number" {
  name = each("Mill Lane", "Meadow Park")
  tab = open_tab("/")
  tab.click(name)
  tab.click("Store options")
  tab.click("Delete store")
  tab.click("Delete")
  add(tab, name, "No equipment")
  expect marks(tab) == 6 and unmarked(tab) == [name]
  expect tab.texts(css("h1")) == ["1 store is still to be assessed"]
}

const first_backup: [u8] = embed "../rules/first-backup.json"

test "a Northgate that the first version backed up or saved is the user's own" {
  text = first_backup.utf8() else panic("a backup is text")
  tab = open_tab("/")
  if each(true, false) {
    choose_backup(tab, text)
    tab.click("Replace")
  } else {
    save_text(tab, text)
    tab.reload()
  }

  expect marks(tab) == 0 and unmarked(tab) == ["Northgate"] and notice(tab) == ""
  expect tab.texts(css("h1")) == ["1 of 1 store would stop selling in under 30 min"]
  expect download_report(tab).map(row => row.starts_with("Northgate,Misses target,30,0,")) == [true]
}
