// What the page tests share: ways to open the page, to work it and to read it back. A helper that
// only one file needs stays in that file.
import json
import test_tabs { BrowserTab, becomes_true, css, open_blank_tab, role, wait }
import ./rules/equipment { Name }
import ./rules/register { Register, TargetMinutes }
import ./rules/samples
import ./rules/store { Store }

// The browser's storage

pub fn saved_text(tab: BrowserTab) -> Text? { tab.stored(:local, "register") }

pub fn saved_register(tab: BrowserTab) -> Register {
  json.decode<Register>(saved_text(tab) else panic("nothing was saved"))
}

// An open page takes this for another tab's change. A busy one hasn't heard of it yet.
pub fn save_text(tab: BrowserTab, text: Str, is_heard: Bool = true) {
  tab.store(:local, "register", text, is_heard: is_heard)
}

pub fn save_register(tab: BrowserTab, register: Register, is_heard: Bool = true) {
  save_text(tab, json.encode(register), is_heard: is_heard)
}

// The store is number 1, and is the only one.
pub fn register_of(store: Store, target_minutes: TargetMinutes = 30) -> Register {
  Register { target_minutes, stores: Map.of_pairs([(1, store)]) }
}

pub fn open_register(register: Register, address: Str = "/") -> BrowserTab {
  tab = open_blank_tab()
  save_register(tab, register)
  tab.visit(address)
  tab
}

pub fn open_store(
  store: Store,
  address: Str = "/stores/1",
  target_minutes: TargetMinutes = 30,
) -> BrowserTab {
  open_register(register_of(store, target_minutes: target_minutes), address: address)
}

// A search takes 10 ms in a test, so these ninety stores take long enough to do something
// meanwhile.
pub fn open_chain() -> BrowserTab {
  var chain = Register { target_minutes: 30, stores: Map() }
  model = copy samples.sample_register().stores[1]
  for number in 1..=90 { chain.add(model.copy_named(Name("Store {number}"))) }
  open_register(chain)
}

// Any screen

pub fn submit(tab: BrowserTab, field: Str, text: Str) {
  tab.type(field, text)
  tab.press("enter")
}

// Undo and Redo take a moment, in which the tab hears from the others.
pub fn step_by(tab: BrowserTab, button: Str) {
  tab.click(button)
  wait(150ms)
}

pub fn last_download(tab: BrowserTab) -> Text {
  (tab.downloads().last() else panic("nothing was downloaded")).text()
}

// The list of stores

pub const waiting = "Working it out…"

pub fn wait_for_moves(tab: BrowserTab) {
  expect becomes_true(1s, () => tab.count(css("td", text: waiting)) == 0)
}

// What a store's row says under "Best single move".
pub fn advice_for(tab: BrowserTab, name: Str) -> Text {
  row = tab.texts(css("a.row-link")).find(name) else panic("that store isn't listed")
  tab.texts(css("tbody td:last-child .wraps"))[row]
}

pub fn type_target(tab: BrowserTab, minutes: Str) { submit(tab, "Target in minutes", minutes) }

pub fn add_store(tab: BrowserTab, name: Str, start: Str) {
  tab.click("Add store")
  tab.type("Name", name)
  tab.type("Start with", start)
  tab.click("Save")
}

pub fn delete_all_stores(tab: BrowserTab) {
  for control in ["More", "Delete all stores", "Delete"] { tab.click(control) }
}

pub fn choose_backup(tab: BrowserTab, contents: Str) {
  tab.add_file("backup.json", "application/json", contents.bytes)
  tab.click("Restore")
  tab.type(css("input[type=file]"), "backup.json")
}

pub fn ask_for_report(tab: BrowserTab) {
  for control in ["More", "Download a CSV report"] { tab.click(control) }
}

// The rows of the report that was downloaded last, without its headings.
pub fn report_rows(tab: BrowserTab) -> List<Text> {
  last_download(tab).lines()[1..].map(line => "{line}")
}

// Waits for every best move, so that the report comes at once, and returns its rows.
pub fn download_report(tab: BrowserTab) -> List<Text> {
  wait_for_moves(tab)
  ask_for_report(tab)
  report_rows(tab)
}

// A store's screen

pub fn headline(tab: BrowserTab) -> Text {
  [text] = tab.texts(css(".finding h2")) else panic("a store's screen has one headline")
  text
}

pub fn rename_store(tab: BrowserTab, name: Str) {
  tab.click("Store options")
  tab.click("Rename store")
  tab.type("Name", name)
  tab.click("Save")
}

// Opens the form for a new item, and fills in these fields.
pub fn start_adding(tab: BrowserTab, sort: Str, answers: [(Str, Str)]) {
  tab.click("Add equipment")
  tab.click(role(:menuitem, sort))
  for (label, answer) in answers { tab.type(label, answer) }
}

pub fn add_item(tab: BrowserTab, sort: Str, answers: [(Str, Str)]) {
  start_adding(tab, sort, answers)
  tab.click("Save")
}

pub fn add_need(tab: BrowserTab, service: Str, device: Str) {
  tab.type("Devices for {service}", device)
  tab.click(role(:option, device))
}

// This presses "Show all" if some moves are hidden.
pub fn move_titles(tab: BrowserTab) -> List<Text> {
  if tab.count(css(".more", showing: "Show all")) > 0 { tab.click(css(".more")) }
  tab.texts(css(".move h3"))
}

// What a move's card says, below its title.
pub fn move_card(tab: BrowserTab, title: Str) -> List<Text> {
  position = move_titles(tab).find(title) else panic("that move isn't offered")
  tab.texts(css(".move:nth-child({position + 1}) :is(.outcome, .cautions li)"))
}
