// Another tab may change the register while this one waits for an answer in a dialog, or is too
// busy to hear of it.
import json
import random
import test_tabs { css, open_tab, wait }
import ./browsing {
  open_register, save_register, save_text, saved_register, step_by, submit, type_target,
}
import ./rules/equipment { Battery, Device, Item, Kind }

with test_tabs

// This moves or pulls one of the item's plugs, or changes one of its figures.
fn tamper(edit store: Store, id: Id, seed: u32) {
  var rng = random.new(seed)
  item = copy store.wiring.items[id]
  plugs = item.kind.plugs(id)
  if plugs.get(rng.below(plugs.size + 1)) is some(plug) {
    outlets = store.wiring.all_outlets().filter(to => store.wiring.objection(plug, to) is none)
    if rng.below(3) == 0 { return store.disconnect(plug) }
    return store.connect(plug, outlets[rng.below(outlets.size)])
  }

  kind: Kind = match item.kind {
    :wall(_) => :wall(8)
    :strip(_) => :strip(8)
    :battery(battery) => :battery(Battery { ..battery, health: 30 })
    :device(device) => :device(Device { ..device, watts: 99 })
  }

  store.put_item(id, Item { ..item, kind })
}

test "saving a form erases nothing that another tab saved meanwhile" {
  seed = u32(each(0..40))
  var rng = random.new(seed), theirs = samples.sample_register()
  opened = copy theirs.stores[6].wiring
  ids = opened.items.keys()
  edited = ids[rng.below(ids.size)]
  tampered = if rng.below(3) > 0 { edited } else { ids[rng.below(ids.size)] }
  tamper(edit theirs.stores[6], tampered, seed)

  tab = open_tab("/stores/6?section=equipment")
  tab.click("Edit {opened.items[edited].name}")
  save_register(tab, theirs)
  tab.type("Name", "Renamed")
  tab.click("Save")

  // A form that stays open has saved nothing, and one that closes has saved just the name.
  is_refused = tab.count(css("dialog")) == 1
  expect not is_refused or tampered == edited
  if not is_refused {
    renamed = Item { ..theirs.stores[6].wiring.items[edited], name: "Renamed" }
    theirs.stores[6].put_item(edited, renamed)
  }

  expect saved_register(tab) == theirs
}

test "a yes removes nothing that has taken the place of what was asked about" {
  (clicks, answer, name) = each(
    (["Store options", "Delete store"], "Delete", "Riverside"),
    (["Equipment", "Remove Rack strip"], "Remove", "Rack strip"),
  )
  tab = open_tab("/stores/6")
  for control in clicks[..] { tab.click(control) }
  theirs = json.encode(samples.sample_register()).replace(name, "Something else")
  save_text(tab, theirs)
  tab.click(answer)
  expect saved_register(tab) == json.decode<Register>(theirs)
}

fn refusal_of(button: Str) -> Text {
  "Another tab has changed the register, so there's nothing to {button.lower_ascii()}."
}

test "Undo and Redo erase nothing that another tab saved before this one heard of it" {
  button = each("Undo", "Redo")
  tab = open_tab("/stores/1")
  tab.click("Record: Move Network switch to Rack UPS B outlet 3")
  if button == "Redo" { step_by(tab, "Undo") }
  var theirs = saved_register(tab)
  theirs.stores[2].add_service(Service { name: "Phones" })
  save_register(tab, theirs, is_heard: false)

  step_by(tab, button)
  expect saved_register(tab) == theirs and tab.is_visible(refusal_of(button))
  expect tab.is_disabled("Undo") and tab.is_disabled("Redo")
}

test "a press on a button that another tab's change has just disabled is answered too" {
  button = each("Undo", "Redo")
  (first, second) = (open_tab("/stores/1"), open_tab("/stores/2?section=services"))
  first.click("Record: Move Network switch to Rack UPS B outlet 3")
  if button == "Redo" { step_by(first, "Undo") }
  first.hover(button)
  submit(second, "New service", "Phones")
  expect first.is_disabled(button) and not first.is_visible(refusal_of(button))
  first.pointer_down()
  first.pointer_up()
  wait(150ms)
  expect first.is_visible(refusal_of(button)) and second.is_visible("Phones")
}

test "quick presses each take a step, but none takes back a change that came after it" {
  tab = open_tab("/stores/1?section=services")
  for name in ["Phones", "Music", "Ovens"] { submit(tab, "New service", name) }

  for _ in 0..2 { tab.click("Undo") }
  wait(1s)
  expect tab.texts(css(".service h2")).last() == "Phones"

  for _ in 0..2 { tab.click("Undo") }
  submit(tab, "New service", "Doors")
  wait(1s)
  expect tab.texts(css(".service h2")).reversed()[..2] == ["Doors", "Phones"]
}

test "Undo and Redo work while the storage is full" {
  tab = open_tab("/stores/1")
  tab.set_storage_full(true)
  tab.click("Record: Move Network switch to Rack UPS B outlet 3")
  step_by(tab, "Undo")
  expect tab.is_visible("Checkout stops the moment the power fails")
  step_by(tab, "Redo")
  expect tab.is_visible("Checkout keeps going for 48 min")
}

test "Undo takes back the last hundred changes, and no more" {
  set_time_limit(120s)
  tab = open_tab("/")
  for minutes in 31..=131 { type_target(tab, "{minutes}") }
  for _ in 0..100 { step_by(tab, "Undo") }
  expect tab.value("Target in minutes") == "31" and tab.is_disabled("Undo")
}

type Step = change | change_elsewhere(is_heard: Bool) | undo | redo
type Steps = List<Step> where it.size <= 12

// The model is the list of registers since another tab last saved one, and a place in that list.
test "Undo and Redo only ever go through this tab's changes since another tab's last" (
  steps: Steps,
) {
  var versions: List<Register> = [Register { target_minutes: 30, stores: Map() }], at = 0
  var is_theirs = false
  tab = open_register(versions[0])
  for number, step in steps {
    var next = copy versions[at]
    match step {
      :change => {
        next.target_minutes = TargetMinutes(number + 1)
        type_target(tab, "{next.target_minutes}")
        versions = versions[..at + 1].list() + [next]
        (at, is_theirs) = (at + 1, false)
      }
      :change_elsewhere(is_heard) => {
        next.add(Store(Name("Store {number}")))
        save_register(tab, next, is_heard: is_heard)
        (versions, at, is_theirs) = ([next], 0, true)
      }
      :undo | :redo => {
        tab.press_in("Add store", if step == :undo { "ctrl+z" } else { "ctrl+shift+z" })
        wait(1s)
        expect tab.is_visible(refusal_of(if step == :undo { "Undo" } else { "Redo" })) == is_theirs
        at = if step == :undo { max(at - 1, 0) } else { min(at + 1, versions.size - 1) }
        wait(10s)
      }
    }

    expect saved_register(tab) == versions[at]
  }
}
