// The register as it's kept in the browser. Every change to it goes through here, and can be
// undone.
import storage
import extra/undo { History }
import widgets/toasts
import ./rules/equipment { Id, Name, Outlet, Plug }
import ./rules/placing
import ./rules/register { Register, StoreId, TargetMinutes }
import ./rules/samples
import ./rules/store { LaneName, LanesNeeded, Service, Store }
import ./rules/wiring { Refusal }
import ./words

const storage_key = "register"

// A register, and the change that led to it.
data Version { register: Register, change: Text }

pub type Direction = undo | redo

var history = History<Version>.new(max_steps: 100)
var last_change = ""

// While this is true, Undo and Redo have nothing to go back to, and say why.
pub var another_tab_saved_last = false

live slot = storage.slot(
  storage_key,
  samples.sample_register(),
  on.outside_change: drop_history_for_another_tab(),
)

pub live register = @slot.value
pub live target = @register.target()
pub live is_unreadable = @slot.is_unreadable
pub live can_undo = @history.can_undo()
pub live can_redo = @history.can_redo()

// Undoing past another tab's change would erase it.
fn drop_history_for_another_tab() {
  @history.clear()
  @another_tab_saved_last = true
}

// This is there even if it can't be read as a register.
pub fn stored_text() -> Text? { Storage.get(:local, storage_key) }

// If `make_change` fails, nothing is saved.
fn change<E>(description: Str, make_change: pure fn(edit Register) fails E) fails E {
  before = @slot.change(it => {
    was = copy it
    make_change(edit it)
    was
  })

  if before == @slot.value { return }

  // An Undo that's still waiting was meant for an earlier change, and mustn't take this one back.
  step_unless_another_tab_saved.stop()
  @another_tab_saved_last = false
  @history.record(Version { register: before, change: @last_change })
  @last_change = description
  toasts.show("{description}.", kind: :success, duration: 3s)
}

// For a change that a form makes, and that shows a refusal itself.
pub fn change_store_or_fail<E>(
  id: StoreId,
  description: Str,
  make_change: pure fn(edit Store) fails E | Refusal,
) fails E | Refusal {
  change(description, it => {
    if not it.stores.has(id) { fail Refusal.missing }
    make_change(edit it.stores[id])
  })
}

// For any other change. If it's refused, this says why in a toast, and returns false.
fn change_store_or_warn(
  id: StoreId,
  description: Str,
  make_change: pure fn(edit Store) fails Refusal,
) -> ignorable Bool {
  change_store_or_fail(id, description, make_change) catch refusal {
    warn_of(refusal)
    return false
  }

  true
}

fn warn_of(refusal: Refusal) { toasts.show(words.refusal(refusal), kind: :warning) }

// Undoes or redoes one change.
pub action step_unless_another_tab_saved(direction: Direction) {
  queue if running

  await hear_from_other_tabs()
  if @another_tab_saved_last {
    refusal = "Another tab has changed the register, so there's nothing to {direction.name}."
    return toasts.show(refusal, kind: :warning)
  }

  match direction {
    :undo => undo()
    :redo => redo()
  }
}

// A busy tab is given the presses that it missed before the other tabs' saves, and until then even
// its storage has the older register. One wait won't do, since it may run out while the tab is
// busy.
fn hear_from_other_tabs() {
  for _ in 0..4 { await sleep(25ms) }
  @slot.read_again()
}

fn undo() {
  var version = Version { register: @register, change: @last_change }
  if not @history.undo(edit version) { return }
  toasts.show("Undone: {@last_change}.", duration: 3s)
  restore(version)
}

fn redo() {
  var version = Version { register: @register, change: @last_change }
  if not @history.redo(edit version) { return }
  toasts.show("Redone: {version.change}.", duration: 3s)
  restore(version)
}

fn restore(version: Version) {
  @slot.set(version.register)
  @last_change = version.change
}

pub fn set_target(minutes: TargetMinutes) {
  change("Set the target to {words.duration(minutes * 60)}", it => it.target_minutes = minutes)
}

// Returns false, and says why, if the plug can't go there.
pub fn connect(id: StoreId, plug: Plug, outlet: Outlet) -> ignorable Bool {
  store = copy (@register.stores.get(id) else return false)
  description = "Plugged {words.plug(store, plug)} into {words.outlet(store, outlet)}"
  change_store_or_warn(id, description, it => it.connect(plug, outlet))
}

// The same for the plug in hand, which may also swap with the one that's there.
pub fn place(id: StoreId, plug: Plug, outlet: Outlet) -> Bool {
  store = copy (@register.stores.get(id) else return false)
  other = placing.displaced(store.wiring, plug, outlet) else return connect(id, plug, outlet)
  description = "Swapped {words.plug(store, plug)} and {words.plug(store, other)}"
  change_store_or_warn(id, description, it => placing.place(edit it, plug, outlet))
}

pub fn disconnect(id: StoreId, plug: Plug) {
  store = copy (@register.stores.get(id) else return)
  change_store_or_warn(id, "Unplugged {words.plug(store, plug)}", it => it.disconnect(plug))
}

// `name` is what the person agreed to remove. While they were being asked, another tab may have
// given its number to something else.
pub fn remove_item(id: StoreId, item: Id, name: Str) {
  change_store_or_warn(id, "Removed {name}", it => {
    if it.wiring.items.get(item)?.name != name { fail Refusal.missing }
    it.remove_item(item)
  })
}

pub fn add_service(id: StoreId, name: Name) {
  change_store_or_warn(id, "Added {name}", it => it.add_service(Service { name }))
}

pub fn set_needs(id: StoreId, service: Str, needs: [Id]) {
  change_store_or_warn(id, "Changed what {service} needs", it => it.set_needs(service, needs))
}

pub fn remove_service(id: StoreId, service: Str) {
  change_store_or_warn(id, "Removed {service}", it => it.remove_service(service))
}

pub fn add_lane(id: StoreId, name: LaneName) {
  change_store_or_warn(id, "Added {name}", it => it.add_lane(name))
}

pub fn rename_lane(id: StoreId, lane: Str, name: LaneName) {
  change_store_or_warn(id, "Renamed {lane} to {name}", it => it.rename_lane(lane, name))
}

pub fn set_lane_devices(id: StoreId, lane: Str, needs: [Id]) {
  change_store_or_warn(id, "Changed what {lane} needs", it => it.set_lane_devices(lane, needs))
}

pub fn remove_lane(id: StoreId, lane: Str) {
  change_store_or_warn(id, "Removed {lane}", it => it.remove_lane(lane))
}

pub fn set_lanes_needed(id: StoreId, needed: LanesNeeded) {
  change_store_or_warn(id, "Set the lanes needed to {needed}", it => it.set_lanes_needed(needed))
}

pub fn add_store(store: Store) -> StoreId {
  change("Added {store.name}", it => it.add(store))
  @register.stores.keys().last() else panic("a store was just added")
}

pub fn rename_store(id: StoreId, name: Name) {
  change_store_or_warn(id, "Renamed the store to {name}", it => it.rename(name))
}

// As for an item, the store has to be the one that was named.
pub fn remove_store(id: StoreId, name: Str) {
  change("Deleted {name}", it => {
    if it.stores.get(id)?.name != name { fail Refusal.missing }
    it.stores.retain((other, _) => other != id)
  }) catch refusal {
    warn_of(refusal)
  }
}

pub fn remove_all_stores() { change("Deleted all stores", it => it.stores.clear()) }

pub fn remove_samples() {
  change("Removed the sample stores", it => it.remove_samples())
}

pub fn replace_register(next: Register, description: Str) {
  change(description, it => it = copy next)
}
