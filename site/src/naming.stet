// Asking for a name, as every form does: what's typed, and why it won't do.
import unicode
import ./rules/equipment { Id, Name }
import ./rules/register { Register, StoreId, is_same_name }
import ./rules/store { LaneName, Store }

// What's in a form's name field, and why the form was last refused. `objection` says why a name
// won't do.
pub helper name_entry(objection: fn(Name) -> Text?, start: Str = "") {
  pub var typed: Text = start
  pub var complaint: Text? = none

  pub fn set_typed(text: Str) { @typed = text }
  pub fn complain(message: Str) { @complaint = message }
  pub fn drop_complaint() { @complaint = none }

  // Returns the name without its outer spaces. If it won't do, this complains and returns none.
  pub fn accept() -> Name? {
    name = Name.of(copy unicode.trim(@typed))
    @complaint = if name is some(given) { objection(given) } else { "Give it a name." }
    if @complaint is none { name } else { none }
  }
}

// Each of these objects to a name that's taken. `renamed` is the store, item or lane that's being
// given the name, which may keep its own.

pub fn objection_to_store_name(register: Register, name: Name, renamed: StoreId? = none) -> Text? {
  is_taken = register.stores.any((id, store) => renamed != id and is_same_name(store.name, name))
  if is_taken { "There's already a store called {name}." } else { none }
}

pub fn objection_to_item_name(store: Store, name: Name, renamed: Id? = none) -> Text? {
  is_taken = store.wiring.items.any((id, item) => renamed != id and is_same_name(item.name, name))
  if is_taken { "This store already has something called {name}." } else { none }
}

// Services and lanes can't have each other's names.
pub fn objection_to_service_name(store: Store, name: Name, renamed: Str? = none) -> Text? {
  holder = try store.holder_of(name, renamed: renamed)
  "This store already has a {holder.name} called {name}."
}

pub fn objection_to_lane_name(store: Store, name: Name, renamed: Str? = none) -> Text? {
  if LaneName.of(name) is none { return "Give it a shorter name." }
  objection_to_service_name(store, name, renamed: renamed)
}
