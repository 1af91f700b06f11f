// Adding, renaming and deleting stores.
import icons { Icon }
import router
import unicode
import widgets/dialog
import widgets/menus
import ../rules/equipment { Name }
import ../rules/register { StoreId, is_same_name }
import ../rules/samples
import ../rules/store { Store }
import ../saved

pub view AddStore() {
  var is_open = false
  var start = "empty"

  fn add(name: Name) {
    var added = if @start == "typical" { samples.typical_store(name) } else { Store(name) }
    if @start.to_int() is some(id) and saved.register.stores.get(id) is some(model) {
      added = model.copy_named(name)
    }

    router.push("/stores/{saved.add_store(added)}")
  }

  <button class="primary" on.click={(@is_open, @start) = (true, "empty")}>
    <Icon name={icons.plus}/>"Add store"
  </button>
  if @is_open {
    <NameDialog
      title="Add a store"
      start=""
      objection={name => objection_to(name, none)}
      on.save={add(value)}
      on.close={@is_open = false}
    >
      <label>
        "Start with"
        <select value={edit @start}>
          <option value="empty">"No equipment"</option>
          <option value="typical">"A typical store's equipment"</option>
          <CopyOptions of_samples={false}/>
          if saved.register.has_samples() {
            <optgroup label="Samples"><CopyOptions of_samples={true}/></optgroup>
          }
        </select>
      </label>
    </NameDialog>
  }
}

view CopyOptions(of_samples: Bool) {
  for id, store in saved.register.stores {
    if store.is_sample == of_samples { <option value="{id}">"A copy of {store.name}"</option> }
  }
}

pub view StoreMenu(id: StoreId, name: Str) {
  var is_renaming = false

  <menus.Menu class="ghost icon small" aria-label="Store options">
    view label() { <Icon name={icons.ellipsis}/> }
    <menus.MenuItem on.click={@is_renaming = true}>"Rename store"</menus.MenuItem>
    <menus.MenuItem on.click={delete(id, name)}>"Delete store"</menus.MenuItem>
  </menus.Menu>
  if @is_renaming {
    <NameDialog
      title="Rename {name}"
      start={name}
      objection={typed => objection_to(typed, id)}
      on.save={saved.rename_store(id, value)}
      on.close={@is_renaming = false}
    ></NameDialog>
  }
}

action delete(id: StoreId, name: Text) {
  skip if running

  detail = "Its equipment and services go with it."
  if await dialog.confirm(
    "Delete {name}?",
    detail: detail,
    accept: "Delete",
    is_destructive: true,
  ) {
    router.replace("/")
    saved.remove_store(id, name)
  }
}

fn objection_to(name: Name, renamed: StoreId?) -> Text? {
  is_taken =
    saved.register.stores.any((id, store) => renamed != id and is_same_name(store.name, name))
  if is_taken { "There's already a store called {name}." } else { none }
}

// Asks for a name. `objection` says why one won't do.
pub view NameDialog(
  title: Str,
  start: Str,
  objection: fn(Name) -> Text?,
  children: view(),
  on.save: Name,
  on.close,
) {
  var typed: Text = start
  var problem: Text? = none

  fn save() {
    name = Name.of(copy unicode.trim(@typed)) else return complain("Give it a name.")
    if objection(name) is some(message) { return complain(message) }
    on.save(name)
    on.close()
  }

  fn complain(message: Str) { @problem = message }

  <dialog.AlertDialog aria-label={title} on.close={on.close()}>
    <form on.submit={save()} on.input={@problem = none}>
      <h2>{title}</h2>
      <label>"Name" <input autofocus maxlength="60" value={edit @typed}/></label>
      children()
      if @problem is some(message) { <p class="alert danger" role="alert">{message}</p> }
      <footer>
        <button type="button" on.click={on.close()}>"Cancel"</button>
        <button class="primary">"Save"</button>
      </footer>
    </form>
  </dialog.AlertDialog>
}
