// Adding, renaming and deleting stores.
import icons { Icon }
import router
import widgets/dialog
import widgets/menus
import ../naming { objection_to_store_name }
import ../rules/equipment { Name }
import ../rules/register { StoreId }
import ../rules/samples
import ../rules/store { Store }
import ../saved
import ./name_forms { NameDialog }

pub view AddStore() {
  var is_open = false
  var start = "empty"

  fn add(name: Name) {
    var added = if @start == "typical" { samples.typical_store(name) } else { Store(name) }
    if @start.to_int() is some(id) and saved.register.stores.get(id) is some(model) {
      added = model.copy_named(name)
    }

    router.push("/stores/{saved.add_store(added)}")
  }

  <button class="primary" on.click={(@is_open, @start) = (true, "empty")}>
    <Icon name={icons.plus}/>"Add store"
  </button>
  if @is_open {
    <NameDialog
      title="Add a store"
      start=""
      objection={name => objection_to_store_name(saved.register, name)}
      on.save={add(value)}
      on.close={@is_open = false}
    >
      <label>
        "Start with"
        <select value={edit @start}>
          <option value="empty">"No equipment"</option>
          <option value="typical">"A typical store's equipment"</option>
          <CopyOptions of_samples={false}/>
          if saved.register.has_samples() {
            <optgroup label="Samples"><CopyOptions of_samples={true}/></optgroup>
          }
        </select>
      </label>
    </NameDialog>
  }
}

view CopyOptions(of_samples: Bool) {
  for id, store in saved.register.stores {
    if store.is_sample == of_samples { <option value="{id}">"A copy of {store.name}"</option> }
  }
}

pub view StoreMenu(id: StoreId, name: Str) {
  var is_renaming = false

  <menus.Menu class="ghost icon small" aria-label="Store options">
    view label() { <Icon name={icons.ellipsis}/> }
    <menus.MenuItem on.click={@is_renaming = true}>"Rename store"</menus.MenuItem>
    <menus.MenuItem on.click={delete(id, name)}>"Delete store"</menus.MenuItem>
  </menus.Menu>
  if @is_renaming {
    <NameDialog
      title="Rename {name}"
      start={name}
      objection={typed => objection_to_store_name(saved.register, typed, renamed: id)}
      on.save={saved.rename_store(id, value)}
      on.close={@is_renaming = false}
    ></NameDialog>
  }
}

action delete(id: StoreId, name: Text) {
  skip if running

  detail = "Its equipment and services go with it."
  if await dialog.confirm(
    "Delete {name}?",
    detail: detail,
    accept: "Delete",
    is_destructive: true,
  ) {
    router.replace("/")
    saved.remove_store(id, name)
  }
}
