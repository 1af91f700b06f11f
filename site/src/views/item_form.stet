// The dialog for adding an item or changing one.
import ../item_draft { Editing, ItemDraft, Outdated, outlets_for }
import ../naming { name_entry, objection_to_item_name }
import ../rules/circuit { route_to }
import ../rules/equipment { Id, Outlet, Role }
import ../rules/register { StoreId }
import ../rules/store { Store }
import ../rules/wiring { Refusal }
import ../saved
import ../words
import ./name_forms { EntryDialog }

pub view ItemForm(id: StoreId, store: Store, editing: Editing, on.close) {
  var draft = editing.start
  live entry = name_entry(
    name => objection_to_item_name(store, name, renamed: editing.item),
    start: editing.start.name,
  )
  live title = if editing.item is none {
    "Add a {editing.start.sort.noun}"
  } else {
    "Edit {editing.start.name}"
  }

  fn save() {
    name = @entry.accept() else return
    item = @draft.item(name) else return @entry.complain("Fill in every number.")
    (opened, filled) = (copy editing, copy @draft)
    description = if editing.item is none { "Added {name}" } else { "Changed {name}" }
    saved.change_store_or_fail(
      id,
      description,
      it => opened.save(edit it, filled, item),
    ) catch failure {
      return @entry.complain(match failure {
        Refusal(refusal) => explain(refusal)
        Outdated(_) =>
          "Another tab has changed this since you opened it. Cancel, and open it again."
      })
    }

    on.close()
  }

  <EntryDialog
    class="item-form"
    title={@title}
    entry={@entry}
    on.submit={save()}
    on.close={on.close()}
  >
    match @draft.sort {
      :device => <DeviceFields draft={edit @draft}/>
      :battery => <BatteryFields draft={edit @draft}/>
      :strip | :wall => <label>
        "Outlets" <input inputmode="numeric" value={edit @draft.outlets}/>
      </label>
    }
    if @draft.has_two_cords {
      <OutletField
        label="Cord A is in"
        store={store}
        item={editing.item}
        outlet={edit @draft.outlet_a}
      />
      <OutletField
        label="Cord B is in"
        store={store}
        item={editing.item}
        outlet={edit @draft.outlet_b}
      />
    } else if @draft.sort != :wall {
      <OutletField
        label="Plugged into"
        wants_backup={@draft.sort != :battery}
        store={store}
        item={editing.item}
        outlet={edit @draft.outlet_a}
      />
    }
  </EntryDialog>
}

table explain(refusal: Refusal) -> Str {
  :in_use       => "That would take away an outlet that holds a plug. Move the plug first."
  :outlet_taken => "An outlet holds one plug, so give each cord a free outlet of its own."
  else          => words.refusal(refusal)
}

view DeviceFields(edit draft: ItemDraft) {
  <div class="pair">
    <label>
      "Power in watts"
      <input aria-label="Power in watts" inputmode="numeric" value={edit @draft.watts}/>
      <small>"All that it draws, over both cords."</small>
    </label>
    <label>
      "Type"
      <select value={edit @draft.role}>
        for role in Role.all { <option value={role.name}>{words.role(role)}</option> }
      </select>
    </label>
  </div>
  <label><input type="checkbox" checked={edit @draft.has_two_cords}/>"It has two cords"</label>
}

view BatteryFields(edit draft: ItemDraft) {
  <div class="pair">
    <label>
      "Usable energy in Wh"
      <input aria-label="Usable energy in Wh" inputmode="numeric" value={edit @draft.watt_hours}/>
      <small>"From the runtime chart: 300 W for 20 minutes is 100 Wh."</small>
    </label>
    <label>
      "Health in %"
      <input aria-label="Health in %" inputmode="numeric" value={edit @draft.health}/>
      <small>"How much of that it still holds."</small>
    </label>
  </div>
  <label>
    "Rating in watts"
    <input aria-label="Rating in watts" inputmode="numeric" value={edit @draft.watts}/>
    <small>"It shuts down above this load."</small>
  </label>
  <div class="pair">
    <label>"Outlets with backup" <input inputmode="numeric" value={edit @draft.outlets}/></label>
    <label>
      "Surge-only outlets" <input inputmode="numeric" value={edit @draft.surge_outlets}/>
    </label>
  </div>
}

view OutletField(
  label: Str,
  store: Store,
  item: Id?,
  edit outlet: Outlet?,
  wants_backup: Bool = true,
) {
  live choices = outlets_for(store, item)
  live chosen = @outlet.map(key_of) else ""

  <label>
    {label}
    <select
      value={@chosen}
      on.change={@outlet = @choices.first_where(choice => key_of(choice) == value)}
    >
      <option value="">"Nothing"</option>
      for choice in @choices key choice {
        <option value={key_of(choice)}>
          {words.outlet(store, choice)}
          if wants_backup and route_to(store.wiring, choice).is_empty() { " (no backup)" }
        </option>
      }
    </select>
  </label>
}

fn key_of(outlet: Outlet) -> Text { "{outlet.item}-{outlet.bank.name}-{outlet.number}" }
