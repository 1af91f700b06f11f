// A store's equipment as a list, to search, edit and remove from.
import fields
import icons { Icon }
import extra/data_table { DataTable, actions_column, column }
import widgets/dialog
import ../item_draft { sort_of }
import ../rules/equipment { Id, Kind }
import ../rules/forecast { forecast, service_stop }
import ../rules/outage { Seconds }
import ../rules/register { StoreId }
import ../rules/store { Store }
import ../saved
import ../words
import ./badges { KindIcon }

data Line {
  id: Id,
  name: Text,
  sort: Text,
  details: Text,
  plugged_into: Text,
  needed_by: Text,
  lasts: Seconds?,
}

Line is fields.Fields { writes_null = true }

pub view EquipmentTable(id: StoreId, store: Store, on.edit: Id) {
  live lines = lines_of(store)
  live columns = [
    column("name", "Name"),
    column("sort", "Kind", filter: true),
    column("details", "Details", sortable: false),
    column("plugged_into", "Plugged into"),
    column("needed_by", "Needed by"),
    column("lasts", "Runs for", searchable: false),
    actions_column("Actions", width: 96),
  ]
  live table = data_table.table(@lines, line => "{line.id}", @columns)

  <section class="panel">
    <DataTable
      table={@table}
      label="Equipment"
      empty="Nothing has been recorded yet. Start with a wall socket."
    >
      view cell(line, field) {
        item = store.wiring.items.get(line.id) else return
        match field {
          "name" => <b class="name"><KindIcon kind={item.kind}/>{line.name}</b>
          "lasts" => if line.lasts is some(seconds) {
            <span class="lasts">{words.duration(seconds)}</span>
          }
          "actions" => <div class="actions">
            <button
              class="ghost icon small"
              aria-label="Edit {line.name}"
              data-tip="Edit"
              on.click={on.edit(line.id)}
            >
              <Icon name={icons.pencil}/>
            </button>
            <button
              class="ghost icon small"
              aria-label="Remove {line.name}"
              data-tip="Remove"
              on.click={remove(id, store, line.id)}
            >
              <Icon name={icons.trash_2}/>
            </button>
          </div>
          else => <span class="wraps">{@table.cell_text(line, field)}</span>
        }
      }
    </DataTable>
  </section>
}

fn lines_of(store: Store) -> List<Line> {
  outage = forecast(store.wiring)
  store.wiring.items.map((id, item) => Line {
    id,
    name: item.name,
    sort: sort_of(item.kind).label,
    details: details(item.kind),
    plugged_into: item.kind.plugs(id).map(plug => words.place_of(store, plug)).join(", "),
    needed_by: needers(store, id).join(", "),
    lasts: service_stop(outage, [id]),
  })
}

fn needers(store: Store, id: Id) -> List<Text> {
  store.services_needing(id) + store.lanes_needing(id)
}

fn details(kind: Kind) -> Text {
  match kind {
    :wall(outlets) | :strip(outlets) => outlets.with_noun("outlet", "outlets")
    :device(device) =>
      "{device.watts.with_commas()} W{if device.has_two_cords { ", two cords" } else { "" }}"
    :battery(battery) => "{battery.watt_hours.with_commas()} Wh at {battery.health}% health, up to {battery.rated_watts.with_commas()} W"
  }
}

action remove(id: StoreId, store: Store, item: Id) {
  skip if running

  name = copy store.name_of(item)
  effects = effects_of_removing(store, item)
  if not effects.is_empty() {
    if not await dialog.confirm(
      "Remove {name}?",
      detail: effects,
      accept: "Remove",
      is_destructive: true,
    ) {
      return
    }
  }

  saved.remove_item(id, item, name)
}

fn effects_of_removing(store: Store, item: Id) -> Text {
  if store.lists(item) {
    return "{words.list(needers(store, item))} will be assessed without it."
  }

  fed = store.wiring.plugs.filter((_, outlet) => outlet.item == item).keys()
  if fed.is_empty() { return "" }
  "{words.list(fed.map(plug => words.plug(store, plug)))} will be left unplugged."
}
