// A store's services and checkout lanes, and the devices that each can't do without.
import icons { Icon }
import text_search
import widgets/combobox { MultiSelect, Option }
import ../naming { name_entry, objection_to_lane_name, objection_to_service_name }
import ../rules/equipment { Id, Name }
import ../rules/forecast { forecast, verdict }
import ../rules/outage { Outage }
import ../rules/outlook { blamed_for, outlook_of }
import ../rules/register { StoreId }
import ../rules/store { Lane, LaneName, LanesNeeded, Service, Store }
import ../saved
import ../words
import ./name_forms { NameDialog, NameInput }

pub view Services(id: StoreId, store: Store) {
  live outage = forecast(store.wiring)

  <section class="panel stack" tabindex="-1">
    <p class="muted">
      "List only what a service can't do without, since it stops as soon as any one of those does. If a few tills are enough to keep selling, give each a lane, and leave them off Checkout's own list."
    </p>
    for service in store.services key service.name {
      <Needs
        store={store}
        outage={@outage}
        service={service}
        on.change={saved.set_needs(id, service.name, value)}
      >
        if not service.is_checkout() {
          <RemoveButton
            label="Remove service {service.name}"
            on.click={saved.remove_service(id, service.name)}
          />
        }
      </Needs>
      if service.is_checkout() { <Lanes id={id} store={store} outage={@outage}/> }
    }
    <NewName
      noun="service"
      placeholder="Another service, such as Phones"
      objection={name => objection_to_service_name(store, name)}
      on.add={saved.add_service(id, value)}
    />
  </section>
}

view Lanes(id: StoreId, store: Store, outage: Outage) {
  live needed: LanesNeeded = store.lanes_needed

  <div class="lanes stack" role="group" aria-label="Checkout's lanes" tabindex="-1">
    if not store.lanes.is_empty() {
      <label class="needed">
        "Lanes needed"
        <input inputmode="numeric" value={@needed} on.change={saved.set_lanes_needed(id, value)}/>
      </label>
    }
    for lane in store.lanes key lane.name {
      <LaneNeeds id={id} store={store} outage={outage} lane={lane}/>
    }
    <NewName
      noun="lane"
      placeholder="A checkout lane, such as Lane {store.lanes.size + 1}"
      objection={name => objection_to_lane_name(store, name)}
      on.add={saved.add_lane(id, LaneName(value))}
    />
  </div>
}

view LaneNeeds(id: StoreId, store: Store, outage: Outage, lane: Lane) {
  var is_renaming = false

  <Needs
    store={store}
    outage={outage}
    service={lane}
    on.change={saved.set_lane_devices(id, lane.name, value)}
  >
    <button
      class="ghost icon"
      aria-label="Rename lane {lane.name}"
      data-tip="Rename"
      on.click={@is_renaming = true}
    >
      <Icon name={icons.pencil}/>
    </button>
    <RemoveButton label="Remove lane {lane.name}" on.click={saved.remove_lane(id, lane.name)}/>
  </Needs>
  if @is_renaming {
    <NameDialog
      title="Rename {lane.name}"
      start={lane.name}
      objection={name => objection_to_lane_name(store, name, renamed: lane.name)}
      on.save={saved.rename_lane(id, lane.name, LaneName(value))}
      on.close={@is_renaming = false}
    ></NameDialog>
  }
}

view RemoveButton(label: Str, ...button) {
  <button class="ghost icon" aria-label={label} data-tip="Remove" ...>
    <Icon name={icons.trash_2}/>
  </button>
}

// The row of a service or a lane, whose buttons are its children.
view Needs(store: Store, outage: Outage, service: Service, children: view(), on.change: List<Id>) {
  var search = ""
  live outlook = outlook_of(store, outage, service)
  live blamed = blamed_for(store, outage, service)
  live devices = options_for(store, outage.circuit.loads.map(load => load.device))

  <div
    class="service"
    role="group"
    aria-label={service.name}
    data-verdict={verdict(@outlook.stop(), saved.target).name}
  >
    <div>
      <h2>{service.name}</h2>
      <b class="lasts">
        match @outlook {
          :stops(seconds) => "Lasts {words.duration(seconds)}"
          :no_devices => "Needs nothing yet"
          :too_few_lanes(_, _) => "{words.verdict(:unknown)}"
        }
      </b>
    </div>
    <div>
      <MultiSelect
        aria-label="Devices for {service.name}"
        placeholder="Add a device"
        chosen={options_for(store, service.needs)}
        options={@devices.filter(device => text_search.contains(device.label, @search))}
        on.search={@search = value}
        on.change={on.change(value.filter_map(option => option.value.to_int()))}
      />
      if not @blamed.is_empty() {
        <small class="muted">"First to stop: {words.names(store, @blamed)}"</small>
      }
    </div>
    <div class="buttons">children()</div>
  </div>
}

fn options_for(store: Store, devices: [Id]) -> List<Option> {
  devices.map(device => Option { value: "{device}", label: store.name_of(device) })
}

view NewName(noun: Str, placeholder: Str, objection: fn(Name) -> Text?, on.add: Name) {
  live entry = name_entry(objection)

  fn add() {
    on.add(@entry.accept() else return)
    @entry.set_typed("")
  }

  <form class="new-name" on.submit={add()} on.input={@entry.drop_complaint()}>
    <NameInput aria-label="New {noun}" placeholder={placeholder} entry={@entry}/>
    <button><Icon name={icons.plus}/>"Add {noun}"</button>
    if @entry.complaint is some(message) { <p class="danger" role="alert">{message}</p> }
  </form>
}
