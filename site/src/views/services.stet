// A store's services, and the devices that each can't do without.
import icons { Icon }
import text_search
import unicode
import widgets/combobox { MultiSelect, Option }
import ../rules/checkout { first_to_stop_checkout, stop_of }
import ../rules/equipment { Id, Name }
import ../rules/forecast { first_to_stop, forecast, verdict }
import ../rules/outage { Outage }
import ../rules/register { StoreId, is_same_name }
import ../rules/store { Service, Store, checkout_name }
import ../saved
import ../words

pub view Services(id: StoreId, store: Store) {
  live outage = forecast(store.wiring)

  <section class="panel stack" tabindex="-1">
    <p class="muted">
      "List only what a service can't do without, since it stops as soon as any one of those does. If one till is enough to keep selling, list one."
    </p>
    for service in store.services key service.name {
      <ServiceNeeds id={id} store={store} outage={@outage} service={service}/>
    }
    <NewService id={id} store={store}/>
  </section>
}

view ServiceNeeds(id: StoreId, store: Store, outage: Outage, service: Service) {
  var search = ""
  live stop = stop_of(store, outage, service)
  live weakest = blamed_for(store, outage, service)
  live devices = options_for(store, outage.circuit.loads.map(load => load.device))

  <div
    class="service"
    role="group"
    aria-label={service.name}
    data-verdict={verdict(@stop, saved.target).name}
  >
    <div>
      <h2>{service.name}</h2>
      <b class="lasts">
        if @stop is some(seconds) { "Lasts {words.duration(seconds)}" } else { "Needs nothing yet" }
      </b>
    </div>
    <div>
      <MultiSelect
        aria-label="Devices for {service.name}"
        placeholder="Add a device"
        chosen={options_for(store, service.needs)}
        options={@devices.filter(device => text_search.contains(device.label, @search))}
        on.search={@search = value}
        on.change={saved.set_needs(
          id,
          service.name,
          value.filter_map(option => option.value.to_int()),
        )}
      />
      if not @weakest.is_empty() {
        <small class="muted">"First to stop: {words.names(store, @weakest)}"</small>
      }
    </div>
    if service.name != checkout_name {
      <button
        class="ghost icon"
        aria-label="Remove service {service.name}"
        data-tip="Remove"
        on.click={saved.remove_service(id, service.name)}
      >
        <Icon name={icons.trash_2}/>
      </button>
    }
  </div>
}

fn blamed_for(store: Store, outage: Outage, service: Service) -> List<Id> {
  loads = if service.name == checkout_name {
    first_to_stop_checkout(store, outage)
  } else {
    first_to_stop(outage, service.needs)
  }

  loads.map(load => load.device)
}

fn options_for(store: Store, devices: [Id]) -> List<Option> {
  devices.map(device => Option { value: "{device}", label: store.name_of(device) })
}

view NewService(id: StoreId, store: Store) {
  var typed = ""
  var problem: Text? = none

  fn add() {
    name = Name.of(copy unicode.trim(@typed)) else return complain("Give it a name.")
    if store.services.any(service => is_same_name(service.name, name)) {
      return complain("This store already has a service called {name}.")
    }

    saved.add_service(id, name)
    @typed = ""
  }

  fn complain(message: Str) { @problem = message }

  <form class="new-service" on.submit={add()} on.input={@problem = none}>
    <input
      aria-label="New service"
      placeholder="Another service, such as Phones"
      maxlength="60"
      value={edit @typed}
    />
    <button><Icon name={icons.plus}/>"Add service"</button>
    if @problem is some(message) { <p class="danger" role="alert">{message}</p> }
  </form>
}
