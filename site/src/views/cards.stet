// What each item's card says on the wiring board.
import ../rules/equipment { Battery, Device, Id }
import ../rules/forecast { service_stop, verdict }
import ../rules/outage { Outage }
import ../rules/snapshot { Snapshot }
import ../rules/store { Store }
import ../saved
import ../words
import ./badges { KindIcon }

pub view CardFace(store: Store, outage: Outage, snapshot: Snapshot, id: Id) {
  item = store.wiring.items.get(id) else return

  match item.kind {
    :device(device) => <DeviceFace store={store} outage={outage} id={id} device={device}/>
    :battery(battery) => <div class="supply">
      <b><KindIcon kind={item.kind}/><span>{item.name}</span></b>
      <Gauge snapshot={snapshot} id={id} battery={battery}/>
    </div>
    :wall(_) | :strip(_) => <div class="supply">
      <KindIcon kind={item.kind}/>
      <b><span>{item.name}</span></b>
    </div>
  }
}

view DeviceFace(store: Store, outage: Outage, id: Id, device: Device) {
  live stop = service_stop(outage, [id])
  live is_on_checkout = store.checkout().needs.has(id)
  live lanes = store.lanes_needing(id)
  live is_needed = @is_on_checkout or not @lanes.is_empty()

  item = store.wiring.items.get(id) else return

  <div class="device" data-verdict={if @is_needed { verdict(@stop, saved.target).name }}>
    <KindIcon kind={item.kind}/>
    <div>
      <b>{item.name}</b>
      <small>
        "{device.watts.with_commas()} W" if @is_on_checkout { " · checkout" }
        if not @lanes.is_empty() { " · {@lanes.join(", ")}" }
      </small>
    </div>
    <span class="lasts">{words.duration(@stop else 0)}</span>
  </div>
}

view Gauge(snapshot: Snapshot, id: Id, battery: Battery) {
  live percent = snapshot.percent.get(id) else 0

  <div class="gauge"><i style.width="{@percent}%"></i><span>"{@percent}%"</span></div>
  <div class="notes">
    <small class="reading">{reading(snapshot, id, battery)}</small>
    if battery.health < 100 { <small class="health">"{battery.health}% health"</small> }
  </div>
}

fn reading(snapshot: Snapshot, id: Id, battery: Battery) -> Text {
  if snapshot.failures.first_where(failure => failure.battery == id) is some(failure) {
    watts = failure.overload else return "Empty"
    return "Overloaded at {watts.with_commas()} W"
  }

  if not snapshot.working.has(id) { return "Not charging" }
  "{(snapshot.watts.get(id) else 0).with_commas()} of {battery.rated_watts.with_commas()} W"
}
