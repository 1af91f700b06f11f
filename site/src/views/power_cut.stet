// Follows a power cut through one store.
import ../rules/outage { Outage }
import ../rules/store { Store }
import ../story
import ../rules/snapshot { Snapshot }
import ../words
import ./board { Board }

pub view PowerCut(store: Store, outage: Outage) {
  live snapshot = Snapshot.at(outage, none)

  <div class="workspace">
    <section class="panel"><Board store={store} outage={outage} snapshot={@snapshot}/></section>
    <aside><Events store={store} outage={outage}/></aside>
  </div>
}

view Events(store: Store, outage: Outage) {
  <section class="panel">
    <h2>"What happens"</h2>
    <ol class="events">
      for event in story.events(store, outage) {
        <li>
          <b>{words.clock(event.at)}</b>
          <div>
            <p>{event.lines.join(" ")}</p>
            for name in event.stopped_services { <span class="badge danger">"{name} down"</span> }
          </div>
        </li>
      }
    </ol>
  </section>
}
