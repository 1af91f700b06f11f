// Follows a power cut through one store.
import ../rules/outage { Outage }
import ../rules/store { Store }
import ../story
import ../words

pub view PowerCut(store: Store, outage: Outage) {
  <Events store={store} outage={outage}/>
}

view Events(store: Store, outage: Outage) {
  <section class="panel">
    <h2>"What happens"</h2>
    <ol class="events">
      for event in story.events(store, outage) {
        <li>
          <b>{words.clock(event.at)}</b>
          <div>
            <p>{event.lines.join(" ")}</p>
            for name in event.stopped_services { <span class="badge danger">"{name} down"</span> }
          </div>
        </li>
      }
    </ol>
  </section>
}
