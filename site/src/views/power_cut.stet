// Follows a power cut through one store.
import ../axis { Axis }
import ../rules/forecast { service_stop }
import ../rules/outage { Outage, Seconds }
import ../rules/snapshot { Snapshot }
import ../rules/store { Store }
import ../saved
import ../story
import ../words
import ./board { Board }
import ./player { Player }
import ./timeline { Timeline }

pub view PowerCut(store: Store, outage: Outage) {
  var time: Seconds? = none
  var is_playing = false
  live checkout = service_stop(outage, store.checkout().needs) else 0
  live axis = Axis.covering(saved.target, @checkout, outage.end())
  live snapshot = Snapshot.at(outage, @time)

  <div class="workspace">
    <section class="panel stage" class.dark={@time is not none} aria-label="Power cut">
      <Player axis={@axis} time={edit @time} is_playing={edit @is_playing}/>
      <Timeline store={store} outage={outage} axis={@axis} time={@time}/>
      <hr/>
      <Board store={store} outage={outage} snapshot={@snapshot}/>
    </section>
    <aside>
      <Events
        store={store}
        outage={outage}
        time={@time}
        on.jump={(@time, @is_playing) = (value, false)}
      />
    </aside>
  </div>
}

view Events(store: Store, outage: Outage, time: Seconds?, on.jump: Seconds) {
  live events = story.events(store, outage)

  <section class="panel">
    <h2>"What happens"</h2>
    <ol class="events">
      for entry in @events {
        at = entry.at
        <li class.later={time is some(now) and now < at}>
          <button class="link" aria-label="Go to {words.clock(at)}" on.click={on.jump(at)}>
            <b>{words.clock(at)}</b>
          </button>
          <div>
            <p>{entry.lines.join(" ")}</p>
            for name in entry.stopped_services { <span class="badge danger">"{name} down"</span> }
          </div>
        </li>
      }
    </ol>
  </section>
}
