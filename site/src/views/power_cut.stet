// Follows a power cut through one store.
import ../axis { Axis }
import ../rules/checkout { checkout_stop }
import ../rules/equipment { Id }
import ../rules/forecast { forecast }
import ../rules/moves { Move, suggest }
import ../rules/register { StoreId }
import ../rules/outage { Outage, Seconds }
import ../rules/outlook { checkout_outlook }
import ../rules/snapshot { Snapshot }
import ../rules/store { Store }
import ../saved
import ../story
import ../words
import ./advice { Advice }
import ./board { Board }
import ./player { Player }
import ./timeline { Timeline }

pub view PowerCut(id: StoreId, store: Store, on.edit: Id) {
  var time: Seconds? = none
  var is_playing = false
  var previewed: Move? = none
  live checkout = checkout_outlook(store, forecast(store.wiring))
  live suggestions = suggest(store, saved.target)

  // Everything but the advice is drawn from the store as it would be after the previewed move.
  live shown = with_move(store, @previewed)
  live outage = forecast(@shown.wiring)
  live axis = Axis.covering(saved.target, checkout_stop(@shown, @outage) else 0, @outage.end())
  live snapshot = Snapshot.at(@outage, @time)

  task end_stale_preview {
    restart on @suggestions

    @previewed = none
  }

  // In a narrow window the advice and the log are below the board, out of sight of what they
  // change.
  fn preview(move: Move?) {
    @previewed = move
    if move is not none { Window.scroll_into_view("player") }
  }

  fn jump_to(moment: Seconds) {
    (@time, @is_playing) = (moment, false)
    Window.scroll_into_view("player")
  }

  <div class="workspace">
    <section class="panel stage" class.dark={@time is not none} aria-label="Power cut">
      <Player axis={@axis} time={edit @time} is_playing={edit @is_playing}/>
      <Timeline store={@shown} outage={@outage} axis={@axis} time={@time}/>
      if @previewed is not none {
        <div class="board-bar active" role="status">
          <span><b>"Preview."</b>" This is the store after the move. Nothing has been saved."</span>
          <button class="small" on.click={@previewed = none}>"End preview"</button>
        </div>
      }
      <Board
        id={id}
        store={@shown}
        outage={@outage}
        snapshot={@snapshot}
        previewed={@previewed?.plug}
        on.edit={on.edit(value)}
      />
    </section>
    <aside>
      <Advice
        store={store}
        checkout={@checkout}
        suggestions={@suggestions}
        previewed={@previewed}
        on.preview={preview(value)}
        on.make={saved.connect(id, value.plug, value.to)}
      />
      <Events store={@shown} outage={@outage} time={@time} on.jump={jump_to(value)}/>
    </aside>
  </div>
}

fn with_move(store: Store, move: Move?) -> Store {
  var after = copy store
  if move is some(chosen) {
    after.connect(chosen.plug, chosen.to) catch _ { return store }
  }

  after
}

view Events(store: Store, outage: Outage, time: Seconds?, on.jump: Seconds) {
  live events = story.events(store, outage)

  <section class="panel">
    <h2>"What happens"</h2>
    <ol class="events">
      for entry in @events {
        at = entry.at
        <li class.later={time is some(now) and now < at}>
          <button class="link" aria-label="Go to {words.clock(at)}" on.click={on.jump(at)}>
            <b>{words.clock(at)}</b>
          </button>
          <div>
            <p>{entry.lines.join(" ")}</p>
            for name in entry.stopped_services { <span class="badge danger">"{name} down"</span> }
          </div>
        </li>
      }
    </ol>
  </section>
}
