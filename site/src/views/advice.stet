// The plug moves that would help a store, each of which can be previewed or made.
import icons { Icon }
import ../rules/costs { Cut, interrupted_by, left_on_one_battery, unlisted_cuts }
import ../rules/moves { Move }
import ../rules/outage { Seconds }
import ../rules/outlook { Outlook }
import ../rules/store { Store }
import ../rules/wiring { Wiring, moved }
import ../saved
import ../words

const shown_at_first = 2
const double_press_ms = 500.0

// `checkout` is how things stand before any move.
pub view Advice(
  store: Store,
  checkout: Outlook,
  suggestions: [Move],
  previewed: Move?,
  on.preview: Move?,
  on.make: Move,
) {
  var shows_all = false
  live shown = if @shows_all {
    suggestions.list()
  } else {
    suggestions.first_items(shown_at_first).list()
  }

  <section class="panel">
    <h2>"Plug moves that would help"</h2>
    if suggestions.is_empty() { <p class="muted">{why_none(checkout)}</p> }
    <ol class="moves" tabindex="-1">
      for move in @shown key move.plug {
        <Suggestion
          store={store}
          now={checkout.stop() else 0}
          move={move}
          is_previewed={previewed == move}
          on.preview={on.preview(value)}
          on.make={on.make(move)}
        />
      }
    </ol>
    if suggestions.size > shown_at_first {
      <button class="link more" on.click={@shows_all = not @shows_all}>
        if @shows_all { "Show fewer" } else { "Show all {suggestions.size} moves" }
      </button>
    }
  </section>
}

fn why_none(checkout: Outlook) -> Text {
  match checkout {
    :no_devices => "These appear once checkout has its devices."
    :too_few_lanes(_, _) => "These appear once enough lanes have devices."
    :stops(stop) if stop >= saved.target => "No single move would add another minute."
    :stops(_) => "No single move would add a minute. Look at a larger or newer battery, or at adding a strip if the outlets are full."
  }
}

view Suggestion(
  store: Store,
  now: Seconds,
  move: Move,
  is_previewed: Bool,
  on.preview: Move?,
  on.make,
) {
  var last_press: F64? = none
  live title = words.move(store, move)
  live after = moved(store.wiring, move.plug, move.to) else panic("a suggested move can be made")
  live cuts = move.cuts + unlisted_cuts(store, @after)

  // The page drops the rest of a double click if another button has come under it. But this one
  // stays if the plug has a next move. Not every browser counts taps, so their times are compared
  // too.
  fn record(press: PointerEvent) {
    is_soon = @last_press is some(last) and press.time_stamp - last < double_press_ms
    @last_press = press.time_stamp
    if press.click_count <= 1 and not is_soon { on.make() }
  }

  <li class="move" class.previewed={is_previewed}>
    <h3>{@title}</h3>
    <p class="outcome">
      if move.is_first_step() {
        "A first step. Checkout would still be held back by {words.names(store, move.in_the_way)}."
      } else {
        "Checkout: {words.duration(now)} → "
        <b class.success={move.checkout >= saved.target}>{words.duration(move.checkout)}</b>
        if move.checkout < saved.target { ", still short of the target" }
      }
    </p>
    <ul class="cautions">
      if not @cuts.is_empty() {
        <li class.warning={@cuts.any(cut => cut.stop < saved.target)}>
          <Icon name={icons.triangle_alert}/><span>{describe_cuts(@cuts)}</span>
        </li>
      }
      for caution in cautions(store, move, @after) {
        <li><Icon name={icons.info}/><span>{caution}</span></li>
      }
    </ul>
    <div class="row">
      <button class="small" aria-label="Record: {@title}" on.click={record(event)}>
        <Icon name={icons.check}/>"Record this move"
      </button>
      <button
        class="small ghost"
        aria-label="Preview: {@title}"
        aria-pressed={is_previewed}
        on.click={on.preview(if is_previewed { none } else { move })}
      >
        <Icon name={icons.eye}/>"Preview"
      </button>
    </div>
  </li>
}

fn cautions(store: Store, move: Move, after: Wiring) -> List<Text> {
  var found = List<Text>()
  exposed = left_on_one_battery(store.wiring, after)
  if not exposed.is_empty() {
    found.push("Leaves {words.names(store, exposed)} on one battery.")
  }

  interrupted = interrupted_by(store.wiring, move.plug)
  if not interrupted.is_empty() { found.push("Restarts {words.names(store, interrupted)}.") }
  if not move.is_nearby {
    found.push("It's on another wall socket, so check that the cord reaches.")
  }

  found
}

fn describe_cuts(cuts: [Cut]) -> Text {
  parts = cuts.map(cut => "{cut.name} to {words.duration(cut.stop)}")
  "Cuts {words.list(parts)}."
}
