// The wiring board: every item and cord, as they stand at one moment.
import ../layout { Layout, Point, curve, plug_point }
import ../rules/equipment { Id, Plug }
import ../rules/outage { Outage }
import ../rules/register { StoreId }
import ../rules/snapshot { Feed, Snapshot }
import ../rules/store { Store }
import ../words
import ./badges { hue_of }
import ./cards { CardFace }
import ./sockets { Hand, HandBar, Sockets }

const widest_phone = 960

// While a move is previewed, `store` isn't what's saved, so the board can't be changed.
pub view Board(
  id: StoreId,
  store: Store,
  outage: Outage,
  snapshot: Snapshot,
  previewed: Plug?,
  on.edit: Id,
) {
  var hand = Hand {}
  var pointer: Point? = none
  live layout = Layout.of(store.wiring)
  live carried = @hand.carried(store)

  task let_go_at_escape {
    run while @carried is not none

    await Window.wait_for_key("Escape")
    @hand = Hand {}
  }

  // The board itself can't tell when a drag ends, since tooltips and toasts lie over it and are no
  // part of it.
  task let_go_at_release {
    run while @hand.dragged is not none

    await Window.wait_for(["pointerup", "pointercancel"])
    (@hand.dragged, @pointer) = (none, none)
  }

  task let_go_at_preview {
    run while previewed is not none

    @hand = Hand {}
  }

  // A phone can't show the whole board, and the devices are in its last column. One that's on
  // its side may have room until it's turned upright.
  task open_on_the_devices {
    run while not outage.circuit.loads.is_empty()
    restart on id

    await next_draw()
    while Window.size().0 >= min(@layout.width, widest_phone) { await Window.wait_for(["resize"]) }
    Window.scroll("board", @layout.width, 0)
  }

  fn follow(move: PointerEvent) {
    x = (move.x * F64(@layout.width) / max(move.width, 1.0)).to_int_clamped(0, @layout.width)
    y = move.y.to_int_clamped(0, @layout.height)
    @pointer = if @carried is none or move.touch { none } else { Point { x, y } }
  }

  if previewed is none { <HandBar id={id} store={store} hand={edit @hand}/> }
  <div id="board" class="scroller">
    <div
      class="board"
      class.is-cut={snapshot.time is not none}
      inert={previewed is not none}
      style.height="{@layout.height}px"
      style.min-width="{@layout.width}px"
      style.max-width="{@layout.width * 3 / 2}px"
      on.pointermove={follow(event)}
      on.pointerleave={if @hand.dragged is none { @pointer = none }}
    >
      <svg
        viewBox="0 0 {@layout.width} {@layout.height}"
        preserveAspectRatio="none"
        aria-hidden="true"
      >
        for wire in @layout.wires {
          feed = snapshot.feed(store.wiring, wire.plug)
          <g
            class="wire"
            class.marked={previewed == wire.plug}
            class.lifted={@carried == wire.plug}
            data-feed={feed_name(feed)}
            data-hue={feed_hue(outage, feed)}
          >
            <path d={curve(wire.points)}/>
            <path class="current" d={curve(wire.points)}/>
          </g>
        }
        if @carried is some(plug) and @pointer is some(point) {
          <path class="in-hand" d={cord_in_hand(store, @layout, plug, point)}/>
        }
      </svg>
      // Widths are shares of the board's, so that it stretches to fill its panel.
      for card in @layout.cards.values() {
        <div
          class="item"
          class.off={not snapshot.is_powered(store.wiring, card.id)}
          role="group"
          aria-label={store.name_of(card.id)}
          data-hue={hue_of(outage, card.id)}
          style.left="{share(card.left, @layout)}%"
          style.width="{share(card.width, @layout)}%"
          style.top="{card.top}px"
          style.height="{card.height}px"
        >
          <CardFace store={store} outage={outage} snapshot={snapshot} id={card.id}/>
          <button
            class="plain edit"
            aria-label="Edit {store.name_of(card.id)}"
            data-tip={lanes_tip(store, card.id)}
            disabled={@carried is not none}
            on.click={on.edit(card.id)}
          ></button>
          <Sockets id={id} store={store} card={card} hand={edit @hand}/>
        </div>
      }
    </div>
  </div>
}

// A card may not have room for all of a device's lanes.
fn lanes_tip(store: Store, id: Id) -> Text? {
  lanes = store.lanes_needing(id)
  if lanes.is_empty() { none } else { "In {words.list(lanes)}" }
}

fn cord_in_hand(store: Store, layout: Layout, plug: Plug, pointer: Point) -> Text {
  curve([
    pointer,
    plug_point(layout.cards[plug.item], store.wiring.items[plug.item].kind, plug.cord),
  ])
}

fn share(x: Int, layout: Layout) -> F64 { F64(x) * 100.0 / F64(layout.width) }

table feed_name(feed: Feed) -> Literal {
  :mains      => "mains"
  :battery(_) => "battery"
  :dead       => "dead"
}

fn feed_hue(outage: Outage, feed: Feed) -> Int? {
  if feed is :battery(id) { hue_of(outage, id) } else { none }
}
