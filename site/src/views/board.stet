// The wiring board: every item and cord, as they stand at one moment.
import ../layout { Card, Layout, Point, curve, outlet_point, plug_point }
import ../rules/equipment { Plug }
import ../rules/outage { Outage }
import ../rules/snapshot { Feed, Snapshot }
import ../rules/store { Store }
import ./badges { hue_of }
import ./cards { CardFace }

pub view Board(store: Store, outage: Outage, snapshot: Snapshot, marked: Plug?) {
  live layout = Layout.of(store.wiring)

  // Widths are shares of the board's, so it stretches to fill its panel.
  <div class="scroller">
    <div
      class="board"
      class.is-cut={snapshot.time is not none}
      style.height="{@layout.height}px"
      style.min-width="{@layout.width}px"
      style.max-width="{@layout.width * 3 / 2}px"
    >
      <svg
        viewBox="0 0 {@layout.width} {@layout.height}"
        preserveAspectRatio="none"
        aria-hidden="true"
      >
        for wire in @layout.wires {
          feed = snapshot.feed(store.wiring, wire.plug)
          <g
            class="wire"
            class.marked={marked == wire.plug}
            data-feed={feed_name(feed)}
            data-hue={feed_hue(outage, feed)}
          >
            <path d={curve(wire.points)}/>
            <path class="current" d={curve(wire.points)}/>
          </g>
        }
      </svg>
      for card in @layout.cards.values() {
        <div
          class="item"
          class.off={not snapshot.is_powered(store.wiring, card.id)}
          role="group"
          aria-label={store.name_of(card.id)}
          data-hue={hue_of(outage, card.id)}
          style.left="{share(card.left, @layout)}%"
          style.width="{share(card.width, @layout)}%"
          style.top="{card.top}px"
          style.height="{card.height}px"
        >
          <CardFace store={store} outage={outage} snapshot={snapshot} id={card.id}/>
          <Sockets store={store} card={card}/>
        </div>
      }
    </div>
  </div>
}

fn share(x: Int, layout: Layout) -> F64 { F64(x) * 100.0 / F64(layout.width) }

table feed_name(feed: Feed) -> Literal {
  :mains      => "mains"
  :battery(_) => "battery"
  :dead       => "dead"
}

fn feed_hue(outage: Outage, feed: Feed) -> Int? {
  if feed is :battery(id) { hue_of(outage, id) } else { none }
}

// A card's plugs are on its left edge, and its outlets on its right.
view Sockets(store: Store, card: Card) {
  item = store.wiring.items.get(card.id) else return

  for plug in item.kind.plugs(card.id) key plug {
    <span
      class="plug"
      class.loose={not store.wiring.plugs.has(plug)}
      style.top="{plug_point(card, item.kind, plug.cord).y - card.top}px"
    >
      if item.kind.has_cord(:b) { {plug.cord.name} }
    </span>
  }
  for outlet in item.kind.outlets(card.id) key outlet {
    <span
      class="outlet"
      class.surge={outlet.bank == :surge}
      class.taken={store.wiring.occupant(outlet) is not none}
      style.top="{outlet_point(card, item.kind, outlet).y - card.top}px"
    >
      if outlet.bank == :surge { "S" } else { "{outlet.number}" }
    </span>
  }
}
