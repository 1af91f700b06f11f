// The plugs and outlets on a card. A plug is moved or swapped by dragging it, or by two clicks.
import icons { Icon }
import widgets/toasts
import ../layout { Card, outlet_point, plug_point }
import ../rules/equipment { Outlet, Plug }
import ../rules/placing { checkout_after, swap_partner }
import ../rules/register { StoreId }
import ../rules/store { Store }
import ../saved
import ../words

// A plug stays where it is until it's put somewhere else, so letting go of one changes nothing.
pub data Hand { held: Plug? = none, dragged: Plug? = none, over: Outlet? = none }

// Undo or another tab may have removed the plug meanwhile.
pub fn Hand.carried(self, store: Store) -> Plug? {
  plug = @dragged else try @held
  if store.wiring.items.get(plug.item)?.kind.has_cord(plug.cord) == true { plug } else { none }
}

// A card's plugs are on its left edge, and its outlets on its right.
pub view Sockets(id: StoreId, store: Store, card: Card, edit hand: Hand) {
  live carried = @hand.carried(store)

  fn put_in(outlet: Outlet) {
    plug = @carried else return
    if saved.place(id, plug, outlet) { @hand = Hand {} }
  }

  fn click(outlet: Outlet) {
    if @carried is not none { return put_in(outlet) }
    @hand.held = store.wiring.occupant(outlet)
    if @hand.held is none {
      toasts.show("Pick up a plug first, and then choose its outlet.")
    }
  }

  item = store.wiring.items.get(card.id) else return

  for plug in item.kind.plugs(card.id) key plug {
    <button
      class="plain plug"
      class.loose={not store.wiring.plugs.has(plug)}
      aria-label="Plug of {words.plug(store, plug)}"
      aria-pressed={@carried == plug}
      data-tip={words.place_of(store, plug)}
      data-tip-side="left"
      style.top="{plug_point(card, item.kind, plug.cord).y - card.top}px"
      on.pointerdown={if event.button == 0 and not event.touch { @hand.dragged = plug }}
      on.click={@hand = Hand { held: if @hand.held == plug { none } else { plug } }}
    >
      if item.kind.has_cord(:b) { {plug.cord.name} } else { <Icon name={icons.plug}/> }
    </button>
  }
  for outlet in item.kind.outlets(card.id) key outlet {
    occupant = store.wiring.occupant(outlet)

    // Tab is released on the outlet that it leads to. The focus won't do in its place, since a
    // finger brings that too, and more words in the bar could cover the outlet that's under it.
    <button
      class="plain outlet"
      class.surge={outlet.bank == :surge}
      class.taken={occupant is not none}
      class.open={
        occupant is none and @carried is some(plug) and store.wiring.objection(plug, outlet) is none
      }
      class.swappable={
        @carried is some(plug) and swap_partner(store.wiring, plug, outlet) is not none
      }
      aria-label={words.outlet(store, outlet)}
      data-tip={describe(store, outlet, occupant)}
      data-tip-side="right"
      style.top="{outlet_point(card, item.kind, outlet).y - card.top}px"
      on.pointerenter={if not event.touch { @hand.over = outlet }}
      on.pointerleave={@hand.over = none}
      on.keyup={@hand.over = outlet}
      on.blur={if @hand.over == outlet { @hand.over = none }}
      on.pointerup={if @hand.dragged is not none { put_in(outlet) }}
      on.click={click(outlet)}
    >
      if outlet.bank == :surge { "S" } else { "{outlet.number}" }
    </button>
  }
}

fn describe(store: Store, outlet: Outlet, occupant: Plug?) -> Text {
  holds = if occupant is some(plug) { words.plug(store, plug) } else { "Free" }
  if outlet.bank == :surge { "{holds} (surge only, with no backup)" } else { holds }
}

// Says how to move a plug, and then offers what else can be done with the one in hand.
pub view HandBar(id: StoreId, store: Store, edit hand: Hand) {
  <div class="board-bar" class.covered={@hand.carried(store) is not none}>
    <span class="muted">
      "To move a plug, drag it to an outlet, or click one and then the other. If it's taken, the two plugs swap. Grey cords have no battery behind them."
      <span class="narrow-only">" The board scrolls sideways."</span>
    </span>
  </div>
  if @hand.carried(store) is some(plug) {
    <div class="board-bar active">
      <span role="status">
        "Choose an outlet for " <b>{words.plug(store, plug)}</b> "."
        if @hand.over is some(outlet) and swap_partner(store.wiring, plug, outlet) is some(other) {
          " Swaps with " <b>{words.plug(store, other)}</b> "."
        }
        if @hand.over is some(outlet) and checkout_after(store, plug, outlet) is some(stop) {
          " With this one, checkout lasts " <b>{words.duration(stop)}</b> "."
        }
      </span>
      if @hand.dragged is none {
        if store.wiring.plugs.has(plug) {
          <button
            class="small"
            on.click={
              saved.disconnect(id, plug)
              @hand = Hand {}
            }
          >
            "Unplug"
          </button>
        }
        <button class="small" on.click={@hand = Hand {}}>"Cancel"</button>
      }
    </div>
  }
}
