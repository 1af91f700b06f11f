import ./rules/bench

fn are_apart(a: Card, b: Card) -> Bool {
  a.left + a.width <= b.left
    or b.left + b.width <= a.left
    or a.top + a.height <= b.top
    or b.top + b.height <= a.top
}

test "every item is drawn, clear of the others, and every cord runs clear from outlet to plug" (
  seed: u32,
) {
  wiring = bench.random_wiring(seed)
  layout = Layout.of(wiring)
  expect layout.cards.size == wiring.items.size and layout.wires.size == wiring.plugs.size
  for id, card in layout.cards {
    expect card.left + card.width <= layout.width and card.top + card.height <= layout.height
    expect layout.cards.all((other_id, other) => id == other_id or are_apart(card, other))
  }

  for wire in layout.wires {
    (from, to) = (layout.cards[wiring.plugs[wire.plug].item], layout.cards[wire.plug.item])
    (start, end) = (wire.points[0], wire.points[wire.points.size - 1])
    expect start.x == from.left + from.width and from.top < start.y < from.top + from.height
    expect end.x == to.left and to.top < end.y < to.top + to.height
    if wire.points is [_, enter, leave, _] {
      crossing = Card { id: -1, left: enter.x, top: enter.y, width: leave.x - enter.x, height: 1 }
      expect layout.cards.all((_, card) => are_apart(card, crossing))
    }
  }
}
