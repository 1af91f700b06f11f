// Lays a store's wiring out from left to right: wall sockets, then batteries and strips, and then
// devices. Each supply has a band of its own for all that it feeds, so no cord runs behind a card.
import ./rules/equipment { Cord, Id, Kind, Outlet, Plug }
import ./rules/wiring { Wiring }

const wall_width = 104
const supply_width = 152
const device_width = 228
const column_gap = 46
const device_height = 42
const row_gap = 8
const outlet_pitch = 22
const crossing_height = 14
const margin = 4

pub data Point { x: Int, y: Int }
pub data Card { key id: Id, left: Int, top: Int, width: Int, height: Int }

// A cord passes through its points in order, from the outlet to the plug.
pub data Wire { key plug: Plug, points: List<Point> }

pub data Layout { width: Int, height: Int, cards: Map<Id, Card>, wires: List<Wire> }

// Where things go from top to bottom. A crossing is the level at which a cord passes the columns
// that it skips.
type Rows {
  bottom: Int = margin,
  tops: Map<Id, Int> = Map(),
  columns: Map<Id, Int> = Map(),
  crossings: Map<Plug, Int> = Map(),
}

pub fn Layout.of(wiring: Wiring) -> Layout {
  rows = stack(wiring)
  device_column = max(rows.columns.values().max() else 0, 1) + 1
  cards = Map.of(wiring.items.keys(), id => {
    kind = wiring.items[id].kind
    left = left_of(rows.columns.get(id) else device_column)
    (id, Card { id, left, top: rows.tops[id], width: width_of(kind), height: height_of(kind) })
  })

  wires = wiring.plugs.map((plug, outlet) => {
    from = outlet_point(cards[outlet.item], wiring.items[outlet.item].kind, outlet)
    to = plug_point(cards[plug.item], wiring.items[plug.item].kind, plug.cord)
    Wire { plug, points: route(from, rows.crossings.get(plug) else to.y, to) }
  })

  Layout { width: left_of(device_column) + device_width, height: rows.bottom, cards, wires }
}

fn stack(wiring: Wiring) -> Rows {
  var rows = Rows {}
  for id, item in wiring.items {
    if item.kind is :wall(_) { rows.add_supply(wiring, id, 0) }
  }

  for id, item in wiring.items {
    is_loose = not wiring.plugs.has(Plug { item: id })
    if is_loose and item.kind is :battery(_) | :strip(_) { rows.add_supply(wiring, id, 1) }
  }

  for id, _ in wiring.items {
    if not rows.tops.has(id) { rows.add_device(id) }
  }

  rows
}

fn Rows.add_supply(edit self, wiring: Wiring, id: Id, column: Int) {
  kind = wiring.items[id].kind
  start = @bottom
  @tops[id] = start
  @columns[id] = column
  for plug in kind.outlets(id).filter_map(outlet => wiring.occupant(outlet)) {
    if wiring.items[plug.item].kind is not :device(_) {
      @add_supply(wiring, plug.item, column + 1)
    } else if @tops.has(plug.item) {
      @crossings[plug] = @bottom + (crossing_height - row_gap) / 2
      @bottom += crossing_height
    } else {
      @add_device(plug.item)
    }
  }

  needed = height_of(kind) + row_gap
  @bottom = max(@bottom, start + needed)
  @tops[id] = start + (@bottom - start - needed) / 2
}

fn Rows.add_device(edit self, id: Id) {
  @tops[id] = @bottom
  @bottom += device_height + row_gap
}

fn left_of(column: Int) -> Int {
  if column == 0 { return 0 }
  wall_width + column_gap + (column - 1) * (supply_width + column_gap)
}

table width_of(kind: Kind) -> Int {
  :wall(_)   => wall_width
  :device(_) => device_width
  else       => supply_width
}

fn height_of(kind: Kind) -> Int {
  if kind is :device(_) { return device_height }
  least = if kind is :battery(_) { 112 } else { 68 }
  max(outlet_total(kind) * outlet_pitch + 12, least)
}

fn outlet_total(kind: Kind) -> Int { kind.outlet_count(:main) + kind.outlet_count(:surge) }

pub fn outlet_point(card: Card, kind: Kind, outlet: Outlet) -> Point {
  index = outlet.number - 1 + if outlet.bank == :surge { kind.outlet_count(:main) } else { 0 }
  first = (card.height - (outlet_total(kind) - 1) * outlet_pitch) / 2
  Point { x: card.left + card.width, y: card.top + first + index * outlet_pitch }
}

pub fn plug_point(card: Card, kind: Kind, cord: Cord) -> Point {
  offset = if not kind.has_cord(:b) { 0 } else if cord == :a { -10 } else { 10 }
  Point { x: card.left, y: card.top + card.height / 2 + offset }
}

// A cord only bends in the gaps between columns.
fn route(from: Point, crossing: Int, to: Point) -> List<Point> {
  if to.x - from.x <= column_gap { return [from, to] }
  [
    from,
    Point { x: from.x + column_gap, y: crossing },
    Point { x: to.x - column_gap, y: crossing },
    to,
  ]
}

// An SVG path through the points, which is level at each of them.
pub fn curve(points: [Point]) -> Text {
  var path = "M{points[0].x} {points[0].y}"
  for index in 1..points.size {
    (from, to) = (points[index - 1], points[index])
    middle = (from.x + to.x) / 2
    path.add(" C{middle} {from.y} {middle} {to.y} {to.x} {to.y}")
  }

  path
}
