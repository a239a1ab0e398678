// Finds a way for each arrow that crosses no card.
//
// Arrows run up and down in gutters, and across in channels. Gutter n is to the left of column n,
// and channel n is above row n. An arrow leaves its button into a gutter. If its target isn't
// beside that gutter, it crosses over in a channel: the one below the target's row if it comes
// from further down, and otherwise the one above. No arrow leads to a screen that has no card.
import ./cards { Card, Key, Rect, Side, pitch }
import ./kit { Move, TabLink, ViewId }
import ./lanes { Demand, Lanes, Span }

pub data Point { x: Int, y: Int }

pub type Cards = Map<ViewId, Card>
type Entry = side(Side) | top

// Arrows of one kind that arrive at the same spot merge as soon as they meet.
pub data Bundle { target: ViewId, move: Move, entry: Entry }

// A button's point is measured from the corner of its card. A tab is known by its position, and its
// arrow goes down by `drop` before it turns.
type Source = button(ViewId, Point) | tab(at: Int, drop: Int)

pub data Wire { source: Source, gutter: Int, bundle: Bundle, way: Way }

// A straight wire goes to the next screen in its row, without turning.
type Way = straight | by_gutter | by_channel(Int)

// The kind and the target of each arrow that has to leave these buttons.
pub spec fn leaving(keys: [Key], drawn: [ViewId]) -> [(Move, ViewId)] {
  keys.flat_map(
    key => key.exits
      .filter(exit => drawn.has(exit.target))
      .map(exit => (key.button.action.move(), exit.target))
  )
}

pub spec fn arrows_needed(cards: Cards, tab_links: [TabLink]) -> [(Move, ViewId)] {
  tab_links.filter(link => cards.keys().has(link.target)).map(link => (Move.tab, link.target))
    + cards.values().flat_map(card => leaving(card.keys, cards.keys()))
}

pub spec fn purposes(wires: [Wire]) -> [(Move, ViewId)] {
  wires.map(wire => (wire.bundle.move, wire.bundle.target))
}

pub fn plan(cards: Cards, tab_links: [TabLink]) -> List<Wire> {
  claim purposes(result) == arrows_needed(cards, tab_links)

  var wires = List<Wire>()

  // The tab bar is above the rows, and its arrows come down the first gutter.
  for at, link in tab_links {
    target = cards.get(link.target) else continue
    bundle = Bundle { target: link.target, move: :tab, entry: entry_from(0, 0, target) }
    way: Way = if bundle.entry is :top { :by_channel(target.row) } else { :by_gutter }
    wires.push(Wire { source: :tab(at, tab_drop(wires.size)), gutter: 0, bundle, way })
  }

  for at in 0..cards.size {
    invariant purposes(wires)
      == tab_links
          .filter(link => cards.keys().has(link.target))
          .map(link => (Move.tab, link.target))
        + cards.values()[..at].flat_map(card => leaving(card.keys, cards.keys()))

    wires.append(wires_from(cards.value_at(at), cards))
  }

  wires
}

fn wires_from(card: Card, cards: Cards) -> List<Wire> {
  claim purposes(result) == leaving(card.keys, cards.keys())

  var wires = List<Wire>()
  for at, key in card.keys {
    invariant purposes(wires) == leaving(card.keys[..at], cards.keys())

    x = match key.side {
      :left => key.rect.x
      :right => key.rect.right()
    }

    gutter = gutter_beside(card, key.side)
    for number, exit in key.exits {
      invariant purposes(wires)
        == leaving(card.keys[..at], cards.keys())
          + key.exits[..number]
            .filter(done => cards.keys().has(done.target))
            .map(done => (key.button.action.move(), done.target))

      target = cards.get(exit.target) else continue
      bundle = Bundle {
        target: exit.target,
        move: key.button.action.move(),
        entry: entry_from(card.row, gutter, target),
      }

      wires.push(Wire {
        source: :button(card.view, Point { x, y: exit.listed.y }),
        gutter,
        bundle,
        way: way_to(target, bundle.entry, card, gutter),
      })
    }
  }

  wires
}

fn gutter_beside(card: Card, side: Side) -> Int {
  match side {
    :left => card.column
    :right => card.column + 1
  }
}

// A dialog has a card above it, so it can't be entered from the top.
fn entry_from(row: Int, gutter: Int, target: Card) -> Entry {
  if target.kind is :dialog or gutter == gutter_beside(target, :right) { return :side(:right) }
  if gutter == gutter_beside(target, :left) { return :side(:left) }
  if row <= target.row { return :top }
  :side(if gutter < target.column { :left } else { :right })
}

fn way_to(target: Card, entry: Entry, source: Card, gutter: Int) -> Way {
  if entry is not :side(side) or gutter_beside(target, side) != gutter {
    return :by_channel(if source.row > target.row { target.row + 1 } else { target.row })
  }

  are_neighbors = source.kind is :screen
    and target.kind is :screen
    and source.row == target.row
    and source.column != target.column
  if are_neighbors { :straight } else { :by_gutter }
}

// Each kind of arrow has its own spot on each edge. Only `show` leads to a dialog.
table port_number(move: Move) -> Int {
  :show    => 0
  :back    => 1
  :tab     => 2
  :open    => 3
  :replace => 4
  :restart => 5
}

fn port(cards: Cards, bundle: Bundle) -> Point {
  card = cards[bundle.target]
  number = port_number(bundle.move)
  :side(side) = bundle.entry
    else return Point { x: card.rect.x + 6 + number * 2 * pitch, y: card.rect.y }
  Point { x: edge_x(card, side), y: card.rect.y + side.align(card.ports_y + number * pitch) }
}

fn edge_x(card: Card, side: Side) -> Int {
  match side {
    :left => card.rect.x
    :right => card.rect.right()
  }
}

// Where a wire sets off sideways for its gutter. Each tab does that at a height of its own.
fn Wire.origin(self, cards: Cards, grid: Grid) -> Point {
  match @source {
    :button(view, point) => Point {
      x: cards[view].rect.x + point.x,
      y: cards[view].rect.y + point.y,
    }
    :tab(at, drop) => Point {
      x: grid.tabs[at].x + grid.tabs[at].width / 2,
      y: grid.tabs[at].bottom() + drop,
    }
  }
}

pub fn tab_drop(at: Int) -> Int { pitch + at * lane_gap }

// The gutter that a wire comes down after its channel, unless it drops into the top of its target.
fn Wire.last_gutter(self, cards: Cards) -> Int? {
  if @bundle.entry is :side(side) { gutter_beside(cards[@bundle.target], side) } else { none }
}

// A gutter's lanes are counted from both of its sides, so that arrows turn near their own cards.
pub data GutterHalf { gutter: Int, side: Side }

fn Bundle.half_of(self, gutter: Int) -> GutterHalf {
  GutterHalf { gutter, side: if @move is :back | :tab { :right } else { :left } }
}

// Where the corridors are. The layout fills this in: first the rows, and then the columns.
pub data Grid {
  channels: Lanes<Int, Bundle>,
  tabs: List<Rect> = [],
  row_tops: List<Int> = [],
  gutters: Lanes<GutterHalf, Bundle> = Demand<GutterHalf, Bundle>().share_out(),
  gutter_edges: List<Span> = [],
}

const lane_gap = 10

// The room between a card and the nearest lane, which is enough for a bend and an arrowhead.
const clearance = 20

pub fn Grid.channel_height(self, row: Int) -> Int {
  max(clearance + @channels.count(row) * lane_gap + 6, 2 * pitch).round_up(pitch)
}

pub fn Grid.gutter_width(self, gutter: Int) -> Int {
  count = Side.all.sum(side => @gutters.count(GutterHalf { gutter, side }))
  2 * clearance + max(count - 1, 2) * lane_gap
}

fn Grid.channel_y(self, row: Int, bundle: Bundle) -> Int {
  @row_tops[row] - clearance - @channels.number(row, bundle) * lane_gap
}

fn Grid.gutter_x(self, gutter: Int, bundle: Bundle) -> Int {
  half = bundle.half_of(gutter)
  inset = clearance + @gutters.number(half, bundle) * lane_gap
  match half.side {
    :left => @gutter_edges[gutter].from + inset
    :right => @gutter_edges[gutter].to - inset
  }
}

// Nothing has a width yet, so a channel is measured in steps: gutter, column, gutter and so on.
pub fn channel_lanes(wires: [Wire], cards: Cards) -> Lanes<Int, Bundle> {
  var demand = Demand<Int, Bundle>()
  for wire in wires {
    :by_channel(row) = wire.way else continue
    target = cards[wire.bundle.target]
    end = if wire.last_gutter(cards) is some(gutter) { 2 * gutter } else { 2 * target.column + 1 }
    demand.ask(row, wire.bundle, Span.between(2 * wire.gutter, end))
  }

  demand.share_out()
}

// The rows have to be placed first.
pub fn gutter_lanes(wires: [Wire], cards: Cards, grid: Grid) -> Lanes<GutterHalf, Bundle> {
  var demand = Demand<GutterHalf, Bundle>()
  for wire in wires {
    bundle = wire.bundle
    start_y = wire.origin(cards, grid).y
    end_y = port(cards, bundle).y
    match wire.way {
      :straight => {}
      :by_gutter => demand.ask(bundle.half_of(wire.gutter), bundle, Span.between(start_y, end_y))
      :by_channel(row) => {
        y = grid.channel_y(row, bundle)
        demand.ask(bundle.half_of(wire.gutter), bundle, Span.between(start_y, y))
        if wire.last_gutter(cards) is some(gutter) {
          demand.ask(bundle.half_of(gutter), bundle, Span.between(y, end_y))
        }
      }
    }
  }

  demand.share_out()
}

// `points` are its start, its corners and its tip.
pub data Arrow { target: ViewId, move: Move, points: List<Point> }

pub fn route(wires: [Wire], cards: Cards, grid: Grid) -> List<Arrow> {
  claim result.map(arrow => (arrow.move, arrow.target)) == purposes(wires)

  wires.map(wire => wire.arrow(cards, grid))
}

fn Wire.arrow(self, cards: Cards, grid: Grid) -> Arrow {
  start = @origin(cards, grid)
  end = port(cards, @bundle)
  var points: List<Point> = match @way {
    :straight => [start, Point { x: end.x, y: start.y }]
    :by_gutter => {
      x = grid.gutter_x(@gutter, @bundle)
      [start, Point { x, y: start.y }, Point { x, y: end.y }, end]
    }
    :by_channel(row) => {
      x = grid.gutter_x(@gutter, @bundle)
      y = grid.channel_y(row, @bundle)
      var corners: List<Point> = [start, Point { x, y: start.y }, Point { x, y }]
      if @last_gutter(cards) is some(gutter) {
        last_x = grid.gutter_x(gutter, @bundle)
        corners.extend([Point { x: last_x, y }, Point { x: last_x, y: end.y }, end])
      } else {
        corners.extend([Point { x: end.x, y }, end])
      }

      corners
    }
  }

  if @source is :tab(at, _) {
    points.insert(0, Point { x: start.x, y: grid.tabs[at].bottom() })
  }

  Arrow { target: @bundle.target, move: @bundle.move, points }
}
