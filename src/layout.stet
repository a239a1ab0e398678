// Places the cards on the sheet, in a grid with a row for each journey.
part layout_proofs

import unicode
import ./arrows { width_in_legend }
import ./cards { Card, Lines, Rect, pitch, screen_width }
import ./history { Returns, are_exact }
import ./journeys { Journey, are_complete, are_one_journey, each_view_has_a_column }
import ./kit { Kit, Move, TabLink, ViewId, are_just_the_tabs_of }
import ./lanes { Span }
import ./lettering { Font }
import ./tab_bar { are_marked_numbers }
import ./wiring { Arrow, Cards, Grid, Wire }

pub const margin = 3 * pitch
const min_whole_width = 900
const max_heading_width = min_whole_width - 2 * margin
const min_name_width = 150
const max_unbroken_letters = 20
pub const tab_label_x = 34
pub const band_padding = 22

pub type Scope = whole_kit | one_journey

// The strip of the sheet that holds a journey, or the tab bar.
pub data Band { rect: Rect, name: Lines, caption: Text, is_reachable: Bool = true }

// A link has the same number on every sheet of its kit.
pub data Tab { link: TabLink, number: Int, rect: Rect }

// The kit's name, above its description and the counts of what's drawn.
pub data Heading { title: Lines, summary: Lines }

// The kinds of arrow that are drawn.
pub data Legend { moves: List<Move>, y: Int }

pub data Sheet {
  width: Int,
  height: Int,
  heading: Heading,
  legend: Legend,
  bands: List<Band>,
  tabs: List<Tab>,
  cards: Cards,
  arrows: List<Arrow>,
}

// Each card has its own buttons and where they lead. Each button or tab has one arrow to each of
// its destinations that has a card.
pub spec fn is_faithful(kit: Kit, sheet: Sheet) -> Bool {
  (every view, card in sheet.cards { card.view == view and cards.is_faithful(kit, card) })
    and sheet.arrows.map(arrow => (arrow.move, arrow.target))
      == wiring.arrows_needed(sheet.cards, sheet.tabs.map(tab => tab.link))
}

// No screen, dialog, tab link or arrow of the kit is left out.
spec fn is_whole(kit: Kit, sheet: Sheet) -> Bool {
  has_every_view(kit, sheet.cards)
    and are_just_the_tabs_of(kit.views, sheet.tabs.map(tab => tab.link))
    and (every tab in sheet.tabs { sheet.cards.has(tab.link.target) })
    and has_every_destination(sheet.cards)
}

spec fn has_every_view(kit: Kit, placed: Cards) -> Bool {
  every view: ViewId {
    if Int(view) < kit.views.size { placed.has(view) }
  }
}

spec fn has_every_destination(placed: Cards) -> Bool {
  every _, card in placed {
    every key in card.keys {
      every exit in key.exits { placed.has(exit.target) }
    }
  }
}

spec fn is_in_its_row(rows: [Journey], card: Card) -> Bool {
  rows.get(card.row) is some(journey) and cards.is_in_its_column(journey, card)
}

pub fn arrange(kit: Kit, resolved: [Returns], rows: [Journey], scope: Scope = :whole_kit) -> Sheet {
  proved require kit.is_well_formed() and are_exact(kit, resolved)
  proved require match scope {
    :whole_kit => are_complete(kit, rows)
    :one_journey => are_one_journey(kit, rows)
  }

  claim is_faithful(kit, result)
  claim if scope is :whole_kit { is_whole(kit, result) }
  claim every view: ViewId {
    result.cards.has(view) == any journey in rows { journey.has(view) }
  }

  claim if scope is :one_journey {
    are_marked_numbers(
      result.tabs.map(tab => tab.number),
      tab_bar.links_of(kit, resolved),
      result.cards,
    )
  }

  claim every tab in result.tabs {
    tab_bar.links_of(kit, resolved).get(tab.number - 1) == tab.link
  }

  claim every _, card in result.cards { is_in_its_row(rows, card) }

  heading = heading_for(kit, rows)
  unplaced = measure_cards(kit, resolved, rows)
  spec measured = unplaced
  links = tab_bar.links_of(kit, resolved)

  // Besides its rows, a journey's sheet differs from the whole one in just these two ways.
  (tab_numbers, min_width) = match scope {
    :whole_kit => (List.filled_by(links.size, at => at + 1), min_whole_width)
    :one_journey => (tab_bar.marked_numbers(links, unplaced), heading.width() + 2 * margin)
  }

  sheet = place_all(kit, rows, heading, unplaced, links, tab_numbers, min_width)
  proof moving_keeps_the_cards_right(kit, rows, measured, sheet.cards)
  prove if scope is :one_journey { are_marked_numbers(tab_numbers, links, sheet.cards) } by {
    moving_keeps_the_marks(measured, sheet.cards, links, tab_numbers)
  }

  prove if scope is :whole_kit {
    sheet.tabs.map(tab => tab.link) == links and has_every_destination(sheet.cards)
  } by {
    no_destination_is_left_out(kit, rows, sheet.cards)
  }

  sheet
}

// Puts the cards in their rows, below a bar of the kit's links that have these numbers, and routes
// the arrows between them.
fn place_all(
  kit: Kit,
  rows: [Journey],
  take heading: Heading,
  take placed: Cards,
  kit_links: [TabLink],
  tab_numbers: [Int],
  min_width: Int,
) -> Sheet {
  claim are_only_moved(old placed, result.cards)
  claim result.tabs.map(tab => tab.number) == tab_numbers
  claim every tab in result.tabs { kit_links.get(tab.number - 1) == tab.link }
  claim result.arrows.map(arrow => (arrow.move, arrow.target))
    == wiring.arrows_needed(result.cards, result.tabs.map(tab => tab.link))

  links = tab_numbers.map(number => kit_links[number - 1])
  wires = wiring.plan(placed, links)
  legend = legend_below(heading, wires)

  // The lanes that the arrows need set the height of each channel, and then the width of each
  // gutter.
  var grid = Grid { channels: wiring.channel_lanes(wires, placed) }
  name_width = width_for_names(rows)
  var bands = List<Band>(), y = legend.bottom()
  if not links.is_empty() {
    bands.push(place_tabs(links, wires, y, edit grid))
    y = bands[0].rect.bottom() + pitch
  }

  bands.append(place_rows(kit, rows, name_width, y, edit placed, edit grid))
  grid.gutters = wiring.gutter_lanes(wires, placed, grid)
  right = place_columns(rows, name_width, edit placed, edit grid)

  width = max(min_width, max(right, legend.right()) + margin)
  for edit band in bands { band.rect.width = width - 2 * margin }
  height = bands[bands.size - 1].rect.bottom() + margin
  tabs = List.filled_by(links.size, at => Tab {
    link: links[at],
    number: tab_numbers[at],
    rect: grid.tabs[at],
  })

  prove tabs.map(tab => tab.link) == links
  proof moving_keeps_the_arrows(old placed, placed, links)
  arrows = wiring.route(wires, placed, grid)
  Sheet { width, height, heading, legend, bands, tabs, cards: placed, arrows }
}

fn heading_for(kit: Kit, rows: [Journey]) -> Heading {
  title = Lines { y: margin + pitch, rows: Font.heading.wrap(kit.title().typed, max_heading_width) }
  summary = Lines {
    y: title.bottom(:heading) + pitch,
    rows: Font.subheading.wrap(summary_of(kit, rows), max_heading_width),
  }

  Heading { title, summary }
}

fn Heading.width(self) -> Int { max(@title.width(:heading), @summary.width(:subheading)) }

fn summary_of(kit: Kit, rows: [Journey]) -> Text {
  views = views_in(rows)
  counts = [
    views.count(view => view.kind is :screen).with_noun("screen", "screens"),
    views.count(view => view.kind is :dialog).with_noun("dialog", "dialogs"),
    rows.count(journey => journey.is_reachable).with_noun("journey", "journeys"),
  ].join(" · ")
  if kit.about is some(about) { "{about.typed}\n{counts}" } else { counts }
}

fn legend_below(heading: Heading, wires: [Wire]) -> Legend {
  Legend {
    moves: Move.all.filter(move => wires.any(wire => wire.bundle.move == move)),
    y: heading.summary.bottom(:subheading) + 20,
  }
}

fn Legend.right(self) -> Int { margin + @moves.sum(width_in_legend) }
fn Legend.bottom(self) -> Int { (@y + 2 * pitch).round_up(pitch) }

fn views_in(rows: [Journey]) -> List<ViewId> {
  rows.flat_map(journey => journey.columns.flat_map(column => column.views()))
}

fn measure_cards(kit: Kit, resolved: [Returns], rows: [Journey]) -> Cards {
  proved require kit.is_well_formed() and are_exact(kit, resolved)
  claim are_right(kit, rows, result)
  claim every view: ViewId {
    result.has(view) == any journey in rows { journey.has(view) }
  }

  claim every view: ViewId {
    if are_complete(kit, rows) and Int(view) < kit.views.size { result.has(view) }
  } by {
    each_view_has_a_column(kit, rows, view)
  }

  measurer = cards.Measurer(kit, resolved, drawn: Set.of(views_in(rows)))
  var placed = Cards()
  for row, journey in rows {
    invariant every earlier in rows[..row] {
      every column in earlier.columns {
        every view: ViewId {
          if column.has(view) { placed.has(view) }
        }
      }
    }

    for card in measurer.cards_of(journey, row) { placed[card.view] = card }
  }

  placed
}

// Lines up the tabs as if the first column began at 0. The band that it returns has no width yet.
fn place_tabs(links: [TabLink], wires: [Wire], y: Int, edit grid: Grid) -> Band {
  var x = 0
  for link in links {
    rect = Rect {
      x,
      y: y + pitch + 4,
      width: Font.title.width(link.label) + tab_label_x + pitch,
      height: 34,
    }

    grid.tabs.push(rect)
    x = rect.right() + 6
  }

  arrow_count = wires.count(wire => wire.bundle.move is :tab)
  height = (grid.tabs[0].bottom() + wiring.tab_drop(arrow_count) - y).round_up(pitch)
  Band {
    rect: Rect { x: margin, y, width: 0, height },
    name: Lines { y: y + 2 * pitch + 2, rows: ["Tab bar"] },
    caption: "Screens show these numbers",
  }
}

// The rows' names share a column, which grows to hold each word that has to stay whole.
fn width_for_names(rows: [Journey]) -> Int {
  var width = min_name_width
  for journey in rows {
    for word in unicode.words(journey.name.plain) {
      if stays_whole(word) { width = max(width, Font.journey.width(word)) }
    }
  }

  width
}

// Digits and punctuation aren't counted. But something that's mostly made of them is no word.
fn stays_whole(word: Str) -> Bool {
  graphemes = unicode.graphemes(word).list()
  letters = graphemes.count(grapheme => grapheme.chars.any(unicode.is_letter))
  letters <= max_unbroken_letters and graphemes.size <= 2 * letters
}

// Moves the cards down to their rows. The bands that it returns have no width yet.
fn place_rows(
  kit: Kit,
  rows: [Journey],
  name_width: Int,
  first_y: Int,
  edit placed: Cards,
  edit grid: Grid,
) -> List<Band> {
  claim are_only_moved(old placed, placed)

  var bands = List<Band>(), y = first_y
  for row, journey in rows {
    top = y + grid.channel_height(row)
    grid.row_tops.push(top)
    name = Lines { y: top + pitch, rows: Font.journey.wrap(journey.name.typed, name_width) }
    var bottom = (name.bottom(:journey) + 2 * pitch).round_up(pitch)
    for view in journey.columns.flat_map(column => column.views()) {
      placed[view].rect.y += top
      bottom = max(bottom, placed[view].rect.bottom())
    }

    rect = Rect { x: margin, y, width: 0, height: bottom + 2 * pitch - y }
    screen_count = journey.columns.count(column => column.view.kind is :screen)
    caption = screen_count.with_noun("screen", "screens")
    bands.push(Band { rect, name, caption, is_reachable: journey.is_reachable })
    y = rect.bottom() + pitch
  }

  bands
}

// Moves the cards and tabs across to their columns, and returns where the last of them ends.
fn place_columns(rows: [Journey], name_width: Int, edit placed: Cards, edit grid: Grid) -> Int {
  claim are_only_moved(old placed, placed)

  columns = rows.map(journey => journey.columns.size).max() else panic("a kit has a screen")
  var x = margin + band_padding + name_width
  for gutter in 0..=columns {
    end = x + grid.gutter_width(gutter)
    grid.gutter_edges.push(Span { from: x, to: end })
    x = end + screen_width
  }

  for _, edit card in placed { card.rect.x += grid.gutter_edges[card.column].to }
  for edit tab in grid.tabs { tab.x += grid.gutter_edges[0].to }
  max(grid.gutter_edges[columns].to, (grid.tabs.last()?.right() else 0) + band_padding)
}
