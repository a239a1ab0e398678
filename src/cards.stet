// Lays out the inside of each screen and dialog, measured from its own top left corner.
//
// Back buttons are at the top of a screen, and their arrows leave to the left. The others are at
// the bottom, and leave to the right. Arrows from two neighbors share the gutter between them, so
// each side uses heights of its own (`Side.align`), and they can never run along each other.
import ./history { Returns, are_exact, is_exact }
import ./journeys { Journey }
import ./kit { Action, Button, Kind, Kit, TabLink, ViewId }
import ./landings
import ./lettering { Font }
import ./navigation { can_be_reached, can_land }

// The height of a line of text. The top of every card is at a multiple of this.
pub const pitch = 14

pub const screen_width = 168
const dialog_width = 148
const min_screen_height = 22 * pitch
const min_body_height = 6 * pitch
const padding = 12
const tabs_per_line = 6

// A button reaches this far above the middle of its first line, and below that of its last.
const button_reach = 11
pub const list_indent = 10

pub type Side = left | right

// Returns the first height from `y` on at which an arrow may meet this side of a card.
pub fn Side.align(self, y: Int) -> Int {
  offset = match self {
    :left => 0
    :right => pitch / 2
  }

  y + (offset - y).floor_mod(pitch)
}

pub data Rect { x: Int, y: Int, width: Int, height: Int }

pub fn Rect.right(self) -> Int { @x + @width }
pub fn Rect.bottom(self) -> Int { @y + @height }

// `y` is the middle of the first line.
pub data Lines { y: Int, rows: List<Text> }

pub fn Lines.bottom(self, font: Font) -> Int {
  @y + @rows.size * font.line_height - font.line_height / 2
}

pub fn Lines.width(self, font: Font) -> Int { @rows.map(row => font.width(row)).max() else 0 }

// The middle of the line that would come next on a card.
fn Lines.next_y(self) -> Int { @y + @rows.size * pitch }

// A place that a button leads to, and where its arrow leaves if that place is on the sheet. A Back
// button has one for each screen that it lists.
pub data Exit { target: ViewId, listed: Lines }

// A button as it's drawn.
pub data Key {
  button: Button,
  side: Side,  // Where its arrows leave.
  rect: Rect,
  label: Lines,
  exits: List<Exit> = [],
  excuse: Lines? = none,  // Why a button that goes back has no exits.
  ending: Lines? = none,  // The "ends FIRST" of a `replace … from`.
}

// A screen only marks which tabs it has. Their arrows leave the sheet's one tab bar.
pub data TabMark { link: TabLink, x: Int, y: Int }

pub data Card {
  view: ViewId,
  kind: Kind,
  row: Int = 0,
  column: Int = 0,
  rect: Rect,               // On the sheet, unlike the rest.
  is_tucked: Bool = false,  // It hangs from the card above it.
  title: Lines,
  keys: List<Key>,
  tab_marks: List<TabMark> = [],
  body: Rect,    // The space between the buttons.
  ports_y: Int,  // Arrows arrive at the sides from here down, clear of those that leave.
}

// A button that goes back has one exit for each screen where it can land, or else says why there
// are none. Any other button has one, to the view that it names.
pub spec fn has_right_exits(kit: Kit, view: ViewId, key: Key) -> Bool {
  action = key.button.action
  match action {
    :back | :back_to(_) | :leave(_) => (every screen: ViewId {
      key.exits.count(exit => exit.target == screen) == Int(can_land(kit, view, action, screen))
    })
      and (key.excuse is not none) == key.exits.is_empty()
      and (if key.excuse is some(excuse) { gives_the_reason(kit, view, action, excuse) })
      and every exit in key.exits { names_its_target(kit, exit, key.rect.width) }
    :open(target)
      | :replace(target)
      | :replace_from(target, _)
      | :restart(target)
      | :show(target) => key.exits.size == 1 and key.exits[0].target == target
    :tab(_) => false
  }
}

spec fn gives_the_reason(kit: Kit, view: ViewId, action: Action, excuse: Lines) -> Bool {
  if not can_be_reached(kit, view) { return excuse.rows == ["never reached"] }
  excuse.rows == [
    if action is :back or can_land(kit, view, action, none) {
      "nothing beneath"
    } else {
      "not in history"
    },
  ]
}

spec fn names_its_target(kit: Kit, exit: Exit, width: Int) -> Bool {
  listing(kit, exit.target, width) returns _
    and exit.listed.rows == listing(kit, exit.target, width)
}

// Each of the view's buttons is on the card once: a tab as a mark, and any other as a key.
pub spec fn is_faithful(kit: Kit, card: Card) -> Bool {
  view = kit.views.get(Int(card.view)) else return false
  card.kind == view.kind
    and card.tab_marks.map(mark => mark.link)
      == view.buttons.filter_map(button => button.tab_link())
    and (every key in card.keys { has_right_exits(kit, card.view, key) })
    and every button: Button {
      if button.action is not :tab(_) {
        card.keys.map(key => key.button).count_of(button) == view.buttons.count_of(button)
      }
    }
}

// The card is in the column that the journey has for it, and is tucked unless it heads that column.
pub spec fn is_in_its_column(journey: Journey, card: Card) -> Bool {
  journey.columns.get(card.column) is some(column)
    and column.has(card.view)
    and card.is_tucked == (card.view != column.view)
}

// What the cards of one sheet are measured from. `drawn` has the views that are on that sheet.
pub type Measurer { pub readonly kit: read Kit, resolved: [Returns], drawn: Set<ViewId> }
  claim @kit.is_well_formed() and are_exact(@kit, @resolved)

pub fn Measurer.new(kit: Kit, resolved: [Returns], take drawn: Set<ViewId>) -> Measurer {
  proved require kit.is_well_formed() and are_exact(kit, resolved)

  Measurer { kit, resolved, drawn }
}

// Returns a row's cards, each placed as if its column's corner were at 0, 0.
pub fn Measurer.cards_of(self, journey: Journey, row: Int) -> List<Card> {
  claim every card in result {
    is_faithful(@kit, card) and card.row == row and is_in_its_column(journey, card)
  }

  claim every column in journey.columns {
    every view: ViewId {
      if column.has(view) {
        any card in result { card.view == view }
      }
    }
  }

  // A row's screens share their heights, so that an arrow can cross straight to the next one.
  screens = journey.columns.map(column => column.view).filter(view => view.kind is :screen)
  ports_y = screens.map(view => @head_of(view).bottom).max() else 0
  tallest_foot = screens.map(view => @foot_height(view)).max() else 0
  height = max(min_screen_height, ports_y + min_body_height + tallest_foot)

  var cards = List<Card>()
  for number, column in journey.columns {
    invariant every card in cards {
      is_faithful(@kit, card) and card.row == row and is_in_its_column(journey, card)
    }

    invariant every earlier in journey.columns[..number] {
      every view: ViewId {
        if earlier.has(view) {
          any card in cards { card.view == view }
        }
      }
    }

    var y = 0
    views = column.views()
    spec before = cards
    for at, view in views {
      invariant cards.map(card => card.view) == before.map(card => card.view) + views[..at]

      card = match view.kind {
        :screen => @screen_card(view, height, ports_y)
        :dialog => @dialog_card(view)
      }

      rect = Rect { ..card.rect, y }
      y += rect.height + pitch
      cards.push(Card { ..card, rect, row, column: number, is_tucked: view != column.view })
    }
  }

  cards
}

// Buttons one above another. `bottom` is a multiple of the pitch.
data Stack { keys: List<Key> = [], bottom: Int }

fn Measurer.stack(self, view: ViewId, buttons: [Button], top: Int, card_width: Int) -> Stack {
  proved require every button in buttons {
    @kit.has_button(view, button.action) and button.action is not :tab(_)
  }

  claim result.keys.map(key => key.button) == buttons
  claim every key in result.keys { has_right_exits(@kit, view, key) }

  width = card_width - 2 * padding
  var keys = List<Key>(), bottom = top
  for button in buttons {
    key = if button.action.target() is some(target) {
      @forward_key(button, target, bottom, width)
    } else {
      @back_key(view, button, bottom, width)
    }

    bottom = key.rect.bottom()
    keys.push(key)
  }

  Stack { keys, bottom: bottom.round_up(pitch) }
}

// Returns a key below `top` that has just its label so far.
fn labeled_key(button: Button, side: Side, top: Int, width: Int) -> Key {
  label = Lines {
    y: side.align(top + 3 + button_reach),
    rows: Font.label.wrap(button.label.typed, width - 2 * list_indent),
  }

  height = (label.rows.size - 1) * pitch + 2 * button_reach
  Key { button, side, label, rect: Rect { x: padding, y: label.y - button_reach, width, height } }
}

// Makes a key's rectangle taller, and returns the lines as they're placed at its bottom.
fn Rect.make_room_for(edit self, take rows: List<Text>) -> Lines {
  y = @bottom() - button_reach + pitch
  @height += rows.size * pitch
  Lines { y, rows }
}

// A button that names its target only says where it leads if no arrow can show that.
fn Measurer.forward_key(self, button: Button, target: ViewId, top: Int, width: Int) -> Key {
  claim result.button == button and result.exits.size == 1 and result.exits[0].target == target

  var key = labeled_key(button, :right, top, width)
  listed = if @drawn.has(target) {
    Lines { y: key.label.y, rows: [] }
  } else {
    key.rect.make_room_for(listing(@kit, target, width))
  }

  key.exits.push(Exit { target, listed })
  if button.action is :replace_from(_, first) {
    key.ending = key.rect.make_room_for(ending_of(@kit, first, width))
  }

  key
}

// A button that goes back lists each screen where it can land, or says why there are none.
fn Measurer.back_key(self, view: ViewId, button: Button, top: Int, width: Int) -> Key {
  proved require @kit.has_button(view, button.action) and button.action.move() is :back
  claim result.button == button and has_right_exits(@kit, view, result)

  var key = labeled_key(button, :left, top, width)
  found = landings.of(@kit, @resolved, view, button.action)
  if found.screens.is_empty() {
    reason = why_nowhere(@resolved[Int(view)].is_reachable(), found.can_find_nothing)
    key.excuse = key.rect.make_room_for([reason])
    return key
  }

  for at, target in found.screens {
    invariant every exit in key.exits { names_its_target(@kit, exit, width) }
    invariant key.exits.map(exit => exit.target) == found.screens[..at]

    listed = key.rect.make_room_for(listing(@kit, target, width))
    key.exits.push(Exit { target, listed })
  }

  key
}

table why_nowhere(is_reachable: Bool, can_find_nothing: Bool) -> Str {
  false | _     => "never reached"
  true  | true  => "nothing beneath"
  true  | false => "not in history"
}

// What a button of this width says about one of its destinations.
fn listing(kit: Kit, target: ViewId, width: Int) -> List<Text> {
  Font.small.wrap("to {target.name.typed}", width - 2 * list_indent)
}

// What a `replace … from` button of this width says about its flow.
fn ending_of(kit: Kit, first: ViewId, width: Int) -> List<Text> {
  Font.small.wrap("ends {first.name.typed}", width - 2 * list_indent)
}

fn title_of(kit: Kit, view: ViewId, y: Int, card_width: Int) -> Lines {
  Lines { y, rows: Font.title.wrap(view.name.typed, card_width - 2 * padding) }
}

fn screen_title(kit: Kit, view: ViewId) -> Lines {
  title_of(kit, view, 2 * pitch + 2, screen_width)
}

// A screen's Back buttons, which are below its title.
fn Measurer.head_of(self, view: ViewId) -> Stack {
  top = screen_title(@kit, view).next_y() - 2
  @stack(view, view.buttons.filter(button => button.action.move() is :back), top, screen_width)
}

// A screen's other buttons. Its tabs aren't among them, since the sheet draws those just once.
fn Measurer.foot_of(self, view: ViewId, top: Int) -> Stack {
  buttons = view.buttons.filter(button => button.action.move() is not :back | :tab)
  @stack(view, buttons, top, screen_width)
}

fn tabs_of(kit: Kit, view: ViewId) -> List<TabLink> {
  view.buttons.filter_map(button => button.tab_link())
}

fn tab_marks(links: [TabLink], top: Int) -> List<TabMark> {
  across = min(links.size, tabs_per_line)
  List.filled_by(links.size, at => TabMark {
    link: links[at],
    x: padding + (screen_width - 2 * padding) * (2 * (at % across) + 1) / (2 * across),
    y: top + (2 * (at / across) + 1) * pitch - 2,
  })
}

fn Measurer.foot_height(self, view: ViewId) -> Int {
  @foot_of(view, 0).bottom
    + max(tabs_of(@kit, view).size.ceil_div(tabs_per_line) * 2 * pitch, pitch)
}

fn Measurer.screen_card(self, view: ViewId, height: Int, ports_y: Int) -> Card {
  proved require @kit.has(:screen, view)
  claim result.view == view and is_faithful(@kit, result)

  head = @head_of(view)
  foot_top = height - @foot_height(view)
  foot = @foot_of(view, foot_top)
  Card {
    view,
    kind: :screen,
    rect: Rect { x: 0, y: 0, width: screen_width, height },
    title: screen_title(@kit, view),
    keys: head.keys + foot.keys,
    tab_marks: tab_marks(tabs_of(@kit, view), foot.bottom),
    body: Rect {
      x: padding,
      y: head.bottom + 6,
      width: screen_width - 2 * padding,
      height: foot_top - head.bottom - 6,
    },
    ports_y,
  }
}

fn Measurer.dialog_card(self, view: ViewId) -> Card {
  proved require @kit.has(:dialog, view)
  claim result.view == view and is_faithful(@kit, result)

  title = title_of(@kit, view, Side.right.align(pitch), dialog_width)
  top = title.next_y() - pitch / 2
  buttons = @stack(view, view.buttons, top, dialog_width)
  last_y = buttons.keys.last()?.rect.bottom() else top
  Card {
    view,
    kind: :dialog,
    rect: Rect {
      x: (screen_width - dialog_width) / 2,
      y: 0,
      width: dialog_width,
      height: (last_y + 8).round_up(pitch),
    },
    title,
    keys: buttons.keys,
    body: Rect { x: padding, y: top, width: dialog_width - 2 * padding, height: 0 },
    ports_y: title.y,
  }
}
