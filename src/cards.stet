// Lays out the inside of each screen and dialog, measured from its own top left corner.
//
// Back buttons are at the top of a screen, and their arrows leave to the left. The others are at
// the bottom, and leave to the right. Arrows from two neighbors share the gutter between them, so
// each side uses heights of its own (`Side.align`), and they can never run along each other.
import ./history { Returns }
import ./journeys { Journey }
import ./kit { Button, Kind, Kit, TabLink, ViewId }
import ./lettering { Font }

// The height of a line of text. The top of every card is at a multiple of this.
pub const pitch = 14

pub const screen_width = 168
const dialog_width = 148
const min_screen_height = 22 * pitch
const min_body_height = 6 * pitch
const padding = 12
const tabs_per_line = 6

// A button reaches this far above the middle of its first line, and below that of its last.
const button_reach = 11
pub const list_indent = 10

pub type Side = left | right

// Returns the first height from `y` on at which an arrow may meet this side of a card.
pub fn Side.align(self, y: Int) -> Int {
  offset = match self {
    :left => 0
    :right => pitch / 2
  }

  y + (offset - y).floor_mod(pitch)
}

pub data Rect { x: Int, y: Int, width: Int, height: Int }

pub fn Rect.right(self) -> Int { @x + @width }
pub fn Rect.bottom(self) -> Int { @y + @height }

// `y` is the middle of the first line.
pub data Lines { y: Int, rows: List<Text> }

pub fn Lines.bottom(self, font: Font) -> Int {
  @y + @rows.size * font.line_height - font.line_height / 2
}

// The middle of the line that would come next on a card.
fn Lines.next_y(self) -> Int { @y + @rows.size * pitch }

// Where an arrow leaves a button. A Back button has one for each screen that it lists.
pub data Exit { target: ViewId, listed: Lines }

// A button as it's drawn.
pub data Key { button: Button, rect: Rect, label: Lines, exits: List<Exit>, remark: Lines? = none }

pub fn Key.side(self) -> Side {
  if @button.action is :back { :left } else { :right }
}

// A screen only marks which tabs it has. Their arrows leave the sheet's one tab bar.
pub data TabMark { link: TabLink, x: Int, y: Int }

pub data Card {
  view: ViewId,
  kind: Kind,
  row: Int = 0,
  column: Int = 0,
  rect: Rect,               // On the sheet, unlike the rest.
  is_tucked: Bool = false,  // It hangs from the card above it.
  title: Lines,
  keys: List<Key>,
  tab_marks: List<TabMark> = [],
  body: Rect,    // The space between the buttons.
  ports_y: Int,  // Arrows arrive at the sides from here down, clear of those that leave.
}

// Returns a row's cards, each placed as if its column's corner were at 0, 0.
pub fn measure(kit: Kit, returns: [Returns], journey: Journey, row: Int) -> List<Card> {
  // A row's screens share their heights, so that an arrow can cross straight to the next one.
  screens = journey.columns.map(column => column.view).filter(view => view.kind is :screen)
  ports_y = screens.map(view => head_of(kit, returns, view).bottom).max() else 0
  tallest_foot = screens.map(view => foot_height(kit, returns, view)).max() else 0
  height = max(min_screen_height, ports_y + min_body_height + tallest_foot)

  var cards = List<Card>()
  for number, column in journey.columns {
    var y = 0
    for view in column.views() {
      card = match view.kind {
        :screen => screen_card(kit, returns, view, height, ports_y)
        :dialog => dialog_card(kit, returns, view)
      }

      rect = Rect { ..card.rect, y }
      y += rect.height + pitch
      cards.push(Card { ..card, rect, row, column: number, is_tucked: view != column.view })
    }
  }

  cards
}

// Buttons one above another. `bottom` is a multiple of the pitch.
data Stack { keys: List<Key> = [], bottom: Int }

fn stack(kit: Kit, returns: Returns, buttons: [Button], top: Int, card_width: Int) -> Stack {
  var keys = List<Key>(), bottom = top
  for button in buttons {
    key = key_below(kit, returns, button, bottom, card_width - 2 * padding)
    bottom = key.rect.bottom()
    keys.push(key)
  }

  Stack { keys, bottom: bottom.round_up(pitch) }
}

fn key_below(kit: Kit, returns: Returns, button: Button, top: Int, width: Int) -> Key {
  side: Side = if button.action is :back { :left } else { :right }
  text_width = width - 2 * list_indent
  label = Lines {
    y: side.align(top + 3 + button_reach),
    rows: Font.label.wrap(button.label, text_width),
  }

  var exits = List<Exit>(), remark: Lines? = none, next_y = label.next_y()
  if button.action.target() is some(target) {
    exits.push(Exit { target, listed: Lines { y: label.y, rows: [] } })
  } else if returns.screens.is_empty() {
    remark = Lines { y: next_y, rows: ["nothing beneath"] }
    next_y += pitch
  } else {
    for target in returns.screens {
      listed = Lines { y: next_y, rows: Font.small.wrap("to {target.name}", text_width) }
      next_y = listed.next_y()
      exits.push(Exit { target, listed })
    }
  }

  y = label.y - button_reach
  Key {
    button,
    label,
    exits,
    remark,
    rect: Rect { x: padding, y, width, height: next_y - pitch + button_reach - y },
  }
}

fn title_of(kit: Kit, view: ViewId, y: Int, card_width: Int) -> Lines {
  Lines { y, rows: Font.title.wrap(view.name, card_width - 2 * padding) }
}

fn screen_title(kit: Kit, view: ViewId) -> Lines {
  title_of(kit, view, 2 * pitch + 2, screen_width)
}

// A screen's Back buttons, which are below its title.
fn head_of(kit: Kit, returns: [Returns], view: ViewId) -> Stack {
  top = screen_title(kit, view).next_y() - 2
  stack(
    kit,
    returns[Int(view)],
    view.buttons.filter(button => button.action is :back),
    top,
    screen_width,
  )
}

// A screen's other buttons. Its tabs aren't among them, since the sheet draws those just once.
fn foot_of(kit: Kit, returns: [Returns], view: ViewId, top: Int) -> Stack {
  buttons = view.buttons.filter(button => button.action is :open(_) | :replace(_) | :show(_))
  stack(kit, returns[Int(view)], buttons, top, screen_width)
}

fn tabs_of(kit: Kit, view: ViewId) -> List<TabLink> {
  view.buttons.filter_map(button => button.tab_link())
}

fn tab_marks(links: [TabLink], top: Int) -> List<TabMark> {
  across = min(links.size, tabs_per_line)
  List.filled_by(links.size, at => TabMark {
    link: links[at],
    x: padding + (screen_width - 2 * padding) * (2 * (at % across) + 1) / (2 * across),
    y: top + (2 * (at / across) + 1) * pitch - 2,
  })
}

fn foot_height(kit: Kit, returns: [Returns], view: ViewId) -> Int {
  foot_of(kit, returns, view, 0).bottom
    + max(tabs_of(kit, view).size.ceil_div(tabs_per_line) * 2 * pitch, pitch)
}

fn screen_card(kit: Kit, returns: [Returns], view: ViewId, height: Int, ports_y: Int) -> Card {
  head = head_of(kit, returns, view)
  foot_top = height - foot_height(kit, returns, view)
  foot = foot_of(kit, returns, view, foot_top)
  Card {
    view,
    kind: :screen,
    rect: Rect { x: 0, y: 0, width: screen_width, height },
    title: screen_title(kit, view),
    keys: head.keys + foot.keys,
    tab_marks: tab_marks(tabs_of(kit, view), foot.bottom),
    body: Rect {
      x: padding,
      y: head.bottom + 6,
      width: screen_width - 2 * padding,
      height: foot_top - head.bottom - 6,
    },
    ports_y,
  }
}

fn dialog_card(kit: Kit, returns: [Returns], view: ViewId) -> Card {
  title = title_of(kit, view, Side.right.align(pitch), dialog_width)
  top = title.next_y() - pitch / 2
  buttons = stack(kit, returns[Int(view)], view.buttons, top, dialog_width)
  last_y = buttons.keys.last()?.rect.bottom() else top
  Card {
    view,
    kind: :dialog,
    rect: Rect {
      x: (screen_width - dialog_width) / 2,
      y: 0,
      width: dialog_width,
      height: (last_y + 8).round_up(pitch),
    },
    title,
    keys: buttons.keys,
    body: Rect { x: padding, y: top, width: dialog_width - 2 * padding, height: 0 },
    ports_y: title.y,
  }
}
