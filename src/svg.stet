// Draws a sheet that's already laid out.
import markup
import ./arrows
import ./cards { Card, Key, Rect, list_indent, pitch }
import ./kit { Kit }
import ./layout { Band, Sheet, Tab, band_padding, margin, tab_label_x }
import ./looks
import ./shapes { circle, group_at, line_of_text, rounded, text }

const style: Html = embed "style.html"

// The color of `restart`, which only a sheet with such a button includes. Moving it to style.html
// would look the same but change every sheet's bytes, which the owner has asked us to keep.
const restart_style: Html = embed "restart_style.html"

// This keeps the rest of a wrapped name from reading as another destination. It fits in the margin
// that a button has on its right.
const hanging_indent = list_indent - 2

pub fn draw(kit: Kit, sheet: Sheet) -> Text {
  proved require layout.is_faithful(kit, sheet)

  var parts: List<Html> = [
    rounded("page", Rect { x: 0, y: 0, width: sheet.width, height: sheet.height }, 0),
    text("heading", :heading, margin, sheet.heading.title),
    text("muted", :subheading, margin, sheet.heading.summary),
  ]
  for band in sheet.bands { parts.push(draw_band(band)) }
  for tab in sheet.tabs { parts.push(draw_tab(tab)) }
  for _, card in sheet.cards { parts.push(draw_card(kit, card, sheet.tabs)) }
  for arrow in sheet.arrows { parts.push(arrows.draw(arrow.move, arrow.points)) }
  parts.push(arrows.legend(sheet.legend.moves, margin, sheet.legend.y))

  var styles: List<Html> = [style]
  if sheet.cards.any((_, card) => card.keys.any(key => key.button.action is :restart(_))) {
    styles.push(restart_style)
  }

  view_box = "0 0 {sheet.width} {sheet.height}"
  page: Html = """
    <svg xmlns="http://www.w3.org/2000/svg" width="{sheet.width}" height="{sheet.height}" viewBox="{view_box}">
    <title>{kit.title().plain}</title>
    {styles}{parts}</svg>

    """
  page.xml()
}

fn draw_band(band: Band) -> Html {
  x = band.rect.x + band_padding
  group_at("row", 0, 0, [
    rounded(if band.is_reachable { "band" } else { "band unreachable" }, band.rect, 18),
    text("name", :journey, x, band.name),
    line_of_text("muted", :small, x, band.name.bottom(:journey) + 10, band.caption),
  ])
}

fn tab_number(number: Int, x: Int, y: Int, is_current: Bool) -> Html {
  Html.join([
    circle(if is_current { "ink" } else { "wire" }, x, y, 9),
    line_of_text(
      if is_current { "label centered" } else { "muted centered" },
      :label,
      x,
      y,
      "{number}",
    ),
  ])
}

fn draw_tab(tab: Tab) -> Html {
  middle = tab.rect.height / 2
  group_at("tab", tab.rect.x, tab.rect.y, [
    rounded("outline", Rect { ..tab.rect, x: 0, y: 0 }, 10),
    tab_number(tab.number, 18, middle, is_current: true),
    line_of_text("title", :title, tab_label_x, middle, tab.link.label),
  ])
}

fn draw_card(kit: Kit, card: Card, tabs: [Tab]) -> Html {
  middle = card.rect.width / 2
  outline = Rect { ..card.rect, x: 0, y: 0 }
  var parts: List<Html> = match card.kind {
    :screen => [
      rounded("outline", outline, 20),
      rounded("ink", Rect { x: middle - 18, y: 8, width: 36, height: 5 }, 2),
      looks.draw(kit.views[card.view].look, card.body),
    ]
    // The neck hangs a dialog from the card above it.
    :dialog if card.is_tucked => [
      rounded("ink", Rect { x: middle - 1, y: -pitch, width: 2, height: pitch }, 0),
      rounded("outline", outline, 12),
    ]
    :dialog => [rounded("outline", outline, 12)]
  }

  parts.push(text("title centered", :title, middle, card.title))
  for key in card.keys { parts.push(draw_key(key)) }
  for mark in card.tab_marks {
    tab = tabs.first_where(tab => tab.link.is_same_as(mark.link))
      else panic("the tab bar has every link")
    parts.push(tab_number(tab.number, mark.x, mark.y, is_current: mark.link.target == card.view))
  }

  group_at(card.kind.name, card.rect.x, card.rect.y, parts)
}

fn draw_key(key: Key) -> Html {
  move = key.button.action.move().name
  var parts: List<Html> = [rounded("key {move}", key.rect, 7)]
  if key.button.action.move() is :back {
    x = key.rect.x + list_indent
    parts.push(text("label back", :label, x, key.label))
    for exit in key.exits {
      parts.push(text("label back", :small, x, exit.listed, hanging_indent))
    }

    if key.excuse is some(excuse) { parts.push(text("muted", :small, x, excuse)) }
  } else {
    middle = key.rect.x + key.rect.width / 2
    parts.push(text("label centered", :label, middle, key.label))
    for exit in key.exits {
      parts.push(text("label centered", :small, middle, exit.listed))
    }

    if key.ending is some(ending) { parts.push(text("label centered", :small, middle, ending)) }
  }

  Html.join(parts)
}
