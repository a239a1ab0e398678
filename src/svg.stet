// Draws a sheet that's already laid out.
import markup
import ./arrows
import ./cards { Card, Key, Rect, list_indent, pitch }
import ./kit { Kit, Move }
import ./layout { Band, Sheet, band_padding, margin }
import ./shapes { group_at, line_of_text, rounded, text }

const style: Html = embed "style.html"

pub fn draw(kit: Kit, sheet: Sheet) -> Text {
  var parts: List<Html> = [
    rounded("page", Rect { x: 0, y: 0, width: sheet.width, height: sheet.height }, 0),
    text("heading", :heading, margin, sheet.heading),
    text("muted", :subheading, margin, sheet.subheading),
  ]
  for band in sheet.bands { parts.push(draw_band(band)) }
  for _, card in sheet.cards { parts.push(draw_card(card)) }
  for arrow in sheet.arrows { parts.push(arrows.draw(arrow.move, arrow.points)) }
  moves = Move.all.filter(move => sheet.arrows.any(arrow => arrow.move == move))
  parts.push(arrows.legend(moves, margin, sheet.legend_y))

  view_box = "0 0 {sheet.width} {sheet.height}"
  page: Html = """
    <svg xmlns="http://www.w3.org/2000/svg" width="{sheet.width}" height="{sheet.height}" viewBox="{view_box}">
    <title>{kit.title()}</title>
    {style}{parts}</svg>

    """
  page.xml()
}

fn draw_band(band: Band) -> Html {
  x = band.rect.x + band_padding
  count = band.screen_count.with_noun("screen", "screens")
  group_at("journey", 0, 0, [
    rounded(if band.is_reachable { "band" } else { "band unreachable" }, band.rect, 18),
    text("name", :journey, x, band.name),
    line_of_text("muted", :small, x, band.name.bottom(:journey) + 10, count),
  ])
}

fn draw_card(card: Card) -> Html {
  middle = card.rect.width / 2
  outline = Rect { ..card.rect, x: 0, y: 0 }
  var parts: List<Html> = match card.kind {
    :screen => [
      rounded("outline", outline, 20),
      rounded("ink", Rect { x: middle - 18, y: 8, width: 36, height: 5 }, 2),
      rounded("wire", card.body, 6),
    ]
    // The neck hangs a dialog from the card above it.
    :dialog if card.is_tucked => [
      rounded("ink", Rect { x: middle - 1, y: -pitch, width: 2, height: pitch }, 0),
      rounded("outline", outline, 12),
    ]
    :dialog => [rounded("outline", outline, 12)]
  }

  parts.push(text("title centered", :title, middle, card.title))
  for key in card.keys { parts.push(draw_key(key)) }
  group_at(card.kind.name, card.rect.x, card.rect.y, parts)
}

fn draw_key(key: Key) -> Html {
  move = key.button.action.move().name
  var parts: List<Html> = [rounded("key {move}", key.rect, 7)]
  if key.button.action is :back {
    x = key.rect.x + list_indent
    parts.push(text("label back", :label, x, key.label))
    for exit in key.exits { parts.push(text("label back", :small, x, exit.listed)) }
    if key.remark is some(remark) { parts.push(text("muted", :small, x, remark)) }
  } else {
    parts.push(text("label centered", :label, key.rect.x + key.rect.width / 2, key.label))
  }

  Html.join(parts)
}
