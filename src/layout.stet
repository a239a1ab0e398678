// Places the cards on the sheet, in a grid with a row for each journey.
import ./cards { Card, Lines, Rect, pitch, screen_width }
import ./history { Returns }
import ./journeys { Journey }
import ./kit { Kit, ViewId }
import ./lettering { Font }

pub const margin = 3 * pitch
const min_width = 900
const name_width = 140
const gutter_width = 56
const channel_height = 2 * pitch

// A journey's strip of the sheet.
pub data Band { rect: Rect, name: Lines, screen_count: Int, is_reachable: Bool }

pub data Sheet {
  width: Int,
  height: Int,
  heading: Lines,
  subheading: Lines,
  bands: List<Band>,
  cards: Map<ViewId, Card>,
}

pub const band_padding = 22

pub fn arrange(kit: Kit, returns: [Returns], rows: [Journey]) -> Sheet {
  heading = Lines {
    y: margin + pitch,
    rows: Font.heading.wrap(kit.title(), min_width - 2 * margin),
  }

  subheading = Lines {
    y: heading.bottom(:heading) + pitch,
    rows: Font.subheading.wrap(summary(kit, rows), min_width - 2 * margin),
  }

  columns = rows.map(journey => journey.columns.size).max() else panic("a kit has a screen")
  first_left = margin + band_padding + name_width + gutter_width
  width = max(min_width, first_left + columns * (screen_width + gutter_width) + margin)

  var bands = List<Band>(), placed = Map<ViewId, Card>()
  var y = (subheading.bottom(:subheading) + 2 * pitch).round_up(pitch)
  for journey in rows {
    top = y + channel_height
    name = Lines { y: top + pitch, rows: Font.journey.wrap(journey.name, name_width) }
    var bottom = (name.bottom(:journey) + 2 * pitch).round_up(pitch)
    for column, stack in cards.measure(kit, returns, journey) {
      for card in stack {
        rect = card.rect.moved(first_left + column * (screen_width + gutter_width), top)
        placed[card.view] = Card { ..card, rect }
        bottom = max(bottom, rect.bottom())
      }
    }

    rect = Rect { x: margin, y, width: width - 2 * margin, height: bottom + 2 * pitch - y }
    screen_count = journey.columns.count(column => column.view.kind is :screen)
    bands.push(Band { rect, name, screen_count, is_reachable: journey.is_reachable })
    y = rect.bottom() + pitch
  }

  Sheet { width, height: y - pitch + margin, heading, subheading, bands, cards: placed }
}

fn summary(kit: Kit, rows: [Journey]) -> Text {
  counts = [
    kit.count(:screen).with_noun("screen", "screens"),
    kit.count(:dialog).with_noun("dialog", "dialogs"),
    rows.count(journey => journey.is_reachable).with_noun("journey", "journeys"),
  ].join(" · ")
  if kit.about.is_empty() { counts } else { "{kit.about}\n{counts}" }
}
