import ./kit { Action }
import ./landings
import ./parse
import ./samples
import ./steps { rows_in, sheet_of }
import ./wiring { Point }

fn Rect.holds(self, inner: Rect) -> Bool {
  @x < inner.x and inner.right() < @right() and @y < inner.y and inner.bottom() < @bottom()
}

fn Rect.touches(self, other: Rect) -> Bool {
  @x <= other.right() and other.x <= @right() and @y <= other.bottom() and other.y <= @bottom()
}

test "each journey is a row, with dialogs beneath their owners and nothing overlapping" (
  seed: u64,
) {
  kit = samples.random_kit(seed, max_screens: 12)
  sheet = sheet_of(kit)
  expect sheet.cards.size == kit.views.size
  for number, journey in rows_in(kit) {
    row = if sheet.tabs.is_empty() { number } else { number + 1 }
    band = sheet.bands[row].rect
    expect Rect { x: 0, y: 0, width: sheet.width, height: sheet.height }.holds(band)
    if row > 0 { expect sheet.bands[row - 1].rect.bottom() < band.y }
    for column in journey.columns {
      owner = sheet.cards[column.view].rect
      expect band.holds(owner) and owner.y == sheet.cards[journey.columns[0].view].rect.y
      for dialog in column.dialogs {
        rect = sheet.cards[dialog].rect
        expect band.holds(rect)
          and rect.y > owner.bottom()
          and owner.x < rect.x
          and rect.right() < owner.right()
      }
    }
  }

  for view, card in sheet.cards {
    expect sheet.cards.all(
      (other, neighbor) => other == view or not card.rect.touches(neighbor.rect)
    )
  }
}

fn Rect.has_on_edge(self, point: Point) -> Bool {
  dot = Rect { x: point.x, y: point.y, width: 0, height: 0 }
  @touches(dot) and not @holds(dot)
}

fn Arrow.segments(self) -> List<Rect> {
  List.filled_by(@points.size - 1, at => {
    (a, b) = (@points[at], @points[at + 1])
    Rect { x: min(a.x, b.x), y: min(a.y, b.y), width: (a.x - b.x).abs(), height: (a.y - b.y).abs() }
  })
}

// What a button should have arrows to, from the kit and its history alone.
fn destinations(kit: Kit, resolved: [Returns], view: ViewId, action: Action) -> List<ViewId> {
  if action.target() is some(target) {
    [target]
  } else {
    landings.of(kit, resolved, view, action).screens
  }
}

test "each button has one arrow to each place that it leads, and there are no others" (seed: u64) {
  kit = samples.random_kit(seed, max_screens: 12)
  sheet = sheet_of(kit)
  resolved = history.resolve(kit)
  var found = 0
  for view, card in sheet.cards {
    for key in card.keys {
      rect = Rect { ..key.rect, x: card.rect.x + key.rect.x, y: card.rect.y + key.rect.y }
      leaving = sheet.arrows.filter(arrow => rect.has_on_edge(arrow.points[0]))
      expect leaving.map(arrow => arrow.target)
        == destinations(kit, resolved, view, key.button.action)
      expect leaving.all(arrow => arrow.move == key.button.action.move())
      found += leaving.size
    }
  }

  for tab in sheet.tabs {
    expect sheet.bands[0].rect.holds(tab.rect)
    leaving = sheet.arrows.filter(arrow => tab.rect.has_on_edge(arrow.points[0]))
    expect leaving.map(arrow => (arrow.move, arrow.target)) == [(Move.tab, tab.link.target)]
    found += 1
  }

  expect sheet.tabs.map(tab => tab.link) == tab_bar.links_of(kit, resolved)
  expect found == sheet.arrows.size
}

test "an arrow ends on its target, and touches no card on the way" (seed: u64) {
  sheet = sheet_of(samples.random_kit(seed, max_screens: 12))
  for arrow in sheet.arrows {
    expect sheet.cards[arrow.target].rect.has_on_edge(arrow.points[arrow.points.size - 1])
    segments = arrow.segments()
    for at, segment in segments {
      expect (segment.width == 0) != (segment.height == 0)
      expect Rect { x: 0, y: 0, width: sheet.width, height: sheet.height }.holds(segment)
      for view, card in sheet.cards {
        is_leaving = at == 0 and card.rect.holds(Rect {
          x: arrow.points[0].x,
          y: arrow.points[0].y,
          width: 0,
          height: 0,
        })

        is_arriving = at == segments.size - 1 and view == arrow.target
        expect is_leaving or is_arriving or not card.rect.touches(segment)
      }
    }
  }
}

test "arrows that go to different places may cross, but never run together" (seed: u64) {
  arrows = sheet_of(samples.random_kit(seed, max_screens: 10)).arrows
  for at, first in arrows {
    for second in arrows[..at] {
      if first.target == second.target and first.move == second.move { continue }
      for a in first.segments() {
        near = Rect { x: a.x - 2, y: a.y - 2, width: a.width + 4, height: a.height + 4 }
        for b in second.segments() {
          expect (a.width == 0) != (b.width == 0) or not near.touches(b)
        }
      }
    }
  }
}

test "an arrow from a lower row doesn't climb over the row that it's going to" {
  sheet = sheet_of(
    parse.parse(
      "screen A\n Go -> open B\nscreen B\n Go -> open C\nscreen C\n journey Next\n Back -> back"
    )
  )
  arrow = sheet.arrows.first_where(arrow => arrow.move is :back) else panic("C goes back")
  expect arrow.points.all(point => point.y > sheet.cards[arrow.target].rect.y)
}
