import ./samples
import ./steps { rows_in, sheet_of }

fn Rect.holds(self, inner: Rect) -> Bool {
  @x < inner.x and inner.right() < @right() and @y < inner.y and inner.bottom() < @bottom()
}

fn Rect.touches(self, other: Rect) -> Bool {
  @x <= other.right() and other.x <= @right() and @y <= other.bottom() and other.y <= @bottom()
}

test "each journey is a row, with dialogs beneath their owners and nothing overlapping" (
  seed: u64,
) {
  kit = samples.random_kit(seed, max_screens: 12)
  sheet = sheet_of(kit)
  expect sheet.cards.size == kit.views.size
  for number, journey in rows_in(kit) {
    row = if sheet.tabs.is_empty() { number } else { number + 1 }
    band = sheet.bands[row].rect
    expect Rect { x: 0, y: 0, width: sheet.width, height: sheet.height }.holds(band)
    if row > 0 { expect sheet.bands[row - 1].rect.bottom() < band.y }
    for column in journey.columns {
      owner = sheet.cards[column.view].rect
      expect band.holds(owner) and owner.y == sheet.cards[journey.columns[0].view].rect.y
      for dialog in column.dialogs {
        rect = sheet.cards[dialog].rect
        expect band.holds(rect)
          and rect.y > owner.bottom()
          and owner.x < rect.x
          and rect.right() < owner.right()
      }
    }
  }

  for view, card in sheet.cards {
    expect sheet.cards.all(
      (other, neighbor) => other == view or not card.rect.touches(neighbor.rect)
    )
  }
}
