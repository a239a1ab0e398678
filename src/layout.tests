import random
import ./parse
import ./samples
import ./steps {
  drawn, drawn_each_way, journey_page, journey_picture, picture, rows_in, sheet_of, whole_page,
}
import ./viewer { Area, arrows_of, frames_of, journey_bands, name_of, title_of, wording }

fn Rect.holds(self, inner: Rect) -> Bool {
  @x < inner.x and inner.right() < @right() and @y < inner.y and inner.bottom() < @bottom()
}

fn Rect.touches(self, other: Rect) -> Bool {
  @x <= other.right() and other.x <= @right() and @y <= other.bottom() and other.y <= @bottom()
}

test "each journey is a row, with dialogs beneath their owners and nothing overlapping" (
  seed: u64,
) {
  kit = samples.random_kit(seed, max_screens: 12)
  sheet = sheet_of(kit)
  expect sheet.cards.size == kit.views.size
  for number, journey in rows_in(kit) {
    row = if sheet.tabs.is_empty() { number } else { number + 1 }
    band = sheet.bands[row].rect
    expect Rect { x: 0, y: 0, width: sheet.width, height: sheet.height }.holds(band)
    if row > 0 { expect sheet.bands[row - 1].rect.bottom() < band.y }
    for column in journey.columns {
      owner = sheet.cards[column.view].rect
      expect band.holds(owner) and owner.y == sheet.cards[journey.columns[0].view].rect.y
      for dialog in column.dialogs {
        rect = sheet.cards[dialog].rect
        expect band.holds(rect)
          and rect.y > owner.bottom()
          and owner.x < rect.x
          and rect.right() < owner.right()
      }
    }
  }

  for view, card in sheet.cards {
    expect sheet.cards.all(
      (other, neighbor) => other == view or not card.rect.touches(neighbor.rect)
    )
  }
}

test "each view is drawn once, in its journey's row or beneath what shows it" (seed: u64) {
  (kit, page) = drawn(seed)
  expect page.of_class(["screen", "dialog"])
      .map(frame => "{frame.class} {title_of(frame)}")
      .sorted()
    == kit.views.map(view => "{view.kind.name} {view.name.plain}").sorted()

  frames = frames_of(page)
  outlines = kit.views.map(view => frames[view.name.plain].outline())
  for at, outline in outlines {
    expect not outlines[..at].any(other => other.touches(outline))
  }

  rows = rows_in(kit)
  bands = page.of_class(["row"]).filter(band => band.words[0].text != "Tab bar")
  expect bands.size == rows.size
  for row, journey in rows {
    band = bands[row]
    expect name_of(band) == journey.name.plain
    expect page.area.holds(band.outline())
    for column in journey.columns {
      expect column.views().all(id => band.outline().holds(outlines[Int(id)]))
      owner = outlines[Int(column.view)]
      beneath = Area { ..owner, top: owner.bottom, bottom: band.outline().bottom }
      for at, dialog in column.dialogs {
        expect beneath.holds(outlines[Int(dialog)])
        above = column.views()[..at + 1].flat_map(id => kit.views[id].buttons)
        expect above.any(button => button.action == :show(dialog))
      }
    }
  }
}

test "a row counts its screens, and what can't be reached is set apart" {
  svg = picture(
    "screen A\n Go -> open B\n Ask -> show D\nscreen B\ndialog D\nscreen Draft\ndialog Lost"
  )
  expect wording(svg).join("|").contains(" · 1 journey|A|2 screens|Not reachable|1 screen|")
  expect viewer.open(svg).of_class(["row"]).map(row => row.panels[0].class)
    == ["band", "band unreachable"]
}

test "the heading and the captions count joined rows" {
  svg = picture("""
    screen A
      Go -> open B
    screen B
      journey Café visit
      Go -> open C
    screen C
      journey CAFE\u{301}  visit
    """)
  expect wording(svg).join("|").contains(" · 2 journeys|A|1 screen|Café visit|2 screens|A|")
}

test "the heading and the legend stay on the page" (seed: u64) {
  (_, page) = drawn_each_way(seed)
  for line in page.heading + page.of_class(["legend"])[0].words {
    expect page.area.holds(line.area())
  }
}

test "a long word in a row's name stays whole" {
  name = each("Recommendations", "Benachrichtigungen")
  expect wording(picture("screen A\n journey {name}"))[2..] == [name, "1 screen", "A"]
}

test "accents aren't counted as letters, and a longer word doesn't widen the sheet" {
  accented = "e\u{301}".repeat(20)
  expect wording(picture("screen A\n journey {accented}"))[2] == accented

  name = each("e".repeat(21), "A" + "-".repeat(100))
  expect viewer.open(journey_picture(name, "screen A\n journey {name}")).area.right == 544
}

// It has up to 20 letters, which may be the widest, and perhaps some punctuation.
fn random_word(edit rng: random.Rng) -> Text {
  letters = ["Benachrichtigung", "Уведомления", "WЩЉmŒ"][rng.below(3)].char_list()
  var word = ""
  for _ in 0..[1 + rng.below(20), 20][rng.below(2)] {
    word.push_char(letters[rng.below(letters.size)])
  }

  if rng.below(3) == 0 { "({word})," } else { word }
}

test "a row's words of up to 20 letters are whole, at full size, and clear of all else" (
  seed: u64,
) {
  var rng = random.new(seed), words = List<Text>()
  for _ in 0..=rng.below(3) { words.push(random_word(edit rng)) }
  name = words.join(" ")

  // The new row has arrows beside its name, and is named either way.
  sample = samples.random_sample(seed, max_screens: 4)
  heading = each("screen {name}", "screen First\n journey {name}")
  source = "{heading}\n tabs Bar 0\n Go -> open {sample.kit.views[0].name.plain}\n{sample.source()}"
  kit = parse.parse(source)
  whole = whole_page(kit)
  names = journey_bands(whole).map(name_of)
  expect names[0] == name
  for page in [whole, journey_page(kit)] {
    others = page.of_class(["screen", "dialog", "tab"]).map(group => group.outline())
      + arrows_of(page).flat_map(arrow => arrow.legs)
    for band in journey_bands(page) {
      expect names.has(name_of(band))
      for line in band.words.filter(line => line.class == "name") {
        expect line.size == 17 and band.outline().holds(line.area())
        expect not others.any(other => other.touches(line.area().grown(8)))
      }
    }
  }
}
