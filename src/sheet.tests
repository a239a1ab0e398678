// The rules of the sheet, tried on generated kits: from the file that's written to the SVG that the
// user gets. None of these looks at the layout.
import random
import ./parse
import ./samples
import ./steps { drawn, drawn_each_way, journey_page, rows_in, whole_page }
import ./viewer { Area, arrows_of, frames_of, journey_bands, keys_of, name_of, title_of }

test "each line of text stays inside its button and its outline" (seed: u64) {
  (_, page) = drawn_each_way(seed)
  for group in page.of_class(["screen", "dialog", "tab", "row"]) {
    expect group.words.all(line => group.outline().holds(line.area()))
    for key in keys_of(group) {
      expect group.words_in(key).all(line => key.holds(line.area()))
    }
  }
}

test "each view is drawn once, in its journey's row or beneath what shows it" (seed: u64) {
  (kit, page) = drawn(seed)
  expect page.of_class(["screen", "dialog"])
      .map(frame => "{frame.class} {title_of(frame)}")
      .sorted()
    == kit.views.map(view => "{view.kind.name} {view.name.plain}").sorted()

  frames = frames_of(page)
  outlines = kit.views.map(view => frames[view.name.plain].outline())
  for at, outline in outlines {
    expect not outlines[..at].any(other => other.touches(outline))
  }

  rows = rows_in(kit)
  bands = page.of_class(["row"]).filter(band => band.words[0].text != "Tab bar")
  expect bands.size == rows.size
  for row, journey in rows {
    band = bands[row]
    expect name_of(band) == journey.name.plain
    expect page.area.holds(band.outline())
    for column in journey.columns {
      expect column.views().all(id => band.outline().holds(outlines[Int(id)]))
      owner = outlines[Int(column.view)]
      beneath = Area { ..owner, top: owner.bottom, bottom: band.outline().bottom }
      for at, dialog in column.dialogs {
        expect beneath.holds(outlines[Int(dialog)])
        above = column.views()[..at + 1].flat_map(id => kit.views[id].buttons)
        expect above.any(button => button.action == :show(dialog))
      }
    }
  }
}

// It has up to 20 letters, which may be the widest, and perhaps some punctuation.
fn random_word(edit rng: random.Rng) -> Text {
  letters = ["Benachrichtigung", "Уведомления", "WЩЉmŒ"][rng.below(3)].char_list()
  var word = ""
  for _ in 0..[1 + rng.below(20), 20][rng.below(2)] {
    word.push_char(letters[rng.below(letters.size)])
  }

  if rng.below(3) == 0 { "({word})," } else { word }
}

test "a row's words of up to 20 letters are whole, at full size, and clear of all else" (
  seed: u64,
) {
  var rng = random.new(seed), words = List<Text>()
  for _ in 0..=rng.below(3) { words.push(random_word(edit rng)) }
  name = words.join(" ")

  // The new row has arrows beside its name, and is named either way.
  sample = samples.random_sample(seed, max_screens: 4)
  heading = each("screen {name}", "screen First\n journey {name}")
  source = "{heading}\n tabs Bar 0\n Go -> open {sample.kit.views[0].name.plain}\n{sample.source()}"
  kit = parse.parse(source)
  whole = whole_page(kit)
  names = journey_bands(whole).map(name_of)
  expect names[0] == name
  for page in [whole, journey_page(kit)] {
    others = page.of_class(["screen", "dialog", "tab"]).map(group => group.outline())
      + arrows_of(page).flat_map(arrow => arrow.legs)
    for band in journey_bands(page) {
      expect names.has(name_of(band))
      for line in band.words.filter(line => line.class == "name") {
        expect line.size == 17 and band.outline().holds(line.area())
        expect not others.any(other => other.touches(line.area().grown(8)))
      }
    }
  }
}

test "the heading and the legend stay on the page" (seed: u64) {
  (_, page) = drawn_each_way(seed)
  for line in page.heading + page.of_class(["legend"])[0].words {
    expect page.area.holds(line.area())
  }
}
