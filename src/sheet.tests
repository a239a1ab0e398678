// The rules of the sheet, tried on generated kits: from the file that's written to the SVG that the
// user gets. None of these looks at the layout.
import random
import ./history
import ./kit { Action, Kit, ViewId }
import ./landings
import ./parse
import ./samples
import ./steps { drawn, drawn_each_way, journey_page, rows_in, whole_page }
import ./viewer {
  Area, Arrow, Group, Panel, Words, arrows_of, frames_of, journey_bands, key_labeled, keys_of,
  name_of, title_of, unwrapped,
}

// Returns the names of the views that a button leads to, in order. `history.resolve` and
// `landings.of` have checks of their own.
fn destinations(kit: Kit, resolved: [history.Returns], view: ViewId, action: Action) -> List<Text> {
  targets: List<ViewId> = match action {
    :open(id) | :replace(id) | :replace_from(id, _) | :restart(id) | :show(id) | :tab(id) => [id]
    :back => resolved[Int(view)].screens.keys()
    :back_to(_) | :leave(_) => landings.of(kit, resolved, view, action).screens
  }

  targets.map(id => kit.views[id].name.plain)
}

// What a button that goes back has to say, if it has no destination.
fn remark_for(resolved: [history.Returns], view: ViewId, action: Action) -> Text {
  if not resolved[Int(view)].is_reachable() { return "never reached" }
  match action {
    :back_to(_) => "not in history"
    :leave(some(first)) if not history.descend(resolved, view).has(first) => "not in history"
    else => "nothing beneath"
  }
}

table kind_of_arrow(action: Action) -> Str {
  :open(_)            => "open"
  :replace(_)         => "replace"
  :replace_from(_, _) => "replace"
  :restart(_)         => "restart"
  :show(_)            => "show"
  :tab(_)             => "tab"
  :back               => "back"
  :back_to(_)         => "back"
  :leave(_)           => "back"
}

// Reads a Back button as a person would: each line that isn't indented begins another name, beside
// the arrow that goes there if that screen is drawn.
fn expect_listing(lines: [Words], names: [Text], leaving: [Arrow], frames: Map<Text, Group>) {
  var entries = List<List<Words>>()
  for line in lines {
    if line.at.x <= lines[0].at.x { entries.push([]) }
    entries[entries.size - 1].push(line)
  }

  expect entries.map(entry => unwrapped(entry)) == names.map(name => "to {name}")
  entries.retain(entry => frames.has(unwrapped(entry).trim_prefix("to ")))
  expect entries.map(entry => unwrapped(entry))
    == leaving.map(arrow => "to {arrow.destination(frames)}")
  for at, entry in entries { expect 0 < entry[0].at.y - leaving[at].tail.y < 8 }
}

test "each button has an arrow to each place that it leads, and Back names them" (seed: u64) {
  (kit, page) = drawn_each_way(seed)
  (frames, arrows, resolved) = (frames_of(page), arrows_of(page), history.resolve(kit))
  var found = 0
  for id: ViewId, view in kit.views {
    frame = frames.get(view.name.plain) else continue  // Which views are drawn is tested below.
    buttons = view.buttons.filter(button => button.action is not :tab(_))
    expect keys_of(frame).size == buttons.size
    for button in buttons {
      key = key_labeled(frame, button.label.plain)
      expect frame.outline().holds(key)
      expect frame.panels.has(Panel { class: "key {kind_of_arrow(button.action)}", area: key })
      leaving = arrows.filter(arrow => key.has_on_edge(arrow.tail)).sorted_by(arrow => arrow.tail.y)
      names = destinations(kit, resolved, id, button.action)
      expect leaving.map(arrow => arrow.destination(frames))
        == names.filter(name => frames.has(name))
      expect leaving.all(arrow => arrow.kind == kind_of_arrow(button.action))
      small_print = frame.words_in(key).filter(line => not line.is_bold)
      elsewhere = names.filter(name => not frames.has(name)).map(name => "to {name}")
      match button.action {
        :back | :back_to(_) | :leave(_) if names.is_empty() =>
          expect unwrapped(small_print) == remark_for(resolved, id, button.action)
        :back | :back_to(_) | :leave(_) => expect_listing(small_print, names, leaving, frames)
        :replace_from(_, first) => expect unwrapped(small_print)
          == (elsewhere + ["ends {kit.views[first].name.plain}"]).join(" ")
        else => expect unwrapped(small_print) == elsewhere.join(" ")
      }

      found += leaving.size
    }
  }

  expect found == arrows.count(arrow => arrow.kind != "tab")
}

test "each line of text stays inside its button and its outline" (seed: u64) {
  (_, page) = drawn_each_way(seed)
  for group in page.of_class(["screen", "dialog", "tab", "row"]) {
    expect group.words.all(line => group.outline().holds(line.area()))
    for key in keys_of(group) {
      expect group.words_in(key).all(line => key.holds(line.area()))
    }
  }
}

test "an arrow stays on the page, and crosses no screen, dialog or tab" (seed: u64) {
  (_, page) = drawn_each_way(seed)
  outlines = page.of_class(["screen", "dialog", "tab"]).map(group => group.outline())
  for arrow in arrows_of(page) {
    for at, leg in arrow.legs {
      expect page.area.holds(leg)
      for outline in outlines.filter(outline => outline.touches(leg)) {
        if at == 0 and outline.touches(Area.between(arrow.tail, arrow.tail)) {
          // It only crosses the margin beside its button.
          expect not outline.grown(-13).touches(leg)
        } else {
          expect at == arrow.legs.size - 1 and outline.has_on_edge(arrow.tip)
          expect not outline.grown(-1).touches(leg)
        }
      }
    }
  }
}

fn run_together(a: Area, b: Area) -> Bool {
  (a.left == a.right) == (b.left == b.right) and a.grown(2).touches(b)
}

test "an arrow never runs along one that goes elsewhere, or one of another kind" (seed: u64) {
  (_, page) = drawn_each_way(seed)
  (frames, arrows) = (frames_of(page), arrows_of(page))
  purposes = arrows.map(arrow => (arrow.kind, arrow.destination(frames)))
  for at, arrow in arrows {
    for other in 0..at {
      if purposes[at] == purposes[other] { continue }
      expect not arrow.legs.any(a => arrows[other].legs.any(b => run_together(a, b)))
    }
  }
}

test "each view is drawn once, in its journey's row or beneath what shows it" (seed: u64) {
  (kit, page) = drawn(seed)
  expect page.of_class(["screen", "dialog"])
      .map(frame => "{frame.class} {title_of(frame)}")
      .sorted()
    == kit.views.map(view => "{view.kind.name} {view.name.plain}").sorted()

  frames = frames_of(page)
  outlines = kit.views.map(view => frames[view.name.plain].outline())
  for at, outline in outlines {
    expect not outlines[..at].any(other => other.touches(outline))
  }

  rows = rows_in(kit)
  bands = page.of_class(["row"]).filter(band => band.words[0].text != "Tab bar")
  expect bands.size == rows.size
  for row, journey in rows {
    band = bands[row]
    expect name_of(band) == journey.name.plain
    expect page.area.holds(band.outline())
    for column in journey.columns {
      expect column.views().all(id => band.outline().holds(outlines[Int(id)]))
      owner = outlines[Int(column.view)]
      beneath = Area { ..owner, top: owner.bottom, bottom: band.outline().bottom }
      for at, dialog in column.dialogs {
        expect beneath.holds(outlines[Int(dialog)])
        above = column.views()[..at + 1].flat_map(id => kit.views[id].buttons)
        expect above.any(button => button.action == :show(dialog))
      }
    }
  }
}

// It has up to 20 letters, which may be the widest, and perhaps some punctuation.
fn random_word(edit rng: random.Rng) -> Text {
  letters = ["Benachrichtigung", "Уведомления", "WЩЉmŒ"][rng.below(3)].char_list()
  var word = ""
  for _ in 0..[1 + rng.below(20), 20][rng.below(2)] {
    word.push_char(letters[rng.below(letters.size)])
  }

  if rng.below(3) == 0 { "({word})," } else { word }
}

test "a row's words of up to 20 letters are whole, at full size, and clear of all else" (
  seed: u64,
) {
  var rng = random.new(seed), words = List<Text>()
  for _ in 0..=rng.below(3) { words.push(random_word(edit rng)) }
  name = words.join(" ")

  // The new row has arrows beside its name, and is named either way.
  sample = samples.random_sample(seed, max_screens: 4)
  heading = each("screen {name}", "screen First\n journey {name}")
  source = "{heading}\n tabs Bar 0\n Go -> open {sample.kit.views[0].name.plain}\n{sample.source()}"
  kit = parse.parse(source)
  whole = whole_page(kit)
  names = journey_bands(whole).map(name_of)
  expect names[0] == name
  for page in [whole, journey_page(kit)] {
    others = page.of_class(["screen", "dialog", "tab"]).map(group => group.outline())
      + arrows_of(page).flat_map(arrow => arrow.legs)
    for band in journey_bands(page) {
      expect names.has(name_of(band))
      for line in band.words.filter(line => line.class == "name") {
        expect line.size == 17 and band.outline().holds(line.area())
        expect not others.any(other => other.touches(line.area().grown(8)))
      }
    }
  }
}

test "the heading and the legend stay on the page" (seed: u64) {
  (_, page) = drawn_each_way(seed)
  for line in page.heading + page.of_class(["legend"])[0].words {
    expect page.area.holds(line.area())
  }
}
