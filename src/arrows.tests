// Where the arrows go, and their legend. Most of these read the SVG that the user gets.
import ./history
import ./kit { Action, Kit, ViewId }
import ./landings
import ./parse
import ./samples
import ./steps { drawn_each_way, picture, sheet_of }
import ./viewer {
  Area, Arrow, Group, Panel, Words, arrows_of, frames_of, key_labeled, keys_of, unwrapped, wording,
}

// Returns the names of the views that a button leads to, in order. `history.resolve` and
// `landings.of` have checks of their own.
fn destinations(kit: Kit, resolved: [history.Returns], view: ViewId, action: Action) -> List<Text> {
  targets: List<ViewId> = match action {
    :open(id) | :replace(id) | :replace_from(id, _) | :restart(id) | :show(id) | :tab(id) => [id]
    :back => resolved[Int(view)].screens.keys()
    :back_to(_) | :leave(_) => landings.of(kit, resolved, view, action).screens
  }

  targets.map(id => kit.views[id].name.plain)
}

// What a button that goes back has to say, if it has no destination.
fn excuse_for(resolved: [history.Returns], view: ViewId, action: Action) -> Text {
  if not resolved[Int(view)].is_reachable() { return "never reached" }
  match action {
    :back_to(_) => "not in history"
    :leave(some(first)) if not history.descend(resolved, view).has(first) => "not in history"
    else => "nothing beneath"
  }
}

table kind_of_arrow(action: Action) -> Str {
  :open(_)            => "open"
  :replace(_)         => "replace"
  :replace_from(_, _) => "replace"
  :restart(_)         => "restart"
  :show(_)            => "show"
  :tab(_)             => "tab"
  :back               => "back"
  :back_to(_)         => "back"
  :leave(_)           => "back"
}

// Reads a Back button as a person would: each line that isn't indented begins another name, beside
// the arrow that goes there if that screen is drawn.
fn expect_listing(lines: [Words], names: [Text], leaving: [Arrow], frames: Map<Text, Group>) {
  var entries = List<List<Words>>()
  for line in lines {
    if line.at.x <= lines[0].at.x { entries.push([]) }
    entries[entries.size - 1].push(line)
  }

  expect entries.map(entry => unwrapped(entry)) == names.map(name => "to {name}")
  entries.retain(entry => frames.has(unwrapped(entry).trim_prefix("to ")))
  expect entries.map(entry => unwrapped(entry))
    == leaving.map(arrow => "to {arrow.destination(frames)}")
  for at, entry in entries { expect 0 < entry[0].at.y - leaving[at].tail.y < 8 }
}

test "each button has an arrow to each place that it leads, and Back names them" (seed: u64) {
  (kit, page) = drawn_each_way(seed)
  (frames, arrows, resolved) = (frames_of(page), arrows_of(page), history.resolve(kit))
  var found = 0
  for id: ViewId, view in kit.views {
    frame = frames.get(view.name.plain) else continue  // Which views are drawn is tested below.
    buttons = view.buttons.filter(button => button.action is not :tab(_))
    expect keys_of(frame).size == buttons.size
    for button in buttons {
      key = key_labeled(frame, button.label.plain)
      expect frame.outline().holds(key)
      expect frame.panels.has(Panel { class: "key {kind_of_arrow(button.action)}", area: key })
      leaving = arrows.filter(arrow => key.has_on_edge(arrow.tail)).sorted_by(arrow => arrow.tail.y)
      names = destinations(kit, resolved, id, button.action)
      expect leaving.map(arrow => arrow.destination(frames))
        == names.filter(name => frames.has(name))
      expect leaving.all(arrow => arrow.kind == kind_of_arrow(button.action))
      small_print = frame.words_in(key).filter(line => not line.is_bold)
      elsewhere = names.filter(name => not frames.has(name)).map(name => "to {name}")
      match button.action {
        :back | :back_to(_) | :leave(_) if names.is_empty() =>
          expect unwrapped(small_print) == excuse_for(resolved, id, button.action)
        :back | :back_to(_) | :leave(_) => expect_listing(small_print, names, leaving, frames)
        :replace_from(_, first) => expect unwrapped(small_print)
          == (elsewhere + ["ends {kit.views[first].name.plain}"]).join(" ")
        else => expect unwrapped(small_print) == elsewhere.join(" ")
      }

      found += leaving.size
    }
  }

  expect found == arrows.count(arrow => arrow.kind != "tab")
}

test "an arrow stays on the page, and crosses no screen, dialog or tab" (seed: u64) {
  (_, page) = drawn_each_way(seed)
  outlines = page.of_class(["screen", "dialog", "tab"]).map(group => group.outline())
  for arrow in arrows_of(page) {
    for at, leg in arrow.legs {
      expect page.area.holds(leg)
      for outline in outlines.filter(outline => outline.touches(leg)) {
        if at == 0 and outline.touches(Area.between(arrow.tail, arrow.tail)) {
          // It only crosses the margin beside its button.
          expect not outline.grown(-13).touches(leg)
        } else {
          expect at == arrow.legs.size - 1 and outline.has_on_edge(arrow.tip)
          expect not outline.grown(-1).touches(leg)
        }
      }
    }
  }
}

fn run_together(a: Area, b: Area) -> Bool {
  (a.left == a.right) == (b.left == b.right) and a.grown(2).touches(b)
}

test "an arrow never runs along one that goes elsewhere, or one of another kind" (seed: u64) {
  (_, page) = drawn_each_way(seed)
  (frames, arrows) = (frames_of(page), arrows_of(page))
  purposes = arrows.map(arrow => (arrow.kind, arrow.destination(frames)))
  for at, arrow in arrows {
    for other in 0..at {
      if purposes[at] == purposes[other] { continue }
      expect not arrow.legs.any(a => arrows[other].legs.any(b => run_together(a, b)))
    }
  }
}

// The SVG can't show this, since a stretch with no length isn't seen there.
test "each stretch of an arrow is level or upright, and has a length" (seed: u64) {
  for arrow in sheet_of(samples.random_kit(seed, max_screens: 12)).arrows {
    for at in 1..arrow.points.size {
      (from, to) = (arrow.points[at - 1], arrow.points[at])
      expect (from.x == to.x) != (from.y == to.y)
    }
  }
}

test "an arrow from a lower row doesn't climb over the row that it's going to" {
  sheet = sheet_of(
    parse.parse(
      "screen A\n Go -> open B\nscreen B\n Go -> open C\nscreen C\n journey Next\n Back -> back"
    )
  )
  arrow = sheet.arrows.first_where(arrow => arrow.move is :back) else panic("C goes back")
  expect arrow.points.all(point => point.y > sheet.cards[arrow.target].rect.y)
}

test "each arrow is drawn, and the legend has just the kinds in use" {
  svg = picture("screen A\n Go -> open B\n Also -> open B\nscreen B\n Back -> back")
  drawn = svg.cut_text("class=\"legend\"").0
  expect drawn.count("class=\"arrow open\"") == 2 and drawn.count("class=\"arrow back\"") == 1
  expect wording(svg).last_items(3) == ["to A", "Opens a screen", "Goes back"]
}

test "only a kit that restarts has that in its legend, or in its style" {
  expect wording(picture("screen A\n Again -> restart A")).last() == "Starts afresh"
  without = picture("screen A\n Again -> replace A")
  expect not without.contains("Starts afresh") and not without.contains("restart")
}

test "the narrowest sheet has room for a legend with every kind of arrow" {
  page = viewer.open(picture("""
    tabs Main
      First -> A
    screen A
      tabs Main
      Go -> open A
      Swap -> replace A
      Again -> restart A
      Ask -> show D
    dialog D
      Close -> close
    """))
  meanings = page.of_class(["legend"])[0].words
  expect meanings.size == 6
  expect meanings.all(line => line.area().right <= page.of_class(["row"])[0].outline().right)
}
