// Every arrow and word on a sheet has to be visible, and each kind of arrow has a color of its own.
import colors { Color }
import ./painter { Mark }
import ./samples
import ./steps { picture, rows_in, svg_of }

fn painted(source: Str) -> List<Mark> { painter.paint(picture(source)) }

// Black is 1 from white, and the page is 0.05 from a white row.
fn are_told_apart(a: Color, b: Color) -> Bool {
  (x, y) = (a.to_oklab(), b.to_oklab())
  ((x.0 - y.0).powi(2) + (x.1 - y.1).powi(2) + (x.2 - y.2).powi(2)).sqrt() >= 0.1
}

// Describes each arrow or word that has the color of something behind it, or is painted over.
fn hidden(marks: [Mark]) -> List<Text> {
  backdrops = List.filled_by(marks.size, at => at).filter(at => marks[at].role is :backdrop)
  var found = List<Text>()
  for at, mark in marks {
    if mark.role is :backdrop { continue }
    var is_backed = false
    for layer in reverse backdrops {
      backdrop = marks[layer]
      if not backdrop.area.overlaps(mark.area) { continue }
      if layer > at {
        found.push_unique("{mark.role} is painted over")
      } else if not mark.inks.any(ink => are_told_apart(ink, backdrop.inks[0])) {
        found.push_unique("{mark.role} is lost on {backdrop.inks[0]}")
      }

      is_backed = backdrop.area.holds(mark.area)
      if is_backed { break }
    }

    if not is_backed { found.push_unique("{mark.role} has nothing behind it") }
  }

  found
}

// The line and the head of each arrow, in the legend too, have to be in its kind's color.
fn arrow_colors(marks: [Mark]) -> Map<Text, Color> {
  var by_kind = Map<Text, Color>()
  for mark in marks {
    if mark.role is :arrow(kind, piece) and piece != "tail" {
      for ink in mark.inks { expect ink == by_kind.get_or_insert(kind, ink) }
    }
  }

  by_kind
}

const two_tabs = """
  tabs Main
    Account -> Account
    Shop -> Shop
  screen Shop
    tabs Main
    Help -> open Help
  screen Help
    Back -> back
  screen Account
    tabs Main
    Help -> open Help
  """

// This has each kind of arrow and of text, and the row of drafts, where the page shows through.
const everything = """
  {two_tabs}
    Back -> back
    Swap -> replace Help
    Ask -> show Sure
  dialog Sure
    Yes -> open Shop
    Again -> show Sure
    Instead -> replace Shop
    Finish -> replace Help from Account
    Afresh -> restart Shop
    No -> close
  screen Draft
    tabs Main
    Back -> back
    Ask -> show Scrap
  dialog Scrap
    Close -> close
  kit Shop
  about All that a sheet can have
  """

test "every arrow and word stands out from what's behind it" {
  marks = painted(each(two_tabs, everything))
  expect marks.any(mark => mark.role == :words("Goes back"))
  expect marks.any(mark => mark.role == :arrow("arrow back", "line"))
  expect hidden(marks) == []
}

test "no arrow or word of a generated kit is hidden" (seed: u64) {
  expect hidden(painted(samples.random_sample(seed, max_screens: 5).source())) == []
}

test "no arrow or word is hidden on the sheet of any journey" (seed: u64) {
  kit = samples.random_kit(seed, max_screens: 5)
  for row in rows_in(kit).filter(row => row.is_reachable) {
    expect hidden(painter.paint(svg_of(kit, journey: row.name.plain))) == []
  }
}

test "each kind of arrow has a color of its own" {
  by_kind = arrow_colors(painted(everything))
  expect by_kind.size == 6
  for kind, color in by_kind {
    expect by_kind.filter((_, other) => not are_told_apart(color, other)).keys() == [kind]
  }
}

test "a restart button has the color of its arrow" {
  marks = painted("screen A\n Again -> restart A")
  label = marks.first_where(mark => mark.role == :words("Again")) else panic("the button is drawn")
  key = marks.last_where(mark => mark.role is :backdrop and mark.area.holds(label.area))
  expect key?.inks == [arrow_colors(marks)["arrow restart"]]
}
