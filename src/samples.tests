// Generated kits, for the tests of every module. Each is made along with the text of its file, and
// without the reader, so that no test has to take the reader's word for what the file says.
import random
import unicode
import ./kit { Action, Button, Kind, Kit, Look, View, ViewId }
import ./phrase { Phrase }

pub data Sample { kit: Kit, lines: List<Text>, line_ending: Text }

pub fn Sample.source(self) -> Text { @lines.join(@line_ending) }

pub fn random_kit(seed: u64, max_screens: Int) -> Kit { random_sample(seed, max_screens).kit }

type Section = title | about | bar(Int) | view(ViewId)

// A screen has this bar's tabs after its first `at` buttons.
data BarUse { screen: ViewId, at: Int, bar: Int }

type Writer {
  rng: random.Rng,
  finishes_flows: Bool = false,
  kit: Kit = Kit {},
  lines: List<Text> = [],
  space: Text = " ",  // What the latest line has between its words.
  bars: List<List<Button>> = [[], []],
  bar_uses: List<BarUse> = [],
}

// Makes a kit whose buttons lead anywhere, and writes it as untidily as README.md allows.
pub fn random_sample(seed: u64, max_screens: Int) -> Sample {
  var writer = Writer { rng: random.new(seed) }
  writer.finishes_flows = writer.rng.below(3) > 0
  writer.name_views(max_screens)

  // In a sparse kit much can't be reached, and in a busy one Back has many destinations.
  min_buttons = writer.rng.below(3)
  journey_odds = [9, 9, 2][writer.rng.below(3)]
  for section in writer.order_sections() {
    match section {
      :title => {
        _ = writer.heading("kit Tea & <Toast>")
        writer.kit.name = writer.as_typed("Tea & <Toast>")
      }
      :about => {
        _ = writer.heading("about From cart -> door")
        writer.kit.about = writer.as_typed("From cart -> door")
      }
      :bar(bar) => writer.write_bar(bar)
      :view(id) => writer.write_view(id, min_buttons, journey_odds)
    }
  }

  // A bar may be written below its screens, so its lines are only known now.
  var kit = take writer.kit
  for use in writer.bar_uses {
    edit buttons = kit.views[use.screen].buttons
    buttons = buttons[..use.at] + writer.bars[use.bar] + buttons[use.at..]
  }

  Sample { kit, lines: writer.lines, line_ending: ["\n", "\r\n"][writer.rng.below(2)] }
}

fn Writer.one_of(edit self, choices: [Str]) -> Text { choices[@rng.below(choices.size)] }

// Some names take several lines on the sheet, and some have words or signs of the file's own.
fn Writer.name_views(edit self, max_screens: Int) {
  var kinds = List.filled(1 + @rng.below(max_screens), Kind.screen)
  kinds.grow_by(@rng.below(max_screens / 2 + 2), :dialog)
  @rng.shuffle(edit kinds[1..])
  for at, kind in kinds {
    long = " with a name that has to wrap"
    ending = @one_of(["", "", long, long, " café <&>", " # back", " from S0"])
    letter = if kind is :screen { "S" } else { "D" }
    @kit.views.push(View { name: Phrase("{letter}{at}{ending}"), kind, line: 0 })
  }
}

fn Writer.order_sections(edit self) -> List<Section> {
  var sections = List.filled_by(@kit.views.size, at => Section.view(ViewId(at)))
  for section in [Section.title, :about, :bar(0), :bar(1)] {
    if section is :bar(_) or @rng.below(2) == 0 {
      sections.insert(@rng.below(sections.size + 1), section)
    }
  }

  sections
}

// Returns the number of the line.
fn Writer.write(edit self, indent: Str, text: Str) -> Int {
  if @rng.below(6) == 0 {
    @lines.push(@one_of(["", " \t", "#", "# screen Old", "  # Old -> back"]))
  }

  @space = @one_of([" ", " ", "  ", "\t", "\u{a0}"])
  spaced = text.replace(" ", @space)
  @lines.push("{indent}{spaced}{@one_of(["", " "])}")
  @lines.size
}

// Returns a part of the latest line. The reader makes its phrases the same way, so both forms are
// checked here against what was written.
fn Writer.as_typed(self, text: Str) -> Phrase {
  typed: Text = if @space == "\u{a0}" { text.replace(" ", @space) } else { text }
  part = Phrase(typed)
  expect part.plain == text and part.typed == typed
  part
}

fn Writer.heading(edit self, text: Str) -> Int { @write("", text) }

fn Writer.indented(edit self, text: Str) -> Int { @write(@one_of([" ", "    ", "\t"]), text) }

fn Writer.in_any_case(edit self, name: Str) -> Text {
  @one_of([name, unicode.upper(name), unicode.lower(name)])
}

// Chooses a view, and a way to spell its name.
fn Writer.choose(edit self, kind: Kind) -> (ViewId, Text)? {
  ids = @kit.ids().filter(id => @kit.views[id].kind == kind)
  id = try @rng.choice(ids)
  (id, @in_any_case(@kit.views[id].name.plain))
}

fn Writer.write_button(edit self, label: Str, action: Action, words: Str) -> Button {
  line = @indented("{label}{@one_of([" -> ", "->"])}{words}")
  Button { label: @as_typed(label), action, line }
}

fn Writer.write_bar(edit self, bar: Int) {
  _ = @heading("tabs Bar {bar}")
  for at in 0..1 + @rng.below([3, 3, 8][@rng.below(3)]) {
    (screen, name) = @choose(:screen) else panic("a kit has a screen")
    button = @write_button(@in_any_case("Tab {at}"), :tab(screen), name)
    @bars[bar].push(button)
  }
}

type Entry = button | look | journey | tabs

fn Writer.write_view(edit self, id: ViewId, min_buttons: Int, journey_odds: Int) {
  var view = @kit.views[id], entries = List.filled(@rng.between(min_buttons, 4), Entry.button)
  view.line = @heading("{view.kind.name} {view.name.plain}")
  view.name = @as_typed(view.name.plain)
  for (setting, odds) in [(Entry.look, 2), (Entry.tabs, 5), (Entry.journey, journey_odds)] {
    if view.kind is :screen and @rng.below(odds) == 0 { entries.push(setting) }
  }

  @rng.shuffle(edit entries)
  for entry in entries {
    match entry {
      :button => {
        like_a_setting =
          @one_of(["look Map ", "look maps ", "Tabs Bar 0 ", "tabs Bar 1", "journey "])
        start = @one_of(["Button ", "Button ", "#", "look ", "On -> ", like_a_setting])
        label = "{start}{view.buttons.size}{" that wraps".repeat([0, 0, 2, 5][@rng.below(4)])}"
        (action, words) = @choose_action()
        view.buttons.push(@write_button(label, action, words))
      }
      :look => {
        view.look = Look.all[@rng.below(Look.all.size)]
        _ = @indented("look {view.look.name}")
      }
      :journey => {
        name = @choose_journey_name(id)
        _ = @indented("journey {name}")
        view.journey = @as_typed(name)
      }
      :tabs => {
        bar = @rng.below(2)
        @bar_uses.push(BarUse { screen: id, at: view.buttons.size, bar })
        _ = @indented("tabs {@in_any_case("Bar {bar}")}")
      }
    }
  }

  @kit.views[id] = view
}

// A journey may share its name with another, with a screen, or with the last row.
fn Writer.choose_journey_name(edit self, id: ViewId) -> Text {
  (_, screen_name) = @choose(:screen) else panic("a kit has a screen")
  name = @one_of(["From {Int(id)}", "Café visit", "Café visit", screen_name, "Not reachable"])
  @in_any_case(name)
}

fn Writer.choose_action(edit self) -> (Action, Text) {
  (screen, name) = @choose(:screen) else panic("a kit has a screen")
  match (@rng.below(if @finishes_flows { 16 } else { 9 }), @choose(:dialog)) {
    (0..=2, _) => (:open(screen), "open {name}")
    (3 | 4, _) => (:replace(screen), "replace {name}")
    (5 | 6, some((dialog, dialog_name))) => (:show(dialog), "show {dialog_name}")
    (9, _) => (:restart(screen), "restart {name}")
    (10, _) => (:back_to(screen), "back to {name}")
    (11, _) => (:leave(screen), "leave {name}")
    (12, _) => (:leave(none), "leave")
    (13..=15, _) => {
      (first, first_name) = @choose(:screen) else panic("a kit has a screen")
      (:replace_from(screen, first), "replace {name} from {first_name}")
    }
    else => (:back, @one_of(["back", "close"]))
  }
}
