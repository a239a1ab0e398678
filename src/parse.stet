// Reads a kit file. A line at the margin is a heading, and the indented lines below it are its own.
part parse_proofs

import unicode
import ./kit { Action, Button, Kind, Kit, Look, View, ViewId }
import ./phrase { Phrase }

pub data Mistake { line: Int, message: Text }

data Line { number: Int, text: Phrase }
data Section { keyword: Text, name: Phrase, line: Int, body: List<Line> = [] }

data Declared { id: ViewId, kind: Kind, line: Int }

// Views and tab bars are found by `unicode.name_key`, so that a name's case doesn't matter.
type Names = Map<Text, Declared>
type Bars = Map<Text, List<Button>>

pub fn parse(source: Str) -> Kit {
  claim if succeeds { result.is_well_formed() }

  sections = split_sections(source)
  var kit = Kit {}, names = Names()

  // A button may name a view that comes later, so all of them are declared first.
  for section in sections {
    invariant every _, declared in names { kit.has(declared.kind, declared.id) }
    invariant every view in kit.views { view.buttons.is_empty() and view.journey is none }

    match section.keyword {
      "kit" => set_once(edit kit.name, section)
      "about" => set_once(edit kit.about, section)
      "screen" => declare(edit kit, edit names, section, :screen)
      "dialog" => declare(edit kit, edit names, section, :dialog)
      "tabs" => {}
      else => fail mistake(
        section.line,
        "expected kit, about, screen, dialog or tabs, or an indented button",
      )
    }
  }

  first = kit.views.first() else fail mistake(1, "the kit has no screens")
  if first.kind is :dialog {
    fail mistake(first.line, "the app has to start on a screen, so put one first")
  }

  bars = parse_bars(names, sections)
  for section in sections {
    invariant every view in kit.views { is_allowed(names, view) }

    if Kind.from_name(section.keyword) is none { continue }
    id = names[unicode.name_key(section.name.plain)].id
    fill_view(edit kit.views[id], names, bars, section.body)
  }

  kit
}

fn mistake(line: Int, message: Str) -> Mistake { Mistake { line, message } }

fn split_sections(source: Str) -> List<Section> {
  var sections = List<Section>()
  for index, raw in source.trim_prefix("\u{feff}").lines() {
    number = index + 1

    // Some editors show two lines here. Read as one, a button would vanish into a label or a
    // comment.
    if unicode.trim(raw).chars.any(is_line_break) {
      fail mistake(number, "the line has an unusual line break inside it")
    }

    line = Line { number, text: Phrase(raw) }
    text = line.text.plain

    // A comment needs its space, so that a button such as "#1 seller" isn't silently dropped.
    if text.is_empty() or text == "#" or text.starts_with("# ") { continue }
    if text.chars.any(c => unicode.category(c).label == "Cc") {
      fail mistake(number, "the line has a control character")
    }

    (indent, _) = unicode.split_prefix_where(raw, c => c.is_space())
    if indent.is_empty() {
      sections.push(Section {
        keyword: line.text.first_word(),
        name: line.text.after_first_word(),
        line: number,
      })
    } else {
      edit section =
        sections.last() else fail mistake(number, "an indented line needs a heading above it")
      section.body.push(line)
    }
  }

  sections
}

fn is_line_break(c: Char) -> Bool {
  c is '\r' | '\u{b}' | '\u{c}' | '\u{85}' | '\u{2028}' | '\u{2029}'
}

fn Section.required_name(self) -> Str {
  if @name.plain.is_empty() { fail mistake(@line, "expected something after '{@keyword}'") }
  @name.plain
}

fn set_once(edit field: Phrase?, section: Section) {
  if has_arrow_to(section.name, begins_with_action) {
    fail mistake(
      section.line,
      "the line seems to be a button. If so, indent it. If it's text, write '→'",
    )
  }

  if field is not none {
    fail mistake(section.line, "there is already a line for '{section.keyword}'")
  }

  if section.body.first() is some(line) {
    fail mistake(line.number, "nothing can be indented below '{section.keyword}'")
  }

  _ = section.required_name()
  field = section.name
}

fn declare(edit kit: Kit, edit names: Names, section: Section, kind: Kind) {
  name = section.required_name()
  if name.contains("->") {
    fail mistake(section.line, "a name can't contain '->'. If this is a button, indent it")
  }

  key = unicode.name_key(name)
  if names.get(key) is some(earlier) {
    fail mistake(section.line, "'{name}' is already on line {earlier.line}")
  }

  names[key] = Declared { id: ViewId(kit.views.size), kind, line: section.line }
  kit.views.push(View { name: section.name, kind, line: section.line })
}

// Splits "Label -> rest" at its last arrow, since a label may have one of its own and a name can't.
// But if an earlier arrow `leads_somewhere` too, that would hide a button in the label.
fn split_at_arrow(line: Line, leads_somewhere: fn(Str) -> Bool) -> (Phrase, Phrase)? {
  (label, rest) = try line.text.cut_last("->")
  if label.plain.is_empty() {
    fail mistake(line.number, "the button needs a label before '->'")
  }

  if has_arrow_to(label, leads_somewhere) {
    fail mistake(
      line.number,
      "the line seems to have two buttons. If the first '->' is part of a label, write '→'",
    )
  }

  (label, rest)
}

fn has_arrow_to(text: Phrase, is_target: fn(Str) -> Bool) -> Bool {
  text.plain.split_text("->").list()[1..].any(part => is_target(part.trim()))
}

fn begins_with_action(text: Str) -> Bool {
  text.cut(' ').0 is "open" | "replace" | "restart" | "show" | "back" | "close" | "leave"
}

fn begins_with_name(names: Names, text: Str) -> Bool {
  words = "{unicode.name_key(text)} "
  names.any((name, _) => words.starts_with("{name} "))
}

// Whether the label is a whole setting and then more words, as when a line break was lost. A
// journey's name may be any words, so there's no telling where that setting would end.
fn hides_a_setting(bars: Bars, label: Str) -> Bool {
  match label.cut(' ') {
    ("look", some(rest)) => rest.cut(' ') is (name, some(_)) and Look.from_name(name) is not none
    ("tabs", some(rest)) => {
      words = unicode.name_key(rest)
      bars.any((name, _) => words.starts_with("{name} "))
    }
    else => false
  }
}

// Whether a journey's name is some words and then a whole setting, as when a line break was lost.
fn ends_with_a_setting(bars: Bars, name: Str) -> Bool {
  if Look.all.any(look => name.ends_with(" look {look.name}")) { return true }

  // The bar's name may be in any case, but `tabs` may not.
  (key, words) = (unicode.name_key(name), name.split(' ').list())
  bars.any(
    (bar, _) => key.ends_with(" tabs {bar}")
      and words[words.size - bar.split(' ').count() - 1] == "tabs"
  )
}

fn parse_bars(names: Names, sections: [Section]) -> Bars {
  claim if succeeds {
    every _, tabs in result { are_allowed(names, :screen, tabs) }
  }

  var bars = Bars()
  for section in sections {
    if section.keyword != "tabs" { continue }
    key = unicode.name_key(section.required_name())
    if bars.has(key) {
      fail mistake(section.line, "there is already a tab bar called '{section.name.plain}'")
    }

    if section.body.is_empty() {
      fail mistake(section.line, "the tab bar has no tabs indented below it")
    }

    bars[key] = parse_tabs(names, section.body)
  }

  bars
}

fn parse_tabs(names: Names, body: [Line]) -> List<Button> {
  claim if succeeds { are_allowed(names, :screen, result) }

  var tabs = List<Button>()
  for line in body {
    (label, name) = split_at_arrow(line, text => begins_with_name(names, text))
      else fail mistake(line.number, "expected a tab, as in 'Shop -> Catalog'")
    tabs.push(Button {
      label,
      action: :tab(find_view(names, name.plain, :screen, line)),
      line: line.number,
    })
  }

  tabs
}

// Fills in a declared view from the buttons and settings below its heading.
fn fill_view(edit view: View, names: Names, bars: Bars, body: [Line]) {
  proved require every _, tabs in bars { are_allowed(names, :screen, tabs) }
  proved require is_allowed(names, view)
  claim if succeeds { view.kind == (old view).kind and is_allowed(names, view) }

  var settings = Set<Text>()
  for line in body {
    if split_at_arrow(line, begins_with_action) is some((label, rest)) {
      if hides_a_setting(bars, label.plain) {
        fail mistake(
          line.number,
          "the line seems to have a setting and a button. If it's all one label, give it a capital first letter",
        )
      }

      view.buttons.push(Button {
        label,
        action: parse_action(names, rest.plain, line),
        line: line.number,
      })

      continue
    }

    (setting, value) = line.text.plain.cut(' ')
    match (setting, value) {
      ("look", some(name)) => view.look = Look.from_name(name)
        else fail mistake(line.number, "the looks are {Look.all.map(look => look.name).join(", ")}")
      ("journey", some(name)) if ends_with_a_setting(bars, name) => fail mistake(
        line.number,
        "the line seems to have two settings. If it's all one name, write 'Tabs' or 'Look' with a capital",
      )
      ("journey", some(_)) => view.journey = line.text.after_first_word()
      ("tabs", some(name)) => view.buttons.extend(
        bars.get(unicode.name_key(name))
          else fail mistake(line.number, "there is no tab bar called '{name}'")
      )
      else =>
        fail mistake(line.number, "expected a button, as in 'Next -> open Cart', or a setting")
    }

    if view.kind is :dialog {
      fail mistake(line.number, "only a screen can have '{setting}'")
    }

    if not settings.add(setting) {
      fail mistake(line.number, "this screen already has '{setting}'")
    }
  }
}

fn parse_action(names: Names, text: Str, line: Line) -> Action {
  match text.cut(' ') {
    ("open", some(name)) => :open(find_view(names, name, :screen, line))
    ("replace", some(rest)) => parse_replace(names, rest, line)
    ("restart", some(name)) => :restart(find_view(names, name, :screen, line))
    ("show", some(name)) => :show(find_view(names, name, :dialog, line))
    ("back" | "close", none) => :back
    ("back", some(rest)) if rest.strip_prefix("to ") is some(name) =>
      :back_to(find_view(names, name, :screen, line))
    ("leave", some(name)) => :leave(find_view(names, name, :screen, line))
    ("leave", none) => :leave(none)
    else => fail mistake(
      line.number,
      "expected open SCREEN, replace SCREEN, replace SCREEN from FIRST, restart SCREEN, show DIALOG, back, back to SCREEN, close, leave or leave FIRST after '->'",
    )
  }
}

// A name may contain "from", so only the kit's names can tell where the words are split.
fn parse_replace(names: Names, text: Str, line: Line) -> Action {
  claim if succeeds { names_allow(names, :dialog, result) }

  words = text.split(' ').list()
  if names.has(unicode.name_key(text)) or not words.has("from") {
    return :replace(find_view(names, text, :screen, line))
  }

  at = find_from(names, words, line)
  :replace_from(
    find_view(names, words[..at].join(" "), :screen, line),
    find_view(names, words[at + 1..].join(" "), :screen, line),
  )
}

// Returns the position of the "from" that stands between two names.
fn find_from(names: Names, words: [Str], line: Line) -> Int {
  candidates = List
    .filled_by(words.size, at => at)
    .filter(at => words[at] == "from" and 0 < at < words.size - 1)

  // With only one, the caller can say which name is wrong.
  if candidates is [only] { return only }

  // Counting words first keeps a very long line from taking minutes.
  lengths = Set.of(names.map((name, _) => name.split(' ').count()))
  match candidates.filter(
    at => lengths.has(at) and is_screen(names, words[..at]) and is_screen(names, words[at + 1..])
  ) {
    [at] => at
    [] => fail mistake(line.number, "expected a screen's name on each side of 'from'")
    else => fail mistake(line.number, "more than one 'from' has a screen's name on each side")
  }
}

fn is_screen(names: Names, words: [Str]) -> Bool {
  names.get(unicode.name_key(words.join(" ")))?.kind == :screen
}

fn find_view(names: Names, name: Str, kind: Kind, line: Line) -> ViewId {
  claim if succeeds { is_declared(names, kind, result) }

  found = names.get(unicode.name_key(name))
    else fail mistake(line.number, "there is no {kind.name} called '{name}'")
  if found.kind != kind {
    fail mistake(line.number, "'{name}' is a {found.kind.name}, but a {kind.name} is needed here")
  }

  found.id
}
