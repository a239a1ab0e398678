// Reads a kit file. A line at the margin is a heading, and the indented lines below it are its own.
import unicode
import ./kit { Action, Button, Kind, Kit, View, ViewId }

pub data Mistake { line: Int, message: Text }

data Line { number: Int, text: Text }
data Section { keyword: Text, name: Text, line: Int, body: List<Line> = [] }

// Views are found by `unicode.name_key`, so that a name's case doesn't matter.
type Names = Map<Text, ViewId>

pub fn parse(source: Str) -> Kit {
  sections = split_sections(source)
  var kit = Kit { name: "", about: "", views: [] }, names = Names()

  // A button may name a view that comes later, so all of them are declared first.
  for section in sections {
    match section.keyword {
      "kit" => set_once(edit kit.name, section)
      "about" => set_once(edit kit.about, section)
      "screen" => declare(edit kit, edit names, section, :screen)
      "dialog" => declare(edit kit, edit names, section, :dialog)
      else =>
        fail mistake(section.line, "expected kit, about, screen or dialog, or an indented button")
    }
  }

  first = kit.views.first() else fail mistake(1, "the kit has no screens")
  if first.kind is :dialog {
    fail mistake(first.line, "the app has to start on a screen, so put one first")
  }

  for section in sections {
    if Kind.from_name(section.keyword) is none { continue }
    id = names[unicode.name_key(section.name)]
    kit.views[id].buttons = section.body.map(line => parse_button(kit, names, line))
  }

  kit
}

fn mistake(line: Int, message: Str) -> Mistake { Mistake { line, message } }

fn split_sections(source: Str) -> List<Section> {
  var sections = List<Section>()
  for index, raw in source.trim_prefix("\u{feff}").lines() {
    number = index + 1
    text = unicode.words(raw).join(" ")
    if text.is_empty() or text.starts_with("#") { continue }
    if text.chars.any(c => unicode.category(c).label == "Cc") {
      fail mistake(number, "the line has a control character")
    }

    (indent, _) = unicode.split_prefix_where(raw, c => c.is_space())
    if indent.is_empty() {
      (keyword, name) = text.cut(' ')
      sections.push(Section { keyword, name: name else "", line: number })
    } else {
      edit section =
        sections.last() else fail mistake(number, "an indented line needs a heading above it")
      section.body.push(Line { number, text })
    }
  }

  sections
}

fn Section.required_name(self) -> Str {
  if @name.is_empty() { fail mistake(@line, "expected something after '{@keyword}'") }
  @name
}

fn set_once(edit field: Text, section: Section) {
  if not field.is_empty() {
    fail mistake(section.line, "there is already a line for '{section.keyword}'")
  }

  if section.body.first() is some(line) {
    fail mistake(line.number, "nothing can be indented below '{section.keyword}'")
  }

  field = section.required_name()
}

fn declare(edit kit: Kit, edit names: Names, section: Section, kind: Kind) {
  name = section.required_name()
  if name.contains("->") {
    fail mistake(section.line, "a name can't contain '->'. If this is a button, indent it")
  }

  key = unicode.name_key(name)
  if names.get(key) is some(earlier) {
    fail mistake(section.line, "'{name}' is already on line {kit.views[earlier].line}")
  }

  names[key] = ViewId(kit.views.size)
  kit.views.push(View { name, kind, line: section.line })
}

// Splits "Label -> rest" at its last arrow, since a label may have one of its own and a name can't.
fn split_at_arrow(line: Line) -> (Text, Text)? {
  var parts = line.text.split_text("->").list()
  rest = try parts.pop()
  if parts.is_empty() { return none }
  label = parts.join("->")
  if label.is_blank() {
    fail mistake(line.number, "the button needs a label before '->'")
  }

  (label.trim(), rest.trim())
}

fn parse_button(kit: Kit, names: Names, line: Line) -> Button {
  (label, rest) = split_at_arrow(line)
    else fail mistake(line.number, "expected a button, as in 'Next -> open Cart'")
  action: Action = match rest.cut(' ') {
    ("open", some(name)) => :open(find_view(kit, names, name, :screen, line))
    ("replace", some(name)) => :replace(find_view(kit, names, name, :screen, line))
    ("show", some(name)) => :show(find_view(kit, names, name, :dialog, line))
    ("back" | "close", none) => :back
    else => fail mistake(
      line.number,
      "expected open SCREEN, replace SCREEN, show DIALOG, back or close after '->'",
    )
  }

  Button { label, action, line: line.number }
}

fn find_view(kit: Kit, names: Names, name: Str, kind: Kind, line: Line) -> ViewId {
  id = names.get(unicode.name_key(name))
    else fail mistake(line.number, "there is no {kind.name} called '{name}'")
  found = kit.views[id].kind
  if found != kind {
    fail mistake(line.number, "'{name}' is a {found.name}, but a {kind.name} is needed here")
  }

  id
}
