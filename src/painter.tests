// Works out from a sheet's SVG and its style what color each thing is painted. It knows just the
// CSS that the sheet uses, and panics at any other, which might hide something.
import colors { Color }
import html { Tag }
import ./viewer { Area, Spot, area_of, shifted, spots_on, words_of }

// An arrow's kind is its group's class, as in "arrow back".
pub type Role = backdrop | words(Text) | arrow(kind: Text, piece: Text)

// `inks` are the colors of its inside and its edge, if it has them. A backdrop's edge is left out.
pub data Mark { role: Role, area: Area, inks: List<Color> }

// Each step of a selector has the names that one element needs, as in [".arrow", ".back"].
data Rule { steps: List<List<Text>>, property: Text, value: Text }

const known_properties: List<Text> = [
  "color", "fill", "stroke", "stroke-width", "stroke-dasharray", "stroke-linejoin", "font-family",
  "text-anchor",
]

const known_attributes: List<Text> = [
  "class", "transform", "x", "y", "width", "height", "rx", "cx", "cy", "r", "d", "font-size",
  "font-weight",
]

// Returns them with the one that wins last.
fn rules_of(css: Str) -> List<Rule> {
  var rules = List<Rule>()
  for block in css.split('}').filter(block => not block.is_blank()) {
    (selector, some(body)) = block.cut('{') else panic("a rule has a body")
    if selector.bytes.any(c => not (c.is_letter() or c.is_space() or c == '.')) {
      panic("the painter doesn't know this selector")
    }

    steps = selector.words().map(step => step.replace(".", " .").words().map(name => "{name}"))
    for declaration in body.split(';').filter(declaration => not declaration.is_blank()) {
      (property, some(value)) = declaration.cut(':') else panic("a property has a value")
      if not known_properties.has(property.trim()) {
        panic("the painter doesn't know this property")
      }

      rules.push(Rule { steps, property: property.trim(), value: value.trim() })
    }
  }

  rules.sorted_by(rule => {
    names = rule.steps.flat_map(step => step)
    (names.count(name => name.starts_with(".")), names.size)
  })
}

// Each of the known properties is inherited, so `style` begins as the parent's.
data Element { class: Text, names: Set<Text>, origin: Spot, style: Map<Text, Text> }

fn Rule.applies(self, parents: [Element], names: Set<Text>) -> Bool {
  var left = @steps.size - 1
  if not @steps[left].all(name => names.has(name)) { return false }
  for parent in reverse parents {
    if left > 0 and @steps[left - 1].all(name => parent.names.has(name)) { left -= 1 }
  }

  left == 0
}

fn element_for(tag: Tag, parents: [Element], rules: [Rule]) -> Element {
  if not tag.attributes.all(attribute => known_attributes.has(attribute.0)) {
    panic("the painter doesn't know this attribute")
  }

  class = tag.get("class") else panic("every shape has a class")
  names = Set.of([tag.name] + class.words().map(name => ".{name}"))
  parent = parents[parents.size - 1]
  var style = parent.style
  for rule in rules {
    if rule.applies(parents, names) { style[rule.property] = rule.value }
  }

  origin = if tag.name == "g" { shifted(parent.origin, tag) } else { parent.origin }
  Element { class, names, origin, style }
}

fn Element.ink(self, property: Str) -> Color? {
  value = @style[property]
  if value == "none" { return none }
  if property == "stroke" {
    width = @style["stroke-width"].to_float() else panic("a width is a plain number")
    has_empty_dashes = @style.get("stroke-dasharray")?.words().first()?.to_float() == 0.0
    if width < 0.5 or has_empty_dashes { return none }
  }

  color = colors.parse(if value == "currentColor" { @style["color"] } else { value })
    else panic("the painter doesn't know this color")
  if color.alpha() < 255 { panic("the painter doesn't mix colors") }
  color
}

fn marks_for(tag: Tag, next: html.Token, element: Element, parent: Element) -> List<Mark> {
  inks = ["fill", "stroke"].filter_map(property => element.ink(property))
  if tag.name == "text" {
    words = words_of(tag, next, element.origin)
    return [Mark { role: :words(words.text), area: words.area(), inks }]
  }

  if not parent.names.has(".arrow") {
    // Any other path is a detail inside a sketch.
    if tag.name == "path" { return [] }
    fill = element.ink("fill") else return []
    return [Mark { role: :backdrop, area: area_of(tag, element.origin), inks: [fill] }]
  }

  role = Role.arrow(parent.class, element.class)
  if tag.name == "circle" {
    return [Mark { role, area: area_of(tag, element.origin), inks }]
  }

  spots = spots_on(tag, element.origin)
  List.filled_by(spots.size - 1, at => Mark {
    role,
    area: Area.between(spots[at], spots[at + 1]),
    inks,
  })
}

// Returns the marks in the order that they're painted. A path has one for each of its stretches.
pub fn paint(svg: Str) -> List<Mark> {
  styles = svg.split_text("<style>").list()[1..].map(rest => "{rest.cut_text("</style>").0}")
  rules = rules_of(styles.join(""))
  var style = Map<Text, Text>()
  for (property, value) in [
    ("color", "#000"),
    ("fill", "#000"),
    ("stroke", "none"),
    ("stroke-width", "1"),
  ] {
    style[property] = value
  }

  var parents: List<Element> = [
    Element { class: "", names: Set.of(["svg"]), origin: Spot { x: 0, y: 0 }, style },
  ]
  var marks = List<Mark>()
  tokens = html.tokens(svg)
  for at, token in tokens {
    match token {
      :start(tag) if tag.name == "g" => parents.push(element_for(tag, parents, rules))
      :end(name) if name == "g" => _ = parents.pop()
      :start(tag) if tag.name is not "svg" | "title" | "style" => {
        element = element_for(tag, parents, rules)
        marks.append(marks_for(tag, tokens[at + 1], element, parents[parents.size - 1]))
      }
      else => {}
    }
  }

  marks
}
