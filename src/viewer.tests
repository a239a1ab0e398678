// Reads a sheet back from its SVG, so that tests can judge what the user gets. It shares nothing
// with the code that lays out or draws the sheet. All positions are measured from the page's
// corner.
import html { Tag }
import ./arial

pub data Spot { x: Int, y: Int }
pub data Area { left: Int, top: Int, right: Int, bottom: Int }

pub fn Area.between(a: Spot, b: Spot) -> Area {
  Area { left: min(a.x, b.x), top: min(a.y, b.y), right: max(a.x, b.x), bottom: max(a.y, b.y) }
}

pub fn Area.grown(self, margin: Int) -> Area {
  Area {
    left: @left - margin,
    top: @top - margin,
    right: @right + margin,
    bottom: @bottom + margin,
  }
}

pub fn Area.holds(self, inner: Area) -> Bool {
  @left < inner.left and inner.right < @right and @top < inner.top and inner.bottom < @bottom
}

pub fn Area.touches(self, other: Area) -> Bool {
  @left <= other.right and other.left <= @right and @top <= other.bottom and other.top <= @bottom
}

pub fn Area.has_on_edge(self, spot: Spot) -> Bool {
  @touches(Area.between(spot, spot)) and not @holds(Area.between(spot, spot))
}

// One line of text. `at` is on its baseline.
pub data Words { class: Text, at: Spot, size: Int, is_bold: Bool, text: Text }

// The space that the line takes in Arial, from its baseline to the top of its capitals.
pub fn Words.area(self) -> Area {
  width = (@text.char_list().sum(c => arial.widths[c]) * @size).ceil_div(100)
  left = if @class.ends_with("centered") { @at.x - width / 2 } else { @at.x }
  Area { left, top: @at.y - @size * 3 / 4, right: left + width, bottom: @at.y }
}

pub data Panel { class: Text, area: Area }
pub data Stroke { class: Text, spots: List<Spot> }

// A row, a tab, a screen, a dialog or an arrow. Groups inside it, such as a sketch, are left out.
pub data Group {
  class: Text,
  panels: List<Panel> = [],
  words: List<Words> = [],
  strokes: List<Stroke> = [],
  dots: List<Spot> = [],
}

pub data Page { area: Area, groups: List<Group> = [] }

pub fn Page.of_class(self, classes: [Str]) -> List<Group> {
  @groups.filter(group => classes.has(group.class.cut(' ').0))
}

pub fn Group.outline(self) -> Area {
  @panels.first_where(panel => panel.class == "outline" or panel.class.starts_with("band"))?.area
    else panic("the group has no outline")
}

pub fn Group.words_in(self, area: Area) -> List<Words> {
  @words.filter(words => area.holds(Area.between(words.at, words.at)))
}

pub fn open(svg: Str) -> Page {
  tokens = html.tokens(svg)
  :start(root) = tokens[0] else panic("the file begins with a tag")
  [left, top, right, bottom] = numbers(root.get("viewbox")) else panic("the page has a view box")
  var page = Page { area: Area { left, top, right, bottom } }
  var depth = 0, origin = Spot { x: 0, y: 0 }
  for at, token in tokens {
    match token {
      :start(tag) if tag.name == "g" => {
        depth += 1
        if depth > 1 { continue }
        [x, y] = numbers(tag.get("transform")?.strip_prefix("translate"))
          else panic("a group is only shifted")
        origin = Spot { x, y }
        page.groups.push(Group { class: class_of(tag) })
      }
      :end(name) if name == "g" => depth -= 1
      :start(tag) if depth == 1 =>
        page.groups[page.groups.size - 1].add(tag, tokens[at + 1], origin)
      else => {}
    }
  }

  page
}

fn Group.add(edit self, tag: Tag, next: html.Token, origin: Spot) {
  class = class_of(tag)
  match tag.name {
    "rect" => {
      corner = origin.plus(number(tag, "x"), number(tag, "y"))
      area = Area.between(corner, corner.plus(number(tag, "width"), number(tag, "height")))
      @panels.push(Panel { class, area })
    }
    "text" => {
      :text(text) = next else panic("a text element is empty")
      at = origin.plus(number(tag, "x"), number(tag, "y"))
      size = number(tag, "font-size")
      @words.push(Words { class, at, size, is_bold: number(tag, "font-weight") > 400, text })
    }
    "circle" => @dots.push(origin.plus(number(tag, "cx"), number(tag, "cy")))
    "path" => @strokes.push(Stroke { class, spots: spots_on(tag, origin) })
    else => panic("the viewer doesn't know this element")
  }
}

fn Spot.plus(self, x: Int, y: Int) -> Spot { Spot { x: @x + x, y: @y + y } }

// A bend is read as the corner that it rounds off.
fn spots_on(path: Tag, origin: Spot) -> List<Spot> {
  steps = path.get("d") else panic("a path has steps")
  if steps.bytes.any(c => c.is_letter() and not "MLQZ".has(c)) {
    panic("the viewer doesn't know this step")
  }

  numbers(steps).chunks(2).map(pair => origin.plus(pair[0], pair[1]))
}

fn class_of(tag: Tag) -> Text { tag.get("class") else panic("every shape has a class") }

const not_in_a_number = ascii_set_where(c => c is not '0'..='9' | '-')

fn numbers(attribute: Str?) -> List<Int> {
  text = attribute else panic("an attribute is missing")
  text.split_in(not_in_a_number).filter_map(part => part.to_int())
}

fn number(tag: Tag, name: Str) -> Int { numbers(tag.get(name))[0] }
