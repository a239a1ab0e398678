// Reads a sheet back from its SVG, so that tests can judge what the user gets. It shares nothing
// with the code that lays out or draws the sheet. All positions are measured from the page's
// corner.
import html { Tag }
import ./arial

pub data Spot { x: Int, y: Int }
pub data Area { left: Int, top: Int, right: Int, bottom: Int }

pub fn Area.between(a: Spot, b: Spot) -> Area {
  Area { left: min(a.x, b.x), top: min(a.y, b.y), right: max(a.x, b.x), bottom: max(a.y, b.y) }
}

pub fn Area.grown(self, margin: Int) -> Area {
  Area {
    left: @left - margin,
    top: @top - margin,
    right: @right + margin,
    bottom: @bottom + margin,
  }
}

pub fn Area.holds(self, inner: Area) -> Bool {
  @left < inner.left and inner.right < @right and @top < inner.top and inner.bottom < @bottom
}

pub fn Area.touches(self, other: Area) -> Bool {
  @left <= other.right and other.left <= @right and @top <= other.bottom and other.top <= @bottom
}

// Unlike `touches`, this is false if they only meet at an edge.
pub fn Area.overlaps(self, other: Area) -> Bool { @grown(-1).touches(other) }

pub fn Area.has_on_edge(self, spot: Spot) -> Bool {
  @touches(Area.between(spot, spot)) and not @holds(Area.between(spot, spot))
}

// One line of text. `at` is on its baseline.
pub data Words { class: Text, at: Spot, size: Int, is_bold: Bool, text: Text }

// The space that the line takes in Arial, from its baseline to the top of its capitals.
pub fn Words.area(self) -> Area {
  width = (@text.char_list().sum(c => arial.widths[c]) * @size).ceil_div(100)
  left = if @class.ends_with("centered") { @at.x - width / 2 } else { @at.x }
  Area { left, top: @at.y - @size * 3 / 4, right: left + width, bottom: @at.y }
}

pub data Panel { class: Text, area: Area }
pub data Stroke { class: Text, spots: List<Spot> }

// A row, a tab, a screen, a dialog or an arrow. Groups inside it, such as a sketch, are left out.
pub data Group {
  class: Text,
  panels: List<Panel> = [],
  words: List<Words> = [],
  strokes: List<Stroke> = [],
  dots: List<Spot> = [],
}

pub data Page { area: Area, heading: List<Words> = [], groups: List<Group> = [] }

pub fn Page.of_class(self, classes: [Str]) -> List<Group> {
  @groups.filter(group => classes.has(group.class.cut(' ').0))
}

pub fn Group.outline(self) -> Area {
  @panels.first_where(panel => panel.class == "outline" or panel.class.starts_with("band"))?.area
    else panic("the group has no outline")
}

pub fn Group.words_in(self, area: Area) -> List<Words> {
  @words.filter(words => area.holds(Area.between(words.at, words.at)))
}

pub fn open(svg: Str) -> Page {
  tokens = html.tokens(svg)
  :start(root) = tokens[0] else panic("the file begins with a tag")
  [left, top, right, bottom] = numbers(root.get("viewbox")) else panic("the page has a view box")
  var page = Page { area: Area { left, top, right, bottom } }
  var depth = 0, origin = Spot { x: 0, y: 0 }
  for at, token in tokens {
    match token {
      :start(tag) if tag.name == "g" => {
        depth += 1
        if depth > 1 { continue }
        origin = shifted(Spot { x: 0, y: 0 }, tag)
        page.groups.push(Group { class: class_of(tag) })
      }
      :end(name) if name == "g" => depth -= 1
      :start(tag) if depth == 0 and tag.name == "text" =>
        page.heading.push(words_of(tag, tokens[at + 1], Spot { x: 0, y: 0 }))
      :start(tag) if depth == 1 =>
        page.groups[page.groups.size - 1].add(tag, tokens[at + 1], origin)
      else => {}
    }
  }

  page
}

fn Group.add(edit self, tag: Tag, next: html.Token, origin: Spot) {
  class = class_of(tag)
  match tag.name {
    "rect" => @panels.push(Panel { class, area: area_of(tag, origin) })
    "text" => @words.push(words_of(tag, next, origin))
    "circle" => @dots.push(center_of(tag, origin))
    "path" => @strokes.push(Stroke { class, spots: spots_on(tag, origin) })
    else => panic("the viewer doesn't know this element")
  }
}

fn Spot.plus(self, x: Int, y: Int) -> Spot { Spot { x: @x + x, y: @y + y } }

pub fn shifted(origin: Spot, group: Tag) -> Spot {
  [x, y] =
    numbers(group.get("transform")?.strip_prefix("translate")) else panic("a group is only shifted")
  origin.plus(x, y)
}

fn center_of(circle: Tag, origin: Spot) -> Spot {
  origin.plus(number(circle, "cx"), number(circle, "cy"))
}

// A circle is read as the square around it.
pub fn area_of(shape: Tag, origin: Spot) -> Area {
  if shape.name == "circle" {
    center = center_of(shape, origin)
    return Area.between(center, center).grown(number(shape, "r"))
  }

  corner = origin.plus(number(shape, "x"), number(shape, "y"))
  Area.between(corner, corner.plus(number(shape, "width"), number(shape, "height")))
}

pub fn words_of(tag: Tag, next: html.Token, origin: Spot) -> Words {
  :text(text) = next else panic("a text element is empty")
  at = origin.plus(number(tag, "x"), number(tag, "y"))
  is_bold = number(tag, "font-weight") > 400
  Words { class: class_of(tag), at, size: number(tag, "font-size"), is_bold, text }
}

// A bend is read as the corner that it rounds off.
pub fn spots_on(path: Tag, origin: Spot) -> List<Spot> {
  steps = path.get("d") else panic("a path has steps")
  if steps.bytes.any(c => c.is_letter() and not "MLQZ".has(c)) {
    panic("the viewer doesn't know this step")
  }

  numbers(steps).chunks(2).map(pair => origin.plus(pair[0], pair[1]))
}

fn class_of(tag: Tag) -> Text { tag.get("class") else panic("every shape has a class") }

const not_in_a_number = ascii_set_where(c => c is not '0'..='9' | '-')

fn numbers(attribute: Str?) -> List<Int> {
  text = attribute else panic("an attribute is missing")
  text.split_in(not_in_a_number).filter_map(part => part.to_int())
}

fn number(tag: Tag, name: Str) -> Int { numbers(tag.get(name))[0] }

// The contents of each text element, in order.
pub fn wording(svg: Str) -> List<Text> {
  var parts = svg.split_text("</text>").list()
  _ = parts.pop()
  parts.map(part => "{part.cut_last('>').1 else ""}")
}

// No generated word is long enough to be broken.
pub fn unwrapped(lines: [Words]) -> Text { lines.map(line => line.text).join(" ") }

pub fn title_of(group: Group) -> Text {
  unwrapped(group.words_in(group.outline()).filter(line => line.class.starts_with("title")))
}

// Returns the screens and dialogs by their titles.
pub fn frames_of(page: Page) -> Map<Text, Group> {
  Map.of(page.of_class(["screen", "dialog"]), frame => (title_of(frame), frame))
}

pub fn keys_of(frame: Group) -> List<Area> {
  frame.panels.filter(panel => panel.class.starts_with("key ")).map(panel => panel.area)
}

pub fn key_labeled(frame: Group, label: Str) -> Area {
  keys_of(frame)
      .first_where(key => unwrapped(frame.words_in(key).filter(line => line.is_bold)) == label)
    else panic("the button isn't drawn")
}

pub fn name_of(band: Group) -> Text { unwrapped(band.words.filter(line => line.class == "name")) }

pub fn journey_bands(page: Page) -> List<Group> {
  page.of_class(["row"])
    .filter(band => band.panels[0].class == "band" and name_of(band) != "Tab bar")
}

// Returns their titles from left to right.
pub fn screens_in(page: Page, area: Area) -> List<Text> {
  screens = page.of_class(["screen"]).filter(screen => area.holds(screen.outline()))
  screens.sorted_by(screen => screen.outline().left).map(title_of)
}

// `legs` are its straight stretches, from its tail to the tip of its head.
pub data Arrow { kind: Text, tail: Spot, tip: Spot, legs: List<Area> }

pub fn arrows_of(page: Page) -> List<Arrow> { page.of_class(["arrow"]).map(follow) }

fn follow(group: Group) -> Arrow {
  [line, head, ..] = group.strokes else panic("an arrow has a line and a head")
  [tip, barb, other_barb] = head.spots else panic("a head is a triangle")
  spots = line.spots.reversed() + [tip]

  // The line runs from the dot into the head.
  expect line.class == "line" and head.class == "head" and group.dots == [spots[0]]
  base = Spot { x: (barb.x + other_barb.x) / 2, y: (barb.y + other_barb.y) / 2 }
  expect Area.between(base, tip).has_on_edge(line.spots[0])

  var legs = List<Area>(), corner = spots[0]
  for at in 1..spots.size {
    expect spots[at].x == spots[at - 1].x or spots[at].y == spots[at - 1].y
    goes_straight_on = spots.get(at + 1) is some(next)
      and (next.x == corner.x or next.y == corner.y)
      and Area.between(corner, next).has_on_edge(spots[at])
    if not goes_straight_on {
      legs.push(Area.between(corner, spots[at]))
      corner = spots[at]
    }
  }

  Arrow { kind: group.class.trim_prefix("arrow "), tail: spots[0], tip, legs }
}

pub fn Arrow.destination(self, frames: Map<Text, Group>) -> Text {
  [name] = frames.filter_map((title, frame) => if frame.outline().has_on_edge(@tip) {
    title
  } else {
    none
  }) else panic("the arrow doesn't end at one screen")

  name
}

pub fn tab_numbers_on(frame: Group) -> List<Words> {
  frame.dots.flat_map(dot => frame.words_in(Area.between(dot, dot).grown(9)))
}

// Returns each tab's number and label, and the screens that its arrows lead to.
pub fn tabs_on(page: Page) -> List<(Text, Text, List<Text>)> {
  (frames, arrows) = (frames_of(page), arrows_of(page))
  page.of_class(["tab"]).map(tab => {
    leaving = arrows.filter(arrow => tab.outline().has_on_edge(arrow.tail))
    (tab.words[0].text, title_of(tab), leaving.map(arrow => arrow.destination(frames)))
  })
}

pub fn arrow_kinds(svg: Str) -> List<Text> {
  open(svg).of_class(["arrow"]).map(arrow => "{arrow.class.trim_prefix("arrow ")}")
}
