// Draws the arrows, and the legend that explains them.
import markup
import ./kit { Move }
import ./lettering { Font }
import ./shapes { circle, group_at, line_of_text, path }
import ./wiring { Point }

const head_length = 8
const bend_radius = 7

pub fn draw(move: Move, points: [Point]) -> Html {
  start = points[0]
  tip = points[points.size - 1]
  before_tip = points[points.size - 2]

  // The line is traced from the head, so that the dashes of arrows that merge fall on each other.
  var backward = points.reversed()
  backward[0] = toward(tip, before_tip, head_length - 1)
  var parts: List<Html> = [
    path("line", with_bends(backward)),
    path("head", head(tip, before_tip)),
    circle("tail", start.x, start.y, 3),
  ]

  // A second head tells this apart without its color.
  if move is :replace {
    parts.push(path("head", head(toward(tip, before_tip, 6), before_tip)))
  }

  group_at("arrow {move.name}", 0, 0, parts)
}

// The two points have to be level, or one above the other.
fn toward(from: Point, to: Point, distance: Int) -> Point {
  Point {
    x: from.x + (to.x - from.x).sign() * distance,
    y: from.y + (to.y - from.y).sign() * distance,
  }
}

fn distance(a: Point, b: Point) -> Int { (a.x - b.x).abs() + (a.y - b.y).abs() }

fn pair(point: Point) -> Text { "{point.x} {point.y}" }

fn with_bends(points: [Point]) -> Text {
  var steps = "M{pair(points[0])}"
  for at in 1..points.size - 1 {
    (before, corner, after) = (points[at - 1], points[at], points[at + 1])
    radius = min(bend_radius, min(distance(before, corner), distance(corner, after)) / 2)
    steps.add(
      "L{pair(toward(corner, before, radius))}Q{pair(corner)} {pair(toward(corner, after, radius))}"
    )
  }

  steps + "L{pair(points[points.size - 1])}"
}

fn head(tip: Point, from: Point) -> Text {
  base = toward(tip, from, head_length)
  (across_x, across_y) = ((base.y - tip.y) / 2, (base.x - tip.x) / 2)
  "M{pair(tip)}L{base.x + across_x} {base.y + across_y}L{base.x - across_x} {base.y - across_y}Z"
}

table meaning(move: Move) -> Str {
  :open    => "Opens a screen"
  :replace => "Replaces this screen"
  :restart => "Starts afresh"
  :show    => "Shows a dialog"
  :tab     => "Switches tab"
  :back    => "Goes back"
}

pub fn width_in_legend(move: Move) -> Int { 48 + Font.small.width(meaning(move)) + 16 }

pub fn legend(moves: [Move], left: Int, y: Int) -> Html {
  var parts = List<Html>(), x = 3
  for move in moves {
    parts.push(draw(move, [Point { x, y: 0 }, Point { x: x + 40, y: 0 }]))
    parts.push(line_of_text("meaning", :small, x + 48, 0, meaning(move)))
    x += width_in_legend(move)
  }

  group_at("legend", left, y, parts)
}

expect with_bends([Point { x: 0, y: 0 }, Point { x: 20, y: 0 }, Point { x: 20, y: 6 }])
  == "M0 0L17 0Q20 0 20 3L20 6"

expect head(Point { x: 20, y: 0 }, Point { x: 0, y: 0 }) == "M20 0L12 -4L12 4Z"
