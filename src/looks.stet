// Sketches what a screen holds, in the space between its buttons. That's at least 78 high.
import markup
import ./cards { Rect }
import ./kit { Look }
import ./shapes { circle, group_at, path, rounded }

// One screen with many buttons stretches its whole row, and sketches needn't fill all of that.
const max_height = 280

pub fn draw(look: Look, body: Rect) -> Html {
  (width, height) = (body.width, min(body.height - 2, max_height))
  parts = match look {
    :text => repeat(0, height, 12, (at, y) => bar(0, y + 3, width - [0, 14, 6, 56][at % 4]))
    :picture => [
      picture(0, 0, width, height - 28),
      bar(0, height - 20, width),
      bar(0, height - 8, width / 2),
    ]
    :list => repeat(0, height, 26, (at, y) => Html.join([
      rounded("tint", Rect { x: 0, y: y + 2, width: 20, height: 20 }, 5),
      bar(28, y + 4, width - 28 - [10, 34, 0][at % 3]),
      bar(28, y + 14, width / 3),
    ]))
    :grid => tiles(width, height)
    :form => repeat(0, min(height, 4 * 36), 36, (at, y) => Html.join([
      bar(0, y + 2, [40, 62, 50][at % 3]),
      rounded("field", Rect { x: 1, y: y + 12, width: width - 2, height: 18 }, 5),
    ]))
    :map => street_map(width, height)
    :chat => repeat(0, height, 26, (at, y) => bubble(at, y, width))
    :profile => profile(width, height)
    :success => success(width / 2, height / 2 - 10)
  }

  group_at("look", body.x, body.y, parts)
}

// Draws as many items as fit between the two heights.
fn repeat(top: Int, bottom: Int, step: Int, item: fn(Int, Int) -> Html) -> List<Html> {
  List.filled_by((bottom - top) / step, at => item(at, top + at * step))
}

// A line of placeholder text.
fn bar(x: Int, y: Int, width: Int) -> Html { rounded("wire", Rect { x, y, width, height: 6 }, 3) }

// Two hills and a sun.
fn picture(x: Int, y: Int, width: Int, height: Int) -> Html {
  (base, rise, step) = (y + height - 6, min(height / 2, width / 3), (width - 12) / 6)
  hills = "M{x + 6} {base}l{2 * step} {-rise}l{step * 3 / 2} {rise * 2 / 3}l{step} {-rise / 3}L{x + width - 6} {base}Z"
  Html.join([
    rounded("tint", Rect { x, y, width, height }, 7),
    circle("paper", x + width * 3 / 4, y + height / 4 + 2, min(width, height) / 9),
    path("shade", hills),
  ])
}

fn tiles(width: Int, height: Int) -> List<Html> {
  tile_width = (width - 8) / 2
  step = height / max(height / 64, 1)
  repeat(
    0,
    height,
    step,
    (_, y) => Html.join([0, tile_width + 8].flat_map(x => tile(x, y, tile_width, step))),
  )
}

fn tile(x: Int, y: Int, width: Int, height: Int) -> List<Html> {
  [picture(x, y, width, height - 18), bar(x, y + height - 13, width * 2 / 3)]
}

fn street_map(width: Int, height: Int) -> List<Html> {
  streets = "M0 {height / 3}L{width} {height / 2}M0 {height * 5 / 6}L{width} {height * 2 / 3}"
    + "M{width / 4} 0L{width / 3} {height}M{width * 4 / 5} 0L{width * 2 / 3} {height}"
  (x, y) = (width / 2 + 2, height / 3)
  [
    rounded("tint", Rect { x: 0, y: 0, width, height }, 7),
    path("stroke", streets),
    path("shade", "M{x} {y + 8}l-8 -13a10 10 0 1 1 16 0Z"),
    circle("paper", x, y - 11, 4),
  ]
}

fn bubble(at: Int, y: Int, width: Int) -> Html {
  size = [96, 72, 60, 104, 84][at % 5]
  (class, x) = if at % 2 == 0 { ("wire", 0) } else { ("tint", width - size) }
  rounded(class, Rect { x, y: y + 2, width: size, height: 20 }, 9)
}

fn profile(width: Int, height: Int) -> List<Html> {
  middle = width / 2
  portrait: List<Html> = [
    circle("tint", middle, 26, 24),
    circle("shade", middle, 20, 8),
    path("shade", "M{middle - 14} 41a14 11 0 0 1 28 0Z"),
    bar(middle - 30, 57, 60),
  ]
  portrait + repeat(
    70,
    height,
    20,
    (_, y) => rounded("wire", Rect { x: 0, y: y + 2, width, height: 15 }, 5),
  )
}

fn success(x: Int, y: Int) -> List<Html> {
  [
    circle("shade", x, y, 24),
    path("stroke", "M{x - 11} {y}l8 8l14 -15"),
    bar(x - 44, y + 32, 88),
    bar(x - 28, y + 42, 56),
  ]
}

test "every look draws something, in the least space and in plenty" {
  look = each(Look.all)
  drawn = draw(look, Rect { x: 0, y: 0, width: 144, height: each(78, 400) })
  expect drawn.text().count("<rect") >= 1 and not drawn.text().contains("=\"-")
}

test "a sketch stops growing in a very tall screen" {
  look = each(Look.all)
  tall = Rect { x: 0, y: 0, width: 144, height: 400 }
  expect draw(look, Rect { ..tall, height: 100_000 }).text() == draw(look, tall).text()
}
