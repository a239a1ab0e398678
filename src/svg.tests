import ./parse
import ./history
import ./journeys

fn picture(source: Str) -> Text {
  kit = parse.parse(source)
  returns = history.resolve(kit)
  draw(kit, layout.arrange(kit, returns, journeys.group(kit, returns)))
}

// The contents of each text element, in order.
fn wording(svg: Str) -> List<Text> {
  var parts = svg.split_text("</text>").list()
  _ = parts.pop()
  parts.map(part => "{part.cut_last('>').1 else ""}")
}

test "the sheet says what each button is, and lists where Back leads" {
  svg = picture("""
    kit Shop
    about Small
    screen Home
      Browse -> open List
      Deal -> open Item
    screen List
      Pick -> replace Item
      Peek -> open Item
    screen Item
      Back -> back
      Buy -> show Sure?
    dialog Sure?
      No -> close
    """)
  expect wording(svg).join("|").starts_with("Shop|Small|3 screens · 1 dialog · 1 journey|")
  expect wording(svg)
    .join("|")
    .ends_with("|Home|Browse|Deal|List|Pick|Peek|Item|Back|to Home|to List|Buy|Sure?|No|to Item")
}

test "names can't break out of the markup" {
  svg = picture("kit </title><script>\nscreen <b> & \u{ffff}")
  expect not svg.contains("<script>") and svg.contains("&lt;b&gt; &amp; \u{fffd}")
}
