import ./steps { journey_picture, picture }
import ./viewer { wording }

test "the sheet says what each button is, and lists where Back leads" {
  svg = picture("""
    kit Shop
    about Small
    screen Home
      Browse -> open List
      Deal -> open Item
    screen List
      Pick -> replace Item
      Peek -> open Item
    screen Item
      Back -> back
      Buy -> show Sure?
    dialog Sure?
      No -> close
    """)
  expect wording(svg).join("|").starts_with("Shop|Small|3 screens · 1 dialog · 1 journey|")
  expect wording(svg)
    .join("|")
    .contains("|Home|Browse|Deal|List|Pick|Peek|Item|Back|to Home|to List|Buy|Sure?|No|to Item|")
}

test "a row counts its screens, and what can't be reached is set apart" {
  svg = picture(
    "screen A\n Go -> open B\n Ask -> show D\nscreen B\ndialog D\nscreen Draft\ndialog Lost"
  )
  expect wording(svg).join("|").contains(" · 1 journey|A|2 screens|Not reachable|1 screen|")
  expect viewer.open(svg).of_class(["row"]).map(row => row.panels[0].class)
    == ["band", "band unreachable"]
}

test "the heading and the captions count joined rows" {
  svg = picture("""
    screen A
      Go -> open B
    screen B
      journey Café visit
      Go -> open C
    screen C
      journey CAFE\u{301}  visit
    """)
  expect wording(svg).join("|").contains(" · 2 journeys|A|1 screen|Café visit|2 screens|A|")
}

test "Back and Close on a draft say that they're never reached" {
  svg = picture("""
    screen Home
      Back -> back
    screen Draft
      Back -> back
      Ask -> show Sure
    dialog Sure
      Close -> close
    """)
  expect wording(svg)
    .join("|")
    .contains("|Home|Back|nothing beneath|Draft|Back|never reached|Ask|Sure|Close|never reached|")
}

test "leave and back to name their destinations, or say why they have none" {
  svg = picture("""
    screen Home
      Out -> leave
      Go -> open Form
      Afresh -> restart Form
    screen Form
      Up -> back to Home
      Quit -> leave Home
      Again -> back to Form
      Lost -> leave Draft
    screen Draft
      Up -> back to Home
    """)
  expect wording(svg)
    .join("|")
    .contains(
      "|Home|Out|nothing beneath|Go|Afresh|Form|Up|to Home|Quit|nothing beneath"
        + "|Again|not in history|Lost|not in history|Draft|Up|never reached|"
    )
}

test "each screen is sketched with its own look" {
  svg = picture("screen A\n Go -> open B\nscreen B\n look form")
  expect svg.split_text("class=\"screen\"").map(part => part.contains("class=\"field\""))
    == [false, false, true]
}

test "a name that wraps on a Back button doesn't read as two destinations" {
  page = viewer.open(
    picture("screen Product was added to Cart\n Go -> open Cart\nscreen Cart\n Back -> back")
  )
  [first, second] = page.of_class(["screen"])[1].words.filter(line => not line.is_bold)
    else panic("the name takes two lines")
  expect first.text == "to Product was added" and second.text == "to Cart"
  expect second.at.x > first.at.x
}

test "a long word in a row's name stays whole" {
  name = each("Recommendations", "Benachrichtigungen")
  expect wording(picture("screen A\n journey {name}"))[2..] == [name, "1 screen", "A"]
}

test "accents aren't counted as letters, and a longer word doesn't widen the sheet" {
  accented = "e\u{301}".repeat(20)
  expect wording(picture("screen A\n journey {accented}"))[2] == accented

  name = each("e".repeat(21), "A" + "-".repeat(100))
  expect viewer.open(journey_picture(name, "screen A\n journey {name}")).area.right == 544
}

test "names can't break out of the markup" {
  svg = picture("kit </title><script>\nscreen <b> & \u{ffff}")
  expect not svg.contains("<script>") and svg.contains("&lt;b&gt; &amp; \u{fffd}")
}
