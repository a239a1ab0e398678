import sim { Sim }
import server/scenarios { CommandResult, run_command, write_file }
import ./command { refusal, with_tool }
import ./samples
import ./steps { routes_of }

const shop = """
  # A comment.
  kit Corner  shop
  about Three views

  screen Home
    Next -> -> open CAFÉ
    Leave->show Sure?
  screen Café
  \tBack -> back
    Done -> replace home
  dialog Sure?
    No -> close
  """

test "a kit is read with its views and buttons" {
  kit = parse(shop)
  expect kit.name?.plain == "Corner shop" and kit.about?.plain == "Three views"
  expect kit.views.map(view => "{view.kind.name} {view.name.plain}")
    == ["screen Home", "screen Café", "dialog Sure?"]
  expect kit.views.flat_map(view => view.buttons) == [
    Button { label: Phrase("Next ->"), action: :open(ViewId(1)), line: 6 },
    Button { label: Phrase("Leave"), action: :show(ViewId(2)), line: 7 },
    Button { label: Phrase("Back"), action: :back, line: 9 },
    Button { label: Phrase("Done"), action: :replace(ViewId(0)), line: 10 },
    Button { label: Phrase("No"), action: :back, line: 12 },
  ]
}

test "a generated kit is read just as it was written" (seed: u64) {
  sample = samples.random_sample(seed, max_screens: 12)
  expect parse(sample.source()) == sample.kit
}

test "a label that begins with # isn't a comment" {
  buttons = parse("#\nscreen A\n #1 seller -> open A\n # Old -> back").views[0].buttons
  expect buttons.map(button => button.label.plain) == ["#1 seller"]
}

test "a file from Windows reads the same" {
  expect parse("\u{feff}" + shop.replace("\n", "\r\n")) == parse(shop)
}

test "a file from Windows is read, with its comments and its other uses of #" with scenarios {
  source = """
    \u{feff}# From Windows
    screen Home
      #1 seller -> open ITEM
      # Old -> back
    screen Item # new
      Back -> back
    screen Item
      More -> open item # NEW

    """
  with_tool(() => {
    write_file("windows.kit", source.replace("\n", "\r\n"))
    expect run_command("windows.kit --routes")
      == CommandResult { stdout: "Home: Home, Item, Item # new\n  Item # new: Back -> Item\n" }
  })
}

fn complaint(source: Str) -> Text {
  _ = parse(source) catch e { return "{e.line}: {e.message}" }
  "accepted"
}

test "a mistake in a heading is reported with its line" {
  expect complaint("") == "1: the kit has no screens"
  expect complaint("\ndialog A\nscreen B")
    == "2: the app has to start on a screen, so put one first"
  expect complaint("screen A\nGo -> back")
    == "2: expected kit, about, screen, dialog or tabs, or an indented button"
  expect complaint("screen") == "1: expected something after 'screen'"
  expect complaint("screen A\ndialog a") == "2: 'a' is already on line 1"
  expect complaint("screen A -> B")
    == "1: a name can't contain '->'. If this is a button, indent it"
  expect complaint("kit A\nkit B") == "2: there is already a line for 'kit'"
  expect complaint("kit A\n Go -> back") == "2: nothing can be indented below 'kit'"
  expect complaint(" screen A") == "1: an indented line needs a heading above it"
  expect complaint("screen A\u{1b}") == "1: the line has a control character"
}

test "a mistake in a button is reported with its line" {
  expect complaint("screen A\n Go")
    == "2: expected a button, as in 'Next -> open Cart', or a setting"
  expect complaint("screen A\n -> back") == "2: the button needs a label before '->'"
  expect complaint("screen A\n Go -> open B") == "2: there is no screen called 'B'"
  expect complaint("screen A\n Go -> show A") == "2: 'A' is a screen, but a dialog is needed here"
  expect complaint("screen A\n Go -> replace D\ndialog D")
    == "2: 'D' is a dialog, but a screen is needed here"
  expect complaint(
    "screen A\n Go -> {each("", "open", "restart", "back A", "back to", "close to A", "fly A")}"
  )
    == "2: expected open SCREEN, replace SCREEN, replace SCREEN from FIRST, restart SCREEN, show DIALOG, back, back to SCREEN, close, leave or leave FIRST after '->'"
}

test "leave, back to and restart need a screen's name" {
  action = each("leave", "back to", "restart")
  expect complaint("screen A\n Go -> {action} B") == "2: there is no screen called 'B'"
  expect complaint("screen A\n Go -> {action} D\ndialog D")
    == "2: 'D' is a dialog, but a screen is needed here"
}

const with_from =
  "\nscreen B\nscreen A from B\nscreen B from B\nscreen from\ndialog B from A\ndialog D"

test "replace takes one name if it can, and otherwise splits at a from" {
  for (words, action) in [
    ("a FROM b", Action.replace(ViewId(2))),
    ("A from B", Action.replace(ViewId(2))),
    ("A from A", Action.replace_from(ViewId(0), ViewId(0))),
    ("A from B from A", Action.replace_from(ViewId(2), ViewId(0))),
    ("A from A from B", Action.replace_from(ViewId(0), ViewId(2))),
    ("A FROM B from B", Action.replace_from(ViewId(2), ViewId(1))),
    ("from from from", Action.replace_from(ViewId(4), ViewId(4))),
  ] {
    expect parse("screen A\n Go -> replace {words}{with_from}").views[0].buttons[0].action == action
  }
}

test "a name that contains from isn't split" {
  expect routes_of("""
    screen Inbox
      Host -> open Host
    screen Host
      Write -> open Message
    screen Message
      Send -> replace Message from Host
    screen Message from Host
      Back -> back
      Accept -> replace Gift from us from Host
    screen Gift from us
      Back -> back
    """)
    == [
      "Inbox: Inbox, Host, Message, Message from Host, Gift from us",
      "  Message from Host: Back -> Host",
      "  Gift from us: Back -> Inbox",
    ]
}

test "replace is refused unless exactly one lowercase from is between two screens" {
  for (words, message) in [
    ("A FROM A", "there is no screen called 'A FROM A'"),
    ("C from A", "there is no screen called 'C'"),
    ("A from C", "there is no screen called 'C'"),
    ("D from A", "'D' is a dialog, but a screen is needed here"),
    ("A from D", "'D' is a dialog, but a screen is needed here"),
    ("B from A", "'B from A' is a dialog, but a screen is needed here"),
    ("A from", "expected a screen's name on each side of 'from'"),
    ("from A", "expected a screen's name on each side of 'from'"),
    ("A from C from B", "expected a screen's name on each side of 'from'"),
    ("A from B from B", "more than one 'from' has a screen's name on each side"),
  ] {
    expect complaint("screen A\n Go -> replace {words}{with_from}") == "2: {message}"
  }
}

test "a screen can name a journey and choose a look" {
  view = parse("screen A\n journey First steps\n look map").views[0]
  expect view.journey?.plain == "First steps" and view.look is :map
  expect complaint("screen A\n look nice")
    == "2: the looks are text, picture, list, grid, form, map, chat, profile, success"
}

test "a mistake in a tab bar is reported with its line" {
  bar = "screen A\ntabs T\n Go -> A\n"
  expect complaint("screen A\n tabs T") == "2: there is no tab bar called 'T'"
  expect complaint("screen A\ntabs T") == "2: the tab bar has no tabs indented below it"
  expect complaint(bar + " Go") == "4: expected a tab, as in 'Shop -> Catalog'"
  expect complaint(bar + " Go -> D\ndialog D") == "4: 'D' is a dialog, but a screen is needed here"
  expect complaint(bar + "tabs t") == "4: there is already a tab bar called 't'"
  expect complaint(bar + "dialog D\n tabs T") == "5: only a screen can have 'tabs'"
  expect complaint(bar + "screen B\n tabs T\n tabs T") == "6: this screen already has 'tabs'"
}

test "an unusual line break doesn't hide a button in the line before it" {
  line_break = each("\r", "\u{b}", "\u{c}", "\u{85}", "\u{2028}", "\u{2029}")
  expect complaint("screen A\n {each("Back -> back", "# Old")}{line_break} Go -> open A")
    == "2: the line has an unusual line break inside it"
  expect parse("screen A{line_break}\n{line_break}\n") == parse("screen A")
}

test "a second action on a line doesn't hide the first in its label" {
  expect complaint("screen A\n {each("Back -> back  Go", "Pay -> replace A  # was")} -> open A")
    == "2: the line seems to have two buttons. If the first '->' is part of a label, write '→'"
}

test "the check for two buttons on a line knows the actions that finish a flow" {
  action = each("leave Help", "leave", "back to Home", "restart Home")
  expect complaint("screen Home\n Edit -> open Form\nscreen Form\n Cancel -> {action} -> open Home")
    .starts_with("4: the line seems to have two buttons.")
}

test "a label may still have an arrow that leads nowhere" {
  kit = parse(
    "screen A\n Bus -> A -> open A\n Go -> backstage -> back\n tabs T\ntabs T\n Z -> Aa -> A"
  )
  expect kit.views[0].buttons.map(button => button.label.plain)
    == ["Bus -> A", "Go -> backstage", "Z -> Aa"]
}

test "a setting that has run into the next button is refused" with scenarios {
  with_tool(() => {
    advice = "If it's all one label, give it a capital first letter"
    expect run_command("- --routes", input: """
      tabs Main bar
        Home -> Home
      screen Home
        Go -> open Cart
      screen Cart
        tabs main bar Back -> back
      """)
      == refusal(1, "line 6: the line seems to have a setting and a button. {advice}")
    expect run_command("- --routes", input: """
      screen Home
        look grid Cart -> open Cart
      screen Cart
        Back -> back
      """)
      == refusal(1, "line 2: the line seems to have a setting and a button. {advice}")
  })
}

test "a label may still begin like a setting" {
  expect routes_of("""
    tabs Main
      Home -> Home
    screen Home
      tabs Main
      look around -> open Map
    screen Map
      look map -> back
      Look map again -> back
      tabs I follow -> back
      journey so far -> back
    """)
    == [
      "Home: Home, Map",
      "  Map: look map -> Home",
      "  Map: Look map again -> Home",
      "  Map: tabs I follow -> Home",
      "  Map: journey so far -> Home",
    ]
}

test "a setting in a label is matched just as one on its own line is" {
  bars = "\ntabs Café bar\n look map here -> A"
  heading = each("screen A", "screen A\ndialog D")
  for label in ["tabs CAFE\u{301}\tbar Go", "tabs café bar ->", "look  map Go on"] {
    expect complaint("{heading}\n {label} -> back{bars}")
      .starts_with("{heading.lines().size + 1}: the line seems to have a setting and a button.")
  }

  for label in ["tabs Café bar", "tabs Café Go", "tabs Cafe bar Go", "Tabs Café bar Go", "tabs"] {
    expect complaint("{heading}\n {label} -> back{bars}") == "accepted"
  }
}

test "any two of a view's buttons, or of its tabs, are refused on one line" (seed: u64) {
  sample = samples.random_sample(seed, max_screens: 6)
  buttons = sample.kit.views[Sim.below(sample.kit.views.size)].buttons
  for first in buttons {
    alike = buttons.filter(other => (other.action is :tab(_)) == (first.action is :tab(_)))
    second = alike[Sim.below(alike.size)]
    var joined = copy sample
    joined.lines[first.line - 1].add(sample.lines[second.line - 1])
    expect complaint(joined.source()).starts_with("{first.line}: ")
  }
}

// Returns the positions of the buttons and settings below a view's heading.
fn body_of(sample: samples.Sample, view: View) -> List<Int> {
  var body = List<Int>()
  for at in view.line..sample.lines.size {
    line = sample.lines[at]
    words = unicode.words(line)
    if words.is_empty() or words[0] == "#" { continue }
    if not line[0].is_space() { break }
    body.push(at)
  }

  body
}

test "any two of a view's lines are refused as one, but for a journey and then a button" (
  seed: u64,
) {
  sample = samples.random_sample(seed, max_screens: 4)
  for view in sample.kit.views {
    body = body_of(sample, view)
    for first in body {
      line = sample.lines[first]
      seconds = if line.trim().starts_with("journey") and not line.contains("->") {
        body.filter(at => at != first and not sample.lines[at].contains("->"))
      } else {
        [body[Sim.below(body.size)]]
      }

      for second in seconds {
        var joined = copy sample
        joined.lines[first].add(sample.lines[second])
        expect complaint(joined.source()).starts_with("{first + 1}: ")
      }
    }
  }
}

test "a button that isn't indented doesn't become the kit's description" with scenarios {
  with_tool(() => {
    expect run_command("- --routes", input: """
      screen Home
        Cart -> open Cart
        Help -> open Help
      screen Cart
        Back -> back
      about us -> open Help
      screen Help
        Back -> back
      """)
      == refusal(
        1,
        "line 6: the line seems to be a button. If so, indent it. If it's text, write '→'",
      )
  })
}

test "a view's last button is refused at the margin, whichever heading it begins like" (seed: u64) {
  sample = samples.random_sample(seed, max_screens: 4)
  for view in sample.kit.views {
    last = body_of(sample, view).last() else continue
    if not sample.lines[last].contains("->") { continue }
    for keyword in ["kit", "about", "screen", "dialog", "tabs"] {
      var slipped = copy sample
      slipped.lines[last].insert(0, keyword)
      expect complaint(slipped.source()).starts_with("{last + 1}: ")
    }
  }
}

test "a kit's name or description may have an arrow, unless an action's word follows it" {
  keyword = each("kit", "about")
  for text in [
    "us → open A",
    "Browse -> pay -> track",
    "open -> backstage",
    "Go -> Back",
    "Go ->",
  ] {
    expect complaint("screen A\n{keyword} {text}") == "accepted"
  }

  // The line itself is reported, and not the buttons that follow it.
  for text in ["-> close", "us->leave", "us -> them -> show Nowhere", "us ->\u{a0}back -> on"] {
    expect complaint("screen A\n{keyword} {text}\n Go -> back")
      .starts_with("2: the line seems to be a button.")
  }
}

test "a setting that has run into a journey's name is refused, unless it has a capital"
    with scenarios {
  with_tool(() => {
    advice = "If it's all one name, write 'Tabs' or 'Look' with a capital"
    expect run_command("- --routes", input: """
      tabs Main
        Shop -> Home
        Bag -> Bag
      screen Home
        tabs Main
      screen Bag
        journey Checkout tabs Main
      """)
      == refusal(1, "line 7: the line seems to have two settings. {advice}")
    expect run_command("- --routes", input: """
      about Browse -> pay -> track
      tabs Main
        Shop -> Home
        Bag -> Bag
      screen Home
        journey A first look around
        tabs Main
      screen Bag
        journey Checkout Tabs Main
      """)
      == CommandResult { stdout: "A first look around: Home\nCheckout Tabs Main: Bag\n" }
  })
}

test "a setting that ends a journey's name is matched just as one on its own line is" {
  bars = "\ntabs Café bar\n Go -> A\ntabs tabs\n Go -> A"
  for name in ["Pay tabs CAFE\u{301}\u{a0}bar", "tabs tabs tabs", "A look at it look  map"] {
    expect complaint("screen A\n journey {name}{bars}")
      .starts_with("2: the line seems to have two settings.")
  }

  for name in [
    "tabs Café bar",
    "look map",
    "Pay Tabs Café bar",
    "Pay Look map",
    "Pay look Map",
    "Pay tabs Café",
    "Pay tabs Café bar too",
    "Pay look map too",
    "Pay outlook map",
  ] {
    expect complaint("screen A\n journey {name}{bars}") == "accepted"
  }
}

test "a heading that has run into a setting is a name" {
  expect routes_of("screen Welcome look picture\n Go -> open Home\nscreen Home\n Back -> back")
    == ["Welcome look picture: Welcome look picture, Home", "  Home: Back -> Welcome look picture"]
}

test "a wrong line anywhere in a generated kit is reported with its number" (seed: u64) {
  var sample = samples.random_sample(seed, max_screens: 6)
  view = sample.kit.views[Sim.below(sample.kit.views.size)]
  own_lines = [view.line]
    + view.buttons.filter(button => button.action is not :tab(_)).map(button => button.line)
  above = own_lines[Sim.below(own_lines.size)]
  sample.lines.insert(above, "")
  wrong_lines: List<Text> = [
    " Go -> open Nowhere",
    " Go -> {if view.kind is :screen { "show" } else { "replace" }} {view.name.plain}",
    " Go -> {view.name.plain}",
    " Go -> back {view.name.plain}",
    " Go > back",
    " -> back",
    " look nice",
    " journey",
    " tabs Nowhere",
    " screen Indented",
    "Unindented -> back",
    "screen {unicode.upper(view.name.plain)}",
    "dialog {view.name.plain}",
  ]
  for wrong in wrong_lines {
    sample.lines[above] = wrong
    expect complaint(sample.source()).starts_with("{above + 1}: ")
  }
}

test "a damaged file is read, or refused at one of its lines" (position: u16, new_byte: u8?) {
  var bytes = copy shop.bytes
  at = Int(position) % bytes.size
  if new_byte is some(byte) { bytes[at] = byte } else { bytes.truncate(at) }
  source = bytes.utf8_lossy()
  _ = parse(source) catch e { expect 1 <= e.line <= max(source.lines().size, 1) }
}
