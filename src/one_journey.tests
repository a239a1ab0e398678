// What --journey lists and draws. Picking the row is tested in journeys.tests, and its tab bar in
// tab_bar.tests.
import server/scenarios { CommandResult, read_file, run_command }
import ./command { refusal, with_tool }
import ./kit { ViewId }
import ./steps { drawn, drawn_alone, journey_picture, picture }
import ./viewer {
  Area, arrow_kinds, frames_of, journey_bands, name_of, screens_in, title_of, wording,
}

const corner_shop = """
  kit Corner Shop
  tabs Main
    Shop -> Home
    Orders -> Orders
  screen Home
    tabs Main
    Cart -> open Checkout
  screen Checkout
    Back -> back
    Pay -> show Confirm
  dialog Confirm
    Pay now -> replace Receipt
    Cancel -> close
  screen Receipt
    Back -> back
  screen Orders
    journey After the sale
    tabs Main
    Last order -> open Order
  screen Order
    Back -> back
  """

test "--routes --journey lists just that journey" with scenarios {
  with_tool(() => {
    expect run_command("- --routes --journey Home", input: corner_shop) == CommandResult {
      stdout: """
        Home: Home, Checkout, Receipt
          Checkout: Back -> Home
          Confirm: Cancel -> Checkout
          Receipt: Back -> Home

        """,
    }

    expect run_command("- --routes --journey 'after THE sale'", input: corner_shop)
      == CommandResult { stdout: "After the sale: Orders, Order\n  Order: Back -> Orders\n" }
  })
}

test "joined rows are one journey" with scenarios {
  source = """
    tabs Main
      Home -> Home
      Help -> FAQ
      Contact -> Contact
    screen Home
      tabs Main
    screen FAQ
      journey Support
      Read -> open Answer
    screen Answer
      Back -> back
    screen Contact
      journey SUPPORT
      Write -> open Message
    screen Message
      Discard -> leave
    """
  with_tool(() => {
    expect run_command("- --routes --journey support", input: source) == CommandResult {
      stdout: """
        Support: FAQ, Answer, Contact, Message
          Answer: Back -> FAQ
          Message: Discard -> Contact

        """,
    }
  })
}

test "a journey's routes include those of a dialog that it shares" with scenarios {
  source = """
    screen Home
      Go -> open Cart
      Sync -> show Offline
    screen Cart
      journey Buying
      Sync -> show Offline
    dialog Offline
      Close -> close
    """
  with_tool(() => {
    expect run_command("- --routes --journey Buying", input: source)
      == CommandResult { stdout: "Buying: Cart\n  Offline: Close -> Home | Cart\n" }
  })
}

test "a journey's sheet is printed or saved" with scenarios {
  with_tool(() => {
    printed = run_command("- --journey 'After the sale'", input: corner_shop).stdout
    page = viewer.open(printed)
    expect page.of_class(["screen", "dialog"]).map(frame => frame.words[0].text)
      == ["Orders", "Order"]
    expect page.area.right < 900
    expect run_command("- --journey 'After the sale' -o sale.svg", input: corner_shop)
      == CommandResult {}
    expect read_file("sale.svg") == printed
  })
}

fn no_journey_called(name: Str) -> CommandResult {
  refusal(
    2,
    "there is no journey called '{name}'. The kit's journeys are: 'Home', 'After the sale'",
  )
}

test "an unknown journey is refused with the kit's journeys, and nothing is written"
    with scenarios {
  with_tool(() => {
    options = each("", "--routes", "-o orders.svg")
    expect run_command("- --journey Orders {options}", input: corner_shop)
      == no_journey_called("Orders")
    expect read_file("orders.svg") is none
  })
}

test "a draft is in no journey, but is still warned of" with scenarios {
  source = "{corner_shop}\nscreen Draft\n  Back -> back\n"
  warning = "screenflow: line 22: warning: 'Draft' can't be reached from the first screen\n"
  with_tool(() => {
    expect run_command("- --routes --journey 'Not reachable'", input: source)
      == CommandResult { exit_code: 2, stderr: warning + no_journey_called("Not reachable").stderr }
    expect run_command("- --routes --journey 'After the sale'", input: source) == CommandResult {
      stdout: "After the sale: Orders, Order\n  Order: Back -> Orders\n",
      stderr: warning,
    }
  })
}

test "a mistake in the kit is reported before an unknown journey" with scenarios {
  with_tool(() => {
    expect run_command("- --journey Nowhere", input: "screen Home\n  Cart -> open Basket\n")
      == refusal(1, "line 2: there is no screen called 'Basket'")
  })
}

test "a journey's sheet has just the screens of its row of the whole sheet, in order" (seed: u64) {
  (whole, alone) = (drawn(seed).1, drawn_alone(seed).1)
  [band] = journey_bands(alone) else panic("the sheet has one journey")
  [row] = journey_bands(whole).filter(row => name_of(row) == name_of(band))
    else panic("the whole sheet has that journey once")
  expect screens_in(alone, band.outline()) == screens_in(whole, row.outline())
  expect alone.of_class(["screen", "dialog"]).all(frame => band.outline().holds(frame.outline()))
  expect alone.area.holds(band.outline())
}

test "a journey's sheet has just its screens' dialogs, each beneath its first owner" (seed: u64) {
  (kit, page) = drawn_alone(seed)
  frames = frames_of(page)
  var shown = Set<Text>()
  for name in screens_in(page, page.area) {
    screen =
      kit.views.find_where(view => view.name.plain == name) else panic("the kit has that screen")
    owner = frames[name].outline()
    beneath = Area { ..owner, top: owner.bottom, bottom: page.area.bottom }
    for dialog in kit.dialogs_of(ViewId(screen)).map(id => kit.views[id].name.plain) {
      if shown.add(dialog) { expect beneath.holds(frames[dialog].outline()) }
    }
  }

  expect page.of_class(["dialog"]).map(title_of).sorted() == shown.keys().sorted()
}

test "a button that leads out of a journey names its screen, and has no arrow" {
  svg = journey_picture(
    "Buying",
    """
      screen Home
        Go -> open Cart
        Help -> open Help
      screen Help
      screen Cart
        journey Buying
        Ask -> open Help
        Next -> open Pay
      screen Pay
        Swap -> replace Help
        Finish -> replace Home from Cart
        Log out -> restart Home
      """,
  )
  expect wording(svg)
    .join("|")
    .ends_with(
      "|2 screens|Cart|Ask|to Help|Next|Pay|Swap|to Help|Finish|to Home|ends Cart|Log out|to Home"
        + "|Opens a screen"
    )
  expect arrow_kinds(svg) == ["open"]

  // The restart button needs its color, though no arrow has it.
  expect svg.contains(".key.restart")
}

test "on a journey's sheet, Back and Close still list the screens that aren't drawn" {
  svg = journey_picture(
    "Buying",
    """
      screen Home
        Go -> open Cart
        Sync -> show Offline
      screen Cart
        journey Buying
        Back -> back
        Sync -> show Offline
      dialog Offline
        Close -> close
      """,
  )
  expect wording(svg)
    .join("|")
    .ends_with(
      "|1 screen|Cart|Back|to Home|Sync|Offline|Close|to Home|to Cart|Shows a dialog|Goes back"
    )
  expect arrow_kinds(svg) == ["show", "back"]
}

test "a journey's heading has the kit's name and description, and counts what's drawn" {
  svg = journey_picture(
    "Buying",
    """
      kit Shop
      about Small
      screen Home
        Go -> open Cart
        Sync -> show Offline
        Tip -> show Hint
      screen Cart
        journey Buying
        Next -> open Pay
      screen Pay
        Sync -> show Offline
      dialog Offline
      dialog Hint
      screen Draft
      """,
  )
  expect wording(svg)[..3] == ["Shop", "Small", "2 screens · 1 dialog · 1 journey"]
}

test "a journey's sheet is only as wide as its row or its heading needs" {
  expect viewer.open(picture("screen A")).area.right == 900
  expect viewer.open(journey_picture("A", "screen A")).area.right == 544

  page = viewer.open(journey_picture("A", "{each("kit", "about")}{" Wide".repeat(40)}\nscreen A"))
  expect 544 < page.area.right <= 900
  expect page.heading.size > 2
  expect page.heading.all(line => line.area().right <= page.of_class(["row"])[0].outline().right)
}
