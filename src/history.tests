import ./parse
import ./person { stacks_seen }
import ./samples
import ./steps { routes_of, warned_lines }

// Lists what can lie beneath the named view, with "-" for nothing.
fn beneath(source: Str, name: Str) -> Text {
  kit = parse.parse(source)
  at = kit.views.find_where(view => view.name.plain == name)
    else panic("the test names one of its views")
  found = resolve(kit)[at]
  var names = found.screens.map(id => kit.views[id].name.plain).sorted()
  if found.can_be_first { names.push("-") }
  names.join(" ")
}

const shop = """
  screen Home
    Search -> open Search
    Deal -> open Product
  screen Search
    Result -> open Product
  screen Product
    Buy -> open Checkout
    Share -> show Share
  screen Checkout
    Pay -> show Confirm
  screen Receipt
    Share -> show Share
    Track -> replace Tracking
  screen Tracking
  screen Terms
  screen Draft
    Preview -> open Product
  dialog Share
  dialog Confirm
    Terms -> open Terms
    Yes -> replace Receipt
    Other card -> show Cards
  dialog Cards
  """

test "Back leads to every screen that opens this one, if the user can get there" {
  expect beneath(shop, "Product") == "Home Search"
  expect beneath(shop, "Home") == "-"
  expect beneath(shop, "Draft") == ""
}

test "a replacement takes over what was beneath the screen that it replaced" {
  expect beneath(shop, "Receipt") == "Product"
  expect beneath(shop, "Tracking") == "Product"
  expect beneath("screen Splash\n Go -> replace Home\nscreen Home", "Home") == "-"
}

test "a dialog closes to its owners, and is never beneath anything" {
  expect beneath(shop, "Share") == "Product Receipt"
  expect beneath(shop, "Terms") == "Checkout"
  expect beneath(shop, "Cards") == "Checkout"
}

test "Back in a dialog only dismisses it, just as Close does" {
  source = """
    screen Inbox
      Write -> open Draft
    screen Draft
      Leave -> show Unsaved
    dialog Unsaved
      Discard -> {each("back", "close")}
    """
  expect routes_of(source) == ["Inbox: Inbox, Draft", "  Unsaved: Discard -> Draft"]
}

test "a dialog's dialog closes to the screen, and one that nothing shows is never reached" {
  source = """
    screen Home
      Delete -> show Sure
    dialog Sure
      Yes -> show Really
      No -> close
    dialog Really
      No -> close
    dialog Lost
      Close -> close
    """
  expect routes_of(source) == [
    "Home: Home",
    "  Sure: No -> Home",
    "  Really: No -> Home",
    "Not reachable: Lost",
    "  Lost: Close -> (never reached)",
  ]
  expect warned_lines(source) == [8]
}

test "a shared dialog replaces only the screen that showed it" {
  kit = """
    screen Home
      A -> open A
      Other -> open Other
    screen A
      Ask -> show Ask
    screen Other
      B -> open B
    screen B
    screen Done
    dialog Ask
      Yes -> replace Done
    """
  expect beneath(kit, "Done") == "Home"
  expect beneath(kit.replace("screen B", "screen B\n Ask -> show Ask"), "Done") == "Home Other"
}

test "a tab starts a new history" {
  kit = "screen Home\n tabs Main\n Go -> open Cart\nscreen Cart\nscreen Me\ntabs Main\n Me -> Me\n Cart -> Cart"
  expect beneath(kit, "Me") == "-"
  expect beneath(kit, "Cart") == "Home -"
}

test "a restart leaves nothing beneath its screen, which stays in the row" {
  expect routes_of("""
    screen Welcome
      Log in -> open Log in
    screen Log in
      Continue -> restart Home
    screen Home
      Back -> back
    """)
    == ["Welcome: Welcome, Log in, Home", "  Home: Back -> (nothing beneath)"]
}

test "a screen can lie beneath itself, and that earlier visit outlasts a replacement" {
  kit = "screen Product\n Related -> open Product\n Buy -> replace Thanks\nscreen Thanks"
  expect beneath(kit, "Product") == "Product -"
  expect beneath(kit, "Thanks") == "Product -"
}

// Notes each view that a person comes to, with the one beneath it.
fn pairs_seen(kit: Kit, max_height: Int) -> Set<(ViewId, ViewId?)> {
  Set.of(stacks_seen(kit, max_height).map(stack => {
    lower: ViewId? = if stack.size > 1 { stack[stack.size - 2] } else { none }
    (stack[stack.size - 1], lower)
  }))
}

test "the returns are those that a person finds by pressing every button" (seed: u64) {
  kit = samples.random_kit(seed, max_screens: 5)
  var listed = Set<(ViewId, ViewId?)>()
  for view, found in resolve(kit) {
    for screen in found.screens { listed.add((ViewId(view), screen)) }
    if found.can_be_first { listed.add((ViewId(view), none)) }
  }

  // No screen has to lie twice beneath the top one, which may have a dialog over it. So a taller
  // history adds nothing, except on the way through a flow.
  expect listed == person.seen_with_room_for_flows(
    kit,
    listed.size,
    kit.count(:screen) + 2,
    height => pairs_seen(kit, height),
  )
}

test "a destination may take every screen, one more visit and a dialog to find" {
  kit =
    "screen A\n Go -> open B\nscreen B\n Go -> open B\n Ask -> show D\ndialog D\n Go -> replace A"
  expect beneath(kit, "A") == "A B -"

  a_over_b: (ViewId, ViewId?) = (ViewId(0), ViewId(1))
  expect not pairs_seen(parse.parse(kit), max_height: 3).has(a_over_b)
  expect pairs_seen(parse.parse(kit), max_height: 4).has(a_over_b)
}

// Follows a screen's `open` buttons, and then any number of replacements.
fn opened_from(kit: Kit, opener: ViewId) -> Set<ViewId> {
  var opened = Set<ViewId>(), done = 0
  for button in kit.buttons_with_dialogs(opener) {
    if button.action is :open(screen) { opened.add(screen) }
  }

  while done < opened.size {
    for button in kit.buttons_with_dialogs(opened.key_at(done)) {
      if button.action is :replace(screen) { opened.add(screen) }
    }

    for ending in endings(kit) {
      if ending.first == opened.key_at(done) { opened.add(ending.screen) }
    }

    done += 1
  }

  opened
}

// ./replacing proves that only these are listed. This shows that its bound has no slack.
test "a screen returns to just those that open it, or open what it replaces" (seed: u64) {
  kit = samples.random_kit(seed, max_screens: 12)
  resolved = resolve(kit)
  screens = kit.ids().filter(id => kit.views[id].kind is :screen)
  for opener in screens.filter(id => resolved[Int(id)].is_reachable()) {
    expect Set.of(screens.filter(id => resolved[Int(id)].screens.has(opener)))
      == opened_from(kit, opener)
  }
}
