import ./drafts { reached_views, without_drafts }
import ./parse
import ./samples
import ./steps { routes_of, rows_in }

// Describes a row, as in "Name: Screen Screen+Dialog".
fn describe(kit: Kit, journey: Journey) -> Text {
  columns =
    journey.columns.map(column => column.views().map(id => kit.views[id].name.plain).join("+"))
  "{journey.name.plain}: {columns.join(" ")}"
}

fn rows(source: Str) -> List<Text> {
  kit = parse.parse(source)
  rows_in(kit).map(journey => describe(kit, journey))
}

test "the start, each tab and each named journey begin a row" {
  expect rows("""
    tabs Main
      Me -> Profile
      Shop -> Home
    screen Welcome
      Go -> open Login
    screen Login
      Go -> replace Home
    screen Home
      tabs Main
      Go -> open Cart
    screen Cart
      journey Buying
      Go -> open Pay
    screen Pay
    screen Profile
      Go -> open Card
    screen Card
    """)
    == ["Welcome: Welcome Login", "Home: Home", "Buying: Cart Pay", "Profile: Profile Card"]
}

test "a long side branch gets its own row, and a short one stays beside its screen" {
  var source = "screen Hub\n Go -> open A1\n Go -> open B1\n Go -> open C1\n"
  for (letter, length) in [("A", 4), ("B", 3), ("C", 2)] {
    for at in 1..length {
      source.add("screen {letter}{at}\n Go -> open {letter}{at + 1}\n")
    }

    source.add("screen {letter}{length}\n")
  }

  expect rows(source) == ["Hub: Hub C1 C2 A1 A2 A3 A4", "B1: B1 B2 B3"]
}

test "a shortcut doesn't pull a screen ahead of the others that lead to it" {
  expect rows("""
    screen Home
      Deal -> open Item
      Search -> open List
    screen Item
      Again -> open Home
    screen List
      Pick -> open Item
      Map -> replace Map
    screen Map
      Pick -> open Item
    """)
    == ["Home: Home List Map Item"]
}

test "a side branch of three screens is listed as a journey of its own" {
  expect routes_of("""
    screen Home
      Account -> open Account
      Bag -> open Bag
      Help -> open Help
    screen Help
      Back -> back
    screen Bag
      Next -> open Address
    screen Address
      Next -> open Payment
    screen Payment
      Pay -> replace Thanks
    screen Thanks
      Close -> close
    screen Account
      Orders -> open Orders
    screen Orders
      Latest -> open Order
    screen Order
      Back -> back
    """)
    == [
      "Home: Home, Help, Bag, Address, Payment, Thanks",
      "  Help: Back -> Home",
      "  Thanks: Close -> Address",
      "Account: Account, Orders, Order",
      "  Order: Back -> Orders",
    ]
}

test "dialogs go beneath their first owner, and what can't be reached goes last" {
  expect rows("""
    screen Home
      Go -> show Ask
    screen Draft
      Go -> show Share
      Go -> show Scrap
    screen Done
      Go -> show Share
      Go -> show Sure
    dialog Ask
      Go -> show Sure
    dialog Sure
      Go -> open Done
    dialog Share
    dialog Scrap
    dialog Lost
    """)
    == ["Home: Home+Ask+Sure Done+Share", "Not reachable: Draft+Scrap Lost"]
}

test "each view is there once, and a dialog is beneath a screen that it can close to" (seed: u64) {
  kit = samples.random_kit(seed, max_screens: 14)
  resolved = history.resolve(kit)
  var placed = List<Int>()
  for journey in group(kit, resolved) {
    for column in journey.columns {
      for view in column.views() {
        placed.push(Int(view))
        expect resolved[Int(view)].is_reachable() == journey.is_reachable
      }

      if not journey.is_reachable { continue }
      expect kit.views[column.view].kind is :screen
      for dialog in column.dialogs {
        expect kit.views[dialog].kind is :dialog and resolved[Int(dialog)].screens.has(column.view)
      }
    }
  }

  expect placed.sorted() == List.filled_by(kit.views.size, at => at)
}

fn reached_rows(kit: Kit) -> List<Journey> { rows_in(kit).filter(journey => journey.is_reachable) }

fn Journey.screens(self) -> List<ViewId> { @columns.map(column => column.view) }

// Gives each `journey` line a name that nothing else has, so that no rows are joined.
fn with_journeys_apart(take kit: Kit) -> Kit {
  for at, edit view in kit.views {
    if view.journey is not none { view.journey = Phrase("Journey {at}") }
  }

  kit
}

test "the start, a tab's screen or a named journey is only mid-row by joining" (seed: u64) {
  kit = with_journeys_apart(samples.random_kit(seed, max_screens: 14))
  buttons = reached_views(kit).flat_map(id => kit.views[id].buttons)
  for journey in reached_rows(kit) {
    head = kit.views[journey.columns[0].view]
    expect journey.name == (head.journey else head.name)
    for column in journey.columns[1..] {
      expect column.view != start and kit.views[column.view].journey is none
      expect not buttons.any(button => button.action == :tab(column.view))
    }
  }
}

test "a screen that's equally near two journeys joins the first in the file, not in the bar" {
  expect routes_of("""
    tabs Main
      Account -> Account
      Shop -> Shop
    screen Shop
      tabs Main
      Help -> open Help
    screen Help
      Back -> back
    screen Account
      tabs Main
      Help -> open Help
    """)
    == ["Shop: Shop, Help", "  Help: Back -> Shop | Account", "Account: Account"]
}

test "a shared dialog's flow leads on only from an owner that's in the flow" {
  expect routes_of("""
    screen Home
      Ask -> show Sure
      Go -> open Bag
    screen Bag
      journey Checkout
      Go -> open Pay
    screen Pay
      journey Paying
      Ask -> show Sure
    dialog Sure
      Yes -> replace Thanks from Bag
    screen Thanks
    """)
    == ["Home: Home", "Checkout: Bag", "Paying: Pay, Thanks"]
}

// Returns how many screens away each screen is that `head` leads to.
fn distances_from(kit: Kit, head: ViewId) -> Map<ViewId, Int> {
  var distances = Map.of_pairs([(head, 0)]), done = 0
  while done < distances.size {
    further = distances.value_at(done) + 1
    for button in kit.buttons_with_dialogs(distances.key_at(done)) {
      if button.action is :open(next) | :replace(next) | :restart(next) {
        _ = distances.get_or_insert(next, further)
      } else if button.action is :replace_from(next, first)
          and history.descend(history.resolve(kit), distances.key_at(done)).has(first) {
        _ = distances.get_or_insert(next, further)
      }
    }

    done += 1
  }

  distances
}

test "a screen joins the nearest journey, and of two as near, the first in the file" (seed: u64) {
  kit = with_journeys_apart(samples.random_kit(seed, max_screens: 14))
  reached = reached_views(kit)
  actions = reached.flat_map(id => kit.views[id].buttons).map(button => button.action)

  // Each screen's least distance from a head, and that head's place in the file.
  var nearest = Map<ViewId, (Int, Int)>()
  for head in reached {
    if head != start and kit.views[head].journey is none and not actions.has(:tab(head)) {
      continue
    }

    for screen, distance in distances_from(kit, head) {
      way = (distance, Int(head))
      if way < nearest.get_or_insert(screen, way) { nearest[screen] = way }
    }
  }

  for journey in reached_rows(kit) {
    screens = journey.screens()
    expect screens.all(screen => nearest[screen].1 == nearest[screens[0]].1)
  }
}

test "screens that name the same journey, in any case, are in one row" {
  expect routes_of("""
    screen Home
      Bag -> open Bag
    screen Bag
      journey Checkout
      Back -> back
      Next -> open Address
    screen Address
      journey checkout
      Back -> back
      Next -> open Payment
    screen Payment
      journey CHECKOUT
      Back -> back
      Pay -> replace Thanks
    screen Thanks
      Close -> close
    """)
    == [
      "Home: Home",
      "Checkout: Bag, Address, Payment, Thanks",
      "  Bag: Back -> Home",
      "  Address: Back -> Bag",
      "  Payment: Back -> Address",
      "  Thanks: Close -> Address",
    ]
}

test "a row that's named after its screen is joined too, before dialogs are placed" {
  expect routes_of("""
    screen Home
      Buy -> open Cart
      Help -> open Help
    screen Cart
      journey Buying
      Back -> back
      Ask -> show Chat
    screen Help
      journey home
      Back -> back
      Ask -> show Chat
    dialog Chat
      Close -> close
    """)
    == [
      "Home: Home, Help",
      "  Help: Back -> Home",
      "  Chat: Close -> Cart | Help",
      "Buying: Cart",
      "  Cart: Back -> Home",
    ]
}

test "the row of what can't be reached is never joined to another" {
  expect routes_of("""
    screen Home
      journey Shop
      Call -> open Offline
    screen Draft
      journey Shop
      Back -> back
      Ask -> show Sure
    dialog Sure
      Close -> close
    screen Offline
      journey Not reachable
      Back -> back
    """)
    == [
      "Shop: Home",
      "Not reachable: Offline",
      "  Offline: Back -> Home",
      "Not reachable: Draft",
      "  Draft: Back -> (never reached)",
      "  Sure: Close -> (never reached)",
    ]
}

test "rows that share a name are joined in the kit's order, and no others are" (seed: u64) {
  kit = samples.random_kit(seed, max_screens: 14)
  apart = reached_rows(with_journeys_apart(kit)).map(journey => journey.screens())
  var expected = List<(Text, List<ViewId>)>()
  for screens in apart.sorted_by(screens => Int(screens[0])) {
    head = kit.views[screens[0]]
    name = (head.journey else head.name).typed.replace("\u{a0}", " ")
    match expected.find_where(row => unicode.lower(row.0) == unicode.lower(name)) {
      some(at) => expected[at].1.extend(screens)
      none => expected.push((name, screens))
    }
  }

  expect reached_rows(kit).map(journey => (journey.name.plain, journey.screens())) == expected
}

test "a dialog is beneath the first screen on the sheet that shows it" (seed: u64) {
  kit = samples.random_kit(seed, max_screens: 14)
  columns = rows_in(kit).flat_map(journey => journey.columns)
  for column in columns {
    for dialog in column.dialogs {
      expect columns.first_where(other => kit.dialogs_of(other.view).has(dialog))?.view
        == column.view
    }
  }
}

test "a tab that only a draft has doesn't split a journey" {
  expect routes_of("""
    tabs Old
      Pay -> Pay
    screen Home
      Cart -> open Cart
    screen Cart
      Back -> back
      Next -> open Pay
    screen Pay
      Back -> back
    screen Draft
      tabs Old
    """)
    == [
      "Home: Home, Cart, Pay",
      "  Cart: Back -> Home",
      "  Pay: Back -> Cart",
      "Not reachable: Draft",
    ]
}

test "what can't be reached never changes the rows of what can" (seed: u64) {
  kit = samples.random_kit(seed, max_screens: 14)
  tidied = without_drafts(kit)
  expect reached_rows(kit).map(journey => describe(kit, journey))
    == rows_in(tidied).map(journey => describe(tidied, journey))
}

fn picked(source: Str, name: Str) -> Text? {
  kit = parse.parse(source)
  pick(kit, rows_in(kit), name).map(journey => describe(kit, journey))
}

test "a journey is picked by its row's name, in any case" {
  source = "screen A\n Go -> open B\nscreen B\n journey Café visit\n Go -> open C\nscreen C"
  expect picked(source, "a") == "A: A"
  expect picked(source, each("Café visit", "CAFE\u{301} VISIT")) == "Café visit: B C"
  expect picked(source, each("B", "Café", "Cafe visit", "")) is none
}

test "the row of drafts is no journey, but a journey may have its name" {
  expect picked("screen A\nscreen Draft", "Not reachable") is none
  expect picked("screen A\nscreen Draft\n journey Later", "Later") is none
  expect picked("screen A\n journey not reachable\nscreen Draft", "Not reachable")
    == "not reachable: A"
}

test "a journey that's picked has the dialogs that it shares with an earlier row, once each" {
  source = """
    screen A
      Ask -> show Sure
      Go -> open B
    screen B
      journey Next
      Go -> open C
    screen C
      Ask -> show Sure
      Go -> open D
    screen D
      Ask -> show Really
    dialog Sure
      Yes -> show Really
    dialog Really
    """
  expect picked(source, "A") == "A: A+Sure+Really"
  expect picked(source, "Next") == "Next: B C+Sure+Really D"
}
