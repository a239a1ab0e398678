import ./parse
import ./person
import ./samples
import ./steps { routes_of, warned_lines }

test "back to finds no visit from before a restart" {
  source = """
    screen Welcome
      Log in -> open Log in
    screen Log in
      Back -> back
      Continue -> restart Home
    screen Home
      Back -> back
      Account -> open Account
    screen Account
      Intro -> back to welcome
      Log out -> show Sure
    dialog Sure
      Yes -> restart Welcome
      No -> close
    """
  expect routes_of(source) == [
    "Welcome: Welcome, Log in, Home, Account",
    "  Log in: Back -> Welcome",
    "  Home: Back -> (nothing beneath)",
    "  Account: Intro -> (Welcome not in history)",
    "  Sure: No -> Account",
  ]
  expect warned_lines(source) == [7, 10]
}

test "plain leave in a dialog leaves whichever screen showed it" {
  expect routes_of("""
    screen Account
      Edit -> open Profile
    screen Profile
      Cancel -> show Discard?
      Photo -> open Crop
    screen Crop
      Cancel -> show Discard?
      Done -> leave
    dialog Discard?
      Discard -> leave
      Keep editing -> close
    """)
    == [
      "Account: Account, Profile, Crop",
      "  Discard?: Discard -> Account | Profile",
      "  Discard?: Keep editing -> Profile | Crop",
      "  Crop: Done -> Profile",
    ]
}

test "after a checkout, Close leads to where the checkout began" {
  expect routes_of("""
    screen Home
      Bag -> open Bag
      Item -> open Product
    screen Bag
      Check out -> open Address
    screen Product
      Buy now -> open Address
    screen Address
      journey Checkout
      Next -> open Payment
    screen Payment
      Back -> back
      Close -> leave Address
      Pay -> show Confirm
    dialog Confirm
      Pay now -> replace Thanks from Address
      Change card -> back to Payment
    screen Thanks
      Close -> close
      Keep shopping -> back to home
    """)
    == [
      "Home: Home, Bag, Product",
      "Checkout: Address, Payment, Thanks",
      "  Payment: Back -> Address",
      "  Payment: Close -> Bag | Product",
      "  Confirm: Change card -> Payment",
      "  Thanks: Close -> Bag | Product",
      "  Thanks: Keep shopping -> Home",
    ]
}

test "a tab or a replacement can take away the visit that a button needs" {
  source = """
    tabs Main
      Home -> Home
      Bag -> Bag
    screen Home
      tabs Main
      View bag -> open Bag
    screen Bag
      Check out -> open Payment
      Express -> replace Payment
    screen Payment
      Close -> leave Bag
      Shop -> back to Home
      Pay -> replace Thanks from Bag
    screen Thanks
      Close -> close
    """
  expect routes_of(source) == [
    "Home: Home",
    "Bag: Bag, Payment, Thanks",
    "  Payment: Close -> Home | (nothing beneath) | (Bag not in history)",
    "  Payment: Shop -> Home | (Home not in history)",
    "  Thanks: Close -> Home | (nothing beneath)",
  ]
  expect warned_lines(source) == [11, 12, 13]
}

test "finishing a flow removes only the latest visit to its first screen" {
  source = """
    screen Home
      Item -> open Product
    screen Product
      Previous item -> back to Product
      Reviews -> open Reviews
    screen Reviews
      Similar -> open Product
      Close -> leave Product
      Buy -> replace Bought from Product
    screen Bought
      Back -> back
      Finish -> replace Rated from Reviews
    screen Rated
      Back -> back
    """
  expect routes_of(source) == [
    "Home: Home, Product, Reviews, Bought, Rated",
    "  Product: Previous item -> Product | (Product not in history)",
    "  Reviews: Close -> Home | Reviews",
    "  Bought: Back -> Home | Reviews",
    "  Rated: Back -> Product",
  ]
  expect warned_lines(source) == [4, 11, 12]
}

test "a flow that can never be finished makes nothing reachable" {
  source = """
    screen Home
      Buy -> open Address
    screen Address
      Next -> replace Payment
    screen Payment
      Close -> leave Address
      Pay -> replace Thanks from Address
    screen Thanks
      Done -> back to Home
    """
  expect routes_of(source) == [
    "Home: Home, Address, Payment",
    "  Payment: Close -> (Address not in history)",
    "Not reachable: Thanks",
    "  Thanks: Done -> (never reached)",
  ]
  expect warned_lines(source) == [6, 7, 8]
}

type Result = lands(ViewId) | removes(ViewId) | nothing_beneath | not_in_history
type Results = Set<(ViewId, Action, Result)>

fn results_listed(kit: Kit) -> Results {
  resolved = history.resolve(kit)
  above = Above(resolved)
  var results = Results()
  for view in kit.ids() {
    for action in kit.views[view].buttons.map(button => button.action) {
      if missing_visit(kit, resolved, view, action) is not none {
        results.add((view, action, :not_in_history))
      }

      if action is :replace_from(_, first) {
        for screen in removed(kit, resolved, above, view, first) {
          results.add((view, action, :removes(screen)))
        }
      }

      if action.move() is not :back { continue }
      found = of(kit, resolved, view, action)
      for screen in found.screens { results.add((view, action, :lands(screen))) }
      if found.can_find_nothing { results.add((view, action, :nothing_beneath)) }
    }
  }

  results
}

fn results_seen(kit: Kit, max_height: Int) -> Results {
  var results = Results()
  for stack in person.stacks_seen(kit, max_height) {
    view = stack[stack.size - 1]
    for action in kit.views[view].buttons.map(button => button.action) {
      match person.outcome_of(kit, stack, action) {
        :moves(next) if action is :replace_from(_, _) => {
          for gone in stack[next.size - 1..].filter(id => kit.views[id].kind is :screen) {
            results.add((view, action, :removes(gone)))
          }
        }
        :moves(next) => if action is :back | :back_to(_) | :leave(_) {
          results.add((view, action, :lands(next[next.size - 1])))
        }
        :nothing_beneath => results.add((view, action, :nothing_beneath))
        :not_in_history => results.add((view, action, :not_in_history))
      }
    }
  }

  results
}

test "buttons land, remove screens and miss their visits just as a person finds" (seed: u64) {
  kit = samples.random_kit(seed, max_screens: 4)

  // No screen has to lie twice beneath the named visit, or twice above it.
  listed = results_listed(kit)
  expect listed == person.seen_with_room_for_flows(
    kit,
    listed.size,
    2 * kit.count(:screen) + 1,
    height => results_seen(kit, height),
  )
}

test "leave finds its visit however long the history is" {
  var source = "screen Home\n Go -> open S0\n"
  for at in 0..300 { source.add("screen S{at}\n Go -> open S{at + 1}\n") }
  kit = parse.parse(source + "screen S300\n Close -> leave S0")
  expect results_listed(kit).map(result => result.2) == [:lands(ViewId(0))]
}
