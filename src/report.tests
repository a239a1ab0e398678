import ./steps { routes_of, warned_lines }

test "each Back button is listed with its destinations" {
  source = """
    screen Home
      Back -> back
      Cart -> open Cart
    screen Cart
      Done -> close
      Home -> open Home
      Again -> open Cart
    screen Draft
      Back -> back
    """
  expect routes_of(source) == [
    "Home: Home, Cart",
    "  Home: Back -> Cart | (nothing beneath)",
    "  Cart: Done -> Home | Cart",
    "Not reachable: Draft",
    "  Draft: Back -> (never reached)",
  ]
}

test "back to finds no visit from before a restart" {
  source = """
    screen Welcome
      Log in -> open Log in
    screen Log in
      Back -> back
      Continue -> restart Home
    screen Home
      Back -> back
      Account -> open Account
    screen Account
      Intro -> back to welcome
      Log out -> show Sure
    dialog Sure
      Yes -> restart Welcome
      No -> close
    """
  expect routes_of(source) == [
    "Welcome: Welcome, Log in, Home, Account",
    "  Log in: Back -> Welcome",
    "  Home: Back -> (nothing beneath)",
    "  Account: Intro -> (Welcome not in history)",
    "  Sure: No -> Account",
  ]
  expect warned_lines(source) == [7, 10]
}

test "plain leave in a dialog leaves whichever screen showed it" {
  expect routes_of("""
    screen Account
      Edit -> open Profile
    screen Profile
      Cancel -> show Discard?
      Photo -> open Crop
    screen Crop
      Cancel -> show Discard?
      Done -> leave
    dialog Discard?
      Discard -> leave
      Keep editing -> close
    """)
    == [
      "Account: Account, Profile, Crop",
      "  Discard?: Discard -> Account | Profile",
      "  Discard?: Keep editing -> Profile | Crop",
      "  Crop: Done -> Profile",
    ]
}

test "leave lists its screens in the kit file's order, and then what else can happen" {
  expect routes_of("""
    screen Home
      Near -> open Near
      Skip -> open Pay
      Afresh -> restart Bag
    screen Far
      Go -> open Bag
    screen Near
      Go -> open Bag
      On -> open Far
    screen Bag
      Back -> back
      Go -> open Pay
    screen Pay
      Close -> leave BAG
    screen Draft
      Close -> leave Bag
    """)
      .filter(line => line.starts_with(" "))
    == [
      "  Bag: Back -> Near | Far | (nothing beneath)",
      "  Pay: Close -> Far | Near | (nothing beneath) | (Bag not in history)",
      "  Draft: Close -> (never reached)",
    ]
}

test "after a checkout, Close leads to where the checkout began" {
  expect routes_of("""
    screen Home
      Bag -> open Bag
      Item -> open Product
    screen Bag
      Check out -> open Address
    screen Product
      Buy now -> open Address
    screen Address
      journey Checkout
      Next -> open Payment
    screen Payment
      Back -> back
      Close -> leave Address
      Pay -> show Confirm
    dialog Confirm
      Pay now -> replace Thanks from Address
      Change card -> back to Payment
    screen Thanks
      Close -> close
      Keep shopping -> back to home
    """)
    == [
      "Home: Home, Bag, Product",
      "Checkout: Address, Payment, Thanks",
      "  Payment: Back -> Address",
      "  Payment: Close -> Bag | Product",
      "  Confirm: Change card -> Payment",
      "  Thanks: Close -> Bag | Product",
      "  Thanks: Keep shopping -> Home",
    ]
}

test "a tab or a replacement can take away the visit that a button needs" {
  source = """
    tabs Main
      Home -> Home
      Bag -> Bag
    screen Home
      tabs Main
      View bag -> open Bag
    screen Bag
      Check out -> open Payment
      Express -> replace Payment
    screen Payment
      Close -> leave Bag
      Shop -> back to Home
      Pay -> replace Thanks from Bag
    screen Thanks
      Close -> close
    """
  expect routes_of(source) == [
    "Home: Home",
    "Bag: Bag, Payment, Thanks",
    "  Payment: Close -> Home | (nothing beneath) | (Bag not in history)",
    "  Payment: Shop -> Home | (Home not in history)",
    "  Thanks: Close -> Home | (nothing beneath)",
  ]
  expect warned_lines(source) == [11, 12, 13]
}

test "finishing a flow removes only the latest visit to its first screen" {
  source = """
    screen Home
      Item -> open Product
    screen Product
      Previous item -> back to Product
      Reviews -> open Reviews
    screen Reviews
      Similar -> open Product
      Close -> leave Product
      Buy -> replace Bought from Product
    screen Bought
      Back -> back
      Finish -> replace Rated from Reviews
    screen Rated
      Back -> back
    """
  expect routes_of(source) == [
    "Home: Home, Product, Reviews, Bought, Rated",
    "  Product: Previous item -> Product | (Product not in history)",
    "  Reviews: Close -> Home | Reviews",
    "  Bought: Back -> Home | Reviews",
    "  Rated: Back -> Product",
  ]
  expect warned_lines(source) == [4, 11, 12]
}

test "a flow that can never be finished makes nothing reachable" {
  source = """
    screen Home
      Buy -> open Address
    screen Address
      Next -> replace Payment
    screen Payment
      Close -> leave Address
      Pay -> replace Thanks from Address
    screen Thanks
      Done -> back to Home
    """
  expect routes_of(source) == [
    "Home: Home, Address, Payment",
    "  Payment: Close -> (Address not in history)",
    "Not reachable: Thanks",
    "  Thanks: Done -> (never reached)",
  ]
  expect warned_lines(source) == [6, 7, 8]
}
