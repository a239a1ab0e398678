import ./steps { routes_of, warned_lines }

test "each Back button is listed with its destinations" {
  source = """
    screen Home
      Back -> back
      Cart -> open Cart
    screen Cart
      Done -> close
      Home -> open Home
      Again -> open Cart
    screen Draft
      Back -> back
    """
  expect routes_of(source) == [
    "Home: Home, Cart",
    "  Home: Back -> Cart | (nothing beneath)",
    "  Cart: Done -> Home | Cart",
    "Not reachable: Draft",
    "  Draft: Back -> (never reached)",
  ]
}

test "Back in a dialog only dismisses it, just as Close does" {
  source = """
    screen Inbox
      Write -> open Draft
    screen Draft
      Leave -> show Unsaved
    dialog Unsaved
      Discard -> {each("back", "close")}
    """
  expect routes_of(source) == ["Inbox: Inbox, Draft", "  Unsaved: Discard -> Draft"]
}

test "screens that name the same journey, in any case, are in one row" {
  expect routes_of("""
    screen Home
      Bag -> open Bag
    screen Bag
      journey Checkout
      Back -> back
      Next -> open Address
    screen Address
      journey checkout
      Back -> back
      Next -> open Payment
    screen Payment
      journey CHECKOUT
      Back -> back
      Pay -> replace Thanks
    screen Thanks
      Close -> close
    """)
    == [
      "Home: Home",
      "Checkout: Bag, Address, Payment, Thanks",
      "  Bag: Back -> Home",
      "  Address: Back -> Bag",
      "  Payment: Back -> Address",
      "  Thanks: Close -> Address",
    ]
}

test "a row that's named after its screen is joined too, before dialogs are placed" {
  expect routes_of("""
    screen Home
      Buy -> open Cart
      Help -> open Help
    screen Cart
      journey Buying
      Back -> back
      Ask -> show Chat
    screen Help
      journey home
      Back -> back
      Ask -> show Chat
    dialog Chat
      Close -> close
    """)
    == [
      "Home: Home, Help",
      "  Help: Back -> Home",
      "  Chat: Close -> Cart | Help",
      "Buying: Cart",
      "  Cart: Back -> Home",
    ]
}

test "the row of what can't be reached is never joined to another" {
  expect routes_of("""
    screen Home
      journey Shop
      Call -> open Offline
    screen Draft
      journey Shop
      Back -> back
      Ask -> show Sure
    dialog Sure
      Close -> close
    screen Offline
      journey Not reachable
      Back -> back
    """)
    == [
      "Shop: Home",
      "Not reachable: Offline",
      "  Offline: Back -> Home",
      "Not reachable: Draft",
      "  Draft: Back -> (never reached)",
      "  Sure: Close -> (never reached)",
    ]
}

test "a tab that only a draft has doesn't split a journey" {
  expect routes_of("""
    tabs Old
      Pay -> Pay
    screen Home
      Cart -> open Cart
    screen Cart
      Back -> back
      Next -> open Pay
    screen Pay
      Back -> back
    screen Draft
      tabs Old
    """)
    == [
      "Home: Home, Cart, Pay",
      "  Cart: Back -> Home",
      "  Pay: Back -> Cart",
      "Not reachable: Draft",
    ]
}

test "a label may still begin like a setting" {
  expect routes_of("""
    tabs Main
      Home -> Home
    screen Home
      tabs Main
      look around -> open Map
    screen Map
      look map -> back
      Look map again -> back
      tabs I follow -> back
      journey so far -> back
    """)
    == [
      "Home: Home, Map",
      "  Map: look map -> Home",
      "  Map: Look map again -> Home",
      "  Map: tabs I follow -> Home",
      "  Map: journey so far -> Home",
    ]
}

test "a screen that's equally near two journeys joins the first in the file, not in the bar" {
  expect routes_of("""
    tabs Main
      Account -> Account
      Shop -> Shop
    screen Shop
      tabs Main
      Help -> open Help
    screen Help
      Back -> back
    screen Account
      tabs Main
      Help -> open Help
    """)
    == ["Shop: Shop, Help", "  Help: Back -> Shop | Account", "Account: Account"]
}

test "a restart leaves nothing beneath its screen, which stays in the row" {
  expect routes_of("""
    screen Welcome
      Log in -> open Log in
    screen Log in
      Continue -> restart Home
    screen Home
      Back -> back
    """)
    == ["Welcome: Welcome, Log in, Home", "  Home: Back -> (nothing beneath)"]
}

test "back to finds no visit from before a restart" {
  source = """
    screen Welcome
      Log in -> open Log in
    screen Log in
      Back -> back
      Continue -> restart Home
    screen Home
      Back -> back
      Account -> open Account
    screen Account
      Intro -> back to welcome
      Log out -> show Sure
    dialog Sure
      Yes -> restart Welcome
      No -> close
    """
  expect routes_of(source) == [
    "Welcome: Welcome, Log in, Home, Account",
    "  Log in: Back -> Welcome",
    "  Home: Back -> (nothing beneath)",
    "  Account: Intro -> (Welcome not in history)",
    "  Sure: No -> Account",
  ]
  expect warned_lines(source) == [7, 10]
}

test "plain leave in a dialog leaves whichever screen showed it" {
  expect routes_of("""
    screen Account
      Edit -> open Profile
    screen Profile
      Cancel -> show Discard?
      Photo -> open Crop
    screen Crop
      Cancel -> show Discard?
      Done -> leave
    dialog Discard?
      Discard -> leave
      Keep editing -> close
    """)
    == [
      "Account: Account, Profile, Crop",
      "  Discard?: Discard -> Account | Profile",
      "  Discard?: Keep editing -> Profile | Crop",
      "  Crop: Done -> Profile",
    ]
}

test "leave lists its screens in the kit file's order, and then what else can happen" {
  expect routes_of("""
    screen Home
      Near -> open Near
      Skip -> open Pay
      Afresh -> restart Bag
    screen Far
      Go -> open Bag
    screen Near
      Go -> open Bag
      On -> open Far
    screen Bag
      Back -> back
      Go -> open Pay
    screen Pay
      Close -> leave BAG
    screen Draft
      Close -> leave Bag
    """)
      .filter(line => line.starts_with(" "))
    == [
      "  Bag: Back -> Near | Far | (nothing beneath)",
      "  Pay: Close -> Far | Near | (nothing beneath) | (Bag not in history)",
      "  Draft: Close -> (never reached)",
    ]
}

test "after a checkout, Close leads to where the checkout began" {
  expect routes_of("""
    screen Home
      Bag -> open Bag
      Item -> open Product
    screen Bag
      Check out -> open Address
    screen Product
      Buy now -> open Address
    screen Address
      journey Checkout
      Next -> open Payment
    screen Payment
      Back -> back
      Close -> leave Address
      Pay -> show Confirm
    dialog Confirm
      Pay now -> replace Thanks from Address
      Change card -> back to Payment
    screen Thanks
      Close -> close
      Keep shopping -> back to home
    """)
    == [
      "Home: Home, Bag, Product",
      "Checkout: Address, Payment, Thanks",
      "  Payment: Back -> Address",
      "  Payment: Close -> Bag | Product",
      "  Confirm: Change card -> Payment",
      "  Thanks: Close -> Bag | Product",
      "  Thanks: Keep shopping -> Home",
    ]
}

test "a name that contains from isn't split" {
  expect routes_of("""
    screen Inbox
      Host -> open Host
    screen Host
      Write -> open Message
    screen Message
      Send -> replace Message from Host
    screen Message from Host
      Back -> back
      Accept -> replace Gift from us from Host
    screen Gift from us
      Back -> back
    """)
    == [
      "Inbox: Inbox, Host, Message, Message from Host, Gift from us",
      "  Message from Host: Back -> Host",
      "  Gift from us: Back -> Inbox",
    ]
}

test "a tab or a replacement can take away the visit that a button needs" {
  source = """
    tabs Main
      Home -> Home
      Bag -> Bag
    screen Home
      tabs Main
      View bag -> open Bag
    screen Bag
      Check out -> open Payment
      Express -> replace Payment
    screen Payment
      Close -> leave Bag
      Shop -> back to Home
      Pay -> replace Thanks from Bag
    screen Thanks
      Close -> close
    """
  expect routes_of(source) == [
    "Home: Home",
    "Bag: Bag, Payment, Thanks",
    "  Payment: Close -> Home | (nothing beneath) | (Bag not in history)",
    "  Payment: Shop -> Home | (Home not in history)",
    "  Thanks: Close -> Home | (nothing beneath)",
  ]
  expect warned_lines(source) == [11, 12, 13]
}

test "finishing a flow removes only the latest visit to its first screen" {
  source = """
    screen Home
      Item -> open Product
    screen Product
      Previous item -> back to Product
      Reviews -> open Reviews
    screen Reviews
      Similar -> open Product
      Close -> leave Product
      Buy -> replace Bought from Product
    screen Bought
      Back -> back
      Finish -> replace Rated from Reviews
    screen Rated
      Back -> back
    """
  expect routes_of(source) == [
    "Home: Home, Product, Reviews, Bought, Rated",
    "  Product: Previous item -> Product | (Product not in history)",
    "  Reviews: Close -> Home | Reviews",
    "  Bought: Back -> Home | Reviews",
    "  Rated: Back -> Product",
  ]
  expect warned_lines(source) == [4, 11, 12]
}

test "a flow that can never be finished makes nothing reachable" {
  source = """
    screen Home
      Buy -> open Address
    screen Address
      Next -> replace Payment
    screen Payment
      Close -> leave Address
      Pay -> replace Thanks from Address
    screen Thanks
      Done -> back to Home
    """
  expect routes_of(source) == [
    "Home: Home, Address, Payment",
    "  Payment: Close -> (Address not in history)",
    "Not reachable: Thanks",
    "  Thanks: Done -> (never reached)",
  ]
  expect warned_lines(source) == [6, 7, 8]
}

test "a shared dialog's flow leads on only from an owner that's in the flow" {
  expect routes_of("""
    screen Home
      Ask -> show Sure
      Go -> open Bag
    screen Bag
      journey Checkout
      Go -> open Pay
    screen Pay
      journey Paying
      Ask -> show Sure
    dialog Sure
      Yes -> replace Thanks from Bag
    screen Thanks
    """)
    == ["Home: Home", "Checkout: Bag", "Paying: Pay, Thanks"]
}

test "a side branch of three screens is listed as a journey of its own" {
  expect routes_of("""
    screen Home
      Account -> open Account
      Bag -> open Bag
      Help -> open Help
    screen Help
      Back -> back
    screen Bag
      Next -> open Address
    screen Address
      Next -> open Payment
    screen Payment
      Pay -> replace Thanks
    screen Thanks
      Close -> close
    screen Account
      Orders -> open Orders
    screen Orders
      Latest -> open Order
    screen Order
      Back -> back
    """)
    == [
      "Home: Home, Help, Bag, Address, Payment, Thanks",
      "  Help: Back -> Home",
      "  Thanks: Close -> Address",
      "Account: Account, Orders, Order",
      "  Order: Back -> Orders",
    ]
}

test "a dialog's dialog closes to the screen, and one that nothing shows is never reached" {
  source = """
    screen Home
      Delete -> show Sure
    dialog Sure
      Yes -> show Really
      No -> close
    dialog Really
      No -> close
    dialog Lost
      Close -> close
    """
  expect routes_of(source) == [
    "Home: Home",
    "  Sure: No -> Home",
    "  Really: No -> Home",
    "Not reachable: Lost",
    "  Lost: Close -> (never reached)",
  ]
  expect warned_lines(source) == [8]
}

test "a heading that has run into a setting is a name" {
  expect routes_of("screen Welcome look picture\n Go -> open Home\nscreen Home\n Back -> back")
    == ["Welcome look picture: Welcome look picture, Home", "  Home: Back -> Welcome look picture"]
}
