import ./parse

test "each Back button is listed with its destinations" {
  kit = parse.parse("""
    screen Home
      Back -> back
      Cart -> open Cart
    screen Cart
      Done -> close
      Home -> open Home
      Again -> open Cart
    screen Draft
      Back -> back
    """)
  returns = history.resolve(kit)
  expect routes(kit, returns, journeys.group(kit, returns)).lines() == [
    "Home: Home, Cart",
    "  Home: Back -> Cart | (nothing beneath)",
    "  Cart: Done -> Home | Cart",
    "Not reachable: Draft",
    "  Draft: Back -> (never reached)",
  ]
}

test "Back in a dialog only dismisses it, just as Close does" {
  kit = parse.parse("""
    screen Inbox
      Write -> open Draft
    screen Draft
      Leave -> show Unsaved
    dialog Unsaved
      Discard -> {each("back", "close")}
    """)
  returns = history.resolve(kit)
  expect routes(kit, returns, journeys.group(kit, returns)).lines()
    == ["Inbox: Inbox, Draft", "  Unsaved: Discard -> Draft"]
}
