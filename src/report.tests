import ./parse

test "each Back button is listed with its destinations" {
  kit = parse.parse("""
    screen Home
      Back -> back
      Cart -> open Cart
    screen Cart
      Done -> close
      Home -> open Home
      Again -> open Cart
    screen Draft
      Back -> back
    """)
  returns = history.resolve(kit)
  expect routes(kit, returns, journeys.group(kit, returns)).lines() == [
    "Home: Home, Cart",
    "  Home: Back -> Cart | (nothing beneath)",
    "  Cart: Done -> Home | Cart",
    "Not reachable: Draft",
    "  Draft: Back -> (never reached)",
  ]
}
