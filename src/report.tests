import ./parse

test "each Back button is listed with its destinations" {
  kit = parse.parse("""
    screen Home
      Back -> back
      Cart -> open Cart
    screen Cart
      Done -> close
      Home -> open Home
      Again -> open Cart
    screen Draft
      Back -> back
    """)
  expect routes(kit, history.resolve(kit)).lines() == [
    "Home: Back -> Cart | (nothing beneath)",
    "Cart: Done -> Home | Cart",
    "Draft: Back -> (never reached)",
  ]
}
