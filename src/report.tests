import ./steps { routes_of }

test "each Back button is listed with its destinations" {
  source = """
    screen Home
      Back -> back
      Cart -> open Cart
    screen Cart
      Done -> close
      Home -> open Home
      Again -> open Cart
    screen Draft
      Back -> back
    """
  expect routes_of(source) == [
    "Home: Home, Cart",
    "  Home: Back -> Cart | (nothing beneath)",
    "  Cart: Done -> Home | Cart",
    "Not reachable: Draft",
    "  Draft: Back -> (never reached)",
  ]
}

test "leave lists its screens in the kit file's order, and then what else can happen" {
  expect routes_of("""
    screen Home
      Near -> open Near
      Skip -> open Pay
      Afresh -> restart Bag
    screen Far
      Go -> open Bag
    screen Near
      Go -> open Bag
      On -> open Far
    screen Bag
      Back -> back
      Go -> open Pay
    screen Pay
      Close -> leave BAG
    screen Draft
      Close -> leave Bag
    """)
      .filter(line => line.starts_with(" "))
    == [
      "  Bag: Back -> Near | Far | (nothing beneath)",
      "  Pay: Close -> Far | Near | (nothing beneath) | (Bag not in history)",
      "  Draft: Close -> (never reached)",
    ]
}
