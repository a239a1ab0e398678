import server/scenarios { run_command }
import ./command { with_tool }
import ./samples
import ./steps { routes_of }

test "each Back button is listed with its destinations" {
  source = """
    screen Home
      Back -> back
      Cart -> open Cart
    screen Cart
      Done -> close
      Home -> open Home
      Again -> open Cart
    screen Draft
      Back -> back
    """
  expect routes_of(source) == [
    "Home: Home, Cart",
    "  Home: Back -> Cart | (nothing beneath)",
    "  Cart: Done -> Home | Cart",
    "Not reachable: Draft",
    "  Draft: Back -> (never reached)",
  ]
}

test "leave lists its screens in the kit file's order, and then what else can happen" {
  expect routes_of("""
    screen Home
      Near -> open Near
      Skip -> open Pay
      Afresh -> restart Bag
    screen Far
      Go -> open Bag
    screen Near
      Go -> open Bag
      On -> open Far
    screen Bag
      Back -> back
      Go -> open Pay
    screen Pay
      Close -> leave BAG
    screen Draft
      Close -> leave Bag
    """)
      .filter(line => line.starts_with(" "))
    == [
      "  Bag: Back -> Near | Far | (nothing beneath)",
      "  Pay: Close -> Far | Near | (nothing beneath) | (Bag not in history)",
      "  Draft: Close -> (never reached)",
    ]
}

// The order of a Back button's destinations isn't promised. A generated screen's name begins with
// S.
fn with_destinations_sorted(line: Str) -> Text {
  (button, some(names)) = line.cut_text(" -> S") else return line
  "{button} -> {"S{names}".split_text(" | ").list().sorted().join(" | ")}"
}

fn expected_destinations(kit: Kit, view: ViewId, action: Action) -> Text {
  resolved = history.resolve(kit)
  found = landings.of(kit, resolved, view, action)
  var names = found.screens.map(id => kit.views[id].name.plain)
  if found.can_find_nothing { names.push("(nothing beneath)") }
  if landings.missing_visit(kit, resolved, view, action) is some(id) {
    names.push("({kit.views[id].name.plain} not in history)")
  }

  if not found.screens.is_empty() { names.sort() }
  if names.is_empty() { "(never reached)" } else { names.join(" | ") }
}

test "--routes lists every Back button of a generated kit, and where it leads" (seed: u64)
    with scenarios {
  sample = samples.random_sample(seed, max_screens: 8)
  var expected = List<Text>()
  for id: ViewId, view in sample.kit.views {
    for button in view.buttons.filter(button => button.action is :back | :back_to(_) | :leave(_)) {
      destinations = expected_destinations(sample.kit, id, button.action)
      expected.push("  {view.name.plain}: {button.label.plain} -> {destinations}")
    }
  }

  with_tool(() => {
    printed = run_command("- --routes", input: sample.source())
    buttons = printed.stdout.lines().filter(line => line.starts_with(" "))
    expect printed.exit_code == 0
    expect buttons.map(with_destinations_sorted).sorted() == expected.sorted()
  })
}
