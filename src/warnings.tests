import server/scenarios { CommandResult, run_command }
import ./command { with_tool }
import ./samples
import ./steps { warnings_for }

test "a Back button with nowhere to go, and a view that can't be reached" {
  expect warnings_for(
    "screen Splash\n Go -> replace Home\nscreen Home\n Back -> back\ndialog Old\n Close -> close"
  )
    == [
      "4: nothing ever lies beneath 'Home' to go back to",
      "5: 'Old' can't be reached from the first screen",
    ]
}

test "an earlier visit to a replaced screen is pointed out, with the way there" {
  source = """
    screen Log in
      New here -> open Sign up
      Submit -> replace Home
    screen Sign up
      Have an account -> replace Log in
    screen Home
      Back -> back
    """
  expect warnings_for(source) == [
    "7: 'Home' replaces 'Log in', but can still go back to it after pressing: New here > Have an account > Submit",
  ]
  expect warnings_for(source.replace("replace Log in", "back"))
    == ["7: nothing ever lies beneath 'Home' to go back to"]
}

test "an earlier visit to a flow's first screen is pointed out, if the flow can be finished" {
  source = """
    screen Item
      Similar -> open Item
      Buy -> open Pay
      Last order -> replace Thanks
    screen Pay
      Finish -> replace Rate from Item
    screen Thanks
      Next -> replace Rate
    screen Rate
      Back -> {each("back", "leave", "leave Rate")}
    """
  expect warnings_for(source) == [
    "10: 'Rate' replaces 'Item', but can still go back to it after pressing: Similar > Buy > Finish",
  ]
  expect warnings_for(source.replace("open Pay", "restart Pay"))
    == ["6: 'Finish' can be pressed with 'Item' not in history, after pressing: Buy"]
}

test "a way back to any screen of a finished flow is warned of" with scenarios {
  with_tool(() => {
    expect run_command("- --routes", input: """
      screen Home
        Buy -> open Address
      screen Address
        Next -> open Payment
      screen Payment
        Edit -> open Address
        Pay -> replace Thanks from Address
      screen Thanks
        Close -> close
      """)
      == CommandResult {
        stdout: "Home: Home, Address, Payment, Thanks\n  Thanks: Close -> Home | Payment\n",
        stderr: "screenflow: line 9: warning: 'Thanks' replaces 'Payment', but can still go back to it"
          + " after pressing: Buy > Next > Edit > Next > Pay\n",
      }

    expect run_command("- --routes", input: """
      screen Home
        Buy -> open Address
      screen Address
        Next -> open Shipping
      screen Shipping
        Edit -> open Address
        Next -> open Payment
      screen Payment
        Pay -> show Confirm
      dialog Confirm
        Yes -> replace Thanks from Address
      screen Thanks
        Close -> close
      """)
      == CommandResult {
        stdout: "Home: Home, Address, Shipping, Payment, Thanks\n  Thanks: Close -> Home | Shipping\n",
        stderr: "screenflow: line 13: warning: 'Thanks' replaces 'Shipping', but can still go back to it"
          + " after pressing: Buy > Next > Edit > Next > Next > Pay > Yes\n",
      }
  })
}

test "an ordinary replacement needs no warning" {
  expect warnings_for(
    "screen A\n Go -> open B\nscreen B\n Go -> replace C\nscreen C\n Back -> back"
  ).is_empty()
}

test "a screen that's only in the history beneath a flow, or on a side trip, isn't replaced" {
  expect warnings_for("""
    screen Home
      Buy -> open Address
      Express -> open Payment
    screen Address
      Help -> open Help
      Next -> open Payment
    screen Help
      Try again -> open Address
    screen Payment
      Pay -> replace Thanks from Address
    screen Thanks
      Close -> close
    """)
    == ["10: 'Pay' can be pressed with 'Address' not in history, after pressing: Express"]
}

// Returns `lowest`, and each view that can be piled on it without a visit to `first`.
fn piled_on(resolved: [Returns], lowest: ViewId, first: ViewId) -> Set<ViewId> {
  var views = Set.of([lowest])
  for _ in resolved {
    for at, beneath in resolved {
      if ViewId(at) != first and beneath.screens.has_any(views) { views.add(ViewId(at)) }
    }
  }

  views
}

// Whether `screen` can be on the way from `first` to a button that puts `last` in their place.
fn is_in_a_flow(
  kit: Kit,
  resolved: [Returns],
  screen: ViewId,
  first: ViewId,
  last: ViewId,
) -> Bool {
  buttons = piled_on(resolved, screen, first).keys().flat_map(view => kit.views[view].buttons)
  piled_on(resolved, first, first).has(screen)
    and buttons.any(button => button.action == :replace_from(last, first))
}

test "a Back button that lists a screen which its own replaces always gets a warning" (seed: u64) {
  kit = samples.random_kit(seed, max_screens: 8)
  resolved = history.resolve(kit)
  var expected = List<Text>()
  for id: ViewId, view in kit.views {
    leaves = kit.buttons_with_dialogs(id)
      .any(button => button.action == :leave(none) or button.action == :leave(id))
    if not leaves and not view.buttons.any(button => button.action is :back) { continue }
    for listed in resolved[Int(id)].screens {
      is_replaced = kit.buttons_with_dialogs(listed).any(button => button.action == :replace(id))
        or kit.ids().any(first => is_in_a_flow(kit, resolved, listed, first, id))
      if is_replaced and listed != id {
        expected.push("'{view.name.plain}' replaces '{kit.views[listed].name.plain}'")
      }
    }
  }

  given = find(kit, resolved).map(warning => "{warning.message.cut(',').0}")
  expect given.filter(message => message.contains("' replaces '")).sorted() == expected.sorted()
}

test "a visit that can be missing is pointed out once, with any presses that it takes" {
  expect warnings_for("""
    screen Home
      Earlier -> back to Home
      Bag -> open Bag
      Express -> open Pay
    screen Bag
      Pay -> open Pay
      Quit -> show Sure
    screen Pay
      Quit -> show Sure
      Card -> open Card
    screen Card
      Quit -> show Sure
    dialog Sure
      Yes -> leave bag
      Shop -> back to Home
    screen Draft
      Close -> leave Bag
    """)
    == [
      "2: 'Earlier' can be pressed with 'Home' not in history",
      "14: 'Yes' can be pressed with 'Bag' not in history, after pressing: Express > Quit",
      "16: 'Draft' can't be reached from the first screen",
    ]
}

test "a leave with nowhere to go is pointed out, unless its visit is always missing" {
  expect warnings_for("""
    screen Home
      Quit -> leave
      Ask -> show Sure
      Go -> open Form
    dialog Sure
      Yes -> leave
      Other -> leave Form
    screen Form
      Done -> leave
      Quit -> leave Home
      Afresh -> restart Other
    screen Other
      Again -> open Other
      Done -> leave
    """)
    == [
      "2: nothing ever lies beneath 'Home' to go back to",
      "6: nothing ever lies beneath a screen that shows 'Sure' to go back to",
      "7: 'Other' can be pressed with 'Form' not in history, after pressing: Ask",
      "10: nothing ever lies beneath 'Home' to go back to",
    ]
}
