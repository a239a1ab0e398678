import ./landings
import ./parse
import ./person
import ./samples

fn follow(kit: Kit, labels: [Text]) -> List<ViewId> {
  var stack: List<ViewId> = [ViewId(0)]
  for label in labels {
    button = kit.views[stack[stack.size - 1]].buttons.first_where(
      button => button.label.plain == label
    ) else panic("the directions name a button that isn't there")
    stack = person.pressed(kit, stack, button.action)
  }

  stack
}

test "following the directions puts each listed screen beneath its view" (seed: u64) {
  kit = samples.random_kit(seed, max_screens: 8)
  directions = Directions(kit)
  for view, beneath in history.resolve(kit) {
    for screen in beneath.screens {
      expect follow(kit, directions.to(ViewId(view), screen)).last_items(2)
        == [screen, ViewId(view)]
    }
  }
}

test "following the directions leads to a button without its visit" (seed: u64) {
  kit = samples.random_kit(seed, max_screens: 8)
  (resolved, directions) = (history.resolve(kit), Directions(kit))
  for id: ViewId, view in kit.views {
    for button in view.buttons {
      if landings.missing_visit(kit, resolved, id, button.action) is none { continue }
      stack = follow(kit, directions.without_visit(kit, id, button.action))
      expect stack.last() == id and person.outcome_of(kit, stack, button.action) is :not_in_history
    }
  }
}

test "a flow may open its first screen again, and replace that visit" {
  kit = parse.parse("""
    screen Home
      Go -> open Item
    screen Item
      Similar -> open Item
      Buy -> replace Pay
    screen Pay
      Finish -> replace Thanks from Item
    screen Thanks
    """)
  expect Directions(kit).to(ViewId(3), start) == ["Go", "Similar", "Buy", "Finish"]
}
