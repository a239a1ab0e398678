import ./parse
import ./person
import ./samples

type Result = lands(ViewId) | removes(ViewId) | nothing_beneath | not_in_history
type Results = Set<(ViewId, Action, Result)>

fn results_listed(kit: Kit) -> Results {
  resolved = history.resolve(kit)
  above = Above(resolved)
  var results = Results()
  for view in kit.ids() {
    for action in kit.views[view].buttons.map(button => button.action) {
      if missing_visit(kit, resolved, view, action) is not none {
        results.add((view, action, :not_in_history))
      }

      if action is :replace_from(_, first) {
        for screen in removed(kit, resolved, above, view, first) {
          results.add((view, action, :removes(screen)))
        }
      }

      if action.move() is not :back { continue }
      found = of(kit, resolved, view, action)
      for screen in found.screens { results.add((view, action, :lands(screen))) }
      if found.can_find_nothing { results.add((view, action, :nothing_beneath)) }
    }
  }

  results
}

fn results_seen(kit: Kit, max_height: Int) -> Results {
  var results = Results()
  for stack in person.stacks_seen(kit, max_height) {
    view = stack[stack.size - 1]
    for action in kit.views[view].buttons.map(button => button.action) {
      match person.outcome_of(kit, stack, action) {
        :moves(next) if action is :replace_from(_, _) => {
          for gone in stack[next.size - 1..].filter(id => kit.views[id].kind is :screen) {
            results.add((view, action, :removes(gone)))
          }
        }
        :moves(next) => if action is :back | :back_to(_) | :leave(_) {
          results.add((view, action, :lands(next[next.size - 1])))
        }
        :nothing_beneath => results.add((view, action, :nothing_beneath))
        :not_in_history => results.add((view, action, :not_in_history))
      }
    }
  }

  results
}

test "buttons land, remove screens and miss their visits just as a person finds" (seed: u64) {
  kit = samples.random_kit(seed, max_screens: 4)

  // No screen has to lie twice beneath the named visit, or twice above it.
  listed = results_listed(kit)
  expect listed == person.seen_with_room_for_flows(
    kit,
    listed.size,
    2 * kit.count(:screen) + 1,
    height => results_seen(kit, height),
  )
}

test "leave finds its visit however long the history is" {
  var source = "screen Home\n Go -> open S0\n"
  for at in 0..300 { source.add("screen S{at}\n Go -> open S{at + 1}\n") }
  kit = parse.parse(source + "screen S300\n Close -> leave S0")
  expect results_listed(kit).map(result => result.2) == [:lands(ViewId(0))]
}
