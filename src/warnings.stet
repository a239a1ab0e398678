// Points out what the kit's author probably didn't intend. None of it stops the sheet.
import ./directions { Directions }
import ./history { Returns, are_exact }
import ./kit { Button, Kit, ViewId }
import ./landings
import ./navigation { can_be_missing }

pub data Warning { line: Int, message: Text }

// Returns them in the order of their lines.
pub fn find(kit: Kit, resolved: [Returns]) -> List<Warning> {
  proved require kit.is_well_formed() and are_exact(kit, resolved)

  var warnings = List<Warning>()
  for id: ViewId, view in kit.views {
    beneath = resolved[Int(id)]
    if not beneath.is_reachable() {
      warnings.push(Warning {
        line: view.line,
        message: "'{view.name.plain}' can't be reached from the first screen",
      })
    } else if beneath.screens.is_empty() and back_line(kit, id) is some(line) {
      warnings.push(Warning {
        line,
        message: "nothing ever lies beneath '{view.name.plain}' to go back to",
      })
    }

    warnings.append(view.buttons.filter_map(button => nowhere_to_leave(kit, resolved, id, button)))
  }

  missing = kit.ids().flat_map(view => missing_visits(kit, resolved, view))
  replaced = returns_to_replaced(kit, resolved)
  if not (missing.is_empty() and replaced.is_empty()) {
    directions = Directions(kit)
    warnings.append(missing.map(case => case.warning(kit, directions)))
    warnings.append(replaced.map(case => case.warning(kit, directions)))
  }

  warnings.sorted_by(warning => warning.line)
}

fn back_line(kit: Kit, view: ViewId) -> Int? {
  view.buttons.first_where(button => button.action is :back)?.line
}

fn nowhere_to_leave(kit: Kit, resolved: [Returns], view: ViewId, button: Button) -> Warning? {
  proved require kit.is_well_formed() and are_exact(kit, resolved)
  proved require kit.has_button(view, button.action)

  :leave(first) = button.action else return none
  found = landings.of(kit, resolved, view, button.action)
  if not (found.screens.is_empty() and found.can_find_nothing) { return none }
  left = first else view
  what = if left.kind is :dialog {
    "a screen that shows '{left.name.plain}'"
  } else {
    "'{left.name.plain}'"
  }

  Warning { line: button.line, message: "nothing ever lies beneath {what} to go back to" }
}

data MissingVisit { view: ViewId, button: Button, named: ViewId }

fn missing_visits(kit: Kit, resolved: [Returns], view: ViewId) -> List<MissingVisit> {
  proved require kit.is_well_formed() and are_exact(kit, resolved)

  // A button is picked out once if some presses make its visit missing, and otherwise not at all.
  claim result.map(case => case.button)
    == kit.views[view].buttons.filter(button => can_be_missing(kit, view, button.action))

  var cases = List<MissingVisit>()
  for button in view.buttons {
    if landings.missing_visit(kit, resolved, view, button.action) is some(named) {
      cases.push(MissingVisit { view, button, named })
    }
  }

  cases
}

fn MissingVisit.warning(self, kit: Kit, directions: Directions) -> Warning {
  var message = "'{@button.label.plain}' can be pressed with '{@named.name.plain}' not in history"
  presses = directions.without_visit(kit, @view, @button.action)
  if not presses.is_empty() { message.add(", after pressing: {presses.join(" > ")}") }
  Warning { line: @button.line, message }
}

// Returns each screen that a button replaces, with its replacement.
fn replacements(kit: Kit, resolved: [Returns]) -> Set<(ViewId, ViewId)> {
  proved require kit.is_well_formed() and are_exact(kit, resolved)

  var pairs = Set<(ViewId, ViewId)>()
  for owner in kit.ids().filter(id => id.kind is :screen) {
    for button in kit.buttons_with_dialogs(owner) {
      if button.action is :replace(screen) { pairs.add((owner, screen)) }
    }
  }

  above = landings.Above(resolved)
  for view in kit.ids() {
    for button in view.buttons {
      :replace_from(screen, first) = button.action else continue
      for replaced in landings.removed(kit, resolved, above, view, first) {
        pairs.add((replaced, screen))
      }
    }
  }

  pairs
}

// A `leave` that removes just this screen lands where its Back would.
fn leave_line(kit: Kit, screen: ViewId) -> Int? {
  buttons = kit.buttons_with_dialogs(screen)
  buttons.first_where(
    button => button.action is :leave(first) and (first else screen) == screen
  )?.line
}

data ReturnToReplaced { replaced: ViewId, screen: ViewId, line: Int }

// Replacing removes one visit to a screen. Another route, or an earlier visit, can still put that
// screen beneath its replacement, and then Back really does lead there.
fn returns_to_replaced(kit: Kit, resolved: [Returns]) -> List<ReturnToReplaced> {
  proved require kit.is_well_formed() and are_exact(kit, resolved)

  replacements(kit, resolved).filter_map(((replaced, screen)) => {
    if screen == replaced or not resolved[Int(screen)].screens.has(replaced) { return none }
    line = back_line(kit, screen) else leave_line(kit, screen)
    ReturnToReplaced { replaced, screen, line: try line }
  })
}

fn ReturnToReplaced.warning(self, kit: Kit, directions: Directions) -> Warning {
  Warning {
    line: @line,
    message: "'{@screen.name.plain}' replaces '{@replaced.name.plain}', but can still go back to it after pressing: "
      + directions.to(@screen, @replaced).join(" > "),
  }
}
