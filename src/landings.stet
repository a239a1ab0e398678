// Works out where each button that goes back can land, and whether the visit that a button names
// can be missing.
import ./history { Returns, descend }
import ./kit { Action, Kit, ViewId }

pub data Landings { screens: List<ViewId>, can_find_nothing: Bool = false }

// The action is that of a Back, `back to` or `leave` button on `view`.
pub fn of(kit: Kit, resolved: [Returns], view: ViewId, action: Action) -> Landings {
  match action {
    :back_to(screen) => {
      can_find_it = descend(resolved, view).any(above => resolved[Int(above)].screens.has(screen))
      Landings { screens: if can_find_it { [screen] } else { [] } }
    }
    :leave(first) => {
      left = screens_left(kit, resolved, view, first)
      Landings {
        screens: kit.ids().filter(id => left.any(screen => resolved[Int(screen)].screens.has(id))),
        can_find_nothing: left.any(screen => resolved[Int(screen)].can_be_first),
      }
    }
    else => {
      beneath = resolved[Int(view)]
      Landings { screens: beneath.screens.keys(), can_find_nothing: beneath.can_be_first }
    }
  }
}

// Returns each screen that can be the lowest which a `leave` removes.
fn screens_left(kit: Kit, resolved: [Returns], view: ViewId, first: ViewId?) -> List<ViewId> {
  match first {
    some(screen) => if descend(resolved, view).has(screen) { [screen] } else { [] }
    none => if view.kind is :screen { [view] } else { resolved[Int(view)].screens.keys() }
  }
}

// Returns the screen that the action names, if the user can be on `view` without that visit.
pub fn missing_visit(resolved: [Returns], view: ViewId, action: Action) -> ViewId? {
  named = try action.named_visit()

  // Only `back to` passes over the button's own screen.
  if named == view and action is not :back_to(_) { return none }
  can_avoid_it = descend(resolved, view, stop: named).any(id => resolved[Int(id)].can_be_first)
  if can_avoid_it { named } else { none }
}
