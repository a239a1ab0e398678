// Works out where each button that goes back can land, and whether the visit that a button names
// can be missing.
part landings_proofs

import ./grafting { can_leave, can_lie_within, leaves, lies_at, stack_of }
import ./history { Returns, are_exact, descend, descent_is_exact, exact_is_listed, is_listed }
import ./kit { Action, Kit, ViewId }
import ./navigation {
  History, Route, beneath_top_of, can_be_missing, can_be_reached, can_land, can_lie_beneath,
  history_after, lands, top_of, visit_for,
}

// Where a button that goes back can land. If it `can_find_nothing`, some press would empty the
// history, and so does nothing.
pub data Landings { screens: List<ViewId>, can_find_nothing: Bool = false }

// The action is that of a Back, `back to` or `leave` button on `view`.
pub fn of(kit: Kit, resolved: [Returns], view: ViewId, action: Action) -> Landings {
  proved require kit.is_well_formed() and are_exact(kit, resolved)
  proved require kit.has_button(view, action) and action.move() is :back

  // It lists exactly the screens where some presses make the button land, once each.
  claim every screen: ViewId {
    result.screens.count_of(screen) == Int(can_land(kit, view, action, screen))
  }

  claim result.can_find_nothing == can_land(kit, view, action, none)
  claim result.screens
    == if action is :back {
      resolved[Int(view)].screens.keys()
    } else {
      kit.ids().filter(screen => can_land(kit, view, action, screen))
    }

  match action {
    :back_to(screen) => back_to(kit, resolved, view, screen)
    :leave(first) => leave(kit, resolved, view, first)
    else => {
      beneath = resolved[Int(view)]
      Landings { screens: beneath.screens.keys(), can_find_nothing: beneath.can_be_first }
    }
  }
}

fn back_to(kit: Kit, resolved: [Returns], view: ViewId, screen: ViewId) -> Landings {
  proved require kit.is_well_formed() and are_exact(kit, resolved)
  claim lists_landings(kit, view, :back_to(screen), result)

  proof back_to_lands(kit, view, screen)
  var screens = Set<ViewId>()
  if can_come_to(kit, resolved, view, stop: none, lower: screen) { screens.add(screen) }
  proof kit_order_keeps_the_landings(kit, view, :back_to(screen), screens)
  Landings { screens: in_kit_order(kit, screens) }
}

fn leave(kit: Kit, resolved: [Returns], view: ViewId, first: ViewId?) -> Landings {
  proved require kit.is_well_formed()
    and are_exact(kit, resolved)
    and kit.has_button(view, :leave(first))
  claim lists_landings(kit, view, :leave(first), result)

  var screens = Set<ViewId>(), can_find_nothing = false
  left = screens_left(kit, resolved, view, first)
  for at, screen in left {
    invariant every lower: ViewId {
      screens.has(lower) == any done in left[..at] { can_lie_beneath(kit, lower, done) }
    }

    invariant can_find_nothing == any done in left[..at] { can_lie_beneath(kit, none, done) }

    beneath = resolved[Int(screen)]
    screens.add_all(beneath.screens)
    if beneath.can_be_first { can_find_nothing = true }
  }

  proof leave_lands(kit, view, first)
  proof kit_order_keeps_the_landings(kit, view, :leave(first), screens)
  Landings { screens: in_kit_order(kit, screens), can_find_nothing }
}

fn in_kit_order(kit: Kit, screens: Set<ViewId>) -> List<ViewId> {
  claim result == kit.ids().filter(screen => screens.has(screen))
  claim every screen: ViewId {
    result.count_of(screen) == Int(screens.has(screen) and Int(screen) < kit.views.size)
  }

  kit.ids().filter(screen => screens.has(screen))
}

// Returns each screen that can be the lowest which a `leave` removes.
fn screens_left(kit: Kit, resolved: [Returns], view: ViewId, first: ViewId?) -> List<ViewId> {
  proved require kit.is_well_formed()
    and are_exact(kit, resolved)
    and kit.has_button(view, :leave(first))
  claim every screen: ViewId { result.has(screen) == can_leave(kit, view, first, screen) }

  if first is some(screen) {
    proof grafting.leaves_what_lies_within(kit, view, screen)
    return if in_history(kit, resolved, view).has(screen) { [screen] } else { [] }
  }

  proof plain_leave_leaves(kit, view)
  beneath = resolved[Int(view)]
  if view.kind is :screen and beneath.is_reachable() { [view] } else { beneath.screens.keys() }
}

// Returns the screen that the action names, if the user can be on `view` without that visit.
pub fn missing_visit(kit: Kit, resolved: [Returns], view: ViewId, action: Action) -> ViewId? {
  proved require kit.is_well_formed() and are_exact(kit, resolved) and kit.has_button(view, action)
  claim result == if can_be_missing(kit, view, action) { action.named_visit() } else { none }

  named = try action.named_visit()
  proof missing_is_avoided(kit, view, action, named)

  // Only `back to` passes over the button's own screen.
  if named == view and action is not :back_to(_) { return none }
  if can_come_to(kit, resolved, view, stop: named, lower: none) { named } else { none }
}

// Whether going back from `view` can come to `lower`, or with none to the bottom of the history,
// without passing `stop`.
fn can_come_to(kit: Kit, resolved: [Returns], view: ViewId, stop: ViewId?, lower: ViewId?) -> Bool {
  proved require kit.is_well_formed() and are_exact(kit, resolved)
  claim result == comes_to(kit, view, stop, lower)

  proof exact_is_listed(kit, resolved)
  in_history(kit, resolved, view, stop).any(upper => {
    beneath = resolved[Int(upper)]
    if lower is some(screen) { beneath.screens.has(screen) } else { beneath.can_be_first }
  })
}

// Returns all that can be in the history while `view` is on top, short of a visit to `stop` beneath
// it.
pub fn in_history(
  kit: Kit,
  resolved: [Returns],
  view: ViewId,
  stop: ViewId? = none,
) -> Set<ViewId> {
  proved require kit.is_well_formed() and are_exact(kit, resolved)
  claim every lower: ViewId { result.has(lower) == can_lie_within(kit, lower, view, stop) }

  if not resolved[Int(view)].is_reachable() { return Set() }
  views = descend(resolved, view, stop)
  proof descent_is_exact(kit, resolved, view, stop, views)
  proof grafting.lies_within_itself(kit, view, stop)
  views
}

// Returns the screens that a `replace … from first` on `view` can remove.
pub fn removed(
  kit: Kit,
  resolved: [Returns],
  above: Above,
  view: ViewId,
  first: ViewId,
) -> List<ViewId> {
  proved require kit.is_well_formed() and are_exact(kit, resolved)

  from_first = above.climb(first)
  if not (resolved[Int(view)].is_reachable() and from_first.has(view)) { return [] }
  if view == first { return [first] }
  between = in_history(kit, resolved, view, stop: first).keys()
  [first] + between.filter(upper => upper.kind is :screen and from_first.has(upper))
}

// The views that can lie directly on each view.
pub type Above { by_view: List<List<ViewId>> }

pub fn Above.new(resolved: [Returns]) -> Above {
  var by_view = List.filled(resolved.size, List<ViewId>())
  for upper, beneath in resolved {
    for lower in beneath.screens { by_view[Int(lower)].push(ViewId(upper)) }
  }

  Above { by_view }
}

// Returns `screen` and each view that can lie above it at any height.
fn Above.climb(self, screen: ViewId) -> Set<ViewId> {
  var views = Set.of([screen]), done = 0
  while done < views.size {
    for upper in @by_view[Int(views.key_at(done))] { views.add(upper) }
    done += 1
  }

  views
}
