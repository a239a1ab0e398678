// What the user did above a visit can be done again above any other visit to that screen. This is
// why knowing what can lie directly beneath each view is enough to know every whole history.
import ./kit { Action, Kit, ViewId }
import ./navigation {
  History, Route, act, action_of, beneath_top_of, can_be_reached, can_land, can_lie_beneath,
  history_after, lands, top_of, visit_for,
}

pub spec fn can_happen(kit: Kit, history: History) -> Bool {
  any route: Route { history_after(kit, route) == history }
}

pub proof fn happens(kit: Kit, route: Route) { claim can_happen(kit, history_after(kit, route)) }

pub proof fn pressing_can_happen(kit: Kit, history: History, view: ViewId, action: Action) {
  require can_happen(kit, history), top_of(history) == view, kit.has_button(view, action)
  claim can_happen(kit, act(history, action))

  number = kit.views[view].buttons.find_where(button => button.action == action) else return
  prove every route: Route {
    if history_after(kit, route) == history { can_happen(kit, act(history, action)) }
  } by {
    happens(kit, route.then(number))
  }
}

pub spec fn has_right_kinds(kit: Kit, history: History) -> Bool {
  (every screen in history.screens { kit.has(:screen, screen) })
    and if history.dialog is some(dialog) { kit.has(:dialog, dialog) }
}

pub proof fn kinds_are_right(kit: Kit, route: Route) {
  require kit.is_well_formed()
  claim has_right_kinds(kit, history_after(kit, route))
  decreases route.presses.size

  number = route.presses.last() else return
  kinds_are_right(kit, route.before_last())
  before = history_after(kit, route.before_last())
  if action_of(kit, before, number) is some(action) { press_keeps_the_kinds(kit, before, action) }
}

proof fn press_keeps_the_kinds(kit: Kit, before: History, action: Action) {
  require has_right_kinds(kit, before), kit.allows(:screen, action)
  claim has_right_kinds(kit, act(before, action))
}

// The history as it was when its visit at this position began.
pub spec fn up_to(history: History, at: Int) -> History {
  require 0 <= at < history.screens.size

  History { screens: history.screens[..at + 1], dialog: none }
}

pub proof fn lower_part_can_happen(kit: Kit, history: History, at: Int) {
  require can_happen(kit, history), 0 <= at < history.screens.size
  claim can_happen(kit, up_to(history, at))

  prove every route: Route {
    if history_after(kit, route) == history { can_happen(kit, up_to(history, at)) }
  } by {
    lower_part_happened(kit, route, at)
  }
}

proof fn lower_part_happened(kit: Kit, route: Route, at: Int) {
  spec history = history_after(kit, route)

  require 0 <= at < history.screens.size

  claim can_happen(kit, up_to(history, at))

  decreases route.presses.size

  if at == history.screens.size - 1 and history.dialog is none { return }

  lower_part_happened(kit, route.before_last(), at)
}

// `base`, and then all that `history` has above its visit at this position.
spec fn grafted(base: History, history: History, at: Int) -> History {
  require 0 <= at < history.screens.size

  History { screens: base.screens + history.screens[at + 1..], dialog: history.dialog }
}

// A press that keeps the visit either only uncovers a screen, or does the same above another base.
proof fn press_ignores_the_base(base: History, before: History, action: Action, at: Int) {
  spec after = act(before, action)

  require before.screens.size > 0, 0 <= at < after.screens.size
  require at < after.screens.size - 1 or after.dialog is not none

  claim at < before.screens.size and before.screens[at] == after.screens[at]
  claim grafted(base, after, at) == act(grafted(base, before, at), action)
    or (after.screens.size <= before.screens.size
      and after == up_to(before, after.screens.size - 1))

  // These put a new screen on top. A `replace … from` that acts finds its visit above the kept one.
  if action is :open(_) | :replace(_)
      or (action is :replace_from(_, _) and visit_for(before, action) is not none) {
    prove grafted(base, after, at) == act(grafted(base, before, at), action) by { cases action }
  }
}

proof fn graft_can_happen(kit: Kit, base: History, route: Route, at: Int) {
  spec history = history_after(kit, route)

  require can_happen(kit, base), base.dialog is none
  require 0 <= at < history.screens.size, base.screens.last() == history.screens[at]

  claim can_happen(kit, grafted(base, history, at))

  decreases route.presses.size

  if at == history.screens.size - 1 and history.dialog is none { return }

  number = route.presses.last() else return
  before = history_after(kit, route.before_last())
  action = action_of(kit, before, number) else {
    graft_can_happen(kit, base, route.before_last(), at)
    return
  }

  press_ignores_the_base(base, before, action, at)
  graft_can_happen(kit, base, route.before_last(), at)
  moved = grafted(base, before, at)
  if grafted(base, history, at) == act(moved, action) {
    view = top_of(before) else return
    pressing_can_happen(kit, moved, view, action)
  } else {
    top = base.screens.size + history.screens.size - at - 2
    lower_part_can_happen(kit, moved, top)
  }
}

// The history's screens, and then its dialog.
pub spec fn stack_of(history: History) -> [ViewId] {
  if history.dialog is some(dialog) { history.screens + [dialog] } else { history.screens }
}

pub proof fn each_lies_on_the_one_before(kit: Kit, route: Route, at: Int) {
  spec history = history_after(kit, route)

  require 0 <= at < stack_of(history).size

  claim can_lie_beneath(kit, stack_of(history).get(at - 1), stack_of(history)[at])

  // Each screen was once the top of a history.
  if at < history.screens.size { lower_part_can_happen(kit, history, at) }
}

// `lower` is at this position, and no visit to `stop` lies beneath the top from there on.
pub spec fn lies_at(stack: [ViewId], at: Int, lower: ViewId, stop: ViewId?) -> Bool {
  0 <= at < stack.size
    and stack[at] == lower
    and every above in at..stack.size - 1 { stack[above] != stop }
}

// Some history has `view` on top and `lower` at any depth, with no visit to `stop` on the way down.
pub spec fn can_lie_within(kit: Kit, lower: ViewId, view: ViewId, stop: ViewId?) -> Bool {
  any route: Route {
    top_of(history_after(kit, route)) == view
      and any at in 0..stack_of(history_after(kit, route)).size {
        lies_at(stack_of(history_after(kit, route)), at, lower, stop)
      }
  }
}

pub proof fn lies_within(
  kit: Kit,
  history: History,
  at: Int,
  lower: ViewId,
  view: ViewId,
  stop: ViewId?,
) {
  require can_happen(kit, history),
    top_of(history) == view,
    lies_at(stack_of(history), at, lower, stop)
  claim can_lie_within(kit, lower, view, stop)
}

// The history that `lower` leads to, and then all that `upper` puts above this position.
pub spec fn joined(kit: Kit, lower: Route, upper: Route, at: Int) -> History {
  (base, history) = (history_after(kit, lower), history_after(kit, upper))
  if 0 <= at < history.screens.size { grafted(base, history, at) } else { base }
}

pub proof fn routes_can_be_joined(kit: Kit, lower: Route, upper: Route, at: Int) {
  spec base = history_after(kit, lower)
  spec history = history_after(kit, upper)
  spec both = joined(kit, lower, upper, at)

  require kit.is_well_formed(),
    0 <= at < stack_of(history).size,
    top_of(base) == stack_of(history)[at]

  claim can_happen(kit, both) and top_of(both) == top_of(history) and both.dialog == history.dialog
  claim stack_of(both) == stack_of(base) + stack_of(history)[at + 1..]

  kinds_are_right(kit, lower)
  if at < history.screens.size { graft_can_happen(kit, base, upper, at) }
}

pub proof fn one_step_deeper(kit: Kit, lower: ViewId, middle: ViewId, view: ViewId, stop: ViewId?) {
  require kit.is_well_formed(), can_lie_beneath(kit, lower, middle), lower != stop
  require middle == view or can_lie_within(kit, middle, view, stop)
  claim can_lie_within(kit, lower, view, stop)

  prove every first: Route {
    if top_of(history_after(kit, first)) == middle
        and beneath_top_of(history_after(kit, first)) == lower {
      can_lie_within(kit, lower, view, stop)
    }
  } by {
    deeper_by_route(kit, first, lower, middle, view, stop)
  }
}

proof fn deeper_by_route(
  kit: Kit,
  first: Route,
  lower: ViewId,
  middle: ViewId,
  view: ViewId,
  stop: ViewId?,
) {
  spec base = history_after(kit, first)

  require kit.is_well_formed(), top_of(base) == middle, beneath_top_of(base) == lower, lower != stop
  require middle == view or can_lie_within(kit, middle, view, stop)

  claim can_lie_within(kit, lower, view, stop)

  if middle == view { return }

  prove every route: Route {
    every at in 0..stack_of(history_after(kit, route)).size {
      if top_of(history_after(kit, route)) == view
          and lies_at(stack_of(history_after(kit, route)), at, middle, stop) {
        can_lie_within(kit, lower, view, stop)
      }
    }
  } by {
    routes_can_be_joined(kit, first, route, at)
  }
}

// The lowest screen that this `leave` removes can be `first`.
pub spec fn can_leave(kit: Kit, view: ViewId, named: ViewId?, first: ViewId) -> Bool {
  any route: Route {
    top_of(history_after(kit, route)) == view and leaves(history_after(kit, route), named, first)
  }
}

pub spec fn leaves(history: History, named: ViewId?, first: ViewId) -> Bool {
  visit_for(history, :leave(named)) is some(at) and history.screens.get(at) == first
}

pub proof fn leaves_what_lies_within(kit: Kit, view: ViewId, first: ViewId) {
  require kit.is_well_formed(), kit.has(:screen, first)
  claim can_leave(kit, view, first, first) == can_lie_within(kit, first, view, none)

  prove every route: Route {
    leaves(history_after(kit, route), first, first)
      == any at in 0..stack_of(history_after(kit, route)).size {
        lies_at(stack_of(history_after(kit, route)), at, first, none)
      }
  } by {
    kinds_are_right(kit, route)
  }
}

pub proof fn lies_within_itself(kit: Kit, view: ViewId, stop: ViewId?) {
  claim can_lie_within(kit, view, view, stop) == can_be_reached(kit, view)
}

// `leave` lands on whatever can lie beneath the screen that it leaves.
pub proof fn lands_beneath(kit: Kit, view: ViewId, named: ViewId?, first: ViewId, lower: ViewId?) {
  require kit.is_well_formed(),
    can_leave(kit, view, named, first),
    can_lie_beneath(kit, lower, first)
  claim can_land(kit, view, :leave(named), lower)

  prove every below: Route, above: Route {
    if top_of(history_after(kit, below)) == first
        and beneath_top_of(history_after(kit, below)) == lower
        and top_of(history_after(kit, above)) == view
        and leaves(history_after(kit, above), named, first) {
      can_land(kit, view, :leave(named), lower)
    }
  } by {
    lands_by_routes(kit, below, above, view, named, first)
  }
}

proof fn lands_by_routes(
  kit: Kit,
  below: Route,
  above: Route,
  view: ViewId,
  named: ViewId?,
  first: ViewId,
) {
  spec base = history_after(kit, below)
  spec history = history_after(kit, above)

  require kit.is_well_formed(),
    top_of(base) == first,
    top_of(history) == view,
    leaves(history, named, first)

  claim can_land(kit, view, :leave(named), beneath_top_of(base))

  at = visit_for(history, :leave(named)) else return
  kinds_are_right(kit, above)
  graft_can_happen(kit, base, above, at)
}
