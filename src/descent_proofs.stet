// Why `descend` finds exactly the screens that can lie beneath a view at any depth.
part of history

pub spec fn is_listed(resolved: [Returns], lower: ViewId?, view: ViewId) -> Bool {
  entry = resolved.get(Int(view)) else return false
  if lower is some(screen) { entry.screens.has(screen) } else { entry.can_be_first }
}

// Nothing that's listed is made up, though the search may not have finished.
spec fn are_true(kit: Kit, resolved: [Returns]) -> Bool {
  every view: ViewId, lower: ViewId? {
    if is_listed(resolved, lower, view) { can_lie_beneath(kit, lower, view) }
  }
}

spec fn lists_each_step(resolved: [Returns], stack: [ViewId]) -> Bool {
  every at in 0..stack.size { is_listed(resolved, stack.get(at - 1), stack[at]) }
}

spec fn hangs_from(resolved: [Returns], view: ViewId, stop: ViewId?, views: Set<ViewId>) -> Bool {
  views.size > 0 and views.key_at(0) == view and every at in 1..views.size {
    views.key_at(at) != stop
      and any earlier in 0..at { is_listed(resolved, views.key_at(at), views.key_at(earlier)) }
  }
}

spec fn has_all_beneath(
  resolved: [Returns],
  upper: ViewId,
  stop: ViewId?,
  views: Set<ViewId>,
) -> Bool {
  every lower: ViewId {
    if is_listed(resolved, lower, upper) and lower != stop { views.has(lower) }
  }
}

pub spec fn is_descent(
  resolved: [Returns],
  view: ViewId,
  stop: ViewId?,
  views: Set<ViewId>,
) -> Bool {
  hangs_from(resolved, view, stop, views)
    and every upper in views { has_all_beneath(resolved, upper, stop, views) }
}

proof fn descent_makes_up_none(
  kit: Kit,
  resolved: [Returns],
  view: ViewId,
  stop: ViewId?,
  views: Set<ViewId>,
  count: Int,
) {
  require kit.is_well_formed(), are_true(kit, resolved), hangs_from(resolved, view, stop, views)
  require 1 <= count <= views.size
  claim every at in 1..count { can_lie_within(kit, views.key_at(at), view, stop) }
  decreases count

  if count == 1 { return }
  descent_makes_up_none(kit, resolved, view, stop, views, count - 1)
  lower = views.key_at(count - 1)
  prove every earlier in 0..count - 1 {
    if is_listed(resolved, lower, views.key_at(earlier)) { can_lie_within(kit, lower, view, stop) }
  } by {
    grafting.one_step_deeper(kit, lower, views.key_at(earlier), view, stop)
  }
}

proof fn descent_misses_none(
  resolved: [Returns],
  stop: ViewId?,
  views: Set<ViewId>,
  stack: [ViewId],
  at: Int,
) {
  require 0 <= at < stack.size,
    lies_at(stack, at, stack[at], stop),
    lists_each_step(resolved, stack)
  require is_descent(resolved, stack[stack.size - 1], stop, views)
  claim views.has(stack[at])
  decreases stack.size - at

  if at < stack.size - 1 { descent_misses_none(resolved, stop, views, stack, at + 1) }
}

pub proof fn exact_is_listed(kit: Kit, resolved: [Returns]) {
  require kit.is_well_formed(), are_exact(kit, resolved)
  claim every view: ViewId, lower: ViewId? {
    is_listed(resolved, lower, view) == can_lie_beneath(kit, lower, view)
  }

  prove every route: Route {
    top_of(history_after(kit, route)) is some(top) and Int(top) < kit.views.size
  } by {
    grafting.kinds_are_right(kit, route)
  }
}

proof fn each_step_is_listed(kit: Kit, resolved: [Returns], route: Route) {
  require kit.is_well_formed(), are_exact(kit, resolved)
  claim lists_each_step(resolved, stack_of(history_after(kit, route)))

  exact_is_listed(kit, resolved)
}

pub proof fn descent_is_exact(
  kit: Kit,
  resolved: [Returns],
  view: ViewId,
  stop: ViewId?,
  views: Set<ViewId>,
) {
  require kit.is_well_formed(), are_exact(kit, resolved), is_descent(resolved, view, stop, views)
  claim every lower: ViewId {
    views.has(lower) == (lower == view or can_lie_within(kit, lower, view, stop))
  }

  descent_makes_up_none(kit, resolved, view, stop, views, views.size)
  prove every route: Route, lower: ViewId {
    every at in 0..stack_of(history_after(kit, route)).size {
      if top_of(history_after(kit, route)) == view
          and lies_at(stack_of(history_after(kit, route)), at, lower, stop) {
        views.has(lower)
      }
    }
  } by {
    each_step_is_listed(kit, resolved, route)
    descent_misses_none(resolved, stop, views, stack_of(history_after(kit, route)), at)
  }
}
