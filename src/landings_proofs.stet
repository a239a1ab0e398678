// Why what can lie beneath each view tells where a button lands, and whether its visit is missing.
part of landings

// It has each screen where the button can land once, in the kit file's order.
spec fn lists_landings(kit: Kit, view: ViewId, action: Action, found: Landings) -> Bool {
  found.can_find_nothing == can_land(kit, view, action, none)
    and found.screens == kit.ids().filter(screen => can_land(kit, view, action, screen))
    and every screen: ViewId {
      found.screens.count_of(screen) == Int(can_land(kit, view, action, screen))
    }
}

proof fn kit_order_keeps_the_landings(
  kit: Kit,
  view: ViewId,
  action: Action,
  screens: Set<ViewId>,
) {
  require kit.is_well_formed(), action is :back_to(_) | :leave(_)
  require every screen: ViewId { screens.has(screen) == can_land(kit, view, action, screen) }
  claim every screen in screens { kit.has(:screen, screen) }
  claim kit.ids().filter(screen => screens.has(screen))
    == kit.ids().filter(screen => can_land(kit, view, action, screen))

  lands_in_the_kit(kit, view, action)
  filter_same(
    kit.ids(),
    screen => screens.has(screen),
    screen => can_land(kit, view, action, screen),
  )
}

proof fn lands_in_the_kit(kit: Kit, view: ViewId, action: Action) {
  require kit.is_well_formed(), action is :back_to(_) | :leave(_)
  claim every screen: ViewId {
    if can_land(kit, view, action, screen) { kit.has(:screen, screen) }
  }

  prove every route: Route, screen: ViewId {
    if lands(history_after(kit, route), action, screen) { kit.has(:screen, screen) }
  } by {
    grafting.kinds_are_right(kit, route)
  }
}

spec fn comes_to(kit: Kit, view: ViewId, stop: ViewId?, lower: ViewId?) -> Bool {
  any upper: ViewId {
    can_lie_within(kit, upper, view, stop) and can_lie_beneath(kit, lower, upper)
  }
}

// `comes_to` for one history.
spec fn comes_to_in(history: History, stop: ViewId?, lower: ViewId?) -> Bool {
  stack = stack_of(history)
  any at, upper in stack {
    lies_at(stack, at, upper, stop) and stack.get(at - 1) == lower
  }
}

spec fn one_history_comes_to(kit: Kit, view: ViewId, stop: ViewId?, lower: ViewId?) -> Bool {
  any route: Route {
    top_of(history_after(kit, route)) == view
      and comes_to_in(history_after(kit, route), stop, lower)
  }
}

proof fn one_history_will_do(kit: Kit, view: ViewId, stop: ViewId?, lower: ViewId?) {
  require kit.is_well_formed()
  claim comes_to(kit, view, stop, lower) == one_history_comes_to(kit, view, stop, lower)

  prove every route: Route {
    every at, upper in stack_of(history_after(kit, route)) {
      can_lie_beneath(kit, stack_of(history_after(kit, route)).get(at - 1), upper)
    }
  } by {
    grafting.each_lies_on_the_one_before(kit, route, at)
  }

  prove every below: Route, above: Route {
    every at, upper in stack_of(history_after(kit, above)) {
      if top_of(history_after(kit, above)) == view
          and lies_at(stack_of(history_after(kit, above)), at, upper, stop)
          and top_of(history_after(kit, below)) == upper
          and beneath_top_of(history_after(kit, below)) == lower {
        one_history_comes_to(kit, view, stop, lower)
      }
    }
  } by {
    joined_comes_to(kit, below, above, at, view, stop)
  }
}

proof fn joined_comes_to(
  kit: Kit,
  below: Route,
  above: Route,
  at: Int,
  view: ViewId,
  stop: ViewId?,
) {
  spec base = history_after(kit, below)
  spec history = history_after(kit, above)

  require kit.is_well_formed(), top_of(history) == view
  require top_of(base) is some(upper) and lies_at(stack_of(history), at, upper, stop)

  claim one_history_comes_to(kit, view, stop, beneath_top_of(base))

  grafting.routes_can_be_joined(kit, below, above, at)
}

proof fn back_to_lands(kit: Kit, view: ViewId, screen: ViewId) {
  require kit.is_well_formed()
  claim every lower: ViewId? {
    can_land(kit, view, :back_to(screen), lower)
      == (lower == screen and comes_to(kit, view, none, screen))
  }

  one_history_will_do(kit, view, none, screen)
}

proof fn leave_lands(kit: Kit, view: ViewId, named: ViewId?) {
  require kit.is_well_formed()
  claim every lower: ViewId? {
    can_land(kit, view, :leave(named), lower) == any first: ViewId {
      can_leave(kit, view, named, first) and can_lie_beneath(kit, lower, first)
    }
  }

  prove every first: ViewId, lower: ViewId? {
    if can_leave(kit, view, named, first) and can_lie_beneath(kit, lower, first) {
      can_land(kit, view, :leave(named), lower)
    }
  } by {
    grafting.lands_beneath(kit, view, named, first, lower)
  }

  prove every route: Route, lower: ViewId? {
    if top_of(history_after(kit, route)) == view
        and lands(history_after(kit, route), :leave(named), lower) {
      any first: ViewId {
        can_leave(kit, view, named, first) and can_lie_beneath(kit, lower, first)
      }
    }
  } by {
    leave_lands_after(kit, route, view, named, lower)
  }
}

proof fn leave_lands_after(kit: Kit, route: Route, view: ViewId, named: ViewId?, lower: ViewId?) {
  spec history = history_after(kit, route)

  require top_of(history) == view, lands(history, :leave(named), lower)

  claim any first: ViewId {
    can_leave(kit, view, named, first) and can_lie_beneath(kit, lower, first)
  }

  at = visit_for(history, :leave(named)) else return
  grafting.each_lies_on_the_one_before(kit, route, at)
}

proof fn plain_leave_leaves(kit: Kit, view: ViewId) {
  require kit.is_well_formed()
  claim every screen: ViewId {
    can_leave(kit, view, none, screen)
      == if kit.has(:screen, view) {
        screen == view and can_be_reached(kit, view)
      } else {
        can_lie_beneath(kit, screen, view)
      }
  }

  prove every route: Route, screen: ViewId {
    if top_of(history_after(kit, route)) == view {
      leaves(history_after(kit, route), none, screen)
        == if kit.has(:screen, view) {
          screen == view
        } else {
          beneath_top_of(history_after(kit, route)) == screen
        }
    }
  } by {
    grafting.kinds_are_right(kit, route)
  }
}

proof fn missing_is_avoided(kit: Kit, view: ViewId, action: Action, named: ViewId) {
  spec looks_beneath = named != view or action is :back_to(_)

  require kit.is_well_formed(), kit.has(:screen, named), action.named_visit() == named

  claim can_be_missing(kit, view, action) == (looks_beneath and comes_to(kit, view, named, none))

  one_history_will_do(kit, view, named, none)
  prove every route: Route {
    if top_of(history_after(kit, route)) == view {
      (visit_for(history_after(kit, route), action) is none)
        == (looks_beneath and comes_to_in(history_after(kit, route), named, none))
    }
  } by {
    grafting.kinds_are_right(kit, route)
    missing_in(history_after(kit, route), action, named)
  }
}

proof fn missing_in(history: History, action: Action, named: ViewId) {
  require history.screens.size > 0, history.dialog != named, action.named_visit() == named
  claim (visit_for(history, action) is none)
    == ((top_of(history) != named or action is :back_to(_)) and comes_to_in(history, named, none))
}
