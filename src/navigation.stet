// What it means to use the app, with a whole history. The claims in ./history are stated in these
// terms. None of this is built, and it shares no logic with the search that it judges.
import ./kit { Action, Kit, ViewId }

// The screens that the user came through, oldest first, and the dialog that's open over the last.
pub spec data History { screens: List<ViewId>, dialog: ViewId? }

pub spec fn top_of(history: History) -> ViewId? {
  if history.dialog is none { history.screens.last() } else { history.dialog }
}

pub spec fn beneath_top_of(history: History) -> ViewId? {
  history.screens.get(history.screens.size - if history.dialog is none { 2 } else { 1 })
}

spec fn latest_visit(screens: [ViewId], screen: ViewId) -> Int? {
  opaque

  claim if result is some(at) {
    0 <= at < screens.size
      and screens[at] == screen
      and every later in at + 1..screens.size { screens[later] != screen }
  } else {
    every at in 0..screens.size { screens[at] != screen }
  }

  decreases screens.size

  last = try screens.last()
  if last == screen { screens.size - 1 } else { latest_visit(screens[..screens.size - 1], screen) }
}

// The position of the visit that an action removes, with all above it, or that `back to` returns
// to.
pub spec fn visit_for(history: History, action: Action) -> Int? {
  claim if result is some(at) { 0 <= at < history.screens.size }

  screens = history.screens
  match action {
    :leave(some(first)) | :replace_from(_, first) => latest_visit(screens, first)
    :leave(none) if screens.size > 0 => screens.size - 1
    :back_to(screen) if history.dialog is none =>
      latest_visit(screens[..max(screens.size - 1, 0)], screen)
    :back_to(screen) => latest_visit(screens, screen)
    else => none
  }
}

pub spec fn act(history: History, action: Action) -> History {
  screens = history.screens
  earlier = screens[..max(screens.size - 1, 0)]
  match action {
    :open(screen) => History { screens: screens + [screen], dialog: none }
    :replace(screen) => History { screens: earlier + [screen], dialog: none }
    :show(dialog) => History { screens, dialog }
    :tab(screen) | :restart(screen) => History { screens: [screen], dialog: none }
    :back if history.dialog is none and screens.size > 1 => History {
      screens: earlier,
      dialog: none,
    }
    :back_to(_) if visit_for(history, action) is some(at) => History {
      screens: screens[..at + 1],
      dialog: none,
    }
    :leave(_) if visit_for(history, action) is some(at) and at > 0 => History {
      screens: screens[..at],
      dialog: none,
    }
    :replace_from(screen, _) if visit_for(history, action) is some(at) => History {
      screens: screens[..at] + [screen],
      dialog: none,
    }
    :back | :back_to(_) | :leave(_) | :replace_from(_, _) => History { screens, dialog: none }
  }
}

pub spec fn action_of(kit: Kit, history: History, number: Int) -> Action? {
  top = try top_of(history)
  view = try kit.views.get(Int(top))
  view.buttons.get(number)?.action
}

// Presses the top view's button with this number. If it has no such button, nothing happens.
pub spec fn press(kit: Kit, history: History, number: Int) -> History {
  action = action_of(kit, history, number) else return history
  act(history, action)
}

// The numbers of the buttons that someone presses after starting the app, however many they are.
pub spec data Route { presses: List<Int> }

pub spec fn Route.then(self, number: Int) -> Route { Route { presses: @presses + [number] } }

pub spec fn Route.before_last(self) -> Route {
  Route { presses: @presses[..max(@presses.size - 1, 0)] }
}

pub spec fn history_after(kit: Kit, route: Route) -> History {
  claim result.screens.size > 0
  decreases route.presses.size

  last = route.presses.last() else return History { screens: [ViewId(0)], dialog: none }
  press(kit, history_after(kit, route.before_last()), last)
}

// Some way of using the app has `view` on top and `lower` directly beneath it.
pub spec fn can_lie_beneath(kit: Kit, lower: ViewId?, view: ViewId) -> Bool {
  any route: Route {
    top_of(history_after(kit, route)) == view and beneath_top_of(history_after(kit, route)) == lower
  }
}

pub spec fn can_be_reached(kit: Kit, view: ViewId) -> Bool {
  any route: Route { top_of(history_after(kit, route)) == view }
}

// Some presses make this button of `view` land on `screen`, or with none, find nothing to land on.
pub spec fn can_land(kit: Kit, view: ViewId, action: Action, screen: ViewId?) -> Bool {
  if action is :back { return can_lie_beneath(kit, screen, view) }
  any route: Route {
    top_of(history_after(kit, route)) == view and lands(history_after(kit, route), action, screen)
  }
}

pub spec fn lands(history: History, action: Action, screen: ViewId?) -> Bool {
  at = visit_for(history, action) else return false
  if action is :leave(_) and at == 0 {
    screen is none
  } else {
    screen == top_of(act(history, action))
  }
}

// Some presses lead to `view` with a history that lacks the visit which the action names.
pub spec fn can_be_missing(kit: Kit, view: ViewId, action: Action) -> Bool {
  action.named_visit() is not none and any route: Route {
    top_of(history_after(kit, route)) == view
      and visit_for(history_after(kit, route), action) is none
  }
}
