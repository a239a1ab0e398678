// Replacing a screen never makes it a return destination for its replacement. These claims hold
// however many ways lead to the replacement, and whether a screen's button or a dialog's replaces.
// Finishing a flow is the same, with its first screen as the one that's replaced.
import ./grafting { can_leave }
import ./kit { Kit, Steps, ViewId, owns_itself, owns_what_is_shown }
import ./navigation {
  Route, action_of, beneath_top_of, can_land, can_lie_beneath, history_after, lands, top_of,
  visit_for,
}

// A replacement takes over all that lay beneath the replaced screen, and nothing more.
pub proof fn replacing_ends_the_visit(kit: Kit, route: Route, number: Int, replacement: ViewId) {
  spec before = history_after(kit, route)
  spec after = history_after(kit, route.then(number))

  require action_of(kit, before, number) == :replace(replacement)

  claim after.screens == before.screens[..before.screens.size - 1] + [replacement]
  claim after.dialog is none
}

// Finishing a flow removes its first screen's latest visit and all above it, and nothing more.
pub proof fn finishing_ends_the_visits(
  kit: Kit,
  route: Route,
  number: Int,
  first: ViewId,
  at: Int,
) {
  spec before = history_after(kit, route)
  spec after = history_after(kit, route.then(number))
  spec action = action_of(kit, before, number)

  require 0 <= at < before.screens.size, before.screens[at] == first
  require every later in at + 1..before.screens.size { before.screens[later] != first }

  claim if action is some(:replace_from(screen, named)) and named == first {
    after.screens == before.screens[..at] + [screen] and after.dialog is none
  }

  claim if action == :leave(first) and at > 0 {
    after.screens == before.screens[..at] and after.dialog is none
  }
}

spec fn turns_into(kit: Kit, replaced: ViewId, screen: ViewId) -> Bool {
  kit.offers(replaced, :replace(screen)) or any view: ViewId {
    kit.has_button(view, :replace_from(screen, replaced))
      and can_leave(kit, view, replaced, replaced)
  }
}

spec fn opens_after(kit: Kit, replacements: Int, opener: ViewId, screen: ViewId) -> Bool {
  claim if result {
    any first: ViewId { kit.offers(opener, :open(first)) }
  }

  decreases replacements

  if replacements <= 0 { return kit.offers(opener, :open(screen)) }
  any replaced: ViewId {
    opens_after(kit, replacements - 1, opener, replaced) and turns_into(kit, replaced, screen)
  }
}

// The kit file has `opener` open the screen, or open another that turns into it by replacements.
pub spec fn opens(kit: Kit, opener: ViewId, screen: ViewId) -> Bool {
  any steps: Steps {
    steps.count >= 0 and opens_after(kit, steps.count, opener, screen)
  }
}

// The harm that must never happen: Back on a receipt returns to a checkout that only replaces it.
pub proof fn only_openers_are_returned_to(kit: Kit, lower: ViewId, screen: ViewId) {
  require kit.is_well_formed(), kit.has(:screen, screen)
  claim if can_lie_beneath(kit, lower, screen) { opens(kit, lower, screen) }

  prove every route: Route {
    if top_of(history_after(kit, route)) == screen
        and beneath_top_of(history_after(kit, route)) == lower {
      opens(kit, lower, screen)
    }
  } by {
    dialog_is_owned(kit, route)
    each_opens_the_next(kit, route)
  }
}

// Nor does leaving a flow land inside it, unless that screen can begin the flow again.
pub proof fn only_openers_are_left_for(kit: Kit, view: ViewId, first: ViewId, lower: ViewId) {
  require kit.is_well_formed()
  claim if can_land(kit, view, :leave(first), lower) { opens(kit, lower, first) }

  prove every route: Route {
    if lands(history_after(kit, route), :leave(first), lower) { opens(kit, lower, first) }
  } by {
    each_opens_the_next(kit, route)
  }
}

// README.md's Checkout is such a screen: it only goes back, or shows a dialog that replaces it.
pub proof fn no_return_to_what_opens_nothing(kit: Kit, replaced: ViewId, screen: ViewId) {
  require kit.is_well_formed(), kit.has(:screen, screen)
  require every next: ViewId { not kit.offers(replaced, :open(next)) }
  claim not can_lie_beneath(kit, replaced, screen)

  only_openers_are_returned_to(kit, replaced, screen)
}

// The only way to `replacement` is a button of `replaced` that replaces it.
pub spec fn only_replaces(kit: Kit, replaced: ViewId, replacement: ViewId) -> Bool {
  replacement != ViewId(0) and every at, view in kit.views {
    every button in view.buttons {
      button.action != :show(replaced)
        and if button.action.target() == replacement {
          at == Int(replaced) and button.action is :replace(_)
        }
    }
  }
}

// If replacing the checkout is the only way to the receipt, Back returns to the checkout only if
// one visit to it can lie directly beneath another. The claims above only say which buttons the kit
// then has to have, and not that some presses make that history.
pub proof fn no_return_to_the_replaced(kit: Kit, replaced: ViewId, replacement: ViewId) {
  require only_replaces(kit, replaced, replacement)
  claim if can_lie_beneath(kit, replaced, replacement) { can_lie_beneath(kit, replaced, replaced) }

  prove every route: Route {
    if top_of(history_after(kit, route)) == replacement
        and beneath_top_of(history_after(kit, route)) == replaced {
      can_lie_beneath(kit, replaced, replaced)
    }
  } by {
    inherits_what_is_beneath(kit, replaced, replacement, route)
  }
}

pub proof fn dialog_is_owned(kit: Kit, route: Route) {
  require kit.is_well_formed()

  spec history = history_after(kit, route)
  claim if history.dialog is some(dialog) {
    kit.has(:dialog, dialog) and kit.owns(history.screens[history.screens.size - 1], dialog)
  }

  decreases route.presses.size

  if route.presses.size > 0 and history.dialog is some(dialog) {
    dialog_is_owned(kit, route.before_last())
    before = history_after(kit, route.before_last())
    screen = before.screens[before.screens.size - 1]
    if before.dialog != dialog {
      owns_what_is_shown(kit, screen, before.dialog else screen, dialog)
    }
  }
}

pub proof fn pressed_is_offered(kit: Kit, route: Route, number: Int) {
  require kit.is_well_formed()

  spec history = history_after(kit, route)
  spec screen = history.screens[history.screens.size - 1]
  claim if action_of(kit, history, number) is some(action) { kit.offers(screen, action) }

  dialog_is_owned(kit, route)
}

proof fn each_opens_the_next(kit: Kit, route: Route) {
  require kit.is_well_formed()

  spec screens = history_after(kit, route).screens
  claim every at in 1..screens.size { opens(kit, screens[at - 1], screens[at]) }

  decreases route.presses.size

  if route.presses.last() is some(number) {
    each_opens_the_next(kit, route.before_last())
    pressed_is_offered(kit, route.before_last(), number)
    before = history_after(kit, route.before_last())
    top = before.screens[before.screens.size - 1]

    // Only these three presses put a screen directly on top of another.
    match action_of(kit, before, number) {
      some(:open(next)) => is_opened(kit, Steps { count: 0 }, top, next)
      some(:replace(next)) if before.screens.size > 1 =>
        opens_the_replacement(kit, before.screens[before.screens.size - 2], top, next)
      some(:replace_from(next, first)) if visit_for(before, :leave(first)) is some(at) and at > 0 =>
        opens_the_replacement(kit, before.screens[at - 1], first, next)
      else => {}
    }
  }
}

proof fn is_opened(kit: Kit, steps: Steps, opener: ViewId, screen: ViewId) {
  require steps.count >= 0, opens_after(kit, steps.count, opener, screen)
  claim opens(kit, opener, screen)
}

proof fn opens_the_replacement(kit: Kit, opener: ViewId, replaced: ViewId, screen: ViewId) {
  require opens(kit, opener, replaced), turns_into(kit, replaced, screen)
  claim opens(kit, opener, screen)

  prove every steps: Steps {
    if steps.count >= 0 and opens_after(kit, steps.count, opener, replaced) {
      opens(kit, opener, screen)
    }
  } by {
    is_opened(kit, Steps { count: steps.count + 1 }, opener, screen)
  }
}

proof fn inherits_what_is_beneath(kit: Kit, replaced: ViewId, replacement: ViewId, route: Route) {
  require only_replaces(kit, replaced, replacement)

  spec history = history_after(kit, route)
  claim history.dialog != replaced and history.dialog != replacement
  claim every at, screen in history.screens {
    if screen == replacement { can_lie_beneath(kit, history.screens.get(at - 1), replaced) }
  }

  decreases route.presses.size

  if route.presses.size > 0 {
    inherits_what_is_beneath(kit, replaced, replacement, route.before_last())
  }
}
