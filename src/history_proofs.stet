// Why the search finds exactly the places that a user can get to.
part of history

spec fn place_at(history: History, at: Int) -> Place {
  Place { under: history.screens.get(at - 1), screen: history.screens.get(at) else start }
}

spec fn place_of(history: History) -> Place {
  Place { ..place_at(history, history.screens.size - 1), dialog: history.dialog }
}

spec fn can_reach(kit: Kit, place: Place) -> Bool {
  any route: Route { place_of(history_after(kit, route)) == place }
}

spec fn leads_within(kit: Kit, place: Place, places: Set<Place>) -> Bool {
  Int(place.top()) < kit.views.size and every button in kit.views[place.top()].buttons {
    if place.after(button.action) is some(next) { places.has(next) }
  }
}

spec fn has_ending(kit: Kit, view: ViewId, ending: Ending) -> Bool {
  kit.has_button(view, :replace_from(ending.screen, ending.first))
}

spec fn can_act(kit: Kit, ending: Ending) -> Bool {
  any view: ViewId {
    has_ending(kit, view, ending) and can_leave(kit, view, ending.first, ending.first)
  }
}

// The ending acts on `view` in a history that `resolved` already covers.
spec fn seems_to_act(kit: Kit, resolved: [Returns], view: ViewId, ending: Ending) -> Bool {
  has_ending(kit, view, ending)
    and resolved.get(Int(view)) is some(entry)
    and entry.is_reachable()
    and any route: Route {
      top_of(history_after(kit, route)) == view
        and lists_each_step(resolved, stack_of(history_after(kit, route)))
        and history_after(kit, route).screens.has(ending.first)
    }
}

spec fn has_endings_of(kit: Kit, resolved: [Returns], view: ViewId, acting: Set<Ending>) -> Bool {
  every ending: Ending {
    if seems_to_act(kit, resolved, view, ending) { acting.has(ending) }
  }
}

spec fn is_ended_at(resolved: [Returns], ending: Ending, place: Place) -> Bool {
  place.screen == ending.screen
    and place.dialog is none
    and is_listed(resolved, place.under, ending.first)
}

spec fn is_followed(resolved: [Returns], ending: Ending, places: Set<Place>) -> Bool {
  every place: Place {
    if is_ended_at(resolved, ending, place) { places.has(place) }
  }
}

spec fn is_closed(kit: Kit, places: Set<Place>, resolved: [Returns], acting: Set<Ending>) -> Bool {
  places.has(Place { under: none, screen: start })
    and (every place in places {
      leads_within(kit, place, places) and is_listed(resolved, place.beneath(), place.top())
    })
    and (every view: ViewId { has_endings_of(kit, resolved, view, acting) })
    and every ending in acting { is_followed(resolved, ending, places) }
}

// Nothing is made up: one more press turns a route to a place into a route to the next.
proof fn one_press_further(kit: Kit, place: Place, number: Int) {
  require can_reach(kit, place), Int(place.top()) < kit.views.size
  require 0 <= number < kit.views[place.top()].buttons.size
  claim if place.after(kit.views[place.top()].buttons[number].action) is some(next) {
    can_reach(kit, next)
  }

  prove every route: Route {
    if place_of(history_after(kit, route)) == place
        and place.after(kit.views[place.top()].buttons[number].action) is some(next) {
      can_reach(kit, next)
    }
  } by {
    prove if place.after(kit.views[place.top()].buttons[number].action) is some(next) {
      place_of(history_after(kit, route.then(number))) == next
    }
  }
}

proof fn descent_decides(
  kit: Kit,
  resolved: [Returns],
  view: ViewId,
  views: Set<ViewId>,
  ending: Ending,
) {
  require kit.is_well_formed(), are_true(kit, resolved), is_descent(resolved, view, none, views)
  require has_ending(kit, view, ending),
    Int(view) < resolved.size,
    resolved[Int(view)].is_reachable()
  claim if views.has(ending.first) {
    can_act(kit, ending)
  } else {
    not seems_to_act(kit, resolved, view, ending)
  }

  if views.has(ending.first) {
    entry = resolved[Int(view)]
    lower: ViewId? = if entry.can_be_first { none } else { entry.screens.key_at(0) }
    prove is_listed(resolved, lower, view)
    descent_makes_up_none(kit, resolved, view, none, views, views.size)
    return
  }

  prove every route: Route {
    every at, screen in history_after(kit, route).screens {
      if top_of(history_after(kit, route)) == view
          and lists_each_step(resolved, stack_of(history_after(kit, route))) {
        views.has(screen)
      }
    }
  } by {
    descent_misses_none(resolved, none, views, stack_of(history_after(kit, route)), at)
  }
}

// An ending that acts above one visit to its first screen acts above any other.
proof fn ending_reaches(kit: Kit, ending: Ending) {
  require kit.is_well_formed(), can_act(kit, ending)
  claim every under: ViewId? {
    if can_lie_beneath(kit, under, ending.first) {
      can_reach(kit, Place { under, screen: ending.screen })
    }
  }

  prove every view: ViewId, under: ViewId? {
    if has_ending(kit, view, ending)
        and can_leave(kit, view, ending.first, ending.first)
        and can_lie_beneath(kit, under, ending.first) {
      can_reach(kit, Place { under, screen: ending.screen })
    }
  } by {
    grafting.lands_beneath(kit, view, ending.first, ending.first, under)
    prove every route: Route {
      if top_of(history_after(kit, route)) == view
          and lands(history_after(kit, route), :leave(ending.first), under) {
        can_reach(kit, Place { under, screen: ending.screen })
      }
    } by {
      grafting.pressing_can_happen(
        kit,
        history_after(kit, route),
        view,
        :replace_from(ending.screen, ending.first),
      )
    }
  }
}

spec fn is_within(history: History, places: Set<Place>) -> Bool {
  places.has(place_of(history))
    and every at in 0..history.screens.size { places.has(place_at(history, at)) }
}

// Nothing is missed: every level of a history is a known place, so Back uncovers a known one too.
proof fn stays_within(
  kit: Kit,
  places: Set<Place>,
  resolved: [Returns],
  acting: Set<Ending>,
  route: Route,
) {
  require is_closed(kit, places, resolved, acting)
  claim is_within(history_after(kit, route), places)
  decreases route.presses.size

  number = route.presses.last() else return
  stays_within(kit, places, resolved, acting, route.before_last())
  before = history_after(kit, route.before_last())
  action = action_of(kit, before, number) else return
  if action is :replace_from(screen, first) and visit_for(before, action) is some(at) {
    levels_are_listed(before, places, resolved)
    ending = Ending { first, screen }
    prove seems_to_act(kit, resolved, place_of(before).top(), ending)
    prove is_ended_at(resolved, ending, Place { ..place_at(before, at), screen })
    prove has_endings_of(kit, resolved, place_of(before).top(), acting)
  }

  press_stays_within(before, action, places)
}

proof fn levels_are_listed(history: History, places: Set<Place>, resolved: [Returns]) {
  require history.screens.size > 0, is_within(history, places)
  require every place in places { is_listed(resolved, place.beneath(), place.top()) }
  claim lists_each_step(resolved, stack_of(history))
}

proof fn press_stays_within(before: History, action: Action, places: Set<Place>) {
  require before.screens.size > 0, is_within(before, places)
  require if place_of(before).after(action) is some(next) { places.has(next) }
  require if action is :replace_from(screen, _) and visit_for(before, action) is some(at) {
    places.has(Place { ..place_at(before, at), screen })
  }

  claim is_within(act(before, action), places)
}

// One of the first `count` places has `view` on top and `lower` directly beneath it.
spec fn is_among(places: Set<Place>, count: Int, lower: ViewId?, view: ViewId) -> Bool {
  any at in 0..min(count, places.size) {
    places.key_at(at).top() == view and places.key_at(at).beneath() == lower
  }
}

spec fn are_noted(places: Set<Place>, count: Int, resolved: [Returns]) -> Bool {
  every view: ViewId, lower: ViewId? {
    if Int(view) < resolved.size {
      is_listed(resolved, lower, view) == is_among(places, count, lower, view)
    }
  }
}

spec fn only_grew(before: Set<Place>, after: Set<Place>) -> Bool {
  before.size <= after.size and every at in 0..before.size { after.key_at(at) == before.key_at(at) }
}

proof fn noted_is_true(kit: Kit, places: Set<Place>, resolved: [Returns]) {
  require are_noted(places, places.size, resolved), every place in places { can_reach(kit, place) }
  claim are_true(kit, resolved)
}

proof fn places_are_exact(kit: Kit, places: Set<Place>, resolved: [Returns], acting: Set<Ending>) {
  require is_closed(kit, places, resolved, acting), every place in places { can_reach(kit, place) }
  claim every view: ViewId, lower: ViewId? {
    is_among(places, places.size, lower, view) == can_lie_beneath(kit, lower, view)
  }

  prove every route: Route { places.has(place_of(history_after(kit, route))) } by {
    stays_within(kit, places, resolved, acting, route)
  }
}

proof fn reachable_is_exact(kit: Kit, view: ViewId, entry: Returns) {
  require entry.can_be_first == can_lie_beneath(kit, none, view)
  require every screen: ViewId {
    entry.screens.has(screen) == can_lie_beneath(kit, screen, view)
  }

  claim is_exact(kit, view, entry)

  prove every route: Route {
    if top_of(history_after(kit, route)) == view { entry.is_reachable() }
  } by {
    prove can_lie_beneath(kit, beneath_top_of(history_after(kit, route)), view)
  }
}
