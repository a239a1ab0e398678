// Why the search finds exactly the places that a user can get to.
part of history

spec fn place_at(history: History, at: Int) -> Place {
  Place { under: history.screens.get(at - 1), screen: history.screens.get(at) else start }
}

spec fn place_of(history: History) -> Place {
  Place { ..place_at(history, history.screens.size - 1), dialog: history.dialog }
}

spec fn can_reach(kit: Kit, place: Place) -> Bool {
  any route: Route { place_of(history_after(kit, route)) == place }
}

spec fn leads_within(kit: Kit, place: Place, places: Set<Place>) -> Bool {
  Int(place.top()) < kit.views.size and every button in kit.views[place.top()].buttons {
    if place.after(button.action) is some(next) { places.has(next) }
  }
}

spec fn is_closed(kit: Kit, places: Set<Place>) -> Bool {
  places.has(Place { under: none, screen: start })
    and every place in places { leads_within(kit, place, places) }
}

// Nothing is made up: one more press turns a route to a place into a route to the next.
proof fn one_press_further(kit: Kit, place: Place, number: Int) {
  require can_reach(kit, place), Int(place.top()) < kit.views.size
  require 0 <= number < kit.views[place.top()].buttons.size
  claim if place.after(kit.views[place.top()].buttons[number].action) is some(next) {
    can_reach(kit, next)
  }

  prove every route: Route {
    if place_of(history_after(kit, route)) == place
        and place.after(kit.views[place.top()].buttons[number].action) is some(next) {
      can_reach(kit, next)
    }
  } by {
    prove if place.after(kit.views[place.top()].buttons[number].action) is some(next) {
      place_of(history_after(kit, route.then(number))) == next
    }
  }
}

// Nothing is missed: every level of a history is a known place, so Back uncovers a known one too.
proof fn stays_within(kit: Kit, places: Set<Place>, route: Route) {
  require is_closed(kit, places)
  claim places.has(place_of(history_after(kit, route)))
  claim every at in 0..history_after(kit, route).screens.size {
    places.has(place_at(history_after(kit, route), at))
  }

  decreases route.presses.size

  if route.presses.size > 0 { stays_within(kit, places, route.before_last()) }
}

// One of the first `count` places has `view` on top and `lower` directly beneath it.
spec fn is_among(places: Set<Place>, count: Int, lower: ViewId?, view: ViewId) -> Bool {
  any at in 0..min(count, places.size) {
    places.key_at(at).top() == view and places.key_at(at).beneath() == lower
  }
}

spec fn are_noted(places: Set<Place>, count: Int, resolved: [Returns]) -> Bool {
  every view: ViewId, lower: ViewId? {
    if Int(view) < resolved.size {
      lists(resolved[Int(view)], lower) == is_among(places, count, lower, view)
    }
  }
}

spec fn lists(returns: Returns, lower: ViewId?) -> Bool {
  if lower is some(screen) { returns.screens.has(screen) } else { returns.can_be_first }
}

spec fn only_grew(before: Set<Place>, after: Set<Place>) -> Bool {
  before.size <= after.size and every at in 0..before.size { after.key_at(at) == before.key_at(at) }
}

proof fn places_are_exact(kit: Kit, places: Set<Place>) {
  require is_closed(kit, places), every place in places { can_reach(kit, place) }
  claim every view: ViewId, lower: ViewId? {
    is_among(places, places.size, lower, view) == can_lie_beneath(kit, lower, view)
  }

  prove every route: Route { places.has(place_of(history_after(kit, route))) } by {
    stays_within(kit, places, route)
  }
}

proof fn reachable_is_exact(kit: Kit, view: ViewId, entry: Returns) {
  require entry.can_be_first == can_lie_beneath(kit, none, view)
  require every screen: ViewId {
    entry.screens.has(screen) == can_lie_beneath(kit, screen, view)
  }

  claim is_exact(kit, view, entry)

  prove every route: Route {
    if top_of(history_after(kit, route)) == view { entry.is_reachable() }
  } by {
    prove can_lie_beneath(kit, beneath_top_of(history_after(kit, route)), view)
  }
}
