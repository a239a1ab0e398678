// Works out where Back and Close lead, by following every way through the kit.
//
// A history can be any length, so there are endlessly many. But what a button puts on top, and what
// then lies beneath that, depends only on the top of the history. So the search visits those tops.
// Only `replace … from` looks deeper. Once it's known to act, it's like a `replace` on its FIRST.
part descent_proofs, history_proofs

import ./grafting { can_leave, can_lie_within, lies_at, stack_of }
import ./kit { Action, Kit, ViewId, start }
import ./navigation {
  History, Route, act, action_of, beneath_top_of, can_be_reached, lands, visit_for, can_lie_beneath,
  history_after, top_of,
}

// The top of a history: a screen, the screen under it, and the dialog over it.
pub data Place { under: ViewId?, screen: ViewId, dialog: ViewId? = none }

pub fn Place.top(self) -> ViewId { @dialog else @screen }

// Returns the screen directly beneath the top view.
pub fn Place.beneath(self) -> ViewId? {
  if @dialog is none { @under } else { @screen }
}

// Returns none for going back, which only uncovers a place that the user has been in before.
// What `replace … from` does can't be told from one place, so `explore` sees to that.
pub fn Place.after(self, action: Action) -> Place? {
  match action {
    :open(screen) => Place { under: @screen, screen }
    :replace(screen) => Place { under: @under, screen }
    :show(dialog) => Place { ..self, dialog }
    :tab(screen) | :restart(screen) => Place { under: none, screen }
    :back | :back_to(_) | :leave(_) | :replace_from(_, _) => none
  }
}

// Adds all that the places from position `from` on lead to, nearest first.
fn spread(kit: Kit, edit places: Set<Place>, from: Size) {
  proved require from <= places.size and every place in places { can_reach(kit, place) }
  proved require every at in 0..from { leads_within(kit, places.key_at(at), places) }
  claim only_grew(old places, places)
  claim every place in places { can_reach(kit, place) and leads_within(kit, place, places) }

  var done = from
  while done < places.size {
    invariant only_grew(old places, places)
    invariant every known in places { can_reach(kit, known) }
    invariant done <= places.size
    invariant every at in 0..done { leads_within(kit, places.key_at(at), places) }

    place = places.key_at(done)
    buttons = kit.views[place.top()].buttons
    for number, button in buttons {
      invariant only_grew(old places, places)
      invariant every known in places { can_reach(kit, known) }
      invariant done < places.size and places.key_at(done) == place
      invariant every at in 0..done { leads_within(kit, places.key_at(at), places) }
      invariant every earlier in buttons[..number] {
        if place.after(earlier.action) is some(next) { places.has(next) }
      }

      proof one_press_further(kit, place, number)
      if place.after(button.action) is some(next) { places.add(next) }
    }

    done += 1
  }
}

// What can lie directly beneath a view, and so where its Back or Close button leads. A list
// that's called `resolved` has one for each of the kit's views, as `resolve` gives them.
pub data Returns {
  screens: Set<ViewId> = Set(),
  can_be_first: Bool = false,  // In some history, nothing is beneath it.
}

pub fn Returns.is_reachable(self) -> Bool { @can_be_first or not @screens.is_empty() }

// What `resolve` guarantees, for the code that's given its answer.
pub spec fn are_exact(kit: Kit, resolved: [Returns]) -> Bool {
  resolved.size == kit.views.size and every view: ViewId {
    if Int(view) < resolved.size { is_exact(kit, view, resolved[Int(view)]) }
  }
}

// Back lists exactly the screens that can lie directly beneath its own, and knows whether nothing
// can.
pub spec fn is_exact(kit: Kit, view: ViewId, beneath: Returns) -> Bool {
  beneath.is_reachable() == can_be_reached(kit, view)
    and beneath.can_be_first == can_lie_beneath(kit, none, view)
    and every screen: ViewId {
      beneath.screens.has(screen) == can_lie_beneath(kit, screen, view)
    }
}

// Returns an entry for each of the kit's views.
pub fn resolve(kit: Kit) -> List<Returns> {
  proved require kit.is_well_formed()
  claim are_exact(kit, result)

  (resolved, _) = explore(kit)
  prove every view: ViewId {
    if Int(view) < resolved.size { is_exact(kit, view, resolved[Int(view)]) }
  } by {
    reachable_is_exact(kit, view, resolved[Int(view)])
  }

  resolved
}

// A `replace … from`, which puts `screen` in the place of a visit to `first`.
pub data Ending { first: ViewId, screen: ViewId }

// Returns those that can act. The presses that lead to each need only the ones before it.
pub fn endings(kit: Kit) -> List<Ending> {
  proved require kit.is_well_formed()

  has_any = kit.views.any(view => view.buttons.any(button => button.action is :replace_from(_, _)))
  if has_any { explore(kit).1.keys() } else { [] }
}

// Each round follows the other buttons as far as they go, and then the endings that they allow.
fn explore(kit: Kit) -> (List<Returns>, Set<Ending>) {
  proved require kit.is_well_formed()
  claim result.0.size == kit.views.size
  claim every view: ViewId, lower: ViewId? {
    if Int(view) < kit.views.size {
      is_listed(result.0, lower, view) == can_lie_beneath(kit, lower, view)
    }
  }

  prove place_of(history_after(kit, Route { presses: [] })) == Place { under: none, screen: start }
  var places = Set.of([Place { under: none, screen: start }]), done: Size = 0
  var resolved = List.filled(kit.views.size, Returns {}), acting = Set<Ending>()
  while done < places.size {
    invariant places.has(Place { under: none, screen: start })
    invariant every place in places { can_reach(kit, place) }
    invariant done <= places.size
    invariant every at in 0..done { leads_within(kit, places.key_at(at), places) }
    invariant resolved.size == kit.views.size and are_noted(places, done, resolved)
    invariant every ending in acting { can_act(kit, ending) }
    invariant every ending in acting { is_followed(resolved, ending, places) }
    invariant done == 0 or every view: ViewId { has_endings_of(kit, resolved, view, acting) }

    spread(kit, edit places, done)
    note_returns(places, done, edit resolved)
    done = places.size
    proof noted_is_true(kit, places, resolved)
    find_endings(kit, resolved, edit acting)
    follow_endings(kit, resolved, acting, edit places)
  }

  proof places_are_exact(kit, places, resolved, acting)
  (resolved, acting)
}

fn note_returns(places: Set<Place>, from: Size, edit resolved: List<Returns>) {
  proved require from <= places.size and are_noted(places, from, resolved)
  claim resolved.size == (old resolved).size and are_noted(places, places.size, resolved)

  for at in from..places.size {
    place = places.key_at(at)
    edit entry = resolved[Int(place.top())]
    if place.beneath() is some(screen) {
      entry.screens.add(screen)
    } else {
      entry.can_be_first = true
    }
  }
}

// Adds the endings that can act, as far as `resolved` shows.
fn find_endings(kit: Kit, resolved: [Returns], edit acting: Set<Ending>) {
  proved require kit.is_well_formed() and are_true(kit, resolved)
  proved require every ending in acting { can_act(kit, ending) }
  claim every ending in acting { can_act(kit, ending) }
  claim every view: ViewId { has_endings_of(kit, resolved, view, acting) }

  for view: ViewId, _ in kit.views {
    invariant every earlier: ViewId {
      if Int(earlier) < Int(view) { has_endings_of(kit, resolved, earlier, acting) }
    }

    acting.extend(new_endings(kit, resolved, view, acting))
  }
}

fn new_endings(kit: Kit, resolved: [Returns], view: ViewId, known: Set<Ending>) -> List<Ending> {
  proved require kit.is_well_formed() and are_true(kit, resolved)
  claim every ending in result { can_act(kit, ending) }
  claim every ending: Ending {
    if seems_to_act(kit, resolved, view, ending) { known.has(ending) or result.has(ending) }
  }

  offered = endings_on(kit, view)
  unknown = offered.filter(ending => not known.has(ending))
  if unknown.is_empty() or not resolved[Int(view)].is_reachable() { return [] }
  in_history = descend(resolved, view)
  prove every ending: Ending {
    if offered.has(ending) {
      if in_history.has(ending.first) {
        can_act(kit, ending)
      } else {
        not seems_to_act(kit, resolved, view, ending)
      }
    }
  } by {
    descent_decides(kit, resolved, view, in_history, ending)
  }

  unknown.filter(ending => in_history.has(ending.first))
}

fn endings_on(kit: Kit, view: ViewId) -> List<Ending> {
  claim every ending: Ending { result.has(ending) == has_ending(kit, view, ending) }

  view.buttons.filter_map(button => if button.action is :replace_from(screen, first) {
    Ending { first, screen }
  } else {
    none
  })
}

fn follow_endings(kit: Kit, resolved: [Returns], acting: Set<Ending>, edit places: Set<Place>) {
  proved require kit.is_well_formed() and are_true(kit, resolved)
  proved require every ending in acting { can_act(kit, ending) }
  proved require every place in places { can_reach(kit, place) }
  claim only_grew(old places, places) and every place in places { can_reach(kit, place) }
  claim every ending in acting { is_followed(resolved, ending, places) }

  for at in 0..acting.size {
    proof ending_reaches(kit, acting.key_at(at))
    take_over(resolved, acting.key_at(at), edit places)
  }
}

// Puts the ending's screen on top of all that can lie beneath its first.
fn take_over(resolved: [Returns], ending: Ending, edit places: Set<Place>) {
  claim only_grew(old places, places)
  claim every place: Place {
    places.has(place) == ((old places).has(place) or is_ended_at(resolved, ending, place))
  }

  beneath = resolved[Int(ending.first)]
  for under in beneath.screens {
    invariant every place: Place {
      places.has(place)
        == ((old places).has(place)
          or (is_ended_at(resolved, ending, place)
            and place.under is some(lower)
            and not _rest.has(lower)))
    }

    places.add(Place { under, screen: ending.screen })
  }

  if beneath.can_be_first { places.add(Place { under: none, screen: ending.screen }) }
}

// Returns `view` and each screen that can lie beneath it at any depth, with no visit to `stop` on
// the way down. The presses that put one view on top of another work whatever lies beneath the two,
// so any chain of Back destinations is a history that the user can make.
pub fn descend(resolved: [Returns], view: ViewId, stop: ViewId? = none) -> Set<ViewId> {
  claim is_descent(resolved, view, stop, result)

  var views = Set.of([view]), done = 0
  while done < views.size {
    invariant done <= views.size and hangs_from(resolved, view, stop, views)
    invariant every at in 0..done { has_all_beneath(resolved, views.key_at(at), stop, views) }

    upper = views.key_at(done)
    beneath = resolved[Int(upper)].screens
    for screen in beneath {
      invariant done < views.size
        and views.key_at(done) == upper
        and hangs_from(resolved, view, stop, views)
      invariant every at in 0..done { has_all_beneath(resolved, views.key_at(at), stop, views) }
      invariant every lower: ViewId {
        if is_listed(resolved, lower, upper) and lower != stop and not _rest.has(lower) {
          views.has(lower)
        }
      }

      if screen != stop { views.add(screen) }
    }

    done += 1
  }

  views
}
