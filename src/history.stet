// Works out where Back and Close lead, by following every way through the kit.
//
// A history can be any length, so there are endlessly many. But what a button puts on top, and what
// then lies beneath that, depends only on the top of the history. So the search visits those tops.
// Only `replace … from` looks deeper. Once it's known to act, it's like a `replace` on its FIRST.
part history_proofs

import ./kit { Action, Kit, ViewId, start }
import ./navigation {
  History, Route, beneath_top_of, can_be_reached, can_lie_beneath, history_after, top_of,
}

// The top of a history: a screen, the screen under it, and the dialog over it.
pub data Place { under: ViewId?, screen: ViewId, dialog: ViewId? = none }

pub fn Place.top(self) -> ViewId { @dialog else @screen }

// Returns the screen directly beneath the top view.
pub fn Place.beneath(self) -> ViewId? {
  if @dialog is none { @under } else { @screen }
}

// Returns none for going back, which only uncovers a place that the user has been in before.
// What `replace … from` does can't be told from one place, so `explore` sees to that.
pub fn Place.after(self, action: Action) -> Place? {
  match action {
    :open(screen) => Place { under: @screen, screen }
    :replace(screen) => Place { under: @under, screen }
    :show(dialog) => Place { ..self, dialog }
    :tab(screen) | :restart(screen) => Place { under: none, screen }
    :back | :back_to(_) | :leave(_) | :replace_from(_, _) => none
  }
}

// Adds all that the places from position `from` on lead to, nearest first.
fn spread(kit: Kit, edit places: Set<Place>, from: Size) {
  proved require from <= places.size and every place in places { can_reach(kit, place) }
  proved require every at in 0..from { leads_within(kit, places.key_at(at), places) }
  claim only_grew(old places, places)
  claim every place in places { can_reach(kit, place) and leads_within(kit, place, places) }

  var done = from
  while done < places.size {
    invariant only_grew(old places, places)
    invariant every known in places { can_reach(kit, known) }
    invariant done <= places.size
    invariant every at in 0..done { leads_within(kit, places.key_at(at), places) }

    place = places.key_at(done)
    buttons = kit.views[place.top()].buttons
    for number, button in buttons {
      invariant only_grew(old places, places)
      invariant every known in places { can_reach(kit, known) }
      invariant done < places.size and places.key_at(done) == place
      invariant every at in 0..done { leads_within(kit, places.key_at(at), places) }
      invariant every earlier in buttons[..number] {
        if place.after(earlier.action) is some(next) { places.has(next) }
      }

      proof one_press_further(kit, place, number)
      if place.after(button.action) is some(next) { places.add(next) }
    }

    done += 1
  }
}

// What can lie directly beneath a view, and so where its Back or Close button leads.
pub data Returns {
  screens: Set<ViewId> = Set(),
  can_be_first: Bool = false,  // In some history, nothing is beneath it.
}

pub fn Returns.is_reachable(self) -> Bool { @can_be_first or not @screens.is_empty() }

// What `resolve` guarantees, for the code that's given its answer.
pub spec fn are_exact(kit: Kit, returns: [Returns]) -> Bool {
  returns.size == kit.views.size and every view: ViewId {
    if Int(view) < returns.size { is_exact(kit, view, returns[Int(view)]) }
  }
}

pub spec fn is_exact(kit: Kit, view: ViewId, returns: Returns) -> Bool {
  returns.is_reachable() == can_be_reached(kit, view)
    and returns.can_be_first == can_lie_beneath(kit, none, view)
    and every screen: ViewId {
      returns.screens.has(screen) == can_lie_beneath(kit, screen, view)
    }
}

// Returns an entry for each of the kit's views.
pub fn resolve(kit: Kit) -> List<Returns> {
  claim result.size == kit.views.size

  // Back lists exactly the screens that can lie directly beneath its own.
  claim every view: ViewId, screen: ViewId {
    if Int(view) < result.size {
      result[Int(view)].screens.has(screen) == can_lie_beneath(kit, screen, view)
    }
  }

  claim every view: ViewId {
    if Int(view) < result.size {
      result[Int(view)].can_be_first == can_lie_beneath(kit, none, view)
    }
  }

  claim are_exact(kit, result)

  (resolved, _) = explore(kit)
  prove every view: ViewId {
    if Int(view) < resolved.size { is_exact(kit, view, resolved[Int(view)]) }
  } by {
    reachable_is_exact(kit, view, resolved[Int(view)])
  }

  resolved
}

// A `replace … from`, which puts `screen` in the place of a visit to `first`.
pub data Ending { first: ViewId, screen: ViewId }

// Returns those that can act. The presses that lead to each need only the ones before it.
pub fn endings(kit: Kit) -> List<Ending> {
  has_any = kit.views.any(view => view.buttons.any(button => button.action is :replace_from(_, _)))
  if has_any { explore(kit).1.keys() } else { [] }
}

// Each round follows the other buttons as far as they go, and then the endings that they allow.
fn explore(kit: Kit) -> (List<Returns>, Set<Ending>) {
  var places = Set.of([Place { under: none, screen: start }]), done = 0
  var resolved = List.filled(kit.views.size, Returns {}), acting = Set<Ending>()
  while done < places.size {
    spread(kit, edit places, done)
    note_returns(places, done, edit resolved)
    done = places.size
    for view in kit.ids() { acting.extend(new_endings(kit, resolved, view, acting)) }
    for ending in acting {
      take_over(resolved[Int(ending.first)], ending.screen, edit places)
    }
  }

  proof places_are_exact(kit, places)
  (resolved, acting)
}

fn note_returns(places: Set<Place>, from: Size, edit resolved: List<Returns>) {
  proved require from <= places.size and are_noted(places, from, resolved)
  claim resolved.size == (old resolved).size and are_noted(places, places.size, resolved)

  for at in from..places.size {
    invariant resolved.size == (old resolved).size and are_noted(places, at, resolved)

    place = places.key_at(at)
    edit entry = resolved[Int(place.top())]
    if place.beneath() is some(screen) {
      entry.screens.add(screen)
    } else {
      entry.can_be_first = true
    }
  }
}

// Returns the endings that can act on `view`, as far as `resolved` shows, and aren't yet known to.
fn new_endings(kit: Kit, resolved: [Returns], view: ViewId, known: Set<Ending>) -> List<Ending> {
  unknown = view.buttons
    .filter_map(button => ending_of(button.action))
    .filter(ending => not known.has(ending))
  if unknown.is_empty() or not resolved[Int(view)].is_reachable() { return [] }
  in_history = descend(resolved, view)
  unknown.filter(ending => in_history.has(ending.first))
}

fn ending_of(action: Action) -> Ending? {
  if action is :replace_from(screen, first) { Ending { first, screen } } else { none }
}

// Puts `screen` on top of each thing that's listed in `beneath`.
fn take_over(beneath: Returns, screen: ViewId, edit places: Set<Place>) {
  for under in beneath.screens { places.add(Place { under, screen }) }
  if beneath.can_be_first { places.add(Place { under: none, screen }) }
}

// Returns `view` and each screen that can lie beneath it at any depth, with no visit to `stop` on
// the way down. The presses that put one view on top of another work whatever lies beneath the two,
// so any chain of Back destinations is a history that the user can make.
pub fn descend(resolved: [Returns], view: ViewId, stop: ViewId? = none) -> Set<ViewId> {
  var views = Set.of([view]), done = 0
  while done < views.size {
    for screen in resolved[Int(views.key_at(done))].screens {
      if screen != stop { views.add(screen) }
    }

    done += 1
  }

  views
}
