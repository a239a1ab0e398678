// Works out where Back and Close lead, by following every way through the kit.
//
// A history can be any length, so there are endlessly many. But what a button puts on top, and what
// then lies beneath that, depends only on the top of the history. So the search visits those tops.
import ./kit { Action, Kit, ViewId, start }

// The top of a history: a screen, the screen under it, and the dialog over it.
pub data Place { under: ViewId?, screen: ViewId, dialog: ViewId? = none }

pub fn Place.top(self) -> ViewId { @dialog else @screen }

// Returns the screen directly beneath the top view.
pub fn Place.beneath(self) -> ViewId? {
  if @dialog is none { @under } else { @screen }
}

// Returns none for Back, which only uncovers a place that the user has been in before.
fn Place.after(self, action: Action) -> Place? {
  match action {
    :open(screen) => Place { under: @screen, screen }
    :replace(screen) => Place { under: @under, screen }
    :show(dialog) => Place { ..self, dialog }
    :tab(screen) => Place { under: none, screen }
    :back => none
  }
}

// Returns every place that the user can get to, nearest first.
fn explore(kit: Kit) -> Set<Place> {
  var places = Set<Place>(), done = 0
  places.add(Place { under: none, screen: start })
  while done < places.size {
    place = places.key_at(done)
    for button in kit.views[place.top()].buttons {
      if place.after(button.action) is some(next) { places.add(next) }
    }

    done += 1
  }

  places
}

// What can lie directly beneath a view, and so where its Back or Close button leads.
pub data Returns {
  screens: Set<ViewId> = Set(),
  can_be_first: Bool = false,  // In some history, nothing is beneath it.
}

pub fn Returns.is_reachable(self) -> Bool { @can_be_first or not @screens.is_empty() }

// Returns an entry for each of the kit's views.
pub fn resolve(kit: Kit) -> List<Returns> {
  var returns = List.filled(kit.views.size, Returns {})
  for place in explore(kit) {
    edit entry = returns[Int(place.top())]
    if place.beneath() is some(screen) {
      entry.screens.add(screen)
    } else {
      entry.can_be_first = true
    }
  }

  returns
}
