// Finds the presses that show someone why a warning is given.
import ./history { Place }
import ./kit { Action, Kit, ViewId, start }

data Arrival { previous: Place, label: Text }

// The last press of the shortest way to each place.
type Ways = Map<Place, Arrival?>

fn search(kit: Kit, from: ViewId, after: fn(Place, Action) -> Place?) -> Ways {
  var ways = Ways(), done = 0
  ways.put(Place { under: none, screen: from }, none)
  while done < ways.size {
    place = ways.key_at(done)
    for button in kit.views[place.top()].buttons {
      if after(place, button.action) is some(next) and not ways.has(next) {
        ways.put(next, Arrival { previous: place, label: button.label })
      }
    }

    done += 1
  }

  ways
}

fn labels_to(ways: Ways, goal: Place) -> List<Text> {
  var labels = List<Text>(), place = goal
  while ways[place] is some(arrival) {
    labels.push(arrival.label)
    place = arrival.previous
  }

  labels.reversed()
}

pub type Directions { ways: Ways, nearest: Map<(ViewId, ViewId?), Place> }

pub fn Directions.new(kit: Kit) -> Directions {
  ways = search(kit, start, (place, action) => place.after(action))
  var nearest = Map<(ViewId, ViewId?), Place>()
  for place, _ in ways {
    _ = nearest.get_or_insert((place.top(), place.beneath()), place)
  }

  Directions { ways, nearest }
}

// Returns the labels to press for `view` to be on top of `beneath`, which `resolve` has to list.
pub fn Directions.to(self, view: ViewId, beneath: ViewId) -> List<Text> {
  labels_to(@ways, @nearest[(view, beneath)])
}

// Returns the labels to press to get to `view` without the visit that the action names, which
// `missing_visit` has to allow.
pub fn without_visit(kit: Kit, view: ViewId, action: Action) -> List<Text> {
  named = action.named_visit() else panic("the action names a visit")

  // Here `under` is the named screen if that lies beneath at any depth, and otherwise none.
  ways = search(kit, start, (place, pressed) => match pressed {
    :open(screen) => Place {
      under: if place.screen == named { named } else { place.under },
      screen,
    }
    else => place.after(pressed)
  })

  passes_over_its_screen = action is :back_to(_) and view.kind is :screen
  goal = ways.keys().first_where(
    place => place.top() == view
      and place.under is none
      and (place.screen != named or passes_over_its_screen)
  ) else panic("the visit can be missing")
  labels_to(ways, goal)
}
