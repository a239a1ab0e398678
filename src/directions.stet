// Finds the presses that show someone why a warning is given.
import ./history { Ending, Place }
import ./kit { Action, Kit, ViewId, start }

// The presses that begin on a flow's first screen, and end with `screen` in its place.
data Flow { screen: ViewId, presses: Int, labels: List<Text> }

// A flow that goes through another twice doubles its presses, so a few dozen buttons can need
// billions. One that's longer than this is shown by its last press, and counts as this many.
const max_flow_presses = 10_000

// Each view has the flows that begin on it.
type Flows = List<List<Flow>>

// The shortest way to a place. Its last step is one press, or a whole flow.
data Way { presses: Int = 0, previous: Place? = none, last_step: List<Text> = [] }
type Ways = Map<Place, Way>

// `waiting` has each way's presses and its position, so that of two as short, the earlier is first.
type Search { ways: Ways = Map(), waiting: Heap<(Int, Int)> = Heap() }

fn Search.is_shorter(self, place: Place, presses: Int) -> Bool {
  @ways.get(place) is not some(known) or presses < known.presses
}

fn Search.add(edit self, place: Place, take way: Way) {
  @waiting.push((way.presses, @ways.position(place) else @ways.size), (a, b) => a < b)
  @ways[place] = way
}

fn find_ways(kit: Kit, flows: Flows, from: ViewId, after: fn(Place, Action) -> Place?) -> Ways {
  var search = Search {}
  search.add(Place { under: none, screen: from }, Way {})
  while search.waiting.pop((a, b) => a < b) is some((presses, position)) {
    place = search.ways.key_at(position)
    for button in kit.views[place.top()].buttons {
      if after(place, button.action) is some(next) and search.is_shorter(next, presses + 1) {
        search.add(next, Way {
          presses: presses + 1,
          previous: place,
          last_step: [button.label.plain],
        })
      }
    }

    for flow in flows[Int(place.top())] {
      total = presses + flow.presses
      if after(place, :replace(flow.screen)) is some(next) and search.is_shorter(next, total) {
        search.add(next, Way { presses: total, previous: place, last_step: flow.labels })
      }
    }
  }

  search.ways
}

fn labels_to(ways: Ways, goal: Place) -> List<Text> {
  var steps = List<List<Text>>(), place = goal
  while ways[place].previous is some(previous) {
    steps.push(ways[place].last_step)
    place = previous
  }

  steps.reversed().flat_map(step => step)
}

fn nearest_of(ways: Ways, is_goal: fn(Place) -> Bool) -> Place {
  goals = ways.keys().filter(is_goal)
  goals.min_by(place => ways[place].presses) else panic("some presses lead there")
}

// `flows` has those of the endings that come before this one.
fn flow_of(kit: Kit, flows: Flows, ending: Ending) -> Flow {
  // The flow's first visit has to stay, and `under` says whether the user has gone above it. The
  // shortest way leaves no later visit to that screen, which the last press would find instead.
  ways = find_ways(kit, flows, ending.first, (place, action) => match action {
    :open(screen) => Place { under: ending.first, screen }
    :replace(_) if place.under is not none => place.after(action)
    :show(_) => place.after(action)
    else => none
  })

  finish = Action.replace_from(ending.screen, ending.first)
  goal = nearest_of(ways, place => place.top().buttons.any(button => button.action == finish))
  last = goal.top().buttons.first_where(button => button.action == finish)
    else panic("the goal has that button")
  presses = ways[goal].presses + 1
  if presses > max_flow_presses {
    return Flow {
      screen: ending.screen,
      presses: max_flow_presses,
      labels: ["…", last.label.plain],
    }
  }

  Flow { screen: ending.screen, presses, labels: labels_to(ways, goal) + [last.label.plain] }
}

pub type Directions { flows: Flows, ways: Ways, nearest: Map<(ViewId, ViewId?), Place> }

pub fn Directions.new(kit: Kit) -> Directions {
  proved require kit.is_well_formed()

  var flows: Flows = List.filled(kit.views.size, List<Flow>())
  for ending in history.endings(kit) {
    flow = flow_of(kit, flows, ending)
    flows[Int(ending.first)].push(flow)
  }

  ways = find_ways(kit, flows, start, (place, action) => place.after(action))
  var nearest = Map<(ViewId, ViewId?), Place>()
  for place in ways.keys().sorted_by(place => ways[place].presses) {
    _ = nearest.get_or_insert((place.top(), place.beneath()), place)
  }

  Directions { flows, ways, nearest }
}

// Returns the labels to press for `view` to be on top of `beneath`, which `resolve` has to list.
pub fn Directions.to(self, view: ViewId, beneath: ViewId) -> List<Text> {
  labels_to(@ways, @nearest[(view, beneath)])
}

// Returns the labels to press to get to `view` without the visit that the action names, which
// `missing_visit` has to allow.
pub fn Directions.without_visit(self, kit: Kit, view: ViewId, action: Action) -> List<Text> {
  named = action.named_visit() else panic("the action names a visit")

  // Here `under` is the named screen if that lies beneath at any depth, and otherwise none.
  ways = find_ways(kit, @flows, start, (place, pressed) => match pressed {
    :open(screen) => Place {
      under: if place.screen == named { named } else { place.under },
      screen,
    }
    else => place.after(pressed)
  })

  passes_over_its_screen = action is :back_to(_) and view.kind is :screen
  goal = nearest_of(
    ways,
    place => place.top() == view
      and place.under is none
      and (place.screen != named or passes_over_its_screen),
  )
  labels_to(ways, goal)
}
