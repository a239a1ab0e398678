// Finds the presses that show someone why a warning is given.
import ./history { Ending, Place }
import ./kit { Action, Kit, ViewId, start }

// The presses that begin on a flow's first screen, and end with `screen` in its place.
data Flow { screen: ViewId, presses: Int, labels: List<Text> }

// A flow that goes through another twice doubles its presses, so a few dozen buttons can need
// billions. One that's longer than this is shown by its last press, and counts as this many.
const max_flow_presses = 10_000

// Each view has the flows that begin on it.
type Flows = List<List<Flow>>

// What a search knows of where the user is. Each search keeps just what its question needs.
trait Position { top(self) -> ViewId }

Place is Position {
  fn top(self) -> ViewId { Place.top(self) }
}

// The shortest way to a position. Its last step is one press, or a whole flow.
data Way<P> { presses: Int = 0, previous: P? = none, last_step: List<Text> = [] }
type Ways<P: Key> = Map<P, Way<P>>

// `waiting` has each way's presses and its number, so that of two as short, the earlier is first.
type Search<P: Key + Copy + Owned> { ways: Ways<P> = Map(), waiting: Heap<(Int, Int)> = Heap() }

fn Search.is_shorter(self, position: P, presses: Int) -> Bool {
  @ways.get(position) is not some(known) or presses < known.presses
}

fn Search.add(edit self, position: P, take way: Way<P>) {
  @waiting.push((way.presses, @ways.position(position) else @ways.size), (a, b) => a < b)
  @ways[position] = way
}

fn find_ways<P: Position + Key + Copy + Owned>(
  kit: Kit,
  flows: Flows,
  from: P,
  after: fn(P, Action) -> P?,
) -> Ways<P> {
  var search = Search<P> {}
  search.add(from, Way<P> {})
  while search.waiting.pop((a, b) => a < b) is some((presses, number)) {
    here = copy search.ways.key_at(number)
    for button in kit.views[here.top()].buttons {
      if after(here, button.action) is some(next) and search.is_shorter(next, presses + 1) {
        search.add(next, Way {
          presses: presses + 1,
          previous: here,
          last_step: [button.label.plain],
        })
      }
    }

    for flow in flows[Int(here.top())] {
      total = presses + flow.presses
      if after(here, :replace(flow.screen)) is some(next) and search.is_shorter(next, total) {
        search.add(next, Way { presses: total, previous: here, last_step: flow.labels })
      }
    }
  }

  search.ways
}

fn labels_to<P: Key + Copy + Owned>(ways: Ways<P>, goal: P) -> List<Text> {
  var steps = List<List<Text>>(), position = goal
  while ways[position].previous is some(previous) {
    steps.push(ways[position].last_step)
    position = previous
  }

  steps.reversed().flat_map(step => step)
}

fn nearest_of<P: Key + Copy + Owned>(ways: Ways<P>, is_goal: fn(P) -> Bool) -> P {
  goals = ways.keys().filter(is_goal)
  goals.min_by(goal => ways[goal].presses) else panic("some presses lead there")
}

// A position in a flow, which began with a visit to its first screen.
data InFlow { screen: ViewId, dialog: ViewId? = none, is_above_first_visit: Bool }

InFlow is Position {
  fn top(self) -> ViewId { @dialog else @screen }
}

// Returns none for a press that goes back, or that would remove the first visit.
fn InFlow.after(self, action: Action) -> InFlow? {
  match action {
    :open(screen) => InFlow { screen, is_above_first_visit: true }
    :replace(screen) if @is_above_first_visit => InFlow { screen, is_above_first_visit: true }
    :show(dialog) => InFlow { ..self, dialog }
    else => none
  }
}

// `flows` has those of the endings that come before this one.
fn flow_of(kit: Kit, flows: Flows, ending: Ending) -> Flow {
  // The shortest way leaves no later visit to the first screen, which the last press would find
  // instead.
  from = InFlow { screen: ending.first, is_above_first_visit: false }
  ways = find_ways(kit, flows, from, (here, action) => here.after(action))

  finish = Action.replace_from(ending.screen, ending.first)
  goal = nearest_of(ways, here => here.top().buttons.any(button => button.action == finish))
  last = goal.top().buttons.first_where(button => button.action == finish)
    else panic("the goal has that button")
  presses = ways[goal].presses + 1
  if presses > max_flow_presses {
    return Flow {
      screen: ending.screen,
      presses: max_flow_presses,
      labels: ["…", last.label.plain],
    }
  }

  Flow { screen: ending.screen, presses, labels: labels_to(ways, goal) + [last.label.plain] }
}

pub type Directions { flows: Flows, ways: Ways<Place>, nearest: Map<(ViewId, ViewId?), Place> }

pub fn Directions.new(kit: Kit) -> Directions {
  proved require kit.is_well_formed()

  var flows: Flows = List.filled(kit.views.size, List<Flow>())
  for ending in history.endings(kit) {
    flow = flow_of(kit, flows, ending)
    flows[Int(ending.first)].push(flow)
  }

  ways = find_ways(
    kit,
    flows,
    Place { under: none, screen: start },
    (place, action) => place.after(action),
  )
  var nearest = Map<(ViewId, ViewId?), Place>()
  for place in ways.keys().sorted_by(place => ways[place].presses) {
    _ = nearest.get_or_insert((place.top(), place.beneath()), place)
  }

  Directions { flows, ways, nearest }
}

// Returns the labels to press for `view` to be on top of `beneath`, which `resolve` has to list.
pub fn Directions.to(self, view: ViewId, beneath: ViewId) -> List<Text> {
  labels_to(@ways, @nearest[(view, beneath)])
}

// A position that knows whether a certain screen lies beneath its own, at any depth.
data Tracking { screen: ViewId, dialog: ViewId? = none, is_tracked_beneath: Bool }

Tracking is Position {
  fn top(self) -> ViewId { @dialog else @screen }
}

// As with a Place, going back leads nowhere new, and `replace … from` is left to the flows.
fn Tracking.after(self, action: Action, tracked: ViewId) -> Tracking? {
  match action {
    :open(screen) => Tracking {
      screen,
      is_tracked_beneath: @is_tracked_beneath or @screen == tracked,
    }
    :replace(screen) => Tracking { screen, is_tracked_beneath: @is_tracked_beneath }
    :show(dialog) => Tracking { ..self, dialog }
    :tab(screen) | :restart(screen) => Tracking { screen, is_tracked_beneath: false }
    :back | :back_to(_) | :leave(_) | :replace_from(_, _) => none
  }
}

// Returns the labels to press to get to `view` without the visit that the action names, which
// `missing_visit` has to allow.
pub fn Directions.without_visit(self, kit: Kit, view: ViewId, action: Action) -> List<Text> {
  named = action.named_visit() else panic("the action names a visit")
  from = Tracking { screen: start, is_tracked_beneath: false }
  ways = find_ways(kit, @flows, from, (here, pressed) => here.after(pressed, tracked: named))

  passes_over_its_screen = action is :back_to(_) and view.kind is :screen
  goal = nearest_of(
    ways,
    here => here.top() == view
      and not here.is_tracked_beneath
      and (here.screen != named or passes_over_its_screen),
  )
  labels_to(ways, goal)
}
