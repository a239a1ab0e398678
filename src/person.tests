// Uses the app as a person would, with a whole history. It shares nothing with the searches that
// it's compared with. A stack is the history's screens, and then the dialog if one is open.
import ./kit { Action, Kit, ViewId }

pub type Outcome = moves(List<ViewId>) | nothing_beneath | not_in_history

fn screens_of(kit: Kit, stack: [ViewId]) -> List<ViewId> {
  stack.filter(id => kit.views[id].kind is :screen)
}

// Takes off the latest visit to a screen, and all above it.
fn without_visit(stack: [ViewId], screen: ViewId) -> List<ViewId>? {
  var rest = copy stack
  while rest.pop() is some(top) {
    if top == screen { return rest }
  }

  none
}

pub fn outcome_of(kit: Kit, stack: [ViewId], action: Action) -> Outcome {
  screens = screens_of(kit, stack)
  next: List<ViewId> = match action {
    :open(view) | :show(view) => screens + [view]
    :replace(screen) => screens[..screens.size - 1] + [screen]
    :replace_from(screen, first) =>
      (without_visit(screens, first) else return :not_in_history) + [screen]
    :tab(screen) | :restart(screen) => [screen]
    :back => stack[..stack.size - 1]
    :back_to(screen) =>
      (without_visit(stack[..stack.size - 1], screen) else return :not_in_history) + [screen]
    :leave(none) => screens[..screens.size - 1]
    :leave(some(first)) => without_visit(screens, first) else return :not_in_history
  }

  if next.is_empty() { :nothing_beneath } else { :moves(next) }
}

pub fn pressed(kit: Kit, stack: [ViewId], action: Action) -> List<ViewId> {
  if outcome_of(kit, stack, action) is :moves(next) { next } else { screens_of(kit, stack) }
}

// Presses every button in every history that's no taller than this.
pub fn stacks_seen(kit: Kit, max_height: Int) -> Set<List<ViewId>> {
  var seen = Set<List<ViewId>>(), waiting: List<List<ViewId>> = [[ViewId(0)]]
  while waiting.pop() is some(stack) {
    if stack.size > max_height or not seen.add(stack) { continue }
    for button in kit.views[stack[stack.size - 1]].buttons {
      waiting.push(pressed(kit, stack, button.action))
    }
  }

  seen
}

// A flow makes the history taller until it's finished, and may hold other flows. Trying all that
// they could need would take too long, so this stops once it has seen as much as is expected.
pub fn seen_with_room_for_flows<T: Key>(
  kit: Kit,
  expected: Int,
  height: Int,
  look: fn(Int) -> Set<T>,
) -> Set<T> {
  flows = kit.views.sum(view => view.buttons.count(button => button.action is :replace_from(_, _)))
  var seen = look(height)
  for room in 1..=flows * (kit.count(:screen) + 1) {
    if seen.size >= expected { break }
    seen = look(height + room)
  }

  seen
}
