// Why the journeys have each view once.
part of journeys

spec fn leads_to(kit: Kit, screen: ViewId, next: ViewId) -> Bool {
  kit.offers(screen, :open(next))
    or kit.offers(screen, :replace(next))
    or kit.offers(screen, :restart(next))
    or any first: ViewId {
      kit.offers(screen, :replace_from(next, first)) and can_lie_within(kit, first, screen, none)
    }
}

spec fn leads_within(kit: Kit, screen: ViewId, tree: Tree) -> Bool {
  every next: ViewId {
    if leads_to(kit, screen, next) { tree.has(next) }
  }
}

spec fn parent_of(tree: Tree, screen: ViewId) -> ViewId? {
  node = try tree.get(screen)
  node.parent
}

// Each screen is listed once: among the heads, or among its parent's children.
spec fn is_linked(tree: Tree, heads: [ViewId]) -> Bool {
  (every screen: ViewId {
    heads.count_of(screen) == Int(tree.has(screen) and parent_of(tree, screen) is none)
  })
    and every parent: ViewId, child: ViewId {
      if tree.get(parent) is some(node) {
        node.children.count_of(child) == Int(parent_of(tree, child) == parent)
      } else {
        parent_of(tree, child) != parent
      }
    }
}

// A parent comes before its child, so there are no loops.
spec fn has_parents_first(tree: Tree) -> Bool {
  every at in 0..tree.size {
    every later in at..tree.size { parent_of(tree, tree.key_at(at)) != tree.key_at(later) }
  }
}

spec fn follows_buttons(kit: Kit, tree: Tree) -> Bool {
  every child: ViewId {
    if parent_of(tree, child) is some(parent) { leads_to(kit, parent, child) }
  }
}

spec fn has_same_shape(tree: Tree, other: Tree) -> Bool {
  tree.size == other.size
    and (every at in 0..tree.size { tree.key_at(at) == other.key_at(at) })
    and every screen: ViewId {
      parent_of(tree, screen) == parent_of(other, screen)
        and tree.get(screen)?.children == other.get(screen)?.children
    }
}

spec fn times_in_rows(rows: [Set<ViewId>], screen: ViewId) -> Int {
  rows.count(row => row.has(screen))
}

// The screen is a head, or its parent's branches have been shared out.
spec fn is_due(tree: Tree, split: SpecSet<ViewId>, screen: ViewId) -> Bool {
  tree.has(screen) and if parent_of(tree, screen) is some(parent) { split.has(parent) }
}

proof fn all_are_split(tree: Tree, heads: [ViewId], split: SpecSet<ViewId>, count: Int) {
  require is_linked(tree, heads), has_parents_first(tree), 0 <= count <= tree.size
  require every screen: ViewId { split.has(screen) == is_due(tree, split, screen) }
  claim every at in 0..count { split.has(tree.key_at(at)) }
  decreases count

  if count > 0 { all_are_split(tree, heads, split, count - 1) }
}

// Each screen after the row's first has its parent earlier in the row.
spec fn is_connected(tree: Tree, row: Set<ViewId>) -> Bool {
  row.size > 0 and every at in 1..row.size {
    any earlier in 0..at { parent_of(tree, row.key_at(at)) == row.key_at(earlier) }
  }
}

proof fn all_are_entered(kit: Kit, tree: Tree, row: Set<ViewId>, entered: Set<ViewId>, count: Int) {
  require follows_buttons(kit, tree), is_connected(tree, row)
  require entered.has(row.key_at(0)), 0 <= count <= row.size
  require every screen: ViewId, next: ViewId {
    if entered.has(screen) and row.has(next) and leads_to(kit, screen, next) { entered.has(next) }
  }

  claim every at in 0..count { entered.has(row.key_at(at)) }
  decreases count

  if count > 0 { all_are_entered(kit, tree, row, entered, count - 1) }
}

spec fn is_reached_screen(kit: Kit, view: ViewId) -> Bool {
  kit.has(:screen, view) and can_be_reached(kit, view)
}

spec fn begins_a_history(kit: Kit, screen: ViewId) -> Bool {
  screen == start
    or (can_be_reached(kit, screen) and any view: ViewId {
      can_be_reached(kit, view) and kit.has_button(view, :tab(screen))
    })
}

proof fn is_reached(kit: Kit, route: Route, view: ViewId) {
  require top_of(history_after(kit, route)) == view
  claim can_be_reached(kit, view)
}

proof fn target_is_reached(kit: Kit, view: ViewId, action: Action, target: ViewId) {
  require can_be_reached(kit, view), kit.has_button(view, action), action.target() == target
  require action.named_visit() is none
  claim can_be_reached(kit, target)

  number = kit.views[view].buttons.find_where(button => button.action == action) else return
  prove every route: Route {
    if top_of(history_after(kit, route)) == view { can_be_reached(kit, target) }
  } by {
    is_reached(kit, route.then(number), target)
  }
}

proof fn shown_is_reached(kit: Kit, steps: Int, screen: ViewId, view: ViewId) {
  require can_be_reached(kit, screen), kit.shows_after(steps, screen, view)
  claim can_be_reached(kit, view)
  decreases steps

  if steps <= 0 { return }
  prove every earlier: ViewId {
    if kit.shows_after(steps - 1, screen, earlier) and kit.has_button(earlier, :show(view)) {
      can_be_reached(kit, view)
    }
  } by {
    shown_is_reached(kit, steps - 1, screen, earlier)
    target_is_reached(kit, earlier, :show(view), view)
  }
}

proof fn owned_is_reached(kit: Kit, screen: ViewId, view: ViewId) {
  require can_be_reached(kit, screen), kit.owns(screen, view)
  claim can_be_reached(kit, view)

  prove every steps: Steps {
    if kit.shows_after(steps.count, screen, view) { can_be_reached(kit, view) }
  } by {
    shown_is_reached(kit, steps.count, screen, view)
  }
}

proof fn next_is_reached(kit: Kit, screen: ViewId, next: ViewId) {
  require kit.is_well_formed(), can_be_reached(kit, screen), leads_to(kit, screen, next)
  claim is_reached_screen(kit, next)

  prove every view: ViewId, action: Action {
    if kit.owns(screen, view)
        and kit.has_button(view, action)
        and action is :open(target) | :replace(target) | :restart(target) {
      is_reached_screen(kit, target)
    }
  } by {
    owned_is_reached(kit, screen, view)
    if action.target() is some(named) { target_is_reached(kit, view, action, named) }
  }

  prove every view: ViewId, first: ViewId {
    if kit.owns(screen, view)
        and kit.has_button(view, :replace_from(next, first))
        and can_lie_within(kit, first, screen, none) {
      is_reached_screen(kit, next)
    }
  } by {
    ending_is_reached(kit, screen, view, next, first)
  }
}

proof fn ending_is_reached(kit: Kit, screen: ViewId, view: ViewId, next: ViewId, first: ViewId) {
  require kit.is_well_formed(),
    kit.owns(screen, view),
    kit.has_button(view, :replace_from(next, first))
  require can_lie_within(kit, first, screen, none)
  claim is_reached_screen(kit, next)

  grafting.leaves_what_lies_within(kit, screen, first)
  prove every route: Route, steps: Steps {
    if top_of(history_after(kit, route)) == screen
        and grafting.leaves(history_after(kit, route), first, first)
        and kit.shows_after(steps.count, screen, view) {
      can_be_reached(kit, next)
    }
  } by {
    showing_can_happen(kit, steps.count, history_after(kit, route), screen, view)
    grafting.pressing_can_happen(
      kit,
      showing(steps.count, history_after(kit, route), view),
      view,
      :replace_from(next, first),
    )
  }
}

// The history once this many `show` buttons have led to `view`.
spec fn showing(steps: Int, history: History, view: ViewId) -> History {
  if steps <= 0 { history } else { History { ..history, dialog: view } }
}

proof fn showing_can_happen(kit: Kit, steps: Int, history: History, screen: ViewId, view: ViewId) {
  require can_happen(kit, history), top_of(history) == screen, kit.shows_after(steps, screen, view)
  claim can_happen(kit, showing(steps, history, view))
  decreases steps

  if steps <= 0 { return }
  prove every earlier: ViewId {
    if kit.shows_after(steps - 1, screen, earlier) and kit.has_button(earlier, :show(view)) {
      can_happen(kit, showing(steps, history, view))
    }
  } by {
    showing_can_happen(kit, steps - 1, history, screen, earlier)
    grafting.pressing_can_happen(kit, showing(steps - 1, history, earlier), earlier, :show(view))
  }
}

proof fn tree_has_only_the_reached(kit: Kit, tree: Tree, heads: [ViewId], count: Int) {
  require kit.is_well_formed(), every head in heads { is_reached_screen(kit, head) }
  require is_linked(tree, heads), has_parents_first(tree), follows_buttons(kit, tree)
  require 0 <= count <= tree.size
  claim every at in 0..count { is_reached_screen(kit, tree.key_at(at)) }
  decreases count

  if count == 0 { return }
  tree_has_only_the_reached(kit, tree, heads, count - 1)
  screen = tree.key_at(count - 1)
  if parent_of(tree, screen) is some(parent) { next_is_reached(kit, parent, screen) }
}

spec fn is_closed(kit: Kit, tree: Tree) -> Bool {
  every screen: ViewId {
    if tree.has(screen) {
      leads_within(kit, screen, tree)
    } else {
      not begins_a_history(kit, screen)
    }
  }
}

proof fn tree_has_all_the_reached(kit: Kit, tree: Tree) {
  require kit.is_well_formed(), is_closed(kit, tree)
  claim every view: ViewId {
    if is_reached_screen(kit, view) { tree.has(view) }
  }

  prove every route: Route {
    if top_of(history_after(kit, route)) is some(top) and kit.has(:screen, top) { tree.has(top) }
  } by {
    dialog_is_owned(kit, route)
    history_is_in_tree(kit, tree, route)
  }
}

proof fn history_is_in_tree(kit: Kit, tree: Tree, route: Route) {
  require kit.is_well_formed(), is_closed(kit, tree)
  claim every screen in history_after(kit, route).screens { tree.has(screen) }
  decreases route.presses.size

  number = route.presses.last() else return
  history_is_in_tree(kit, tree, route.before_last())
  pressed_is_offered(kit, route.before_last(), number)
  before = history_after(kit, route.before_last())
  action = action_of(kit, before, number) else return
  top = before.screens.size - 1
  if action is :replace_from(next, first) and navigation.visit_for(before, action) is some(at) {
    grafting.lower_part_can_happen(kit, before, top)
    grafting.lies_within(kit, up_to(before, top), at, first, before.screens[top], none)
  }
}

spec fn is_reached_dialog(kit: Kit, view: ViewId) -> Bool {
  kit.has(:dialog, view) and can_be_reached(kit, view)
}

spec fn is_stray(kit: Kit, view: ViewId) -> Bool {
  Int(view) < kit.views.size and not can_be_reached(kit, view)
}

spec fn is_shown_by(kit: Kit, screens: [ViewId], dialog: ViewId) -> Bool {
  any screen in screens { kit.shows(screen, dialog) }
}

spec fn is_shown_when_reached(kit: Kit, dialog: ViewId) -> Bool {
  any screen: ViewId { is_reached_screen(kit, screen) and kit.shows(screen, dialog) }
}

spec fn times_added(before: Set<ViewId>, after: Set<ViewId>, view: ViewId) -> Int {
  Int(after.has(view)) - Int(before.has(view))
}

proof fn reached_dialogs_are_shown(kit: Kit) {
  require kit.is_well_formed()
  claim every view: ViewId {
    is_shown_when_reached(kit, view) == is_reached_dialog(kit, view)
  }

  prove every screen: ViewId, view: ViewId {
    if is_reached_screen(kit, screen) and kit.shows(screen, view) { is_reached_dialog(kit, view) }
  } by {
    owned_is_reached(kit, screen, view)
  }

  prove every route: Route {
    if top_of(history_after(kit, route)) is some(top) and kit.has(:dialog, top) {
      is_shown_when_reached(kit, top)
    }
  } by {
    dialog_is_owned(kit, route)
    history_has_reached_screens(kit, route)
  }
}

proof fn history_has_reached_screens(kit: Kit, route: Route) {
  require kit.is_well_formed()
  claim every screen in history_after(kit, route).screens { is_reached_screen(kit, screen) }
  decreases route.presses.size

  if route.presses.size > 0 { history_has_reached_screens(kit, route.before_last()) }
}

pub proof fn each_view_has_a_column(kit: Kit, journeys: [Journey], view: ViewId) {
  require are_complete(kit, journeys), Int(view) < kit.views.size
  claim any journey in journeys {
    any column in journey.columns { column.has(view) }
  }
}
