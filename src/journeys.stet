// Groups a kit's screens into journeys, which are the sheet's rows.
part journeys_proofs

import unicode
import ./grafting { can_happen, can_lie_within, up_to }
import ./history { Returns, are_exact }
import ./kit { Action, Kit, Steps, ViewId, start }
import ./landings
import ./navigation { History, Route, act, action_of, can_be_reached, history_after, top_of }
import ./phrase { Phrase }
import ./replacing { dialog_is_owned, pressed_is_offered }

// A screen and the dialogs that are tucked beneath it. A dialog that no screen shows has a column
// of its own.
pub data Column { view: ViewId, dialogs: List<ViewId> = [] }

pub spec fn Column.has(self, view: ViewId) -> Bool { @view == view or @dialogs.has(view) }

pub fn Column.views(self) -> List<ViewId> {
  var views: List<ViewId> = [@view]
  views.extend(@dialogs)
  views
}

pub data Journey { name: Phrase, is_reachable: Bool, columns: List<Column> }

pub spec fn Journey.column_heads(self) -> [ViewId] { @columns.map(column => column.view) }

pub spec fn Journey.has(self, view: ViewId) -> Bool {
  any column in @columns { column.has(view) }
}

pub spec fn Journey.is_called(self, name: Str) -> Bool {
  @is_reachable and unicode.name_key(@name.plain) == unicode.name_key(name)
}

// A side branch with fewer screens than this stays in the row that it branches from.
const min_journey_screens = 3

pub spec fn times_in(columns: [Column], view: ViewId) -> Int {
  columns.sum(column => Int(column.view == view) + column.dialogs.count_of(view))
}

pub spec fn times_placed(journeys: [Journey], view: ViewId) -> Int {
  journeys.sum(journey => times_in(journey.columns, view))
}

pub spec fn has_own_dialogs(kit: Kit, column: Column) -> Bool {
  every dialog in column.dialogs { kit.shows(column.view, dialog) }
}

// A column is a screen above dialogs that it shows, or else a dialog that no screen shows.
pub spec fn is_sound(kit: Kit, column: Column) -> Bool {
  if kit.has(:screen, column.view) {
    has_own_dialogs(kit, column)
  } else {
    column.dialogs.is_empty() and every screen: ViewId {
      not (kit.has(:screen, screen) and kit.shows(screen, column.view))
    }
  }
}

pub spec fn are_sound(kit: Kit, columns: [Column], is_reachable: Bool) -> Bool {
  every column in columns {
    is_sound(kit, column) and can_be_reached(kit, column.view) == is_reachable
  }
}

// Every screen and dialog is there once, and just what can't be reached is in a row that says so.
pub spec fn are_complete(kit: Kit, journeys: [Journey]) -> Bool {
  (every view: ViewId {
    times_placed(journeys, view) == Int(Int(view) < kit.views.size)
  }) and every journey in journeys { are_sound(kit, journey.columns, journey.is_reachable) }
}

// There's one journey. It has each of its screens once, each dialog that they show once, and no
// more.
pub spec fn are_one_journey(kit: Kit, journeys: [Journey]) -> Bool {
  [journey] = journeys else return false
  journey.is_reachable
    and are_sound(kit, journey.columns, is_reachable: true)
    and every view: ViewId {
      times_in(journey.columns, view)
        == Int(journey.column_heads().has(view) or is_shown_by(kit, journey.column_heads(), view))
    }
}

// No two rows of reachable screens have the same name.
pub spec fn are_named_apart(journeys: [Journey]) -> Bool {
  every i in 0..journeys.size {
    every j in 0..i {
      if journeys[i].is_reachable and journeys[j].is_reachable {
        unicode.name_key(journeys[i].name.plain) != unicode.name_key(journeys[j].name.plain)
      }
    }
  }
}

pub fn group(kit: Kit, resolved: [Returns]) -> List<Journey> {
  proved require kit.is_well_formed() and are_exact(kit, resolved)
  claim are_complete(kit, result) and are_named_apart(result)

  // Dialogs go to the journeys first, so that one that the user can reach is never among the
  // strays.
  (reached, tucked) = reached_journeys(kit, resolved)
  proof reached_dialogs_are_shown(kit)
  strays = stray_columns(kit, resolved, tucked)
  var journeys = reached
  if not strays.is_empty() {
    journeys.push(Journey { name: Phrase("Not reachable"), is_reachable: false, columns: strays })
  }

  journeys
}

// Returns the journey of that name as it's shown alone, which is with all the dialogs that its
// screens show, even those that another row holds.
pub fn pick(kit: Kit, journeys: [Journey], name: Str) -> Journey? {
  proved require kit.is_well_formed() and are_complete(kit, journeys) and are_named_apart(journeys)
  claim (result is not none) == any named in journeys { named.is_called(name) }
  claim if result is some(picked) { are_one_journey(kit, [picked]) }
  claim every named in journeys {
    if named.is_called(name) {
      result is some(picked)
        and picked.name == named.name
        and picked.column_heads() == named.column_heads()
    }
  }

  key = unicode.name_key(name)
  row = try journeys.first_where(
    row => row.is_reachable and unicode.name_key(row.name.plain) == key
  )
  proof reached_dialogs_are_shown(kit)
  prove every column in row.columns { kit.has(:screen, column.view) }
  prove every view: ViewId {
    row.column_heads().count_of(view) <= times_in(row.columns, view) <= 1
  }

  var tucked = Set<ViewId>()
  columns = tuck_dialogs(kit, row.columns.map(column => column.view), edit tucked)
  Journey { ..row, columns }
}

// Also returns the dialogs that they hold.
fn reached_journeys(kit: Kit, resolved: [Returns]) -> (List<Journey>, Set<ViewId>) {
  proved require kit.is_well_formed() and are_exact(kit, resolved)
  claim every journey in result.0 { are_sound(kit, journey.columns, journey.is_reachable) }
  claim are_named_apart(result.0)
  claim every view: ViewId { result.1.has(view) == is_shown_when_reached(kit, view) }
  claim every view: ViewId {
    times_placed(result.0, view) == Int(is_reached_screen(kit, view)) + Int(result.1.has(view))
  }

  var journeys = List<Journey>(), tucked = Set<ViewId>()
  rows = join_by_name(rows_of(kit, resolved))
  prove every view: ViewId {
    is_reached_screen(kit, view) == any row in rows { row.screens.has(view) }
  }

  for at, row in rows {
    invariant every view: ViewId {
      tucked.has(view) == any earlier in 0..at { is_shown_by(kit, rows[earlier].screens, view) }
    }

    invariant every view: ViewId {
      times_placed(journeys, view)
        == rows[..at].sum(earlier => earlier.screens.count_of(view)) + Int(tucked.has(view))
    }

    columns = tuck_dialogs(kit, row.screens, edit tucked)
    journeys.push(Journey { name: row.name, is_reachable: true, columns })
  }

  (journeys, tucked)
}

fn stray_columns(kit: Kit, resolved: [Returns], take tucked: Set<ViewId>) -> List<Column> {
  proved require kit.is_well_formed() and are_exact(kit, resolved)
  proved require every view: ViewId { tucked.has(view) == is_reached_dialog(kit, view) }
  claim are_sound(kit, result, is_reachable: false)
  claim every view: ViewId { times_in(result, view) == Int(is_stray(kit, view)) }

  unreached = kit.ids().filter(id => not resolved[Int(id)].is_reachable())
  screens = unreached.filter(id => id.kind is :screen)
  prove every view: ViewId { unreached.count_of(view) == Int(is_stray(kit, view)) }
  prove every view: ViewId {
    screens.count_of(view) == Int(is_stray(kit, view) and kit.has(:screen, view))
  }

  var strays = tuck_dialogs(kit, screens, edit tucked)
  prove every view: ViewId {
    if tucked.has(view) { kit.has(:dialog, view) }
  }

  for at, view in unreached {
    invariant are_sound(kit, strays, is_reachable: false)
    invariant every other: ViewId {
      times_in(strays, other)
        == if kit.has(:screen, other) or tucked.has(other) {
          Int(is_stray(kit, other))
        } else {
          unreached[..at].count_of(other)
        }
    }

    if view.kind is :dialog and not tucked.has(view) {
      proof reached_dialogs_are_shown(kit)
      prove is_sound(kit, Column { view })
      strays.push(Column { view })
    }
  }

  strays
}

data Row { name: Phrase, screens: List<ViewId> }

// A joined row has the place and the spelling of its first part.
fn join_by_name(rows: [Row]) -> List<Row> {
  claim every i in 0..result.size {
    every j in 0..i {
      unicode.name_key(result[i].name.plain) != unicode.name_key(result[j].name.plain)
    }
  }

  claim every view: ViewId {
    result.sum(row => row.screens.count_of(view)) == rows.sum(row => row.screens.count_of(view))
  }

  var joined = Map<Text, Row>()
  for at, row in rows {
    invariant every key, known in joined { key == unicode.name_key(known.name.plain) }
    invariant every view: ViewId {
      joined.values().sum(known => known.screens.count_of(view))
        == rows[..at].sum(done => done.screens.count_of(view))
    }

    edit whole = joined.get_or_insert(unicode.name_key(row.name.plain), Row { ..row, screens: [] })
    whole.screens.extend(row.screens)
  }

  joined.values()
}

fn rows_of(kit: Kit, resolved: [Returns]) -> List<Row> {
  proved require kit.is_well_formed() and are_exact(kit, resolved)

  // Each screen that the user can get to is in one row, once, and nothing else is.
  claim every view: ViewId {
    result.sum(row => row.screens.count_of(view)) == Int(is_reached_screen(kit, view))
  }

  heads = given_heads(kit, resolved)
  tree = grow_tree(kit, resolved, heads)
  proof tree_has_only_the_reached(kit, tree, heads, tree.size)
  proof tree_has_all_the_reached(kit, tree)
  rows = split_rows(tree, heads)
  var ordered = List<Row>()
  for at, row in rows {
    invariant every view: ViewId {
      ordered.sum(done => done.screens.count_of(view)) == times_in_rows(rows[..at], view)
    }

    head = kit.views[row.key_at(0)]
    ordered.push(Row {
      name: head.journey else head.name,
      screens: reading_order(kit, resolved, tree, row),
    })
  }

  ordered
}

// A row begins at the first screen, at each one that names a journey, and at the screen of each tab
// that the user can get to.
fn given_heads(kit: Kit, resolved: [Returns]) -> List<ViewId> {
  proved require kit.is_well_formed() and are_exact(kit, resolved)
  claim every view: ViewId { result.count_of(view) <= 1 }
  claim every head in result { is_reached_screen(kit, head) }
  claim every view: ViewId {
    if begins_a_history(kit, view) { result.has(view) }
  }

  proof is_reached(kit, Route { presses: [] }, start)
  reached = kit.ids().filter(id => resolved[Int(id)].is_reachable())
  tabs = tab_targets(kit, reached)
  reached.filter(id => id == start or tabs.has(id) or id.journey is not none)
}

fn tab_targets(kit: Kit, views: [ViewId]) -> Set<ViewId> {
  claim every screen: ViewId {
    result.has(screen) == any view in views { kit.has_button(view, :tab(screen)) }
  }

  buttons = views.flat_map(view => view.buttons)
  Set.of(buttons.filter_map(button => button.tab_link()?.target))
}

fn next_screens(kit: Kit, resolved: [Returns], screen: ViewId) -> List<ViewId> {
  proved require kit.is_well_formed() and are_exact(kit, resolved)
  claim every next: ViewId { result.has(next) == leads_to(kit, screen, next) }

  buttons = kit.buttons_with_dialogs(screen)
  ends_a_flow = buttons.any(button => button.action is :replace_from(_, _))
  in_history = if ends_a_flow { landings.in_history(kit, resolved, screen) } else { Set<ViewId>() }
  buttons.filter_map(button => next_screen(button.action, in_history))
}

fn next_screen(action: Action, in_history: Set<ViewId>) -> ViewId? {
  match action {
    :open(next) | :replace(next) | :restart(next) => next
    :replace_from(next, first) if in_history.has(first) => next
    else => none
  }
}

data Node { parent: ViewId? = none, children: List<ViewId> = [], size: Int = 1 }
type Tree = Map<ViewId, Node>

// Hangs each screen from the one that leads to it in the fewest steps from a head.
fn grow_tree(kit: Kit, resolved: [Returns], heads: [ViewId]) -> Tree {
  proved require kit.is_well_formed() and are_exact(kit, resolved)
  proved require every head: ViewId { heads.count_of(head) <= 1 }
  claim is_linked(result, heads) and has_parents_first(result) and follows_buttons(kit, result)
  claim every screen, _ in result { leads_within(kit, screen, result) }

  var tree = Map.of(heads, head => (head, Node {})), done = 0
  while done < tree.size {
    // It's a tree at every step, and has all that its first `done` screens lead to.
    invariant is_linked(tree, heads)
      and has_parents_first(tree)
      and follows_buttons(kit, tree)
      and done <= tree.size
      and every at in 0..done { leads_within(kit, tree.key_at(at), tree) }

    screen = tree.key_at(done)
    onward = next_screens(kit, resolved, screen)
    for number, next in onward {
      invariant is_linked(tree, heads) and has_parents_first(tree) and follows_buttons(kit, tree)
      invariant done < tree.size and tree.key_at(done) == screen
      invariant every at in 0..done { leads_within(kit, tree.key_at(at), tree) }

      // So once this loop ends, the tree has all that `screen` leads to.
      invariant every earlier in onward[..number] { tree.has(earlier) }

      if not tree.has(next) {
        tree[next] = Node { parent: screen }
        tree.value_at(done).children.push(next)
      }
    }

    done += 1
  }

  add_up_sizes(edit tree)
  tree
}

fn add_up_sizes(edit tree: Tree) {
  claim has_same_shape(tree, old tree)

  for at in reverse 0..tree.size {
    below = tree.value_at(at).children.sum(child => tree[child].size)
    tree.value_at(at).size += below
  }
}

// A row keeps its longest branch and its short side trips. Rows are in the order of their first
// screens in the kit file.
fn split_rows(tree: Tree, heads: [ViewId]) -> List<Set<ViewId>> {
  proved require is_linked(tree, heads) and has_parents_first(tree)
  claim every screen: ViewId { times_in_rows(result, screen) == Int(tree.has(screen)) }
  claim every row in result { is_connected(tree, row) }

  var rows = List<Set<ViewId>>(), waiting_heads = copy heads

  // The screens whose branches have been shared out. Each branch is in a row or waiting, once.
  spec var split = SpecSet<ViewId>()
  while waiting_heads.pop() is some(head) {
    invariant every finished in rows { is_connected(tree, finished) }
    invariant every screen: ViewId { split.has(screen) == (times_in_rows(rows, screen) > 0) }
    invariant every screen: ViewId {
      times_in_rows(rows, screen) + waiting_heads.count_of(screen)
        == Int(is_due(tree, split, screen))
    }

    var row = Set.of([head]), done = 0
    while done < row.size {
      invariant done <= row.size and is_connected(tree, row)
      invariant every screen: ViewId {
        split.has(screen)
          == (times_in_rows(rows, screen) > 0 or any at in 0..done { row.key_at(at) == screen })
      }

      invariant every screen: ViewId {
        times_in_rows(rows, screen) + waiting_heads.count_of(screen) + Int(row.has(screen))
          == Int(is_due(tree, split, screen))
      }

      parent = row.key_at(done)
      prove not split.has(parent)
      branches = tree[parent].children.sorted_by(child => -tree[child].size)
      prove every screen: ViewId {
        branches.count_of(screen) == Int(parent_of(tree, screen) == parent)
      } by {
        permutation_count_of(branches, tree[parent].children, screen)
      }

      spec row_before = row
      for at, branch in branches {
        invariant is_connected(tree, row) and row_before.size <= row.size
        invariant every earlier in 0..row_before.size {
          row.key_at(earlier) == row_before.key_at(earlier)
        }

        invariant every screen: ViewId {
          times_in_rows(rows, screen) + waiting_heads.count_of(screen) + Int(row.has(screen))
            == Int(is_due(tree, split, screen)) + branches[..at].count_of(screen)
        }

        prove parent_of(tree, branch) == parent
        prove branches[..at].count_of(branch) == 0
        prove not row.has(branch)
        if at == 0 or tree[branch].size < min_journey_screens {
          row.add(branch)
        } else {
          waiting_heads.push(branch)
        }
      }

      spec split = split.with_key(parent)
      done += 1
    }

    rows.push(row)
  }

  proof all_are_split(tree, heads, split, tree.size)
  rows.sorted_by(row => Int(row.key_at(0)))
}

type Visit = enter(ViewId) | leave(ViewId)

// Puts each screen after those that lead to it, as far as loops allow, so that arrows run to the
// right. That's the reverse of the order in which a depth-first walk leaves them. The walk takes
// long branches first, which puts short side trips next to the screen that they leave.
fn reading_order(kit: Kit, resolved: [Returns], tree: Tree, row: Set<ViewId>) -> List<ViewId> {
  proved require kit.is_well_formed() and are_exact(kit, resolved)
  proved require follows_buttons(kit, tree) and is_connected(tree, row)
  claim every screen: ViewId { result.count_of(screen) == Int(row.has(screen)) }

  var entered = Set<ViewId>(), left = List<ViewId>(), visits: List<Visit> = [:enter(row.key_at(0))]
  while visits.pop() is some(visit) {
    invariant entered.has(row.key_at(0)) or visits.has(:enter(row.key_at(0)))
    invariant every screen: ViewId {
      if entered.has(screen) or visits.has(:enter(screen)) { row.has(screen) }
    }

    invariant every screen: ViewId {
      left.count_of(screen) + visits.count_of(:leave(screen)) == Int(entered.has(screen))
    }

    invariant every screen: ViewId, next: ViewId {
      if entered.has(screen) and row.has(next) and leads_to(kit, screen, next) {
        entered.has(next) or visits.has(:enter(next))
      }
    }

    match visit {
      :leave(screen) => left.push(screen)
      :enter(screen) => if entered.add(screen) {
        visits.push(:leave(screen))
        onward = next_screens(kit, resolved, screen)
          .filter(next => row.has(next))
          .sorted_by(next => tree[next].size)
        for next in onward { visits.push(:enter(next)) }

        prove every next: ViewId {
          if onward.has(next) { visits.has(:enter(next)) }
        }

        prove every next: ViewId {
          if row.has(next) and leads_to(kit, screen, next) { onward.has(next) }
        }
      }
    }
  }

  proof all_are_entered(kit, tree, row, entered, row.size)
  left.reversed()
}

// Returns a column for each screen. A dialog with several owners goes beneath the first.
fn tuck_dialogs(kit: Kit, screens: [ViewId], edit tucked: Set<ViewId>) -> List<Column> {
  claim result.map(column => column.view) == screens
  claim every column in result { screens.has(column.view) and has_own_dialogs(kit, column) }
  claim every view: ViewId {
    tucked.has(view) == ((old tucked).has(view) or is_shown_by(kit, screens, view))
  }

  claim every view: ViewId {
    times_in(result, view) == screens.count_of(view) + times_added(old tucked, tucked, view)
  }

  var columns = List<Column>()
  for at, screen in screens {
    invariant every view: ViewId {
      times_in(columns, view)
        == screens[..at].count_of(view) + times_added(old tucked, tucked, view)
    }

    columns.push(column_for(kit, screen, edit tucked))
  }

  columns
}

fn column_for(kit: Kit, screen: ViewId, edit tucked: Set<ViewId>) -> Column {
  claim result.view == screen and has_own_dialogs(kit, result)
  claim every view: ViewId {
    tucked.has(view) == ((old tucked).has(view) or kit.shows(screen, view))
  }

  claim every view: ViewId {
    result.dialogs.count_of(view) == times_added(old tucked, tucked, view)
  }

  var column = Column { view: screen }
  dialogs = kit.dialogs_of(screen)
  for at, dialog in dialogs {
    invariant every view: ViewId {
      tucked.has(view) == ((old tucked).has(view) or dialogs[..at].has(view))
    }

    if tucked.add(dialog) { column.dialogs.push(dialog) }
  }

  column
}
