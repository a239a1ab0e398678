// Groups a kit's screens into journeys, which are the sheet's rows.
import ./history { Returns }
import ./kit { Kit, ViewId, start }

// A screen and the dialogs that are tucked beneath it. A dialog that no screen shows has a column
// of its own.
pub data Column { view: ViewId, dialogs: List<ViewId> = [] }

pub fn Column.views(self) -> List<ViewId> {
  var views: List<ViewId> = [@view]
  views.extend(@dialogs)
  views
}

pub data Journey { name: Text, is_reachable: Bool, columns: List<Column> }

// A side branch with fewer screens than this stays in the row that it branches from.
const min_journey_screens = 3

pub fn group(kit: Kit, returns: [Returns]) -> List<Journey> {
  heads = given_heads(kit, returns)
  tree = grow_tree(kit, heads)
  rows = split_rows(tree, heads).map(row => reading_order(kit, tree, row))
  var journeys = rows.map(row => Journey {
    name: kit.views[row[0]].journey else kit.views[row[0]].name,
    is_reachable: true,
    columns: row.map(view => Column { view }),
  })

  // Dialogs go to the journeys first, so that one that the user can reach is never among the
  // strays.
  var tucked = Set<ViewId>()
  for edit journey in journeys { tuck_dialogs(kit, edit journey.columns, edit tucked) }

  unreached = kit.ids().filter(id => not returns[Int(id)].is_reachable())
  var strays = unreached.filter(id => id.kind is :screen).map(view => Column { view })
  tuck_dialogs(kit, edit strays, edit tucked)
  for view in unreached {
    if view.kind is :dialog and not tucked.has(view) { strays.push(Column { view }) }
  }

  if not strays.is_empty() {
    journeys.push(Journey { name: "Not reachable", is_reachable: false, columns: strays })
  }

  journeys
}

// The first screen, each tab's screen and each screen that names a journey always begin a row.
fn given_heads(kit: Kit, returns: [Returns]) -> List<ViewId> {
  tabs = Set.of(kit.tab_links().map(link => link.target))
  kit.ids().filter(
    id => returns[Int(id)].is_reachable()
      and (id == start or tabs.has(id) or id.journey is not none)
  )
}

fn next_screens(kit: Kit, screen: ViewId) -> List<ViewId> {
  kit.buttons_with_dialogs(screen)
    .filter_map(button => if button.action is :open(next) | :replace(next) { next } else { none })
}

data Node { children: List<ViewId> = [], size: Int = 1 }
type Tree = Map<ViewId, Node>

// Hangs each screen from the one that leads to it in the fewest steps from a head.
fn grow_tree(kit: Kit, heads: [ViewId]) -> Tree {
  var tree = Map.of(heads, head => (head, Node {})), done = 0
  while done < tree.size {
    for next in next_screens(kit, tree.key_at(done)) {
      if not tree.has(next) {
        tree[next] = Node {}
        tree.value_at(done).children.push(next)
      }
    }

    done += 1
  }

  for at in reverse 0..tree.size {
    below = tree.value_at(at).children.sum(child => tree[child].size)
    tree.value_at(at).size += below
  }

  tree
}

// A row keeps its longest branch and its short side trips. Rows are in the order of their first
// screens in the kit file.
fn split_rows(tree: Tree, heads: [ViewId]) -> List<Set<ViewId>> {
  var rows = List<Set<ViewId>>(), waiting_heads = copy heads
  while waiting_heads.pop() is some(head) {
    var row = Set.of([head]), done = 0
    while done < row.size {
      branches = tree[row.key_at(done)].children.sorted_by(child => -tree[child].size)
      for at, branch in branches {
        if at == 0 or tree[branch].size < min_journey_screens {
          row.add(branch)
        } else {
          waiting_heads.push(branch)
        }
      }

      done += 1
    }

    rows.push(row)
  }

  rows.sorted_by(row => Int(row.key_at(0)))
}

type Visit = enter(ViewId) | leave(ViewId)

// Puts each screen after those that lead to it, as far as loops allow, so that arrows run to the
// right. That's the reverse of the order in which a depth-first walk leaves them. The walk takes
// long branches first, which puts short side trips next to the screen that they leave.
fn reading_order(kit: Kit, tree: Tree, row: Set<ViewId>) -> List<ViewId> {
  var entered = Set<ViewId>(), left = List<ViewId>(), visits: List<Visit> = [:enter(row.key_at(0))]
  while visits.pop() is some(visit) {
    match visit {
      :leave(screen) => left.push(screen)
      :enter(screen) => if entered.add(screen) {
        visits.push(:leave(screen))
        onward = next_screens(kit, screen).filter(next => row.has(next))
        for next in onward.sorted_by(next => tree[next].size) { visits.push(:enter(next)) }
      }
    }
  }

  left.reversed()
}

// A dialog with several owners goes beneath the first.
fn tuck_dialogs(kit: Kit, edit columns: List<Column>, edit tucked: Set<ViewId>) {
  for edit column in columns {
    for dialog in kit.dialogs_of(column.view) {
      if tucked.add(dialog) { column.dialogs.push(dialog) }
    }
  }
}
