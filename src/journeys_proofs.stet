// Why the journeys have each view once.
part of journeys

spec fn leads_to(kit: Kit, screen: ViewId, next: ViewId) -> Bool {
  kit.offers(screen, :open(next)) or kit.offers(screen, :replace(next))
}

spec fn leads_within(kit: Kit, screen: ViewId, tree: Tree) -> Bool {
  every next: ViewId {
    if leads_to(kit, screen, next) { tree.has(next) }
  }
}

spec fn parent_of(tree: Tree, screen: ViewId) -> ViewId? {
  node = try tree.get(screen)
  node.parent
}

// Each screen is listed once: among the heads, or among its parent's children.
spec fn is_linked(tree: Tree, heads: [ViewId]) -> Bool {
  (every screen: ViewId {
    heads.count_of(screen) == Int(tree.has(screen) and parent_of(tree, screen) is none)
  })
    and every parent: ViewId, child: ViewId {
      if tree.get(parent) is some(node) {
        node.children.count_of(child) == Int(parent_of(tree, child) == parent)
      } else {
        parent_of(tree, child) != parent
      }
    }
}

// A parent comes before its child, so there are no loops.
spec fn has_parents_first(tree: Tree) -> Bool {
  every at in 0..tree.size {
    every later in at..tree.size { parent_of(tree, tree.key_at(at)) != tree.key_at(later) }
  }
}

spec fn follows_buttons(kit: Kit, tree: Tree) -> Bool {
  every child: ViewId {
    if parent_of(tree, child) is some(parent) { leads_to(kit, parent, child) }
  }
}

spec fn has_same_shape(tree: Tree, other: Tree) -> Bool {
  tree.size == other.size
    and (every at in 0..tree.size { tree.key_at(at) == other.key_at(at) })
    and every screen: ViewId {
      parent_of(tree, screen) == parent_of(other, screen)
        and tree.get(screen)?.children == other.get(screen)?.children
    }
}

spec fn times_in_rows(rows: [Set<ViewId>], screen: ViewId) -> Int {
  rows.count(row => row.has(screen))
}

// The screen is a head, or its parent's branches have been shared out.
spec fn is_due(tree: Tree, split: SpecSet<ViewId>, screen: ViewId) -> Bool {
  tree.has(screen) and if parent_of(tree, screen) is some(parent) { split.has(parent) }
}

proof fn all_are_split(tree: Tree, heads: [ViewId], split: SpecSet<ViewId>, count: Int) {
  require is_linked(tree, heads), has_parents_first(tree), 0 <= count <= tree.size
  require every screen: ViewId { split.has(screen) == is_due(tree, split, screen) }
  claim every at in 0..count { split.has(tree.key_at(at)) }
  decreases count

  if count > 0 { all_are_split(tree, heads, split, count - 1) }
}

// Each screen after the row's first has its parent earlier in the row.
spec fn is_connected(tree: Tree, row: Set<ViewId>) -> Bool {
  row.size > 0 and every at in 1..row.size {
    any earlier in 0..at { parent_of(tree, row.key_at(at)) == row.key_at(earlier) }
  }
}

proof fn all_are_entered(kit: Kit, tree: Tree, row: Set<ViewId>, entered: Set<ViewId>, count: Int) {
  require follows_buttons(kit, tree), is_connected(tree, row)
  require entered.has(row.key_at(0)), 0 <= count <= row.size
  require every screen: ViewId, next: ViewId {
    if entered.has(screen) and row.has(next) and leads_to(kit, screen, next) { entered.has(next) }
  }

  claim every at in 0..count { entered.has(row.key_at(at)) }
  decreases count

  if count > 0 { all_are_entered(kit, tree, row, entered, count - 1) }
}
