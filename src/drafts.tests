// Takes what can't be reached out of a kit, so that tests can see that it changed nothing.
import ./history
import ./kit { Kit, ViewId }

pub fn reached_views(kit: Kit) -> List<ViewId> {
  resolved = history.resolve(kit)
  kit.ids().filter(id => resolved[Int(id)].is_reachable())
}

pub fn without_drafts(kit: Kit) -> Kit {
  kept = reached_views(kit)
  new_ids = Map.of_pairs(List.filled_by(kept.size, at => (kept[at], ViewId(at))))
  var views = kept.map(id => kit.views[id])
  for edit view in views {
    // A button that names a draft can never act, so it goes too.
    view.buttons.retain(
      button => [button.action.target(), button.action.named_visit()].all(
        name => name is not some(id) or new_ids.has(id)
      )
    )
    for edit button in view.buttons {
      button.action = match button.action {
        :open(id) => :open(new_ids[id])
        :replace(id) => :replace(new_ids[id])
        :replace_from(id, first) => :replace_from(new_ids[id], new_ids[first])
        :restart(id) => :restart(new_ids[id])
        :show(id) => :show(new_ids[id])
        :tab(id) => :tab(new_ids[id])
        :back => :back
        :back_to(id) => :back_to(new_ids[id])
        :leave(first) => :leave(first.map(id => new_ids[id]))
      }
    }
  }

  Kit { ..kit, views }
}
