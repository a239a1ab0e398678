// Why following the `show` buttons finds exactly the dialogs that a screen owns.
part of kit

proof fn owns_after(kit: Kit, steps: Steps, screen: ViewId, view: ViewId) {
  require steps.count >= 0, kit.shows_after(steps.count, screen, view)
  claim kit.owns(screen, view)
}

pub proof fn owns_itself(kit: Kit, screen: ViewId) { claim kit.owns(screen, screen) }

pub proof fn owns_what_is_shown(kit: Kit, screen: ViewId, view: ViewId, dialog: ViewId) {
  require kit.owns(screen, view), kit.has_button(view, :show(dialog))
  claim kit.owns(screen, dialog)

  prove every steps: Steps {
    if steps.count >= 0 and kit.shows_after(steps.count, screen, view) { kit.owns(screen, dialog) }
  } by {
    owns_after(kit, Steps { count: steps.count + 1 }, screen, dialog)
  }
}

spec fn shows_within(kit: Kit, view: ViewId, views: Set<ViewId>) -> Bool {
  every dialog: ViewId {
    if kit.has_button(view, :show(dialog)) { views.has(dialog) }
  }
}

proof fn owns_no_others(kit: Kit, screen: ViewId, views: Set<ViewId>) {
  require views.has(screen), every view in views { shows_within(kit, view, views) }
  claim every view: ViewId {
    if kit.owns(screen, view) { views.has(view) }
  }

  prove every steps: Steps {
    every view: ViewId {
      if kit.shows_after(steps.count, screen, view) { views.has(view) }
    }
  } by {
    shows_no_others(kit, steps.count, screen, views)
  }
}

proof fn shows_no_others(kit: Kit, steps: Int, screen: ViewId, views: Set<ViewId>) {
  require views.has(screen), every view in views { shows_within(kit, view, views) }
  claim every view: ViewId {
    if kit.shows_after(steps, screen, view) { views.has(view) }
  }

  decreases steps

  if steps > 0 { shows_no_others(kit, steps - 1, screen, views) }
}
