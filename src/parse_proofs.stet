// Why a kit that's accepted is well formed: each of its actions is looked up among the names.
part of parse

spec fn is_declared(names: Names, kind: Kind, view: ViewId) -> Bool {
  any _, declared in names { declared.kind == kind and declared.id == view }
}

spec fn names_allow(names: Names, kind: Kind, action: Action) -> Bool {
  match action {
    :open(screen) | :replace(screen) | :restart(screen) => is_declared(names, :screen, screen)
    :back_to(screen) | :leave(some(screen)) => is_declared(names, :screen, screen)
    :replace_from(screen, first) =>
      is_declared(names, :screen, screen) and is_declared(names, :screen, first)
    :show(dialog) => is_declared(names, :dialog, dialog)
    :tab(screen) => kind is :screen and is_declared(names, :screen, screen)
    :back | :leave(none) => true
  }
}

spec fn are_allowed(names: Names, kind: Kind, buttons: [Button]) -> Bool {
  every button in buttons { names_allow(names, kind, button.action) }
}

spec fn is_allowed(names: Names, view: View) -> Bool {
  (view.kind is :screen or view.journey is none) and are_allowed(names, view.kind, view.buttons)
}
