// An interface kit: its screens and dialogs, and what their buttons do.

// A view is a screen or a dialog. The app starts on the first view, which is a screen.
pub data Kit { name: Text, about: Text, views: List<View> }

pub type ViewId = index of Kit.views
pub type Kind = screen | dialog

pub data View { name: Text, kind: Kind, line: Int, buttons: List<Button> = [] }
pub data Button { label: Text, action: Action, line: Int }

// `show` names a dialog, and the other actions name screens.
pub type Action = open(ViewId) | replace(ViewId) | show(ViewId) | back

pub const start = ViewId(0)

pub fn Kit.ids(self) -> List<ViewId> { List.filled_by(@views.size, at => ViewId(at)) }

pub fn Kit.count(self, kind: Kind) -> Int { @views.count(view => view.kind == kind) }

// Returns none for Back, since where that leads depends on the history.
pub fn Action.target(self) -> ViewId? {
  match self {
    :open(target) | :replace(target) | :show(target) => target
    :back => none
  }
}
