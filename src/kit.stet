// An interface kit: its screens and dialogs, and what their buttons do.
part kit_proofs

import unicode
import ./phrase { Phrase }

// A view is a screen or a dialog. The app starts on the first view, which is a screen.
pub data Kit { name: Phrase? = none, about: Phrase? = none, views: List<View> = [] }

pub type ViewId = index of Kit.views
pub type Kind = screen | dialog

// What's sketched inside a screen's outline.
pub type Look = text | picture | list | grid | form | map | chat | profile | success

pub data View {
  name: Phrase,
  kind: Kind,
  line: Int,
  buttons: List<Button> = [],
  look: Look = :text,
  journey: Phrase? = none,  // The name of the journey that starts here.
}

pub data Button { label: Phrase, action: Action, line: Int }

// `show` names a dialog, and the other actions name screens. A screen has a `tab` button for each
// link of its tab bar.
pub type Action =
  | open(ViewId)
  | replace(ViewId)
  | replace_from(screen: ViewId, first: ViewId)
  | restart(ViewId)
  | show(ViewId)
  | tab(ViewId)
  | back
  | back_to(ViewId)
  | leave(first: ViewId?)  // With none, it leaves the current screen.

pub const start = ViewId(0)

pub spec fn Kit.has(self, kind: Kind, view: ViewId) -> Bool {
  Int(view) < @views.size and @views[view].kind == kind
}

pub spec fn Kit.allows(self, kind: Kind, action: Action) -> Bool {
  match action {
    :open(screen) | :replace(screen) | :restart(screen) => @has(:screen, screen)
    :back_to(screen) | :leave(some(screen)) => @has(:screen, screen)
    :replace_from(screen, first) => @has(:screen, screen) and @has(:screen, first)
    :show(dialog) => @has(:dialog, dialog)
    :tab(screen) => kind is :screen and @has(:screen, screen)
    :back | :leave(none) => true
  }
}

// The app starts on a screen, each button names a view of the right kind, and only a screen has
// tabs or begins a journey.
pub spec fn Kit.is_well_formed(self) -> Bool {
  @has(:screen, start) and every view in @views {
    (view.kind is :screen or view.journey is none)
      and every button in view.buttons { @allows(view.kind, button.action) }
  }
}

pub fn Kit.title(self) -> Phrase { @name else Phrase("Screen flow") }

pub fn Kit.ids(self) -> List<ViewId> {
  claim every view: ViewId { result.count_of(view) == Int(Int(view) < @views.size) }

  List.filled_by(@views.size, at => ViewId(at))
}

pub fn Kit.count(self, kind: Kind) -> Int { @views.count(view => view.kind == kind) }

pub spec fn Kit.has_button(self, view: ViewId, action: Action) -> Bool {
  Int(view) < @views.size and any button in @views[view].buttons { button.action == action }
}

// A number of steps, which has no limit.
pub spec data Steps { count: Int }

pub spec fn Kit.shows_after(self, steps: Int, screen: ViewId, view: ViewId) -> Bool {
  decreases steps

  if steps <= 0 { return view == screen }
  any earlier: ViewId {
    @shows_after(steps - 1, screen, earlier) and @has_button(earlier, :show(view))
  }
}

// The view is the screen itself, or a dialog that it shows, directly or through other dialogs.
pub spec fn Kit.owns(self, screen: ViewId, view: ViewId) -> Bool {
  any steps: Steps { steps.count >= 0 and @shows_after(steps.count, screen, view) }
}

pub spec fn Kit.shows(self, screen: ViewId, dialog: ViewId) -> Bool {
  claim if result and @is_well_formed() { @has(:dialog, dialog) }

  dialog != screen and @owns(screen, dialog)
}

// The screen or one of its dialogs has a button for this action.
pub spec fn Kit.offers(self, screen: ViewId, action: Action) -> Bool {
  any view: ViewId { @owns(screen, view) and @has_button(view, action) }
}

// Returns the dialogs that a screen shows, and those that they show in turn.
pub fn Kit.dialogs_of(self, screen: ViewId) -> List<ViewId> {
  claim every view: ViewId { result.has(view) == @shows(screen, view) }

  var views = Set.of([screen]), done = 0
  proof owns_itself(self, screen)
  while done < views.size {
    invariant done <= views.size and views.size > 0 and views.key_at(0) == screen
    invariant every known in views { @owns(screen, known) }
    invariant every at in 0..done { shows_within(self, views.key_at(at), views) }

    view = views.key_at(done)
    for number, button in @views[view].buttons {
      invariant done < views.size and views.key_at(0) == screen and views.key_at(done) == view
      invariant every known in views { @owns(screen, known) }
      invariant every at in 0..done { shows_within(self, views.key_at(at), views) }
      invariant every earlier in @views[view].buttons[..number] {
        if earlier.action is :show(dialog) { views.has(dialog) }
      }

      if button.action is :show(dialog) {
        proof owns_what_is_shown(self, screen, view, dialog)
        views.add(dialog)
      }
    }

    done += 1
  }

  proof owns_no_others(self, screen, views)
  copy views.keys()[1..]
}

// Returns a screen's own buttons, and then those of its dialogs.
pub fn Kit.buttons_with_dialogs(self, screen: ViewId) -> List<Button> {
  claim every action: Action {
    result.any(button => button.action == action) == @offers(screen, action)
  }

  proof owns_itself(self, screen)
  @views[screen].buttons + @dialogs_of(screen).flat_map(dialog => @views[dialog].buttons)
}

// The kind of button and arrow that an action is drawn with.
pub type Move = open | replace | restart | show | tab | back

pub fn Action.move(self) -> Move {
  match self {
    :open(_) => :open
    :replace(_) | :replace_from(_, _) => :replace
    :restart(_) => :restart
    :show(_) => :show
    :tab(_) => :tab
    :back | :back_to(_) | :leave(_) => :back
  }
}

// Returns none if it goes back, since where that leads depends on the history.
pub fn Action.target(self) -> ViewId? {
  match self {
    :open(target) | :replace(target) | :restart(target) | :show(target) | :tab(target) => target
    :replace_from(target, _) => target
    :back | :back_to(_) | :leave(_) => none
  }
}

// Returns the screen that has to be in the history for the action to do anything.
pub fn Action.named_visit(self) -> ViewId? {
  match self {
    :back_to(screen) | :replace_from(_, screen) => screen
    :leave(first) => first
    :open(_) | :replace(_) | :restart(_) | :show(_) | :tab(_) | :back => none
  }
}

pub data TabLink { label: Text, target: ViewId }

pub fn TabLink.is_same_as(self, other: TabLink) -> Bool {
  @target == other.target and unicode.name_key(@label) == unicode.name_key(other.label)
}

pub fn Button.tab_link(self) -> TabLink? {
  if @action is :tab(target) { TabLink { label: @label.plain, target } } else { none }
}

spec fn read_alike(a: Str, b: Str) -> Bool { unicode.name_key(a) == unicode.name_key(b) }

pub spec fn TabLink.counts_as(self, other: TabLink) -> Bool {
  @target == other.target and read_alike(@label, other.label)
}

pub spec fn are_just_the_tabs_of(views: [View], links: [TabLink]) -> Bool {
  none_is_repeated = every i in 0..links.size {
    every j in 0..i {
      links[i].target != links[j].target or not read_alike(links[i].label, links[j].label)
    }
  }

  none_is_missing = every view in views {
    every button in view.buttons {
      if button.action is :tab(target) {
        any link in links {
          read_alike(link.label, button.label.plain) and link.target == target
        }
      }
    }
  }

  none_is_made_up = every link in links {
    any view in views {
      any button in view.buttons {
        button.label.plain == link.label and button.action == :tab(link.target)
      }
    }
  }

  none_is_repeated and none_is_missing and none_is_made_up
}
