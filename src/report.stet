// The return routes as plain text.
import ./history { Returns, are_exact }
import ./journeys { Journey, are_complete, are_one_journey }
import ./kit { Action, Kit, ViewId }
import ./landings
import ./navigation { can_be_missing, can_be_reached, can_land }

// Lists each journey's screens, and then its buttons that go back, with where they lead.
pub fn routes(kit: Kit, resolved: [Returns], journeys: [Journey]) -> Text {
  proved require kit.is_well_formed() and are_exact(kit, resolved)
  proved require are_complete(kit, journeys) or are_one_journey(kit, journeys)
  claim result.bytes == journeys.flat_map(journey => journey_text(kit, resolved, journey))

  var text = ""
  for at, journey in journeys {
    invariant text.bytes == journeys[..at].flat_map(done => journey_text(kit, resolved, done))

    text.add(heading(kit, journey))
    spec before = text
    views = journey.columns.flat_map(column => column.views())
    prove views == journey.columns.flat_map(column => [column.view] + column.dialogs)
    for number, view in views {
      invariant text.bytes
        == before.bytes + views[..number].flat_map(done => view_text(kit, resolved, done))

      text.add(back_lines(kit, resolved, view))
    }
  }

  text
}

fn heading(kit: Kit, journey: Journey) -> Text {
  claim result.bytes == heading_text(kit, journey)

  "{journey.name.plain}: {journey.columns.map(column => column.view.name.plain).join(", ")}\n"
}

fn back_lines(kit: Kit, resolved: [Returns], view: ViewId) -> Text {
  proved require kit.is_well_formed() and are_exact(kit, resolved)
  claim result.bytes == view_text(kit, resolved, view)

  var text = ""
  for button in view.buttons {
    if button.action.move() is :back {
      text.add(
        "  {view.name.plain}: {button.label.plain} -> {destinations(kit, resolved, view, button.action)}\n"
      )
    }
  }

  text
}

fn destinations(kit: Kit, resolved: [Returns], view: ViewId, action: Action) -> Text {
  proved require kit.is_well_formed() and are_exact(kit, resolved)
  proved require kit.has_button(view, action) and action.move() is :back
  claim result.bytes == destinations_text(kit, resolved[Int(view)], view, action)

  if not resolved[Int(view)].is_reachable() { return "(never reached)" }
  found = landings.of(kit, resolved, view, action)
  var names = found.screens.map(id => kit.views[id].name.plain)
  if found.can_find_nothing { names.push("(nothing beneath)") }
  if landings.missing_visit(kit, resolved, view, action) is some(named) {
    names.push("({named.name.plain} not in history)")
  }

  names.join(" | ")
}

// What has to be printed. None of the rest is built, and it calls none of the code above.
spec fn journey_text(kit: Kit, resolved: [Returns], journey: Journey) -> [u8] {
  views = journey.columns.flat_map(column => [column.view] + column.dialogs)
  heading_text(kit, journey) + views.flat_map(view => view_text(kit, resolved, view))
}

spec fn heading_text(kit: Kit, journey: Journey) -> [u8] {
  journey.name.plain.bytes
    + ": "
    + journey.columns.map(column => name_of(kit, column.view)).join(", ")
    + "\n"
}

spec fn view_text(kit: Kit, resolved: [Returns], id: ViewId) -> [u8] {
  view = kit.views.get(Int(id)) else return []
  beneath = resolved.get(Int(id)) else return []
  view.buttons
    .filter(button => button.action is :back | :back_to(_) | :leave(_))
    .flat_map(
      button => "  ".bytes
        + view.name.plain
        + ": "
        + button.label.plain
        + " -> "
        + destinations_text(kit, beneath, id, button.action)
        + "\n"
    )
}

spec fn destinations_text(kit: Kit, beneath: Returns, view: ViewId, action: Action) -> [u8] {
  if not can_be_reached(kit, view) { return "(never reached)" }
  screens = if action is :back {
    beneath.screens.keys()
  } else {
    kit.ids().filter(screen => can_land(kit, view, action, screen))
  }

  var parts = screens.map(screen => name_of(kit, screen).bytes)
  if can_land(kit, view, action, none) { parts = parts + ["(nothing beneath)".bytes] }
  if action.named_visit() is some(named) and can_be_missing(kit, view, action) {
    parts = parts + ["(".bytes + name_of(kit, named) + " not in history)"]
  }

  parts.join(" | ")
}

spec fn name_of(kit: Kit, id: ViewId) -> Text { kit.views.get(Int(id))?.name.plain else "" }
