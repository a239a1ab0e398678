// The return routes as plain text.
import ./history { Returns }
import ./journeys { Journey }
import ./kit { Kit }

// Lists each journey's screens, and then its Back and Close buttons with where they lead.
pub fn routes(kit: Kit, returns: [Returns], journeys: [Journey]) -> Text {
  var text = ""
  for journey in journeys {
    text.add("{journey.name}: {journey.columns.map(column => column.view.name).join(", ")}\n")
    for view in journey.columns.flat_map(column => column.views()) {
      for button in view.buttons {
        if button.action is not :back { continue }
        text.add("  {view.name}: {button.label} -> {destinations(kit, returns[Int(view)])}\n")
      }
    }
  }

  text
}

fn destinations(kit: Kit, returns: Returns) -> Text {
  var names = returns.screens.map(id => kit.views[id].name)
  if returns.can_be_first { names.push("(nothing beneath)") }
  if returns.is_reachable() { names.join(" | ") } else { "(never reached)" }
}
