// The return routes as plain text.
import ./history { Returns }
import ./kit { Kit }

// Lists each Back and Close button with where it leads.
pub fn routes(kit: Kit, returns: [Returns]) -> Text {
  var text = ""
  for at, view in kit.views {
    for button in view.buttons {
      if button.action is :back {
        text.add("{view.name}: {button.label} -> {destinations(kit, returns[at])}\n")
      }
    }
  }

  text
}

fn destinations(kit: Kit, returns: Returns) -> Text {
  var names = returns.screens.map(id => kit.views[id].name)
  if returns.can_be_first { names.push("(nothing beneath)") }
  if returns.is_reachable() { names.join(" | ") } else { "(never reached)" }
}
