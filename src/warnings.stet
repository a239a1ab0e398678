// Points out what the kit's author probably didn't intend. None of it stops the sheet.
import ./history { Directions, Returns }
import ./kit { Kit, ViewId }

pub data Warning { line: Int, message: Text }

// Returns them in the order of their lines.
pub fn find(kit: Kit, returns: [Returns]) -> List<Warning> {
  var warnings = List<Warning>()
  for id: ViewId, view in kit.views {
    beneath = returns[Int(id)]
    if not beneath.is_reachable() {
      warnings.push(Warning {
        line: view.line,
        message: "'{view.name}' can't be reached from the first screen",
      })
    } else if beneath.screens.is_empty() and back_line(kit, id) is some(line) {
      warnings.push(Warning {
        line,
        message: "nothing ever lies beneath '{view.name}' to go back to",
      })
    }
  }

  warnings.append(returns_to_replaced(kit, returns))
  warnings.sorted_by(warning => warning.line)
}

fn back_line(kit: Kit, view: ViewId) -> Int? {
  view.buttons.first_where(button => button.action is :back)?.line
}

// Replacing removes one visit to a screen. Another route, or an earlier visit, can still put that
// screen beneath its replacement, and then Back really does lead there.
fn returns_to_replaced(kit: Kit, returns: [Returns]) -> List<Warning> {
  var cases = Set<(ViewId, ViewId, Int)>()
  for replaced in kit.ids().filter(id => id.kind is :screen) {
    for button in kit.buttons_with_dialogs(replaced) {
      if button.action is :replace(screen)
          and screen != replaced
          and returns[Int(screen)].screens.has(replaced)
          and back_line(kit, screen) is some(line) {
        cases.add((replaced, screen, line))
      }
    }
  }

  if cases.is_empty() { return [] }
  directions = Directions(kit)
  cases.map(((replaced, screen, line)) => Warning {
    line,
    message: "'{screen.name}' replaces '{replaced.name}', but can still go back to it after pressing: "
      + directions.to(screen, replaced).join(" > "),
  })
}
