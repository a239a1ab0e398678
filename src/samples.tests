// Generated kits, for the tests of every module.
import random
import ./kit { Kit }
import ./parse

// Every third name takes several lines on the sheet.
fn name(letter: Str, number: Int) -> Text {
  "{letter}{number}" + if number % 3 == 2 { " with a name that has to wrap" } else { "" }
}

// Writes a kit of screens S0, S1… and dialogs D0, D1…, with buttons that lead anywhere.
pub fn random_kit(seed: u64, max_screens: Int) -> Kit {
  var rng = random.new(seed), text = ""
  screens = 1 + rng.below(max_screens)
  dialogs = rng.below(max_screens / 2 + 2)
  for bar in 0..2 {
    text.add("tabs Bar {bar}\n")
    for tab in 0..1 + rng.below(3) { text.add("  Tab {tab} -> {name("S", rng.below(screens))}\n") }
  }

  for view in 0..screens + dialogs {
    text.add(
      if view < screens {
        "screen {name("S", view)}\n"
      } else {
        "dialog {name("D", view - screens)}\n"
      }
    )
    if view < screens and rng.below(5) == 0 { text.add("  tabs Bar {rng.below(2)}\n") }
    if view < screens and rng.below(9) == 0 { text.add("  journey From {view}\n") }
    for button in 0..rng.below(5) {
      action = match rng.below(8) {
        0..=2 => "open {name("S", rng.below(screens))}"
        3 | 4 => "replace {name("S", rng.below(screens))}"
        5 if dialogs > 0 => "show {name("D", rng.below(dialogs))}"
        else => "back"
      }

      text.add("  Button {button}{" that wraps".repeat([0, 0, 2, 5][rng.below(4)])} -> {action}\n")
    }
  }

  parse.parse(text)
}
