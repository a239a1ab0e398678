// No-break spaces count as plain ones, except that a line on the sheet doesn't end at one.
import server/scenarios { CommandResult, run_command }
import ./command { with_tool }
import ./samples
import ./steps { journey_picture, picture }
import ./viewer { wording }

test "names match whichever space is typed, and text is printed with plain ones" with scenarios {
  source = """
    screen Home
      Confirm and pay 10\u{a0}000\u{a0}€ -> open Step 1
    screen Step\u{a0}1
      Go\u{202f}back -> back
    """
  with_tool(() => {
    expect run_command("- --routes", input: source)
      == CommandResult { stdout: "Home: Home, Step 1\n  Step 1: Go back -> Home\n" }
  })
}

test "--journey takes plain spaces for a name that has no-break ones" with scenarios {
  source = """
    screen Home
      Go -> open Cart
      Sync -> show Offline
    screen Cart
      journey Step\u{a0}1
      Back -> back
      Sync -> show Offline
    dialog Offline
      Close -> close
    """
  with_tool(() => {
    expect run_command("- --routes --journey 'step 1'", input: source) == CommandResult {
      stdout: "Step 1: Cart\n  Cart: Back -> Home\n  Offline: Close -> Home | Cart\n",
    }
  })
}

test "a warning's presses have plain spaces" with scenarios {
  source = """
    screen Log in
      New\u{a0}here -> open Sign up
      Submit -> replace Home
    screen Sign up
      Have an account -> replace Log in
    screen Home
      Back -> back
    """
  with_tool(() => {
    expect run_command("- --routes", input: source) == CommandResult {
      stdout: "Log in: Log in, Sign up, Home\n  Home: Back -> Log in | (nothing beneath)\n",
      stderr: "screenflow: line 7: warning: 'Home' replaces 'Log in', but can still go back to it"
        + " after pressing: New here > Have an account > Submit\n",
    }
  })
}

test "the kind of space changes nothing in a generated kit's routes or warnings" (seed: u64)
    with scenarios {
  source = samples.random_sample(seed, max_screens: 6).source().replace("\u{a0}", " ")
  with_tool(() => {
    expect run_command("- --routes", input: source.replace(" ", each("\u{a0}", "\u{202f}")))
      == run_command("- --routes", input: source)
  })
}

test "rows are joined and tabs are shared whichever space is typed" {
  source = """
    screen A
      journey Step 1
      tabs T
    screen B
      journey Step~1
      tabs U
    tabs T
      My~bag -> B
    tabs U
      My bag -> B
    kit A~shop
    """
  expect picture(source.replace("~", each("\u{a0}", "\u{202f}")))
    == picture(source.replace("~", " "))
}

test "a price that's typed with no-break spaces stays on one line" {
  space = each("\u{a0}", "\u{202f}")
  svg = picture("screen A\n Confirm and pay 10{space}000{space}€ -> open A")
  expect wording(svg).join("|").contains("|Confirm and pay|10 000 €|")
}

// Returns the wording of both kinds of sheet, for a kit that has the phrase in each of its texts.
fn with_phrase_everywhere(phrase: Str) -> List<Text> {
  source = """
    kit {phrase}
    about {phrase}
    tabs Main
      {phrase} -> A {phrase}
    screen A {phrase}
      tabs Main
      {phrase} -> open B {phrase}
    screen B {phrase}
      journey C {phrase}
      {phrase} -> back
      {phrase} -> replace A {phrase} from B {phrase}
      {phrase} -> show D {phrase}
    dialog D {phrase}
      {phrase} -> close
    """
  journey = unicode.words("C {phrase}").join(" ")
  wording(picture(source)) + wording(journey_picture(journey, source))
}

test "what no-break spaces join stays together, in any text and wherever its line ends" {
  (space, words_before) = (each("\u{a0}", "\u{202f}"), each(0..60))
  lines = with_phrase_everywhere("{"pay ".repeat(words_before)}10{space}000{space}€")
  with_price = lines.filter(line => line.contains("000"))
  expect with_price.size == 16 + 13  // On the whole sheet, and on the journey's.
  expect with_price.all(line => line.ends_with("10 000 €"))
}

test "what they join wraps as usual if it can't fit on one line" {
  phrase = "Recommendations and other news ".repeat(5).trim()
  expect with_phrase_everywhere(phrase.replace(" ", each("\u{a0}", "\u{202f}")))
    == with_phrase_everywhere(phrase)
}
