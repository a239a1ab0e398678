import ./parse
import ./samples
import ./steps { drawn_each_way, picture, sheet_of }
import ./viewer { keys_of, wording }

fn all_cards(kit: Kit) -> List<Card> { sheet_of(kit).cards.values() }

test "a Back button lists its destinations in full, or says that it has none" {
  cards = all_cards(parse.parse("""
    screen Choose a delivery address and time
      Back -> back
      Go -> open Pay
    screen Pay
      Back -> back
      Again -> open Pay
    """))
  expect cards[0].keys[0].excuse?.rows == ["nothing beneath"] and cards[0].keys[0].exits.is_empty()
  expect cards[1].keys[0].exits.map(exit => exit.listed.rows)
    == [["to Choose a delivery", "address and time"], ["to Pay"]]
}

test "the sheet says what each button is, and lists where Back leads" {
  svg = picture("""
    kit Shop
    about Small
    screen Home
      Browse -> open List
      Deal -> open Item
    screen List
      Pick -> replace Item
      Peek -> open Item
    screen Item
      Back -> back
      Buy -> show Sure?
    dialog Sure?
      No -> close
    """)
  expect wording(svg).join("|").starts_with("Shop|Small|3 screens · 1 dialog · 1 journey|")
  expect wording(svg)
    .join("|")
    .contains("|Home|Browse|Deal|List|Pick|Peek|Item|Back|to Home|to List|Buy|Sure?|No|to Item|")
}

test "Back and Close on a draft say that they're never reached" {
  svg = picture("""
    screen Home
      Back -> back
    screen Draft
      Back -> back
      Ask -> show Sure
    dialog Sure
      Close -> close
    """)
  expect wording(svg)
    .join("|")
    .contains("|Home|Back|nothing beneath|Draft|Back|never reached|Ask|Sure|Close|never reached|")
}

test "leave and back to name their destinations, or say why they have none" {
  svg = picture("""
    screen Home
      Out -> leave
      Go -> open Form
      Afresh -> restart Form
    screen Form
      Up -> back to Home
      Quit -> leave Home
      Again -> back to Form
      Lost -> leave Draft
    screen Draft
      Up -> back to Home
    """)
  expect wording(svg)
    .join("|")
    .contains(
      "|Home|Out|nothing beneath|Go|Afresh|Form|Up|to Home|Quit|nothing beneath"
        + "|Again|not in history|Lost|not in history|Draft|Up|never reached|"
    )
}

test "a name that wraps on a Back button doesn't read as two destinations" {
  page = viewer.open(
    picture("screen Product was added to Cart\n Go -> open Cart\nscreen Cart\n Back -> back")
  )
  [first, second] = page.of_class(["screen"])[1].words.filter(line => not line.is_bold)
    else panic("the name takes two lines")
  expect first.text == "to Product was added" and second.text == "to Cart"
  expect second.at.x > first.at.x
}

test "buttons fit in their card, apart, and each has an exit for all that it leads to" (seed: u64) {
  kit = samples.random_kit(seed, max_screens: 8)
  resolved = history.resolve(kit)
  for card in all_cards(kit) {
    expect card.keys.size
      == kit.views[card.view].buttons.count(button => button.action is not :tab(_))
    var bottom = card.title.next_y() - pitch / 2
    for key in card.keys {
      expect bottom < key.rect.y and key.rect.bottom() < card.rect.height
      bottom = key.rect.bottom()
      for exit in key.exits { expect key.rect.y < exit.listed.y < bottom }

      targets = key.exits.map(exit => exit.target)
      match key.button.action.target() {
        some(target) => expect targets == [target]
        none => expect targets == landings.of(kit, resolved, card.view, key.button.action).screens
      }
    }
  }
}

test "each line of text stays inside its button and its outline" (seed: u64) {
  (_, page) = drawn_each_way(seed)
  for group in page.of_class(["screen", "dialog", "tab", "row"]) {
    expect group.words.all(line => group.outline().holds(line.area()))
    for key in keys_of(group) {
      expect group.words_in(key).all(line => key.holds(line.area()))
    }
  }
}
