import ./parse
import ./samples
import ./steps { sheet_of }

fn all_cards(kit: Kit) -> List<Card> { sheet_of(kit).cards.values() }

test "a Back button lists its destinations in full, or says that it has none" {
  cards = all_cards(parse.parse("""
    screen Choose a delivery address and time
      Back -> back
      Go -> open Pay
    screen Pay
      Back -> back
      Again -> open Pay
    """))
  expect cards[0].keys[0].excuse?.rows == ["nothing beneath"] and cards[0].keys[0].exits.is_empty()
  expect cards[1].keys[0].exits.map(exit => exit.listed.rows)
    == [["to Choose a delivery", "address and time"], ["to Pay"]]
}

test "buttons fit in their card, apart, and each has an exit for all that it leads to" (seed: u64) {
  kit = samples.random_kit(seed, max_screens: 8)
  resolved = history.resolve(kit)
  for card in all_cards(kit) {
    expect card.keys.size
      == kit.views[card.view].buttons.count(button => button.action is not :tab(_))
    var bottom = card.title.next_y() - pitch / 2
    for key in card.keys {
      expect bottom < key.rect.y and key.rect.bottom() < card.rect.height
      bottom = key.rect.bottom()
      for exit in key.exits { expect key.rect.y < exit.listed.y < bottom }

      targets = key.exits.map(exit => exit.target)
      match key.button.action.target() {
        some(target) => expect targets == [target]
        none => expect targets == landings.of(kit, resolved, card.view, key.button.action).screens
      }
    }
  }
}
