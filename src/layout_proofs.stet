// Why placing the cards leaves all that they show as it was, and why the whole sheet lacks nothing.
part of layout

spec fn are_right(kit: Kit, rows: [Journey], placed: Cards) -> Bool {
  every view, card in placed {
    card.view == view and cards.is_faithful(kit, card) and is_in_its_row(rows, card)
  }
}

spec fn are_only_moved(before: Cards, after: Cards) -> Bool {
  after.keys() == before.keys() and every view: ViewId {
    after.has(view) == before.has(view)
      and if after.has(view) {
        identical(after[view], Card { ..before[view], rect: after[view].rect })
      }
  }
}

proof fn moving_keeps_the_arrows(before: Cards, after: Cards, links: [TabLink]) {
  require are_only_moved(before, after)
  claim wiring.arrows_needed(after, links) == wiring.arrows_needed(before, links)

  flat_map_same(
    after.values(),
    card => wiring.leaving(card.keys, after.keys()),
    before.values(),
    card => wiring.leaving(card.keys, before.keys()),
  )
}

proof fn moving_keeps_the_cards_right(kit: Kit, rows: [Journey], before: Cards, after: Cards) {
  require are_only_moved(before, after), are_right(kit, rows, before)
  claim are_right(kit, rows, after)
}

proof fn moving_keeps_the_marks(before: Cards, after: Cards, links: [TabLink], numbers: [Int]) {
  require are_only_moved(before, after), are_marked_numbers(numbers, links, before)
  claim are_marked_numbers(numbers, links, after)
}

proof fn no_destination_is_left_out(kit: Kit, rows: [Journey], placed: Cards) {
  require kit.is_well_formed(), are_right(kit, rows, placed), has_every_view(kit, placed)
  claim has_every_destination(placed)
}
