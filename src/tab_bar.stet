// Decides which links a sheet's one tab bar has. A link's number is its place among the kit's.
import ./history { Returns }
import ./kit { Kit, TabLink, View, are_just_the_tabs_of }
import ./wiring { Cards }

// Returns each of the kit's links once, ordered and spelled as it first appears. Reachable views
// come first, so that a draft can't renumber or respell their links.
pub fn links_of(kit: Kit, resolved: [Returns]) -> List<TabLink> {
  claim are_just_the_tabs_of(kit.views, result)

  reached = kit.ids().filter(view => resolved[Int(view)].is_reachable())
  drafts = kit.ids().filter(view => not resolved[Int(view)].is_reachable())
  links_on((reached + drafts).map(view => kit.views[view]))
}

fn links_on(views: [View]) -> List<TabLink> {
  claim are_just_the_tabs_of(views, result)

  var links = List<TabLink>()
  for view in views {
    for button in view.buttons {
      if button.tab_link() is some(link) and not links.any(known => known.is_same_as(link)) {
        links.push(link)
      }
    }
  }

  links
}

// They're the numbers of just the links that have a mark, in order.
pub spec fn are_marked_numbers(numbers: [Int], links: [TabLink], placed: Cards) -> Bool {
  (every number in numbers {
    1 <= number <= links.size and has_a_mark(placed, links[number - 1])
  })
    and (every at in 0..links.size {
      if has_a_mark(placed, links[at]) { numbers.has(at + 1) }
    })
    and every i in 0..numbers.size {
      every j in 0..i { numbers[j] < numbers[i] }
    }
}

spec fn has_a_mark(placed: Cards, link: TabLink) -> Bool {
  any _, card in placed {
    any mark in card.tab_marks { mark.link.counts_as(link) }
  }
}

// Returns the numbers, from 1, of the links that some card has a mark for.
pub fn marked_numbers(links: [TabLink], placed: Cards) -> List<Int> {
  claim are_marked_numbers(result, links, placed)

  List.filled_by(links.size, at => at + 1).filter(number => is_marked(placed, links[number - 1]))
}

fn is_marked(placed: Cards, link: TabLink) -> Bool {
  placed.any((_, card) => card.tab_marks.any(mark => mark.link.is_same_as(link)))
}
