import random
import ./drafts { without_drafts }
import ./kit { Button }
import ./parse
import ./phrase { Phrase }
import ./samples
import ./steps { drawn, drawn_alone, journey_picture, picture, whole_page }
import ./viewer {
  Area, arrow_kinds, arrows_of, frames_of, tab_numbers_on, tabs_on, title_of, wording,
}

test "a link that several screens or bars share is one link" {
  kit = parse.parse("""
    screen Home
      tabs Guest
    screen Account
      tabs member
    screen Orders
      tabs Member
    tabs Guest
      Shop -> Home
    tabs Member
      Shop -> Home
      Me -> Account
    tabs Unused
      Orders -> Orders
    """)
  expect kit.views.map(view => view.buttons.size) == [1, 2, 2]
  expect links_of(kit, history.resolve(kit)).map(link => "{link.label} {Int(link.target)}")
    == ["Shop 0", "Me 1"]
}

test "a tab that three screens share is drawn once" {
  svg = picture("""
    tabs Guest
      First -> A
    tabs Member
      First -> A
      Second -> B
    screen A
      tabs Member
    screen B
      tabs Member
    screen C
      tabs Guest
    """)
  expect svg.cut_text("class=\"legend\"").0.count("class=\"arrow tab\"") == 2
  expect wording(svg).join("|").ends_with("|1|First|2|Second|A|1|2|B|1|2|C|1|Switches tab")
}

test "a tab that two bars share is drawn once, however its label was typed" {
  label = each("Cafe\u{301}", "café")
  svg = picture("screen A\n tabs T\nscreen B\n tabs U\ntabs T\n Café -> B\ntabs U\n {label} -> B")
  expect wording(svg).join("|").ends_with("|1|Café|A|1|B|1|Switches tab")
}

// Describes each with its label in lower case, as in "shop -> Home".
fn tab_links_of(kit: Kit, view: View) -> List<Text> {
  view.buttons.filter_map(button => if button.action is :tab(id) {
    "{button.label.plain.lower_ascii()} -> {kit.views[id].name.plain}"
  } else {
    none
  })
}

test "each tab link is drawn once, and each screen shows the numbers of its own" (seed: u64) {
  (kit, page) = drawn(seed)
  frames = frames_of(page)
  arrows = arrows_of(page).filter(arrow => arrow.kind == "tab")
  var links = Map<Text, Text>()
  for tab in page.of_class(["tab"]) {
    [arrow] = arrows.filter(arrow => tab.outline().has_on_edge(arrow.tail))
      else panic("a tab has one arrow")
    expect page.of_class(["row"])[0].outline().holds(tab.outline())
    expect page.area.holds(tab.outline()) and tab.words[0].text == "{links.size + 1}"
    links[tab.words[0].text] = "{title_of(tab).lower_ascii()} -> {arrow.destination(frames)}"
  }

  written = Set.of(kit.views.flat_map(view => tab_links_of(kit, view)))
  expect links.values().sorted() == written.keys().sorted() and arrows.size == written.size
  for view in kit.views {
    frame = frames[view.name.plain]
    numbers = tab_numbers_on(frame)
    expect numbers.map(number => links[number.text]) == tab_links_of(kit, view)
    for number in numbers {
      expect number.class.starts_with("label")
        == links[number.text].ends_with("-> {view.name.plain}")
    }

    expect frame.dots.all(dot => frame.outline().holds(Area.between(dot, dot).grown(9)))
  }
}

test "a tab that only a draft has is still drawn" {
  svg = picture("screen A\n Go -> open B\nscreen B\nscreen Draft\n tabs Old\ntabs Old\n Pay -> B")
  expect svg.cut_text("class=\"legend\"").0.count("class=\"arrow tab\"") == 1
  expect wording(svg)
    .join("|")
    .contains("|A|2 screens|Not reachable|1 screen|1|Pay|A|Go|B|Draft|1|")
}

test "a draft's old bar neither renumbers nor respells the real tabs" {
  source = """
    tabs Old
      Sale -> Home
      BAG -> Bag
    tabs Main
      Shop -> Home
      Bag -> Bag
    screen Welcome
      Go -> replace Home
    screen Draft
      tabs Old
    screen Home
      tabs Main
    screen Bag
    """
  expect wording(journey_picture("Home", source)).join("|").contains("|1|Shop|2|Bag|Home|1|2|")
  expect wording(picture(source))
    .join("|")
    .contains("|1|Shop|2|Bag|3|Sale|Welcome|Go|Home|1|2|Bag|Draft|3|2|")
}

test "drafts change no reachable screen's tabs, and their own links follow in order" (seed: u64) {
  // Few generated screens have tabs, so here each draft gets some, in another order and case.
  var kit = samples.random_kit(seed, max_screens: 10), rng = random.new(seed)
  tabs = kit.views.flat_map(view => view.buttons.filter(button => button.action is :tab(_)))
  for at, beneath in history.resolve(kit) {
    if beneath.is_reachable() or kit.views[at].kind is :dialog { continue }
    tab = rng.choice(tabs) else continue
    label = if rng.below(2) == 0 { tab.label.plain.upper_ascii() } else { "Old {at}" }
    kit.views[at].buttons.insert(0, Button { ..tab, label: Phrase(label) })
  }

  (page, tidied) = (whole_page(kit), whole_page(without_drafts(kit)))
  (frames, drawn_tabs, real_tabs) = (frames_of(page), tabs_on(page), tabs_on(tidied))
  expect drawn_tabs[..real_tabs.size] == real_tabs
  for name, frame in frames_of(tidied) {
    expect tab_numbers_on(frames[name]).map(number => number.text)
      == tab_numbers_on(frame).map(number => number.text)
  }

  links = drawn_tabs.map(((_, label, screens)) => "{label.lower_ascii()} -> {screens[0]}")
  written = Set.of(kit.views.flat_map(view => tab_links_of(kit, view))).keys()
  expect links[real_tabs.size..] == written.filter(link => not links[..real_tabs.size].has(link))
}

const two_bars = """
  tabs Guest
    Shop -> A
    Help -> B
  tabs Member
    Me -> C
    HELP -> B
  screen A
    tabs Guest
    Join -> open C
  screen B
  screen C
    tabs Member
  """

test "a journey's tab bar has just its own links, numbered and spelled as on the whole sheet" {
  svg = journey_picture("C", two_bars)
  expect wording(svg).join("|").ends_with("|1 screen|2|Help|3|Me|C|3|2|Switches tab")
  expect arrow_kinds(svg) == ["tab"]
}

test "a journey whose screens have no tabs has no tab bar, even if a tab leads to it" {
  svg = journey_picture("B", two_bars)
  expect wording(svg)[2..] == ["B", "1 screen", "B"] and arrow_kinds(svg) == []
}

test "a journey's sheet has those tabs of the whole sheet that its screens show" (seed: u64) {
  (whole, alone) = (drawn(seed).1, drawn_alone(seed).1)
  (all_frames, frames) = (frames_of(whole), frames_of(alone))
  var shown = Set<Text>()
  for name, frame in frames {
    numbers = tab_numbers_on(frame).map(number => (number.text, number.class))
    expect numbers == tab_numbers_on(all_frames[name]).map(number => (number.text, number.class))
    shown.extend(numbers.map(number => number.0))
  }

  expected = tabs_on(whole)
    .filter(((number, _, _)) => shown.has(number))
    .map(((number, label, screens)) => (number, label, screens.filter(name => frames.has(name))))
  expect tabs_on(alone) == expected
  expect arrows_of(alone).count(arrow => arrow.kind == "tab") == expected.sum(tab => tab.2.size)
  expect alone.of_class(["row"]).size == if shown.is_empty() { 1 } else { 2 }
  expect alone.of_class(["tab"])
    .all(tab => alone.of_class(["row"])[0].outline().holds(tab.outline()))
}
