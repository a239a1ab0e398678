// Takes a kit through the steps that main does, for the tests of every module. This calls the
// program, so it's no model of it: the expected answers are in the tests.
import sim { Sim }
import ./history
import ./journeys { Journey }
import ./kit { Kit }
import ./layout { Sheet }
import ./parse
import ./report
import ./samples
import ./svg
import ./viewer { Page }
import ./warnings

pub fn rows_in(kit: Kit) -> List<Journey> { journeys.group(kit, history.resolve(kit)) }

// Lays out the journey of that name, or with none the whole kit.
pub fn sheet_of(kit: Kit, journey: Str? = none) -> Sheet {
  resolved = history.resolve(kit)
  rows = journeys.group(kit, resolved)
  name = journey else return layout.arrange(kit, resolved, rows)
  picked = journeys.pick(kit, rows, name) else panic("the kit has that journey")
  layout.arrange(kit, resolved, [picked], :one_journey)
}

pub fn svg_of(kit: Kit, journey: Str? = none) -> Text { svg.draw(kit, sheet_of(kit, journey)) }

pub fn picture(source: Str) -> Text { svg_of(parse.parse(source)) }

pub fn journey_picture(name: Str, source: Str) -> Text { svg_of(parse.parse(source), name) }

pub fn routes_of(source: Str) -> List<Text> {
  kit = parse.parse(source)
  report.routes(kit, history.resolve(kit), rows_in(kit)).lines().map(line => "{line}")
}

pub fn warnings_for(source: Str) -> List<Text> {
  kit = parse.parse(source)
  warnings.find(kit, history.resolve(kit)).map(warning => "{warning.line}: {warning.message}")
}

pub fn warned_lines(source: Str) -> List<Int> {
  kit = parse.parse(source)
  warnings.find(kit, history.resolve(kit)).map(warning => warning.line)
}

pub fn whole_page(kit: Kit) -> Page { viewer.open(svg_of(kit)) }

// The sheet of any one of the kit's journeys.
pub fn journey_page(kit: Kit) -> Page {
  rows = rows_in(kit).filter(row => row.is_reachable)
  viewer.open(svg_of(kit, journey: rows[Sim.below(rows.size)].name.plain))
}

// Returns a kit as it was written, and the page that's drawn from its file.
pub fn drawn(seed: u64) -> (Kit, Page) {
  sample = samples.random_sample(seed, max_screens: 12)
  (sample.kit, whole_page(parse.parse(sample.source())))
}

// The same for the sheet of one of its journeys.
pub fn drawn_alone(seed: u64) -> (Kit, Page) {
  sample = samples.random_sample(seed, max_screens: 12)
  (sample.kit, journey_page(parse.parse(sample.source())))
}

// A test that calls this runs on both kinds of sheet.
pub fn drawn_each_way(seed: u64) -> (Kit, Page) {
  if each(false, true) { drawn_alone(seed) } else { drawn(seed) }
}
