// Takes a kit through the steps that main does, for the tests of every module. This calls the
// program, so it's no model of it: the expected answers are in the tests.
import ./history
import ./journeys { Journey }
import ./kit { Kit }
import ./layout { Sheet }
import ./parse
import ./report
import ./svg
import ./warnings

pub fn rows_in(kit: Kit) -> List<Journey> { journeys.group(kit, history.resolve(kit)) }

// Lays out the journey of that name, or with none the whole kit.
pub fn sheet_of(kit: Kit, journey: Str? = none) -> Sheet {
  resolved = history.resolve(kit)
  rows = journeys.group(kit, resolved)
  name = journey else return layout.arrange(kit, resolved, rows)
  picked = journeys.pick(kit, rows, name) else panic("the kit has that journey")
  layout.arrange(kit, resolved, [picked], :one_journey)
}

pub fn svg_of(kit: Kit, journey: Str? = none) -> Text { svg.draw(kit, sheet_of(kit, journey)) }

pub fn picture(source: Str) -> Text { svg_of(parse.parse(source)) }

pub fn journey_picture(name: Str, source: Str) -> Text { svg_of(parse.parse(source), name) }

pub fn routes_of(source: Str) -> List<Text> {
  kit = parse.parse(source)
  report.routes(kit, history.resolve(kit), rows_in(kit)).lines().map(line => "{line}")
}

pub fn warnings_for(source: Str) -> List<Text> {
  kit = parse.parse(source)
  warnings.find(kit, history.resolve(kit)).map(warning => "{warning.line}: {warning.message}")
}

pub fn warned_lines(source: Str) -> List<Int> {
  kit = parse.parse(source)
  warnings.find(kit, history.resolve(kit)).map(warning => warning.line)
}
