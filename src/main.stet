// The screenflow command. This is the only module that reads or writes anything.
import cli
import io
import system
import ./history
import ./journeys { Journey, are_complete, are_named_apart, are_one_journey }
import ./kit { Kit }
import ./layout { Scope }
import ./parse
import ./report
import ./svg
import ./warnings

// Draws how an interface kit's screens connect, as an SVG sheet.
data Options {
  kit: cli.FileOrDash,  // the kit file, or - for standard input
  out: cli.File?,       // save to this file instead of printing
  routes: Bool,         // list the journeys and return routes as text, instead of drawing
  journey: Text?,       // draw or list just the journey of this name
}

Options is cli.Cli {
  kit as "KIT", out as "-o --out FILE", journey as "--journey NAME"
}

table Exit    | code: u8 {
  bad_kit     | 1
  bad_input   | 2
  lost_output | 3
}

data Failure { exit: Exit, message: Text }

fn read_source(file: cli.FileOrDash) -> Text {
  bytes = io.reader_or_stdin(file.path()).read_all() catch e {
    fail Failure { exit: :bad_input, message: "{e}" }
  }

  bytes.into_text() else fail Failure { exit: :bad_input, message: "the kit file isn't UTF-8 text" }
}

// The files that --out never replaces. The kit that's being read is protected whatever it's called.
// Any other kit is only known by its name's ending, and may not be a kit at all, so its message
// gives that reason. A file that's both gets the first message.
table Protected | message: Str {
  as_input      | "--out would overwrite the kit file"
  by_name       | "--out would overwrite a kit: that file's name ends in .kit"
}

fn Protected.refusal(self) -> Failure { Failure { exit: :bad_input, message: @message } }

// A `new_file` has a name that ends in .kit and was free. A kit may still take it before the save.
type Destination = standard_output | file(Path) | new_file(Path)

// The kit has been read by now, so a path that can't be looked up is the output's.
fn check_destination(options: Options, source: Str) -> Destination {
  out = options.out?.path() else return :standard_output
  {
    if is_protected_as_input(out, options.kit.path(), source) { fail Protected.as_input.refusal() }

    // This comes before the next test, or a kit that's created between the two would be replaced.
    if has_kit_ending(out.display()) and not io.exists(out) { return :new_file(out) }
    if is_protected_by_name(out) { fail Protected.by_name.refusal() }
    :file(out)
  } catch io.Error(e) {
    fail Failure { exit: :lost_output, message: "{e}" }
  }
}

fn is_protected_as_input(out: Path, input: Path?, source: Str) -> Bool {
  if input is some(path) and io.is_same_file(path, out) { return true }

  // A kit that came through a pipe has no name, so it's known by what it says.
  io.stat(out) is some(stat)
    and stat.kind is :file
    and stat.size == source.size
    and io.read(out) == source.bytes
}

// A save follows a link, so the name at either end of one counts.
fn is_protected_by_name(out: Path) -> Bool {
  if io.stat(out)?.kind != :file { return false }
  if has_kit_ending(out.display()) { return true }

  // /dev/stdout may lead to a file that no longer has a name.
  has_kit_ending(io.real_path(out)) catch io.Error { reason: :missing, .. } { false }
}

fn has_kit_ending(name: Str) -> Bool { name.lower_ascii().ends_with(".kit") }

fn write(destination: Destination, output: Str) {
  match destination {
    :standard_output => io.save_or_print(none, add => add(output))
    :file(path) => io.save_or_print(path, add => add(output))
    :new_file(path) => io.save_new(path, output) catch io.Error { reason: :exists, .. } {
      fail Protected.by_name.refusal()
    }
  }
}

fn chosen_rows(kit: Kit, take rows: List<Journey>, wanted: Str?) -> List<Journey> {
  proved require kit.is_well_formed() and are_complete(kit, rows) and are_named_apart(rows)
  claim succeeds
    == if wanted is some(asked) {
      any row in rows { row.is_called(asked) }
    }

  claim if succeeds and wanted is none { identical(result, rows) }
  claim if succeeds and wanted is some(asked) {
    are_one_journey(kit, result) and every row in rows {
      if row.is_called(asked) { result[0].column_heads() == row.column_heads() }
    }
  }

  name = wanted else return rows
  if journeys.pick(kit, rows, name) is some(journey) { return [journey] }
  names = rows.filter(row => row.is_reachable).map(row => "'{row.name.plain}'").join(", ")
  fail Failure {
    exit: :bad_input,
    message: "there is no journey called '{name}'. The kit's journeys are: {names}",
  }
}

fn run(options: Options) {
  // Nothing is written for a kit with a mistake or an unknown journey, or before --out has been
  // checked.
  claim before io.save_or_print(_, _) { parse.parse returned _ and check_destination returned _ }
  claim before io.save_or_print(_, _) { chosen_rows returned _ }
  claim before io.save_new(_, _, _) { parse.parse returned _ and check_destination returned _ }
  claim before io.save_new(_, _, _) { chosen_rows returned _ }

  source = read_source(options.kit)
  destination = check_destination(options, source)
  kit = parse.parse(source) catch e {
    fail Failure { exit: :bad_kit, message: "line {e.line}: {e.message}" }
  }

  resolved = history.resolve(kit)
  for warning in warnings.find(kit, resolved) {
    io.print_error("screenflow: line {warning.line}: warning: {warning.message}")
  }

  rows = chosen_rows(kit, journeys.group(kit, resolved), options.journey)
  output = if options.routes {
    report.routes(kit, resolved, rows)
  } else {
    scope: Scope = if options.journey is none { :whole_kit } else { :one_journey }
    svg.draw(kit, layout.arrange(kit, resolved, rows, scope))
  }

  write(destination, output) catch io.Error(e) {
    fail Failure { exit: :lost_output, message: "{e}" }
  }
}

fn main() -> u8 {
  options = cli.read<Options>("screenflow") catch e { return cli.report(e) }
  run(options) catch e {
    return io.report(e.exit.code, "screenflow: {system.unquoted_line(e.message)}")
  }

  0
}
