// The screenflow command. This is the only module that reads or writes anything.
import cli
import io
import system
import ./history
import ./journeys
import ./parse
import ./report

// Draws how an interface kit's screens connect.
data Options {
  kit: cli.FileOrDash,  // the kit file, or - for standard input
}

Options is cli.Cli { kit as "KIT" }

table Exit    | code: u8 {
  bad_kit     | 1
  bad_input   | 2
  lost_output | 3
}

data Failure { exit: Exit, message: Text }

fn read_source(file: cli.FileOrDash) -> Text {
  bytes = io.reader_or_stdin(file.path()).read_all() catch e {
    fail Failure { exit: :bad_input, message: "{e}" }
  }

  bytes.into_text() else fail Failure { exit: :bad_input, message: "the kit file isn't UTF-8 text" }
}

fn run(options: Options) {
  source = read_source(options.kit)
  kit = parse.parse(source) catch e {
    fail Failure { exit: :bad_kit, message: "line {e.line}: {e.message}" }
  }

  returns = history.resolve(kit)
  output = report.routes(kit, returns, journeys.group(kit, returns))
  io.with_stdout(add => add(output)) catch e { fail Failure { exit: :lost_output, message: "{e}" } }
}

fn main() -> u8 {
  options = cli.read<Options>("screenflow") catch e { return cli.report(e) }
  run(options) catch e {
    return io.report(e.exit.code, "screenflow: {system.unquoted_line(e.message)}")
  }

  0
}
