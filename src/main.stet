// The command, which reads a studio's rules and history, and prints the library's report.
import cli
import io
import json
import system
import ./days { WallTime }
import ./events { Event }
import ./holds { Report }
import ./studio { Rules }
import ./wording

// Replays a soundstage's holds and challenges, and says who stands where and who has to answer.
data Options {
  rules: cli.File,          // the studio's rules, in JSON
  history: cli.FileOrDash,  // one JSON event on each line, or - for standard input
  at: WallTime?,            // report as of this time, and not that of the last event
  json: Bool,               // print the report as JSON
}

Options is cli.Cli { rules as "RULES", history as "HISTORY", at as "--at TIME" }

type BadInput { message: Text }

fn read_rules(file: cli.File) -> Rules {
  source = io.read(file.path()) catch e { fail BadInput { message: "{e}" } }
  json.decode_strict<Rules>(source) catch e { fail BadInput { message: "rules: {e}" } }
}

fn read_history(file: cli.FileOrDash) -> List<Event> {
  var history = List<Event>(), line_number = 0
  io.reader_or_stdin(file.path()).each_line(line => {
    line_number += 1
    if line.trim().is_empty() { return }
    event = json.decode_strict<Event>(line) catch e {
      fail BadInput { message: "history, line {line_number}: {e}" }
    }

    history.push(event)
  }) catch io.Error(e) {
    fail BadInput { message: "{e}" }
  }

  history
}

fn make_report(options: Options) -> Report fails BadInput {
  rules = read_rules(options.rules)
  history = read_history(options.history)
  now = options.at
    else history.last()?.at
    else fail BadInput { message: "an empty history needs --at" }
  holds.replay(rules, history, now) catch e {
    fail BadInput { message: "history: event {e.event} is dated before the one above it" }
  }
}

fn main() -> u8 {
  options = cli.read<Options>("holds") catch e { return cli.report(e) }
  report = make_report(options) catch e {
    return io.report(2, "holds: {system.unquoted_line(e.message)}")
  }

  output = if options.json { json.encode(report) + "\n" } else { wording.describe(report) }
  io.with_stdout(add => add(output)) catch e { return io.report(3, "holds: output was lost: {e}") }
  if report.refused.is_empty() { 0 } else { 1 }
}
