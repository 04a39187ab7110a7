// These tests run the real main on a simulated machine.
import server/scenarios { CommandResult, run_command }

const example_rules: Str = embed "../example/rules.json"
const example_history: Str = embed "../example/history.jsonl"
const example_report: Str = embed "../example/report.txt"

// Each file in cases/ is a case, apart from the rules that they share in cases/rules/. It's written
// so that `sh` can run it, since the shell reads nothing beyond an `exec`:
//
//     # What the case shows.
//     exec tmp/main ARGUMENTS <<'END'
//     THE HISTORY
//     END
//
//     # It exits with CODE, and prints:
//     THE REPORT
//
// If it ends with `and complains:` instead, what follows is on standard error.
const case_files: [(Str, Str)] = embed "../cases/"

data Case { arguments: Str, history: Str, expected: CommandResult }

fn case_names() -> List<Str> {
  case_files.map(((name, _)) => name).filter(name => not name.starts_with("rules/"))
}

fn read_case(name: Str) -> Case {
  (_, text) = case_files.first_where(((file, _)) => file == name) else panic("no such case")
  (_, command) = split_at(text, "\nexec tmp/main ")
  (arguments, input) = split_at(command, " <<'END'\n")
  (history, ending) = split_at(input, "END\n\n# It exits with ")
  (code, outcome) = split_at(ending, ", and ")
  exit_code = u8(code.to_int() else panic("a case needs an exit code"))
  expected = match split_at(outcome, ":\n") {
    ("prints", stdout) => CommandResult { exit_code, stdout }
    ("complains", stderr) => CommandResult { exit_code, stderr }
    else => panic("a case prints or complains")
  }

  Case { arguments, history, expected }
}

fn split_at(text: Str, mark: Str) -> (Str, Str) {
  (before, some(after)) = text.cut_text(mark) else panic("a case needs {mark}")
  (before, after)
}

fn run_case(name: Str, more_options: Str = "") -> CommandResult {
  case = read_case(name)
  run_command("{case.arguments} {more_options}", input: case.history)
}

fn with_cases(scene: fn()) {
  scenarios.run(main, autostart: false, () => {
    for (name, text) in case_files { scenarios.write_file("cases/{name}", text) }
    scene()
  })
}

fn with_tool(scene: fn()) {
  scenarios.run(
    main,
    autostart: false,
    files: [("rules", example_rules), ("history", example_history)],
    scene,
  )
}

test "the example prints its report" with scenarios {
  with_tool(() => {
    expect run_command("rules history") == CommandResult { stdout: example_report }
    expect run_command("rules -", input: "\n{example_history}")
      == CommandResult { stdout: example_report }
  })
}

test "each case prints what its file says" with scenarios {
  name = each(case_names())
  with_cases(() => { expect run_case(name) == read_case(name).expected })
}

test "--json goes by the time that was granted" with scenarios {
  with_cases(() => {
    report = run_case("grant-refusals.txt", "--json").stdout
    expect report.contains(`"deadline":"2027-03-02T00:00"`)
    expect report.contains(`"due":"2027-03-02T00:00"`)
    expect wording.describe(json.decode_strict<Report>(report))
      == run_case("grant-refusals.txt").stdout
  })
}

test "--json has confirm_by only if there's a warning" with scenarios {
  with_cases(() => {
    expect run_case("warning.txt", "--json").stdout.contains(`"confirm_by":"2027-03-05T00:00"`)
    unwarned = run_case("short-notice.txt", "--json").stdout
    expect unwarned.contains(`"confirm"`) and not unwarned.contains("confirm_by")
  })
}

test "--json leaves out standby and cancellations when they're empty, and nothing else"
    with scenarios {
  with_tool(() => {
    expect run_command("rules - --json --at 2027-02-01T09:00").stdout
      == `{"at":"2027-02-01T09:00","orders":[],"challenges":[],"choices":[],"verdicts":[],`
        + `"refused":[]}`
        + "\n"
  })
}

test "--at lets a deadline pass" with scenarios {
  with_tool(() => {
    expect run_command("rules history --at 2027-02-09T15:00").stdout.contains("must answer")
    late = run_command("rules history --at 2027-02-09T15:01").stdout
    expect late.contains("2027-03-02..2027-03-04: feature (Long Winter) is confirmed")
    expect not late.contains("must answer")
  })
}

test "--json has the same report" with scenarios {
  with_tool(() => {
    report = json.decode_strict<Report>(run_command("rules history --json").stdout)
    expect wording.describe(report) == example_report
  })
}

test "a refused event is listed, and the exit code is 1" with scenarios {
  input = example_history + `{"at": "2027-02-05T15:00", "do": "confirm", "hold": "advert"}`
  refusal = "\nRefused\n  event 6: it isn't first on 2027-03-03, so it has to challenge\n"
  with_tool(() => {
    expect run_command("rules -", input: input)
      == CommandResult { exit_code: 1, stdout: example_report + refusal }
  })
}

test "bad input gives no report, and the exit code is 2" with scenarios {
  start = `{"at": "2027-02-01T09:00", "hold": "pilot", `
  with_tool(() => {
    expect complaint("nowhere history", "") == `"nowhere": no such file or folder`
    expect complaint("rules nowhere", "") == `"nowhere": no such file or folder`
    expect complaint("history history", "").starts_with("rules: ")
    expect complaint("rules -", "") == "an empty history needs --at"
    expect complaint("rules -", example_history + start + `"do": "release"}`)
      == "history: event 6 is dated before the one above it"

    // If a misspelled "days" were skipped, this would release every day.
    expect complaint("rules -", "\n" + start + `"do": "release", "day": "2027-03-01"}`)
      .starts_with("history, line 2: ")
    expect complaint("rules -", start + `"do": "release", "days": "March"}`)
      .contains("must be dates")
    expect complaint("rules -", start + `"do": "grant"}`).contains("until")
    expect complaint("rules -", start + `"do": "grant", "until": "2027-02-06"}`)
      .contains("must be a time")
  })
}

fn complaint(arguments: Str, input: Str) -> Text {
  ran = run_command(arguments, input: input)
  expect ran.exit_code == 2 and ran.stdout == ""
  ran.stderr.trim_prefix("holds: ").trim_end()
}

test "a damaged history is reported on or rejected, and never crashes" (position: u16, byte: u8)
    with scenarios {
  var input = copy example_history.bytes
  input[Int(position) % input.size] = byte
  with_tool(() => {
    scenarios.write_file("damaged", input)
    ran = run_command("rules damaged --at 2027-02-08T00:00")
    expect if ran.exit_code == 2 {
      ran.stdout == ""
    } else {
      ran.exit_code <= 1 and ran.stderr == ""
    }
  })
}
