// These tests run the real main on a simulated machine.
import server/scenarios { CommandResult, run_command }

const example_rules: Str = embed "../example/rules.json"
const example_history: Str = embed "../example/history.jsonl"
const example_report: Str = embed "../example/report.txt"

// Each case has its rules in NAME.json, its history in NAME.jsonl and its report in NAME.txt.
const cases = embed "../cases/"

fn with_tool(scene: fn()) {
  scenarios.run(
    main,
    autostart: false,
    files: [("rules", example_rules), ("history", example_history)],
    scene,
  )
}

test "the example prints its report" with scenarios {
  with_tool(() => {
    expect run_command("rules history") == CommandResult { stdout: example_report }
    expect run_command("rules -", input: "\n{example_history}")
      == CommandResult { stdout: example_report }
  })
}

fn expect_case(name: Str, options: Str = "", exit_code: u8 = 0) {
  (_, report) = cases.first_where(((file, _)) => file == "{name}.txt") else panic("no such case")
  scenarios.run(main, autostart: false, files: cases, () => {
    expect run_command("{name}.json {name}.jsonl {options}")
      == CommandResult { exit_code, stdout: report.utf8_lossy() }
  })
}

test "each case prints its report" with scenarios {
  expect_case("short-notice", exit_code: 1)
  expect_case("overtaking", "--at 2027-03-04T09:00")
  expect_case("overtaking-passed-on", "--at 2027-03-02T13:00", exit_code: 1)
  expect_case("bare-answers", exit_code: 1)
  expect_case("warning")
  expect_case("linked-silence")
  expect_case("slipped-year", exit_code: 1)
  expect_case("standby-forecast")
  expect_case("standby-turns", exit_code: 1)
  expect_case("bound", exit_code: 1)
  expect_case("no-cancellations", exit_code: 1)
  expect_case("coming-back")
  expect_case("no-room")
  expect_case("no-revival")
  expect_case("cancellation-json", "--json")
  expect_case("grant", "--at 2027-02-05T09:00")
  expect_case("grant-again")
  expect_case("grant-too-late", exit_code: 1)
  expect_case("grant-refusals", exit_code: 1)
  expect_case("grant-several", exit_code: 1)
  expect_case("grant-warning")
  expect_case("grant-passed-on", "--at 2027-02-09T09:00", exit_code: 1)
}

test "an answer with no days that's crossed, late or doubled takes and loses nothing"
    with scenarios {
  expect_case(each("bare-crossed", "bare-late-or-doubled"), exit_code: 1)
}

test "a challenger that confirms takes back no time" with scenarios {
  expect_case("confirm-after-grant")
  expect_case("confirm-at-short-notice", "--at 2027-02-22T09:00")
}

test "a grant ties up no challenger that never agreed" with scenarios {
  expect_case(each("grant-waiting-behind", "grant-after-committing"), exit_code: 1)
}

test "a hold is warned even if the one ahead owes somebody else an answer" with scenarios {
  expect_case("warning-other-challenger")
}

test "--json goes by the time that was granted" with scenarios {
  scenarios.run(main, autostart: false, files: cases, () => {
    report = run_command("grant-refusals.json grant-refusals.jsonl --json").stdout
    expect report.contains(`"deadline":"2027-03-02T00:00"`)
    expect report.contains(`"due":"2027-03-02T00:00"`)
    expect wording.describe(json.decode_strict<Report>(report))
      == run_command("grant-refusals.json grant-refusals.jsonl").stdout
  })
}

test "--json has confirm_by only if there's a warning" with scenarios {
  scenarios.run(main, autostart: false, files: cases, () => {
    expect run_command("warning.json warning.jsonl --json").stdout
      .contains(`"confirm_by":"2027-03-05T00:00"`)
    unwarned = run_command("short-notice.json short-notice.jsonl --json").stdout
    expect unwarned.contains(`"confirm"`) and not unwarned.contains("confirm_by")
  })
}

test "--json leaves out standby and cancellations when they're empty, and nothing else"
    with scenarios {
  with_tool(() => {
    expect run_command("rules - --json --at 2027-02-01T09:00").stdout
      == `{"at":"2027-02-01T09:00","orders":[],"challenges":[],"choices":[],"verdicts":[],`
        + `"refused":[]}`
        + "\n"
  })
}

test "--at lets a deadline pass" with scenarios {
  with_tool(() => {
    expect run_command("rules history --at 2027-02-09T15:00").stdout.contains("must answer")
    late = run_command("rules history --at 2027-02-09T15:01").stdout
    expect late.contains("2027-03-02..2027-03-04: feature (Long Winter) is confirmed")
    expect not late.contains("must answer")
  })
}

test "--json has the same report" with scenarios {
  with_tool(() => {
    report = json.decode_strict<Report>(run_command("rules history --json").stdout)
    expect wording.describe(report) == example_report
  })
}

test "a refused event is listed, and the exit code is 1" with scenarios {
  input = example_history + `{"at": "2027-02-05T15:00", "do": "confirm", "hold": "advert"}`
  refusal = "\nRefused\n  event 6: it isn't first on 2027-03-03, so it has to challenge\n"
  with_tool(() => {
    expect run_command("rules -", input: input)
      == CommandResult { exit_code: 1, stdout: example_report + refusal }
  })
}

test "bad input gives no report, and the exit code is 2" with scenarios {
  start = `{"at": "2027-02-01T09:00", "hold": "pilot", `
  with_tool(() => {
    expect complaint("nowhere history", "") == `"nowhere": no such file or folder`
    expect complaint("rules nowhere", "") == `"nowhere": no such file or folder`
    expect complaint("history history", "").starts_with("rules: ")
    expect complaint("rules -", "") == "an empty history needs --at"
    expect complaint("rules -", example_history + start + `"do": "release"}`)
      == "history: event 6 is dated before the one above it"

    // If a misspelled "days" were skipped, this would release every day.
    expect complaint("rules -", "\n" + start + `"do": "release", "day": "2027-03-01"}`)
      .starts_with("history, line 2: ")
    expect complaint("rules -", start + `"do": "release", "days": "March"}`)
      .contains("must be dates")
    expect complaint("rules -", start + `"do": "grant"}`).contains("until")
    expect complaint("rules -", start + `"do": "grant", "until": "2027-02-06"}`)
      .contains("must be a time")
  })
}

fn complaint(arguments: Str, input: Str) -> Text {
  ran = run_command(arguments, input: input)
  expect ran.exit_code == 2 and ran.stdout == ""
  ran.stderr.trim_prefix("holds: ").trim_end()
}

test "a damaged history is reported on or rejected, and never crashes" (position: u16, byte: u8)
    with scenarios {
  var input = copy example_history.bytes
  input[Int(position) % input.size] = byte
  with_tool(() => {
    scenarios.write_file("damaged", input)
    ran = run_command("rules damaged --at 2027-02-08T00:00")
    expect if ran.exit_code == 2 {
      ran.stdout == ""
    } else {
      ran.exit_code <= 1 and ran.stderr == ""
    }
  })
}
