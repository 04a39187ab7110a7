# Stage holds and challenges

Productions line up for a soundstage's dates as first hold, second hold and so on. A lower hold can
challenge, which makes those ahead confirm or release by a deadline. This library replays that
history under a studio's rules. It returns the order for every day, the running deadlines, and what
each answer would lead to. A small command drives it.

## The command

    stet build
    tmp/main example/rules.json example/history.jsonl
    tmp/main example/rules.json example/history.jsonl --at 2027-02-10T09:00 --json

The first run prints [example/report.txt](example/report.txt), which includes:

    pilot must answer feature by 2027-02-09T15:00 for 2027-03-02..2027-03-03
      If it confirms:
        pilot is confirmed on 2027-03-02..2027-03-03
        feature is out on 2027-03-02..2027-03-03
        advert is hold 1 on 2027-03-03
        feature wins only 2027-03-04 of 2027-03-02..2027-03-04, and isn't bound

A report is as of the last event, or of `--at`. A history of `-` is read from standard input. An
event that breaks a rule is skipped and listed, and the exit code is then 1. It's 2 for input that
can't be read or isn't in order of time, and 3 if the output was lost.

Times are on the studio's own clock, as in `2027-02-01T09:00`. Days are dates and ranges, as in
`"2027-03-01..2027-03-05, 2027-03-08"`.

**The rules** are one JSON object ([example](example/rules.json)). Only the first two are required.

| Field | Meaning |
|-|-|
| `stages` | The stages' names |
| `answer_hours` | How long a challenged hold has to answer |
| `short_notice` | Other `answer_hours`, for a challenge whose first day is at most `within_days` away |
| `closed_weekdays`, `holidays` | Days whose hours don't count toward a deadline. They can still be held |
| `max_holds` | How many holds may line up for one stage on one day |

**The history** has one JSON event on each line ([example](example/history.jsonl)). Each has its
time in `at`, a hold's name in `hold`, and one of these in `do`.

| `do` | Other fields | What it does |
|-|-|-|
| `hold` | `production`, `stages`, `days` | Lines up last for those days. It needs all of the stages together |
| `extend` | `days` | Lines up last for more days |
| `shift` | `days` | Moves to those days, and keeps its rank on any that it already had |
| `challenge` | `days`, optional | Makes everyone ahead confirm or release. If it wins every day, it's confirmed |
| `confirm` | `days`, optional | Takes the days, and the holds behind it drop out |
| `release` | `days`, optional | Gives the days up |

With no `days`, an event is about **all** of the hold's tentative days from today on, and not just
the challenged ones.

A hold that isn't first can confirm only if it has been challenged. It's then *committed*: it
challenges those ahead of it in turn, and takes each day that they give up.

## The library

Import the modules in src/ by their paths. This program would go in example/:

```stet
import json
import /src/days { WallTime }
import /src/events { Event }
import /src/holds
import /src/studio { Rules }

const rules_json: Str = embed "rules.json"
const history_json: Str = embed "history.jsonl"

fn main() {
  rules = json.decode_strict<Rules>(rules_json)
  history = history_json.lines().map(line => json.decode_strict<Event>(line))
  now = WallTime.read("2027-02-08T12:00") else panic("that's a time")
  for choice in holds.replay(rules, history, now).choices {
    Console.print("{choice.deadline.hold} must answer by {choice.deadline.due}")
  }
}
```

To take one event at a time, keep a `Book` (src/book.stet), and call its `advance_to` and `apply`.
`outlook.of_action` forecasts any action, such as an answer for only some of the days. Each forecast
copies the book, so with 20,000 holds a report takes about 0.1 s for each running deadline.

## What's proved, and what's tested

Proved, for every input:
- A stage has at most one confirmed hold on a day, both in the book and in each order that `replay`
  returns.
- No action and no passing of time puts a hold ahead of one that was already in that day's line. So
  an extension or a shift carries no rank onto its new dates.
- A challenger that has lost none of the days it named, and is first on all of them before any has
  passed, is confirmed on all of them.
- A confirmed day is never lost.
- On each day, a hold is in line for all of its stages, with one status, or for none.
- An action that's refused changes nothing.

Only tested, by examples and against a separate slow model on 2,000 random histories:
- Which actions are accepted, that each then does what the table says, and which days an event with
  no `days` is about.
- Who owes an answer and by when, and that every challenge comes to an end.
- That a hold loses a day only by giving it up, missing a deadline, or a confirmation ahead of it.

Only tested by examples: closed days and holidays, the verdicts and forecasts in a report, copying
the book's lines into it, and reading and printing.
