# Stage holds and challenges

Productions line up for a soundstage's dates as first hold, second hold and so on. A lower hold can
challenge, which makes those ahead confirm or release by a deadline. This library replays that
history under a studio's rules. It returns the order for every day, the running deadlines, and what
each answer would lead to. A small command drives it.

## The command

    stet build
    tmp/main example/rules.json example/history.jsonl
    tmp/main example/rules.json example/history.jsonl --at 2027-02-10T09:00 --json

The first run prints [example/report.txt](example/report.txt), which includes:

    pilot must answer feature by 2027-02-09T15:00 for 2027-03-02..2027-03-03
      If it confirms:
        pilot is confirmed on 2027-03-02..2027-03-03
        feature is out on 2027-03-02..2027-03-03
        advert is hold 1 on 2027-03-03
        feature wins only 2027-03-04 of 2027-03-02..2027-03-04, and isn't bound

"If nobody answers" allows for earlier deadlines, and shows only what's linked to that one, through
holds that share a stage on a day, and through the other days of their challenges.

A report is as of the last event, or of `--at`. A history of `-` is read from standard input. An
event that breaks a rule is skipped and listed, and the exit code is then 1. It's 2 for input that
can't be read or isn't in order of time, and 3 if the output was lost.

Each file in cases/ is another example, with its command, its history and its report. You can run it
as it is, as in `sh cases/grant.txt`.

Times are on the studio's own clock, as in `2027-02-01T09:00`. Days are dates and ranges, as in
`"2027-03-01..2027-03-05, 2027-03-08"`.

**The rules** are one JSON object ([example](example/rules.json)). Only the first two are required.

| Field | Meaning |
|-|-|
| `stages` | The stages' names |
| `answer_hours` | How long a challenged hold has to answer |
| `short_notice` | Other `answer_hours`, if the first challenged day with somebody ahead is at most `within_days` away |
| `closed_weekdays`, `holidays` | Days whose hours don't count toward a deadline. They can still be held |
| `max_holds` | How many holds may line up for one stage on one day |
| `cancellations` | If `true`, a hold may cancel a confirmed day, and those behind it wait on standby |

**The history** has one JSON event on each line ([example](example/history.jsonl)). Each has its
time in `at`, a hold's name in `hold`, and one of these in `do`.

| `do` | Other fields | What it does |
|-|-|-|
| `hold` | `production`, `stages`, `days` | Lines up last for those days. It needs all of the stages together |
| `extend` | `days` | Lines up last for more days |
| `shift` | `days` | Moves to those days, and keeps its rank on any that it already had |
| `challenge` | `days`, optional | Makes everyone ahead confirm or release. If it wins every day, it's confirmed |
| `confirm` | `days`, optional | Takes the days, and the holds behind it drop out or go on standby |
| `release` | `days`, optional | Gives the days up |
| `cancel` | `days`, optional | Gives up confirmed days, and brings back the holds on standby for them |
| `grant` | `until`, a time | Gives those whom it has challenged until then to answer |

A `hold`, `extend` or `shift` can't line up for a day more than 3,660 days after the event's date.

While a hold owes any answer, a `confirm` or `release` with no `days`, or null, is about exactly the
days that it owes, to anyone. If it owes none but once did, it has to name its days, so an answer
that's late or entered twice is refused. For a hold that has never owed an answer, and for a
`challenge`, no `days` means all of the hold's tentative days from today on.

A hold that isn't first can confirm only if it has been challenged. It's then *committed*: it
challenges those ahead of it in turn, and takes each day that they give up. They need a full time to
answer, so confirming can stop being possible before the deadline. The report then warns "To
confirm, it must do so by TIME", which in JSON is the choice's `confirm_by`. That's the last safe
time. A later `confirm` is still accepted while all those ahead owe somebody an answer, but another
hold can end that at any moment. There's no warning for a day whose safe time has passed, or that
those ahead owe to all of the hold's own challengers. The warning goes by the hold's present
challengers, so confirming can still stop being possible with no warning.

A deadline is an exact instant. If it's 09:00, an answer at 09:00:00 is in time, and one at 09:00:30
is late.

While a challenger may still win all of its days, a challenge from behind for one of them can't fall
due sooner. It's put back to the same deadline, and is refused if that's too late for its own first
day. A challenger that misses a deadline still loses the day. One that commits takes back no time:
what it passes on for a day falls due no sooner than its own running challenge for that day.

### More time to answer

A `grant` moves each of its hold's challenges, direct or passed on, that's still waiting for a
tentative hold's answer and is due before `until` ([example](cases/grant.txt)). That time is taken
as written, even on a closed day. A challenger may grant time again, up to the deadline itself. It's
refused if nobody owes it an answer, if it would give no more time, or if a challenge that would
move asked for a day that begins before `until`.

Challenges from behind still can't fall due before one that may win all of its days. So a `grant`
puts those back to `until` too, and any that wait behind them. It's refused if one of them is
another hold's and is still owed an answer, since that hold has to grant the time first
([example](cases/grant-waiting-behind.txt)), or if `until` is too late for one of their first
days. That has limits:
- **Other challengers' deadlines stand,** so a hold that was given time may still owe an answer
  sooner to someone else, as the report shows.
- Two challengers that each wait behind the other can block each other's grants.
- One that challenges after a grant, or waits on a committed hold, still waits for the granted time.

### Cancellations and standby

Unless the rules say `"cancellations": true`, every confirmation is final, and nobody is on standby.

A `cancel` with no `days`, or null, is about all of the hold's confirmed days from today on. A hold
can't cancel a day that it's *bound* to take, which is one of a challenge that it won in full, or
one that it committed to while it wasn't first. Nor can it while it may still win that challenge.

A hold goes on *standby* for a day that it loses to a confirmation, or asks for while it's taken,
unless one of its stages is taken by a hold that's bound. It has no rank there, and owes no answer.
A `release` may name those days, and one with no `days` gives them up too, unless the hold has ever
owed an answer. A `shift` drops those that it doesn't name. If the hold that has the day becomes
bound, those on standby for it drop off, and neither the report nor a forecast says so.

After a `cancel`, each standby hold whose stages are all free lines up last, as tentative. Turns go
by when each last lined up for the day, or asked for it while it was taken. If there's no room, or
its production already holds one of the stages, it's out. The report's `Standby` says who is
waiting, and `Cancellations` says whom to tell ([example](cases/coming-back.txt)). In JSON they're
`standby` and `cancellations`, which are left out when they're empty.

## The library

Import the modules in src/ by their paths. That only works inside this project, since it isn't a
package that `stet add` can install. This program would go in example/:

```stet
import json
import /src/days { WallTime }
import /src/events { Event }
import /src/holds
import /src/studio { Rules }

const rules_json: Str = embed "rules.json"
const history_json: Str = embed "history.jsonl"

fn main() {
  rules = json.decode_strict<Rules>(rules_json)
  history = history_json.lines().map(line => json.decode_strict<Event>(line))
  now = WallTime.read("2027-02-08T12:00") else panic("that's a time")
  for choice in holds.replay(rules, history, now).choices {
    Console.print("{choice.deadline.hold} must answer by {choice.deadline.due}")
  }
}
```

To take one event at a time, keep a `Book` (src/book.stet), and call its `advance_to` and `apply`.
`outlook.of_action` forecasts any action, such as an answer for only some of the days. It copies the
book, so to try many confirmations or releases in a large one, give it `book.excerpt(hold, days)`.
An answer there has to name its days, which should be among those. One with no `days` is refused.
`outlook.of_silence` gives what's linked to one deadline, and `outlook.of_silences` the whole book.
A forecast leaves out holds that are already on standby, but that of a `cancel` has those that would
come back.

## What's proved, and what's tested

**Proved of the book,** for every action and every passing of time:
- A stage has at most one confirmed hold on a day. A confirmed day is only lost if its own hold
  cancels it, from today on, in a studio that allows that.
- A hold can't cancel a day that it has committed to or is bound to by a win, or one of a challenge
  that it may still win in full.
- A hold is only on standby while another has confirmed one of its stages, and never while that one
  is bound to take the day. It isn't in line meanwhile. It comes back behind everyone in line, and
  those that come back together keep their standby order. Putting them in that order is only tested.
- Nobody gets ahead of a hold that was already in that day's line. So an extension or a shift
  carries no rank onto its new dates.
- A challenge binds its challenger to the days that it names. If it names none, those are all of its
  tentative days from today on. If it has lost none of them, and is first on them all, it's bound to
  take them all. That's proved until its first day is over. If time jumps beyond that in one step,
  as for a report weeks after the last event, it's only tested. While it may still win them all, it
  can't release or shift off any of them.
- A hold only loses its place in line by releasing, canceling or shifting off the day, by missing a
  deadline for it, or because a hold ahead of it on one of its stages is confirmed. An answer at the
  deadline isn't late. A hold that has committed can only lose the day in the last way, and never
  turns tentative while it's in line.
- A hold only commits to a day or is confirmed on it if it has won every day of its challenge, or
  has confirmed the day itself, while it was first or owed an answer. Nobody is confirmed while a
  hold that was ahead of it is still in line.
- Only a hold's own challenge or confirmation sets a deadline for those ahead of it, and only a
  `grant` moves that deadline.
- Answers to a challenge are due by the start of its first day, even after a `grant`. They're due
  later than the challenge was made, unless it's passed on too late for a full time to answer. Then
  they're due at the start of that day.
- A `grant` itself never shortens anyone's time to answer. If it's accepted, each of its hold's
  challenges that's owed an answer, and is due before `until`, becomes due then. Another challenge
  can only move later, to `until`, and only if it's behind a challenger that may still win all of
  its days and was also due before then. It never moves another hold's challenge that's owed an
  answer.
- While a hold is challenging for a day, nothing brings forward the time by which others have to
  answer it for that day, not even its own confirmation.
- A direct challenge's hours are those for its first day on which somebody is ahead. Adding days on
  which nobody is ahead doesn't change its deadline, if it's still accepted.
- A challenger that may still win all of its days never owes an answer for one of them before its
  own deadline, even after a `grant`. A new challenge from behind, direct or passed on, is put back
  to the latest such deadline on its days. It only goes further if it's passed on, to the deadline
  of its own hold's challenge for that day.
- Once a hold has owed an answer, a `confirm` with no `days` takes only days that it owes, and a
  `release` with none gives up its place only on those. It may still gain others by winning a
  challenge, or lose them to a confirmation ahead of it.
- On each day, a hold is in line for all of the stages that it asked for, with one status, or for
  none.
- An action that's refused changes nothing.

**Proved of the report** that `replay` or `Report.of` returns:
- Its orders are the book's lines, with the same holds, productions, ranks and statuses. Each stage
  and day that somebody holds is in just one order, and `Report.order` finds that one. No order has
  anyone beside a confirmed hold.
- Every answer that's owed is listed, with a time that's no later than its deadline.

**Where the proofs stop.** They say what may happen, and mostly not what must: a book that refused
every action, or enforced no deadline, would meet them. They cover calls that return, so they don't
rule out a panic or an endless loop. And they don't say that `replay` gives the book the right
events.

**A hold may not keep all the time that it was given.** The rules above are about its deadline to
each challenger, and it owes its answer by the soonest. A later challenge or commitment
by another challenger can ask for the same day sooner.

**Only tested,** by examples and against a separate slow model, on thousands of random histories
with random rules, closed days, holidays, and productions that have two holds, both with
cancellations and without:
- Which actions are accepted, and that each then does what the table says. That includes that an
  answer with no `days` covers every day that's owed, and that it's refused on an excerpt, or if the
  hold owes none but once did.
- Who goes on standby, in what turn, and who stays, leaves, comes back or is put out. That a hold
  which isn't bound can cancel, and the report's `Standby` and `Cancellations`.
- That a challenge from behind never falls due first on a day that the challenger ahead has
  committed to. The proof covers just the challenges that are made after that challenger's, as
  they're made.
- That a `grant` puts back no more challenges than it has to, and changes no line.
- Which deadlines have a warning, and its hour. Its exact minute is compared with trying each one.
- Whether short notice applies, how a deadline's hours are counted, that it's enforced, and that
  every challenge comes to an end.
- That a report lists no other deadlines, and has the exact time and challenger for each.
- That a commitment is reported for just the days that are still undecided.
- Verdicts, including that a day which goes by undecided counts as lost.
- That confirming, releasing, silence or any other action has just the effects that were forecast,
  and that a deadline's silence shows just what's linked to it.
- That `replay` takes the events in order up to its time, and lists those that were refused.

**Only tested by examples:** the reason for a refusal, the limit of 3,660 days, reading, printing
and the exit codes, ten years of a large studio's history, a ten-year cancellation with 100 holds on
standby, a `grant` that puts back 200 challenges, and the time that a busy studio's forecasts take.
The model has only whole hours, three stages and five days.

**Checked on every call:** `replay` rejects a history that's out of order, and `Book.advance_to`
panics if it's asked to go back in time.
