# Stage holds and challenges

This program tells a studio who stands where on each of its soundstages, and who must commit or step
aside. Productions reserve dates tentatively, and line up as first hold, second hold and so on. A
lower hold can *challenge*, which makes those ahead of it confirm or release by a deadline. You give
the program the studio's rules and the history of what has happened. It reports the order for every
day, the running deadlines, and what each answer would lead to. It's a library with a small command.

## Running it

Build the command, and give it the example's rules and history:

    stet build
    tmp/main example/rules.json example/history.jsonl

It prints [example/report.txt](example/report.txt), which includes this:

    pilot must answer feature by 2027-02-09T15:00 for 2027-03-02..2027-03-03
      If it confirms:
        pilot is confirmed on 2027-03-02..2027-03-03
        feature is out on 2027-03-02..2027-03-03
        advert is hold 1 on 2027-03-03
        feature wins only 2027-03-04 of 2027-03-02..2027-03-04, and isn't bound

The report is as of the last event. Add `--at 2027-02-10T09:00` to choose another time, or `--json`
to get JSON. A history of `-` is read from standard input. Each file in cases/ is another example
with its report, which you can run as in `sh cases/grant.txt`.

An event that breaks a rule is skipped and listed, and the exit code is then 1. The code is 2 if the
input can't be read or isn't in order of time, and 3 if the output was lost.

### The input

Times are on the studio's own clock, as in `2027-02-01T09:00`. Days are dates and ranges, as in
`"2027-03-01..2027-03-05, 2027-03-08"`. A hold can't line up for a day more than 3,660 days ahead.

The rules are one JSON object ([example](example/rules.json)). Only the first two fields are
required.

| Field | Meaning |
|-|-|
| `stages` | The stages' names |
| `answer_hours` | How long a challenged hold has to answer |
| `short_notice` | Other `answer_hours`, if the first challenged day with somebody ahead is at most `within_days` away |
| `closed_weekdays`, `holidays` | Days whose hours don't count toward a deadline. They can still be held |
| `max_holds` | How many holds may line up for one stage on one day |
| `cancellations` | If `true`, a hold may cancel a confirmed day, and those behind it wait on standby |

The history has one JSON event on each line ([example](example/history.jsonl)). Each has its time in
`at`, a hold's name in `hold`, and one of these in `do`.

| `do` | Other fields | What the hold does |
|-|-|-|
| `hold` | `production`, `stages`, `days` | It lines up last for those days, and needs all of the stages together |
| `extend` | `days` | It lines up last for more days |
| `shift` | `days` | It moves to those days, and keeps its rank on any that it already had |
| `challenge` | `days`, optional | It makes everyone ahead of it confirm or release |
| `confirm` | `days`, optional | It takes the days, and the holds behind it leave the line |
| `release` | `days`, optional | It gives the days up |
| `cancel` | `days`, optional | It gives up days that it has confirmed |
| `grant` | `until`, a time | It gives those whom it has challenged until then to answer |

### The library

Import the modules in src/ by their paths. That only works inside this project, since it isn't a
package that `stet add` can install. Save this as example/deadlines.stet, and run it with
`stet run example/deadlines.stet`:

```stet
import json
import /src/days { WallTime }
import /src/events { Event }
import /src/holds
import /src/studio { Rules }

const rules_json: Str = embed "rules.json"
const history_json: Str = embed "history.jsonl"

fn main() {
  rules = json.decode_strict<Rules>(rules_json)
  history = history_json.lines().map(line => json.decode_strict<Event>(line))
  now = WallTime.read("2027-02-08T12:00") else panic("that's a time")
  for choice in holds.replay(rules, history, now).choices {
    Console.print("{choice.deadline.hold} must answer by {choice.deadline.due}")
  }
}
```

To take one event at a time, keep a `Book` (src/book.stet), and call its `advance_to` and `apply`.
`outlook.of_silence` forecasts one deadline's passing, and `outlook.of_silences` does that for the
whole book. `outlook.of_action` forecasts any action. It copies the book, so to try many answers in
a large one, give it `book.excerpt(hold, days)`. An answer there has to name its days, which should
be among those.

## The finer rules

[NOTES.md](NOTES.md) has the small print, such as which reason a refusal gives.

### Challenges

Every tentative hold that's ahead of a challenger owes it an *answer*, which is a `confirm` or a
`release`. A hold that several challengers ask for one day owes its answer by the soonest deadline,
and silence loses it the day. A deadline is an exact instant, so if it's 09:00, an answer at
09:00:30 is late ([example](cases/exact-deadline.txt)). A challenge is refused if the time to answer
wouldn't be over when its first day begins.

Each day is won by itself, and one that goes by undecided is lost. A challenger that wins every day
is confirmed, and is *bound* to take them, which means that it can never cancel them. One that wins
only some stays first on those, and isn't bound.

A challenge that a hold makes with `challenge` is called *direct*. It's *intact* until it loses a
day, and meanwhile the challenger can't release, cancel or shift off any of its days. Nor can a
challenge from behind for one of them fall due sooner. That one is *put back* to the same deadline,
or refused if that's too late for its own first day.

### Confirming from behind

A hold that isn't first can confirm only if it has been challenged. It's then *committed*, and the
challenge is *passed on*: the hold challenges those ahead of it in turn, and is bound to each day
that they give up. If it was already challenging for a day, the new deadline is no sooner than that
one.

Those ahead need a full time to answer, so confirming can stop being possible before the deadline.
The report then warns "To confirm, it must do so by TIME", which is `confirm_by` in JSON. A later
`confirm` is still accepted while every tentative hold ahead owes somebody an answer, but that can
end at any moment. The warning goes by the hold's present challengers, so confirming can still stop
being possible with no warning ([example](cases/warning-missed.txt)).

### Events that name no days

While a hold owes any answer, a `confirm` or `release` with no `days`, or null, is about exactly the
days that it owes, to anyone. If it owes none but once did, it has to name its days, so an answer
that's late or entered twice is refused. If it has never owed one, the event is about all of its
tentative days from today on, as a `challenge` with no `days` always is. A `cancel` with none is
about its confirmed days from today on.

### More time to answer

A `grant` moves each of its hold's challenges, direct or passed on, that's still owed an answer and
is due before `until` ([example](cases/grant.txt)). That time is taken as written, even on a closed
day. A challenger may grant time again, up to the deadline itself. A grant is refused if nobody owes
the hold an answer, if it would give no more time, or if a challenge that would move asked for a day
that begins before `until`.

If a challenge that moves is intact, those behind it that would fall due sooner are put back too,
and so on down the line. The grant is refused if one of those is another hold's and is still owed an
answer, since that hold has to grant the time first ([example](cases/grant-waiting-behind.txt)). So
two challengers that each wait behind the other can block each other's grants. No other deadline
moves, so a hold that was given time may still owe an answer sooner to someone else.

### Cancellations and standby

Unless the rules say `"cancellations": true`, every confirmation is final. Otherwise a hold may
cancel any confirmed day that it isn't bound to take, and that isn't in its intact challenge.

Where cancellations are allowed, a hold goes on *standby* for a day that it loses to a confirmation,
or asks for while it's taken. It has no rank there, and owes no answer. There's no standby behind a
hold that's bound, so a hold drops off standby with no word when the one that has the day becomes
bound ([example](cases/standby-dropped.txt)). A hold can also leave standby by a `release`, or by a
`shift` to other days. A `release` with no `days` includes its standby, unless it has ever owed an
answer.

After a `cancel`, each standby hold whose stages are all free lines up last, as tentative. Turns go
by when each last lined up for the day, or asked for it while it was taken. A hold is out if there's
no room, or if its production already holds one of the stages. The report's `Standby` says who is on
standby, and `Cancellations` says whom to tell ([example](cases/coming-back.txt)). In JSON they're
`standby` and `cancellations`, which are left out when they're empty.

## What's proved, and what's only tested

The *book* is the library's record of who holds what. These rules are **proved of the book,** for
every action and every passing of time:
- A stage has at most one confirmed hold on a day. A confirmed day is only lost if its own hold
  cancels it, from today on, in a studio that allows that. It can't cancel a day that it's bound to
  take, or one of its intact challenge.
- On each day, a hold is in line for all of its stages, with one status, or for none.
- Nobody gets ahead of a hold that was already in that day's line. So an extension or a shift
  carries no rank onto its new dates.
- A hold only loses its place by giving up the day, by missing a deadline for it, or because a hold
  ahead of it is confirmed. An answer at the deadline isn't late. A committed hold can only lose the
  day in the last way, and never turns tentative while it's in line.
- A hold only commits to a day or is confirmed on it by winning its whole challenge, or by its own
  `confirm` while it's first or owes an answer. Nobody is confirmed while a hold that was ahead of
  it is still in line.
- A challenge is for the days that it names, or else for all of its hold's tentative days from today
  on. While it's intact, the challenger can't release or shift off them, and once it's first on them
  all, it's bound. That last part is proved until its first day is over, and only tested if time
  jumps beyond that in one step.
- Only a hold's own challenge or confirmation sets a deadline for those ahead of it, and only a
  `grant` moves that deadline. While the hold is challenging for a day, nothing brings forward the
  time by which others have to answer it for that day.
- Answers are due by the start of a challenge's first day. They're due later than it was made,
  unless it's passed on too late for a full time to answer, when they're due as that day starts.
- A direct challenge's hours are those for its first day on which somebody is ahead. Adding days on
  which nobody is ahead doesn't change its deadline, if it's still accepted.
- A hold never owes an answer for a day of its intact challenge before that challenge's deadline. A
  new challenge from behind is put back to the latest such deadline on its days. It only goes
  further if it's passed on, to the deadline of its own hold's challenge for that day.
- A `grant` never shortens anyone's time to answer. If it's accepted, each of its hold's challenges
  that's owed an answer, and is due before `until`, becomes due then. Another challenge can only
  move later, to `until`, and only if it's owed no answer and is behind an intact one that was also
  due before then.
- Once a hold has owed an answer, its `confirm` or `release` with no `days` takes or gives up its
  place only on days that it owes. It may still gain others by winning a challenge, or lose them to
  a confirmation ahead of it.
- A hold is only on standby while another has confirmed one of its stages, and never while that one
  is bound. It isn't in line meanwhile, and comes back behind everyone who is. Those that come back
  together keep their standby order. Putting them in that order is only tested.
- An action that's refused changes nothing.

These are **proved of the report** that `replay` or `Report.of` returns:
- Its orders are the book's lines, with the same holds, productions, ranks and statuses. Each stage
  and day that somebody holds is in just one order, which `Report.order` finds. No order has anyone
  beside a confirmed hold.
- Every answer that's owed is listed, with a time that's no later than its deadline.

**The proofs have limits.** They say what may happen, and mostly not what must, so a book that
refused every action or enforced no deadline would meet them. They don't rule out a panic or an
endless loop. And they're about the deadline to each challenger, so a hold can still lose time when
another challenger asks for the same day sooner.

The rest is **only tested.** These are tried on thousands of random histories, mostly against a
separate slow model that has only whole hours, three stages and five days:
- The book accepts the right actions, and each does what's described above. An answer with no `days`
  covers every day that's owed.
- The right holds go on standby, in the right turn, and come back or are put out.
- A deadline's hours are counted correctly, with or without short notice, and it's enforced. Every
  challenge comes to an end, with the right verdict.
- A challenge from behind never falls due first, even on a day that the challenger ahead has
  committed to. A `grant` puts back no more challenges than it has to, and changes no line.
- A report has the right deadlines, challengers, warnings, commitments, standby and cancellations.
- Each answer, silence or other action has just the effects that were forecast.
- `replay` takes the events in order up to its time, and lists those that were refused.

Only examples test the reasons for refusals, the limit of 3,660 days, reading, printing, the exit
codes, and large or busy studios.

Two things are **checked on every call:** `replay` rejects a history that's out of order, and
`Book.advance_to` panics if it's asked to go back in time.
