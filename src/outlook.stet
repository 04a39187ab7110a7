// Who owes an answer, and what each answer would lead to. An answer is tried on a copy of the book,
// so a forecast follows the same rules as the real thing.
import time { Date }
import ./book { Book }
import ./challenge { Challenge, Verdict }
import ./change { Change, Position, position_in }
import ./days { Days, WallTime }
import ./events { Action, Refusal }
import ./studio { Name }

// `hold` has to confirm or release `days` by `due`.
pub data Deadline { hold: Name, days: Days, due: WallTime, challenger: Name }

pub type Outcome = accepted(Effects) | refused(Refusal)

pub data Effects { changes: List<Change>, verdicts: List<Verdict>, new_deadlines: List<Deadline> }

// Whether a hold is told to answer for this day, by `time` at the latest.
pub spec fn lists(listed: [Deadline], name: Name, day: Date, time: WallTime) -> Bool {
  any deadline in listed {
    deadline.hold == name and deadline.days.dates.has(day) and deadline.due <= time
  }
}

// Whether every answer that's owed to a challenge is listed.
pub spec fn is_announced(listed: [Deadline], book: Book, running: Challenge) -> Bool {
  every name: Name {
    every day: Date {
      if running.asks_spec(book.calendar, name, day) { lists(listed, name, day, running.deadline) }
    }
  }
}

// The running deadlines, soonest first. If several challenges ask a hold for the same day, that day
// is only listed under the soonest.
pub fn deadlines(book: Book) -> List<Deadline> {
  // Nobody can miss a deadline that isn't listed.
  claim every running in book.challenges { is_announced(result, book, running) }

  var found = List<Deadline>(), listed = Set<(Name, Date)>()
  in_order = book.challenges.sorted_by(running => running.deadline)
  for at, challenge in in_order {
    invariant every done in in_order[..at] { is_announced(found, book, done) }
    invariant every key in listed {
      at > 0 and lists(found, key.0, key.1, in_order[at - 1].deadline)
    }

    var owed = Map<Name, List<Date>>()
    spec was_listed = listed
    for day_at, day in challenge.remaining.dates {
      invariant every key in listed {
        was_listed.has(key) or (owed.get(key.0) is some(dates) and dates.has(key.1))
      }

      invariant every done in challenge.remaining.dates[..day_at] {
        every name: Name {
          if book.calendar.on(done).is_undecided_ahead(name, challenge.hold) {
            listed.has((name, done))
          }
        }
      }

      spec so_far = listed
      ahead = book.calendar.on(day).undecided_ahead_of(challenge.hold)
      for hold_at, hold in ahead {
        invariant every key in so_far { listed.has(key) }
        invariant every name in ahead[..hold_at] { listed.has((name, day)) }
        invariant every key in listed {
          was_listed.has(key) or (owed.get(key.0) is some(dates) and dates.has(key.1))
        }

        if listed.add((hold, day)) { owed.get_or_insert(hold, []).push(day) }
      }
    }

    for hold, dates in owed {
      invariant every done in in_order[..at] { is_announced(found, book, done) }
      invariant every key in was_listed { lists(found, key.0, key.1, challenge.deadline) }
      invariant every name, days in owed {
        _rest.has(name) or every day in days { lists(found, name, day, challenge.deadline) }
      }

      days = Days.of(dates)
      found.push(Deadline { hold, days, due: challenge.deadline, challenger: challenge.hold })
    }

    prove every key in listed { lists(found, key.0, key.1, challenge.deadline) }
    prove is_announced(found, book, challenge)
  }

  found
}

// What would happen if this action were taken now.
pub fn of_action(book: Book, action: Action) -> Outcome {
  var after = copy book
  after.apply(action) catch refusal { return :refused(refusal) }
  :accepted(effects(book, after))
}

// What would happen to all that's linked to this deadline, if it passed with no word from anybody.
// If it has already passed, nothing more would.
pub fn of_silence(book: Book, deadline: Deadline) -> Effects {
  copy of_silences(book.excerpt(deadline.hold, deadline.days), [deadline.due])[deadline.due]
}

// The same for the whole book, at each of these times. One copy of it goes through them all, since
// starting afresh for each would enforce all of the earlier deadlines again.
pub fn of_silences(book: Book, times: [WallTime]) -> Map<WallTime, Effects> {
  var after = copy book, found = Map<WallTime, Effects>()
  for due in times.sorted() {
    if found.has(due) { continue }
    if due >= after.now { after.advance_to(just_after(due)) }
    found[due] = effects(book, after)
  }

  found
}

fn just_after(due: WallTime) -> WallTime {
  moment = due.date.at(due.time) + 1ms
  WallTime { date: time.date(moment), time: time.time_of_day(moment) }
}

fn effects(before: Book, after: Book) -> Effects {
  Effects {
    changes: changes(before, after),
    verdicts: copy after.verdicts[before.verdicts.size..],
    new_deadlines: new_deadlines(before, after),
  }
}

// This goes day by day, since a challenger that leaves can regroup days that were already owed.
fn new_deadlines(before: Book, after: Book) -> List<Deadline> {
  var known = Map<(Name, Date), WallTime>()
  for deadline in deadlines(before) {
    for day in deadline.days.dates { known[(deadline.hold, day)] = deadline.due }
  }

  deadlines(after).filter_map(deadline => {
    days = deadline.days.filter(day => known.get((deadline.hold, day)) != deadline.due)
    if days.is_empty() { none } else { Deadline { ..deadline, days } }
  })
}

// A hold that was on standby already is left out, unless it comes back into line.
fn changes(before: Book, after: Book) -> List<Change> {
  var moved = Map<Position, List<Date>>()
  for day in Days.of(before.calendar.days().dates + after.calendar.days().dates).dates {
    was = before.calendar.on(day)
    now = after.calendar.on(day)
    if was == now { continue }
    for name in Set.of((was.places + now.places + now.standby).map(place => place.hold.name)) {
      position = position_in(now, name)
      if position != position_in(was, name) { moved.get_or_insert(position, []).push(day) }
    }
  }

  change.gather(moved)
}
