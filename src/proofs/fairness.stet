// Why every hold has a fair chance to answer.
part of book

// Adding days on which nobody is ahead of a challenger doesn't change the time to answer.
pub proof fn free_days_change_no_deadline(book: Book, plain: Challenge, padded: Challenge) {
  require plain.kind is :direct and padded.kind is :direct and plain.hold == padded.hold
  require book.may_start(plain) and book.may_start(padded)
  require every day in plain.days.dates { padded.days.dates.has(day) }
  require every day in padded.days.dates {
    plain.days.dates.has(day) or book.calendar.on(day).is_first(padded.hold)
  }

  claim padded.deadline == plain.deadline

  spec name = plain.hold
  prove every day in padded.days.dates {
    every ahead in book.challenges {
      not ahead.goes_before_spec(book.calendar, name, day) or plain.days.dates.has(day)
    }
  }

  prove every a in plain.days.dates {
    every b in padded.days.dates {
      if book.is_first_contested(name, plain.days, a)
          and book.is_first_contested(name, padded.days, b) {
        a == b
      }
    }
  }

  prove every usual: WallTime {
    if book.is_put_back(usual, name, plain.days.dates, plain.deadline)
        and book.is_put_back(usual, name, padded.days.dates, padded.deadline) {
      padded.deadline == plain.deadline
    }
  } by {
    put_back_alike(book, usual, plain, padded)
  }
}

proof fn put_back_alike(book: Book, usual: WallTime, plain: Challenge, padded: Challenge) {
  require every day in plain.days.dates { padded.days.dates.has(day) }
  require every day in padded.days.dates {
    every ahead in book.challenges {
      not ahead.goes_before_spec(book.calendar, plain.hold, day) or plain.days.dates.has(day)
    }
  }

  claim if book.is_put_back(usual, plain.hold, plain.days.dates, plain.deadline)
      and book.is_put_back(usual, plain.hold, padded.days.dates, padded.deadline) {
    padded.deadline == plain.deadline
  }
}

// Nobody is asked anything new, and no challenger gets a lost day back.
proof fn time_brings_no_overtaking(was: Book, now: Book) {
  require now.continues(was) and now.calendar.is_thinned_from(was.calendar)
  claim if was.has_no_overtaking() { now.has_no_overtaking() }
}

// A new challenge is put back to those ahead of it, and a hold that has already been asked for a
// day can't challenge for it. A grant puts back those behind along with its own.
proof fn actions_bring_no_overtaking(was: Book, now: Book, action: Action) {
  require if action is :grant(request) {
    now.has_granted(was, request)
  } else {
    now.keeps_deadlines_of(was) and now.starts_only_for(was, action)
  }

  require now.calendar.is_fair_after(was.calendar)
  claim if was.is_orderly() { now.has_no_overtaking() }

  if not was.is_orderly() or action is :grant(_) { return }
  prove every mine in now.challenges {
    every other in now.challenges {
      every day in mine.days.dates {
        if mine.is_intact_spec() and other.asks_spec(now.calendar, mine.hold, day) {
          mine.deadline <= other.deadline
        }
      }
    }
  } by {
    falls_due_first(was, now, action, mine, other, day)
  }
}

proof fn falls_due_first(
  was: Book,
  now: Book,
  action: Action,
  mine: Challenge,
  other: Challenge,
  day: Date,
) {
  require now.keeps_deadlines_of(was) and now.starts_only_for(was, action)
  require now.calendar.is_fair_after(was.calendar) and was.is_orderly()
  require now.challenges.has(mine) and now.challenges.has(other) and mine.days.dates.has(day)
  claim if mine.is_intact_spec() and other.asks_spec(now.calendar, mine.hold, day) {
    mine.deadline <= other.deadline
  }

  if not (mine.is_intact_spec() and other.asks_spec(now.calendar, mine.hold, day)) { return }
  prove other.days.dates.has(day)
  prove was.calendar.on(day).has(other.hold)
  prove now.calendar.on(day).is_fair_after(was.calendar.on(day))
  prove was.calendar.on(day).is_ahead_spec(mine.hold, other.hold)
  prove was.calendar.on(day).is_tentative(mine.hold)
  prove mine.hold != other.hold
  if any earlier in was.challenges { other.continues(earlier) } {
    prove was.owes_answer_spec(mine.hold, day)
    prove any earlier in was.challenges { mine.continues(earlier) }
  } else {
    prove was.may_start(other) and can_start(action, other)
    prove any earlier in was.challenges { mine.continues(earlier) }
    prove every ahead in was.challenges {
      not ahead.goes_before_spec(was.calendar, other.hold, day) or ahead.deadline <= other.deadline
    }
  }
}

// A hold's second challenge for a day can only be passed on, and that waits for its first.
proof fn actions_take_back_no_time(was: Book, now: Book, action: Action) {
  require if action is :grant(request) {
    now.follows_grant(was, request)
  } else {
    now.keeps_deadlines_of(was)
  }

  claim now.takes_back_no_time(was)
}
