// The terms in which the book's claims are written, by subject. None of this is run. Where a term
// takes `was`, that's the book as it stood before an action, or before time passed.
part of book

// ---- What an event asks for ----

// Whether a selection is about this day. With no `days`, it's about each day from today on that the
// hold has tentatively.
pub spec fn Book.is_selected(self, selection: Selection, day: Date) -> Bool {
  if selection.days is some(named) { return named.dates.has(day) }
  day >= @now.date and @calendar.on(day).is_tentative(selection.hold)
}

pub spec fn Book.selects(self, selection: Selection, days: Days) -> Bool {
  every day: Date { days.dates.has(day) == @is_selected(selection, day) }
}

// Whether a confirmation or a release is about this day. With no `days`, it's about those from
// today on that the hold owes, if it has ever owed any.
pub spec fn Book.is_answered(self, selection: Selection, day: Date) -> Bool {
  if selection.days is none and @has_ever_owed(selection.hold) {
    return day >= @now.date and @owes_answer_spec(selection.hold, day)
  }

  @is_selected(selection, day)
}

// Whether an action asks to give up this hold's day, in the way that its status calls for.
pub spec fn Book.gives_up(self, action: Action, name: Name, day: Date) -> Bool {
  if @calendar.on(day).is_confirmed(name) { return @cancels(action, name, day) }
  day >= @now.date and match action {
    :release(asked) => asked.hold == name and @is_answered(asked, day)
    :shift(asked) => asked.hold == name and not asked.days.dates.has(day)
    else => false
  }
}

// Whether an action asks to cancel this hold's day, in a studio that allows that.
pub spec fn Book.cancels(self, action: Action, name: Name, day: Date) -> Bool {
  @rules.cancellations
    and day >= @now.date
    and action is :cancel(asked)
    and asked.hold == name
    and if asked.days is some(named) { named.dates.has(day) }
}

// Whether an action confirms this hold's day, on which it's first or has been challenged.
pub spec fn Book.may_take(self, action: Action, name: Name, day: Date) -> Bool {
  action is :confirm(asked)
    and asked.hold == name
    and @is_answered(asked, day)
    and @may_promise(name, day)
}

pub spec fn Book.may_promise(self, name: Name, day: Date) -> Bool {
  opaque
  @calendar.on(day).is_first(name) or @owes_answer_spec(name, day)
}

// ---- Which stages a hold needs ----

// Whether the book has a hold of this name, which needs just these stages.
pub spec fn Book.needs(self, name: Name, stages: [Name]) -> Bool {
  @holds.get(name) is some(entry) and entry.hold.stages == stages
}

pub spec fn Book.keeps_needs_of(self, was: Book) -> Bool {
  every name, entry in was.holds { @needs(name, entry.hold.stages) }
}

// ---- Who has owed an answer ----

pub spec fn Book.has_ever_owed(self, name: Name) -> Bool {
  @have_owed.has(name) or any day: Date { day >= @now.date and @owes_answer_spec(name, day) }
}

// Whether each hold that owes an answer is known to have owed one.
pub spec fn Book.knows_who_owes(self) -> Bool {
  opaque
  every name: Name {
    every day: Date { not @owes_answer_spec(name, day) or @have_owed.has(name) }
  }
}

// The book has forgotten nobody who had owed an answer in `was`, and has missed nobody since.
pub spec fn Book.keeps_record_of(self, was: Book) -> Bool {
  (every name in was.have_owed { @have_owed.has(name) })
    and if was.is_orderly() and was.knows_who_owes() { @knows_who_owes() }
}

// ---- Who wins a day, and is bound to take it ----

// Whether a hold has an intact challenge that asks for this day, among others.
pub spec fn Book.has_intact_challenge(self, name: Name, day: Date) -> Bool {
  any running in @challenges {
    running.hold == name and running.is_intact_spec() and running.days.dates.has(day)
  }
}

// Whether a hold is bound to these days, or has an intact challenge for just them.
pub spec fn Book.is_bound_or_intact(self, name: Name, days: Days) -> Bool {
  @calendar.has_bound(name, days) or any running in @challenges {
    running.hold == name and running.days == days and running.is_intact_spec()
  }
}

// Each challenge that was intact in `was` still is, unless it has lost a day or won them all.
pub spec fn Book.keeps_intact_challenges_of(self, was: Book, today: Date) -> Bool {
  every earlier in was.challenges {
    if earlier.is_intact_spec() and earlier.is_in_the_running(@calendar, today) {
      @is_bound_or_intact(earlier.hold, earlier.days)
    }
  }
}

// Each hold whose challenge was intact in `was`, and that's now first on all of its days, is bound.
pub spec fn Book.has_bound_winners_of(self, was: Book) -> Bool {
  every earlier in was.challenges {
    if earlier.is_intact_spec() and earlier.has_won_all(@calendar, @now.date) {
      @calendar.has_bound(earlier.hold, earlier.days)
    }
  }
}

// Whether a hold has won every day of a challenge that was running in `was`, this one among them.
pub spec fn Book.has_won(self, was: Book, name: Name, day: Date) -> Bool {
  any earlier in was.challenges { earlier.has_won(@calendar, name, day) }
}

// The same, of a challenge that this action made.
pub spec fn Book.has_won_at_once(self, was: Book, action: Action, name: Name, day: Date) -> Bool {
  action is :challenge(asked)
    and asked.hold == name
    and was.is_selected(asked, day)
    and every other: Date {
      not was.is_selected(asked, other) or @calendar.on(other).is_confirmed(name)
    }
}

// Each hold that has been promised a day since `was` has won it.
pub spec fn Book.promises_only_to_winners(self, was: Book) -> Bool {
  every name: Name {
    every day: Date {
      if @calendar.has_new_promise(was.calendar, name, day) { @has_won(was, name, day) }
    }
  }
}

// Each hold that has been promised a day since `was` took it by this action, or has won it.
pub spec fn Book.promises_only_to_takers(self, was: Book, action: Action) -> Bool {
  every name: Name {
    every day: Date {
      if @calendar.has_new_promise(was.calendar, name, day) {
        was.may_take(action, name, day)
          or @has_won(was, name, day)
          or @has_won_at_once(was, action, name, day)
      }
    }
  }
}

// ---- Who loses a day ----

// Each hold that was confirmed in `was` still is, unless it canceled the day by this action, and
// neither was bound to take it nor had an intact challenge for it.
pub spec fn Book.keeps_bookings_of(self, was: Book, action: Action) -> Bool {
  every name: Name {
    every day: Date {
      if was.calendar.on(day).is_confirmed(name) and not @calendar.on(day).is_confirmed(name) {
        was.cancels(action, name, day)
          and not was.calendar.on(day).is_final(name)
          and not was.has_intact_challenge(name, day)
      }
    }
  }
}

// Whether a hold owes an answer for this day, and its deadline is before `time`.
pub spec fn Book.is_late_at(self, time: WallTime, name: Name, day: Date) -> Bool {
  any running in @challenges {
    running.deadline < time and running.asks_spec(@calendar, name, day)
  }
}

// Each hold that has lost a day since `was`, other than to a confirmation ahead of it, missed a
// deadline.
pub spec fn Book.drops_only_the_late(self, was: Book, time: WallTime) -> Bool {
  every name: Name {
    every day: Date {
      if @calendar.has_dropped(was.calendar, name, day) { was.is_late_at(time, name, day) }
    }
  }
}

// Each hold that has lost a day since `was`, other than to a confirmation ahead of it, gave it up
// by this action, and had no intact challenge for it.
pub spec fn Book.drops_only_the_willing(self, was: Book, action: Action) -> Bool {
  every name: Name {
    every day: Date {
      if @calendar.has_dropped(was.calendar, name, day) {
        was.gives_up(action, name, day) and not was.has_intact_challenge(name, day)
      }
    }
  }
}

// ---- Which challenges start, and when they're due ----

// Whether each running challenge is what has become of one in `was`.
pub spec fn Book.continues(self, was: Book) -> Bool {
  every running in @challenges {
    any earlier in was.challenges { running.continues(earlier) }
  }
}

// The same, or else it's new, and its deadline is the one that the rules give.
pub spec fn Book.keeps_deadlines_of(self, was: Book) -> Bool {
  every running in @challenges {
    (any earlier in was.challenges { running.continues(earlier) }) or was.may_start(running)
  }
}

// Whether each running challenge is what has become of one in `was`, or this action can start it.
pub spec fn Book.starts_only_for(self, was: Book, action: Action) -> Bool {
  every running in @challenges {
    (any earlier in was.challenges { running.continues(earlier) }) or can_start(action, running)
  }
}

pub spec fn can_start(action: Action, running: Challenge) -> Bool {
  match action {
    :challenge(asked) => running.kind is :direct and running.hold == asked.hold
    :confirm(asked) => running.kind is :passed_on and running.hold == asked.hold
    else => false
  }
}

// A hold only challenges for days that it has, and directly only for those that it doesn't owe and
// isn't challenging for already.
pub spec fn Book.may_start(self, running: Challenge) -> Bool {
  not running.days.dates.is_empty()
    and (every day in running.days.dates { @calendar.on(day).has(running.hold) })
    and match running.kind {
      :direct => @is_due_for_challenge(running.hold, running.days, running.deadline)
        and every day in running.days.dates {
          not @owes_answer_spec(running.hold, day) and not @is_challenging(running.hold, day)
        }
      :passed_on => every day in running.days.dates {
        @is_due_for_commitment(running.hold, day, running.deadline)
      }
    }
}

pub spec fn Book.is_challenging(self, name: Name, day: Date) -> Bool {
  any running in @challenges { running.presses_spec(name, day) }
}

// The hours are those for the first of these days on which somebody is ahead.
pub spec fn Book.is_due_for_challenge(self, name: Name, days: Days, deadline: WallTime) -> Bool {
  opaque
  any contested in days.dates {
    @is_first_contested(name, days, contested)
      and @rules.deadline(@now, contested) is some(usual)
      and @is_put_back(usual, name, days.dates, deadline)
  }
}

pub spec fn Book.is_first_contested(self, name: Name, days: Days, contested: Date) -> Bool {
  not @calendar.on(contested).is_first(name)
    and every day in days.dates { day >= contested or @calendar.on(day).is_first(name) }
}

// It's the latest of the usual deadline and those of the challenges that it has to wait for. If
// it's too late for a full time to answer, the usual one is the start of the day.
pub spec fn Book.is_due_for_commitment(self, name: Name, day: Date, deadline: WallTime) -> Bool {
  opaque
  usual = @rules.deadline(@now, day) else WallTime.start_of(day)
  usual <= deadline
    and (every other in @challenges {
      not other.delays_commitment(@calendar, name, day) or other.deadline <= deadline
    })
    and (deadline == usual or any other in @challenges {
      other.deadline == deadline and other.delays_commitment(@calendar, name, day)
    })
}

// Whether `deadline` is the latest of `usual` and those of the challenges that this hold would
// otherwise overtake on these days.
pub spec fn Book.is_put_back(
  self,
  usual: WallTime,
  name: Name,
  days: [Date],
  deadline: WallTime,
) -> Bool {
  usual <= deadline
    and (every ahead in @challenges {
      every day in days {
        not ahead.goes_before_spec(@calendar, name, day) or ahead.deadline <= deadline
      }
    })
    and (deadline == usual or any ahead in @challenges {
      ahead.deadline == deadline
        and any day in days { ahead.goes_before_spec(@calendar, name, day) }
    })
}

// ---- What a grant may move ----

// Whether each running challenge is what has become of one in `was`, and is due when this grant
// says.
pub spec fn Book.follows_grant(self, was: Book, request: Grant) -> Bool {
  every running in @challenges {
    any earlier in was.challenges {
      running.continues(Challenge { ..earlier, deadline: running.deadline })
        and was.may_grant(request, earlier, running.deadline)
    }
  }
}

// A challenge that's due before `until` becomes due then, if it's the hold's own and somebody owes
// it an answer. Any other can only do so if it's owed none, and is behind an intact one that's also
// due before then.
pub spec fn Book.may_grant(self, request: Grant, running: Challenge, deadline: WallTime) -> Bool {
  if running.deadline >= request.until { return deadline == running.deadline }
  if running.asks_anyone_spec(@calendar) {
    return deadline == if running.hold == request.hold { request.until } else { running.deadline }
  }

  deadline == running.deadline
    or (deadline == request.until and any ahead in @challenges {
      ahead.deadline < request.until and ahead.holds_up_spec(@calendar, running)
    })
}

// Whenever a hold would be late with an answer, it would have been in `was` too.
pub spec fn Book.hurries_nobody(self, was: Book) -> Bool {
  every time: WallTime {
    every name: Name {
      every day: Date {
        not @is_late_at(time, name, day) or was.is_late_at(time, name, day)
      }
    }
  }
}

// Each other hold's challenge that's owed an answer is due when it was in `was`.
pub spec fn Book.delays_only(self, was: Book, granter: Name) -> Bool {
  every running in @challenges {
    if running.hold != granter and running.asks_anyone_spec(@calendar) {
      any earlier in was.challenges { running.continues(earlier) }
    }
  }
}

// ---- Nobody takes back time, or overtakes ----

// Whether a hold has a challenge for this day that's due by `time`.
pub spec fn Book.is_challenging_by(self, time: WallTime, name: Name, day: Date) -> Bool {
  any running in @challenges { running.presses_spec(name, day) and running.deadline <= time }
}

// No hold that was challenging for a day in `was` has a challenge for it that's due any sooner.
pub spec fn Book.takes_back_no_time(self, was: Book) -> Bool {
  every running in @challenges {
    every day in running.remaining.dates {
      if was.is_challenging(running.hold, day) {
        was.is_challenging_by(running.deadline, running.hold, day)
      }
    }
  }
}

// While a hold's challenge is intact, it owes no answer for one of those days before its deadline.
pub spec fn Book.has_no_overtaking(self) -> Bool {
  every mine in @challenges {
    every other in @challenges {
      every day in mine.days.dates {
        if mine.is_intact_spec() and other.asks_spec(@calendar, mine.hold, day) {
          mine.deadline <= other.deadline
        }
      }
    }
  }
}

// Whether each challenger is still in line for its remaining days.
pub spec fn Book.has_challengers_in_line(self) -> Bool {
  every running in @challenges {
    every day in running.remaining.dates { @calendar.on(day).has(running.hold) }
  }
}

// This is true of a new book, and both time and actions keep it true.
pub spec fn Book.is_orderly(self) -> Bool { @has_no_overtaking() and @has_challengers_in_line() }
