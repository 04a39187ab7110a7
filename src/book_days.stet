// Which days an event is about. Each action takes those that it names, and has a rule of its own
// for when it names none. An unknown hold is refused before anything else.
part of book

fn Book.days_to_challenge(self, selection: Selection) -> Days {
  claim if succeeds {
    @selects(selection, result) and @has_in_line(selection.hold, result)
  }

  claim if succeeds and selection.days is some(named) { result == named }

  name = selection.hold
  days = selection.days else @days_with_status(name, :tentative)
  @check_in_line(name, days)
  days
}

fn Book.days_to_confirm(self, selection: Selection) -> Days {
  claim if succeeds {
    @has_in_line(selection.hold, result)
      and every day: Date { result.dates.has(day) == @is_answered(selection, day) }
  }

  claim if succeeds and selection.days is some(named) { result == named }

  name = selection.hold
  days = selection.days else @owed_days(name) else @days_with_status(name, :tentative)
  @check_in_line(name, days)
  days
}

// These are chosen as for a confirmation, except that a hold can give up its standby too.
fn Book.days_to_release(self, selection: Selection) -> Days {
  claim if succeeds {
    every day: Date {
      @calendar.on(day).is_on_standby(selection.hold)
        or result.dates.has(day) == @is_answered(selection, day)
    }
      and every day in result.dates {
        day >= @now.date and @calendar.on(day).has_turn(selection.hold)
      }
  }

  claim if succeeds and selection.days is some(named) { result == named }

  name = selection.hold
  days = selection.days else @owed_days(name) else @upcoming_days(name).filter(day => {
    @calendar.on(day).status(name) == :tentative or @calendar.on(day).is_on_standby(name)
  })

  @check_hold_and_days(name, days)
  for day in days.dates {
    if not @calendar.on(day).has_turn(name) { fail Refusal.not_held(day) }
  }

  days
}

fn Book.days_to_cancel(self, selection: Selection) -> Days {
  claim if succeeds { @has_in_line(selection.hold, result) }
  claim if succeeds and selection.days is some(named) { result == named }

  name = selection.hold
  days = selection.days else @days_with_status(name, :confirmed)
  @check_in_line(name, days)
  days
}

// What an answer with no `days` is about. Returns none if the hold has never owed one.
fn Book.owed_days(self, name: Name) -> Days? {
  claim if succeeds { (result is none) == not @has_ever_owed(name) }
  claim if succeeds and result is some(days) {
    every day: Date {
      days.dates.has(day) == (day >= @now.date and @owes_answer_spec(name, day))
    }
  }

  // An excerpt may have left out some of the days. It can only say so of a hold that it knows, and
  // refuses any other as unknown.
  @check_is_known(name)
  if @is_excerpt { fail Refusal.excerpt_needs_days }

  owed = @upcoming_days(name).filter(day => @owes_answer(name, day))
  if not owed.is_empty() { return owed }

  // The answer may be meant for a challenge that's over, and so not for the rest of the shoot.
  if @have_owed.has(name) { fail Refusal.needs_days }
  none
}

// The days from today on for which a hold is in line with this status.
fn Book.days_with_status(self, name: Name, status: Status) -> Days {
  @upcoming_days(name).filter(day => @calendar.on(day).status(name) == status)
}

// The days for which a hold is in line or on standby, from today on.
fn Book.upcoming_days(self, name: Name) -> Days {
  claim if succeeds {
    every day: Date {
      result.dates.has(day) == (day >= @now.date and @calendar.on(day).has_turn(name))
    }
  }

  @entry(name).requested.filter(day => day >= @now.date and @calendar.on(day).has_turn(name))
}

// Whether a hold is in line for each of these days, and none has passed.
spec fn Book.has_in_line(self, name: Name, days: Days) -> Bool {
  every day in days.dates { day >= @now.date and @calendar.on(day).has(name) }
}

fn Book.check_in_line(self, name: Name, days: Days) {
  claim if succeeds { @has_in_line(name, days) }

  @check_hold_and_days(name, days)
  for day in days.dates {
    if not @calendar.on(day).has(name) { fail Refusal.not_held(day) }
  }
}

// An event needs a hold that's known and some days, of which none has passed.
fn Book.check_hold_and_days(self, name: Name, days: Days) {
  claim if succeeds {
    every day in days.dates { day >= @now.date }
  }

  @check_is_known(name)
  first_day = days.dates.first() else fail Refusal.no_days
  if first_day < @now.date { fail Refusal.past(first_day) }
}
