// Which days an event is about.
part of book

// With no `days`, a confirmation or a release is about those that the hold owes, if it owes any.
fn Book.answered_days(self, selection: Selection, with_standby: Bool = false) -> Days {
  claim if succeeds {
    every day: Date {
      (with_standby and @calendar.on(day).is_on_standby(selection.hold))
        or result.dates.has(day) == @is_answered(selection, day)
    } and every day in result.dates { day >= @now.date }
  }

  if selection.days is none {
    owed = @upcoming_days(selection.hold).filter(day => @owes_answer(selection.hold, day))
    if @is_excerpt { fail Refusal.excerpt_needs_days }  // It may owe days that were left out.
    if not owed.is_empty() { return owed }

    // It may be meant for a challenge that's over, and so not for the rest of the shoot.
    if @ever_asked.has(selection.hold) { fail Refusal.needs_days }
  }

  @selected_days(selection, :tentative, with_standby)
}

// The days that a selection names, or else those from today on that the hold has with this status.
// Its days on standby only count as its own `with_standby`.
fn Book.selected_days(
  self,
  selection: Selection,
  status: Status = :tentative,
  with_standby: Bool = false,
) -> Days {
  claim if succeeds {
    every day: Date {
      if with_standby and @calendar.on(day).is_on_standby(selection.hold) {
        not result.dates.has(day) or day >= @now.date
      } else {
        (not result.dates.has(day) or (day >= @now.date and @calendar.on(day).has(selection.hold)))
          and (status is not :tentative or result.dates.has(day) == @is_selected(selection, day))
      }
    }
  }

  claim if succeeds and selection.days is some(named) { result == named }

  name = selection.hold
  upcoming = @upcoming_days(name)
  days = selection.days else upcoming.filter(day => {
    line = @calendar.on(day)
    line.status(name) == status or (with_standby and line.is_on_standby(name))
  })

  if days.is_empty() { fail Refusal.no_days }
  for day in days.dates {
    if day < @now.date { fail Refusal.past(day) }
    if with_standby and @calendar.on(day).is_on_standby(name) { continue }
    if not @calendar.on(day).has(name) { fail Refusal.not_held(day) }
  }

  days
}

// The days for which a hold is in line or on standby, from today on.
fn Book.upcoming_days(self, name: Name) -> Days {
  claim if succeeds {
    every day: Date {
      result.dates.has(day) == (day >= @now.date and @calendar.on(day).has_turn(name))
    }
  }

  @entry(name).requested.filter(day => day >= @now.date and @calendar.on(day).has_turn(name))
}
