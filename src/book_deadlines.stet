// When the answers to a new challenge are due.
part of book

// When those ahead of a hold would have to answer, if it challenged for these days now.
fn Book.direct_deadline(self, name: Name, days: Days) -> WallTime {
  claim if succeeds {
    @is_due_for_challenge(name, days, result)
      and not days.dates.is_empty()
      and every day in days.dates { result <= WallTime.start_of(day) }
  }

  // A free day doesn't choose the hours, or adding one could force short notice on a far day.
  contested = days.dates.first_where(day => not @calendar.on(day).is_first(name))
    else fail Refusal.nobody_ahead
  first_day = days.dates[0]
  var deadline = @rules.deadline(@now, contested) else fail Refusal.too_late(first_day)
  spec usual = deadline
  for at, day in days.dates {
    invariant @is_put_back(usual, name, days.dates[..at], deadline)

    deadline = @put_back(deadline, ahead => ahead.goes_before(@calendar, name, day))
  }

  if deadline > WallTime.start_of(first_day) { fail Refusal.too_late(first_day) }
  prove every day in days.dates { day >= contested or @calendar.on(day).is_first(name) }
  prove @is_put_back(usual, name, days.dates, deadline)
  deadline
}

// When those ahead of a hold would have to answer, if it committed to this day now.
fn Book.passed_on_deadline(self, name: Name, day: Date) -> WallTime {
  claim if succeeds {
    @owes_answer_spec(name, day)
      and @is_due_for_commitment(name, day, result)
      and result <= WallTime.start_of(day)
  }

  if not @owes_answer(name, day) { fail Refusal.not_first(day) }
  if @rules.deadline(@now, day) is some(usual) {
    // It waits for the hold's own challenge too, or committing could take back time that it gave.
    return @put_back(usual, other => {
      other.goes_before(@calendar, name, day) or other.presses(name, day)
    })
  }

  // It's too late to ask anyone new, but those who already owe an answer need no more time. No
  // challenge for this day falls due after it begins, so there's nothing to wait for either.
  if @has_unasked_ahead(name, day) { fail Refusal.too_late(day) }
  WallTime.start_of(day)
}

// Whether a tentative hold that's ahead of this one owes no answer for the day.
fn Book.has_unasked_ahead(self, name: Name, day: Date) -> Bool {
  @calendar.on(day).undecided_ahead_of(name).any(other => not @owes_answer(other, day))
}

// The latest of `usual` and the deadlines of the challenges that a new one has to wait for.
fn Book.put_back(self, usual: WallTime, waits_for: pure fn(Challenge) -> Bool) -> WallTime {
  claim result >= usual
  claim every running in @challenges { not waits_for(running) or running.deadline <= result }
  claim result == usual
    or any running in @challenges { waits_for(running) and running.deadline == result }

  var deadline = usual
  for running in @challenges {
    if running.deadline > deadline and waits_for(running) { deadline = running.deadline }
  }

  deadline
}
