// Why a hold may not line up for a day, or give it up. Each check fails with the first reason.
part of book

// About ten years. A day beyond that is likely to be a mistyped year.
const max_days_ahead = 3660

fn Book.check_may_join(self, hold: Hold, day: Date) {
  line = @calendar.on(day)
  if line.has(hold.name) { return }
  if day < @now.date { fail Refusal.past(day) }
  if time.days_between(@now.date, day) > max_days_ahead { fail Refusal.too_far(day) }
  if line.is_taken_from(hold) {
    if line.is_closed_to(hold) { fail Refusal.taken(day) }
    return  // Standby has no limits.
  }

  for stage in hold.stages {
    if line.is_held_by(hold.production, stage) { fail Refusal.held_twice(stage, day) }
    if line.is_full(stage, @rules.max_holds) { fail Refusal.full(stage, day) }
  }
}

fn Book.check_may_leave(self, name: Name, day: Date) {
  claim if succeeds {
    not @has_intact_challenge(name, day) and not @calendar.on(day).is_confirmed(name)
  }

  if @calendar.on(day).status(name) is some(:committed | :confirmed) { fail Refusal.binding(day) }
  @check_no_intact_challenge(name, day)
}

fn Book.check_may_cancel(self, name: Name, day: Date) {
  claim if succeeds {
    not @has_intact_challenge(name, day) and @calendar.on(day).is_confirmed(name)
  }

  line = @calendar.on(day)
  if line.status(name) != :confirmed { fail Refusal.not_confirmed(day) }
  if line.is_final(name) { fail Refusal.bound(day) }
  @check_no_intact_challenge(name, day)
}

fn Book.check_no_intact_challenge(self, name: Name, day: Date) {
  claim if succeeds { not @has_intact_challenge(name, day) }

  if @challenges.any(own => own.presses(name, day) and own.is_intact()) {
    fail Refusal.challenging(day)
  }
}
