// What each action does to the lines and the challenges. A grant has a part of its own.
part of book

// What every action but a grant leaves alone.
spec fn Book.follows(self, was: Book) -> Bool {
  @calendar.is_fair_after(was.calendar) and was.challenges.is_prefix_of(@challenges)
}

fn Book.place(edit self, request: NewHold) {
  claim if fails { identical(self, old self) } else { @follows(old self) }
  claim @keeps_needs_of(old self) and (fails or @needs(request.hold, request.stages))
  claim @calendar.promises_nothing(old @calendar) and @challenges == old @challenges
  claim @calendar.drops_nobody(old @calendar)

  if @holds.has(request.hold) { fail Refusal.name_in_use }
  for stage in request.stages {
    if not @rules.stages.has(stage) { fail Refusal.unknown_stage(stage) }
  }

  hold = Hold { name: request.hold, production: request.production, stages: request.stages }
  @join(Frozen.of(hold), request.days)
}

// Puts a hold at the back of the line on each of these days that it doesn't have yet, or on standby
// for those that are taken.
fn Book.join(edit self, hold: Frozen<Hold>, days: Days) {
  proved require @rules.has_all(hold.stages)
  proved require if @holds.get(hold.name) is some(known) { known.hold == hold }
  claim if fails { identical(self, old self) } else { @follows(old self) }
  claim @keeps_needs_of(old self) and (fails or @needs(hold.name, hold.stages))
  claim @calendar.promises_nothing(old @calendar) and @challenges == old @challenges
  claim @calendar.drops_nobody(old @calendar)

  if days.is_empty() { fail Refusal.no_days }
  for day in days.dates { @check_may_join(hold, day) }
  @calendar.join(hold, days)
  var requested = copy days.dates
  if @holds.get(hold.name) is some(entry) { requested.extend(entry.requested.dates) }
  @holds[hold.name] = Entry { hold, requested: Frozen.of(Days.of(requested)) }
}

fn Book.shift(edit self, request: NewDates) {
  claim if fails { identical(self, old self) } else { @follows(old self) }
  claim @keeps_needs_of(old self)
  claim @calendar.promises_nothing(old @calendar) and @challenges == old @challenges
  claim @drops_only_the_willing(old self, :shift(request))

  dropped = @upcoming_days(request.hold).without(request.days)
  for day in dropped.dates { @check_may_leave(request.hold, day) }
  @join(@entry(request.hold).hold, request.days)
  spec joined = @calendar
  @calendar.leave(request.hold, dropped)
  proof calendar.thinning_stays_fair(old @calendar, joined, @calendar)
  proof calendar.drops_add_up(old @calendar, joined, @calendar)
}

fn Book.challenge(edit self, name: Name, days: Days) {
  proved require every day in days.dates { @calendar.on(day).has(name) }
  claim if succeeds { @has_started(name, days) }
  claim if fails { identical(self, old self) } else { @follows(old self) }
  claim @keeps_deadlines_of(old self)
  claim @challenges.size <= old @challenges.size + 1
  claim identical(@calendar, old @calendar)

  for day in days.dates {
    if @challenges.any(own => own.presses(name, day)) { fail Refusal.challenging(day) }

    // It could otherwise force those ahead to answer, and then escape its win by staying silent.
    if @owes_answer(name, day) { fail Refusal.owes_answer(day) }
  }

  deadline = @direct_deadline(name, days)
  started = Challenge { hold: name, kind: :direct, days, remaining: days, deadline }
  prove @may_start(started)
  @challenges.push(started)
}

fn Book.confirm(edit self, name: Name, days: Days) {
  claim if fails { identical(self, old self) } else { @follows(old self) }
  claim @keeps_deadlines_of(old self)
  claim @calendar.promises_only(old @calendar, name, days)
  claim every at, running in @challenges {
    at < old @challenges.size or (running.kind is :passed_on and running.hold == name)
  }

  claim every day: Date {
    if @calendar.has_new_promise(old @calendar, name, day) { (old self).may_promise(name, day) }
  }

  claim @calendar.drops_nobody(old @calendar)

  not_first = days.dates.filter(day => {
    @calendar.on(day).status(name) == :tentative and not @calendar.on(day).is_first(name)
  })

  passed_on = @pass_on(name, not_first)
  @calendar.commit(name, days, is_final: not @rules.cancellations)
  @challenges.extend(passed_on)
}

// The challenges that a hold would make by committing to these days, one for each deadline.
fn Book.pass_on(self, name: Name, days: [Date]) -> List<Challenge> {
  claim if succeeds {
    every day in days { @owes_answer_spec(name, day) }
  }

  claim if succeeds {
    every running in result {
      running.kind is :passed_on
        and running.hold == name
        and running.remaining == running.days
        and running.is_due_in_time()
        and @may_start(running)
    }
  }

  by_deadline = days.group_by(day => @passed_on_deadline(name, day))
  prove every day in days { @passed_on_deadline(name, day) succeeds }
  prove every day in days { @owes_answer_spec(name, day) }
  prove every day in days { @calendar.on(day).has(name) }
  prove every deadline, dates in by_deadline {
    dates.size > 0 and every day in dates {
      @is_due_for_commitment(name, day, deadline)
        and deadline <= WallTime.start_of(day)
        and @calendar.on(day).has(name)
    }
  }

  var found = List<Challenge>()
  for deadline, dates in by_deadline {
    asked = Days.of(dates)
    prove asked.dates.has(dates[0])
    prove every day in asked.dates { dates.has(day) }
    running = Challenge { hold: name, kind: :passed_on, days: asked, remaining: asked, deadline }
    prove @may_start(running) and running.is_due_in_time()
    found.push(running)
  }

  found
}

fn Book.release(edit self, name: Name, days: Days) {
  claim if fails { identical(self, old self) } else { @follows(old self) }
  claim @calendar.promises_nothing(old @calendar) and @challenges == old @challenges
  claim @calendar.drops_only(old @calendar, name, days)
  claim if succeeds {
    every day in days.dates {
      not (old self).has_intact_challenge(name, day)
        and not (old @calendar).on(day).is_confirmed(name)
    }
  }

  for day in days.dates { @check_may_leave(name, day) }
  @calendar.leave(name, days)
}

fn Book.cancel(edit self, name: Name, days: Days) {
  claim if fails { identical(self, old self) } else { @follows(old self) }
  claim @keeps_needs_of(old self)
  claim @calendar.promises_nothing(old @calendar) and @challenges == old @challenges
  claim @calendar.drops_only(old @calendar, name, days)
  claim if succeeds {
    every day in days.dates {
      not (old self).has_intact_challenge(name, day) and (old @calendar).on(day).is_confirmed(name)
    }
  }

  for day in days.dates { @check_may_cancel(name, day) }
  standby = days.dates.map(day => (day, copy @calendar.on(day).standby))
  @calendar.cancel(name, days, @rules.max_holds)

  var moved = Map<Position, List<Date>>()
  for (day, places) in standby {
    for place in places {
      position = position_in(@calendar.on(day), place.hold.name)
      if not position.standby { moved.get_or_insert(position, []).push(day) }
    }
  }

  changes = change.gather(moved)
  @cancellations.push(Cancellation { at: @now, hold: name, days, changes })
}
