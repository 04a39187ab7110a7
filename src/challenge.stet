// A challenge, from when it's made until it's decided.
//
// Here and in the other modules, `f_spec` is what `f` is proved to return. The claims are written
// with it, and it's kept separate so that one slip can't change both.
import time { Date }
import ./calendar { Calendar }
import ./days { Days, WallTime }
import ./studio { Name }

pub type Kind =
  | direct
  // A challenged hold that isn't first can only confirm by committing. That challenges those ahead
  // of it in turn, who may be on a stage that its own challenger doesn't need.
  | passed_on

// Who has to answer isn't stored. It's whoever is tentative and ahead of the challenger on a
// remaining day, so nobody is left owing an answer to a challenger that has gone.
pub data Challenge {
  hold: Name,
  kind: Kind,
  days: Days,       // What it asked for.
  remaining: Days,  // Those that it may yet win, and if it's direct, those that it has won.
  deadline: WallTime,
  has_expired: Bool = false,
}

// How a challenge ended.
pub data Verdict { hold: Name, days: Days, won: Days, at: WallTime }

pub fn Verdict.is_binding(self) -> Bool { @won.dates == @days.dates }

// A challenge is intact while it's direct and has lost no day, so that it may still win them all.
// Its hold isn't bound yet, but will be if it does.
pub fn Challenge.is_intact(self) -> Bool {
  claim result == @is_intact_spec()

  @kind is :direct and @remaining.dates == @days.dates
}

pub spec fn Challenge.is_intact_spec(self) -> Bool {
  @kind is :direct and @remaining.dates == @days.dates
}

pub spec fn Challenge.remains_within_its_days(self) -> Bool {
  @remaining.dates.size <= @days.dates.size
    and every day in @remaining.dates { @days.dates.has(day) }
}

pub spec fn Challenge.is_due_in_time(self) -> Bool {
  every day in @days.dates { @deadline <= WallTime.start_of(day) }
}

// Whether the challenger is still in line for every day that it asked for, and none has passed.
pub spec fn Challenge.is_in_the_running(self, calendar: Calendar, today: Date) -> Bool {
  every day in @days.dates { day >= today and calendar.on(day).has(@hold) }
}

// Whether it's first on every one of them, too.
pub spec fn Challenge.has_won_all(self, calendar: Calendar, today: Date) -> Bool {
  every day in @days.dates { day >= today and calendar.on(day).is_first(@hold) }
}

// Whether a challenge that this hold passes on for this day has to wait for this one.
pub spec fn Challenge.delays_commitment(self, calendar: Calendar, name: Name, day: Date) -> Bool {
  @goes_before_spec(calendar, name, day) or @presses_spec(name, day)
}

pub spec fn Challenge.asks_only(self, calendar: Calendar, names: Set<Name>) -> Bool {
  every day in @remaining.dates {
    every name: Name {
      not calendar.on(day).is_undecided_ahead(name, @hold) or names.has(name)
    }
  }
}

// Whether it asked for this day and had lost none, and the challenger is now bound to them all.
pub spec fn Challenge.has_won(self, calendar: Calendar, name: Name, day: Date) -> Bool {
  @hold == name
    and @kind is :direct
    and @days.dates.has(day)
    and (every asked in @days.dates { @remaining.dates.has(asked) })
    and calendar.has_bound(name, @days)
}

// Whether this is what has become of an earlier challenge, which can only have lost days.
pub spec fn Challenge.continues(self, earlier: Challenge) -> Bool {
  @hold == earlier.hold
    and @kind == earlier.kind
    and @days == earlier.days
    and @deadline == earlier.deadline
    and (not @is_intact_spec() or earlier.is_intact_spec())
    and every day in @remaining.dates { earlier.remaining.dates.has(day) }
}

// Whether it's this hold's challenge, and is still running for this day.
pub fn Challenge.presses(self, name: Name, day: Date) -> Bool {
  claim result == @presses_spec(name, day)

  @hold == name and @remaining.has(day)
}

pub spec fn Challenge.presses_spec(self, name: Name, day: Date) -> Bool {
  @hold == name and @remaining.dates.has(day)
}

// Whether this hold owes it an answer for this day.
pub fn Challenge.asks(self, calendar: Calendar, name: Name, day: Date) -> Bool {
  claim result == @asks_spec(calendar, name, day)

  @remaining.has(day) and calendar.on(day).undecided_ahead_of(@hold).has(name)
}

pub spec fn Challenge.asks_spec(self, calendar: Calendar, name: Name, day: Date) -> Bool {
  @remaining.dates.has(day) and calendar.on(day).is_undecided_ahead(name, @hold)
}

// Whether anybody still owes it an answer.
pub fn Challenge.asks_anyone(self, calendar: Calendar) -> Bool {
  claim result == @asks_anyone_spec(calendar)

  @remaining.dates.any(day => not calendar.on(day).undecided_ahead_of(@hold).is_empty())
}

pub spec fn Challenge.asks_anyone_spec(self, calendar: Calendar) -> Bool {
  any day in @remaining.dates {
    any name: Name { @asks_spec(calendar, name, day) }
  }
}

// Whether a challenge from this hold for this day has to wait for this one. It could otherwise take
// the day from an intact challenge that's ahead of it.
pub fn Challenge.goes_before(self, calendar: Calendar, name: Name, day: Date) -> Bool {
  claim result == @goes_before_spec(calendar, name, day)

  // `is_intact` compares every day, so the cheaper tests come first.
  @kind is :direct
    and @remaining.has(day)
    and calendar.on(day).is_ahead(@hold, name)
    and @is_intact()
}

pub spec fn Challenge.goes_before_spec(self, calendar: Calendar, name: Name, day: Date) -> Bool {
  @is_intact_spec() and @days.dates.has(day) and calendar.on(day).is_ahead_spec(@hold, name)
}

// Whether another challenge has to wait for this one, on any of its remaining days.
pub fn Challenge.holds_up(self, calendar: Calendar, other: Challenge) -> Bool {
  claim result == @holds_up_spec(calendar, other)

  other.remaining.dates.any(day => @goes_before(calendar, other.hold, day))
}

pub spec fn Challenge.holds_up_spec(self, calendar: Calendar, other: Challenge) -> Bool {
  any day in other.remaining.dates { @goes_before_spec(calendar, other.hold, day) }
}

pub fn Challenge.is_decided(self, calendar: Calendar) -> Bool {
  @remaining.dates.all(day => calendar.on(day).is_first(@hold))
}

// A lost day stays lost even if the challenger lines up for it again, since it's then behind holds
// that were never asked. A day that has gone by unconfirmed is lost too, or a late verdict could
// bind the challenger to a day that it can no longer use. A challenge that was passed on is also
// over for each day as soon as that's confirmed.
pub fn Challenge.drop_finished_days(edit self, calendar: Calendar, today: Date) {
  proved require @remains_within_its_days()
  claim @continues(old self) and @remains_within_its_days()
  claim every day in @remaining.dates { calendar.on(day).has(@hold) }
  claim if (old self).is_intact_spec() and @is_in_the_running(calendar, today) { @is_intact_spec() }

  @remaining = @remaining.filter(day => {
    status = calendar.on(day).status(@hold) else return false
    if status is :confirmed { @kind is :direct } else { day >= today }
  })
}
