// Every day's line.
import time { Date }
import ./days { Days }
import ./line { Hold, Line }
import ./studio { Name, Positive }

const empty_line = Line.new()

pub type Calendar { lines: Map<Date, Line> }

pub fn Calendar.new() -> Calendar { Calendar { lines: Map() } }

pub fn Calendar.on(self, day: Date) -> read Line { @lines.get(day) else empty_line }

pub spec fn Calendar.is_fair_after(self, was: Calendar) -> Bool {
  opaque
  every day: Date { @on(day).is_fair_after(was.on(day)) }
}

pub spec fn Calendar.is_thinned_from(self, was: Calendar) -> Bool {
  opaque
  every day: Date { @on(day).is_thinned_from(was.on(day)) }
}

// Nobody has joined but this hold, and only on these days.
pub spec fn Calendar.adds_only(self, was: Calendar, hold: Hold, days: Days) -> Bool {
  every day: Date {
    (every place in @on(day).places {
      was.on(day).has_hold(place.hold) or (place.hold == hold and days.dates.has(day))
    })
      and every place in @on(day).standby {
        was.on(day).knows(place.hold) or (place.hold == hold and days.dates.has(day))
      }
  }
}

// Whether a hold is bound to these days, which means that it's confirmed and can never cancel them.
pub spec fn Calendar.has_bound(self, name: Name, days: Days) -> Bool {
  every day in days.dates { @on(day).is_confirmed(name) and @on(day).is_final(name) }
}

// Whether a hold has lost a day, other than to a confirmation ahead of it.
pub spec fn Calendar.has_dropped(self, was: Calendar, name: Name, day: Date) -> Bool {
  opaque
  @on(day).has_dropped(was.on(day), name)
}

pub spec fn Calendar.drops_nobody(self, was: Calendar) -> Bool {
  every name: Name {
    every day: Date { not @has_dropped(was, name, day) }
  }
}

// Every hold that has been dropped from a day is this one, on one of these days.
pub spec fn Calendar.drops_only(self, was: Calendar, leaver: Name, days: Days) -> Bool {
  every name: Name {
    every day: Date {
      if @has_dropped(was, name, day) { name == leaver and days.dates.has(day) }
    }
  }
}

// Every hold that has been dropped from a day was tentative and ahead of the challenger, on one of
// these days.
pub spec fn Calendar.drops_only_ahead_of(
  self,
  was: Calendar,
  challenger: Name,
  days: Days,
) -> Bool {
  every name: Name {
    every day: Date {
      if @has_dropped(was, name, day) {
        days.dates.has(day) and was.on(day).is_undecided_ahead(name, challenger)
      }
    }
  }
}

// Whether a hold has committed to a day or confirmed it, and hadn't in `was`.
pub spec fn Calendar.has_new_promise(self, was: Calendar, name: Name, day: Date) -> Bool {
  @on(day).has_new_promise(was.on(day), name)
}

pub spec fn Calendar.promises_nothing(self, was: Calendar) -> Bool {
  every name: Name {
    every day: Date { not @has_new_promise(was, name, day) }
  }
}

// Every new promise is this hold's, for one of these days.
pub spec fn Calendar.promises_only(self, was: Calendar, taker: Name, days: Days) -> Bool {
  every name: Name {
    every day: Date {
      if @has_new_promise(was, name, day) { name == taker and days.dates.has(day) }
    }
  }
}

pub proof fn drops_add_up(first: Calendar, second: Calendar, third: Calendar) {
  require second.is_fair_after(first) and third.is_thinned_from(second)
  claim every name: Name {
    every day: Date {
      if third.has_dropped(first, name, day) {
        second.has_dropped(first, name, day) or third.has_dropped(second, name, day)
      }
    }
  }
}

pub proof fn thinning_stays_fair(first: Calendar, second: Calendar, third: Calendar) {
  require second.is_fair_after(first) and third.is_thinned_from(second)
  claim third.is_fair_after(first)
}

// The days that have a hold.
pub fn Calendar.days(self) -> Days {
  claim every day: Date { result.dates.has(day) == not @on(day).places.is_empty() }

  Days.of(@lines.keys()).filter(day => not @on(day).places.is_empty())
}

// A calendar with just these days, and just these holds on each.
pub fn Calendar.only(self, kept: Map<Date, Set<Name>>) -> Calendar {
  claim every day: Date {
    (every place in result.on(day).places { @on(day).places.has(place) })
      and every place in result.on(day).standby { @on(day).standby.has(place) }
  }

  var lines = Map<Date, Line>()
  for day, names in kept {
    invariant every done, line in lines {
      (every place in line.places { @on(done).places.has(place) })
        and every place in line.standby { @on(done).standby.has(place) }
    }

    lines[day] = @on(day).only(names)
  }

  Calendar { lines }
}

pub fn Calendar.join(edit self, hold: Frozen<Hold>, days: Days) {
  proved require every day in days.dates { not @on(day).is_closed_to(hold) }
  claim @is_fair_after(old self)
  claim every day in days.dates { @on(day).has_turn(hold.name) }
  claim @adds_only(old self, hold, days)
  claim @drops_nobody(old self) and @promises_nothing(old self)

  for at, day in days.dates {
    invariant every other: Date {
      identical(@on(other), (old self).on(other)) or @on(other).has_turn(hold.name)
    }

    invariant @is_fair_after(old self)
    invariant @adds_only(old self, hold, days) and @promises_nothing(old self)
    invariant every other: Date {
      every name: Name { not (old self).on(other).has(name) or @on(other).has(name) }
    }

    invariant every done in days.dates[..at] { @on(done).has_turn(hold.name) }

    @lines.get_or_insert(day, Line.new()).join(hold)
  }
}

pub fn Calendar.leave(edit self, name: Name, days: Days) {
  claim @is_thinned_from(old self)
  claim @drops_only(old self, name, days) and @promises_nothing(old self)

  for day in days.dates {
    spec before = self
    @lines.get_or_insert(day, Line.new()).leave(name)
    prove @is_thinned_from(before)
    prove @drops_only(before, name, days)
    proof drops_add_up(old self, before, self)
  }
}

pub fn Calendar.commit(edit self, name: Name, days: Days, is_final: Bool) {
  claim @is_thinned_from(old self)
  claim @drops_nobody(old self) and @promises_only(old self, name, days)
  claim every day in days.dates {
    if (old self).on(day).is_first(name) {
      @on(day).is_confirmed(name) and (not is_final or @on(day).is_final(name))
    }
  }

  for at, day in days.dates {
    invariant @drops_nobody(old self) and @promises_only(old self, name, days)
    invariant @is_thinned_from(old self)
    invariant every other: Date {
      if days.dates[..at].has(other) {
        not (old self).on(other).is_first(name)
          or (@on(other).is_confirmed(name) and (not is_final or @on(other).is_final(name)))
      } else {
        identical(@on(other), (old self).on(other))
      }
    }

    spec before = self
    @lines.get_or_insert(day, Line.new()).commit(name, is_final)
    prove @is_thinned_from(before)
    proof drops_add_up(old self, before, self)
  }
}

pub fn Calendar.cancel(edit self, name: Name, days: Days, max_holds: Positive?) {
  proved require every day in days.dates { @on(day).is_confirmed(name) }
  claim @is_fair_after(old self) and every day: Date { @on(day).adds_nobody((old self).on(day)) }
  claim @drops_only(old self, name, days) and @promises_nothing(old self)

  for at, day in days.dates {
    invariant every other: Date {
      days.dates[..at].has(other) or identical(@on(other), (old self).on(other))
    }

    invariant @is_fair_after(old self)
    invariant every other: Date { @on(other).adds_nobody((old self).on(other)) }
    invariant @drops_only(old self, name, days) and @promises_nothing(old self)

    prove identical(@on(day), (old self).on(day))
    spec before = self
    @lines.get_or_insert(day, Line.new()).cancel(name, max_holds)
    prove every other: Date { other == day or identical(@on(other), before.on(other)) }
    prove every hold: Name {
      every other: Date {
        if other != day and @has_dropped(old self, hold, other) {
          before.has_dropped(old self, hold, other)
        }
      }
    }

    prove every hold: Name { hold == name or not @has_dropped(old self, hold, day) }
  }
}

// Removes the holds ahead of a challenger that haven't answered it.
pub fn Calendar.clear_the_way(edit self, challenger: Name, days: Days) {
  claim @is_thinned_from(old self)
  claim @drops_only_ahead_of(old self, challenger, days) and @promises_nothing(old self)

  for day in days.dates {
    invariant @drops_only_ahead_of(old self, challenger, days) and @promises_nothing(old self)
    invariant @is_thinned_from(old self)

    spec before = self
    @lines.get_or_insert(day, Line.new()).clear_the_way(challenger)
    prove @is_thinned_from(before)
    prove @drops_only_ahead_of(before, challenger, days)
    proof drops_add_up(old self, before, self)
  }
}
