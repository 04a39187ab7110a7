// Every day's line.
import time { Date }
import ./days { Days }
import ./line { Hold, Line }
import ./studio { Name }

const empty_line = Line.new()

pub type Calendar { lines: Map<Date, Line> }

pub fn Calendar.new() -> Calendar { Calendar { lines: Map() } }

pub fn Calendar.on(self, day: Date) -> read Line { @lines.get(day) else empty_line }

pub spec fn Calendar.is_fair_after(self, was: Calendar) -> Bool {
  opaque
  every day: Date { @on(day).is_fair_after(was.on(day)) }
}

pub spec fn Calendar.is_thinned_from(self, was: Calendar) -> Bool {
  opaque
  every day: Date { @on(day).is_thinned_from(was.on(day)) }
}

// Nobody has joined but this hold, and only on these days.
pub spec fn Calendar.adds_only(self, was: Calendar, hold: Hold, days: Days) -> Bool {
  every day: Date {
    every place in @on(day).places {
      was.on(day).has_hold(place.hold) or (place.hold == hold and days.dates.has(day))
    }
  }
}

pub spec fn Calendar.has_confirmed(self, name: Name, days: Days) -> Bool {
  every day in days.dates { @on(day).is_confirmed(name) }
}

pub proof fn thinning_stays_fair(first: Calendar, second: Calendar, third: Calendar) {
  require second.is_fair_after(first) and third.is_thinned_from(second)
  claim third.is_fair_after(first)
}

// The days that have a hold.
pub fn Calendar.days(self) -> Days {
  claim every day: Date { result.dates.has(day) == not @on(day).places.is_empty() }

  Days.of(@lines.keys()).filter(day => not @on(day).places.is_empty())
}

pub fn Calendar.join(edit self, hold: Frozen<Hold>, days: Days) {
  proved require every day in days.dates { not @on(day).is_closed_to(hold) }
  claim @is_fair_after(old self)
  claim every day in days.dates { @on(day).has(hold.name) }
  claim @adds_only(old self, hold, days)

  for at, day in days.dates {
    invariant every other: Date {
      identical(@on(other), (old self).on(other)) or @on(other).has(hold.name)
    }

    invariant @is_fair_after(old self)
    invariant @adds_only(old self, hold, days)
    invariant every done in days.dates[..at] { @on(done).has(hold.name) }

    @lines.get_or_insert(day, Line.new()).join(hold)
  }
}

pub fn Calendar.leave(edit self, name: Name, days: Days) {
  claim @is_thinned_from(old self)

  for day in days.dates {
    invariant @is_thinned_from(old self)

    @lines.get_or_insert(day, Line.new()).leave(name)
  }
}

pub fn Calendar.commit(edit self, name: Name, days: Days) {
  claim @is_thinned_from(old self)
  claim every day in days.dates {
    not (old self).on(day).is_first(name) or @on(day).is_confirmed(name)
  }

  for at, day in days.dates {
    invariant @is_thinned_from(old self)
    invariant every other: Date {
      if days.dates[..at].has(other) {
        not (old self).on(other).is_first(name) or @on(other).is_confirmed(name)
      } else {
        identical(@on(other), (old self).on(other))
      }
    }

    @lines.get_or_insert(day, Line.new()).commit(name)
  }
}

// Removes the holds ahead of a challenger that haven't answered it.
pub fn Calendar.clear_the_way(edit self, challenger: Name, days: Days) {
  claim @is_thinned_from(old self)

  for day in days.dates {
    invariant @is_thinned_from(old self)

    @lines.get_or_insert(day, Line.new()).clear_the_way(challenger)
  }
}
