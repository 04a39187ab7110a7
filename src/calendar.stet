// Every day's line.
import time { Date }
import ./days { Days }
import ./line { Hold, Line }

const empty_line = Line.new()

pub type Calendar { lines: Map<Date, Line> }

pub fn Calendar.new() -> Calendar { Calendar { lines: Map() } }

pub fn Calendar.on(self, day: Date) -> read Line { @lines.get(day) else empty_line }

// The days that have a hold.
pub fn Calendar.days(self) -> Days {
  Days.of(@lines.keys()).filter(day => not @on(day).places.is_empty())
}

pub fn Calendar.join(edit self, hold: Frozen<Hold>, days: Days) {
  proved require every day in days.dates { not @on(day).is_closed_to(hold) }

  for day in days.dates { @lines.get_or_insert(day, Line.new()).join(hold) }
}

pub fn Calendar.leave(edit self, name: Str, days: Days) {
  for day in days.dates { @lines.get_or_insert(day, Line.new()).leave(name) }
}

pub fn Calendar.commit(edit self, name: Str, days: Days) {
  for day in days.dates { @lines.get_or_insert(day, Line.new()).commit(name) }
}

// Removes the holds ahead of a challenger that haven't answered it.
pub fn Calendar.clear_the_way(edit self, challenger: Str, days: Days) {
  for day in days.dates {
    @lines.get_or_insert(day, Line.new()).clear_the_way(challenger)
  }
}
