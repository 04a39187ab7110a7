// A studio's rules, and the deadlines that follow from them.
import json { Json }
import time { Date, TimeOfDay }
import ./days { Days, WallTime }

const minute_ms = 60_000
const hour_ms = 60 * minute_ms
const day_ms = 24 * hour_ms

// The name of a stage, a production or a hold.
pub type Name = Text where is_name(it), "can't be blank or have control characters"

fn is_name(text: Str) -> Bool {
  not text.is_blank() and not text.chars.any(c => c.is_unsafe_to_print())
}

pub type Positive = Int where it >= 1
pub type Weekday = monday | tuesday | wednesday | thursday | friday | saturday | sunday

pub data Rules {
  stages: List<Name>,
  answer_hours: Positive,  // How long a challenged hold has to answer.
  short_notice: ShortNotice? = none,
  closed_weekdays: List<Weekday> = [],  // Hours on these days don't count toward a deadline.
  holidays: Days = Days.of([]),         // Nor do hours on these.
  max_holds: Positive? = none,          // How many holds may line up for one stage on one day.
  cancellations: Bool = false,          // Whether a hold may cancel a day that it has confirmed.
}
  where not stages.is_empty(), "needs a stage",
    Set.of(stages).size == stages.size, "names a stage twice",
    not Weekday.all.all(weekday => closed_weekdays.has(weekday)), "needs an open weekday"

// A different time to answer, for a challenge whose first contested day is at most `within_days`
// away. A day is contested if somebody is ahead of the challenger on it.
pub data ShortNotice { within_days: Positive, answer_hours: Positive }

pub Rules is Json

pub spec fn Rules.has_all(self, stages: [Name]) -> Bool {
  every stage in stages { @stages.has(stage) }
}

// When answers are due to a challenge that's made now, and contests no day before `first_day`.
// Returns none if the time to answer wouldn't be over by the start of that day. Cutting it short
// would let a challenger win by surprise.
pub fn Rules.deadline(self, now: WallTime, first_day: Date) -> WallTime? {
  // There's always some time to answer, and it's over before the day begins.
  claim if result is some(due) { now < due and due <= WallTime.start_of(first_day) }

  var left_ms = i128(@hours_to_answer(now.date, first_day)) * hour_ms
  var day = now.date, start_ms = now.time.ms_since_midnight()
  while day < first_day {
    invariant left_ms > 0 and day >= now.date and 0 <= start_ms < day_ms
    invariant day > now.date or start_ms == now.time.ms_since_midnight()

    next_day = day.plus_days(1) else panic("first_day is later, so there's a next day")
    if @is_open(day) {
      end_ms = left_ms + start_ms
      if end_ms < day_ms {
        return WallTime { date: day, time: TimeOfDay.from_ms_since_midnight(Int(end_ms)) }
      }

      if end_ms == day_ms { return WallTime.start_of(next_day) }
      left_ms = end_ms - day_ms
    }

    (day, start_ms) = (next_day, 0)
  }

  none
}

// The last minute of the unbroken stretch, starting now, in which a full time to answer still fits
// before `day`. Returns none if it doesn't fit now.
pub fn Rules.last_minute_to_ask(self, now: WallTime, day: Date) -> WallTime? {
  hours = @hours_to_answer(now.date, day)
  latest = try @count_back(hours, day, now.date)
  if latest < now { return none }
  if @hours_to_answer(latest.date, day) == hours { return latest }

  // Short notice begins before then. It may give more hours, and so not fit even as it begins.
  short = @short_notice else panic("only short notice changes the hours")
  eve = day.plus_days(-short.within_days - 1) else panic("it hasn't begun today")
  match @count_back(short.answer_hours, day, now.date) {
    some(last) if last.date > eve => last
    else => WallTime { date: eve, time: TimeOfDay.from_ms_since_midnight(day_ms - minute_ms) }
  }
}

// The latest time that has this many open hours before `day` begins, unless that's before today.
fn Rules.count_back(self, hours: Positive, day: Date, today: Date) -> WallTime? {
  var left: Int = hours, date = day
  while date > today {
    date = date.plus_days(-1) else panic("today is earlier, so there's a day before")
    if not @is_open(date) { continue }
    if left <= 24 {
      return WallTime { date, time: TimeOfDay.from_ms_since_midnight(day_ms - left * hour_ms) }
    }

    left -= 24
  }

  none
}

fn Rules.hours_to_answer(self, today: Date, first_day: Date) -> Positive {
  match @short_notice {
    some(short) if time.days_between(today, first_day) <= short.within_days => short.answer_hours
    else => @answer_hours
  }
}

fn Rules.is_open(self, day: Date) -> Bool {
  not @closed_weekdays.has(Weekday.all[day.weekday() - 1]) and not @holidays.has(day)
}
