// Sets of calendar days, and times on the studio's clock.
import time { Date, TimeOfDay }

// Some days, in order and with no repeats. As text: "2027-03-01..2027-03-05, 2027-03-08".
pub type Days { pub readonly dates: List<Date> }
  claim every j in 0..@dates.size {
    every i in 0..j { @dates[i] < @dates[j] }
  }

pub fn Days.of(take dates: List<Date>) -> Days {
  claim every day: Date { result.dates.has(day) == (old dates).has(day) }

  dates.sort()
  dates.dedup()
  Days { dates }
}

pub fn Days.is_empty(self) -> Bool { @dates.is_empty() }

pub fn Days.has(self, day: Date) -> Bool {
  claim result == @dates.has(day)

  @dates.get(@dates.partition_point(date => date < day)) == day
}

pub fn Days.filter(self, keep: pure fn(Date) -> Bool) -> Days {
  Days { dates: @dates.filter(keep) }
}

pub fn Days.without(self, other: Days) -> Days { @filter(day => not other.has(day)) }

pub Days is Shown, FromText {
  misfit = "must be dates or ranges, as in 2027-03-01..2027-03-05, 2027-03-08"

  fn text(self) -> Text {
    var spans = List<Text>(), start = 0
    for at, day in @dates {
      if @dates.get(at + 1) is some(next) and time.days_between(day, next) == 1 { continue }
      spans.push(if start == at { "{day}" } else { "{@dates[start]}..{day}" })
      start = at + 1
    }

    spans.join(", ")
  }

  fn read(text: Str) -> Days? {
    var dates = List<Date>()
    if text.is_blank() { return Days { dates } }
    for span in text.split(',') {
      (start, end) = span.cut_text("..")
      first = try Date.parse(start.trim())
      last = try Date.parse((end else start).trim())
      if last < first { return none }
      dates.append(first.through(last))
    }

    Days.of(dates)
  }
}

// A time as the clock on the studio's wall shows it, with no zone. As text: "2027-02-01T09:30".
pub data WallTime { date: Date, time: TimeOfDay }

pub WallTime is Ordered

pub fn WallTime.start_of(date: Date) -> WallTime {
  WallTime { date, time: TimeOfDay { hour: 0, minute: 0, second: 0, ms: 0 } }
}

pub WallTime is Shown, FromText {
  misfit = "must be a time with no zone, as in 2027-02-01T09:30"

  fn text(self) -> Text {
    if @time.second != 0 or @time.ms != 0 { return "{@date}T{@time}" }
    "{@date}T{@time.hour.zero_pad(2)}:{@time.minute.zero_pad(2)}"
  }

  fn read(text: Str) -> WallTime? {
    (date, clock) = text.cut('T')
    WallTime { date: try Date.parse(date), time: try TimeOfDay.parse(try clock) }
  }
}
