// Short ways for tests to write their values. 2027-02-01 and 2027-03-01 are both Mondays.
import time { Date }
import ./days { Days, WallTime }

pub fn at(text: Str) -> WallTime { WallTime.read("2027-{text}") else panic("not a time") }

pub fn march(day: Int) -> Date { Date.of(2027, 3, day) else panic("not a day in March") }

pub fn in_march(numbers: [Int]) -> Days { Days.of(numbers.map(march)) }
