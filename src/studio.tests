import ./helpers { at, in_march, march }

fn weekday_office() -> Rules {
  Rules { stages: ["A"], answer_hours: 48, closed_weekdays: [:saturday, :sunday] }
}

// The time this many minutes after March 1 begins.
fn minute_of_march(minute: Int) -> WallTime {
  WallTime {
    date: march(minute / (24 * 60) + 1),
    time: TimeOfDay.from_ms_since_midnight(minute % (24 * 60) * 60_000),
  }
}

test "the clock stops on closed weekdays and holidays" {
  rules = Rules { ..weekday_office(), holidays: in_march([8]) }
  expect rules.deadline(at("02-01T10:30"), march(20)) == at("02-03T10:30")
  expect rules.deadline(at("02-05T10:30"), march(20)) == at("02-09T10:30")
  expect rules.deadline(at("02-06T10:30"), march(20)) == at("02-10T00:00")
  expect rules.deadline(at("02-04T00:00"), march(20)) == at("02-06T00:00")
  expect rules.deadline(at("03-05T10:30"), march(20)) == at("03-10T10:30")
}

test "short notice applies close to the first day" {
  short_notice = ShortNotice { within_days: 7, answer_hours: 4 }
  rules = Rules { ..weekday_office(), short_notice }
  expect rules.deadline(at("03-01T09:00"), march(8)) == at("03-01T13:00")
  expect rules.deadline(at("03-01T09:00"), march(9)) == at("03-03T09:00")
}

test "there's no deadline if the time to answer would run into the first day" {
  rules = weekday_office()
  expect rules.deadline(at("03-01T00:00"), march(3)) == at("03-03T00:00")
  expect rules.deadline(at("03-01T00:01"), march(3)) is none
  expect rules.deadline(at("03-04T00:00"), march(3)) is none
  expect Rules { ..rules, answer_hours: Int.max_value() }.deadline(at("02-01T00:00"), march(3))
    is none
}

test "a deadline agrees with counting open hours one by one" {
  hours = each(1, 23, 24, 25, 72)
  start = 4 * each(0..42)  // Hours since Monday, March 1 began.
  var end = start, counted = 0
  while counted < hours {
    if end / 24 % 7 < 5 { counted += 1 }
    end += 1
  }

  rules = Rules { ..weekday_office(), answer_hours: hours }
  expect rules.deadline(minute_of_march(60 * start), march(10))
    == if end <= 9 * 24 { minute_of_march(60 * end) } else { none }
}

test "the last minute to ask is the end of the stretch that starts now" {
  rules = Rules { stages: ["A"], answer_hours: 48 }
  expect rules.last_minute_to_ask(at("03-01T09:00:30"), march(9)) == at("03-07T00:00")
  expect rules.last_minute_to_ask(at("03-07T00:00"), march(9)) == at("03-07T00:00")
  expect rules.last_minute_to_ask(at("03-07T00:00:01"), march(9)) is none

  // Short notice would make it fit again on March 8, but only after a break.
  broken = Rules { ..rules, short_notice: ShortNotice { within_days: 1, answer_hours: 2 } }
  expect broken.last_minute_to_ask(at("03-01T09:00"), march(9)) == at("03-07T00:00")
  unbroken = Rules { ..rules, short_notice: ShortNotice { within_days: 2, answer_hours: 2 } }
  expect unbroken.last_minute_to_ask(at("03-01T09:00"), march(9)) == at("03-08T22:00")
  longer = Rules { ..rules, short_notice: ShortNotice { within_days: 3, answer_hours: 73 } }
  expect longer.last_minute_to_ask(at("03-01T09:00"), march(9)) == at("03-05T23:59")
}

test "the last minute to ask agrees with trying each minute in turn" {
  set_time_limit(120s)
  rules = Rules {
    ..weekday_office(),
    answer_hours: each(1, 24, 25, 48),
    short_notice: ShortNotice { within_days: each(1..=5), answer_hours: each(2, 24, 49) },
  }

  day = march(each(8, 9, 10))
  start = 24 * 60 * each(2, 4) + 570
  var end = start
  while rules.deadline(minute_of_march(end), day) is not none { end += 1 }
  expect rules.last_minute_to_ask(minute_of_march(start), day)
    == if end == start { none } else { minute_of_march(end - 1) }
}

test "rules that can't work are rejected" {
  expect json.decode_strict<Rules>(`{"stages": ["A"], "answer_hours": 1}`).max_holds is none
  whole_week = json.encode(Weekday.all.map(weekday => "{weekday.name}"))
  text = each(
    `{"stages": [], "answer_hours": 1}`,
    `{"stages": ["A", "A"], "answer_hours": 1}`,
    `{"stages": [" "], "answer_hours": 1}`,
    `{"stages": ["A\nB"], "answer_hours": 1}`,
    `{"stages": ["A"], "answer_hours": 0}`,
    `{"stages": ["A"], "answer_hours": 1, "max_holds": 0}`,
    `{"stages": ["A"], "answer_hours": 1, "closed_weekdays": ` + whole_week + "}",
  )
  expect json.decode_strict<Rules>(text) fails json.Error { .. }
}
