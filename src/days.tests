fn tidied(text: Str) -> Text? { "{try Days.read(text)}" }

test "days are sorted, and neighbors are merged into ranges" {
  expect tidied("2027-03-08,2027-03-02 .. 2027-03-04, 2027-03-01..2027-03-03")
    == "2027-03-01..2027-03-04, 2027-03-08"
  expect tidied("2028-02-28, 2028-03-01") == "2028-02-28, 2028-03-01"
  expect tidied("2027-02-28, 2027-03-01") == "2027-02-28..2027-03-01"
  expect tidied("9999-12-30..9999-12-31") == "9999-12-30..9999-12-31"
}

test "a malformed or backward range is rejected" {
  text = each("2027-02-29", "2027-03-02..2027-03-01", "2027-03-01..", "2027-03-01,", "March")
  expect Days.read(text) is none
}

test "days read back as they were written" (numbers: List<u8>) {
  days = Days.of(numbers.map(number => Date.from_day_number(number)))
  expect Days.read("{days}") == days
}

test "a wall time has no zone" {
  expect WallTime.read("2027-02-01T09:30").map(at => "{at}") == "2027-02-01T09:30"
  expect WallTime.read(each("2027-02-01T09:30:00Z", "2027-02-01T09:30+01:00", "2027-02-01")) is none
}

test "a wall time reads back as it was written" (at: WallTime) {
  expect WallTime.read("{at}") == at
}

test "has finds just the days that are there" (numbers: List<u8>, sought: u8) {
  days = Days.of(numbers.map(number => Date.from_day_number(number)))
  expect days.has(Date.from_day_number(sought)) == numbers.has(sought)
}
