import ./helpers {
  at, book_of, confirm, extend, first_three_days, hold, in_march, march, order, release, shift,
}

test "an extension keeps its rank on the old days, and goes last on the new ones" {
  book = book_of([hold("a", "A", [1]), hold("b", "A", [1, 2]), extend("a", [1, 2, 3])])
  expect first_three_days(book) == ["a b", "b a", "a"]
}

test "a shift keeps its rank only where the dates overlap" {
  var book = book_of([hold("a", "A", [1, 2]), hold("b", "A", [1, 2, 3]), shift("a", [2, 3])])
  expect first_three_days(book) == ["b", "a b", "b a"]
  book.apply(shift("a", [1, 2]))
  expect first_three_days(book) == ["b a", "a b", "b"]
}

test "a hold has to be first on all of its stages to confirm" {
  var book = book_of([hold("a", "A", [1]), hold("both", "A B", [1, 2]), hold("b", "B", [1])])
  expect book.apply(confirm("both")) fails :not_first(_)
  expect order(book, "A", 2) == "both"
  book.apply(release("a"))
  book.apply(confirm("both"))
  expect order(book, "A", 1) == "both!" and order(book, "B", 1) == "both!"
}

test "a confirmed day is final, but the hold's other days aren't" {
  var book = book_of([hold("a", "A", [1]), confirm("a"), extend("a", [2])])
  expect order(book, "A", 2) == "a"
  expect book.apply(hold("b", "B A", [1])) fails :taken(_)
  expect book.apply(release("a", [1])) fails :binding(_)
  expect book.apply(shift("a", [2, 3])) fails :binding(_)
  book.apply(confirm("a", [1]))
  book.apply(release("a"))
  expect first_three_days(book) == ["a!", "", ""]
}

test "a refused shift keeps its old days" {
  var book = book_of([hold("a", "A", [1]), hold("b", "A", [3]), confirm("b")])
  expect book.apply(shift("a", [2, 3])) fails :taken(_)
  expect first_three_days(book) == ["a", "", "b!"]
}

test "a mistaken request is refused with its reason" {
  var book = book_of([hold("a", "A", [1, 2]), hold("b", "A", [1]), hold("c", "A", [1])])
  expect book.apply(hold("a", "B", [5])) fails :name_in_use
  expect book.apply(hold("d", "Z", [5])) fails :unknown_stage("Z")
  expect book.apply(hold("d", "A", [])) fails :no_days
  expect book.apply(hold("d", "B A", [1])) fails :full("A", _)
  expect book.apply(confirm("d")) fails :unknown_hold
  expect book.apply(release("b", [2])) fails :not_held(_)
  again = NewHold { hold: "d", production: "a", stages: ["A"], days: in_march([2]) }
  expect book.apply(:hold(again)) fails :held_twice("A", _)
}

test "today can still change, and earlier days can't" {
  var book = book_of([hold("a", "A", [1, 2])])
  book.advance_to(at("03-02T15:00"))
  expect book.apply(each(hold("b", "A", [1]), confirm("a", [1]), release("a", [1]))) fails :past(_)
  book.apply(shift("a", [3]))
  expect first_three_days(book) == ["a", "", "a"]
}

test "a hold can line up for 3,660 days ahead, and the first day beyond refuses the event" {
  var book = book_of([hold("a", "A", [1])])
  last = Date.of(2037, 2, 8) else panic("that's a date")
  expect time.days_between(book.now.date, last) == 3660

  days = Days.read("2037-02-08..2037-02-11") else panic("those are days")
  action: Action = each(
    Action.hold(NewHold { hold: "b", production: "b", stages: ["A"], days }),
    Action.extend(NewDates { hold: "a", days }),
    Action.shift(NewDates { hold: "a", days }),
  )
  expect book.apply(action) fails :too_far(Date { year: 2037, month: 2, day: 9 })
  expect book.calendar.days() == in_march([1])

  book.advance_to(at("02-04T00:00"))
  book.apply(action)
  expect book.calendar.days().without(in_march([1])) == days
}
