// Making a challenge, and winning or losing it.
import ./helpers {
  apply_all, at, book_of, challenge, challenged, confirm, extend, first_three_days, hold, in_march,
  order, release, shift, short_for_the_first,
}

test "a challenger that wins every day is confirmed" {
  var book = challenged()
  book.apply(release("a", [1]))
  expect first_three_days(book) == ["b", "a b", "a"]
  book.apply(shift("a", [3]))
  expect first_three_days(book) == ["b!", "b!", "a"]
  expect book.challenges.is_empty() and book.verdicts[0].is_binding()
}

test "a challenger that wins only some days is free to walk away" {
  var book = challenged()
  book.apply(confirm("a", [2]))
  book.apply(release("a", [1]))
  expect first_three_days(book) == ["b", "a!", "a"]
  expect book.verdicts[0].won == in_march([1])
  book.apply(release("b"))
  expect first_three_days(book) == ["", "a!", "a"]
}

test "an answer at the deadline is in time" {
  var book = challenged()
  book.advance_to(at("02-03T09:00"))
  book.apply(confirm("a"))
  expect first_three_days(book) == ["a!", "a!", "a"]
}

test "silence loses the challenged days, and no others" {
  var book = challenged()
  book.advance_to(at("02-03T09:00:01"))
  expect first_three_days(book) == ["b!", "b!", "a"]
  expect book.verdicts[0].at == at("02-03T09:00")
}

test "a challenger can't back out while it may still win everything" {
  var book = challenged()
  expect book.apply(each(release("b", [1]), shift("b", [2]), challenge("b"))) fails :challenging(_)
}

test "a deadline is dropped when the challenger has gone" {
  var book = challenged()
  book.apply(confirm("a", [1]))
  book.apply(release("b"))
  book.advance_to(at("02-10T00:00"))
  expect first_three_days(book) == ["a!", "a", "a"]
}

test "a challenger that needs two stages has to win both" {
  var book = book_of([hold("a", "A", [1]), hold("b", "B", [1]), hold("both", "A B", [1])])
  book.apply(challenge("both"))
  book.apply(confirm("b"))
  book.advance_to(at("02-10T00:00"))
  expect order(book, "A", 1) == "a" and order(book, "B", 1) == "b!"
}

test "of two challenges with one deadline, the older wins" {
  var book = challenged()
  book.apply(hold("c", "A", [1]))
  book.apply(challenge("c"))
  book.advance_to(at("02-10T00:00"))
  expect first_three_days(book) == ["b!", "b!", "a"]
}

test "lining up again for a lost day doesn't revive the challenge for it" {
  holds = [hold("a", "A", [2, 3, 4]), hold("b", "A", [2, 3, 4])]
  var book = book_of(holds[..] + [challenge("b")], short_for_the_first())
  book.apply(confirm("a", [4]))  // b can't win every day now, so c may overtake it.
  apply_all(edit book, [hold("x", "A", [1]), hold("c", "A", [1, 2]), challenge("c"), confirm("x")])
  book.advance_to(at("02-01T12:00"))
  book.apply(extend("b", [2]))
  book.advance_to(at("02-10T00:00"))
  expect first_three_days(book) == ["x!", "c b", "b"]
}

test "a challenge needs someone ahead, time for an answer, and no answer owed" {
  var book = book_of([hold("a", "A", [1, 2]), hold("b", "A", [1, 2]), hold("c", "A", [2])])
  expect book.apply(challenge("a")) fails :nobody_ahead
  book.apply(challenge("c"))
  expect book.apply(challenge("b")) fails :owes_answer(_)
  book.advance_to(at("02-27T00:01"))
  expect book.apply(challenge("b")) fails :too_late(_)
}

test "a challenger that misses a deadline still loses the day, even if it lines up again" {
  holds = [hold("a", "A", [2, 3]), hold("both", "A B", [2, 3]), hold("b", "B", [2, 3])]
  behind = [hold("x", "B", [1]), hold("c", "B", [1, 2]), challenge("c"), confirm("x")]
  var book = book_of(holds[..] + [challenge("b")] + behind)

  // This keeps b waiting beyond the time by which it has to answer c.
  book.advance_to(at("02-02T09:00"))
  book.apply(confirm("both"))
  book.advance_to(at("02-03T09:01"))
  expect order(book, "B", 2) == "both? c"
  book.apply(extend("b", [2]))
  book.apply(confirm("a"))
  expect [2, 3].map(day => order(book, "B", day)) == ["c b", "b"]
}

test "a challenger isn't bound once one of its days has gone by undecided" {
  var book = book_of([hold("a", "A", [9]), hold("both", "A B", [9]), hold("c", "B", [1, 9])])
  book.advance_to(at("02-26T09:00"))
  book.apply(challenge("c"))
  book.advance_to(at("02-28T09:00"))
  book.apply(confirm("both"))
  book.advance_to(at("03-02T08:00"))
  book.apply(confirm("a"))
  expect order(book, "B", 1) == "c" and order(book, "B", 9) == "c"
  expect book.verdicts[0].won == in_march([9])
}
