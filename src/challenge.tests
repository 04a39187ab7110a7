import ./book { Book }
import ./helpers {
  apply_all, at, book_of, challenge, confirm, extend, first_three_days, hold, in_march, order,
  plain_rules, release, shift,
}
import ./studio { Rules, ShortNotice }
import ./events { Action }

// a has until 09:00 on February 3 to answer b.
fn challenged() -> Book {
  book_of([hold("a", "A", [1, 2, 3]), hold("b", "A", [1, 2]), challenge("b")])
}

test "a challenger that wins every day is confirmed" {
  var book = challenged()
  book.apply(release("a", [1]))
  expect first_three_days(book) == ["b", "a b", "a"]
  book.apply(shift("a", [3]))
  expect first_three_days(book) == ["b!", "b!", "a"]
  expect book.challenges.is_empty() and book.verdicts[0].is_binding()
}

test "a challenger that wins only some days is free to walk away" {
  var book = challenged()
  book.apply(confirm("a", [2]))
  book.apply(release("a", [1]))
  expect first_three_days(book) == ["b", "a!", "a"]
  expect book.verdicts[0].won == in_march([1])
  book.apply(release("b"))
  expect first_three_days(book) == ["", "a!", "a"]
}

test "an answer at the deadline is in time" {
  var book = challenged()
  book.advance_to(at("02-03T09:00"))
  book.apply(confirm("a"))
  expect first_three_days(book) == ["a!", "a!", "a"]
}

test "an answer with no days is about all that the hold owes, to anyone, and no more" {
  var book = book_of([hold("a", "A", [1, 2, 3]), hold("b", "A", [1]), hold("c", "A", [3])])
  book.apply(challenge("b"))
  book.advance_to(at("02-02T09:00"))
  book.apply(challenge("c"))
  (answer, orders) = each((confirm("a"), "a! a a!"), (release("a"), "b! a c!"))
  book.apply(answer)
  expect first_three_days(book).join(" ") == orders
}

test "a late answer has to name its days" {
  var book = challenged()
  book.apply(extend("a", [4]))
  book.advance_to(at("02-03T09:01"))
  expect book.apply(each(confirm("a"), release("a"))) fails :needs_days
  book.apply(release("a", [3, 4]))
  expect [2, 3, 4].map(day => order(book, "A", day)) == ["b!", "", ""]
}

test "a hold that has owed an answer is told to name its days, even if it has none left" {
  var book = challenged()
  book.apply(release("a", [1, 2, 3]))
  expect book.apply(each(confirm("a"), release("a"))) fails :needs_days
  expect book.apply(each(challenge("a"), release("b"))) fails :no_days
}

test "a hold has never owed an answer if the action that asked it also put it out" {
  var book = book_of([
    hold("x", "A B", [1]),
    hold("z", "A C", [1]),
    hold("winner", "C", [1, 2]),
    hold("y", "A C", [2, 3]),
    extend("x", [2]),
    hold("c", "B", [2]),
    challenge("winner"),
    challenge("c"),
  ])

  // This passes c's challenge on to y. It also puts z out, so `winner` wins and takes y's day.
  book.apply(confirm("x", [1, 2]))
  book.apply(confirm("y"))
  expect first_three_days(book) == ["x!", "x!", "y!"]
}

test "silence loses the challenged days, and no others" {
  var book = challenged()
  book.advance_to(at("02-03T09:00:01"))
  expect first_three_days(book) == ["b!", "b!", "a"]
  expect book.verdicts[0].at == at("02-03T09:00")
}

test "a challenger can't back out while it may still win everything" {
  var book = challenged()
  expect book.apply(each(release("b", [1]), shift("b", [2]), challenge("b"))) fails :challenging(_)
}

test "a deadline is dropped when the challenger has gone" {
  var book = challenged()
  book.apply(confirm("a", [1]))
  book.apply(release("b"))
  book.advance_to(at("02-10T00:00"))
  expect first_three_days(book) == ["a!", "a", "a"]
}

test "a challenger that needs two stages has to win both" {
  var book = book_of([hold("a", "A", [1]), hold("b", "B", [1]), hold("both", "A B", [1])])
  book.apply(challenge("both"))
  book.apply(confirm("b"))
  book.advance_to(at("02-10T00:00"))
  expect order(book, "A", 1) == "a" and order(book, "B", 1) == "b!"
}

test "of two challenges with one deadline, the older wins" {
  var book = challenged()
  book.apply(hold("c", "A", [1]))
  book.apply(challenge("c"))
  book.advance_to(at("02-10T00:00"))
  expect first_three_days(book) == ["b!", "b!", "a"]
}

// On February 1, a challenge gets one hour for March 1, and 48 for any later day.
fn short_for_the_first() -> Rules {
  Rules { ..plain_rules, short_notice: ShortNotice { within_days: 28, answer_hours: 1 } }
}

test "lining up again for a lost day doesn't revive the challenge for it" {
  holds = [hold("a", "A", [2, 3, 4]), hold("b", "A", [2, 3, 4])]
  var book = book_of(holds[..] + [challenge("b")], short_for_the_first())
  book.apply(confirm("a", [4]))  // b can't win every day now, so c may overtake it.
  apply_all(edit book, [hold("x", "A", [1]), hold("c", "A", [1, 2]), challenge("c"), confirm("x")])
  book.advance_to(at("02-01T12:00"))
  book.apply(extend("b", [2]))
  book.advance_to(at("02-10T00:00"))
  expect first_three_days(book) == ["x!", "c b", "b"]
}

test "a challenge needs someone ahead, time for an answer, and no answer owed" {
  var book = book_of([hold("a", "A", [1, 2]), hold("b", "A", [1, 2]), hold("c", "A", [2])])
  expect book.apply(challenge("a")) fails :nobody_ahead
  book.apply(challenge("c"))
  expect book.apply(challenge("b")) fails :owes_answer(_)
  book.advance_to(at("02-27T00:01"))
  expect book.apply(challenge("b")) fails :too_late(_)
}

test "a near day only brings short notice if somebody is ahead on it" {
  is_contested = each(true, false)
  near = hold("x", if is_contested { "A" } else { "B" }, [1])
  book = book_of(
    [hold("a", "A", [9]), near, hold("b", "A", [1, 9]), challenge("b")],
    short_for_the_first(),
  )
  expect book.challenges[0].deadline == at(if is_contested { "02-01T10:00" } else { "02-03T09:00" })
}

test "the time to answer has to be over when even a free day begins" {
  var book = book_of([hold("a", "A", [9]), hold("b", "A", [1, 9])])
  book.advance_to(at("02-27T00:00"))
  var late = copy book
  book.apply(challenge("b"))
  expect book.challenges[0].deadline == at("03-01T00:00")
  late.advance_to(at(each("02-27T00:01", "03-01T00:00")))
  expect late.apply(challenge("b")) fails :too_late(Date { year: 2027, month: 3, day: 1 })
}

// b has given a until 09:00 on March 3, and a day later any new challenge gets two hours.
fn on_the_eve_of_short_notice() -> Book {
  rules = Rules {
    stages: ["A", "B"],
    answer_hours: 48,
    short_notice: ShortNotice { within_days: 7, answer_hours: 2 },
  }

  var book = book_of([hold("a", "A", [9, 10]), hold("b", "A", [9, 10])], rules)
  book.advance_to(at("03-01T09:00"))
  book.apply(challenge("b"))
  book.advance_to(at("03-02T09:00"))
  book
}

fn due_after(actions: [Action]) -> WallTime {
  var book = on_the_eve_of_short_notice()
  apply_all(edit book, actions)
  book.challenges[book.challenges.size - 1].deadline
}

test "a challenge from behind waits for one that may still win all of its days" {
  expect due_after([hold("c", "A", [9]), challenge("c")]) == at("03-03T09:00")

  // It keeps its own deadline if that's later.
  expect due_after([hold("c", "A", [10]), challenge("c")]) == at("03-04T09:00")

  // It doesn't wait for a challenger that has lost a day, or for one on another day or stage.
  expect due_after([confirm("a", [10]), hold("c", "A", [9]), challenge("c")]) == at("03-02T11:00")
  expect due_after([extend("b", [8]), hold("c", "A", [8]), challenge("c")]) == at("03-02T11:00")
  expect due_after([hold("x", "B", [9]), hold("c", "B", [9]), challenge("c")]) == at("03-02T11:00")
}

test "a challenge that can't wait is refused, and names its own first day" {
  var book = on_the_eve_of_short_notice()
  book.apply(hold("c", "A", [3, 4, 9]))
  expect book.apply(challenge("c")) fails :too_late(Date { year: 2027, month: 3, day: 3 })
  book.apply(challenge("c", [4, 9]))
}

test "a challenge from behind waits even for a challenger that has committed to the day" {
  // c prompts the commitment, and then loses a day and leaves.
  prompt = [hold("x", "A", [11]), hold("c", "A", [9, 11]), challenge("c"), confirm("b", [9])]
  then = [confirm("x"), release("c", [9]), hold("d", "A", [9]), challenge("d")]
  expect due_after(prompt[..] + then) == at("03-03T09:00")
}

test "each day of a commitment is put back by itself" {
  var book = on_the_eve_of_short_notice()
  holds = [hold("x", "A", [3]), hold("both", "A B", [3, 9]), hold("c", "B", [3, 9])]
  apply_all(edit book, holds)
  book.apply(challenge("c"))
  book.apply(confirm("both"))
  expect book.challenges[2..].map(running => (running.days, running.deadline))
    == [(in_march([3]), at("03-02T11:00")), (in_march([9]), at("03-03T09:00"))]
}

test "a challenger that misses a deadline still loses the day, even if it lines up again" {
  holds = [hold("a", "A", [2, 3]), hold("both", "A B", [2, 3]), hold("b", "B", [2, 3])]
  behind = [hold("x", "B", [1]), hold("c", "B", [1, 2]), challenge("c"), confirm("x")]
  var book = book_of(holds[..] + [challenge("b")] + behind)

  // This keeps b waiting beyond the time by which it has to answer c.
  book.advance_to(at("02-02T09:00"))
  book.apply(confirm("both"))
  book.advance_to(at("02-03T09:01"))
  expect order(book, "B", 2) == "both? c"
  book.apply(extend("b", [2]))
  book.apply(confirm("a"))
  expect [2, 3].map(day => order(book, "B", day)) == ["c b", "b"]
}

fn third_hold_challenges() -> Book {
  book_of([hold("a", "A", [1, 2]), hold("b", "A", [1, 2]), hold("c", "A", [1, 2]), challenge("c")])
}

test "a second hold that confirms gets the days that the first gives up" {
  var book = third_hold_challenges()
  book.apply(confirm("b"))
  expect first_three_days(book) == ["a b? c", "a b? c", ""]
  expect book.apply(release("b", [1])) fails :binding(_)
  book.apply(confirm("a", [1]))
  book.advance_to(at("02-10T00:00"))
  expect first_three_days(book) == ["a!", "b!", ""]
  expect book.challenges.is_empty() and book.verdicts.map(verdict => verdict.hold) == ["c"]
}

test "a day that a commitment has won doesn't stop a new challenge" {
  var book = third_hold_challenges()
  apply_all(edit book, [confirm("b"), release("a", [1]), extend("a", [3]), extend("b", [3])])
  expect first_three_days(book) == ["b!", "a b? c", "a b"]
  expect book.apply(challenge("b", [2, 3])) fails :challenging(_)
  book.apply(challenge("b", [1, 3]))
}

// c challenges `both` on stage B, which is behind a on stage A.
fn across_stages(time: Str) -> Book {
  var book = book_of([hold("a", "A", [1]), hold("both", "A B", [1]), hold("c", "B", [1])])
  book.advance_to(at(time))
  book.apply(challenge("c"))
  book
}

test "a challenge that's passed on to another stage gives a full time to answer" {
  var book = across_stages("02-01T09:00")
  book.advance_to(at("02-03T08:00"))
  book.apply(confirm("both"))
  book.advance_to(at("02-05T08:00"))
  expect order(book, "A", 1) == "a both?" and order(book, "B", 1) == "both? c"

  if each(true, false) {
    book.apply(confirm("a"))
    expect order(book, "A", 1) == "a!" and order(book, "B", 1) == "c!"
  } else {
    book.advance_to(at("02-05T08:01"))
    expect order(book, "A", 1) == "both!" and order(book, "B", 1) == "both!"
  }
}

test "close to the day, a hold can commit only if all those ahead have been asked" {
  var book = across_stages("02-26T09:00")
  is_asked = each(true, false)
  if is_asked {
    book.apply(hold("d", "A", [1]))
    book.apply(challenge("d"))
  }

  book.advance_to(at("02-27T09:00"))
  if is_asked {
    book.apply(confirm("both"))
    book.advance_to(at("02-28T09:00"))
    expect order(book, "A", 1) == "a both? d"
    book.advance_to(at("02-28T09:01"))
    expect order(book, "A", 1) == "both!"
  } else {
    expect book.apply(confirm("both")) fails :too_late(_)
  }
}

test "a challenger isn't bound once one of its days has gone by undecided" {
  var book = book_of([hold("a", "A", [9]), hold("both", "A B", [9]), hold("c", "B", [1, 9])])
  book.advance_to(at("02-26T09:00"))
  book.apply(challenge("c"))
  book.advance_to(at("02-28T09:00"))
  book.apply(confirm("both"))
  book.advance_to(at("03-02T08:00"))
  book.apply(confirm("a"))
  expect order(book, "B", 1) == "c" and order(book, "B", 9) == "c"
  expect book.verdicts[0].won == in_march([9])
}
