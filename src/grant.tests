// Giving more time to answer.
import time { Date }
import ./book { Book }
import ./days { WallTime }
import ./helpers { apply_all, at, book_of, challenge, confirm, extend, grant, hold, order, release }
import ./outlook
import ./studio { Name }

// Each answer that's owed, as who owes it, to whom and by when.
fn owed(book: Book) -> List<Text> {
  outlook.deadlines(book).map(open => "{open.hold} to {open.challenger} by {open.due}")
}

fn deadlines(book: Book) -> List<WallTime> { book.challenges.map(running => running.deadline) }

// a and b have until 09:00 on February 3 to answer c.
fn two_challenged() -> Book {
  book_of([hold("a", "A", [1, 2]), hold("b", "A", [2]), hold("c", "A", [1, 2]), challenge("c")])
}

test "everyone who was asked has until the new time, and silence then loses the days" {
  var book = two_challenged()
  book.apply(grant("c", "02-06T12:00"))
  book.advance_to(at("02-06T12:00"))
  expect owed(book) == ["a to c by 2027-02-06T12:00", "b to c by 2027-02-06T12:00"]
  book.advance_to(at("02-06T12:01"))
  expect order(book, "A", 2) == "c!" and book.verdicts[0].at == at("02-06T12:00")
}

test "a day that the challenger has won or lost still limits the time" {
  var book = two_challenged()
  book.apply(each(confirm("a", [1]), release("a", [1])))
  expect book.apply(grant("c", "03-01T00:01")) fails :due_by_start(Date { day: 1, .. })
  book.apply(grant("c", "03-01T00:00"))
  expect deadlines(book) == [at("03-01T00:00")]
}

test "a challenge that nobody has to answer neither moves nor limits the time" {
  // c's challenge for March 1 is only waiting for `both`, which has committed.
  var book = book_of([
    hold("a", "A", [1]),
    hold("both", "A B", [1, 9]),
    hold("c", "B", [1, 9]),
    challenge("c", [1]),
    confirm("both"),
  ])
  expect book.apply(grant("c", "02-06T12:00")) fails :nobody_owes
  book.apply(challenge("c", [9]))
  book.apply(grant("c", "03-05T12:00"))
  expect deadlines(book) == [at("02-03T09:00"), at("02-03T09:00"), at("03-05T12:00")]
}

test "a grant doesn't put off the answer that's owed to a challenger ahead" {
  var book = book_of([hold("a", "A", [1]), hold("b", "A", [1]), hold("c", "A", [1])])
  apply_all(edit book, [challenge("b"), challenge("c"), grant("c", "02-06T12:00")])
  expect owed(book) == ["a to b by 2027-02-03T09:00", "b to c by 2027-02-06T12:00"]
}

test "a commitment asks those ahead for an answer in the usual time, whatever others granted" {
  var book = two_challenged()
  book.apply(grant("c", "02-06T12:00"))
  book.apply(confirm("b"))
  expect owed(book) == ["a to b by 2027-02-03T09:00", "a to c by 2027-02-06T12:00"]
}

test "a challenger that commits leaves the time that it gave for a day, even if it has lost one" {
  var book = book_of([hold("a", "A", [1, 2, 3]), hold("both", "A B", [1, 2, 3])])
  granted = [challenge("both", [1, 2]), grant("both", "02-06T12:00"), confirm("a", [1])]
  apply_all(edit book, granted[..] + [hold("c", "B", [2, 3]), challenge("c"), confirm("both")])
  expect outlook.deadlines(book).map(open => "{open.hold} for {open.days} by {open.due}")
    == ["a for 2027-03-03 by 2027-02-03T09:00", "a for 2027-03-02 by 2027-02-06T12:00"]
}

test "a later challenge from behind waits for the time that was granted" {
  var book = two_challenged()
  apply_all(edit book, [grant("c", "02-06T12:00"), hold("d", "A", [1]), challenge("d")])
  expect deadlines(book) == [at("02-06T12:00"), at("02-06T12:00")]
}

// b challenges a for March 8 and 9, and then c challenges them both for March 8, and x for March 3.
fn challenged_from_behind() -> Book {
  holds = [hold("a", "A", [8, 9]), hold("b", "A", [8, 9]), hold("x", "A", [3])]
  book_of(holds[..] + [challenge("b"), hold("c", "A", [3, 8]), challenge("c")])
}

test "a challenger from behind has to grant the time first, and then can't take it or the day" {
  var book = challenged_from_behind()
  expect book.apply(grant("b", "02-06T12:00")) fails :waiting_behind("c")
  book.apply(grant("c", "02-06T12:00"))
  expect book.apply(grant("b", "02-06T12:01")) fails :waiting_behind("c")
  book.apply(grant("b", "02-06T12:00"))
  book.advance_to(at("02-06T12:00"))
  expect order(book, "A", 8) == "a b c"
  book.advance_to(at("02-06T12:01"))
  expect order(book, "A", 8) == "b!" and order(book, "A", 9) == "b!"
}

test "a hold that has passed a challenge on from behind has to grant the time first" {
  holds = [hold("a", "A", [8]), hold("b", "A", [8]), hold("both", "A B", [8]), hold("c", "B", [8])]
  var book = book_of(holds[..] + [challenge("b"), challenge("c"), confirm("both")])
  expect book.apply(grant("b", "02-06T12:00")) fails :waiting_behind("both")
  apply_all(edit book, [grant("both", "02-06T12:00"), grant("b", "02-06T12:00")])
  expect deadlines(book) == [at("02-06T12:00"), at("02-03T09:00"), at("02-06T12:00")]
}

test "a challenge from behind keeps a later deadline" {
  var book = challenged_from_behind()
  book.apply(grant("c", "02-10T12:00"))
  book.apply(grant("b", "02-06T12:00"))
  expect deadlines(book) == [at("02-06T12:00"), at("02-10T12:00")]
}

test "a challenger that has lost a day holds up nobody" {
  var book = challenged_from_behind()
  book.apply(confirm("a", [9]))
  book.apply(grant("b", "03-05T12:00"))
  expect deadlines(book) == [at("03-05T12:00"), at("02-03T09:00")]
}

test "the granter's days are checked first, and a waiting challenger before its own days" {
  var book = challenged_from_behind()
  expect book.apply(grant("b", "03-08T00:01")) fails :due_by_start(Date { day: 8, .. })
  expect book.apply(grant("b", "03-03T00:01")) fails :waiting_behind("c")
}

// b challenges a for March 8 and 9, and c challenges b alone for March 8, and has March 3 to
// itself. Once b has committed, nobody owes c an answer.
fn answered_from_behind() -> Book {
  holds = [hold("a", "A", [8, 9]), hold("b", "A B", [8, 9]), hold("c", "B", [3, 8])]
  book_of(holds[..] + [challenge("b"), challenge("c"), confirm("b")])
}

test "a challenge from behind that's owed no answer is put back, unless it can't wait" {
  var book = answered_from_behind()
  expect book.apply(grant("b", "03-03T00:01")) fails :due_by_start(Date { day: 3, .. })
  expect deadlines(book) == List.filled(3, at("02-03T09:00"))
  book.apply(grant("b", "03-03T00:00"))
  expect deadlines(book) == List.filled(3, at("03-03T00:00"))
}

test "the refusal names the oldest waiting challenge, even on a day that the granter doesn't hold" {
  var book = answered_from_behind()
  apply_all(edit book, [hold("near", "B", [9]), hold("far", "B", [3])])
  (older, newer) = each((Name("near"), Name("far")), (Name("far"), Name("near")))
  apply_all(edit book, [challenge(older), challenge(newer)])
  for name in [older, newer] {
    expect outlook.of_action(book, grant("b", "02-06T12:00")) == :refused(:waiting_behind(name))
    book.apply(grant(name, "02-06T12:00"))
  }

  book.apply(grant("b", "02-06T12:00"))
  expect deadlines(book) == List.filled(5, at("02-06T12:00"))
}

test "two challengers that each wait behind the other block each other's grants" {
  holds = [hold("a", "A", [1, 2]), hold("b", "A", [1]), hold("c", "A", [1, 2]), extend("b", [2])]
  challenges = [challenge("b", [1]), challenge("c", [2]), challenge("b", [2]), challenge("c", [1])]
  var book = book_of(holds[..] + challenges)
  expect book.apply(grant("b", "02-06T12:00")) fails :waiting_behind("c")
  expect book.apply(grant("c", "02-06T12:00")) fails :waiting_behind("b")
}
