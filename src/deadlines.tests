// When a new challenge falls due, given short notice and the challenges that are ahead of it.
import time { Date }
import ./book { Book }
import ./days { WallTime }
import ./events { Action }
import ./helpers {
  apply_all, at, book_of, challenge, confirm, extend, hold, in_march, release, short_for_the_first,
}
import ./studio { Rules, ShortNotice }

test "a near day only brings short notice if somebody is ahead on it" {
  is_contested = each(true, false)
  near = hold("x", if is_contested { "A" } else { "B" }, [1])
  book = book_of(
    [hold("a", "A", [9]), near, hold("b", "A", [1, 9]), challenge("b")],
    short_for_the_first(),
  )
  expect book.challenges[0].deadline == at(if is_contested { "02-01T10:00" } else { "02-03T09:00" })
}

test "the time to answer has to be over when even a free day begins" {
  var book = book_of([hold("a", "A", [9]), hold("b", "A", [1, 9])])
  book.advance_to(at("02-27T00:00"))
  var late = copy book
  book.apply(challenge("b"))
  expect book.challenges[0].deadline == at("03-01T00:00")
  late.advance_to(at(each("02-27T00:01", "03-01T00:00")))
  expect late.apply(challenge("b")) fails :too_late(Date { year: 2027, month: 3, day: 1 })
}

// b has given a until 09:00 on March 3, and a day later any new challenge gets two hours.
fn on_the_eve_of_short_notice() -> Book {
  rules = Rules {
    stages: ["A", "B"],
    answer_hours: 48,
    short_notice: ShortNotice { within_days: 7, answer_hours: 2 },
  }

  var book = book_of([hold("a", "A", [9, 10]), hold("b", "A", [9, 10])], rules)
  book.advance_to(at("03-01T09:00"))
  book.apply(challenge("b"))
  book.advance_to(at("03-02T09:00"))
  book
}

fn due_after(actions: [Action]) -> WallTime {
  var book = on_the_eve_of_short_notice()
  apply_all(edit book, actions)
  book.challenges[book.challenges.size - 1].deadline
}

test "a challenge from behind waits for one that may still win all of its days" {
  expect due_after([hold("c", "A", [9]), challenge("c")]) == at("03-03T09:00")

  // It keeps its own deadline if that's later.
  expect due_after([hold("c", "A", [10]), challenge("c")]) == at("03-04T09:00")

  // It doesn't wait for a challenger that has lost a day, or for one on another day or stage.
  expect due_after([confirm("a", [10]), hold("c", "A", [9]), challenge("c")]) == at("03-02T11:00")
  expect due_after([extend("b", [8]), hold("c", "A", [8]), challenge("c")]) == at("03-02T11:00")
  expect due_after([hold("x", "B", [9]), hold("c", "B", [9]), challenge("c")]) == at("03-02T11:00")
}

test "a challenge that can't wait is refused, and names its own first day" {
  var book = on_the_eve_of_short_notice()
  book.apply(hold("c", "A", [3, 4, 9]))
  expect book.apply(challenge("c")) fails :too_late(Date { year: 2027, month: 3, day: 3 })
  book.apply(challenge("c", [4, 9]))
}

test "a challenge from behind waits even for a challenger that has committed to the day" {
  // c prompts the commitment, and then loses a day and leaves.
  prompt = [hold("x", "A", [11]), hold("c", "A", [9, 11]), challenge("c"), confirm("b", [9])]
  then = [confirm("x"), release("c", [9]), hold("d", "A", [9]), challenge("d")]
  expect due_after(prompt[..] + then) == at("03-03T09:00")
}

test "each day of a commitment is put back by itself" {
  var book = on_the_eve_of_short_notice()
  holds = [hold("x", "A", [3]), hold("both", "A B", [3, 9]), hold("c", "B", [3, 9])]
  apply_all(edit book, holds)
  book.apply(challenge("c"))
  book.apply(confirm("both"))
  expect book.challenges[2..].map(running => (running.days, running.deadline))
    == [(in_march([3]), at("03-02T11:00")), (in_march([9]), at("03-03T09:00"))]
}
