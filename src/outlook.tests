import ./change { Standing }
import ./helpers { apply_all, at, book_of, challenge, confirm, hold, in_march, release }
import ./line { Status }

fn out(name: Name, days: [Int]) -> Change {
  Change { hold: name, days: in_march(days), standing: none }
}

fn stands(name: Name, days: [Int], status: Status, rank: Int) -> Change {
  Change { hold: name, days: in_march(days), standing: Standing { status, rank } }
}

fn owes(name: Name, days: [Int], due: Str, challenger: Name) -> Deadline {
  Deadline { hold: name, days: in_march(days), due: at(due), challenger }
}

fn accepted(book: Book, action: Action) -> Effects {
  :accepted(found) = of_action(book, action) else panic("it was refused")
  found
}

test "a day is owed by the soonest of its deadlines" {
  var book =
    book_of([hold("a", "A", [1, 2]), hold("b", "A", [1]), hold("c", "A", [1, 2]), challenge("b")])
  book.advance_to(at("02-02T09:00"))
  book.apply(challenge("c"))
  expect deadlines(book) == [
    owes("a", [1], "02-03T09:00", "b"),
    owes("b", [1], "02-04T09:00", "c"),
    owes("a", [2], "02-04T09:00", "c"),
  ]
  expect of_action(book, release("b")) is :refused(:challenging(_))
}

test "an answer's effects reach other stages" {
  book = book_of([
    hold("a", "A", [1, 2]),
    hold("both", "A B", [1, 2]),
    hold("b", "B", [2]),
    challenge("both"),
  ])
  expect accepted(book, confirm("a")).changes
    == [stands("a", [1, 2], :confirmed, 1), out("both", [1, 2]), stands("b", [2], :tentative, 1)]

  released = accepted(book, release("a"))
  expect released.changes
    == [out("a", [1, 2]), stands("both", [1, 2], :confirmed, 1), out("b", [2])]
  expect released.verdicts[0].is_binding()
  expect of_silence(book, deadlines(book)[0]).changes == released.changes
}

test "passing a challenge on starts a new deadline" {
  var book =
    book_of([hold("a", "A", [1]), hold("both", "A B", [1]), hold("c", "B", [1]), challenge("c")])
  book.advance_to(at("02-02T12:00"))
  expect accepted(book, confirm("both")) == Effects {
    changes: [stands("both", [1], :committed, 2)],
    verdicts: [],
    new_deadlines: [owes("a", [1], "02-04T12:00", "both")],
  }
}

test "a deadline that only changes its challenger isn't new" {
  book = book_of([
    hold("a", "A", [1, 2, 3]),
    hold("b", "A", [1, 3]),
    hold("c", "A", [1, 2]),
    challenge("b"),
    challenge("c"),
    confirm("a", [3]),
  ])
  expect deadlines(book).has(owes("a", [1], "02-03T09:00", "b"))
  expect accepted(book, release("b")).new_deadlines == []
}

test "a deadline that has already passed has no more effects" {
  var book = book_of([hold("a", "A", [1]), hold("b", "A", [1]), challenge("b")])
  deadline = deadlines(book)[0]
  book.advance_to(at("02-10T00:00"))
  expect of_silence(book, deadline) == Effects { changes: [], verdicts: [], new_deadlines: [] }
}

test "any action can be tried" {
  book = book_of([hold("a", "A", [1])])
  expect accepted(book, hold("b", "A B", [1, 2])).changes
    == [stands("b", [1], :tentative, 2), stands("b", [2], :tentative, 1)]
}

test "silence shows what's linked by a challenge's other days, and allows for earlier deadlines" {
  var book = book_of([
    hold("a", "A", [1, 3]),
    hold("x", "B", [2]),
    hold("both", "A B", [1, 2]),
    hold("c", "B", [2]),
    hold("d", "A", [3]),
    challenge("both"),
    challenge("d"),
  ])
  book.advance_to(at("02-02T09:00"))
  book.apply(challenge("c"))

  // a also loses March 3, but holding two days doesn't link them.
  silence = of_silence(book, owes("both", [2], "02-04T09:00", "c"))
  expect silence.changes
    == [out("a", [1]), stands("both", [1, 2], :confirmed, 1), out("x", [2]), out("c", [2])]
  expect silence.verdicts.map(verdict => verdict.hold) == ["both", "c"]
}

test "an excerpt forecasts an answer only if it names its days" {
  var book =
    book_of([hold("pilot", "A", [1, 10]), hold("feature", "A", [1]), hold("advert", "A", [10])])
  book.advance_to(at("02-02T09:00"))
  apply_all(edit book, [challenge("feature"), challenge("advert")])
  excerpt = book.excerpt("pilot", in_march([1]))
  expect of_action(excerpt, each(release("pilot"), confirm("pilot"))) is :refused(reason)
    and "{reason}" == "an excerpt needs the days to be named"

  named = accepted(excerpt, release("pilot", [1]))
  expect named.changes == [out("pilot", [1]), stands("feature", [1], :confirmed, 1)]
  expect named == accepted(book, release("pilot", [1]))
  expect accepted(book, release("pilot")).changes.has(out("pilot", [1, 10]))
}

test "an excerpt asks for the days before any other reason, of each hold that it knows" {
  holds = [hold("a", "A", [1]), hold("b", "A", [1]), hold("apart", "B", [1])]
  book = book_of(holds[..] + [challenge("b"), release("a")])
  name = Name(each("a", "b"))
  excerpt = book.excerpt(name, in_march([1]))
  expect of_action(excerpt, release(name)) == :refused(:excerpt_needs_days)
  expect of_action(excerpt, each(release("nobody"), release("apart"))) == :refused(:unknown_hold)
}
