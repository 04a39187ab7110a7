// A challenged hold that isn't first commits, and so passes the challenge on.
import ./book { Book }
import ./helpers {
  apply_all, at, book_of, challenge, confirm, extend, first_three_days, hold, order, release,
}

fn third_hold_challenges() -> Book {
  book_of([hold("a", "A", [1, 2]), hold("b", "A", [1, 2]), hold("c", "A", [1, 2]), challenge("c")])
}

test "a second hold that confirms gets the days that the first gives up" {
  var book = third_hold_challenges()
  book.apply(confirm("b"))
  expect first_three_days(book) == ["a b? c", "a b? c", ""]
  expect book.apply(release("b", [1])) fails :binding(_)
  book.apply(confirm("a", [1]))
  book.advance_to(at("02-10T00:00"))
  expect first_three_days(book) == ["a!", "b!", ""]
  expect book.challenges.is_empty() and book.verdicts.map(verdict => verdict.hold) == ["c"]
}

test "a day that a commitment has won doesn't stop a new challenge" {
  var book = third_hold_challenges()
  apply_all(edit book, [confirm("b"), release("a", [1]), extend("a", [3]), extend("b", [3])])
  expect first_three_days(book) == ["b!", "a b? c", "a b"]
  expect book.apply(challenge("b", [2, 3])) fails :challenging(_)
  book.apply(challenge("b", [1, 3]))
}

// c challenges `both` on stage B, which is behind a on stage A.
fn across_stages(time: Str) -> Book {
  var book = book_of([hold("a", "A", [1]), hold("both", "A B", [1]), hold("c", "B", [1])])
  book.advance_to(at(time))
  book.apply(challenge("c"))
  book
}

test "a challenge that's passed on to another stage gives a full time to answer" {
  var book = across_stages("02-01T09:00")
  book.advance_to(at("02-03T08:00"))
  book.apply(confirm("both"))
  book.advance_to(at("02-05T08:00"))
  expect order(book, "A", 1) == "a both?" and order(book, "B", 1) == "both? c"

  if each(true, false) {
    book.apply(confirm("a"))
    expect order(book, "A", 1) == "a!" and order(book, "B", 1) == "c!"
  } else {
    book.advance_to(at("02-05T08:01"))
    expect order(book, "A", 1) == "both!" and order(book, "B", 1) == "both!"
  }
}

test "close to the day, a hold can commit only if all those ahead have been asked" {
  var book = across_stages("02-26T09:00")
  is_asked = each(true, false)
  if is_asked {
    book.apply(hold("d", "A", [1]))
    book.apply(challenge("d"))
  }

  book.advance_to(at("02-27T09:00"))
  if is_asked {
    book.apply(confirm("both"))
    book.advance_to(at("02-28T09:00"))
    expect order(book, "A", 1) == "a both? d"
    book.advance_to(at("02-28T09:01"))
    expect order(book, "A", 1) == "both!"
  } else {
    expect book.apply(confirm("both")) fails :too_late(_)
  }
}
