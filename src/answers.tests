// What a confirmation or a release is about when it names no days.
import ./helpers {
  at, book_of, challenge, challenged, confirm, extend, first_three_days, hold, order, release,
}

test "an answer with no days is about all that the hold owes, to anyone, and no more" {
  var book = book_of([hold("a", "A", [1, 2, 3]), hold("b", "A", [1]), hold("c", "A", [3])])
  book.apply(challenge("b"))
  book.advance_to(at("02-02T09:00"))
  book.apply(challenge("c"))
  (answer, orders) = each((confirm("a"), "a! a a!"), (release("a"), "b! a c!"))
  book.apply(answer)
  expect first_three_days(book).join(" ") == orders
}

test "a late answer has to name its days" {
  var book = challenged()
  book.apply(extend("a", [4]))
  book.advance_to(at("02-03T09:01"))
  expect book.apply(each(confirm("a"), release("a"))) fails :needs_days
  book.apply(release("a", [3, 4]))
  expect [2, 3, 4].map(day => order(book, "A", day)) == ["b!", "", ""]
}

test "a hold that has owed an answer is told to name its days, even if it has none left" {
  var book = challenged()
  book.apply(release("a", [1, 2, 3]))
  expect book.apply(each(confirm("a"), release("a"))) fails :needs_days
  expect book.apply(each(challenge("a"), release("b"))) fails :no_days
}

test "a hold has never owed an answer if the action that asked it also put it out" {
  var book = book_of([
    hold("x", "A B", [1]),
    hold("z", "A C", [1]),
    hold("winner", "C", [1, 2]),
    hold("y", "A C", [2, 3]),
    extend("x", [2]),
    hold("c", "B", [2]),
    challenge("winner"),
    challenge("c"),
  ])

  // This passes c's challenge on to y. It also puts z out, so `winner` wins and takes y's day.
  book.apply(confirm("x", [1, 2]))
  book.apply(confirm("y"))
  expect first_three_days(book) == ["x!", "x!", "y!"]
}
