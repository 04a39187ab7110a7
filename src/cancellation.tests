// Which confirmed days a hold may cancel.
import time { Date }
import ./book { Book }
import ./helpers {
  apply_all, at, book_of, cancel, challenge, confirm, extend, first_three_days, hold, in_march,
  lenient, order, release, shift,
}

test "nobody can cancel unless the studio allows it" {
  var book = book_of([hold("a", "A", [1]), confirm("a")])
  expect book.apply(each(cancel("a"), cancel("a", [2]), cancel("nobody"))) fails :no_cancellations
}

test "a cancellation frees all of the hold's stages" {
  book = lenient([hold("a", "A B", [1, 2]), confirm("a"), cancel("a", [1])])
  expect first_three_days(book) == ["", "a!", ""] and order(book, "B", 1) == ""
}

test "a cancellation with no days is about the confirmed days from today on" {
  var book = lenient([hold("a", "A", [1, 2, 3]), confirm("a", [1, 2])])
  book.advance_to(at("03-02T23:59"))
  book.apply(cancel("a"))
  expect first_three_days(book) == ["a!", "", "a"]
  expect book.apply(cancel("a")) fails :no_days
  expect book.apply(cancel("a", [1])) fails :past(_)
}

test "a mistaken cancellation is refused with its reason" {
  var book = lenient([hold("a", "A", [1, 2, 3]), confirm("a", [1])])
  expect book.apply(cancel("b")) fails :unknown_hold
  expect book.apply(cancel("a", [2, 4])) fails :not_held(Date { day: 4, .. })
  expect book.apply(cancel("a", [1, 2, 3])) fails :not_confirmed(Date { day: 2, .. })
  expect book.apply(each(release("a", [1]), shift("a", [2]))) fails :binding(_)
}

// b has confirmed March 1, and is challenging for it along with two days on which a is ahead.
fn challenging_from_a_booking() -> Book {
  lenient([
    hold("a", "A", [2, 3]),
    hold("b", "A", [1, 2, 3]),
    confirm("b", [1]),
    challenge("b", [1, 2, 3]),
  ])
}

test "a challenger can't cancel while it may win every day, or once it has" {
  var book = challenging_from_a_booking()
  expect book.apply(cancel("b", [1, 2])) fails :challenging(Date { day: 1, .. })
  book.apply(release("a"))
  book.apply(confirm("b", [1, 2]))  // Confirming again doesn't loosen the bond.
  expect book.apply(cancel("b", [each(1, 2, 3)])) fails :bound(_)
  apply_all(edit book, [extend("b", [4]), confirm("b"), cancel("b", [4])])
}

test "a challenger that has lost a day may cancel the others" {
  var book = challenging_from_a_booking()
  apply_all(edit book, [confirm("a", [2]), cancel("b"), release("a")])
  expect book.verdicts[0].won == in_march([3])
  apply_all(edit book, [confirm("b"), cancel("b")])
  expect first_three_days(book) == ["", "a!", ""]
}

test "an answer only binds a hold on the days on which it wasn't first" {
  holds = [hold("a", "A", [2]), hold("b", "A", [1, 2]), hold("c", "A", [1, 2])]
  var book = lenient(holds[..] + [challenge("c"), confirm("b")])
  expect book.apply(cancel("b", [2])) fails :not_confirmed(_)
  book.apply(release("a"))
  expect book.apply(cancel("b")) fails :bound(Date { day: 2, .. })
  book.apply(cancel("b", [1]))
}
