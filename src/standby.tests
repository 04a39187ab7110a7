// Who goes on standby, and who comes back from it.
import time { Date }
import ./book { Book }
import ./events { Action, NewHold }
import ./helpers {
  apply_all, at, cancel, challenge, confirm, extend, first_three_days, hold, in_march, lenient,
  order, release, shift, standby,
}

test "the holds behind a confirmation go on standby, and come back in turn" {
  var book = lenient([hold("a", "A", [1]), hold("b", "A", [1]), hold("c", "A", [1]), confirm("a")])
  expect order(book, "A", 1) == "a!" and standby(book, 1) == "b c"
  book.apply(cancel("a"))
  expect order(book, "A", 1) == "b c" and standby(book, 1) == ""
}

test "turns go by when each hold last lined up, and not by when it lost the day" {
  holds = [hold("a", "A", [1]), hold("x", "B", [1]), hold("both", "A B", [1]), hold("b", "A", [1])]
  var book = lenient(holds[..] + [hold("y", "B", [1]), confirm("x"), confirm("a")])
  expect standby(book, 1) == "both b y"

  // `both` keeps waiting for stage B, while b lines up again and so has a later turn.
  book.apply(cancel("a"))
  expect order(book, "A", 1) == "b" and standby(book, 1) == "both y"
  book.apply(cancel("x"))
  expect order(book, "A", 1) == "b both" and order(book, "B", 1) == "both y"
  book.apply(confirm("b"))
  book.apply(cancel("b"))
  expect order(book, "B", 1) == "y both"
}

test "a hold whose stages are free is out if it can't line up" {
  var book = lenient([hold("a", "A", [1]), hold("both", "A B", [1]), confirm("a")])
  same_production = NewHold { hold: "x", production: "both", stages: ["B"], days: in_march([1]) }

  in_the_way: List<Action> = if each(true, false) {
    [:hold(same_production)]
  } else {
    [hold("x", "B", [1]), hold("y", "B", [1]), hold("z", "B", [1])]
  }

  apply_all(edit book, in_the_way + [cancel("a")])
  expect order(book, "A", 1) == "" and standby(book, 1) == ""
}

test "nobody waits for a hold that's bound, even if they were already on standby" {
  var book = lenient([
    hold("a", "A", [1]),
    hold("x", "B", [1]),
    hold("b", "B", [1]),
    hold("both", "A B", [1]),
    confirm("a"),
    hold("c", "B", [1]),
    challenge("b"),
  ])
  expect standby(book, 1) == "both"
  book.advance_to(at("02-10T00:00"))
  expect order(book, "B", 1) == "b!" and standby(book, 1) == ""
}

test "coming back revives neither a commitment nor a challenge" {
  holds = [hold("a", "A", [1]), hold("b", "A", [1]), hold("c", "A", [1])]
  var book = lenient(holds[..] + [challenge("c"), confirm("b"), confirm("a"), cancel("a")])
  expect order(book, "A", 1) == "b c" and book.challenges.is_empty()
  apply_all(edit book, [confirm("b", [1]), cancel("b")])
  expect order(book, "A", 1) == "c"
}

fn standby_for_three_days(book: Book) -> List<Text> { [1, 2, 3].map(day => standby(book, day)) }

// b and c are on standby for March 1 and 2, and in line for March 3.
fn behind_a_booking() -> Book {
  lenient([
    hold("a", "A", [1, 2]),
    confirm("a"),
    hold("b", "A", [1, 2, 3]),
    hold("c", "A", [1, 2, 3]),
  ])
}

test "a request goes on standby for its taken days, and asking again keeps the turn" {
  var book = behind_a_booking()
  book.apply(each(extend("b", [1, 2]), shift("b", [1, 2, 3])))
  expect first_three_days(book) == ["a!", "a!", "b c"]
  expect standby_for_three_days(book) == ["b c", "b c", ""]
}

test "standby isn't limited, but a bound hold's day is still refused" {
  var book = behind_a_booking()
  again = NewHold { hold: "again", production: "a", stages: ["A"], days: in_march([1]) }
  apply_all(edit book, [hold("d", "A", [1]), Action.hold(again)])
  expect standby(book, 1) == "b c d again"
  apply_all(edit book, [challenge("c"), release("b")])
  expect book.apply(extend("d", [2, 3])) fails :taken(Date { day: 3, .. })
}

test "a release or a shift gives up standby" {
  var book = behind_a_booking()
  (action, left) =
    each((release("b", [1]), "c,b c,"), (release("b"), "c,c,"), (shift("b", [2, 4]), "c,b c,"))
  book.apply(action)
  expect standby_for_three_days(book).join(",") == left
}

test "a release with no days keeps standby once the hold has owed an answer" {
  var book = behind_a_booking()
  apply_all(edit book, [challenge("c"), release("b")])
  expect standby_for_three_days(book) == ["b c", "b c", ""]
  expect book.apply(release("b")) fails :needs_days
  book.apply(release("b", [1, 2]))
  expect standby_for_three_days(book) == ["c", "c", ""]
}

test "a standby day isn't held, and one that has passed can't be asked for" {
  var book = behind_a_booking()
  expect book.apply(each(confirm("b", [1]), challenge("b", [1]), cancel("b", [1]))) fails :not_held(
    _
  )
  book.advance_to(at("03-02T00:00"))
  expect book.apply(each(extend("b", [1]), shift("b", [1, 2]), release("b", [1]))) fails :past(_)
}
