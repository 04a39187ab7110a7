// Short ways for tests to write their values. 2027-02-01 and 2027-03-01 are both Mondays.
import time { Date }
import ./book { Book }
import ./days { Days, WallTime }
import ./events { Action, Grant, NewDates, NewHold, Selection }
import ./studio { Name, Rules, ShortNotice }

pub fn at(text: Str) -> WallTime { WallTime.read("2027-{text}") else panic("not a time") }

pub fn march(day: Int) -> Date { Date.of(2027, 3, day) else panic("not a day in March") }

pub fn in_march(numbers: [Int]) -> Days { Days.of(numbers.map(march)) }

// Each hold is for a production of the same name, and its days are in March.
pub fn hold(name: Name, stages: Str, days: [Int]) -> Action {
  names = stages.words().map(stage => Name(stage))
  :hold(NewHold { hold: name, production: name, stages: names, days: in_march(days) })
}

pub fn extend(name: Name, days: [Int]) -> Action {
  :extend(NewDates { hold: name, days: in_march(days) })
}

pub fn shift(name: Name, days: [Int]) -> Action {
  :shift(NewDates { hold: name, days: in_march(days) })
}

pub fn confirm(name: Name, days: [Int] = []) -> Action { :confirm(select(name, days)) }

pub fn release(name: Name, days: [Int] = []) -> Action { :release(select(name, days)) }

pub fn challenge(name: Name, days: [Int] = []) -> Action { :challenge(select(name, days)) }

pub fn cancel(name: Name, days: [Int] = []) -> Action { :cancel(select(name, days)) }

pub fn grant(name: Name, until: Str) -> Action { :grant(Grant { hold: name, until: at(until) }) }

fn select(name: Name, days: [Int]) -> Selection {
  Selection { hold: name, days: if days.is_empty() { none } else { in_march(days) } }
}

pub const plain_rules = Rules { stages: ["A", "B", "C"], answer_hours: 48, max_holds: 3 }
const lenient_rules = Rules { ..plain_rules, cancellations: true }

// On February 1, a challenge gets one hour for March 1, and 48 for any later day.
pub fn short_for_the_first() -> Rules {
  Rules { ..plain_rules, short_notice: ShortNotice { within_days: 28, answer_hours: 1 } }
}

// A book in which these actions were all taken at 09:00 on February 1.
pub fn book_of(actions: [Action], rules: Rules = plain_rules) -> Book {
  var book = Book.new(rules, at("02-01T09:00"))
  apply_all(edit book, actions)
  book
}

// The same, in a studio that allows cancellations.
pub fn lenient(actions: [Action]) -> Book { book_of(actions, lenient_rules) }

// a has until 09:00 on February 3 to answer b.
pub fn challenged() -> Book {
  book_of([hold("a", "A", [1, 2, 3]), hold("b", "A", [1, 2]), challenge("b")])
}

pub fn apply_all(edit book: Book, actions: [Action]) {
  for action in actions { book.apply(action) }
}

// A stage's order on a day in March. ! marks a confirmed hold, and ? one that has committed.
pub fn order(book: Book, stage: Name, day: Int) -> Text {
  names = book.calendar.on(march(day)).order(stage).map(place => match place.status {
    :tentative => "{place.hold.name}"
    :committed => "{place.hold.name}?"
    :confirmed => "{place.hold.name}!"
    :standby => panic("standby isn't in line")
  })

  names.join(" ")
}

// Stage A's order on March 1, 2 and 3.
pub fn first_three_days(book: Book) -> List<Text> { [1, 2, 3].map(day => order(book, "A", day)) }

// The holds that are on standby for a day in March, in turn.
pub fn standby(book: Book, day: Int) -> Text {
  book.calendar.on(march(day)).standby.map(place => place.hold.name).join(" ")
}
