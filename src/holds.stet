// The library's front door: replays a history under a studio's rules, and reports who stands where.
// To take one action at a time, use a Book, and pass it to `Report.of`.
import json { Json }
import time { Date }
import ./book { Book }
import ./challenge { Challenge, Verdict }
import ./days { Days, WallTime }
import ./events { Event, Refusal, Selection }
import ./line { Status }
import ./outlook { Deadline, Effects, Outcome }
import ./studio { Name, Rules }

pub data Report {
  at: WallTime,
  orders: List<Order>,
  challenges: List<Challenge>,  // Those still running.
  choices: List<Choice>,
  verdicts: List<Verdict>,
  refused: List<Refused> = [],
}

pub Report is Json

// The days on which a stage has this order, with its first hold first.
pub data Order { stage: Name, days: Days, holders: List<Holder> }
pub data Holder { hold: Name, production: Name, status: Status }

pub spec fn is_exclusive(holders: [Holder]) -> Bool {
  every holder in holders { holder.status is not :confirmed or holders.size == 1 }
}

// A running deadline, and what comes of giving one answer for all of its days.
pub data Choice { deadline: Deadline, confirm: Outcome, release: Outcome, silence: Effects }

// Events are numbered from 1.
pub data Refused { event: Int, reason: Refusal }

// This event is dated before the one that it follows. Rank depends on who came first, so the
// history is rejected rather than sorted by a time that may be a typing mistake.
pub data OutOfOrder { event: Int }

// Reports how things stand at `now`. Events after that are left out.
pub fn replay(rules: Rules, history: [Event], now: WallTime) -> Report fails OutOfOrder {
  // No order in a report has anyone beside a confirmed hold.
  claim if succeeds {
    every order in result.orders { is_exclusive(order.holders) }
  }

  for index in 1..history.size {
    if history[index].at < history[index - 1].at { fail OutOfOrder { event: index + 1 } }
  }

  start = if history.first() is some(first) and first.at < now { first.at } else { now }
  var book = Book.new(rules, start), refused = List<Refused>()
  for index, event in history {
    if event.at > now { break }
    book.advance_to(event.at)
    book.apply(event.action.value) catch reason {
      refused.push(Refused { event: index + 1, reason })
    }
  }

  book.advance_to(now)
  Report { ..Report.of(book), refused }
}

pub fn Report.of(book: Book) -> Report {
  claim every order in result.orders { is_exclusive(order.holders) }

  Report {
    at: book.now,
    orders: book.rules.stages.flat_map(stage => orders(book, stage)),
    challenges: book.challenges,
    choices: outlook.deadlines(book).map(deadline => choice(book, deadline)),
    verdicts: book.verdicts,
  }
}

// A stage's order on one day. It's empty if the day is free.
pub fn Report.order(self, stage: Name, day: Date) -> List<Holder> {
  found = @orders.first_where(order => order.stage == stage and order.days.has(day)) else return []
  copy found.holders
}

fn orders(book: Book, stage: Name) -> List<Order> {
  claim every order in result { order.stage == stage and is_exclusive(order.holders) }

  by_holders = book.calendar.days().dates.group_by(day => holders_of(book, stage, day))
  by_holders
    .map((holders, dates) => Order { stage, days: Days.of(dates), holders })
    .filter(order => not order.holders.is_empty())
}

fn holders_of(book: Book, stage: Name, day: Date) -> List<Holder> {
  claim is_exclusive(result)

  book.calendar.on(day).order(stage).map(place => {
    Holder { hold: place.hold.name, production: place.hold.production, status: place.status }
  })
}

fn choice(book: Book, deadline: Deadline) -> Choice {
  asked = Selection { hold: deadline.hold, days: deadline.days }
  Choice {
    deadline,
    confirm: outlook.of_action(book, :confirm(asked)),
    release: outlook.of_action(book, :release(asked)),
    silence: outlook.of_silence(book, deadline),
  }
}
