// The library's front door: replays a history under a studio's rules, and reports who stands where.
// To take one action at a time, use a Book, and pass it to `Report.of`.
import json { Json }
import time { Date }
import ./book { Book, Cancellation }
import ./challenge { Challenge, Verdict }
import ./days { Days, WallTime }
import ./events { Event, Refusal, Selection }
import ./line { Line, Place, Status }
import ./outlook { Deadline, Effects, Outcome }
import ./studio { Name, Rules }

pub data Report {
  at: WallTime,
  orders: List<Order>,
  standby: List<Order> = [],    // From today on, and in turn.
  challenges: List<Challenge>,  // Those still running.
  choices: List<Choice>,
  verdicts: List<Verdict>,
  cancellations: List<Cancellation> = [],
  refused: List<Refused>,
}

pub Report is Json { omits_defaults = true }

// The days on which a stage has this order, with its first hold first.
pub data Order { stage: Name, days: Days, holders: List<Holder> }
pub data Holder { hold: Name, production: Name, status: Status }

pub spec fn is_exclusive(holders: [Holder]) -> Bool {
  every holder in holders { holder.status is not :confirmed or holders.size == 1 }
}

// Whether these are the holds in line for the stage, with the same ranks and statuses.
pub spec fn is_order_of(holders: [Holder], line: Line, stage: Name) -> Bool {
  queue = line.places.filter(place => place.hold.stages.has(stage))
  holders.size == queue.size and every rank, place in queue {
    holders[rank].hold == place.hold.name
      and holders[rank].production == place.hold.production
      and holders[rank].status == place.status
  }
}

// Whether an order is true of each of its days.
pub spec fn Order.is_true_of(self, book: Book) -> Bool {
  not @holders.is_empty()
    and every day in @days.dates { is_order_of(@holders, book.calendar.on(day), @stage) }
}

// Whether no stage and day is in two of the orders.
pub spec fn are_apart(orders: [Order]) -> Bool {
  every i, a in orders {
    every j, b in orders {
      i == j or a.stage != b.stage or every day in a.days.dates { not b.days.dates.has(day) }
    }
  }
}

// Whether each day on which somebody holds the stage is in one of the orders.
pub spec fn cover(orders: [Order], book: Book, stage: Name) -> Bool {
  every day: Date {
    is_order_of([], book.calendar.on(day), stage)
      or any order in orders { order.stage == stage and order.days.dates.has(day) }
  }
}

// Whether the report's orders are the book's lines, with nothing added, repeated or left out.
pub spec fn Report.shows(self, book: Book) -> Bool {
  (every order in @orders { order.is_true_of(book) })
    and are_apart(@orders)
    and every stage: Name { cover(@orders, book, stage) }
}

// Whether the report lists every answer that's owed to the book's challenges.
pub spec fn Report.warns_all_in(self, book: Book) -> Bool {
  every running in book.challenges {
    outlook.is_announced(@choices.map(open => open.deadline), book, running)
  }
}

// A running deadline, and what comes of giving one answer for all of its days.
pub data Choice {
  deadline: Deadline,
  confirm_by: WallTime? = none,  // The last safe minute to confirm, if that's before the deadline.
  confirm: Outcome,
  release: Outcome,
  silence: Effects,
}

// Events are numbered from 1.
pub data Refused { event: Int, reason: Refusal }

// This event is dated before the one that it follows. Rank depends on who came first, so the
// history is rejected rather than sorted by a time that may be a typing mistake.
pub data OutOfOrder { event: Int }

// Reports how things stand at `now`. Events after that are left out.
pub fn replay(rules: Rules, history: [Event], now: WallTime) -> Report fails OutOfOrder {
  // No order in a report has anyone beside a confirmed hold.
  claim if succeeds {
    every order in result.orders { is_exclusive(order.holders) }
  }

  // Its orders are the lines of the book that the history leads to.
  claim if succeeds { result.shows(play(rules, history, now).book) }

  // It lists every answer that's owed in that book.
  claim if succeeds { result.warns_all_in(play(rules, history, now).book) }

  for index in 1..history.size {
    if history[index].at < history[index - 1].at { fail OutOfOrder { event: index + 1 } }
  }

  played = play(rules, history, now)
  Report { ..Report.of(played.book), refused: played.refused }
}

data Played { book: Book, refused: List<Refused> }

// The history has to be in order of time.
fn play(rules: Rules, history: [Event], now: WallTime) -> Played {
  claim result.book.is_orderly() and result.book.knows_who_owes()

  start = if history.first() is some(first) and first.at < now { first.at } else { now }
  var book = Book.new(rules, start), refused = List<Refused>()
  for index, event in history {
    if event.at > now { break }
    book.advance_to(event.at)
    book.apply(event.action.value) catch reason {
      refused.push(Refused { event: index + 1, reason })
    }
  }

  book.advance_to(now)
  Played { book, refused }
}

pub fn Report.of(book: Book) -> Report {
  claim every order in result.orders { is_exclusive(order.holders) }
  claim result.shows(book) and result.warns_all_in(book)

  Report {
    at: book.now,
    orders: all_orders(book),
    standby: standby_orders(book),
    challenges: book.challenges,
    choices: choices(book),
    verdicts: book.verdicts,
    cancellations: book.cancellations,
    refused: [],
  }
}

// A stage's order on one day. It's empty if the day is free.
pub fn Report.order(self, stage: Name, day: Date) -> List<Holder> {
  claim every book: Book {
    if @shows(book) { is_order_of(result, book.calendar.on(day), stage) }
  }

  found = @orders.first_where(order => order.stage == stage and order.days.has(day)) else return []
  copy found.holders
}

fn all_orders(book: Book) -> List<Order> {
  claim every order in result { is_exclusive(order.holders) and order.is_true_of(book) }
  claim are_apart(result) and every stage in book.rules.stages { cover(result, book, stage) }

  var found = List<Order>()
  for at, stage in book.rules.stages {
    invariant every order in found { book.rules.stages[..at].has(order.stage) }
    invariant every done in book.rules.stages[..at] { cover(found, book, done) }

    prove not book.rules.stages[..at].has(stage)
    found.append(orders(book, stage))
  }

  found
}

fn orders(book: Book, stage: Name) -> List<Order> {
  claim every order in result { order.stage == stage and is_exclusive(order.holders) }
  claim every order in result { order.is_true_of(book) }
  claim are_apart(result)
  claim cover(result, book, stage)

  by_holders = book.calendar.days().dates.group_by(day => holders_of(book, stage, day))
  all = by_holders.map((holders, dates) => Order { stage, days: Days.of(dates), holders })

  // No two groups have the same holders, so a day is in just the one that has its own.
  prove every i, entry in by_holders.entry_list() {
    all[i].holders == entry.key
      and all[i].stage == stage
      and every day: Date { all[i].days.dates.has(day) == entry.value.has(day) }
  }

  prove every i, a in all {
    every j, b in all { i == j or a.holders != b.holders }
  }

  prove every order in all {
    every day in order.days.dates { order.holders == holders_of(book, stage, day) }
  }

  prove every day in book.calendar.days().dates {
    by_holders.get(holders_of(book, stage, day)) is some(dates) and dates.has(day)
  }

  prove every day in book.calendar.days().dates {
    any order in all { order.days.dates.has(day) }
  }

  all.filter(order => not order.holders.is_empty())
}

fn holders_of(book: Book, stage: Name, day: Date) -> List<Holder> {
  claim is_exclusive(result) and is_order_of(result, book.calendar.on(day), stage)

  book.calendar.on(day).order(stage).map(holder_of)
}

fn holder_of(place: Place) -> Holder {
  Holder { hold: place.hold.name, production: place.hold.production, status: place.status }
}

// A hold is listed under each of its stages, whichever of them is taken.
fn standby_orders(book: Book) -> List<Order> {
  days = book.calendar.days().filter(day => {
    day >= book.now.date and not book.calendar.on(day).standby.is_empty()
  })

  book.rules.stages.flat_map(stage => {
    by_holders = days.dates.group_by(day => {
      book.calendar.on(day).standby.filter(place => place.hold.stages.has(stage)).map(holder_of)
    })

    by_holders
      .map((holders, dates) => Order { stage, days: Days.of(dates), holders })
      .filter(order => not order.holders.is_empty())
  })
}

// Deadlines that are linked have the same excerpt, so they're forecast together.
fn choices(book: Book) -> List<Choice> {
  claim result.map(open => open.deadline) == outlook.deadlines(book)
  claim every running in book.challenges {
    outlook.is_announced(result.map(open => open.deadline), book, running)
  }

  deadlines = outlook.deadlines(book)
  var found = Map<Deadline, Choice>()
  for deadline in deadlines {
    invariant every key, known in found { known.deadline == key }

    if found.has(deadline) { continue }
    affected = book.excerpt(deadline.hold, deadline.days)
    linked = outlook.deadlines(affected)
    silences = outlook.of_silences(affected, linked.map(open => open.due))
    for open in linked { found[open] = choice(affected, open, silences[open.due]) }
  }

  deadlines.map(deadline => found[deadline])
}

fn choice(affected: Book, deadline: Deadline, silence: Effects) -> Choice {
  asked = Selection { hold: deadline.hold, days: deadline.days }
  confirm = outlook.of_action(affected, :confirm(asked))
  Choice {
    deadline,
    confirm_by: if confirm is :accepted(_) { confirm_by(affected, deadline) } else { none },
    confirm,
    release: outlook.of_action(affected, :release(asked)),
    silence,
  }
}

// A hold that can confirm now may not be able to later, if that would pass the challenge on to
// someone who no longer has a full time to answer. A day is left out if it's too late for that now.
fn confirm_by(book: Book, deadline: Deadline) -> WallTime? {
  days = deadline.days.dates.filter(day => may_have_to_ask_anew(book, deadline.hold, day))
  last = try days.filter_map(day => book.rules.last_minute_to_ask(book.now, day)).min()
  if last < deadline.due { last } else { none }
}

// Whether confirming this day could mean asking a hold that owes no answer by then. That's so if
// one of this hold's challengers doesn't also ask every tentative hold that's ahead of it. They may
// owe some other challenger an answer now, but that challenge could end at any moment.
fn may_have_to_ask_anew(book: Book, name: Name, day: Date) -> Bool {
  line = book.calendar.on(day)
  ahead = line.undecided_ahead_of(name)
  book.challenges.any(running => {
    if not running.remaining.has(day) { return false }
    asked = Set.of(line.undecided_ahead_of(running.hold))
    asked.has(name) and ahead.any(other => not asked.has(other))
  })
}
