// The studio's book: who holds what at one time, and the actions that change that.
// This file has the book itself and `apply`, and each other job has a part.
part book_actions
part book_days
part book_deadlines
part book_excerpt
part book_grant
part book_refusals
part book_terms
part book_time
part proofs/answers
part proofs/fairness
part proofs/grant
part proofs/losses
part proofs/winners

import time { Date }
import ./calendar { Calendar }
import ./challenge { Challenge, Kind, Verdict }
import ./change { Change, Position, position_in }
import ./days { Days, WallTime }
import ./events { Action, Grant, NewDates, NewHold, Refusal, Selection }
import ./line { Hold, Status }
import ./studio { Name, Rules }

pub type Book {
  pub readonly rules: Rules,
  pub readonly now: WallTime,
  pub readonly calendar: Calendar = Calendar.new(),
  pub readonly challenges: List<Challenge> = [],  // Those still running, oldest first.
  pub readonly verdicts: List<Verdict> = [],
  pub readonly cancellations: List<Cancellation> = [],
  holds: Map<Name, Entry> = Map(),
  have_owed: Set<Name> = Set(),  // The holds that owe an answer, or once did.
  is_excerpt: Bool = false,
}
  // A hold needs the same stages on each of its days, and its entry leaves none of those days out.
  claim every name, entry in @holds {
    entry.hold.name == name and @rules.has_all(entry.hold.stages)
  }
  claim every day: Date {
    every place in @calendar.on(day).places { is_listed(@holds, place.hold, day) }
  }
  claim every day: Date {
    every place in @calendar.on(day).standby { is_listed(@holds, place.hold, day) }
  }
  // A challenge never gains a day, and its answers are due by the time that its first day begins.
  claim every running in @challenges {
    running.remains_within_its_days() and running.is_due_in_time()
  }

// `changes` has the holds that came back from standby or were put out, by first day and then turn.
pub data Cancellation { at: WallTime, hold: Name, days: Days, changes: List<Change> }

// `requested` is every day that the hold has ever asked for, which saves searching the whole
// calendar for it. Only the calendar says which of those it still has. It's frozen because each
// forecast copies the book.
type Entry { hold: Frozen<Hold>, requested: Frozen<Days> }

spec fn is_listed(holds: Map<Name, Entry>, hold: Hold, day: Date) -> Bool {
  holds.get(hold.name) is some(entry) and entry.hold == hold and entry.requested.dates.has(day)
}

pub fn Book.new(take rules: Rules, now: WallTime) -> Book {
  claim result.is_orderly() and result.knows_who_owes()

  Book { rules, now }
}

// Takes an action at the book's present time.
pub fn Book.apply(edit self, action: Action) fails Refusal {
  // An action that's refused changes nothing.
  claim if fails { identical(self, old self) }

  // Nobody gets ahead of a hold that was already in line, or comes back ahead of an earlier turn.
  claim @calendar.is_fair_after(old @calendar)

  // A confirmed day is only lost by its own hold's cancellation, which never frees a challenger.
  claim @keeps_bookings_of(old self, action)

  // A challenger that has won every day is bound, and a challenge that has lost none is intact.
  claim if succeeds {
    @has_bound_winners_of(old self) and @keeps_intact_challenges_of(old self, @now.date)
  }

  // A new challenge for the days that were asked for is intact, or already won in full, as long as
  // the challenger holds them all.
  claim if succeeds and action is :challenge(asked) {
    any days: Days {
      (old self).selects(asked, days)
        and (@is_bound_or_intact(asked.hold, days)
          or any day in days.dates { not @calendar.on(day).has(asked.hold) })
    }
  }

  // A hold only loses a day by giving it up, or to a confirmation ahead of it. A challenger can't
  // give up a day of an intact challenge.
  claim @drops_only_the_willing(old self, action)

  // A hold only commits to a day, or is confirmed on it, by its own word or by winning a challenge.
  claim @promises_only_to_takers(old self, action)

  // No hold's stages change, and a new one's are as the request says.
  claim @keeps_needs_of(old self)
  claim if succeeds and action is :hold(request) { @needs(request.hold, request.stages) }

  // Only a grant moves a deadline. Only a hold's own challenge or confirmation starts a clock for
  // it, which runs as the rules say.
  claim if succeeds and action is :grant(request) {
    @follows_grant(old self, request)
  } else {
    @keeps_deadlines_of(old self) and @starts_only_for(old self, action)
  }

  // A grant never shortens anyone's time to answer.
  claim if action is :grant(_) { @hurries_nobody(old self) }

  // Nor does it move the deadline of an answer that's owed to anybody else.
  claim if action is :grant(request) { @delays_only(old self, request.hold) }

  // While a hold is challenging for a day, no action brings its deadline for that day forward.
  claim @takes_back_no_time(old self)

  // No hold has to answer for a day of its intact challenge before that challenge's deadline.
  claim if (old self).is_orderly() { @is_orderly() }

  // A hold that has ever owed an answer is remembered.
  claim @keeps_record_of(old self)

  @act(action)
  spec acted = self
  @settle()

  // Only these two start a challenge, so only they can ask anybody new. This comes after settling,
  // since a hold has owed nothing if the same action that asked it also ended the need to answer.
  if action is :challenge(asking) | :confirm(asking) { @remember_who_owes(asking.hold) }
  proof calendar.thinning_stays_fair(old @calendar, acted.calendar, @calendar)
  proof calendar.drops_add_up(old @calendar, acted.calendar, @calendar)

  proof only_canceling_ends_a_booking(old self, self, action)

  // No decided challenge is left running, so each winner must have been confirmed.
  proof winners_are_bound(old self, self)

  // The action lets nobody overtake.
  proof actions_bring_no_overtaking(old self, acted, action)
  proof grants_carry_over(old self, acted, self, action)

  // Nor does settling, which only thins the lines and the challenges.
  proof time_brings_no_overtaking(acted, self)

  proof actions_take_back_no_time(old self, self, action)
  proof only_the_actor_asks(old self, self, action)
}

fn Book.act(edit self, action: Action) {
  claim if succeeds and action is :challenge(asked) {
    @challenges.last() is some(newest)
      and @has_started(asked.hold, newest.days)
      and (old self).selects(asked, newest.days)
      and every day in newest.days.dates { day >= @now.date }
  }

  claim if fails { identical(self, old self) } else { @calendar.is_fair_after(old @calendar) }
  claim if succeeds and action is :grant(request) {
    @has_granted(old self, request)
  } else {
    (old @challenges).is_prefix_of(@challenges) and @keeps_deadlines_of(old self)
  }

  claim @drops_only_the_willing(old self, action)

  claim every name: Name {
    every day: Date {
      if @calendar.has_new_promise(old @calendar, name, day) {
        (old self).may_take(action, name, day)
      }
    }
  }

  claim @keeps_needs_of(old self)
  claim every at, running in @challenges { at < old @challenges.size or can_start(action, running) }
  claim if succeeds and action is :hold(request) { @needs(request.hold, request.stages) }
  claim if succeeds {
    every at, running in @challenges {
      at < old @challenges.size
        or running.kind is :passed_on
        or (action is :challenge(_) and at == @challenges.size - 1)
    }
  }

  match action {
    :hold(request) => @place(request)
    :extend(request) => @join(@entry(request.hold).hold, request.days)
    :shift(request) => @shift(request)
    :challenge(selection) => @challenge(selection.hold, @days_to_challenge(selection))
    :confirm(selection) => @confirm(selection.hold, @days_to_confirm(selection))
    :release(selection) => @release(selection.hold, @days_to_release(selection))
    :cancel(_) if not @rules.cancellations => fail Refusal.no_cancellations
    :cancel(selection) => @cancel(selection.hold, @days_to_cancel(selection))
    :grant(request) => @grant(request)
  }
}

fn Book.owes_answer(self, name: Name, day: Date) -> Bool {
  claim result == @owes_answer_spec(name, day)

  @challenges.any(running => running.asks(@calendar, name, day))
}

pub spec fn Book.owes_answer_spec(self, name: Name, day: Date) -> Bool {
  any running in @challenges { running.asks_spec(@calendar, name, day) }
}

// Records the holds that owe this challenger an answer. The challenge is forgotten once it's over,
// but their late or repeated answers with no `days` still have to be refused.
fn Book.remember_who_owes(edit self, challenger: Name) {
  claim identical(self, Book { ..old self, have_owed: @have_owed })
  claim every name in old @have_owed { @have_owed.has(name) }
  claim every running in @challenges {
    running.hold != challenger or running.asks_only(@calendar, @have_owed)
  }

  for at, running in @challenges {
    invariant every done in @challenges[..at] {
      done.hold != challenger or done.asks_only(@calendar, @have_owed)
    }

    if running.hold != challenger { continue }
    spec so_far = @have_owed
    for day_at, day in running.remaining.dates {
      invariant every name in so_far { @have_owed.has(name) }
      invariant every done in running.remaining.dates[..day_at] {
        every name: Name {
          not @calendar.on(done).is_undecided_ahead(name, challenger) or @have_owed.has(name)
        }
      }

      @have_owed.extend(@calendar.on(day).undecided_ahead_of(challenger))
    }
  }
}

fn Book.entry(self, name: Name) -> read Entry { @holds.get(name) else fail Refusal.unknown_hold }

fn Book.check_is_known(self, name: Name) {
  if not @holds.has(name) { fail Refusal.unknown_hold }
}
