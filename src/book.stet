// The studio's book: who holds what at one time, and the actions that change that.
part book_excerpt
part book_grant
part book_terms
part proofs/answers
part proofs/book
part proofs/fairness
part proofs/grant

import time { Date }
import ./calendar { Calendar }
import ./challenge { Challenge, Kind, Verdict }
import ./change { Change, Position, position_in }
import ./days { Days, WallTime }
import ./events { Action, Grant, NewDates, NewHold, Refusal, Selection }
import ./line { Hold, Status }
import ./studio { Name, Rules }

// About ten years. A day beyond that is likely to be a mistyped year.
const max_days_ahead = 3660

pub type Book {
  pub readonly rules: Rules,
  pub readonly now: WallTime,
  pub readonly calendar: Calendar = Calendar.new(),
  pub readonly challenges: List<Challenge> = [],  // Those still running, oldest first.
  pub readonly verdicts: List<Verdict> = [],
  pub readonly cancellations: List<Cancellation> = [],
  holds: Map<Name, Entry> = Map(),
  ever_asked: Set<Name> = Set(),  // The holds that owe an answer, or once did.
  is_excerpt: Bool = false,
}
  // A hold needs the same stages on each of its days, and its entry leaves none of those days out.
  claim every name, entry in @holds {
    entry.hold.name == name and @rules.has_all(entry.hold.stages)
  }
  claim every day: Date {
    every place in @calendar.on(day).places { is_listed(@holds, place.hold, day) }
  }
  claim every day: Date {
    every waiting in @calendar.on(day).standby { is_listed(@holds, waiting.hold, day) }
  }
  // A challenge never gains a day, and its answers are due by the time that its first day begins.
  claim every running in @challenges {
    running.remains_within_its_days() and running.is_due_in_time()
  }

// `changes` has the holds that came back from standby or were put out, by first day and then turn.
pub data Cancellation { at: WallTime, hold: Name, days: Days, changes: List<Change> }

// `requested` is every day that the hold has ever asked for, which saves searching the whole
// calendar for it. Only the calendar says which of those it still has. It's frozen because each
// forecast copies the book.
type Entry { hold: Frozen<Hold>, requested: Frozen<Days> }

spec fn is_listed(holds: Map<Name, Entry>, hold: Hold, day: Date) -> Bool {
  holds.get(hold.name) is some(entry) and entry.hold == hold and entry.requested.dates.has(day)
}

pub fn Book.new(take rules: Rules, now: WallTime) -> Book {
  claim result.is_orderly() and result.knows_who_owes()

  Book { rules, now }
}

// Lets time pass, and enforces the deadlines on the way. One that falls exactly at `later` is left
// running, since an answer at that time isn't late.
pub fn Book.advance_to(edit self, later: WallTime) {
  require later >= @now

  // Nobody gains a place or passes another hold, and nobody loses a confirmed day.
  claim @calendar.is_thinned_from(old @calendar)

  // A challenger that has won every day has taken them, and one that still may is still bound.
  claim @has_bound_winners_of(old self) and @keeps_bonds_of(old self, @now.date)

  // A hold only loses a day by missing a deadline, or to a confirmation ahead of it.
  claim @drops_only_the_late(old self, later)

  // Time only confirms a hold that had committed, or that has won every day of its challenge.
  claim @promises_only_to_winners(old self)

  // No deadline moves, and no hold's stages change.
  claim @continues(old self) and @keeps_needs_of(old self)

  // No challenger that may still win every day has to answer for one before its own deadline.
  claim if (old self).is_orderly() { @is_orderly() }

  // A hold that has ever owed an answer is remembered.
  claim @keeps_record_of(old self)

  while @next_to_expire(later) is some(at) {
    // The claims hold after each deadline, and the lemmas below carry them on to the next.
    invariant @promises_only_to_winners(old self)
      and @drops_only_the_late(old self, later)
      and @continues(old self)
      and @keeps_bonds_of(old self, later.date)
    invariant @calendar.is_thinned_from(old @calendar)

    spec before = self
    @now = @challenges[at].deadline
    @challenges[at].has_expired = true
    @calendar.clear_the_way(@challenges[at].hold, @challenges[at].remaining)
    spec cleared = self
    proof bonds_carry_over(old self, before, cleared, later.date, later.date)
    proof lateness_carries_over(old self, before, cleared, later)
    proof wins_carry_over(old self, before, cleared)
    @settle()
    proof wins_carry_over(old self, cleared, self)
    proof lateness_carries_over(old self, cleared, self, later)
  }

  @now = later
  spec unsettled = self
  @settle()
  proof bonds_carry_over(old self, unsettled, self, later.date, later.date)
  proof lateness_carries_over(old self, unsettled, self, later)
  proof time_brings_no_overtaking(old self, self)
  proof time_asks_nobody(old self, self)
}

// Takes an action at the book's present time.
pub fn Book.apply(edit self, action: Action) fails Refusal {
  // An action that's refused changes nothing.
  claim if fails { identical(self, old self) }

  // Nobody gets ahead of a hold that was already in line, or comes back ahead of an earlier turn.
  claim @calendar.is_fair_after(old @calendar)

  // A confirmed day is only lost by its own hold's cancellation, which never frees a challenger.
  claim @keeps_bookings_of(old self, action)

  // A challenger that has won every day has taken them, and one that still may is still bound.
  claim if succeeds {
    @has_bound_winners_of(old self) and @keeps_bonds_of(old self, @now.date)
  }

  // A new challenge binds its challenger to the days that it asks for, as long as it holds them
  // all.
  claim if succeeds and action is :challenge(asked) {
    any days: Days {
      (old self).selects(asked, days)
        and (@binds(asked.hold, days)
          or any day in days.dates { not @calendar.on(day).has(asked.hold) })
    }
  }

  // A hold only loses a day by giving it up, or to a confirmation ahead of it. A challenger can't
  // give one up while it may still win them all.
  claim @drops_only_the_willing(old self, action)

  // A hold only commits to a day, or is confirmed on it, by its own word or by winning a challenge.
  claim @promises_only_to_takers(old self, action)

  // No hold's stages change, and a new one's are as the request says.
  claim @keeps_needs_of(old self)
  claim if succeeds and action is :hold(request) { @needs(request.hold, request.stages) }

  // Only a grant moves a deadline. Only a hold's own challenge or confirmation starts a clock for
  // it, which runs as the rules say.
  claim if succeeds and action is :grant(request) {
    @follows_grant(old self, request)
  } else {
    @keeps_deadlines_of(old self) and @starts_only_for(old self, action)
  }

  // A grant never shortens anyone's time to answer.
  claim if action is :grant(_) { @hurries_nobody(old self) }

  // Nor does it move the deadline of an answer that's owed to anybody else.
  claim if action is :grant(request) { @delays_only(old self, request.hold) }

  // While a hold is challenging for a day, no action brings its deadline for that day forward.
  claim @takes_back_no_time(old self)

  // No challenger that may still win every day has to answer for one before its own deadline.
  claim if (old self).is_orderly() { @is_orderly() }

  // A hold that has ever owed an answer is remembered.
  claim @keeps_record_of(old self)

  @act(action)
  spec acted = self
  @settle()
  if action is :challenge(asking) | :confirm(asking) { @remember_who_owes(asking.hold) }
  proof calendar.thinning_stays_fair(old @calendar, acted.calendar, @calendar)
  proof calendar.drops_add_up(old @calendar, acted.calendar, @calendar)

  proof only_canceling_ends_a_booking(old self, self, action)

  // No decided challenge is left running, so each winner must have been confirmed.
  proof winners_are_bound(old self, self)

  // The action lets nobody overtake.
  proof actions_bring_no_overtaking(old self, acted, action)
  proof grants_carry_over(old self, acted, self, action)

  // Nor does settling, which only thins the lines and the challenges.
  proof time_brings_no_overtaking(acted, self)

  proof actions_take_back_no_time(old self, self, action)
  proof only_the_actor_asks(old self, self, action)
}

// What every action but a grant leaves alone.
spec fn Book.follows(self, was: Book) -> Bool {
  @calendar.is_fair_after(was.calendar) and was.challenges.is_prefix_of(@challenges)
}

fn Book.act(edit self, action: Action) {
  claim if succeeds and action is :challenge(asked) {
    @challenges.last() is some(newest)
      and @has_started(asked.hold, newest.days)
      and (old self).selects(asked, newest.days)
      and every day in newest.days.dates { day >= @now.date }
  }

  claim if fails { identical(self, old self) } else { @calendar.is_fair_after(old @calendar) }
  claim if succeeds and action is :grant(request) {
    @has_granted(old self, request)
  } else {
    (old @challenges).is_prefix_of(@challenges) and @keeps_deadlines_of(old self)
  }

  claim @drops_only_the_willing(old self, action)

  claim every name: Name {
    every day: Date {
      if @calendar.has_new_promise(old @calendar, name, day) {
        (old self).may_take(action, name, day)
      }
    }
  }

  claim @keeps_needs_of(old self)
  claim every at, running in @challenges { at < old @challenges.size or can_start(action, running) }
  claim if succeeds and action is :hold(request) { @needs(request.hold, request.stages) }
  claim if succeeds {
    every at, running in @challenges {
      at < old @challenges.size
        or running.kind is :passed_on
        or (action is :challenge(_) and at == @challenges.size - 1)
    }
  }

  match action {
    :hold(request) => @place(request)
    :extend(request) => @join(@entry(request.hold).hold, request.days)
    :shift(request) => @shift(request)
    :confirm(selection) => @confirm(selection.hold, @answered_days(selection))
    :release(selection) => @release(selection.hold, @answered_days(selection, with_standby: true))
    :challenge(selection) => @challenge(selection.hold, @selected_days(selection))
    :cancel(selection) => @cancel(selection)
    :grant(request) => @grant(request)
  }
}

fn Book.place(edit self, request: NewHold) {
  claim if fails { identical(self, old self) } else { @follows(old self) }
  claim @keeps_needs_of(old self) and (fails or @needs(request.hold, request.stages))
  claim @calendar.promises_nothing(old @calendar) and @challenges == old @challenges
  claim @calendar.drops_nobody(old @calendar)

  if @holds.has(request.hold) { fail Refusal.name_in_use }
  for stage in request.stages {
    if not @rules.stages.has(stage) { fail Refusal.unknown_stage(stage) }
  }

  hold = Hold { name: request.hold, production: request.production, stages: request.stages }
  @join(Frozen.of(hold), request.days)
}

// Puts a hold at the back of the line on each of these days that it doesn't have yet, or on standby
// for those that are taken.
fn Book.join(edit self, hold: Frozen<Hold>, days: Days) {
  proved require @rules.has_all(hold.stages)
  proved require if @holds.get(hold.name) is some(known) { known.hold == hold }
  claim if fails { identical(self, old self) } else { @follows(old self) }
  claim @keeps_needs_of(old self) and (fails or @needs(hold.name, hold.stages))
  claim @calendar.promises_nothing(old @calendar) and @challenges == old @challenges
  claim @calendar.drops_nobody(old @calendar)

  if days.is_empty() { fail Refusal.no_days }
  for day in days.dates { @check_may_join(hold, day) }
  @calendar.join(hold, days)
  var requested = copy days.dates
  if @holds.get(hold.name) is some(entry) { requested.extend(entry.requested.dates) }
  @holds[hold.name] = Entry { hold, requested: Frozen.of(Days.of(requested)) }
}

fn Book.shift(edit self, request: NewDates) {
  claim if fails { identical(self, old self) } else { @follows(old self) }
  claim @keeps_needs_of(old self)
  claim @calendar.promises_nothing(old @calendar) and @challenges == old @challenges
  claim @drops_only_the_willing(old self, :shift(request))

  dropped = @upcoming_days(request.hold).without(request.days)
  for day in dropped.dates { @check_may_leave(request.hold, day) }
  @join(@entry(request.hold).hold, request.days)
  spec joined = @calendar
  @calendar.leave(request.hold, dropped)
  proof calendar.thinning_stays_fair(old @calendar, joined, @calendar)
  proof calendar.drops_add_up(old @calendar, joined, @calendar)
}

fn Book.confirm(edit self, name: Name, days: Days) {
  claim if fails { identical(self, old self) } else { @follows(old self) }
  claim @keeps_deadlines_of(old self)
  claim @calendar.promises_only(old @calendar, name, days)
  claim every at, running in @challenges {
    at < old @challenges.size or (running.kind is :passed_on and running.hold == name)
  }

  claim every day: Date {
    if @calendar.has_new_promise(old @calendar, name, day) { (old self).may_promise(name, day) }
  }

  claim @calendar.drops_nobody(old @calendar)

  waiting = days.dates.filter(day => {
    @calendar.on(day).status(name) == :tentative and not @calendar.on(day).is_first(name)
  })

  passed_on = @pass_on(name, waiting)
  @calendar.commit(name, days, is_final: not @rules.cancellations)
  @challenges.extend(passed_on)
}

// The challenges that a hold would make by committing to these days, one for each deadline.
fn Book.pass_on(self, name: Name, days: [Date]) -> List<Challenge> {
  claim if succeeds {
    every day in days { @is_asked(name, day) }
  }

  claim if succeeds {
    every running in result {
      running.kind is :passed_on
        and running.hold == name
        and running.remaining == running.days
        and running.is_due_in_time()
        and @may_start(running)
    }
  }

  by_deadline = days.group_by(day => @passed_on_deadline(name, day))
  prove every day in days { @passed_on_deadline(name, day) succeeds }
  prove every day in days { @is_asked(name, day) }
  prove every day in days { @calendar.on(day).has(name) }
  prove every deadline, dates in by_deadline {
    dates.size > 0 and every day in dates {
      @is_due_for_commitment(name, day, deadline)
        and deadline <= WallTime.start_of(day)
        and @calendar.on(day).has(name)
    }
  }

  var found = List<Challenge>()
  for deadline, dates in by_deadline {
    asked = Days.of(dates)
    prove asked.dates.has(dates[0])
    prove every day in asked.dates { dates.has(day) }
    running = Challenge { hold: name, kind: :passed_on, days: asked, remaining: asked, deadline }
    prove @may_start(running) and running.is_due_in_time()
    found.push(running)
  }

  found
}

// When those ahead of a hold would have to answer, if it committed to this day now.
fn Book.passed_on_deadline(self, name: Name, day: Date) -> WallTime {
  claim if succeeds {
    @is_asked(name, day)
      and @is_due_for_commitment(name, day, result)
      and result <= WallTime.start_of(day)
  }

  if not @owes_answer(name, day) { fail Refusal.not_first(day) }
  if @rules.deadline(@now, day) is some(usual) {
    return @keep_time_given(@put_back(usual, name, day), name, day)
  }

  // It's too late to ask anyone new, but those who already owe an answer need no more time. No
  // challenge for this day falls due after it begins, so there's nothing to wait for either.
  if @has_unasked_ahead(name, day) { fail Refusal.too_late(day) }
  WallTime.start_of(day)
}

// Whether a tentative hold that's ahead of this one owes no answer for the day.
fn Book.has_unasked_ahead(self, name: Name, day: Date) -> Bool {
  @calendar.on(day).undecided_ahead_of(name).any(other => not @owes_answer(other, day))
}

// Whether that would be so, were one of this hold's challengers the only one left.
pub fn Book.may_have_unasked_ahead(self, name: Name, day: Date) -> Bool {
  line = @calendar.on(day)
  ahead = line.undecided_ahead_of(name)
  @challenges.any(running => {
    if not running.remaining.has(day) { return false }
    asked = Set.of(line.undecided_ahead_of(running.hold))
    asked.has(name) and ahead.any(other => not asked.has(other))
  })
}

// Delays a new deadline for this day until that of each challenger ahead that may still win all of
// its days. It could otherwise take the day from a hold that's bound, and is waiting for it.
fn Book.put_back(self, usual: WallTime, name: Name, day: Date) -> WallTime {
  claim @is_put_back(usual, name, [day], result)

  var deadline = usual
  for running in @challenges {
    if running.deadline > deadline and running.goes_before(@calendar, name, day) {
      deadline = running.deadline
    }
  }

  deadline
}

// Delays a new deadline for this day until that of the hold's own challenge for it, if it has one.
fn Book.keep_time_given(self, usual: WallTime, name: Name, day: Date) -> WallTime {
  claim result >= usual
  claim every own in @challenges { not own.presses(name, day) or own.deadline <= result }
  claim result == usual
    or any own in @challenges { own.presses(name, day) and own.deadline == result }

  var deadline = usual
  for own in @challenges {
    if own.deadline > deadline and own.is_pressing(name, day) { deadline = own.deadline }
  }

  deadline
}

fn Book.release(edit self, name: Name, days: Days) {
  claim if fails { identical(self, old self) } else { @follows(old self) }
  claim @calendar.promises_nothing(old @calendar) and @challenges == old @challenges
  claim @calendar.drops_only(old @calendar, name, days)
  claim if succeeds {
    every day in days.dates {
      not (old self).is_tied_to(name, day) and not (old @calendar).on(day).is_confirmed(name)
    }
  }

  for day in days.dates { @check_may_leave(name, day) }
  @calendar.leave(name, days)
}

fn Book.cancel(edit self, selection: Selection) {
  claim if fails { identical(self, old self) } else { @follows(old self) }
  claim @keeps_needs_of(old self)
  claim @calendar.promises_nothing(old @calendar) and @challenges == old @challenges
  claim @drops_only_the_willing(old self, :cancel(selection))

  if not @rules.cancellations { fail Refusal.no_cancellations }
  days = @selected_days(selection, :confirmed)
  for day in days.dates { @check_may_cancel(selection.hold, day) }
  waiting = days.dates.map(day => (day, copy @calendar.on(day).standby))
  @calendar.cancel(selection.hold, days, @rules.max_holds)

  var moved = Map<Position, List<Date>>()
  for (day, places) in waiting {
    for place in places {
      position = position_in(@calendar.on(day), place.hold.name)
      if not position.standby { moved.get_or_insert(position, []).push(day) }
    }
  }

  changes = change.gather(moved)
  @cancellations.push(Cancellation { at: @now, hold: selection.hold, days, changes })
}

fn Book.challenge(edit self, name: Name, days: Days) {
  proved require every day in days.dates { @calendar.on(day).has(name) }
  claim if succeeds { @has_started(name, days) }
  claim if fails { identical(self, old self) } else { @follows(old self) }
  claim @keeps_deadlines_of(old self)
  claim @challenges.size <= old @challenges.size + 1
  claim identical(@calendar, old @calendar)

  for day in days.dates {
    if @challenges.any(own => own.is_pressing(name, day)) { fail Refusal.challenging(day) }

    // It could otherwise force those ahead to answer, and then escape its win by staying silent.
    if @owes_answer(name, day) { fail Refusal.owes_answer(day) }
  }

  prove every day in days.dates { not @is_asked(name, day) and not @is_challenging(name, day) }
  deadline = @direct_deadline(name, days)
  started = Challenge { hold: name, kind: :direct, days, remaining: days, deadline }
  prove @may_start(started)
  @challenges.push(started)
}

// When those ahead of a hold would have to answer, if it challenged for these days now.
fn Book.direct_deadline(self, name: Name, days: Days) -> WallTime {
  claim if succeeds {
    @is_due_for_challenge(name, days, result)
      and not days.dates.is_empty()
      and every day in days.dates { result <= WallTime.start_of(day) }
  }

  // A free day doesn't choose the hours, or adding one could force short notice on a far day.
  contested = days.dates.first_where(day => not @calendar.on(day).is_first(name))
    else fail Refusal.nobody_ahead
  first_day = days.dates[0]
  var deadline = @rules.deadline(@now, contested) else fail Refusal.too_late(first_day)
  spec usual = deadline
  for at, day in days.dates {
    invariant @is_put_back(usual, name, days.dates[..at], deadline)

    deadline = @put_back(deadline, name, day)
  }

  if deadline > WallTime.start_of(first_day) { fail Refusal.too_late(first_day) }
  prove every day in days.dates { day >= contested or @calendar.on(day).is_first(name) }
  prove @is_put_back(usual, name, days.dates, deadline)
  deadline
}

// Ends each challenge that has nobody left ahead of it. A win can knock out the holds behind the
// winner, and so decide another challenge.
fn Book.settle(edit self) {
  claim @now == old @now and @calendar.is_thinned_from(old @calendar)
  claim @keeps_bonds_of(old self, @now.date) and @is_settled() and @has_challengers_in_line()
  claim @calendar.drops_nobody(old @calendar) and @continues(old self)
  claim @promises_only_to_winners(old self)

  loop {
    invariant @promises_only_to_winners(old self)
    invariant @calendar.drops_nobody(old @calendar) and @continues(old self)
    invariant @calendar.is_thinned_from(old @calendar)

    spec before = self
    @drop_finished_days()
    proof bonds_carry_over(old self, before, self, @now.date, @now.date)
    at = @challenges.find_where(running => running.is_decided(@calendar)) else return
    spec dropped = self
    @end_challenge(at)
    proof wins_carry_over(old self, dropped, self)
    proof calendar.drops_add_up(old @calendar, before.calendar, @calendar)
  }
}

fn Book.drop_finished_days(edit self) {
  claim identical(self, Book { ..old self, challenges: @challenges })
  claim @keeps_bonds_of(old self, @now.date) and @continues(old self)
  claim @has_challengers_in_line()

  for edit running in @challenges { running.drop_finished_days(@calendar, @now.date) }
}

fn Book.end_challenge(edit self, at: Int) {
  proved require 0 <= at < @challenges.size and @challenges[at].is_decided(@calendar)
  claim @now == old @now and @calendar.is_thinned_from(old @calendar)
  claim @keeps_bonds_of(old self, @now.date)
  claim @calendar.drops_nobody(old @calendar) and @continues(old self)
  claim @promises_only_to_winners(old self)

  ended = @challenges.remove(at)
  if ended.kind is :passed_on { return }  // It took each day as that came clear.
  if ended.can_win_all() { @calendar.commit(ended.hold, ended.days, is_final: true) }
  @verdicts.push(Verdict { hold: ended.hold, days: ended.days, won: ended.remaining, at: @now })
}

// The challenge with the earliest deadline before `limit`. In a tie, the older one goes first.
fn Book.next_to_expire(self, limit: WallTime) -> Int? {
  at = try @challenges.find_min_by(running => (running.has_expired, running.deadline))
  if @challenges[at].has_expired or @challenges[at].deadline >= limit { none } else { at }
}

fn Book.owes_answer(self, name: Name, day: Date) -> Bool {
  @challenges.any(running => running.awaits_answer(@calendar, name, day))
}

fn Book.remember_who_owes(edit self, challenger: Name) {
  claim identical(self, Book { ..old self, ever_asked: @ever_asked })
  claim every name in old @ever_asked { @ever_asked.has(name) }
  claim every running in @challenges {
    running.hold != challenger or running.asks_only(@calendar, @ever_asked)
  }

  for at, running in @challenges {
    invariant every done in @challenges[..at] {
      done.hold != challenger or done.asks_only(@calendar, @ever_asked)
    }

    if running.hold != challenger { continue }
    spec so_far = @ever_asked
    for day_at, day in running.remaining.dates {
      invariant every name in so_far { @ever_asked.has(name) }
      invariant every done in running.remaining.dates[..day_at] {
        every name: Name {
          not @calendar.on(done).is_undecided_ahead(name, challenger) or @ever_asked.has(name)
        }
      }

      @ever_asked.extend(@calendar.on(day).undecided_ahead_of(challenger))
    }
  }
}

fn Book.check_may_join(self, hold: Hold, day: Date) {
  line = @calendar.on(day)
  if line.has(hold.name) { return }
  if day < @now.date { fail Refusal.past(day) }
  if time.days_between(@now.date, day) > max_days_ahead { fail Refusal.too_far(day) }
  if line.is_taken_from(hold) {
    if line.is_closed_to(hold) { fail Refusal.taken(day) }
    return  // Standby has no limits.
  }

  for stage in hold.stages {
    if line.is_held_by(hold.production, stage) { fail Refusal.held_twice(stage, day) }
    if line.is_full(stage, @rules.max_holds) { fail Refusal.full(stage, day) }
  }
}

fn Book.check_may_leave(self, name: Name, day: Date) {
  claim if succeeds {
    not @is_tied_to(name, day) and not @calendar.on(day).is_confirmed(name)
  }

  if @calendar.on(day).status(name) is some(:committed | :confirmed) { fail Refusal.binding(day) }
  @check_is_untied(name, day)
}

fn Book.check_may_cancel(self, name: Name, day: Date) {
  claim if succeeds {
    not @is_tied_to(name, day) and @calendar.on(day).is_confirmed(name)
  }

  line = @calendar.on(day)
  if line.status(name) != :confirmed { fail Refusal.not_confirmed(day) }
  if line.is_final(name) { fail Refusal.bound(day) }
  @check_is_untied(name, day)
}

fn Book.check_is_untied(self, name: Name, day: Date) {
  claim if succeeds { not @is_tied_to(name, day) }

  if @challenges.any(own => own.is_pressing(name, day) and own.can_win_all()) {
    fail Refusal.challenging(day)
  }
}

// With no `days`, a confirmation or a release is about those that the hold owes, if it owes any.
fn Book.answered_days(self, selection: Selection, with_standby: Bool = false) -> Days {
  claim if succeeds {
    every day: Date {
      (with_standby and @calendar.on(day).is_on_standby(selection.hold))
        or result.dates.has(day) == @is_answered(selection, day)
    } and every day in result.dates { day >= @now.date }
  }

  if selection.days is none {
    owed = @upcoming_days(selection.hold).filter(day => @owes_answer(selection.hold, day))
    if @is_excerpt { fail Refusal.excerpt_needs_days }  // It may owe days that were left out.
    if not owed.is_empty() { return owed }

    // It may be meant for a challenge that's over, and so not for the rest of the shoot.
    if @ever_asked.has(selection.hold) { fail Refusal.needs_days }
  }

  @selected_days(selection, :tentative, with_standby)
}

// The days that a selection names, or else those from today on that the hold has with this status.
// Its days on standby only count as its own `with_standby`.
fn Book.selected_days(
  self,
  selection: Selection,
  status: Status = :tentative,
  with_standby: Bool = false,
) -> Days {
  claim if succeeds {
    every day: Date {
      if with_standby and @calendar.on(day).is_on_standby(selection.hold) {
        not result.dates.has(day) or day >= @now.date
      } else {
        (not result.dates.has(day) or (day >= @now.date and @calendar.on(day).has(selection.hold)))
          and (status is not :tentative or result.dates.has(day) == @is_selected(selection, day))
      }
    }
  }

  claim if succeeds and selection.days is some(named) { result == named }

  name = selection.hold
  upcoming = @upcoming_days(name)
  days = selection.days else upcoming.filter(day => {
    line = @calendar.on(day)
    line.status(name) == status or (with_standby and line.is_on_standby(name))
  })

  if days.is_empty() { fail Refusal.no_days }
  for day in days.dates {
    if day < @now.date { fail Refusal.past(day) }
    if with_standby and @calendar.on(day).is_on_standby(name) { continue }
    if not @calendar.on(day).has(name) { fail Refusal.not_held(day) }
  }

  days
}

// The days for which a hold is in line or on standby, from today on.
fn Book.upcoming_days(self, name: Name) -> Days {
  claim if succeeds {
    every day: Date {
      result.dates.has(day) == (day >= @now.date and @calendar.on(day).has_turn(name))
    }
  }

  @entry(name).requested.filter(day => day >= @now.date and @calendar.on(day).has_turn(name))
}

fn Book.entry(self, name: Name) -> read Entry { @holds.get(name) else fail Refusal.unknown_hold }
