// Letting time pass, and ending the challenges that are decided.
part of book

// Lets time pass, and enforces the deadlines on the way. One that falls exactly at `later` is left
// running, since an answer at that time isn't late.
pub fn Book.advance_to(edit self, later: WallTime) {
  require later >= @now

  // Nobody gains a place or passes another hold, and nobody loses a confirmed day.
  claim @calendar.is_thinned_from(old @calendar)

  // A challenger that has won every day is bound, and a challenge that has lost none is intact.
  claim @has_bound_winners_of(old self) and @keeps_intact_challenges_of(old self, @now.date)

  // A hold only loses a day by missing a deadline, or to a confirmation ahead of it.
  claim @drops_only_the_late(old self, later)

  // Time only confirms a hold that had committed, or that has won every day of its challenge.
  claim @promises_only_to_winners(old self)

  // No deadline moves, and no hold's stages change.
  claim @continues(old self) and @keeps_needs_of(old self)

  // No hold has to answer for a day of its intact challenge before that challenge's deadline.
  claim if (old self).is_orderly() { @is_orderly() }

  // A hold that has ever owed an answer is remembered.
  claim @keeps_record_of(old self)

  while @next_to_expire(later) is some(at) {
    // The claims hold after each deadline, and the lemmas below carry them on to the next.
    invariant @promises_only_to_winners(old self)
      and @drops_only_the_late(old self, later)
      and @continues(old self)
      and @keeps_intact_challenges_of(old self, later.date)
    invariant @calendar.is_thinned_from(old @calendar)

    spec before = self
    @now = @challenges[at].deadline
    @challenges[at].has_expired = true
    @calendar.clear_the_way(@challenges[at].hold, @challenges[at].remaining)
    spec cleared = self
    proof intactness_carries_over(old self, before, cleared, later.date, later.date)
    proof lateness_carries_over(old self, before, cleared, later)
    proof wins_carry_over(old self, before, cleared)
    @settle()
    proof wins_carry_over(old self, cleared, self)
    proof lateness_carries_over(old self, cleared, self, later)
  }

  @now = later
  spec unsettled = self
  @settle()
  proof intactness_carries_over(old self, unsettled, self, later.date, later.date)
  proof lateness_carries_over(old self, unsettled, self, later)
  proof time_brings_no_overtaking(old self, self)
  proof time_asks_nobody(old self, self)
}

// The challenge with the earliest deadline before `limit`. In a tie, the older one goes first.
fn Book.next_to_expire(self, limit: WallTime) -> Int? {
  at = try @challenges.find_min_by(running => (running.has_expired, running.deadline))
  if @challenges[at].has_expired or @challenges[at].deadline >= limit { none } else { at }
}

// Ends each challenge that has nobody left ahead of it. A win can knock out the holds behind the
// winner, and so decide another challenge.
fn Book.settle(edit self) {
  claim @now == old @now and @calendar.is_thinned_from(old @calendar)
  claim @keeps_intact_challenges_of(old self, @now.date)
    and @is_settled()
    and @has_challengers_in_line()
  claim @calendar.drops_nobody(old @calendar) and @continues(old self)
  claim @promises_only_to_winners(old self)

  loop {
    invariant @promises_only_to_winners(old self)
    invariant @calendar.drops_nobody(old @calendar) and @continues(old self)
    invariant @calendar.is_thinned_from(old @calendar)

    spec before = self
    @drop_finished_days()
    proof intactness_carries_over(old self, before, self, @now.date, @now.date)
    at = @challenges.find_where(running => running.is_decided(@calendar)) else return
    spec dropped = self
    @end_challenge(at)
    proof wins_carry_over(old self, dropped, self)
    proof calendar.drops_add_up(old @calendar, before.calendar, @calendar)
  }
}

fn Book.drop_finished_days(edit self) {
  claim identical(self, Book { ..old self, challenges: @challenges })
  claim @keeps_intact_challenges_of(old self, @now.date) and @continues(old self)
  claim @has_challengers_in_line()

  for edit running in @challenges { running.drop_finished_days(@calendar, @now.date) }
}

fn Book.end_challenge(edit self, at: Int) {
  proved require 0 <= at < @challenges.size and @challenges[at].is_decided(@calendar)
  claim @now == old @now and @calendar.is_thinned_from(old @calendar)
  claim @keeps_intact_challenges_of(old self, @now.date)
  claim @calendar.drops_nobody(old @calendar) and @continues(old self)
  claim @promises_only_to_winners(old self)

  ended = @challenges.remove(at)
  if ended.kind is :passed_on { return }  // It took each day as that came clear.
  if ended.is_intact() { @calendar.commit(ended.hold, ended.days, is_final: true) }
  @verdicts.push(Verdict { hold: ended.hold, days: ended.days, won: ended.remaining, at: @now })
}
