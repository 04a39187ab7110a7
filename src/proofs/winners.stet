// Why a challenger that wins all of its days is bound to take them, and a partial win binds nobody.
part of book

spec fn Book.is_settled(self) -> Bool {
  every running in @challenges { not running.is_decided(@calendar) }
}

spec fn Book.has_started(self, name: Name, days: Days) -> Bool {
  @challenges.last() is some(newest)
    and newest.hold == name
    and newest.days == days
    and newest.is_intact_spec()
}

// A hold that's in the running at the end was in the running throughout, since nobody has joined.
proof fn intactness_carries_over(first: Book, second: Book, third: Book, then: Date, today: Date) {
  require second.keeps_intact_challenges_of(first, today)
    and third.keeps_intact_challenges_of(second, then)
  require then <= today and third.calendar.is_thinned_from(second.calendar)
  claim third.keeps_intact_challenges_of(first, today)
}

// A winner's challenge is decided, so it can't be running, which leaves only the confirmation.
proof fn winners_are_bound(was: Book, now: Book) {
  require now.keeps_intact_challenges_of(was, now.now.date) and now.is_settled()
  claim now.has_bound_winners_of(was)
}

// A challenge that has lost no day had lost none before, and a confirmed day stays confirmed.
proof fn wins_carry_over(first: Book, second: Book, third: Book) {
  require second.continues(first) and third.calendar.is_thinned_from(second.calendar)
  require second.promises_only_to_winners(first) and third.promises_only_to_winners(second)
  claim third.promises_only_to_winners(first)
}
