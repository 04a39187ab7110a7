// Why a hold only loses a day by giving it up, by being late, or to a confirmation ahead of it.
part of book

// A hold that's late for a deadline already owed that answer, since nobody has joined or moved up.
proof fn lateness_carries_over(first: Book, second: Book, third: Book, time: WallTime) {
  require second.calendar.is_thinned_from(first.calendar) and second.continues(first)
  require third.calendar.is_thinned_from(second.calendar)
  require second.drops_only_the_late(first, time) and third.drops_only_the_late(second, time)
  claim third.drops_only_the_late(first, time)

  calendar.drops_add_up(first.calendar, second.calendar, third.calendar)
}

// Nobody is ahead of a confirmed hold, so it can only have lost the day by giving it up.
proof fn only_canceling_ends_a_booking(was: Book, now: Book, action: Action) {
  require now.calendar.is_fair_after(was.calendar) and now.drops_only_the_willing(was, action)
  claim now.keeps_bookings_of(was, action)
}
