// Why the book knows of every hold that has owed an answer.
part of book

proof fn time_asks_nobody(was: Book, now: Book) {
  require now.continues(was) and now.calendar.is_thinned_from(was.calendar)
  require identical(now.have_owed, was.have_owed)
  claim now.keeps_record_of(was)
}

// Nobody gets ahead of a challenger, so only a new challenge asks anybody new.
proof fn only_the_actor_asks(was: Book, now: Book, action: Action) {
  require now.calendar.is_fair_after(was.calendar)
  require if action is :grant(request) {
    now.follows_grant(was, request)
  } else {
    now.starts_only_for(was, action)
  }

  require every name in was.have_owed { now.have_owed.has(name) }
  require every running in now.challenges {
    not can_start(action, running) or running.asks_only(now.calendar, now.have_owed)
  }

  claim now.keeps_record_of(was)

  if not was.is_orderly() or not was.knows_who_owes() { return }
  prove every running in now.challenges {
    every day in running.remaining.dates {
      can_start(action, running) or was.is_challenging(running.hold, day)
    }
  }

  prove every challenger: Name {
    every day: Date {
      every name: Name {
        if was.is_challenging(challenger, day)
            and now.calendar.on(day).is_undecided_ahead(name, challenger) {
          was.have_owed.has(name)
        }
      }
    }
  } by {
    if was.is_challenging(challenger, day)
        and now.calendar.on(day).is_undecided_ahead(name, challenger) {
      prove was.calendar.on(day).has(challenger)
      prove now.calendar.on(day).is_fair_after(was.calendar.on(day))
      prove was.calendar.on(day).is_undecided_ahead(name, challenger)
      prove was.owes_answer_spec(name, day)
    }
  }
}
