// Why a grant only ever gives time, and lets nobody overtake.
part of book

spec fn Book.is_due_before(self, at: Int, time: WallTime) -> Bool {
  0 <= at < @challenges.size and @challenges[at].deadline < time
}

// `holds_up_spec`, for the challenges at these positions.
spec fn Book.holds_up_at(self, ahead: Int, behind: Int) -> Bool {
  0 <= ahead < @challenges.size
    and 0 <= behind < @challenges.size
    and @challenges[ahead].holds_up_spec(@calendar, @challenges[behind])
}

// Whether these challenges include each that would overtake one of them, were they due at `time`.
spec fn Book.leaves_none_behind(self, positions: [Int], time: WallTime) -> Bool {
  every ahead in positions {
    every at: Int {
      positions.has(at) or not (@is_due_before(at, time) and @holds_up_at(ahead, at))
    }
  }
}

// Nothing has changed but deadlines, and those as the grant says.
spec fn Book.has_granted(self, was: Book, request: Grant) -> Bool {
  identical(self, Book { ..was, challenges: @challenges })
    and @challenges.size == was.challenges.size
    and (every at, earlier in was.challenges {
      @challenges[at] == Challenge { ..earlier, deadline: @challenges[at].deadline }
        and was.may_grant(request, earlier, @challenges[at].deadline)
    })
    and if was.has_no_overtaking() { @has_no_overtaking() }
}

// If a challenge moves, each that's behind it moves too, or was already due as late.
proof fn moving_together_keeps_order(was: Book, now: Book, moved: [Int], due: WallTime) {
  require identical(now.calendar, was.calendar) and now.challenges.size == was.challenges.size
  require was.leaves_none_behind(moved, due) and every at in moved { was.is_due_before(at, due) }
  require every at, earlier in was.challenges {
    now.challenges[at]
      == Challenge { ..earlier, deadline: if moved.has(at) { due } else { earlier.deadline } }
  }

  claim if was.has_no_overtaking() { now.has_no_overtaking() }

  if not was.has_no_overtaking() { return }
  prove every i, mine in now.challenges {
    every j, other in now.challenges {
      every day in mine.days.dates {
        if mine.is_intact_spec() and other.asks_spec(now.calendar, mine.hold, day) {
          mine.deadline <= other.deadline
        }
      }
    }
  } by {
    if mine.is_intact_spec() and other.asks_spec(now.calendar, mine.hold, day) {
      prove was.holds_up_at(i, j)
      prove was.challenges[i].deadline <= was.challenges[j].deadline
    }
  }
}

// Settling afterward moves no deadline, and asks nobody anything new.
proof fn grants_carry_over(was: Book, granted: Book, now: Book, action: Action) {
  require if action is :grant(request) { granted.has_granted(was, request) }
  require now.continues(granted) and now.calendar.is_thinned_from(granted.calendar)
  claim if action is :grant(request) { now.follows_grant(was, request) and now.hurries_nobody(was) }
  claim if action is :grant(request) { now.delays_only(was, request.hold) }

  :grant(request) = action else return
  following_a_grant_harms_nobody(was, now, request)
}

proof fn following_a_grant_harms_nobody(was: Book, now: Book, request: Grant) {
  require now.follows_grant(was, request) and now.calendar.is_thinned_from(was.calendar)
  claim now.hurries_nobody(was)
  claim now.delays_only(was, request.hold)

  prove every name: Name {
    every challenger: Name {
      every day: Date {
        not now.calendar.on(day).is_undecided_ahead(name, challenger)
          or was.calendar.on(day).is_undecided_ahead(name, challenger)
      }
    }
  }
}
