// Giving more time to answer a challenge.
part of book

fn Book.grant(edit self, request: Grant) {
  claim if fails { identical(self, old self) } else { @has_granted(old self, request) }

  @check_is_known(request.hold)
  asking = @asking_challenges(request.hold)
  if asking.is_empty() { fail Refusal.nobody_owes }
  own = asking.filter(at => @challenges[at].deadline < request.until)
  if own.is_empty() { fail Refusal.no_more_time }
  @check_may_fall_due(own, request.until)
  moved = @with_those_behind(own, request.until)
  @check_none_asks_but(request.hold, moved)
  @check_may_fall_due(moved, request.until)
  prove every at, running in @challenges {
    @may_grant(request, running, if moved.has(at) { request.until } else { running.deadline })
  }

  for count, at in moved {
    invariant every other, earlier in old @challenges {
      @challenges[other] == Challenge {
        ..earlier,
        deadline: if moved[..count].has(other) { request.until } else { earlier.deadline },
      }
    }

    @challenges[at].deadline = request.until
  }

  proof moving_together_keeps_order(old self, self, moved, request.until)
}

// The positions of a hold's challenges to which somebody still owes an answer.
fn Book.asking_challenges(self, name: Name) -> List<Int> {
  claim every at in result { 0 <= at < @challenges.size }
  claim every at, running in @challenges {
    result.has(at) == (running.hold == name and running.asks_anyone_spec(@calendar))
  }

  var found = List<Int>()
  for at, running in @challenges {
    if running.hold == name and running.asks_anyone(@calendar) { found.push(at) }
  }

  found
}

// These challenges, and each that would overtake one of them if they alone were put back to `due`.
// One that's put back may hold up others in turn, on any of its own days.
fn Book.with_those_behind(self, positions: [Int], due: WallTime) -> List<Int> {
  proved require every at in positions { @is_due_before(at, due) }
  claim every at in positions { result.has(at) }
  claim every at in result {
    @is_due_before(at, due)
      and (positions.has(at) or any ahead in result { @holds_up_at(ahead, at) })
  }

  claim @leaves_none_behind(result, due)

  var found = Set.of(positions), pending = copy positions
  while pending.pop() is some(ahead) {
    invariant every at in positions { found.has(at) }
    invariant every at in pending { found.has(at) }
    invariant every at in found {
      @is_due_before(at, due)
        and (positions.has(at) or any other in found { @holds_up_at(other, at) })
    }

    invariant every done in found {
      pending.has(done) or every at: Int {
        found.has(at) or not (@is_due_before(at, due) and @holds_up_at(done, at))
      }
    }

    for at, running in @challenges {
      invariant found.has(ahead) and every other in positions { found.has(other) }
      invariant every other in pending { found.has(other) }
      invariant every behind in found {
        @is_due_before(behind, due)
          and (positions.has(behind) or any other in found { @holds_up_at(other, behind) })
      }

      invariant every done in found {
        pending.has(done) or every behind: Int {
          found.has(behind)
            or (done == ahead and behind >= at)
            or not (@is_due_before(behind, due) and @holds_up_at(done, behind))
        }
      }

      if running.deadline >= due or found.has(at) { continue }
      if @challenges[ahead].holds_up(@calendar, running) {
        found.add(at)
        pending.push(at)
      }
    }
  }

  found.keys()
}

// Only a challenger itself can put off an answer that it's owed.
fn Book.check_none_asks_but(self, granter: Name, positions: [Int]) {
  claim succeeds == every at in positions {
    @challenges[at].hold == granter or not @challenges[at].asks_anyone_spec(@calendar)
  }

  asking = positions.filter(at => {
    @challenges[at].hold != granter and @challenges[at].asks_anyone(@calendar)
  })

  if asking.min() is some(oldest) { fail Refusal.waiting_behind(@challenges[oldest].hold) }
}

// Every day that these challenges asked for counts, even one that has since been won or lost.
fn Book.check_may_fall_due(self, positions: [Int], due: WallTime) {
  claim if succeeds {
    every at in positions {
      every day in @challenges[at].days.dates { due <= WallTime.start_of(day) }
    }
  }

  first_day = positions.map(at => @challenges[at].days.dates[0]).min() else return
  if due > WallTime.start_of(first_day) { fail Refusal.due_by_start(first_day) }
}
