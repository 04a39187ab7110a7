// Giving more time to answer a challenge.
part of book

fn Book.grant(edit self, request: Grant) {
  if not @holds.has(request.hold) { fail Refusal.unknown_hold }
  waiting = @waiting_challenges(request.hold)
  if waiting.is_empty() { fail Refusal.nobody_owes }
  own = waiting.filter(at => @challenges[at].deadline < request.until)
  if own.is_empty() { fail Refusal.no_more_time }
  @check_may_fall_due(own, request.until)
  moved = @with_those_behind(own, request.until)
  @check_may_fall_due(moved, request.until)
  for at in moved { @challenges[at].deadline = request.until }
}

// The positions of a hold's challenges to which somebody still owes an answer.
fn Book.waiting_challenges(self, name: Name) -> List<Int> {
  var found = List<Int>()
  for at, running in @challenges {
    if running.hold == name and running.is_waiting(@calendar) { found.push(at) }
  }

  found
}

// These challenges, and each that would overtake one of them if they alone were put back to `due`.
// One that's put back may hold up others in turn, on any of its own days.
fn Book.with_those_behind(self, positions: [Int], due: WallTime) -> List<Int> {
  var found = Set.of(positions), pending = copy positions
  while pending.pop() is some(ahead) {
    for at, running in @challenges {
      if running.deadline >= due or found.has(at) { continue }
      if @challenges[ahead].holds_up(@calendar, running) {
        found.add(at)
        pending.push(at)
      }
    }
  }

  found.keys()
}

// Every day that these challenges asked for counts, even one that has since been won or lost.
fn Book.check_may_fall_due(self, positions: [Int], due: WallTime) {
  first_day = positions.map(at => @challenges[at].days.dates[0]).min() else return
  if due > WallTime.start_of(first_day) { fail Refusal.due_by_start(first_day) }
}
