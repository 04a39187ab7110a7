// Giving more time to answer a challenge.
part of book

fn Book.grant(edit self, request: Grant) {
  if not @holds.has(request.hold) { fail Refusal.unknown_hold }
  waiting = @waiting_challenges(request.hold)
  if waiting.is_empty() { fail Refusal.nobody_owes }
  own = waiting.filter(at => @challenges[at].deadline < request.until)
  if own.is_empty() { fail Refusal.no_more_time }
  @check_may_fall_due(own, request.until)
  for at in own { @challenges[at].deadline = request.until }
}

// The positions of a hold's challenges to which somebody still owes an answer.
fn Book.waiting_challenges(self, name: Name) -> List<Int> {
  var found = List<Int>()
  for at, running in @challenges {
    if running.hold == name and running.is_waiting(@calendar) { found.push(at) }
  }

  found
}

// Every day that these challenges asked for counts, even one that has since been won or lost.
fn Book.check_may_fall_due(self, positions: [Int], due: WallTime) {
  first_day = positions.map(at => @challenges[at].days.dates[0]).min() else return
  if due > WallTime.start_of(first_day) { fail Refusal.due_by_start(first_day) }
}
