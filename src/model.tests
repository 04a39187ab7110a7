// A slow model of the book that shares none of its code. It keeps a queue for each stage and day,
// as a booker's wall chart would, and its clock ticks one hour at a time.
import time { Date }
import ./days { WallTime }
import ./helpers
import ./studio { Name, Rules, Weekday }

// Days are numbered from Monday, March 1, and hours count from the start of February 25.
pub const all_days: List<Int> = [1, 2, 3, 4, 8]
pub const all_stages: List<Name> = ["A", "B", "C"]

pub fn start_of(day: Int) -> Int { (day + 3) * 24 }
fn day_at(hour: Int) -> Int { hour / 24 - 3 }

pub fn date(day: Int) -> Date {
  helpers.march(1).plus_days(day - 1) else panic("the day is near")
}

pub fn wall_time(hour: Int) -> WallTime {
  WallTime.read("{date(day_at(hour))}T{(hour % 24).zero_pad(2)}:00") else panic("that's a time")
}

pub type Verb = hold | extend | shift | confirm | release | challenge | cancel | grant

pub data Step {
  verb: Verb,
  name: Name,
  production: Name,
  stages: List<Name>,
  days: List<Int>,
  until: Int = 0,
}

// A demand can outlive its deadline, while a committed hold is ahead of it. Its `due` is then this,
// which is before every hour, so that it isn't enforced again and no new demand waits for it.
pub const enforced = -1

// `asked` is empty for a demand that follows from a commitment, since that gets no verdict.
pub data Demand {
  name: Name,
  asked: List<Int>,
  first_day: Int,
  days: List<Int>,
  due: Int,
  is_intact: Bool,  // It gets a verdict, and has lost no day.
}

pub data Ending { name: Name, asked: List<Int>, won: List<Int>, hour: Int, is_bound: Bool }

pub data Model {
  rules: Rules,
  hour: Int = 0,
  productions: Map<Name, Name> = Map(),
  needs: Map<Name, List<Name>> = Map(),
  queues: Map<(Name, Int), List<Name>> = Map(),
  promised: Set<(Name, Int)> = Set(),
  booked: Set<(Name, Int)> = Set(),
  committed: Set<(Name, Int)> = Set(),  // The promises that were made while somebody was ahead.
  on_standby: Set<(Name, Int)> = Set(),
  arrivals: List<(Name, Int)> = [],  // Every time that a hold has taken a turn for a day.
  have_owed: Set<Name> = Set(),
  demands: List<Demand> = [],
  endings: List<Ending> = [],
}

pub fn Model.queue(self, stage: Name, day: Int) -> List<Name> {
  copy @queues.get((stage, day)) else []
}

pub fn Model.is_past(self, day: Int) -> Bool { @hour >= start_of(day + 1) }

pub fn Model.holds(self, name: Name, day: Int) -> Bool {
  all_stages.any(stage => @queue(stage, day).has(name))
}

pub fn Model.ahead(self, name: Name, day: Int) -> List<Name> {
  var found = List<Name>()
  for stage in all_stages {
    queue = @queue(stage, day)
    if queue.find(name) is some(at) { found.extend(queue[..at]) }
  }

  found
}

pub fn Model.is_bound(self, name: Name, day: Int) -> Bool {
  @committed.has((name, day))
    or @endings.any(ending => ending.name == name and ending.is_bound and ending.asked.has(day))
}

// The holds that have confirmed any of this one's stages.
fn Model.takers(self, name: Name, day: Int) -> List<Name> {
  @needs[name].flat_map(stage => @queue(stage, day).filter(n => @booked.has((n, day))))
}

fn Model.may_be_on_standby(self, name: Name, day: Int) -> Bool {
  @rules.cancellations and not @takers(name, day).any(taker => @is_bound(taker, day))
}

pub fn Model.standby(self, day: Int) -> List<Name> {
  names = @needs.keys().filter(name => @on_standby.has((name, day)))
  names.sorted_by(name => {
    @arrivals.find_last_where(arrival => arrival == (name, day)) else panic("it has had a turn")
  })
}

// The demand that a hold has to answer soonest for this day. In a tie, it's the older one.
pub fn Model.owed(self, name: Name, day: Int) -> Demand? {
  if @promised.has((name, day)) { return none }
  asking = @demands.filter(demand => demand.days.has(day) and @ahead(demand.name, day).has(name))
  copy asking.min_by(demand => demand.due)
}

pub fn Model.due(self, name: Name, day: Int) -> Int? { @owed(name, day)?.due }

// The hours are chosen by `contested`, and have to be over when `first_day` begins.
pub fn Model.new_due(self, contested: Int, first_day: Int) -> Int? {
  var hours = @rules.answer_hours
  if @rules.short_notice is some(short) and contested - day_at(@hour) <= short.within_days {
    hours = short.answer_hours
  }

  var counted = 0
  for hour in @hour..start_of(first_day) {
    if not @is_closed(day_at(hour)) { counted += 1 }
    if counted == hours { return hour + 1 }
  }

  none
}

// Puts a new demand back to those of the intact ones ahead of it. Returns none if that's too late.
fn Model.in_turn(self, name: Name, days: [Int], usual: Int) -> Int? {
  earlier = @demands.filter(demand => {
    demand.is_intact
      and demand.asked.any(day => days.has(day) and @ahead(name, day).has(demand.name))
  })

  due = max(usual, earlier.map(demand => demand.due).max() else usual)
  if due > start_of(days[0]) { none } else { due }
}

fn Model.is_closed(self, day: Int) -> Bool {
  @rules.closed_weekdays.has(Weekday.all[(day - 1).floor_mod(7)])
    or @rules.holidays.dates.has(date(day))
}

// The holds and days that are linked to this hold on these days.
pub fn Model.linked(self, name: Name, days: [Int]) -> Set<(Name, Int)> {
  var found = Set.of(days.map(day => (copy name, day))), known = 0
  while found.size > known {
    known = found.size
    for (_, day), queue in @queues {
      if queue.any(n => found.has((n, day))) { found.extend(queue.map(n => (copy n, day))) }
    }

    for demand in @demands {
      // A commitment has nothing left to ask for on a day that it has won.
      open = demand.days.filter(day => {
        not (demand.asked.is_empty() and @booked.has((demand.name, day)))
      })

      own = open.map(day => (copy demand.name, day))
      if own.any(key => found.has(key)) { found.extend(own) }
    }
  }

  found
}

fn Model.remove(edit self, name: Name, day: Int) {
  for stage in all_stages {
    @queues[(stage, day)] = @queue(stage, day).filter(n => n != name)
  }

  @promised.swap_remove((name, day))
  @booked.swap_remove((name, day))
  @committed.swap_remove((name, day))
  @on_standby.swap_remove((name, day))
  @lose(name, day)
}

fn Model.lose(edit self, name: Name, day: Int) {
  for edit demand in @demands {
    if demand.name != name or not demand.days.has(day) { continue }
    demand.days.retain(other => other != day)
    demand.is_intact = false
  }
}

// Makes one change that's due, and returns whether there was one.
fn Model.settle_one(edit self) -> Bool {
  for (name, day) in @promised.keys() {
    if @booked.has((name, day)) or not @ahead(name, day).is_empty() { continue }
    @booked.add((name, day))
    for other in @needs.keys() {
      if not @ahead(other, day).has(name) { continue }
      @remove(other, day)
      @on_standby.add((other, day))
    }

    return true
  }

  for (name, day) in @on_standby.keys() {
    if not @may_be_on_standby(name, day) { @on_standby.swap_remove((name, day)) }
  }

  at = @demands.find_where(demand => demand.days.all(day => @ahead(demand.name, day).is_empty()))
    else return false
  Demand { name, asked, days, is_intact, .. } = @demands.remove(at)
  if not asked.is_empty() {
    @endings.push(Ending { name, asked, won: days, hour: @hour, is_bound: is_intact })
  }

  if is_intact {
    for day in days { @promised.add((name, day)) }
  }

  true
}

pub fn Model.tick(edit self) {
  while @demands.find_where(demand => demand.due == @hour) is some(at) {
    @demands[at].due = enforced
    expired = copy @demands[at]
    for day in expired.days {
      for other in @ahead(expired.name, day) {
        if not @promised.has((other, day)) { @remove(other, day) }
      }
    }

    while @settle_one() {}
  }

  @hour += 1
  for name in @needs.keys() {
    for day in all_days {
      if @is_past(day) and not @booked.has((name, day)) { @lose(name, day) }
    }
  }
}

// Returns none if the step is refused.
pub fn Model.after(self, step: Step) -> Model? {
  var next = copy self
  if not next.allows(step) { return none }
  while next.settle_one() {}
  for name in next.needs.keys() {
    if all_days.any(day => next.due(name, day) is not none) { next.have_owed.add(name) }
  }

  next
}

// Returns false if the step is refused, which may leave it half done.
fn Model.allows(edit self, step: Step) -> Bool {
  name = step.name
  if @needs.has(name) == (step.verb == :hold) { return false }
  if step.verb == :hold {
    @needs[name] = step.stages
    @productions[name] = step.production
  }

  held = all_days.filter(day => @holds(name, day) and not @is_past(day))
  standby_days = all_days.filter(day => @on_standby.has((name, day)) and not @is_past(day))
  own = if step.verb is :release | :shift { held + standby_days } else { copy held }
  owing = all_days.filter(day => @due(name, day) is not none)
  chosen = if not step.days.is_empty() {
    copy step.days
  } else if step.verb is :confirm | :release and @have_owed.has(name) {
    owing
  } else if step.verb == :cancel {
    held.filter(day => @booked.has((name, day)))
  } else {
    own.filter(day => not @promised.has((name, day)))
  }

  is_valid = not chosen.is_empty() and chosen.all(day => own.has(day))
  match step.verb {
    :hold | :extend => @line_up(name, step.days)
    :shift =>
      @give_up(name, own.filter(day => not step.days.has(day))) and @line_up(name, step.days)
    :release => is_valid and @give_up(name, chosen)
    :confirm => is_valid and @promise(name, chosen)
    :challenge => is_valid and @demand(name, chosen)
    :cancel => @rules.cancellations and is_valid and @call_off(name, chosen)
    :grant => @give_time(name, step.until)
  }
}

fn Model.line_up(edit self, name: Name, days: [Int]) -> Bool {
  for day in days.filter(day => not @holds(name, day)) {
    if @is_past(day) { return false }
    if @takers(name, day).is_empty() {
      if not @enqueue(name, day) { return false }
    } else {
      if not @may_be_on_standby(name, day) { return false }
      if @on_standby.add((name, day)) { @arrivals.push((name, day)) }
    }
  }

  not days.is_empty()
}

// Returns false, and changes nothing, if one of the hold's stages won't have it.
fn Model.enqueue(edit self, name: Name, day: Int) -> Bool {
  for stage in @needs[name] {
    queue = @queue(stage, day)
    if @rules.max_holds == queue.size { return false }
    if queue.any(n => @productions[n] == @productions[name]) { return false }
  }

  for stage in copy @needs[name] { @queues[(stage, day)] = @queue(stage, day) + [name] }
  @arrivals.push((name, day))
  true
}

fn Model.give_up(edit self, name: Name, days: [Int]) -> Bool {
  for day in days {
    if @promised.has((name, day)) { return false }
    if @demands.any(own => own.name == name and own.is_intact and own.days.has(day)) {
      return false
    }

    @remove(name, day)
  }

  true
}

fn Model.call_off(edit self, name: Name, days: [Int]) -> Bool {
  for day in days {
    if not @booked.has((name, day)) or @is_bound(name, day) { return false }
    if @demands.any(own => own.name == name and own.is_intact and own.days.has(day)) {
      return false
    }

    @remove(name, day)
    for other in @standby(day).filter(other => @takers(other, day).is_empty()) {
      @on_standby.swap_remove((other, day))
      _ = @enqueue(other, day)
    }
  }

  true
}

fn Model.promise(edit self, name: Name, days: [Int]) -> Bool {
  var by_due = Map<Int, List<Int>>()
  for day in days {
    if not @promised.has((name, day)) and not @ahead(name, day).is_empty() {
      all_know = @ahead(name, day).all(n => @promised.has((n, day)) or @due(n, day) is not none)
      usual = @new_due(day, day)
      if @due(name, day) is none or (usual is none and not all_know) { return false }
      var due = @in_turn(name, [day], usual else start_of(day)) else return false
      given = @demands.filter(own => own.name == name and own.days.has(day)).map(own => own.due)
      due = max(due, given.max() else due)
      by_due.get_or_insert(due, []).push(day)
      @committed.add((name, day))
    }

    @promised.add((name, day))
  }

  for due, together in by_due {
    first_day = together[0]
    @demands.push(Demand { name, asked: [], first_day, days: together, due, is_intact: false })
  }

  true
}

fn Model.demand(edit self, name: Name, days: [Int]) -> Bool {
  contested = days.filter(day => not @ahead(name, day).is_empty()).min() else return false
  if days.any(day => @due(name, day) is not none) { return false }
  if days.any(day => @promised.has((name, day)) and not @booked.has((name, day))) { return false }
  asking = @demands.filter(own => own.name == name and not own.asked.is_empty())
  if asking.any(own => own.days.any(day => days.has(day))) { return false }
  usual = @new_due(contested, days[0]) else return false
  due = @in_turn(name, days, usual) else return false
  @demands.push(Demand { name, asked: days, first_day: days[0], days, due, is_intact: true })
  true
}

fn Model.is_owed(self, demand: Demand) -> Bool {
  demand.days.any(day => @ahead(demand.name, day).any(n => not @promised.has((n, day))))
}

fn Model.give_time(edit self, name: Name, until: Int) -> Bool {
  var has_moved = false
  for at, demand in copy @demands {
    if demand.name == name and @is_owed(demand) and demand.due < until {
      @demands[at].due = until
      has_moved = true
    }
  }

  // Every demand then waits its turn as a new one would. No chain is longer than all of them.
  for _ in 0..@demands.size {
    for at, demand in copy @demands {
      @demands[at].due = @in_turn(demand.name, demand.days, demand.due) else return false
      if demand.name != name and @is_owed(demand) and @demands[at] != demand { return false }
    }
  }

  has_moved and @demands.all(demand => demand.due <= start_of(demand.first_day))
}
