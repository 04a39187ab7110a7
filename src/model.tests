// Compares the book with a slow model that shares none of its code. The model keeps a queue for
// each stage and day, as a booker's wall chart would, and its clock ticks one hour at a time.
import random
import ./book { Book }
import ./days { WallTime }
import ./events { Action }
import ./helpers
import ./outlook
import ./studio { Name, Rules, ShortNotice }

// Days are in March, and hours count from the start of February 25.
const all_days: List<Int> = [1, 2, 3, 4]
const all_stages: List<Name> = ["A", "B", "C"]

const rules = Rules {
  stages: all_stages,
  answer_hours: 30,
  short_notice: ShortNotice { within_days: 1, answer_hours: 18 },
  max_holds: 4,
}

fn start_of(day: Int) -> Int { (day + 3) * 24 }

type Verb = hold | extend | shift | confirm | release | challenge
data Step { verb: Verb, name: Name, stages: List<Name>, days: List<Int> }

data Demand { name: Name, days: List<Int>, due: Int, is_bound: Bool }

type Model {
  hour: Int = 0,
  needs: Map<Name, List<Name>> = Map(),
  queues: Map<(Name, Int), List<Name>> = Map(),
  promised: Set<(Name, Int)> = Set(),
  booked: Set<(Name, Int)> = Set(),
  demands: List<Demand> = [],
}

fn Model.queue(self, stage: Name, day: Int) -> List<Name> { copy @queues.get((stage, day)) else [] }
fn Model.is_past(self, day: Int) -> Bool { @hour >= start_of(day + 1) }

fn Model.holds(self, name: Name, day: Int) -> Bool {
  all_stages.any(stage => @queue(stage, day).has(name))
}

fn Model.ahead(self, name: Name, day: Int) -> List<Name> {
  var found = List<Name>()
  for stage in all_stages {
    queue = @queue(stage, day)
    if queue.find(name) is some(at) { found.extend(queue[..at]) }
  }

  found
}

fn Model.due(self, name: Name, day: Int) -> Int? {
  if @promised.has((name, day)) { return none }
  asking = @demands.filter(demand => demand.days.has(day) and @ahead(demand.name, day).has(name))
  asking.map(demand => demand.due).min()
}

fn Model.new_due(self, day: Int) -> Int? {
  due = @hour + if start_of(day) / 24 - @hour / 24 <= 1 { 18 } else { 30 }
  if due <= start_of(day) { due } else { none }
}

fn Model.remove(edit self, name: Name, day: Int) {
  for stage in all_stages {
    @queues[(stage, day)] = @queue(stage, day).filter(n => n != name)
  }

  @promised.swap_remove((name, day))
  @lose(name, day)
}

fn Model.lose(edit self, name: Name, day: Int) {
  for edit demand in @demands {
    if demand.name != name or not demand.days.has(day) { continue }
    demand.days.retain(other => other != day)
    demand.is_bound = false
  }
}

// Makes one change that's due, and returns whether there was one.
fn Model.settle_one(edit self) -> Bool {
  for (name, day) in @promised.keys() {
    if @booked.has((name, day)) or not @ahead(name, day).is_empty() { continue }
    @booked.add((name, day))
    for other in @needs.keys() {
      if @ahead(other, day).has(name) { @remove(other, day) }
    }

    return true
  }

  at = @demands.find_where(demand => demand.days.all(day => @ahead(demand.name, day).is_empty()))
    else return false
  ended = @demands.remove(at)
  if ended.is_bound {
    for day in ended.days { @promised.add((ended.name, day)) }
  }

  true
}

fn Model.tick(edit self) {
  while @demands.find_where(demand => demand.due == @hour) is some(at) {
    @demands[at].due = -1
    expired = copy @demands[at]
    for day in expired.days {
      for other in @ahead(expired.name, day) {
        if not @promised.has((other, day)) { @remove(other, day) }
      }
    }

    while @settle_one() {}
  }

  @hour += 1
  for name in @needs.keys() {
    for day in all_days {
      if @is_past(day) and not @booked.has((name, day)) { @lose(name, day) }
    }
  }
}

// Returns false if the step is refused, and then the caller discards this copy of the model.
fn Model.allows(edit self, step: Step) -> Bool {
  name = step.name
  if @needs.has(name) == (step.verb == :hold) { return false }
  if step.verb == :hold { @needs[name] = step.stages }
  held = all_days.filter(day => @holds(name, day) and not @is_past(day))
  chosen = if step.days.is_empty() {
    held.filter(day => not @promised.has((name, day)))
  } else {
    copy step.days
  }

  is_valid = not chosen.is_empty() and chosen.all(day => held.has(day))
  match step.verb {
    :hold | :extend => @line_up(name, step.days)
    :shift =>
      @give_up(name, held.filter(day => not step.days.has(day))) and @line_up(name, step.days)
    :release => is_valid and @give_up(name, chosen)
    :confirm => is_valid and @promise(name, chosen)
    :challenge => is_valid and @demand(name, chosen)
  }
}

fn Model.line_up(edit self, name: Name, days: [Int]) -> Bool {
  for day in days.filter(day => not @holds(name, day)) {
    for stage in copy @needs[name] {
      queue = @queue(stage, day)
      if @is_past(day) or queue.size == 4 or queue.any(n => @booked.has((n, day))) { return false }
      @queues[(stage, day)] = queue + [name]
    }
  }

  not days.is_empty()
}

fn Model.give_up(edit self, name: Name, days: [Int]) -> Bool {
  for day in days {
    if @promised.has((name, day)) { return false }
    if @demands.any(own => own.name == name and own.is_bound and own.days.has(day)) { return false }
    @remove(name, day)
  }

  true
}

fn Model.promise(edit self, name: Name, days: [Int]) -> Bool {
  for day in days {
    if not @promised.has((name, day)) and not @ahead(name, day).is_empty() {
      all_know = @ahead(name, day).all(n => @promised.has((n, day)) or @due(n, day) is not none)
      if @due(name, day) is none or (@new_due(day) is none and not all_know) { return false }
      due = @new_due(day) else start_of(day)
      @demands.push(Demand { name, days: [day], due, is_bound: false })
    }

    @promised.add((name, day))
  }

  true
}

fn Model.demand(edit self, name: Name, days: [Int]) -> Bool {
  if days.all(day => @ahead(name, day).is_empty()) { return false }
  if days.any(day => @due(name, day) is not none) { return false }
  if @demands.any(own => own.name == name and own.days.any(day => days.has(day))) { return false }
  due = @new_due(days[0]) else return false
  @demands.push(Demand { name, days, due, is_bound: true })
  true
}

fn wall_time(hour: Int) -> WallTime {
  date = helpers.march(1).plus_days(hour / 24 - 4) else panic("the hour is small")
  WallTime.read("{date}T{(hour % 24).zero_pad(2)}:00") else panic("that's a time")
}

fn action_for(step: Step) -> Action {
  match step.verb {
    :hold => helpers.hold(step.name, step.stages.map(stage => "{stage}").join(" "), step.days)
    :extend => helpers.extend(step.name, step.days)
    :shift => helpers.shift(step.name, step.days)
    :confirm => helpers.confirm(step.name, step.days)
    :release => helpers.release(step.name, step.days)
    :challenge => helpers.challenge(step.name, step.days)
  }
}

// Uniform steps would soon confirm every day. So the first steps fill the lines, and the rest lean
// toward challenges, and toward answers from holds that aren't first.
fn random_step(edit rng: random.Rng, model: Model) -> Step {
  stages = all_stages.filter(_ => rng.below(2) == 0)
  step = Step {
    verb: if rng.below(2) == 0 { :challenge } else { Verb.all[rng.below(Verb.all.size)] },
    name: Name("h{rng.below(8)}"),
    stages: if stages.is_empty() { ["A"] } else { stages },
    days: all_days.filter(_ => rng.below(3) == 0),
  }

  if model.needs.size < 5 {
    return Step { ..step, verb: :hold, days: all_days.filter(day => not step.days.has(day)) }
  }

  waiting = all_days.filter(day => {
    model.due(step.name, day) is not none and not model.ahead(step.name, day).is_empty()
  })

  if waiting.is_empty() or rng.below(3) == 0 {
    step
  } else {
    Step { ..step, verb: :confirm, days: waiting }
  }
}

fn expect_same(book: Book, model: Model) {
  deadlines = outlook.deadlines(book)
  for day in all_days {
    for stage in all_stages {
      marked = model.queue(stage, day).map(name => {
        if model.booked.has((name, day)) { return "{name}!" }
        if model.promised.has((name, day)) { "{name}?" } else { "{name}" }
      })

      expect helpers.order(book, stage, day) == marked.join(" ")
    }

    for name, _ in model.needs {
      owed = deadlines.first_where(open => open.hold == name and open.days.has(helpers.march(day)))
      expect owed?.due == model.due(name, day).map(wall_time)
    }
  }
}

test "the book agrees with the model, and every challenge comes to an end" {
  set_time_limit(120s)
  var rng = random.new(each(0..2000))
  var book = Book.new(rules, wall_time(0)), model = Model {}
  for _ in 0..80 {
    for _ in 0..if rng.below(6) == 0 { 6 * rng.below(5) } else { 0 } { model.tick() }
    book.advance_to(wall_time(model.hour))

    step = random_step(edit rng, model)
    var next = copy model
    if next.allows(step) {
      while next.settle_one() {}
      model = next
      book.apply(action_for(step))
    } else {
      expect book.apply(action_for(step)) fails _
    }

    expect_same(book, model)
  }

  book.advance_to(wall_time(model.hour + 31))
  expect book.challenges.is_empty()
}
