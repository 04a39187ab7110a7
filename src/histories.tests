// Draws random histories, and takes a book and the model through them together. The tests that use
// them are in agreement.tests, harms.tests, reports.tests and wording.tests.
import random
import ./book { Book }
import ./challenge { Verdict }
import ./days { Days }
import ./events { Action, Event, Grant, NewHold }
import ./helpers
import ./model { Ending, Model, Step, Verb, all_days, all_stages, date, start_of, wall_time }
import ./studio { Name, Rules, ShortNotice, Weekday }

pub fn action_for(step: Step) -> Action {
  match step.verb {
    :hold => :hold(NewHold {
      hold: step.name,
      production: step.production,
      stages: step.stages,
      days: helpers.in_march(step.days),
    })
    :extend => helpers.extend(step.name, step.days)
    :shift => helpers.shift(step.name, step.days)
    :confirm => helpers.confirm(step.name, step.days)
    :release => helpers.release(step.name, step.days)
    :challenge => helpers.challenge(step.name, step.days)
    :cancel => helpers.cancel(step.name, step.days)
    :grant => :grant(Grant { hold: step.name, until: wall_time(step.until) })
  }
}

fn one_of<T: Copy>(edit rng: random.Rng, choices: [T]) -> T { choices[rng.below(choices.size)] }

// Short notice may give more time as well as less, since nothing forbids that.
fn random_rules(edit rng: random.Rng) -> Rules {
  short_notice = ShortNotice {
    within_days: rng.between(1, 4),
    answer_hours: one_of(edit rng, [1, 6, 18, 24, 36]),
  }

  closed = one_of(edit rng, [0, 0, 1, 2, 3])
  Rules {
    stages: all_stages,
    answer_hours: one_of(edit rng, [5, 24, 30, 48, 60]),
    short_notice: if rng.chance(0.3) { none } else { short_notice },
    closed_weekdays: rng.sample(Weekday.all, closed),
    holidays: Days.of(List.filled_by(rng.below(3), _ => date(rng.between(-3, 7)))),
    max_holds: if rng.chance(0.4) { none } else { one_of(edit rng, [1, 2, 3, 4, 4, 4]) },
  }
}

// Uniform steps would soon confirm every day. So the first steps fill the lines, and the rest lean
// toward challenges, and toward answers from holds that aren't first.
pub fn random_step(edit rng: random.Rng, model: Model) -> Step {
  stages = all_stages.filter(_ => rng.below(2) == 0)
  number = rng.below(8)
  step = Step {
    verb: if rng.below(2) == 0 { :challenge } else { Verb.all[rng.below(Verb.all.size)] },
    name: Name("h{number}"),
    production: Name("p{number % 6}"),  // Two of the productions have two holds each.
    stages: if stages.is_empty() { ["A"] } else { stages },
    days: all_days.filter(_ => rng.below(3) == 0),
    until: rng.below(start_of(9)),
  }

  if model.needs.size < 5 {
    return Step { ..step, verb: :hold, days: all_days.filter(day => not step.days.has(day)) }
  }

  // Challenges should often wait behind one another, and for more than the days that they share.
  shared = all_days.filter(day => {
    model.demands.any(demand => {
      demand.is_intact and demand.days.has(day) and model.ahead(step.name, day).has(demand.name)
    })
  })

  if not shared.is_empty() and rng.below(2) == 0 {
    days = all_days.filter(day => {
      model.holds(step.name, day)
        and model.due(step.name, day) is none
        and (shared.has(day) or step.days.has(day))
    })

    return Step { ..step, verb: :challenge, days }
  }

  // A challenger often gives time until a deadline or the start of a day, or an hour from one.
  if rng.below(10) < model.demands.size {
    demand = one_of(edit rng, model.demands)
    other = one_of(edit rng, model.demands)
    near = one_of(edit rng, [demand.due + 6, other.due, start_of(other.first_day)])
    until = max(near + rng.between(-1, 1), 0)
    return Step { ..step, verb: :grant, name: demand.name, until }
  }

  // Where they can be canceled, bookings should come and go.
  if model.rules.cancellations and rng.below(3) == 0 {
    booked = all_days.filter(day => model.booked.has((step.name, day)))
    first = all_days.filter(day => {
      model.holds(step.name, day) and model.ahead(step.name, day).is_empty()
    })

    (verb, days) = if booked.is_empty() { (Verb.confirm, first) } else { (Verb.cancel, booked) }
    return Step { ..step, verb, days: days.filter(_ => rng.below(3) != 0) }
  }

  // Standby should often be more than the line has room for.
  if model.rules.cancellations and rng.below(3) == 0 {
    taken = all_days.filter(day => model.booked.any(booking => booking.1 == day))
    verb: Verb = if model.needs.has(step.name) { :extend } else { :hold }
    return Step { ..step, verb, days: taken.filter(_ => rng.below(3) != 0) }
  }

  not_first = all_days.filter(day => {
    model.due(step.name, day) is not none and not model.ahead(step.name, day).is_empty()
  })

  if not_first.is_empty() or rng.below(3) == 0 {
    step
  } else {
    Step { ..step, verb: :confirm, days: not_first }
  }
}

// The clock often stops at a deadline or an hour from one, where a mistake is likeliest.
fn random_wait(edit rng: random.Rng, model: Model) -> Int {
  if rng.below(6) != 0 { return 0 }
  due = rng.choice(model.demands.map(demand => demand.due)) else 0
  if due > model.hour and rng.chance(0.5) {
    due - model.hour + rng.between(-1, 1)
  } else {
    6 * rng.below(5)
  }
}

// A book and a model that have been through the same history.
pub data Trial {
  rng: random.Rng,
  book: Book,
  model: Model,
  history: List<Event> = [],
  refused: List<Int> = [],  // The numbers of the events that the model refused.
}

pub fn Trial.new(seed: Int, cancellations: Bool = false) -> Trial {
  var rng = random.new(seed)
  rules = Rules { ..random_rules(edit rng), cancellations }
  var trial = Trial { rng, book: Book.new(rules, wall_time(0)), model: Model { rules } }
  if seed % 8 == 0 { trial.pass_a_challenge_on_late() }
  if seed % 8 == 1 { trial.commit_while_challenging() }
  trial
}

// A challenged day can only go by undecided after an opening like this, which is rare by chance.
// The challenge is made at the last moment, and so is the commitment that takes it to stage A.
fn Trial.pass_a_challenge_on_late(edit self) {
  later = [one_of(edit @rng, [3, 4, 8])]
  first = Step { verb: :hold, name: "h0", production: "p0", stages: ["A"], days: later }
  second = Step { ..first, name: "h1", production: "p1", stages: ["A", "B"] }
  third = Step { ..first, name: "h2", production: "p2", stages: ["B"], days: [1] + later }
  for step in [first, second, third] { @take_step(step) }
  while Model { ..@model, hour: @model.hour + 1 }.new_due(later[0], 1) is not none { @wait(1) }
  @take_step(Step { ..third, verb: :challenge })
  due = @model.due("h1", later[0]) else return
  @wait(due - @model.hour)
  @take_step(Step { ..second, verb: :confirm })
}

// A grant can only put back a challenge that's owed no answer, which is rare by chance too.
fn Trial.commit_while_challenging(edit self) {
  days = [one_of(edit @rng, [3, 4]), 8]
  first = Step { verb: :hold, name: "h0", production: "p0", stages: ["A"], days }
  second = Step { ..first, name: "h1", production: "p1", stages: ["A", "B"] }
  others = all_days.filter(day => day == 8 or @rng.chance(0.3))
  third = Step { ..first, name: "h2", production: "p2", stages: ["B"], days: others }
  for step in [first, second, third] { @take_step(step) }
  for step in [second, third] { @take_step(Step { ..step, verb: :challenge }) }
  @take_step(Step { ..second, verb: :confirm, days: [] })
}

pub fn Trial.wait(edit self, hours: Int) {
  for _ in 0..hours { @model.tick() }
  @book.advance_to(wall_time(@model.hour))
}

pub fn Trial.take_random_step(edit self) {
  @wait(random_wait(edit @rng, @model))
  @take_step(random_step(edit @rng, @model))
}

pub fn Trial.take_step(edit self, step: Step) {
  @history.push(Event(wall_time(@model.hour), action_for(step)))
  if @model.after(step) is some(next) {
    @model = next
    @book.apply(action_for(step))
  } else {
    expect @book.apply(action_for(step)) fails _
    @refused.push(@history.size)
  }
}

pub fn verdict_for(ending: Ending) -> Verdict {
  Verdict {
    hold: ending.name,
    days: helpers.in_march(ending.asked),
    won: helpers.in_march(ending.won),
    at: wall_time(ending.hour),
  }
}
