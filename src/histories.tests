// Compares the book with the model, on random histories.
import random
import ./book { Book }
import ./days { Days }
import ./events { Action, NewHold }
import ./helpers
import ./model { Model, Step, Verb, all_days, all_stages, date, start_of, wall_time }
import ./outlook
import ./studio { Name, Rules, ShortNotice, Weekday }

fn action_for(step: Step) -> Action {
  match step.verb {
    :hold => :hold(NewHold {
      hold: step.name,
      production: step.production,
      stages: step.stages,
      days: helpers.in_march(step.days),
    })
    :extend => helpers.extend(step.name, step.days)
    :shift => helpers.shift(step.name, step.days)
    :confirm => helpers.confirm(step.name, step.days)
    :release => helpers.release(step.name, step.days)
    :challenge => helpers.challenge(step.name, step.days)
  }
}

fn one_of<T: Copy>(edit rng: random.Rng, choices: [T]) -> T { choices[rng.below(choices.size)] }

// Short notice may give more time as well as less, since nothing forbids that.
fn random_rules(edit rng: random.Rng) -> Rules {
  short_notice = ShortNotice {
    within_days: rng.between(1, 4),
    answer_hours: one_of(edit rng, [1, 6, 18, 24, 36]),
  }

  closed = one_of(edit rng, [0, 0, 1, 2, 3])
  Rules {
    stages: all_stages,
    answer_hours: one_of(edit rng, [5, 24, 30, 48, 60]),
    short_notice: if rng.chance(0.3) { none } else { short_notice },
    closed_weekdays: rng.sample(Weekday.all, closed),
    holidays: Days.of(List.filled_by(rng.below(3), _ => date(rng.between(-3, 7)))),
    max_holds: if rng.chance(0.4) { none } else { one_of(edit rng, [1, 2, 3, 4, 4, 4]) },
  }
}

// Uniform steps would soon confirm every day. So the first steps fill the lines, and the rest lean
// toward challenges, and toward answers from holds that aren't first.
fn random_step(edit rng: random.Rng, model: Model) -> Step {
  stages = all_stages.filter(_ => rng.below(2) == 0)
  number = rng.below(8)
  step = Step {
    verb: if rng.below(2) == 0 { :challenge } else { Verb.all[rng.below(Verb.all.size)] },
    name: Name("h{number}"),
    production: Name("p{number % 6}"),  // Two of the productions have two holds each.
    stages: if stages.is_empty() { ["A"] } else { stages },
    days: all_days.filter(_ => rng.below(3) == 0),
  }

  if model.needs.size < 5 {
    return Step { ..step, verb: :hold, days: all_days.filter(day => not step.days.has(day)) }
  }

  waiting = all_days.filter(day => {
    model.due(step.name, day) is not none and not model.ahead(step.name, day).is_empty()
  })

  if waiting.is_empty() or rng.below(3) == 0 {
    step
  } else {
    Step { ..step, verb: :confirm, days: waiting }
  }
}

fn expect_same(book: Book, model: Model) {
  deadlines = outlook.deadlines(book)
  for day in all_days {
    for stage in all_stages {
      marked = model.queue(stage, day).map(name => {
        if model.booked.has((name, day)) { return "{name}!" }
        if model.promised.has((name, day)) { "{name}?" } else { "{name}" }
      })

      expect helpers.order(book, stage, day) == marked.join(" ")
    }

    for name, _ in model.needs {
      owed = deadlines.first_where(open => open.hold == name and open.days.has(helpers.march(day)))
      expect owed?.due == model.due(name, day).map(wall_time)
    }
  }
}

test "the book agrees with the model, and every challenge comes to an end" {
  set_time_limit(120s)
  var rng = random.new(each(0..4000))
  rules = random_rules(edit rng)
  var book = Book.new(rules, wall_time(0)), model = Model { rules }
  for _ in 0..80 {
    for _ in 0..if rng.below(6) == 0 { 6 * rng.below(5) } else { 0 } { model.tick() }
    book.advance_to(wall_time(model.hour))

    step = random_step(edit rng, model)
    var next = copy model
    if next.allows(step) {
      while next.settle_one() {}
      model = next
      book.apply(action_for(step))
    } else {
      expect book.apply(action_for(step)) fails _
    }

    expect_same(book, model)
  }

  while not model.demands.is_empty() {
    expect model.hour <= start_of(8)
    model.tick()
  }

  book.advance_to(wall_time(model.hour))
  expect_same(book, model)
  expect book.challenges.is_empty()
}
