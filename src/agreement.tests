// Compares the book with the model, on random histories.
import ./book { Book }
import ./helpers
import ./histories { Trial, verdict_for }
import ./model { Model, all_days, all_stages, date, enforced, start_of, wall_time }
import ./outlook

fn expect_same(book: Book, model: Model) {
  deadlines = outlook.deadlines(book)
  expect deadlines.map(open => open.due).is_sorted()
  for day in all_days {
    for stage in all_stages {
      marked = model.queue(stage, day).map(name => {
        if model.booked.has((name, day)) { return "{name}!" }
        if model.promised.has((name, day)) { "{name}?" } else { "{name}" }
      })

      expect helpers.order(book, stage, day) == marked.join(" ")
    }

    expect helpers.standby(book, day) == model.standby(day).join(" ")
    for name, _ in model.needs {
      listed = deadlines.filter(open => open.hold == name and open.days.has(date(day)))
      expect listed.size <= 1
      expect listed.first().map(open => (open.due, open.challenger))
        == model.owed(name, day).map(demand => (wall_time(demand.due), demand.name))
    }
  }

  expect book.verdicts == model.endings.map(verdict_for)
  expect book.verdicts.map(verdict => verdict.is_binding())
    == model.endings.map(ending => ending.is_bound)

  // A deadline that nobody has to meet still holds up the challenges behind it.
  expect book.challenges.filter(open => not open.has_expired).map(open => open.deadline)
    == model.demands.filter(demand => demand.due != enforced).map(demand => wall_time(demand.due))

  running = book.challenges.filter(challenge => challenge.kind is :direct)
  asking = model.demands.filter(demand => not demand.asked.is_empty())
  expect running.map(challenge => (challenge.hold, challenge.days, challenge.remaining))
    == asking.map(
      demand => (demand.name, helpers.in_march(demand.asked), helpers.in_march(demand.days))
    )
}

// No challenge from behind falls due before an intact one.
fn expect_no_overtaking(book: Book) {
  for mine in book.challenges.filter(running => running.is_intact()) {
    for sooner in book.challenges.filter(running => running.deadline < mine.deadline) {
      for day in sooner.remaining.dates.filter(day => mine.days.has(day)) {
        for stage in all_stages {
          queue = book.calendar.on(day).order(stage).map(place => place.hold.name)
          behind = queue[(queue.find(mine.hold) else continue) + 1..]
          expect not behind.has(sooner.hold)
        }
      }
    }
  }
}

test "the book agrees with the model, and every challenge comes to an end" {
  set_time_limit(120s)
  var trial = Trial(each(0..4000), cancellations: each(false, true))
  for _ in 0..80 {
    trial.take_random_step()
    expect_same(trial.book, trial.model)
    expect_no_overtaking(trial.book)
  }

  while not trial.model.demands.is_empty() {
    expect trial.model.hour <= start_of(8)
    trial.wait(1)
  }

  expect_same(trial.book, trial.model)
  expect trial.book.challenges.is_empty()
}

// The claims on winners only cover a step of time that ends by their first day. A replay often
// takes a longer one, as when it's asked for a report some weeks after the last event.
test "a challenger is still bound if time jumps past its days" {
  set_time_limit(120s)
  var trial = Trial(each(0..1000), cancellations: each(false, true))
  for _ in 0..trial.rng.below(30) { trial.take_random_step() }
  trial.wait(start_of(10))
  expect_same(trial.book, trial.model)
}

// A change to how histories are drawn could otherwise leave the hard rules untried.
test "the histories reach commitments, binding wins, and days that go by undecided" {
  set_time_limit(120s)
  var commitments = 0, binding_wins = 0, days_gone_by = 0
  for seed in 0..500 {
    var trial = Trial(seed)
    for _ in 0..80 {
      trial.take_random_step()
      if trial.model.promised.size > trial.model.booked.size { commitments += 1 }
    }

    model = trial.model
    binding_wins += model.endings.count(ending => ending.is_bound)
    days_gone_by += model.endings.count(ending => {
      ending.asked.any(day => {
        ending.hour >= start_of(day + 1)
          and model.holds(ending.name, day)
          and not ending.won.has(day)
      })
    })
  }

  expect commitments >= 1000 and binding_wins >= 200 and days_gone_by >= 20
}
