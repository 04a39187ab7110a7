// What must never happen to a hold, on random histories.
import time { Date }
import ./book { Book }
import ./days { Days, WallTime }
import ./events { Action, Selection }
import ./helpers
import ./histories { Trial, random_step }
import ./model { all_days }
import ./outlook
import ./studio { Name }

fn answers(name: Name, days: Days?) -> List<Action> {
  [:confirm(Selection { hold: name, days }), :release(Selection { hold: name, days })]
}

test "once a hold has been told to answer, its answer with no days is only about days it owes" {
  set_time_limit(120s)
  var trial = Trial(each(0..300), cancellations: each(false, true)), told = Set<Name>()
  for _ in 0..50 {
    trial.take_random_step()
    deadlines = outlook.deadlines(trial.book)
    told.extend(deadlines.map(open => open.hold))
    for name in told {
      owed = deadlines.filter(open => open.hold == name).flat_map(open => open.days.dates)
      named = answers(name, Days.of(owed))
      for at, bare in answers(name, none) {
        outcome = outlook.of_action(trial.book, bare)
        if owed.is_empty() {
          expect outcome is :refused(_)
        } else {
          expect outcome == outlook.of_action(trial.book, named[at])
        }
      }
    }
  }
}

data Debt { hold: Name, challenger: Name, day: Date }

// When each answer is due to each challenger, even if another has asked for it sooner.
fn debts(book: Book) -> Map<Debt, WallTime> {
  var found = Map<Debt, WallTime>()
  for running in book.challenges.sorted_by(running => running.deadline) {
    for day in running.remaining.dates {
      for hold in book.calendar.on(day).undecided_ahead_of(running.hold) {
        debt = Debt { hold, challenger: running.hold, day }
        if not found.has(debt) { found[debt] = running.deadline }
      }
    }
  }

  found
}

test "nothing brings forward the deadline of an answer that's owed to a challenger" {
  set_time_limit(120s)
  var trial = Trial(each(0..1000), cancellations: each(false, true))
  for _ in 0..50 {
    before = debts(trial.book)
    trial.take_random_step()
    for debt, due in debts(trial.book) {
      if before.get(debt) is some(was_due) { expect due >= was_due }
    }
  }
}

test "adding free days to a challenge never changes the time to answer" {
  set_time_limit(120s)
  var trial = Trial(each(0..1000), cancellations: each(false, true))
  for _ in 0..30 {
    trial.take_random_step()
    name = Name("h{trial.rng.below(8)}")
    held = all_days.filter(day => trial.model.holds(name, day))
    contested = held.filter(day => not trial.model.ahead(name, day).is_empty())
    var padded = copy trial.book, plain = copy trial.book
    padded.apply(helpers.challenge(name, held)) catch _ { continue }
    plain.apply(helpers.challenge(name, contested))
    expect outlook.deadlines(padded) == outlook.deadlines(plain)
  }
}

test "a grant shortens nobody's time, and often moves commitments and challenges from behind" {
  set_time_limit(120s)
  var own = 0, passed_on = 0, behind = 0
  for seed in 0..2000 {
    var trial = Trial(seed)
    for _ in 0..60 {
      trial.take_random_step()
      step = random_step(edit trial.rng, trial.model)
      if step.verb != :grant { continue }
      before = copy trial.book
      trial.take_step(step)
      expect trial.book.calendar == before.calendar
      for at, running in trial.book.challenges {
        expect running.deadline >= before.challenges[at].deadline
        if running.deadline == before.challenges[at].deadline { continue }
        if running.hold == step.name { own += 1 } else { behind += 1 }
        if running.kind is :passed_on { passed_on += 1 }
      }
    }
  }

  expect own >= 1000 and passed_on >= 100 and behind >= 100
}
