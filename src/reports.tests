// Compares what a report says, and what it forecasts, with what really happens in the model.
import ./book { Cancellation }
import ./change { Change, Standing }
import ./days { Days, WallTime }
import ./helpers
import ./histories { Trial, action_for, random_step, verdict_for }
import ./holds { Holder, Report }
import ./line { Status }
import ./model { Model, Step, all_days, all_stages, date, wall_time }
import ./outlook { Deadline, Effects, Outcome }
import ./studio { Name }

fn status_in(model: Model, name: Name, day: Int) -> Status {
  if model.booked.has((name, day)) { return :confirmed }
  if model.promised.has((name, day)) { :committed } else { :tentative }
}

fn standing_in(model: Model, name: Name, day: Int) -> Standing? {
  worst = try all_stages.filter_map(stage => model.queue(stage, day).find(name)).max()
  Standing { status: status_in(model, name, day), rank: worst + 1 }
}

// A forecast has to list each thing that changes once, and nothing else. With `only`, it has to
// leave out all but those holds and days.
fn expect_effects(effects: Effects, before: Model, after: Model, only: Set<(Name, Int)>? = none) {
  var changes = 0, new_deadlines = 0
  for name, _ in after.needs {
    for day in all_days {
      if only is some(shown) and not shown.has((name, day)) { continue }
      standing = standing_in(after, name, day)
      standby = after.on_standby.has((name, day)) and not before.on_standby.has((name, day))
      if standby or standing != standing_in(before, name, day) {
        changes += 1
        expect effects.changes.any(change => {
          (change.hold, change.standing, change.standby) == (name, standing, standby)
            and change.days.has(date(day))
        })
      }

      if after.owed(name, day) is some(demand) and before.due(name, day) != demand.due {
        new_deadlines += 1
        expect effects.new_deadlines.any(open => {
          (open.hold, open.due, open.challenger) == (name, wall_time(demand.due), demand.name)
            and open.days.has(date(day))
        })
      }
    }
  }

  expect effects.changes.sum(change => change.days.dates.size) == changes
  expect effects.new_deadlines.sum(open => open.days.dates.size) == new_deadlines
  endings = after.endings[before.endings.size..].filter(ending => {
    shown = only else return true
    before.demands.any(demand => {
      (demand.name, demand.asked) == (ending.name, ending.asked)
        and demand.days.any(day => shown.has((demand.name, day)))
    })
  })

  expect effects.verdicts == endings.map(verdict_for)
}

fn expect_outcome(outcome: Outcome, model: Model, step: Step) {
  next = model.after(step)
  expect (outcome is :refused(_)) == (next is none)
  if outcome is :accepted(effects) and next is some(after) { expect_effects(effects, model, after) }
}

fn confirmation(deadline: Deadline) -> Step {
  days = all_days.filter(day => deadline.days.has(date(day)))
  Step { verb: :confirm, name: deadline.hold, production: deadline.hold, stages: [], days }
}

test "each answer to a deadline has the effects that the report forecasts" {
  set_time_limit(120s)
  var trial = Trial(each(0..2000), cancellations: each(false, true))
  for _ in 0..40 {
    trial.take_random_step()
    model = trial.model
    report = Report.of(trial.book)
    expect report.choices.map(choice => choice.deadline) == outlook.deadlines(trial.book)
    for choice in report.choices {
      answer = confirmation(choice.deadline)
      expect_outcome(choice.confirm, model, answer)
      expect_outcome(choice.release, model, Step { ..answer, verb: :release })

      var silent = copy model
      while wall_time(silent.hour) <= choice.deadline.due { silent.tick() }
      expect_effects(choice.silence, model, silent, model.linked(answer.name, answer.days))
      expect outlook.of_silence(trial.book, choice.deadline) == choice.silence
    }
  }
}

// The first hour, up to the deadline, at which this answer would be refused if nothing else moved.
fn first_refusal(model: Model, answer: Step, due: WallTime) -> Int? {
  var later = copy model
  while wall_time(later.hour) <= due {
    if later.after(answer) is none { return later.hour }
    later.hour += 1
  }

  none
}

// The same, were any one of its challengers the only one left. A day doesn't count for a challenger
// with whom it would be refused already.
fn first_risk(model: Model, answer: Step, due: WallTime) -> Int? {
  var hours = List<Int>()
  for day in answer.days {
    for demand in model.demands {
      alone = Model { ..model, demands: model.demands.filter(own => own.name == demand.name) }
      hour = first_refusal(alone, Step { ..answer, days: [day] }, due) else continue
      if hour > model.hour { hours.push(hour) }
    }
  }

  hours.min()
}

test "a hold is warned just when confirming could stop being possible before its deadline" {
  set_time_limit(120s)
  var warnings = 0, precautions = 0
  for seed in 0..700 {
    var trial = Trial(seed)
    for _ in 0..30 {
      trial.take_random_step()
      for choice in Report.of(trial.book).choices {
        answer = confirmation(choice.deadline)
        refused_at = first_refusal(trial.model, answer, choice.deadline.due)
        if refused_at is some(hour) and hour > trial.model.hour {
          warnings += 1
          expect choice.confirm_by is some(last) and last < wall_time(hour)
        }

        if refused_at != trial.model.hour
            and first_risk(trial.model, answer, choice.deadline.due) is some(hour) {
          if refused_at != hour { precautions += 1 }
          expect choice.confirm_by is some(last) and wall_time(hour - 1) <= last < wall_time(hour)
        } else {
          expect choice.confirm_by is none
        }
      }
    }
  }

  expect warnings >= 100 and precautions >= 20
}

test "silence can be forecast until any time, whether it's past or still to come" {
  set_time_limit(120s)
  var trial = Trial(each(0..500), cancellations: each(false, true))
  for _ in 0..trial.rng.below(40) { trial.take_random_step() }
  hours = List.filled_by(6, _ => trial.rng.below(trial.model.hour + 72))
  forecasts = outlook.of_silences(trial.book, hours.map(wall_time))
  for hour in hours {
    var silent = copy trial.model
    while silent.hour <= hour { silent.tick() }
    expect_effects(forecasts[wall_time(hour)], trial.model, silent)
  }
}

test "any action has the effects that were forecast for it" {
  set_time_limit(120s)
  var trial = Trial(each(0..2000), cancellations: each(false, true))
  for _ in 0..40 {
    step = random_step(edit trial.rng, trial.model)
    expect_outcome(outlook.of_action(trial.book, action_for(step)), trial.model, step)
    trial.take_random_step()
  }
}

test "an answer for any days has the same effects in an excerpt as in the whole book" {
  set_time_limit(120s)
  var trial = Trial(each(0..1000), cancellations: each(false, true))
  for _ in 0..40 {
    trial.take_random_step()
    step = random_step(edit trial.rng, trial.model)
    if step.days.is_empty() { continue }
    excerpt = trial.book.excerpt(step.name, helpers.in_march(step.days))
    for answer in [helpers.confirm(step.name, step.days), helpers.release(step.name, step.days)] {
      outcome = outlook.of_action(excerpt, answer)
      expect outcome == outlook.of_action(trial.book, answer)
    }

    // With no days, it may be about some that the excerpt leaves out.
    for name, _ in trial.model.needs {
      for answer in [helpers.confirm(name), helpers.release(name)] {
        expect outlook.of_action(excerpt, answer) is :refused(reason)
          and (name != step.name or "{reason}" == "an excerpt needs the days to be named")
      }
    }
  }
}

fn expect_orders(report: Report, model: Model) {
  var taken = 0
  for stage in all_stages {
    for day in all_days {
      holders = model.queue(stage, day).map(name => {
        Holder {
          hold: name,
          production: model.productions[name],
          status: status_in(model, name, day),
        }
      })

      expect report.order(stage, date(day)) == holders
      if not holders.is_empty() { taken += 1 }
    }
  }

  expect report.orders.sum(order => order.days.dates.size) == taken
}

fn expect_standby(report: Report, model: Model) {
  for stage in all_stages {
    for day in all_days {
      names =
        model.standby(day).filter(name => model.needs[name].has(stage) and not model.is_past(day))
      listed = report.standby.filter(order => order.stage == stage and order.days.has(date(day)))
      expect listed.size == min(names.size, 1)
      expect listed.flat_map(order => order.holders) == names.map(name => {
        Holder { hold: name, production: model.productions[name], status: :standby }
      })
    }
  }
}

test "a replay reports how the model stood at that time, whatever came later" {
  set_time_limit(120s)
  var trial = Trial(each(0..2000), cancellations: each(false, true))
  for _ in 0..trial.rng.below(60) { trial.take_random_step() }
  trial.wait(trial.rng.below(72))
  then = copy trial
  trial.wait(1)
  for _ in 0..10 { trial.take_random_step() }

  report = holds.replay(then.model.rules, trial.history, wall_time(then.model.hour))
  expect_orders(report, then.model)
  expect_standby(report, then.model)
  expect report.refused.map(refused => refused.event) == then.refused
  expect report.verdicts == then.model.endings.map(verdict_for)
  expect report == Report { ..Report.of(then.book), refused: report.refused }
}

// Whom to tell: those who have left standby, by first day and then turn.
fn told_of(days: [Int], before: Model, after: Model) -> List<Change> {
  var told = List<Change>()
  for day in days {
    for name in before.standby(day).filter(name => not after.on_standby.has((name, day))) {
      standing = standing_in(after, name, day)
      if told.find_where(known => known.hold == name and known.standing == standing) is some(at) {
        told[at].days = Days.of(told[at].days.dates + [date(day)])
      } else {
        told.push(Change { hold: name, days: helpers.in_march([day]), standing })
      }
    }
  }

  told
}

test "each cancellation is reported, with those who came back or were put out" {
  set_time_limit(120s)
  var came_back = 0, put_out = 0, kept_on_standby = 0
  for seed in 0..2000 {
    var trial = Trial(seed, cancellations: true), expected = List<Cancellation>()
    for _ in 0..60 {
      before = copy trial.model
      trial.take_random_step()
      after = trial.model
      :cancel(asked) = trial.history[trial.history.size - 1].action.value else continue
      if trial.refused.has(trial.history.size) { continue }

      // Time may have passed first, so this looks at how things stood just before the event.
      var then = before
      while then.hour < after.hour { then.tick() }
      days =
        all_days.filter(day => then.holds(asked.hold, day) and not after.holds(asked.hold, day))
      changes = told_of(days, then, after)
      at = wall_time(after.hour)
      expected.push(Cancellation { at, hold: asked.hold, days: helpers.in_march(days), changes })
      came_back += changes.count(moved => moved.standing is not none)
      put_out += changes.count(moved => moved.standing is none)
      kept_on_standby += days.sum(day => after.standby(day).size)
    }

    expect Report.of(trial.book).cancellations == expected
  }

  expect came_back >= 1000 and put_out >= 200 and kept_on_standby >= 200
}
