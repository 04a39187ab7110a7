// Writes a report for people to read.
import ./book { Cancellation }
import ./challenge { Challenge, Verdict }
import ./change { Change }
import ./holds { Choice, Holder, Order, Report }
import ./line { Status }
import ./outlook { Deadline, Effects, Outcome }

pub fn describe(report: Report) -> Text {
  "As of {report.at}\n"
    + section("Order", order_lines(report.orders))
    + section("Standby", order_lines(report.standby))
    + section("Running challenges", report.challenges.map(challenge_line))
    + section("Deadlines", report.choices.flat_map(choice_lines))
    + section(
      "Decided challenges",
      report.verdicts.map(verdict => "{verdict.at}: {verdict_line(verdict)}"),
    )
    + section("Cancellations", report.cancellations.flat_map(cancellation_lines))
    + section("Refused", report.refused.map(refused => "event {refused.event}: {refused.reason}"))
}

fn section(title: Str, lines: [Text]) -> Text {
  if lines.is_empty() { "" } else { "\n{under(title, lines).join("\n")}\n" }
}

fn under(heading: Str, lines: [Text]) -> List<Text> {
  var all: List<Text> = [heading]
  for line in lines { all.push("  {line}") }
  all
}

fn order_lines(orders: [Order]) -> List<Text> {
  orders.chunks_by(order => order.stage).flat_map(stage_lines)
}

fn stage_lines(orders: [Order]) -> List<Text> {
  under("Stage {orders[0].stage}", orders.map(order => "{order.days}: {ranking(order.holders)}"))
}

fn ranking(holders: [Holder]) -> Text {
  var entries = List<Text>()
  for index, holder in holders {
    entries.push("{holder.hold} ({holder.production}){standing(holder.status, index + 1)}")
  }

  entries.join("; ")
}

// The words that follow a hold's name. On standby there are none, since it has no rank.
fn standing(status: Status, rank: Int) -> Text {
  match status {
    :tentative => " is hold {rank}"
    :committed => " is hold {rank} and committed"
    :confirmed => " is confirmed"
    :standby => ""
  }
}

fn challenge_line(challenge: Challenge) -> Text {
  days = if challenge.kind is :direct { challenge.days } else { challenge.remaining }
  terms = match challenge.kind {
    :passed_on => "has committed to any day that it wins"
    :direct if challenge.is_intact() => "is bound if it wins every day"
    :direct => "has lost {challenge.days.without(challenge.remaining)}, so it won't be bound"
  }

  "{challenge.hold} is challenging for {days}, and {terms}"
}

fn verdict_line(verdict: Verdict) -> Text {
  if verdict.is_binding() {
    return "{verdict.hold} wins all of {verdict.days}, and is bound"
  }

  if verdict.won.is_empty() { return "{verdict.hold} wins none of {verdict.days}" }
  "{verdict.hold} wins only {verdict.won} of {verdict.days}, and isn't bound"
}

fn cancellation_lines(cancellation: Cancellation) -> List<Text> {
  heading = "{cancellation.at}: {cancellation.hold} cancels {cancellation.days}"
  under(heading, cancellation.changes.map(change_line))
}

fn deadline_line(deadline: Deadline) -> Text {
  "{deadline.hold} must answer {deadline.challenger} by {deadline.due} for {deadline.days}"
}

fn choice_lines(choice: Choice) -> List<Text> {
  answers = warning_lines(choice)
    + under("If it confirms:", outcome_lines(choice.confirm))
    + under("If it releases:", outcome_lines(choice.release))
    + under("If nobody answers by then:", effect_lines(choice.silence))
  under(deadline_line(choice.deadline), answers)
}

fn warning_lines(choice: Choice) -> List<Text> {
  last = choice.confirm_by else return []
  ["To confirm, it must do so by {last}, so that those ahead of it have time to answer"]
}

fn outcome_lines(outcome: Outcome) -> List<Text> {
  match outcome {
    :accepted(effects) => effect_lines(effects)
    :refused(reason) => ["that would be refused: {reason}"]
  }
}

fn effect_lines(effects: Effects) -> List<Text> {
  effects.changes.map(change_line)
    + effects.verdicts.map(verdict_line)
    + effects.new_deadlines.map(deadline_line)
}

fn change_line(change: Change) -> Text {
  if change.standby { return "{change.hold} goes on standby for {change.days}" }
  now = change.standing else return "{change.hold} is out on {change.days}"
  "{change.hold}{standing(now.status, now.rank)} on {change.days}"
}
