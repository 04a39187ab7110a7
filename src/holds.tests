import ./helpers { at, challenge, confirm, hold, march, plain_rules }

fn late_answer() -> List<Event> {
  [
    Event(at("02-01T09:00"), hold("a", "A", [1, 2, 3])),
    Event(at("02-01T09:00"), hold("b", "A B", [2])),
    Event(at("02-02T09:00"), challenge("b")),
    Event(at("02-05T09:00"), confirm("a", [2])),
  ]
}

test "a report is of one time, and leaves out later events" {
  report = replay(plain_rules, late_answer(), at("02-02T09:00"))
  expect report.orders.map(order => "{order.stage} {order.days}")
    == ["A 2027-03-01, 2027-03-03", "A 2027-03-02", "B 2027-03-02"]
  expect report.order("A", march(2)).map(holder => holder.hold) == ["a", "b"]
  expect report.order("B", march(1)).is_empty()
  expect report.choices.map(open => open.deadline.due) == [at("02-04T09:00")]
  expect replay(plain_rules, late_answer(), at("01-01T00:00")).orders.is_empty()
}

test "a late answer is refused, and the replay carries on" {
  history = late_answer() + [Event(at("02-05T09:00"), confirm("a", [1, 3]))]
  report = replay(plain_rules, history, at("02-06T09:00"))
  expect report.refused == [Refused { event: 4, reason: :not_held(march(2)) }]
  expect report.order("A", march(1)) == [Holder { hold: "a", production: "a", status: :confirmed }]
  expect report.order("A", march(2)) == [Holder { hold: "b", production: "b", status: :confirmed }]
}

test "a history has to be in order, but may be empty" {
  expect replay(plain_rules, late_answer().reversed(), at("01-01T00:00")) fails OutOfOrder {
    event: 2,
  }

  expect replay(plain_rules, [], at("01-01T00:00")).orders.is_empty()
}
