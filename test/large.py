#!/usr/bin/env python3
# Replays ten years of a studio with 30 stages, each of which is fought over every week.
import studio

STAGES = [f"S{number}" for number in range(30)]
WEEKS = 520

events = []
expected = {}
for week in range(WEEKS):
    today = studio.later(studio.TODAY, 7 * week)
    days = studio.days_from(studio.later(today, 28), 5)
    for number, stage in enumerate(STAGES):
        names = [f"{stage}-{week}-{rank}" for rank in range(3)]
        actions = studio.contest(names, [stage], days)

        # The first hold confirms, or the second does, or both stay silent. The last week is open.
        winner = number % 3
        if week == WEEKS - 1:
            expected[stage, days] = [(name, "tentative") for name in names]
        else:
            expected[stage, days] = [(names[winner], "confirmed")]
            if winner < 2:
                actions.append(studio.action("confirm", names[winner]))
        events += studio.events_at(f"{today}T09:00", actions)

studio.write(STAGES, events)
report = studio.report()
found = {
    (order["stage"], order["days"]): [(each["hold"], each["status"]) for each in order["holders"]]
    for order in report["orders"]
}
assert found == expected
assert len(report["choices"]) == 2 * len(STAGES)
assert len(report["verdicts"]) == (WEEKS - 1) * len(STAGES)
