#!/usr/bin/env python3
# Cancels the longest booking that the rules allow, with many more holds on standby than there's
# room for.
import studio

ON_STANDBY = 100
MAX_HOLDS = 10
STAGES = ["A", "B"]
DAYS = f"{studio.TODAY}..{studio.later(studio.TODAY, 3660)}"

names = [f"h{number}" for number in range(ON_STANDBY)]
actions = [studio.hold("show", STAGES, DAYS), studio.action("confirm", "show")]
actions += [studio.hold(name, STAGES, DAYS) for name in names]
actions += [studio.action("cancel", "show"), studio.action("confirm", names[0])]
events = studio.events_at(f"{studio.TODAY}T09:00", actions)
studio.write(STAGES, events, max_holds=MAX_HOLDS, cancellations=True)
report = studio.report()

back = [
    {"hold": name, "days": DAYS, "standing": {"status": "tentative", "rank": rank}}
    for rank, name in enumerate(names[:MAX_HOLDS], start=1)
]
out = [{"hold": name, "days": DAYS} for name in names[MAX_HOLDS:]]
assert [each["changes"] for each in report["cancellations"]] == [back + out]
assert [
    (order["stage"], order["days"], [each["hold"] for each in order["holders"]])
    for order in report["standby"]
] == [(stage, DAYS, names[1:MAX_HOLDS]) for stage in STAGES]
