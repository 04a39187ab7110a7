#!/usr/bin/env python3
# One grant puts back a chain of challenges, each behind the last, as far ahead as the rules allow.
import studio

CHALLENGERS = 200
LENGTH = 18
FIRST = studio.later(studio.TODAY, 3660 - CHALLENGERS * LENGTH)
UNTIL = f"{FIRST}T00:00"


def grant(name):
    return studio.action("grant", name, until=UNTIL)


# Each challenger's first day is the last day of the one before it. Only the first needs stage B.
names = [f"h{number}" for number in range(CHALLENGERS)]
all_days = studio.days_from(FIRST, CHALLENGERS * LENGTH + 1)
actions = [studio.hold("show", ["B"], all_days), studio.hold("both", ["A", "B"], all_days)]
for number, name in enumerate(names):
    stages = ["A", "B"] if number == 0 else ["A"]
    days = studio.days_from(studio.later(FIRST, number * LENGTH), LENGTH + 1)
    actions += [studio.hold(name, stages, days), studio.action("challenge", name)]

# The grant is refused until the others have had their answers.
actions.append(grant(names[0]))
refused = [{"event": len(actions), "reason": {"waiting_behind": names[1]}}]
actions += [studio.action("confirm", name) for name in ["both", *names[:-1]]]
actions += [grant("both"), grant(names[0])]
studio.write(["A", "B"], studio.events_at(f"{studio.TODAY}T09:00", actions))


def report_at(time):
    report = studio.report("--at", time, exit_code=1)
    assert report["refused"] == refused
    return report


direct = [each for each in report_at(UNTIL)["challenges"] if each["kind"] == "direct"]
assert [(each["hold"], each["deadline"]) for each in direct] == [(name, UNTIL) for name in names]
verdicts = report_at(f"{FIRST}T00:01")["verdicts"]
assert [(each["hold"], each["at"]) for each in verdicts] == [(name, UNTIL) for name in names]
assert all(each["won"] == "" for each in verdicts)
