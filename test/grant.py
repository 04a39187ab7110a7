#!/usr/bin/env python3
# One grant puts back a chain of challenges, each behind the last, as far ahead as the rules allow.
import datetime
import json
import os
import subprocess

CHALLENGERS = 200
LENGTH = 18
TODAY = datetime.date(2027, 1, 4)
FIRST = TODAY + datetime.timedelta(days=3660 - CHALLENGERS * LENGTH)
UNTIL = f"{FIRST}T00:00"


def hold(name, stages, start, end):
    days = f"{FIRST + datetime.timedelta(days=start)}..{FIRST + datetime.timedelta(days=end)}"
    return {"do": "hold", "hold": name, "production": name, "stages": stages, "days": days}


def grant(name):
    return {"do": "grant", "hold": name, "until": UNTIL}


# Each challenger's first day is the last day of the one before it. Only the first needs stage B.
names = [f"h{number}" for number in range(CHALLENGERS)]
end = CHALLENGERS * LENGTH
actions = [hold("show", ["B"], 0, end), hold("both", ["A", "B"], 0, end)]
for number, name in enumerate(names):
    stages = ["A", "B"] if number == 0 else ["A"]
    actions.append(hold(name, stages, number * LENGTH, (number + 1) * LENGTH))
    actions.append({"do": "challenge", "hold": name})

# The grant is refused until the others have had their answers.
actions.append(grant(names[0]))
refused = [{"event": len(actions), "reason": {"waiting_behind": names[1]}}]
actions += [{"do": "confirm", "hold": name} for name in ["both", *names[:-1]]]
actions += [grant("both"), grant(names[0])]

with open("rules.json", "w") as file:
    json.dump({"stages": ["A", "B"], "answer_hours": 48}, file)


def report_at(time):
    ran = subprocess.run(
        [os.environ["PROGRAM"], "rules.json", "-", "--json", "--at", time],
        input="\n".join(json.dumps({"at": f"{TODAY}T09:00", **each}) for each in actions).encode(),
        stdout=subprocess.PIPE,
        timeout=60,
    )
    report = json.loads(ran.stdout)
    assert ran.returncode == 1 and report["refused"] == refused
    return report


direct = [each for each in report_at(UNTIL)["challenges"] if each["kind"] == "direct"]
assert [(each["hold"], each["deadline"]) for each in direct] == [(name, UNTIL) for name in names]
verdicts = report_at(f"{FIRST}T00:01")["verdicts"]
assert [(each["hold"], each["at"]) for each in verdicts] == [(name, UNTIL) for name in names]
assert all(each["won"] == "" for each in verdicts)
