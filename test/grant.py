#!/usr/bin/env python3
# One grant puts back a chain of challenges, each behind the last, as far ahead as the rules allow.
import datetime
import json
import os
import subprocess

CHALLENGERS = 200
LENGTH = 18
TODAY = datetime.date(2027, 1, 4)
FIRST = TODAY + datetime.timedelta(days=3660 - CHALLENGERS * LENGTH)
UNTIL = f"{FIRST}T00:00"


def hold(name, start, end):
    days = f"{FIRST + datetime.timedelta(days=start)}..{FIRST + datetime.timedelta(days=end)}"
    return {"do": "hold", "hold": name, "production": name, "stages": ["A"], "days": days}


# Each challenger's first day is the last day of the one before it.
names = [f"h{number}" for number in range(CHALLENGERS)]
actions = [hold("show", 0, CHALLENGERS * LENGTH)]
for number, name in enumerate(names):
    actions.append(hold(name, number * LENGTH, (number + 1) * LENGTH))
    actions.append({"do": "challenge", "hold": name})
actions.append({"do": "grant", "hold": names[0], "until": UNTIL})

with open("rules.json", "w") as file:
    json.dump({"stages": ["A"], "answer_hours": 48}, file)

output = subprocess.check_output(
    [os.environ["PROGRAM"], "rules.json", "-", "--json", "--at", f"{FIRST}T00:01"],
    input="\n".join(json.dumps({"at": f"{TODAY}T09:00", **each}) for each in actions).encode(),
    timeout=60,
)
verdicts = json.loads(output)["verdicts"]
assert [(each["hold"], each["at"]) for each in verdicts] == [(name, UNTIL) for name in names]
assert verdicts[0]["won"] == verdicts[0]["days"]
