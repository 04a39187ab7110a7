#!/usr/bin/env python3
# Cancels the longest booking that the rules allow, with many more holds on standby than there's
# room for.
import datetime
import json
import os
import subprocess

WAITING = 100
MAX_HOLDS = 10
TODAY = datetime.date(2027, 1, 4)
DAYS = f"{TODAY}..{TODAY + datetime.timedelta(days=3660)}"


def hold(name):
    return {"do": "hold", "hold": name, "production": name, "stages": ["A", "B"], "days": DAYS}


names = [f"h{number}" for number in range(WAITING)]
actions = [hold("show"), {"do": "confirm", "hold": "show"}, *map(hold, names)]
actions += [{"do": "cancel", "hold": "show"}, {"do": "confirm", "hold": names[0]}]

with open("rules.json", "w") as file:
    rules = {"stages": ["A", "B"], "answer_hours": 48, "max_holds": MAX_HOLDS}
    json.dump({**rules, "cancellations": True}, file)

output = subprocess.check_output(
    [os.environ["PROGRAM"], "rules.json", "-", "--json"],
    input="\n".join(json.dumps({"at": f"{TODAY}T09:00", **each}) for each in actions).encode(),
    timeout=60,
)
report = json.loads(output)

back = [
    {"hold": name, "days": DAYS, "standing": {"status": "tentative", "rank": rank}}
    for rank, name in enumerate(names[:MAX_HOLDS], start=1)
]
out = [{"hold": name, "days": DAYS} for name in names[MAX_HOLDS:]]
assert [each["changes"] for each in report["cancellations"]] == [back + out]
assert [
    (order["stage"], order["days"], [each["hold"] for each in order["holders"]])
    for order in report["standby"]
] == [(stage, DAYS, names[1:MAX_HOLDS]) for stage in ["A", "B"]]
