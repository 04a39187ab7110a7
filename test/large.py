#!/usr/bin/env python3
# Replays ten years of a studio with 30 stages, each of which is fought over every week.
import datetime
import json
import os
import subprocess

STAGES = [f"S{number}" for number in range(30)]
WEEKS = 520

events = []
expected = {}
for week in range(WEEKS):
    today = datetime.date(2027, 1, 4) + datetime.timedelta(weeks=week)
    days = f"{today + datetime.timedelta(days=28)}..{today + datetime.timedelta(days=32)}"
    for number, stage in enumerate(STAGES):
        names = [f"{stage}-{week}-{rank}" for rank in range(3)]
        actions = [
            {"do": "hold", "hold": name, "production": name, "stages": [stage], "days": days}
            for name in names
        ]
        actions.append({"do": "challenge", "hold": names[2]})

        # The first hold confirms, or the second does, or both stay silent. The last week is open.
        winner = number % 3
        if week == WEEKS - 1:
            expected[stage, days] = [(name, "tentative") for name in names]
        else:
            expected[stage, days] = [(names[winner], "confirmed")]
            if winner < 2:
                actions.append({"do": "confirm", "hold": names[winner]})
        events += [{"at": f"{today}T09:00", **action} for action in actions]

with open("rules.json", "w") as file:
    json.dump({"stages": STAGES, "answer_hours": 48}, file)

output = subprocess.check_output(
    [os.environ["PROGRAM"], "rules.json", "-", "--json"],
    input="\n".join(json.dumps(event) for event in events).encode(),
    timeout=60,
)
report = json.loads(output)
found = {
    (order["stage"], order["days"]): [(each["hold"], each["status"]) for each in order["holders"]]
    for order in report["orders"]
}
assert found == expected
assert len(report["choices"]) == 2 * len(STAGES)
assert len(report["verdicts"]) == (WEEKS - 1) * len(STAGES)
