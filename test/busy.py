#!/usr/bin/env python3
# However many challenges are running, their forecasts should cost a limited number of replays.
import datetime
import resource

import studio

MOST_REPLAYS = 20  # It takes 1 or 2, and the rest allows for a noisy machine.


# Each stage has some runs of days with three holds, and the third challenges at a time of its own.
def write_studio(stage_count, runs, length):
    stages = [f"S{number}" for number in range(stage_count)]
    events = []
    for number in range(stage_count * runs):
        at = datetime.datetime(2027, 1, 4) + datetime.timedelta(minutes=number)
        first = studio.later(datetime.date(2027, 2, 1), number % runs * length)
        names = [f"h{number}-{rank}" for rank in range(3)]
        actions = studio.contest(names, [stages[number // runs]], studio.days_from(first, length))
        events += studio.events_at(at.isoformat(), actions)
    studio.write(stages, events)


# Returns the report, and the least processor time that it took in two runs.
def timed_report(*options):
    times = []
    for _ in range(2):
        before = resource.getrusage(resource.RUSAGE_CHILDREN).ru_utime
        report = studio.run(*options, history="history.jsonl", timeout=120)
        times.append(resource.getrusage(resource.RUSAGE_CHILDREN).ru_utime - before)
    return report, min(times)


def check(stage_count, runs, length):
    write_studio(stage_count, runs, length)
    _, replay = timed_report("--at", "2027-01-31T00:00")  # By then there's nothing to forecast.
    report, total = timed_report()
    assert report.count(b"If it confirms") == 2 * stage_count * runs
    print(f"{stage_count} stages, {runs} runs: {total:.2f} s, and {replay:.2f} s for the replay")
    return total <= MOST_REPLAYS * replay


# The challenges may be on many stages at once, one after another on one stage, or both.
results = [
    check(stage_count=60, runs=1, length=45),
    check(stage_count=1, runs=150, length=24),
    check(stage_count=20, runs=6, length=15),
]
assert all(results)
