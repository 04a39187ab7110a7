# What the scripts share: writing a studio's rules and history, and running the program on them.
import datetime
import json
import os
import subprocess

TODAY = datetime.date(2027, 1, 4)


def later(day, count):
    return day + datetime.timedelta(days=count)


def days_from(first, length):
    return f"{first}..{later(first, length - 1)}"


# Each hold is for a production of the same name.
def hold(name, stages, days):
    return {"do": "hold", "hold": name, "production": name, "stages": stages, "days": days}


def action(verb, name, **fields):
    return {"do": verb, "hold": name, **fields}


# One hold for each name, of which the last challenges.
def contest(names, stages, days):
    return [hold(name, stages, days) for name in names] + [action("challenge", names[-1])]


def events_at(time, actions):
    return [{"at": time, **each} for each in actions]


def write(stages, events, **more_rules):
    with open("rules.json", "w") as file:
        json.dump({"stages": stages, "answer_hours": 48, **more_rules}, file)
    with open("history.jsonl", "w") as file:
        file.writelines(json.dumps(event) + "\n" for event in events)


# Returns what the program prints for the studio that was last written. It reads the history from
# a pipe, unless it's given the file's name.
def run(*options, history="-", exit_code=0, timeout=60):
    command = [os.environ["PROGRAM"], "rules.json", history, *options]
    with open("history.jsonl", "rb") as file:
        ran = subprocess.run(command, input=file.read(), stdout=subprocess.PIPE, timeout=timeout)
    assert ran.returncode == exit_code
    return ran.stdout


def report(*options, exit_code=0):
    return json.loads(run("--json", *options, exit_code=exit_code))
