#!/usr/bin/env python3
# Checks that the built program, $PROGRAM, answers a small question about a busy station quickly.
# It compares processor times with each other, so the machine's speed doesn't matter.
import json
import os
import resource
import subprocess

PLATFORMS = 26


# Each train calls once a day.
def write_plan(trains):
    platforms = [str(p) for p in range(PLATFORMS)]
    walkways = [{"from": p, "to": "hall", "seconds": 90, "step_free": True} for p in platforms]
    stops = [
        {
            "station": "Hub",
            "platform": platforms[number % PLATFORMS],
            "arrives": str(7 * number),
            "departs": str(7 * number + 2),
        }
        for number in range(trains)
    ]
    plan = {
        "period": "1440",
        "criteria": {
            "min_spare_seconds": 60,
            "min_made_percent": 90,
            "slow_after_seconds": 600,
            "broken_after_seconds": 1200,
        },
        "stations": [
            {"name": "Hub", "platforms": platforms, "places": ["hall"], "walkways": walkways}
        ],
        "trains": [
            {"name": f"T{number}", "every": "1440", "stops": [stop]}
            for number, stop in enumerate(stops)
        ],
    }
    with open("plan.json", "w") as file:
        json.dump(plan, file)


def processor_seconds():
    usage = resource.getrusage(resource.RUSAGE_CHILDREN)
    return usage.ru_utime + usage.ru_stime


# Returns a command's output, and the least time that it takes in three runs.
def timed(*arguments):
    times = []
    for _ in range(3):
        start = processor_seconds()
        command = [os.environ["PROGRAM"], *arguments]
        output = subprocess.run(command, check=True, capture_output=True).stdout
        times.append(processor_seconds() - start)
    return output, min(times)


write_plan(trains=3000)
_, reading = timed("grade", "plan.json")
output, listing = timed("transfers", "plan.json", "Hub", "--from", "T1")
if len(output.splitlines()) != 3000:
    raise SystemExit("expected a heading, and a transfer to each other train")
if listing > 20 * reading:
    raise SystemExit(f"one train's transfers took {listing / reading:.0f} times as long as reading")
