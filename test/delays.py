#!/usr/bin/env python3
# Checks that with a year of recorded delays, `holds` takes only a few times as long as `grade`.
# It compares the processor times of the built program, $PROGRAM, so the machine's speed doesn't
# matter.
import json
import os
import random
import resource
import subprocess

TRAINS, RUNS, DAYS = 20, 96, 365
ALLOWANCE = 7  # How many times as long as `grade` a command may take.

rng = random.Random(1)


# Quarter-hourly trains meet at one station, and are all promised to each other.
def plan_with(draw_delay):
    def stop(number):
        return {
            "station": "Hub",
            "platform": "1",
            "arrives": str(number),
            "departs": str(number + 1),
            "delay_seconds": [draw_delay() for _ in range(RUNS * DAYS)],
        }

    return {
        "period": "1440",
        "criteria": {
            "min_spare_seconds": 60,
            "min_made_percent": 90,
            "slow_after_seconds": 600,
            "broken_after_seconds": 1200,
        },
        "stations": [{"name": "Hub", "platforms": ["1"]}],
        "trains": [{"name": f"T{n}", "every": "15", "stops": [stop(n)]} for n in range(TRAINS)],
        "promises": [
            {"station": "Hub", "from": f"T{feeder}", "to": f"T{onward}"}
            for feeder in range(TRAINS)
            for onward in range(TRAINS)
            if feeder != onward
        ],
    }


def processor_seconds():
    usage = resource.getrusage(resource.RUSAGE_CHILDREN)
    return usage.ru_utime + usage.ru_stime


def seconds_for(name, *arguments):
    start = processor_seconds()
    command = [os.environ["PROGRAM"], name, "plan.json", *arguments]
    subprocess.run(command, check=True, stdout=subprocess.DEVNULL)
    return processor_seconds() - start


# Each command has three tries, since a busy machine can slow one down.
def check(context, plan, *commands):
    with open("plan.json", "w") as file:
        json.dump(plan, file)
    grading = min(seconds_for("grade") for _ in range(3))
    for command in commands:
        for _ in range(3):
            ratio = seconds_for(*command.split()) / grading
            if ratio <= ALLOWANCE:
                break
        else:
            raise SystemExit(f"{context}: {command} takes {ratio:.0f} times as long as grade")


check("short delays", plan_with(lambda: int(rng.expovariate(1 / 60))), "holds")
check("spread delays", plan_with(lambda: rng.randrange(3600)), "holds")
