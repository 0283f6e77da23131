#!/usr/bin/env python3
# Checks that with a year of recorded delays, no command takes many times as long as `grade`.
# It compares the processor times of the built program, $PROGRAM, so the machine's speed doesn't
# matter. It takes ten times as long on the build that `stet test` makes without --thorough.
import random

from support import CRITERIA, best_of_three, save, timed

TRAINS, RUNS, DAYS = 20, 96, 365
ALLOWANCE = 7  # How many times as long as `grade` a command may take.

rng = random.Random(1)


# Quarter-hourly trains meet at one station, and are all promised to each other.
def plan_with(draw_delay):
    def stop(number):
        return {
            "station": "Hub",
            "platform": "1",
            "arrives": str(number),
            "departs": str(number + 1),
            "delay_seconds": [draw_delay() for _ in range(RUNS * DAYS)],
        }

    return {
        "period": "1440",
        "criteria": CRITERIA,
        "stations": [{"name": "Hub", "platforms": ["1"]}],
        "trains": [{"name": f"T{n}", "every": "15", "stops": [stop(n)]} for n in range(TRAINS)],
        "promises": [
            {"station": "Hub", "from": f"T{feeder}", "to": f"T{onward}"}
            for feeder in range(TRAINS)
            for onward in range(TRAINS)
            if feeder != onward
        ],
    }


# Gives every connection a hold, and makes every feeder late by holding it at an earlier stop.
def with_holds(plan):
    plan["stations"].append({"name": "Depot", "platforms": ["1"]})
    for promise in plan["promises"]:
        promise["hold_seconds"] = rng.randrange(1, 900)
    for train in plan["trains"]:
        train["stops"].insert(0, {"station": "Depot", "platform": "1", "departs": "1430"})
        hold = {"to": train["name"], "hold_seconds": rng.randrange(1, 900)}
        plan["promises"].append({"station": "Depot", "from": "Bus", **hold})
    stop = {"station": "Depot", "platform": "1", "arrives": "1425"}
    plan["trains"].append({"name": "Bus", "every": "1440", "stops": [stop]})
    return plan


# Promises each arrival by itself, in any order, so that a feeder's connections aren't together.
def scattered(plan):
    plan["promises"] = [
        {**promise, "arrives": str(int(promise["from"][1:]) + 15 * run)}
        for promise in plan["promises"]
        for run in range(RUNS)
    ]
    rng.shuffle(plan["promises"])
    return plan


# Each command has three tries, since a busy machine can slow one down.
def check(context, plan):
    save(plan)
    _, grading = best_of_three("grade")
    for command in ["holds", "retime T1 --by 2", "transfers Hub"]:
        for _ in range(3):
            _, seconds = timed(*command.split())
            ratio = seconds / grading
            if ratio <= ALLOWANCE:
                break
        else:
            raise SystemExit(f"{context}: {command} takes {ratio:.0f} times as long as grade")


def spread_delay():
    return rng.randrange(3600)


check("holds everywhere", with_holds(plan_with(spread_delay)))
check("scattered promises", with_holds(scattered(plan_with(spread_delay))))
check("short delays", plan_with(lambda: int(rng.expovariate(1 / 60))))
check("spread delays", plan_with(spread_delay))
