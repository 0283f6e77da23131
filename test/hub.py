#!/usr/bin/env python3
# Checks that each command of the built program, $PROGRAM, takes time in proportion to what it reads
# and prints, even at a very busy station, where there are far more pairs of trains than that.
# It compares processor times with each other, so the machine's speed doesn't matter.
import os

from support import CRITERIA, PLAN_FILE, best_of_three, save

PLATFORMS = 26
ALLOWANCE = 20  # How many times as long a command may take for each byte as just reading a plan.


# The period is a day, and each of the first `promises` trains is promised the next one,
# which waits for it.
def write_plan(trains, every, promises):
    platforms = [str(p) for p in range(PLATFORMS)]
    walkways = [{"from": p, "to": "hall", "seconds": 90, "step_free": True} for p in platforms]
    stops = [
        {
            "station": "Hub",
            "platform": platforms[number % PLATFORMS],
            "arrives": str(7 * number),
            "departs": str(7 * number + 2),
        }
        for number in range(trains)
    ]
    plan = {
        "period": "1440",
        "criteria": CRITERIA,
        "stations": [
            {"name": "Hub", "platforms": platforms, "places": ["hall"], "walkways": walkways}
        ],
        "trains": [
            {"name": f"T{number}", "every": every, "stops": [stop]}
            for number, stop in enumerate(stops)
        ],
        "promises": [
            {"station": "Hub", "from": f"T{number}", "to": f"T{number + 1}", "hold_seconds": 60}
            for number in range(promises)
        ],
    }
    save(plan)


# Returns the lines that a command prints, and its time for each byte that it reads or prints.
def paced(*arguments):
    output, seconds = best_of_three(*arguments)
    return output.splitlines(), seconds / (os.path.getsize(PLAN_FILE) + len(output))


def check(lines, *arguments):
    printed, pace = paced(*arguments)
    context = f"{trains} trains, every {every}: {' '.join(arguments)}"
    if len(printed) != lines:
        raise SystemExit(f"{context}: expected {lines} lines, but got {len(printed)}")
    if pace > ALLOWANCE * reading_pace:
        raise SystemExit(f"{context}: {pace / reading_pace:.0f} times as slow as reading")


for trains, every in [(3000, "1440"), (1000, "120"), (100, "30")]:
    runs = 1440 // int(every)
    write_plan(trains, every, promises=0)
    _, reading_pace = paced("grade")
    check(1 + runs * (trains - 1), "transfers", "Hub", "--from", "T1")

    # The whole station's list is only short enough to print if it has few trains.
    if trains <= 100:
        check(1 + runs * trains * (trains - 1), "transfers", "Hub")

    write_plan(trains, every, promises=trains - 1)
    check(4 + 2 * runs * (trains - 1), "grade")
    check(1, "retime", "T1", "--by", "0")
    check(3 + 2 * runs * (trains - 1), "holds")
