#!/usr/bin/env python3
# Runs each command of the built program, $PROGRAM, on a network larger than Switzerland's.
from support import CRITERIA, run, save

STATIONS, TRAINS, STOPS, PLATFORMS, DAYS = 2000, 2000, 20, 12, 100


def station(number):
    # The platforms are side by side: 30 seconds to the next by stairs, and 60 by lift.
    walkways = [
        {"from": str(p), "to": str(p + 1), "seconds": seconds, "step_free": seconds == 60}
        for p in range(PLATFORMS - 1)
        for seconds in (30, 60)
    ]
    platforms = [str(p) for p in range(PLATFORMS)]
    return {"name": f"S{number}", "platforms": platforms, "walkways": walkways}


def train(number):
    # Every train arrives at minute 58 and leaves at minute 3.
    stops = [
        {
            "station": f"S{(number + stop) % STATIONS}",
            "platform": str(stop % PLATFORMS),
            "arrives": "58",
            "departs": "03",
            "delay_seconds": list(range(DAYS)),
        }
        for stop in range(STOPS)
    ]
    return {"name": f"T{number}", "every": "30", "stops": stops}


def lines(*arguments):
    return run(*arguments).decode().splitlines()


def expect(found, expected):
    if found != expected:
        raise SystemExit(f"expected {expected}, but got {found}")


# A train feeds the next one at each stop but its first. That's one platform away, except at stop
# 12, where it's eleven away and too far for either path.
promises = [
    {
        "station": f"S{(number + stop) % STATIONS}",
        "from": f"T{number}",
        "to": f"T{(number + 1) % TRAINS}",
    }
    for number in range(TRAINS)
    for stop in range(1, STOPS)
]
plan = {
    "criteria": CRITERIA,
    "stations": [station(number) for number in range(STATIONS)],
    "trains": [train(number) for number in range(TRAINS)],
    "promises": promises,
}
save(plan)

counts = "72000 comfortable, 0 tight, 0 slow, 4000 broken"
expect(lines("grade")[-2:], [f"stairs: {counts}", f"step-free: {counts}"])
expect(len(lines("transfers", "S7")), 1 + 2 * STOPS * (STOPS - 1))

# Four minutes later, T7's passengers have one minute to change, which spoils 18 stops on both runs
# and both paths. Those who board it have nine, which is enough for the long walk by stairs.
expect(lines("retime", "T7", "--by", "4")[-1], "72 losses, 2 gains")
expect(lines("holds"), ["0 saved, 0 at risk"])

# Each train is now held for ten minutes at its first stop, and makes up two before each of the
# rest. So it's 8:00, 6:00 and 4:00 late at the next three, which is too late for the trains that it
# feeds there, on both runs and both paths.
for promise in promises[:: STOPS - 1]:
    promise["hold_seconds"] = 600
for each in plan["trains"]:
    for stop in each["stops"]:
        stop["recovery_seconds"] = 120
save(plan)

# The first of those three has a hold of its own, which covers the lateness.
expect(lines("holds")[-1], f"0 saved, {TRAINS * 2 * 2 * 2} at risk")

# Every other station now publishes a change time that's a second longer than the wait. That breaks
# all 38,000 of their connections, and none at the other stations.
for each in plan["stations"][::2]:
    each["change_seconds"] = 301
save(plan)

counts = "36000 comfortable, 0 tight, 0 slow, 40000 broken"
expect(lines("grade")[-2:], [f"stairs: {counts}", f"step-free: {counts}"])
expect({line.split()[-1] for line in lines("transfers", "S8")[1:]}, {"35:00"})
expect(lines("holds")[-1], f"0 saved, {TRAINS * 2 * 2} at risk")

# Now T7's passengers only have something to lose at 8 stops, and those who board it gain at the 9
# that have a change time. One of those has the long walk, which still can't be made step-free.
expect(lines("retime", "T7", "--by", "4")[-1], "32 losses, 34 gains")
