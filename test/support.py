# What the Python scripts share. This has no #! line, so it isn't run as one of them.
import json
import os
import resource
import subprocess

PLAN_FILE = "plan.json"

CRITERIA = {
    "min_spare_seconds": 60,
    "min_made_percent": 90,
    "slow_after_seconds": 600,
    "broken_after_seconds": 1200,
}


def save(plan):
    with open(PLAN_FILE, "w") as file:
        json.dump(plan, file)


# Runs a command of the built program, $PROGRAM, on the saved plan. Returns what it prints.
def run(name, *arguments):
    command = [os.environ["PROGRAM"], name, PLAN_FILE, *arguments]
    return subprocess.run(command, check=True, stdout=subprocess.PIPE).stdout


# Like `run`, but also returns the processor time that the command took, in seconds.
def timed(name, *arguments):
    start = processor_seconds()
    output = run(name, *arguments)
    return output, processor_seconds() - start


# Like `timed`, but gives the least time of three runs, since a busy machine can slow one down.
def best_of_three(name, *arguments):
    return min((timed(name, *arguments) for _ in range(3)), key=lambda result: result[1])


def processor_seconds():
    usage = resource.getrusage(resource.RUSAGE_CHILDREN)
    return usage.ru_utime + usage.ru_stime
