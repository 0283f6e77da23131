# Notes

## Rules that must always hold
1. A connection is never accepted if its wait is shorter than its walking time, or than its own
   station's change time, whatever its hold. A change time never shortens a walk or makes a path,
   and counts at no other station.
2. Waits are exact in whole seconds, including across the end of the repeating period.
3. Shifting every train by the same amount leaves all grades unchanged.
4. A passenger is told the first train that they can reach: none that leaves before they get to the
   platform or before the station's change time is up, and none later than they need for those.
5. A step-free path never includes steps.
6. Each promised change is graded exactly once on each path, with the longest hold promised for it.
7. A retiming lists every grade that it makes better or worse, and nothing else.
8. `broken_below_percent` breaks every connection that's made with a smaller share of its feeder's
   recorded delays, on that path, and affects no other. A delay that the hold covers counts as made.
   So a move that leaves a connection below it is never a gain for it, and is a loss unless it was
   broken already.
9. A hold never makes a grade worse in `grade`. A hold of `needs` meets `min_made_percent`, and no
   shorter one does.
10. Every grade that the worst case makes worse is listed as at risk, and no other is.
11. A plan with a stop that stands for more than half the period is always refused.

## Other rules
### Plans
- The first mistake in a plan stops the run, and nothing is graded. Unknown fields are mistakes, and
  names have to match exactly.
- A `broken_below_percent` or `change_seconds` of `null` counts as left out. A `hold_seconds` or
  `recovery_seconds` of `null` is a mistake.
- A time past the end of the period wraps round, so `"75"` is minute 15 of an hourly timetable.
- A stop's recorded delays stand for all the train's runs. A negative one is an early arrival.
- A promise is refused if both trains are the same, or if the onward train leaves the station twice
  in a run, as a loop line does.
- If a feeder calls twice at a station, a promise covers both calls. If they arrive in the same
  second, `arrives` picks both.

### Changing trains
- A walkway leads both ways unless it's `one_way`, and one from a place to itself is refused. A path
  may cross other platforms.
- Changing on one platform takes no time, unless the station has a change time.
- A change time may be longer than a train's interval, or than the period.
- A passenger who reaches the platform in the second that the train leaves catches it.

### Commands
- `grade` lists promises in the plan's order.
- `transfers` assumes that trains are on time, and lists a run however long the wait for it is. If a
  train leaves the station more than once in a run, it lists each departure.
- `retime` moves all of a train's stops and runs, with their recorded delays. It doesn't check that
  tracks or platforms are free.
- `retime` names a connection by its arrival time before the move, and leaves out one whose wait
  changes while its grade doesn't.
- In `holds`, each of a train's calls at one station has its own lateness, and a hold there is at
  the call that departs.
- `recovery_seconds` counts at a stop that has no arrival too. At a train's first stop it's allowed,
  and does nothing.
- A connection that its hold saves can also be at risk from another hold. It's then in both of the
  tables of `holds`, and in both counts.
