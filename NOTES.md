# Notes

## Open questions
None.

## Rules that must always hold
1. A connection shorter than its walking time is never accepted.
2. Waits are exact in whole seconds, including across the end of the repeating period.
3. Shifting every train by the same amount leaves all grades unchanged.
4. A passenger is told the first train that they can reach: none that leaves before they get to the
   platform or before the station's change time is up, and none later than they need for those.
5. A step-free path never includes steps.
6. Each promised change is graded exactly once on each path, with the longest hold promised for it.
7. A retiming lists every grade that it makes better or worse, and nothing else.
8. A connection that's made with less than `broken_below_percent` of its feeder's recorded delays is
   always broken, on that path. A delay that its hold covers counts as made.
9. A move that leaves a connection made less often than that is never listed as a gain for it, and
   is always listed as a loss unless it was broken already.
10. That limit changes the grade and the reason of no other connection.
11. A hold never makes a grade worse in `grade`, and never makes a connection that's shorter than its
    walk acceptable.
12. A hold of `needs` meets `min_made_percent`, and no shorter one does.
13. Every grade that the worst case makes worse is listed as at risk, and no other is.
14. A connection whose wait is shorter than its station's change time is never accepted, whatever its
    hold.
15. A station's change time changes no grade at any other station.
16. A plan with a stop that stands for more than half the period is always refused.
17. A change time never shortens a walk, and never makes a path.

## Other rules
- The promised run is the onward train's first departure at or after the arrival. If the walk or the
  change time is too long for it, the connection is broken, however soon the next one leaves.
- The waiting limits are on the passenger's wait, from arrival to departure, as the timetable gives
  it. A hold adds nothing to the wait or to the spare time.
- Slow is worse than tight. So a connection that is both is graded slow, and a retiming that turns
  tight into slow is a loss.
- Changing on one platform takes the station's change time, or no time if it has none.
  `min_spare_seconds` is the margin on top of that.
- Times are minutes and seconds, never hours. The wait from `"08:00"` to `"09:10"` is 70 seconds.
- A promise to a train that leaves the station twice in a run, as a loop line does, is refused.
- A passenger who reaches the platform in the second that the train leaves catches it.
- A walkway from a place to itself is refused.
- A walkway leads both ways unless it's `one_way`, and may take 0 seconds. A path may cross other
  platforms.
- A time past the end of the period wraps round, so `"75"` is minute 15 of an hourly timetable.
- A stop's recorded delays stand for all the train's runs, and move with it when it's retimed. A
  negative one is an early arrival.
- A retiming moves all of a train's stops and runs. It doesn't check that tracks or platforms are free.
- `retime` names a connection by its arrival time before the move, and leaves out one whose wait
  changes while its grade doesn't.
- `transfers` assumes that trains are on time. It lists the next run that can be reached however long
  the wait is, and doesn't list staying on the same line.
- `grade` lists promises in the plan's order.
- If a feeder calls twice at a station, a promise covers both calls. If they arrive in the same
  second, `arrives` picks both.
- `transfers` lists each departure of a train that leaves the station more than once in a run.
- The first mistake in a plan stops the run, and nothing is graded. Unknown fields are mistakes, and
  names have to match exactly.
- A `broken_below_percent` or `change_seconds` of `null` counts as left out. A `hold_seconds` or
  `recovery_seconds` of `null` is a mistake.
- A change time may be longer than a train's interval, or than the period.
- A promise is refused if both trains are the same.
- If a train calls twice at a station, each call has its own lateness in the worst case, and a hold
  there is at the call that departs.
- `recovery_seconds` counts at a stop that has no arrival too. At a train's first stop it's allowed,
  and does nothing.
- A connection that its hold saves can also be at risk from another hold. It's then in both of the
  tables of `holds`, and in both counts.
