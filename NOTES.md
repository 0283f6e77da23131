# Notes

## Open questions
SPEC.md is a short brief. These are the readings that the program takes, for the owner to confirm.

1. **Which departure is promised?** The onward train's first departure at or after the arrival. If
   the walk is too long for it, the connection is broken, however soon the next one leaves. That is
   the safe reading for half-hourly and hourly trains, and it's harsh on a line that runs every few
   minutes.
2. **What is a waiting limit?** A limit on the passenger's wait, from arrival to departure. It isn't
   the time for which a train is held for a late feeder: trains are never held, and leave on time.
3. **Is slow worse than tight?** Yes, following the order in SPEC.md. So a connection that is both
   is graded slow, and a retiming that turns tight into slow is a loss.
4. **Can recorded delays break a connection?** Yes, as the owner has decided. See rules 8 and 9.
5. **Does changing on the same platform take time?** No, and a plan can't say that it does. So a wait
   of 0 seconds there is tight, or comfortable if `min_spare_seconds` is 0, and never too short. The
   alternative is a least time to change, for each station.
6. **Should times be written in hours?** They can't be. A plan with the period `"24:00"`, an arrival at
   `"08:00"` and a departure at `"09:10"` is read as minutes and seconds, with no warning, so that
   wait is 70 seconds. The alternative is a form with hours, such as `"8:00:00"`.
7. **Can a connection be promised to a train that leaves the station twice in a run,** as a loop line
   does? No, the plan is refused, so the line has to be written as two trains, which are retimed one
   at a time. The alternative is a `departs` field that picks one.

## Rules that must always hold
1. A connection shorter than its walking time is never accepted.
2. Waits are exact in whole seconds, including across the end of the repeating period.
3. Shifting every train by the same amount leaves all grades unchanged.
4. A passenger is told the first train that they can reach: none that leaves before they get to the
   platform, and none later than they need.
5. A step-free path never includes steps.
6. Every promised connection is graded, both by stairs and step-free.
7. A retiming lists every grade that it makes better or worse, and nothing else.
8. A connection that's made with less than `broken_below_percent` of its feeder's recorded delays is
   always broken, on that path.
9. A move that leaves a connection made less often than that is never listed as a gain for it, and
   is always listed as a loss unless it was broken already.

## Other rules
- A passenger who reaches the platform in the second that the train leaves catches it.
- A walkway from a place to itself is refused.
- A walkway leads both ways unless it's `one_way`, and may take 0 seconds. A path may cross other
  platforms.
- A time past the end of the period wraps round, so `"75"` is minute 15 of an hourly timetable.
- A stop's recorded delays stand for all the train's runs, and move with it when it's retimed. A
  negative one is an early arrival.
- A retiming moves all of a train's stops and runs. It doesn't check that tracks or platforms are free.
- `retime` names a connection by its arrival time before the move, and leaves out one whose wait
  changes while its grade doesn't.
- `transfers` assumes that trains are on time. It lists the next run that can be reached however long
  the wait is, and doesn't list staying on the same line.
- `grade` lists promises in the plan's order, and one that's given twice is listed twice.
- If a feeder calls twice at a station, a promise covers both calls. If they arrive in the same
  second, `arrives` picks both.
- `transfers` lists each departure of a train that leaves the station more than once in a run.
- The first mistake in a plan stops the run, and nothing is graded. Unknown fields are mistakes, and
  names have to match exactly.
- A `broken_below_percent` of `null` counts as left out.
- A promise is refused if both trains are the same.
