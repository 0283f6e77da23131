# Notes

## Open questions
SPEC.md is a short brief. These are the readings that the program takes, for the owner to confirm.

1. **Which departure is promised?** The onward train's first departure at or after the arrival. If
   the walk is too long for it, the connection is broken, however soon the next one leaves. That is
   the safe reading for half-hourly and hourly trains, and it's harsh on a line that runs every few
   minutes.
2. **What is a waiting limit?** A limit on the passenger's wait, from arrival to departure. It isn't
   the time for which a train is held for a late feeder: trains are never held, and leave on time.
3. **Is slow worse than tight?** Yes, following the order in SPEC.md. So a connection that is both
   is graded slow, and a retiming that turns tight into slow is a loss.
4. **Can recorded delays break a connection?** No. However bad they are, they only make it tight.

## Rules that must always hold
1. A connection shorter than its walking time is never accepted.
2. Waits are exact in whole seconds, including across the end of the repeating period.
3. Shifting every train by the same amount leaves all grades unchanged.
4. A passenger is told the first train that they can reach: none that leaves before they get to the
   platform, and none later than they need.
5. A step-free path never includes steps.
6. Every promised connection is graded, both by stairs and step-free.
7. A retiming lists every grade that it makes better or worse, and nothing else.
