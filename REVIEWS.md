# Reviews

## 2027-01-09, at 4804020
**No bug found.**

### What was tried
- All four commands on 4,000 random plans, against a model written for this review. The 624,000 rows
  all agreed. The plans had change times, holds, recovery, one-way walkways and ones of 0 seconds,
  trains that call twice, early arrivals, ties and times past the end of the period.
- Odd input: `change_seconds` from -1 to past 2^63, and as a fraction, a string, `null` or twice; the
  longest walks, delays and moves; malformed times; names with accents, dashes or control characters.
- Files that are empty, cut short, doubled, not UTF-8, or read through a link or a pipe; a full disk.
- The library from another project, with a plan edited in code: 1,100 shifts and moves, each move
  also undone.
- Size: 96,000 connections at one station with 365 delays each, 20,000 delays at a stop, and 2,000
  platforms. No command took a second, or 200 MB.

### For the owner to decide
README.md or NOTES.md allows each of these, but they could hurt a user. All were seen with the
example's criteria. The feeder arrives at `"00"`, and trains are hourly, unless it says otherwise.

1. **A change time doesn't always replace the walk, as the ticket asked.** This is the open question
   in NOTES.md.
   - At a station with `change_seconds` 240 and no walkways, a 6:00 change between two platforms is
     `broken`, `no path`, and `transfers` offers no train. So a scheduler who enters only the
     published time loses every change between platforms there.
   - With a published 3:00 and a lift of 5:00, a step-free change of 4:00 is broken, and one of 5:30
     is tight. By the ticket's words both are comfortable, but the first can't be walked.
2. **`retime` can hide or recommend a move that strands more passengers.** On one platform:
   - With five delays of 0 and five of 500, cutting the wait from 11:00 to 8:00 is a *gain*, `slow >
     tight`, while `made` falls from 10/10 to 5/10.
   - With five delays of 0, three of 150 and two of 400, cutting it from 3:00 to 1:00 prints `0 losses,
     0 gains`, while `made` falls from 8/10 to 5/10.
3. **Stops that are out of order hide a risk, without warning.** A train is held 2:00 at A, leaves at
   `"03"`, and reaches B at `"10"` for a connection at `"11:30"`. If B is listed before A, `holds` says
   `0 at risk`, though the hold breaks that connection. README.md never says outright that `stops`
   have to be in running order.
4. **Hours are read as minutes, without warning.** With the period and intervals `"24:00"`, an arrival
   at `"08:00"` and a departure at `"10:10"` are `comfortable`, with a wait of `2:10`. That looks like
   two hours and ten minutes, but it's graded as 130 seconds.
5. **`holds` can warn of lateness that can't happen.** Take the train in 3, with its stops in order.
   - If A's change time is 4:00, the hold counts for nothing, yet it still puts B at risk.
   - If the train is half-hourly and only its `"03"` run is held, its `"40"` arrival at B is late too.
6. **Two promises for one connection don't share a hold.** Promise all of a feeder's arrivals, and then
   one of them again with a hold of 2:00. With a wait of 3:00 and a delay of 240, `grade` lists that
   same change as both broken and comfortable, and counts both.
