# Reviews

## 2027-01-09, at 4804020
**No bug found.**

### What was tried
- All four commands on 4,000 random plans, against a model written for this review. The 624,000 rows
  all agreed. The plans had change times, holds, recovery, one-way walkways and ones of 0 seconds,
  trains that call twice, early arrivals, ties and times past the end of the period.
- Odd input: `change_seconds` from -1 to past 2^63, and as a fraction, a string, `null` or twice; the
  longest walks, delays and moves; malformed times; names with accents, dashes or control characters.
- Files that are empty, cut short, doubled, not UTF-8, or read through a link or a pipe; a full disk.
- The library from another project, with a plan edited in code: 1,100 shifts and moves, each move
  also undone.
- Size: 96,000 connections at one station with 365 delays each, 20,000 delays at a stop, and 2,000
  platforms. No command took a second, or 200 MB.

### For the owner to decide
README.md or NOTES.md allows each of these, but they could hurt a user. All were seen with the
example's criteria. The feeder arrives at `"00"`, and trains are hourly, unless it says otherwise.

1. **A change time doesn't always replace the walk, as the ticket asked.** This is the open question
   in NOTES.md.
   - At a station with `change_seconds` 240 and no walkways, a 6:00 change between two platforms is
     `broken`, `no path`, and `transfers` offers no train. So a scheduler who enters only the
     published time loses every change between platforms there.
   - With a published 3:00 and a lift of 5:00, a step-free change of 4:00 is broken, and one of 5:30
     is tight. By the ticket's words both are comfortable, but the first can't be walked.
2. **`retime` can hide or recommend a move that strands more passengers.** On one platform:
   - With five delays of 0 and five of 500, cutting the wait from 11:00 to 8:00 is a *gain*, `slow >
     tight`, while `made` falls from 10/10 to 5/10.
   - With five delays of 0, three of 150 and two of 400, cutting it from 3:00 to 1:00 prints `0 losses,
     0 gains`, while `made` falls from 8/10 to 5/10.
3. **Stops that are out of order hide a risk, without warning.** A train is held 2:00 at A, leaves at
   `"03"`, and reaches B at `"10"` for a connection at `"11:30"`. If B is listed before A, `holds` says
   `0 at risk`, though the hold breaks that connection. README.md never says outright that `stops`
   have to be in running order.
4. **Hours are read as minutes, without warning.** With the period and intervals `"24:00"`, an arrival
   at `"08:00"` and a departure at `"10:10"` are `comfortable`, with a wait of `2:10`. That looks like
   two hours and ten minutes, but it's graded as 130 seconds.
5. **`holds` can warn of lateness that can't happen.** Take the train in 3, with its stops in order.
   - If A's change time is 4:00, the hold counts for nothing, yet it still puts B at risk.
   - If the train is half-hourly and only its `"03"` run is held, its `"40"` arrival at B is late too.
6. **Two promises for one connection don't share a hold.** Promise all of a feeder's arrivals, and then
   one of them again with a hold of 2:00. With a wait of 3:00 and a delay of 240, `grade` lists that
   same change as both broken and comfortable, and counts both.

## 2027-01-09, at 50bbb94: a second review
**No bug found.** This looked where the review above didn't.

### What was tried
- The shape of the JSON: each field left out or given 16 other values, which made 867 plans, each
  through all four commands. Each was rightly accepted, or refused with exit code 1. Also a byte order
  mark, CRLF, UTF-16, escaped field names, and a plan inside another document.
- The command line: 19 spellings of `--by`, and options that are moved, repeated, empty or missing.
- 500 random plans with five stations, each written in several ways. Shuffling every list but `stops`
  and the delays changed no row, and doubling the period doubled the grades. The 19,066 rows of
  `retime` matched grading an edited plan. 1,500 values of `needs` were enough when entered as holds,
  and a second less never was.
- The gap in the proofs: 24,748 walks in stations of up to 58 places, where 40% of the walkways take
  0 seconds, against a search written for this review. Also a one-way ring of 100,000 such walkways.
- The library: a plan written as JSON and read back, and all four reports from 644 timetables that
  were retimed already, against plans with those times written in.
- Size: lines of 20,000 stops, a year of delays on a day's timetable, and a hub's whole list (5 and 6).

### For the owner to decide
README.md or NOTES.md allows each of these, but they could hurt a user. The criteria are the
example's, trains are hourly, and changes are on one platform, unless it says otherwise.

1. **An id from another timetable can pick the wrong train, without warning.** README.md says that
   ids are checked at run time, but that's only their range. Take S8's id from the example, and build
   the plan again with its trains sorted by name. `retiming.effects` with that id and -90 moves RE12,
   and gives `0 losses, 0 gains`. Moving S8 has 2 losses.
2. **Times that no train could keep are accepted, without warning.**
   - A stop with `arrives` `"10"` and `departs` `"09"` is accepted, and a change to it from a feeder at
     `"06"` is `comfortable`, though the train would leave before it arrives.
   - A train is held 12:00 at A, leaves at `"03"`, and reaches B at `"10"` for a connection at `"13"`.
     With `recovery_seconds` mistyped as 3000, on that run of 420 seconds, `holds` says `0 at risk`.
3. **`holds` hides a loss that stays within one grade**, as `retime` does above. Hold that train 0:45,
   with no recovery, five delays of 0 and five of 30 at B, and a connection at `"10:50"`. It says
   `0 at risk`, though the hold takes `made` from 10/10 to 5/10.
4. **`retime` can say `0 losses` of a move that does harm.**
   - Hold that train 2:00, with no recovery or delays, and move the train at `"13"` by `-1:30`. It says
     `0 losses, 0 gains`, but `holds` goes from `0 at risk` to 2, both `comfortable > broken`.
   - A move that mends a connection is listed just as a gain, though it puts the train at a platform
     from `"03"` to `"04"` while another stands there from `"03"` to `"06"`.
5. **A hub's whole list of transfers takes 7 GB.** That's `transfers` without `--from`, with the period
   `"1440"` and 3,000 trains that each run once. It prints 900 MB in 10 seconds. README.md says that
   scripts run each command at that size, but they run this one only with `--from`, which takes 15 MB.
6. **`holds` is far slower than `grade` where there are many delays.** With the period `"1440"`, 20
   quarter-hourly trains all promised to each other, and a year of delays (35,040) for each, it takes
   2 to 13 seconds, depending on the delays. `grade` takes 0.2.
