// The rule that grades one connection, from its wait, its time to change and the feeder's past
// delays.
//
// Every public parameter or field that's named `walk` holds the time to change, which is none if
// there's no path. That's the walking time, or the station's change time if that's longer, as
// `Station.time_to_change` gives it. The name stays because callers use it.
pub module

import json { Json }
import ./clock { Offset, Seconds }

pub type Percent = Int where 0 <= it <= 100

// What makes a good transfer. A connection that's exactly at a limit meets it.
pub data Criteria {
  min_spare_seconds: Seconds,     // With less time left after changing, it's tight.
  min_made_percent: Percent,      // If it survives fewer of the recorded delays, it's tight.
  slow_after_seconds: Seconds,    // With a longer wait, it's slow.
  broken_after_seconds: Seconds,  // With a longer wait, it's broken.

  // If it survives fewer of the recorded delays, it's broken. `least_made_percent` has the default.
  broken_below_percent: Percent? = none,
}
  where slow_after_seconds <= broken_after_seconds,
    "slow_after_seconds can't be above broken_after_seconds",
    (broken_below_percent else 0) <= min_made_percent,
    "broken_below_percent can't be above min_made_percent"

Criteria is Json

// The default gives way to `min_made_percent`, so that it never breaks a connection that meets
// that.
fn Criteria.least_made_percent(self) -> Percent {
  @broken_below_percent else min(50, @min_made_percent)
}

// From best to worst.
pub type Grade = comfortable | tight | slow | broken

pub fn Grade.is_better_than(self, other: Grade) -> Bool {
  claim result == outranks(self, other)

  Int(self) < Int(other)
}

// The ranking as README.md gives it. It names the grades, so it doesn't depend on how they're
// declared.
pub spec fn outranks(better: Grade, worse: Grade) -> Bool {
  match better {
    :comfortable => worse is :tight | :slow | :broken
    :tight => worse is :slow | :broken
    :slow => worse is :broken
    :broken => false
  }
}

// Why a connection has its grade. If several apply, the one that's listed first is given.
pub table Reason | grade: Grade | message: Str {
  no_path        | :broken      | "no path"
  too_short      | :broken      | "shorter than the walk"
  too_long       | :broken      | "wait over the limit"
  rarely_made    | :broken      | "too rarely made"
  long_wait      | :slow        | "long wait"
  little_spare   | :tight       | "little time to spare"
  often_missed   | :tight       | "often missed"
  all_met        | :comfortable | ""
}

pub data Assessment {
  reason: Reason,
  walk: Size?,    // The time to change, which is none if there's no path.
  made: Size,     // The recorded delays with which the passenger still reaches the train.
  samples: Size,  // All the recorded delays.
}

pub fn Assessment.grade(self) -> Grade { @reason.grade }

// `wait` runs from the arrival to the departure, so it includes `walk`, the time to change.
// `hold` is how much longer the onward train stays for a late feeder. `late` is added to each of
// the delays.
pub fn assess(
  wait: Size,
  walk: Size?,
  delays: [Int],
  criteria: Criteria,
  hold: Seconds = 0,
  late: Seconds = 0,
) -> Assessment {
  spec delayed = delays.map(delay => delay + late)

  // A connection shorter than its time to change is never accepted, however long the hold.
  claim if result.grade() != :broken { walk is some(time) and time <= wait }

  // Nor is one that's too rarely made, however good its times look.
  claim if result.is_too_rarely_made(criteria) { result.grade() == :broken }

  claim result.walk == walk and result.samples == delays.size
  claim result.made == survived(wait, walk, delayed, hold)
  claim result.grade() == deserved_grade(wait, walk, delayed, criteria, hold)

  samples = delays.size
  time_to_change = walk else return Assessment { reason: :no_path, walk, made: 0, samples }
  spare = wait - time_to_change

  // A hold never stands in for the time to change.
  longest_delay = if spare < 0 { spare } else { spare + hold }

  // `late` comes off the limit, so that the delays needn't be copied to add it.
  made = delays.count(delay => delay <= longest_delay - late)
  reason: Reason = if spare < 0 {
    :too_short
  } else if wait > criteria.broken_after_seconds {
    :too_long
  } else if made * 100 < samples * criteria.least_made_percent() {
    :rarely_made
  } else if wait > criteria.slow_after_seconds {
    :long_wait
  } else if spare < criteria.min_spare_seconds {
    :little_spare
  } else if made * 100 < samples * criteria.min_made_percent {
    :often_missed
  } else {
    :all_met
  }

  Assessment { reason, walk, made, samples }
}

// The grades as README.md defines them.
pub spec fn deserved_grade(
  wait: Int,
  walk: Size?,
  delays: [Int],
  criteria: Criteria,
  hold: Int,
) -> Grade {
  time = walk else return :broken
  if not time <= wait <= criteria.broken_after_seconds { return :broken }
  made = survived(wait, walk, delays, hold)
  if 100 * made < breaking_percent(criteria) * delays.size { return :broken }
  if wait > criteria.slow_after_seconds { return :slow }
  has_margin = time + criteria.min_spare_seconds <= wait
  is_reliable = 100 * made >= criteria.min_made_percent * delays.size
  if has_margin and is_reliable { :comfortable } else { :tight }
}

pub spec fn survived(wait: Int, walk: Size?, delays: [Int], hold: Int) -> Int {
  time = walk else return 0
  delays.count(delay => delay + time <= wait or (time <= wait and delay + time <= wait + hold))
}

pub spec fn Assessment.is_too_rarely_made(self, criteria: Criteria) -> Bool {
  100 * @made < breaking_percent(criteria) * @samples
}

// The share of its feeder's recorded delays below which a connection is broken.
pub spec fn breaking_percent(criteria: Criteria) -> Int {
  if criteria.broken_below_percent is some(given) { return given }
  if criteria.min_made_percent < 50 { criteria.min_made_percent } else { 50 }
}

// Returns the shortest hold with which a connection meets `min_made_percent`. It's none if no hold
// would count, or there are no delays to judge by. `walk` is the time to change.
pub fn hold_needed(wait: Size, walk: Size?, delays: [Offset], criteria: Criteria) -> Seconds? {
  claim is_hold_needed(result, wait, walk, delays, criteria)

  DelayToSurvive.new(delays, criteria).hold_needed(wait, walk)
}

// The least delay, from 0, that a connection has to survive to meet `min_made_percent`. Finding it
// sorts the feeder's delays, so `holds` finds it once for all the connections that share them.
internal type DelayToSurvive {
  seconds: Seconds?,  // This is none if there are no delays.
  internal readonly delays: ProofOnly<List<Offset>>,
  internal readonly criteria: ProofOnly<Criteria>,
}
  // It's the hold that a connection with no time to spare would need.
  claim is_hold_needed(@seconds, wait: 0, walk: 0, delays: @delays, criteria: @criteria)

internal fn DelayToSurvive.new(delays: [Offset], criteria: Criteria) -> DelayToSurvive {
  claim result.delays == delays and result.criteria == criteria

  enough = (delays.size * criteria.min_made_percent).ceil_div(100)
  seconds: Seconds? = if delays.is_empty() {
    none
  } else if enough == 0 {
    0
  } else {
    max(nth_smallest(delays, enough), 0)
  }

  DelayToSurvive { seconds, delays: proof_only(delays), criteria: proof_only(criteria) }
}

// The hold has to cover whatever part of that delay the connection's spare time doesn't.
internal fn DelayToSurvive.hold_needed(self, wait: Size, time_to_change: Size?) -> Seconds? {
  claim is_hold_needed(result, wait, time_to_change, @delays, @criteria)

  spare = wait - try time_to_change
  if spare < 0 { return none }
  max((try @seconds) - spare, 0)
}

// `n` counts from 1.
fn nth_smallest(delays: [Offset], n: Size) -> Offset {
  require 1 <= n <= delays.size

  claim delays.count(delay => delay <= result) >= n
  claim delays.count(delay => delay < result) < n

  delays.sorted()[n - 1]
}

// That hold meets `min_made_percent`, and no shorter one does.
pub spec fn is_hold_needed(
  found: Seconds?,
  wait: Int,
  walk: Size?,
  delays: [Offset],
  criteria: Criteria,
) -> Bool {
  least = criteria.min_made_percent * delays.size
  (found is not none) == (walk is some(time) and time <= wait and delays.size > 0)
    and if found is some(hold) {
      100 * survived(wait, walk, delays, hold) >= least
        and every shorter in 0..hold { 100 * survived(wait, walk, delays, shorter) < least }
    }
}

// The limit on how rarely a connection is made changes nothing for one that meets it, and no reason
// for one that's broken without it.
pub proof fn limit_changes_nothing_else(
  wait: Size,
  walk: Size?,
  delays: [Offset],
  criteria: Criteria,
  hold: Seconds,
) {
  spec limited = assess(wait, walk, delays, criteria, hold)
  spec unlimited =
    assess(wait, walk, delays, Criteria { ..criteria, broken_below_percent: 0 }, hold)

  claim unlimited.reason != :rarely_made
  claim if limited.is_too_rarely_made(criteria) and unlimited.grade() != :broken {
    limited == Assessment { ..unlimited, reason: :rarely_made }
  } else {
    limited == unlimited
  }
}

// A longer time to change, as from closing a shortcut, can't make a connection look better.
pub proof fn longer_walk_is_no_better(
  wait: Size,
  short: Size,
  long: Size,
  delays: [Offset],
  criteria: Criteria,
  hold: Seconds,
) {
  require short <= long

  claim not outranks(
    assess(wait, long, delays, criteria, hold).grade(),
    assess(wait, short, delays, criteria, hold).grade(),
  )
}
