import ./samples { criteria }

// The reason for a wait's grade, when changing takes three minutes.
fn reason_for(wait: Size, delays: [Offset] = []) -> Reason {
  assess(wait, 180, delays, criteria).reason
}

test "each limit is met to the second" {
  expect reason_for(179) == :too_short
  expect reason_for(180) == :little_spare
  expect reason_for(239) == :little_spare
  expect reason_for(240) == :all_met
  expect reason_for(600) == :all_met
  expect reason_for(601) == :long_wait
  expect reason_for(1200) == :long_wait
  expect reason_for(1201) == :too_long
}

test "a connection is tight if too few recorded arrivals would have made it" {
  expect assess(300, 180, [-20, 0, 120, 121], criteria)
    == Assessment { reason: :all_met, walk: 180, made: 3, samples: 4 }
  expect reason_for(299, [-20, 0, 120, 121]) == :often_missed
}

test "a feeder that's always early doesn't excuse a connection shorter than the walk" {
  expect reason_for(179, [-300, -300]) == :too_short
}

test "a connection that's both slow and tight is slow" {
  expect reason_for(700, [0, 900]) == :long_wait
}

test "a connection that's made less than half the time is broken, even if it's slow or tight" {
  expect reason_for(300, [0, 900]) == :often_missed
  expect reason_for(each(180, 300, 700, 1200), [0, 1100, 1100]) == :rarely_made
  expect reason_for(700, [900]) == :rarely_made
}

test "a connection that's broken by its times keeps that reason, however rarely it's made" {
  expect reason_for(179, [1500]) == :too_short
  expect reason_for(1201, [1500]) == :too_long
  expect assess(300, none, [1500], criteria).reason == :no_path
}

test "a connection that meets a low min_made_percent isn't broken" {
  lenient = Criteria { ..criteria, min_made_percent: 25 }
  expect assess(300, 180, [0, 900, 900, 900], lenient).reason == :all_met
  expect assess(300, 180, [0, 900, 900, 900, 900], lenient).reason == :rarely_made
}

fn reason_below(broken_below_percent: Percent, delays: [Offset]) -> Reason {
  assess(300, 180, delays, Criteria { ..criteria, broken_below_percent }).reason
}

test "broken_below_percent is met exactly, with no rounding" {
  expect reason_below(66, [0, 0, 900]) == :often_missed
  expect reason_below(67, [0, 0, 900]) == :rarely_made
  expect reason_below(75, [0, 0, 0, 900]) == :all_met
  expect reason_below(25, [0, 900, 900, 900]) == :often_missed
  expect reason_below(26, [0, 900, 900, 900]) == :rarely_made
}

test "a limit of 0 breaks nothing, and no limit breaks a feeder without recorded delays" {
  expect reason_below(0, [900]) == :often_missed
  expect reason_below(each(0, 50, 75), []) == :all_met
}

test "a connection without a path is broken" {
  expect assess(300, none, [0], criteria)
    == Assessment { reason: :no_path, walk: none, made: 0, samples: 1 }
}

test "a hold is met to the second, and counts for both percentage limits" {
  delays: List<Offset> = [0, 150, 180, 181]
  expect assess(300, 180, delays, criteria, hold: 29).reason == :rarely_made
  expect assess(300, 180, delays, criteria, hold: each(30, 59)).reason == :often_missed
  expect assess(300, 180, delays, criteria, hold: 60)
    == Assessment { reason: :all_met, walk: 180, made: 3, samples: 4 }
}

test "a hold counts for nothing where the wait is shorter than the walk" {
  expect assess(179, 180, [-1, 0, 30], criteria, hold: 600)
    == Assessment { reason: :too_short, walk: 180, made: 1, samples: 3 }
  expect assess(180, 180, [-1, 0, 30], criteria, hold: 600).made == 3
}

test "a hold adds nothing to the wait or the spare time" {
  wait = each(239, 240, 600, 601, 1200, 1201)
  expect assess(wait, 180, [0], criteria, hold: 600).reason == reason_for(wait)
}

test "grades rank from comfortable down to broken" {
  expect Grade.comfortable.is_better_than(:tight)
  expect Grade.tight.is_better_than(:slow)
  expect Grade.slow.is_better_than(:broken)
  expect not Grade.slow.is_better_than(:slow)
}

// The connection has two minutes to spare.
fn hold_for(min_made_percent: Percent, delays: [Offset]) -> Seconds? {
  hold_needed(300, 180, delays, Criteria { ..criteria, min_made_percent })
}

test "the hold that's needed covers just enough delays, in any order and with no rounding" {
  expect hold_for(each(1, 33), [400, -10, 200]) == 0
  expect hold_for(each(34, 66), [400, -10, 200]) == 80
  expect hold_for(each(67, 100), [400, -10, 200]) == 280
  expect hold_for(each(26, 50, 75), [121, 900, 121, 121]) == 1
  expect hold_for(0, [900]) == 0
}

test "the hold that's needed may be longer than any that a plan could give" {
  expect hold_needed(180, 180, [0xffff_ffff], criteria) == 0xffff_ffff
}

test "no hold is named without a path, time for the walk, or recorded delays" {
  expect hold_needed(300, none, [0], criteria) is none
  expect hold_needed(179, 180, [-60], criteria) is none
  expect hold_for(each(0, 75), []) is none
}
