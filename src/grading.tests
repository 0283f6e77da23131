import ./samples { criteria }

// The reason for a wait's grade, when the walk takes three minutes.
fn reason_for(wait: Size, delays: [Offset] = []) -> Reason {
  assess(wait, 180, delays, criteria).reason
}

test "each limit is met to the second" {
  expect reason_for(179) == :too_short
  expect reason_for(180) == :little_spare
  expect reason_for(239) == :little_spare
  expect reason_for(240) == :all_met
  expect reason_for(600) == :all_met
  expect reason_for(601) == :long_wait
  expect reason_for(1200) == :long_wait
  expect reason_for(1201) == :too_long
}

test "a connection is tight if too few recorded arrivals would have made it" {
  expect assess(300, 180, [-20, 0, 120, 121], criteria)
    == Assessment { reason: :all_met, walk: 180, made: 3, samples: 4 }
  expect reason_for(299, [-20, 0, 120, 121]) == :often_missed
}

test "a feeder that's always early doesn't excuse a connection shorter than the walk" {
  expect reason_for(179, [-300, -300]) == :too_short
}

test "a connection that's both slow and tight is slow" {
  expect reason_for(700, [900]) == :long_wait
}

test "a connection without a path is broken" {
  expect assess(300, none, [0], criteria)
    == Assessment { reason: :no_path, walk: none, made: 0, samples: 1 }
}

test "grades rank from comfortable down to broken" {
  expect Grade.comfortable.is_better_than(:tight)
  expect Grade.tight.is_better_than(:slow)
  expect Grade.slow.is_better_than(:broken)
  expect not Grade.slow.is_better_than(:slow)
}
