import ./plan
import ./samples { at_olten, promise, stop, train }

fn graded_between(take feeder: plan.Train, take onward: plan.Train) -> List<Graded> {
  promised = promise("Olten", feeder.name, onward.name)
  grade_all(Timetable.new(at_olten([feeder, onward], [promised])))
}

test "a connection across the end of the hour is graded for each path" {
  [graded] = graded_between(
    train("IC", "60", [stop("Olten", "1", arrives: "58:30")]),
    train("S1", "30", [stop("Olten", "2", departs: "32:15")]),
  ) else panic("the feeder arrives once")
  expect graded.wait == 225
  expect graded.stairs.reason == :all_met
  expect graded.step_free.reason == :too_short
}

test "each run of a half-hourly feeder is graded against an hourly train" {
  graded = graded_between(
    train("IC", "30", [stop("Olten", "1", arrives: "25")]),
    train("RE", "60", [stop("Olten", "2", departs: "02")]),
  )
  expect graded.map(each => (each.wait / 60, each.grade(:stairs)))
    == [(37, :broken), (7, :comfortable)]
}

test "a later run doesn't rescue a connection that's shorter than its walk" {
  graded = graded_between(
    train("IC", "60", [stop("Olten", "1", arrives: "10")]),
    train("S1", "5", [stop("Olten", "2", departs: "11")]),
  )
  expect graded[0].stairs.reason == :too_short
}

test "the feeder's delays are counted against each path's spare time" {
  graded = graded_between(
    train("IC", "60", [stop("Olten", "1", arrives: "10", delays: [0, 30, 100, 200])]),
    train("S1", "60", [stop("Olten", "2", departs: "16")]),
  )
  expect graded[0].stairs == Assessment { reason: :all_met, walk: 120, made: 4, samples: 4 }
  expect graded[0].step_free == Assessment { reason: :often_missed, walk: 300, made: 2, samples: 4 }
}

test "delays break each path separately, even where the walk takes 0 seconds" {
  trains = [
    train("IC", "60", [stop("Olten", "1", arrives: "10", delays: [0, 360, 361])]),
    train("S1", "60", [stop("Olten", "2", departs: "16")]),
  ]

  var given = at_olten(trains, [promise("Olten", "IC", "S1")])
  given.stations[0].walkways[0].seconds = 0
  [graded] = grade_all(Timetable.new(given)) else panic("the feeder arrives once")
  expect graded.stairs == Assessment { reason: :often_missed, walk: 0, made: 2, samples: 3 }
  expect graded.step_free == Assessment { reason: :rarely_made, walk: 300, made: 1, samples: 3 }

  given.criteria.broken_below_percent = 67
  expect grade_all(Timetable.new(given))[0].stairs.reason == :rarely_made
}

test "every recorded delay counts, however early or late it is" {
  delays: List<Offset> = [-0xffff_ffff, -600, -21, -21, 0, 0, 0, 0xffff_ffff]
  graded = graded_between(
    train("IC", "60", [stop("Olten", "1", arrives: "10", delays: delays)]),
    train("S1", "60", [stop("Olten", "2", departs: "16")]),
  )
  expect graded[0].stairs == Assessment { reason: :all_met, walk: 120, made: 7, samples: 8 }
}

test "promises are graded in the plan's order, and one that's given twice is graded once" {
  trains = [
    train("IC", "60", [stop("Olten", "1", arrives: "10")]),
    train("S1", "60", [stop("Olten", "2", departs: "16")]),
    train("S2", "60", [stop("Olten", "2", departs: "18")]),
  ]

  promises = ["S2", "S2", "S1", "S2"].map(onward => promise("Olten", "IC", onward))
  expect grade_all(Timetable.new(at_olten(trains, promises))).map(graded => graded.wait / 60)
    == [8, 6]
}

// Grades a change from platform 1 at minute 10, with a hold of 60 seconds.
fn with_change_time(seconds: Size, platform: Str, departs: Str, delays: [Offset] = []) -> Graded {
  trains = [
    train("IC", "60", [stop("Olten", "1", arrives: "10", delays: delays)]),
    train("S1", "60", [stop("Olten", platform, departs: departs)]),
  ]

  var given = at_olten(trains, [promise("Olten", "IC", "S1", hold: 60)])
  given.stations[0].change_seconds = seconds
  grade_all(Timetable.new(given))[0]
}

test "a hold doesn't stand in for the change time, even on one platform" {
  access = each(Access.all)
  expect with_change_time(240, "1", "13:59", [0]).by(access)
    == Assessment { reason: :too_short, walk: 240, made: 0, samples: 1 }
  expect with_change_time(240, "1", "14:00", [0, 60]).by(access)
    == Assessment { reason: :little_spare, walk: 240, made: 2, samples: 2 }
}

test "a change time doesn't get a connection accepted that's shorter than its walk" {
  graded = with_change_time(180, "2", "14:59")
  expect graded.stairs == Assessment { reason: :all_met, walk: 180, made: 0, samples: 0 }
  expect graded.step_free == Assessment { reason: :too_short, walk: 300, made: 0, samples: 0 }
  expect with_change_time(0, "2", "11:59").stairs.reason == :too_short
}

test "a change time doesn't count a delay as made if it leaves too little time for the walk" {
  graded = with_change_time(180, "2", "16", [120, 121, 121])
  expect graded.stairs == Assessment { reason: :all_met, walk: 180, made: 3, samples: 3 }
  expect graded.step_free == Assessment { reason: :rarely_made, walk: 300, made: 1, samples: 3 }
}

test "a change time doesn't make a step-free path out of stairs" {
  graded = with_change_time(240, "3", "16")
  expect graded.stairs == Assessment { reason: :all_met, walk: 240, made: 0, samples: 0 }
  expect graded.step_free == Assessment { reason: :no_path, walk: none, made: 0, samples: 0 }
}
