import ./plan
import ./samples { arriving, at_olten, departing, promise, train }

fn graded_between(take feeder: plan.Train, take onward: plan.Train) -> List<Graded> {
  promised = promise(feeder.name, onward.name)
  grade_all(Timetable.new(at_olten([feeder, onward], [promised])))
}

test "a connection across the end of the hour is graded for each path" {
  [graded] = graded_between(
    train("IC", "60", [arriving("1", "58:30")]),
    train("S1", "30", [departing("2", "32:15")]),
  ) else panic("the feeder arrives once")
  expect graded.wait == 225
  expect graded.stairs.reason == :all_met
  expect graded.step_free.reason == :too_short
}

test "each run of a half-hourly feeder is graded against an hourly train" {
  graded = graded_between(
    train("IC", "30", [arriving("1", "25")]),
    train("RE", "60", [departing("2", "02")]),
  )
  expect graded.map(each => (each.wait / 60, each.grade(:stairs)))
    == [(37, :broken), (7, :comfortable)]
}

test "a later run doesn't rescue a connection that's shorter than its walk" {
  graded = graded_between(
    train("IC", "60", [arriving("1", "10")]),
    train("S1", "5", [departing("2", "11")]),
  )
  expect graded[0].stairs.reason == :too_short
}

test "the feeder's delays are counted against each path's spare time" {
  graded = graded_between(
    train("IC", "60", [plan.Stop { ..arriving("1", "10"), delay_seconds: [0, 30, 100, 200] }]),
    train("S1", "60", [departing("2", "16")]),
  )
  expect graded[0].stairs == Assessment { reason: :all_met, walk: 120, made: 4, samples: 4 }
  expect graded[0].step_free == Assessment { reason: :often_missed, walk: 300, made: 2, samples: 4 }
}

test "delays break each path separately, even where the walk takes 0 seconds" {
  trains = [
    train("IC", "60", [plan.Stop { ..arriving("1", "10"), delay_seconds: [0, 360, 361] }]),
    train("S1", "60", [departing("2", "16")]),
  ]

  var given = at_olten(trains, [promise("IC", "S1")])
  given.stations[0].walkways[0].seconds = 0
  [graded] = grade_all(Timetable.new(given)) else panic("the feeder arrives once")
  expect graded.stairs == Assessment { reason: :often_missed, walk: 0, made: 2, samples: 3 }
  expect graded.step_free == Assessment { reason: :rarely_made, walk: 300, made: 1, samples: 3 }

  given.criteria.broken_below_percent = 67
  expect grade_all(Timetable.new(given))[0].stairs.reason == :rarely_made
}

test "every recorded delay counts, however early or late it is" {
  delay_seconds: List<Offset> = [-0xffff_ffff, -600, -21, -21, 0, 0, 0, 0xffff_ffff]
  graded = graded_between(
    train("IC", "60", [plan.Stop { ..arriving("1", "10"), delay_seconds }]),
    train("S1", "60", [departing("2", "16")]),
  )
  expect graded[0].stairs == Assessment { reason: :all_met, walk: 120, made: 7, samples: 8 }
}

test "promises are graded in the plan's order, and one that's given twice is graded twice" {
  trains = [
    train("IC", "60", [arriving("1", "10")]),
    train("S1", "60", [departing("2", "16")]),
    train("S2", "60", [departing("2", "18")]),
  ]

  promises = ["S2", "S2", "S1", "S2"].map(onward => promise("IC", onward))
  expect grade_all(Timetable.new(at_olten(trains, promises))).map(graded => graded.wait / 60)
    == [8, 8, 6, 8]
}
