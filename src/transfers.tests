import ./plan
import ./samples { at_olten, stop, train }

fn transfers_between(trains: [plan.Train]) -> List<Transfer> {
  timetable = Timetable.new(at_olten(trains))
  at_station(timetable, StationId.at(timetable.stations, 0))
}

test "the lift misses a train that the stairs catch, across the end of the hour" {
  found = transfers_between([
    train("IC", "60", [stop("Olten", "1", arrives: "58")]),
    train("S1", "30", [stop("Olten", "2", departs: "01")]),
  ])
  expect found.size == 1
  expect found[0].stairs == Catch { walk: 120, wait: 180 }
  expect found[0].step_free == Catch { walk: 300, wait: 1980 }
}

test "a train is caught if it leaves in the second that the walk ends, but not a second before" {
  found = transfers_between([
    train("IC", "60", [stop("Olten", "1", arrives: "10")]),
    train("S1", "60", [stop("Olten", "2", departs: "12:00")]),
    train("S2", "60", [stop("Olten", "2", departs: "11:59")]),
  ])
  expect found.map(transfer => transfer.stairs?.wait) == [120, 3719]
}

test "a walk may take longer than the interval between trains" {
  found = transfers_between([
    train("IC", "60", [stop("Olten", "1", arrives: "0")]),
    train("Tram", "2", [stop("Olten", "2", departs: "0")]),
  ])
  expect found[0].step_free == Catch { walk: 300, wait: 360 }
}

test "nothing is caught step-free on a platform that only has stairs" {
  found = transfers_between([
    train("IC", "60", [stop("Olten", "1", arrives: "10")]),
    train("S1", "60", [stop("Olten", "3", departs: "20")]),
  ])
  expect found[0].stairs == Catch { walk: 180, wait: 600 }
  expect found[0].step_free is none
}

test "every run's arrival is listed in order of time, and staying aboard isn't a transfer" {
  found = transfers_between([
    train("IC", "30", [stop("Olten", "1", arrives: "55", departs: "57")]),
    train("RE", "60", [stop("Olten", "1", arrives: "40")]),
    train("S1", "60", [stop("Olten", "1", departs: "0")]),
  ])
  expect found.map(transfer => (transfer.from.time / 60, Int(transfer.to.train)))
    == [(25, 2), (40, 0), (40, 2), (55, 2)]
}

test "both departures are listed for a train that leaves the station twice in a run" {
  found = transfers_between([
    train("IC", "60", [stop("Olten", "1", arrives: "10")]),
    train("Loop", "60", [
      stop("Olten", "2", departs: "40"),
      stop("Olten", "2", departs: "15"),
      stop("Olten", "3", departs: "20"),
    ]),
  ])
  expect found.map(transfer => (transfer.to.platform, transfer.stairs?.wait))
    == [(1, 1800), (1, 300), (2, 600)]
}

// The IC arrives at platform 1 at minute 10, and the S1 leaves at 14, 24 and so on.
fn with_change_time(seconds: Size, platform: Str) -> Transfer {
  var given = at_olten([
    train("IC", "60", [stop("Olten", "1", arrives: "10")]),
    train("S1", "10", [stop("Olten", platform, departs: "14")]),
  ])
  given.stations[0].change_seconds = seconds
  timetable = Timetable.new(given)
  at_station(timetable, StationId.at(timetable.stations, 0))[0]
}

test "a change time never offers a run that leaves before the passenger is on its platform" {
  found = with_change_time(240, "2")
  expect found.stairs == Catch { walk: 240, wait: 240 }
  expect found.step_free == Catch { walk: 300, wait: 840 }
  expect with_change_time(240, "3").step_free is none
}

test "a change time may be longer than the period, up to the longest that a plan can give" {
  expect with_change_time(3841, "1").stairs == Catch { walk: 3841, wait: 4440 }

  longest = 1 << 56
  expect with_change_time(longest, "1").stairs?.wait == longest + (240 - longest).floor_mod(600)
}

test "a feeder whose id is out of range matches no train" {
  trains = [
    train("IC", "60", [stop("Olten", "1", arrives: "10")]),
    train("S1", "60", [stop("Olten", "2", departs: "20")]),
  ]

  timetable = Timetable.new(at_olten(trains))
  larger = Timetable.new(at_olten(trains + [train("S2", "60", [])]))
  olten = StationId.at(timetable.stations, 0)
  expect at_station(timetable, olten, timetable.find_train("IC")).size == 1
  expect at_station(timetable, olten, larger.find_train("S2")).is_empty()
}
