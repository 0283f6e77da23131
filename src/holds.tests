import ./plan { Stop }
import ./samples { at_olten, one_platform, promise, stop, train }

// The S1 runs from Olten through A, B and C. The IC can feed it at any of them.
fn line(recoveries: [Size; 4], holds: [(Str, Seconds)]) -> Timetable {
  var given = at_olten([train("S1", "30", []), train("IC", "30", [])])
  for name in ["A", "B", "C"] { given.stations.push(one_platform(name)) }
  for i, station in ["Olten", "A", "B", "C"] {
    given.trains[0].stops.push(stop(station, "1", departs: "5", recovery: recoveries[i]))

    given.trains[1].stops.push(stop(station, "1", arrives: "0"))
  }

  given.promises = holds.map(((station, hold)) => promise(station, "IC", "S1", hold: hold))
  Timetable.new(given)
}

test "a hold makes only its own train late, and only at the stops after it" {
  expect worst_lateness(line([0; 4], [("A", 60)])) == [[0, 0, 60, 60], [0, 0, 0, 0]]
}

test "holds don't add up, at one stop or along the line" {
  expect worst_lateness(line([0; 4], [("Olten", 70), ("Olten", 95), ("Olten", 20)]))[0]
    == [0, 95, 95, 95]
  expect worst_lateness(line([0; 4], [("B", 90), ("A", 40), ("Olten", 60)]))[0] == [0, 60, 60, 90]
}

test "a stop's recovery comes off the lateness before it, and is never saved up" {
  expect worst_lateness(line([500, 20, 30, 45], [("Olten", 180)]))[0] == [0, 160, 130, 85]
  expect worst_lateness(line([0, each(60, 1 << 50), 10, 0], [("Olten", 60), ("A", 50)]))[0]
    == [0, 0, 40, 40]
}

test "a train that calls twice at a station is held where it departs" {
  stops = [
    stop("Olten", "2", arrives: "1"),
    stop("Olten", "2", arrives: "10"),
    stop("Olten", "2", departs: "12"),
    stop("Olten", "2", arrives: "30"),
  ]
  given = at_olten(
    [train("Loop", "60", stops), train("IC", "60", [stop("Olten", "1", arrives: "8")])],
    [promise("Olten", "IC", "Loop", hold: 60)],
  )
  expect worst_lateness(Timetable.new(given))[0] == [0, 0, 0, 60]
}

// The Loop is held for 3:00 on one of its runs. It's then promised to the S1, which is on the same
// platform and leaves 2:00 after each of its arrivals.
fn held_loop(stops: [Stop], onward_hold: Seconds = 0) -> Timetable {
  trains = [
    train("IC", "30", [stop("Olten", "2", arrives: "0")]),
    train("Loop", "30", stops),
    train("S1", "30", [stop("Olten", "2", departs: "22")]),
  ]

  promises = [
    promise("Olten", "IC", "Loop", arrives: "30", hold: 180),
    promise("Olten", "Loop", "S1", hold: onward_hold),
  ]

  Timetable.new(at_olten(trains, promises))
}

test "of two calls that look alike, only the one after the hold is at risk, on every run" {
  timetable = held_loop([
    stop("Olten", "2", arrives: "20"),
    stop("Olten", "2", departs: "5"),
    stop("Olten", "2", arrives: "20"),
  ])
  expect risks(timetable).map(each => (each.connection.from.stop, each.connection.from.time / 60))
    == [(2, 20), (2, 20), (2, 50), (2, 50)]
}

test "a connection's own hold can cover its feeder's lateness, to the second" {
  stops = [stop("Olten", "2", departs: "5"), stop("Olten", "2", arrives: "20")]
  expect risks(held_loop(stops, onward_hold: 59)).size == 4
  expect risks(held_loop(stops, onward_hold: 60)).is_empty()
}

test "lateness is added to every recorded delay, however early or late it is" {
  delays: List<Offset> = [-0xffff_ffff, -60, 0, 0xffff_ffff]
  found = risks(held_loop([
    stop("Olten", "2", departs: "5"),
    stop("Olten", "2", arrives: "20", delays: delays),
  ]))
  expect (found[0].late, found[0].before.made, found[0].after.made) == (180, 3, 2)
}

// The S1 is held for 2:00 at Olten, leaves at 03 and reaches B at 10, where the S2 leaves at 11:30.
test "lateness follows the written order of the stops, whatever their times" {
  from_olten = stop("Olten", "1", departs: "3")
  to_b = stop("B", "1", arrives: "10")
  var given = at_olten(
    [
      train("S1", "60", [from_olten, to_b]),
      train("IC", "60", [stop("Olten", "1", arrives: "0")]),
      train("S2", "60", [stop("B", "1", departs: "11:30")]),
    ],
    [promise("Olten", "IC", "S1", hold: 120), promise("B", "S1", "S2")],
  )
  given.stations.push(one_platform("B"))
  expect risks(Timetable.new(given)).size == 2

  // This is a run of 53 minutes from B, so the hold comes after the connection.
  given.trains[0].stops = [to_b, from_olten]
  expect risks(Timetable.new(given)).is_empty()
}
