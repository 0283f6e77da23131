import ./plan { Promise, Stop }
import ./samples { arriving, at_olten, departing, promise, time, train }

// The S1 runs from Olten through A, B and C. The IC can feed it at any of them.
fn line(recoveries: [Size; 4], holds: [(Str, Seconds)]) -> Timetable {
  var given = at_olten([train("S1", "30", []), train("IC", "30", [])])
  for name in ["A", "B", "C"] { given.stations.push(plan.Station { name, platforms: ["1"] }) }
  for i, station in ["Olten", "A", "B", "C"] {
    given.trains[0].stops.push(Stop {
      ..departing("1", "5"),
      station,
      recovery_seconds: recoveries[i],
    })

    given.trains[1].stops.push(Stop { ..arriving("1", "0"), station })
  }

  given.promises =
    holds.map(((station, hold_seconds)) => Promise { station, from: "IC", to: "S1", hold_seconds })
  Timetable.new(given)
}

test "a hold makes only its own train late, and only at the stops after it" {
  expect worst_lateness(line([0; 4], [("A", 60)])) == [[0, 0, 60, 60], [0, 0, 0, 0]]
}

test "holds don't add up, at one stop or along the line" {
  expect worst_lateness(line([0; 4], [("Olten", 70), ("Olten", 95), ("Olten", 20)]))[0]
    == [0, 95, 95, 95]
  expect worst_lateness(line([0; 4], [("B", 90), ("A", 40), ("Olten", 60)]))[0] == [0, 60, 60, 90]
}

test "a stop's recovery comes off the lateness before it, and is never saved up" {
  expect worst_lateness(line([500, 20, 30, 45], [("Olten", 180)]))[0] == [0, 160, 130, 85]
  expect worst_lateness(line([0, each(60, 1 << 50), 10, 0], [("Olten", 60), ("A", 50)]))[0]
    == [0, 0, 40, 40]
}

test "a train that calls twice at a station is held where it departs" {
  stops = [arriving("2", "1"), arriving("2", "10"), departing("2", "12"), arriving("2", "30")]
  given = at_olten(
    [train("Loop", "60", stops), train("IC", "60", [arriving("1", "8")])],
    [Promise { ..promise("IC", "Loop"), hold_seconds: 60 }],
  )
  expect worst_lateness(Timetable.new(given))[0] == [0, 0, 0, 60]
}

// The Loop is held for 3:00 on one of its runs. It's then promised to the S1, which is on the same
// platform and leaves 2:00 after each of its arrivals.
fn held_loop(stops: [Stop], onward_hold: Seconds = 0) -> Timetable {
  trains = [
    train("IC", "30", [arriving("2", "0")]),
    train("Loop", "30", stops),
    train("S1", "30", [departing("2", "22")]),
  ]

  promises = [
    Promise { ..promise("IC", "Loop"), arrives: time("30"), hold_seconds: 180 },
    Promise { ..promise("Loop", "S1"), hold_seconds: onward_hold },
  ]

  Timetable.new(at_olten(trains, promises))
}

test "of two calls that look alike, only the one after the hold is at risk, on every run" {
  timetable = held_loop([arriving("2", "20"), departing("2", "5"), arriving("2", "20")])
  expect risks(timetable).map(each => (each.connection.from.stop, each.connection.from.time / 60))
    == [(2, 20), (2, 20), (2, 50), (2, 50)]
}

test "a connection's own hold can cover its feeder's lateness, to the second" {
  stops = [departing("2", "5"), arriving("2", "20")]
  expect risks(held_loop(stops, onward_hold: 59)).size == 4
  expect risks(held_loop(stops, onward_hold: 60)).is_empty()
}

test "lateness is added to every recorded delay, however early or late it is" {
  delay_seconds: List<Offset> = [-0xffff_ffff, -60, 0, 0xffff_ffff]
  found = risks(held_loop([departing("2", "5"), Stop { ..arriving("2", "20"), delay_seconds }]))
  expect (found[0].late, found[0].before.made, found[0].after.made) == (180, 3, 2)
}

// The S1 is held for 2:00 at Olten, leaves at 03 and reaches B at 10, where the S2 leaves at 11:30.
test "lateness follows the written order of the stops, whatever their times" {
  from_olten = departing("1", "3")
  to_b = Stop { ..arriving("1", "10"), station: "B" }
  var given = at_olten(
    [
      train("S1", "60", [from_olten, to_b]),
      train("IC", "60", [arriving("1", "0")]),
      train("S2", "60", [Stop { ..departing("1", "11:30"), station: "B" }]),
    ],
    [
      Promise { ..promise("IC", "S1"), hold_seconds: 120 },
      Promise { ..promise("S1", "S2"), station: "B" },
    ],
  )
  given.stations.push(plan.Station { name: "B", platforms: ["1"] })
  expect risks(Timetable.new(given)).size == 2

  // This is a run of 53 minutes from B, so the hold comes after the connection.
  given.trains[0].stops = [to_b, from_olten]
  expect risks(Timetable.new(given)).is_empty()
}
