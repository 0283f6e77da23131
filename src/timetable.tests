import ./samples { at_olten, promise, stop, train }

fn mistake_in(given: Plan) -> Text {
  _ = Timetable.new(given) catch mistake { return "{mistake}" }
  "none"
}

test "a half-hourly train arrives twice an hour, whichever run is written" {
  written = each("28", "58", "88")
  timetable = Timetable.new(at_olten([train("IC", "30", [stop("Olten", "1", arrives: written)])]))
  expect timetable.stations[0].arrivals.map(arrival => arrival.time) == [28 * 60, 58 * 60]
}

test "stations and trains are found by name" {
  timetable = Timetable.new(at_olten([train("IC", "30", []), train("S1", "60", [])]))
  expect timetable.find_train("S1") is some(id) and timetable.trains[id].interval == 3600
  expect timetable.find_train("S2") is none
  expect timetable.find_station("Olten") is not none
  expect timetable.find_station("Bern") is none
}

test "a name can't stand for two things" {
  expect mistake_in(at_olten([train("IC", "30", []), train("IC", "60", [])]))
    == `trains: "IC" is listed twice`

  var given = at_olten([])
  given.stations[0].places.push("2")
  expect mistake_in(given) == `station "Olten": "2" is listed twice`
  given.stations += given.stations
  expect mistake_in(given) == `stations: "Olten" is listed twice`
}

test "a walkway joins two different places in its station" {
  var given = at_olten([])
  given.stations[0].walkways[0].to = "bridge"
  expect mistake_in(given) == `station "Olten": there's no platform or place "bridge"`
  given.stations[0].walkways[0].to = "1"
  expect mistake_in(given) == `station "Olten": a walkway leads from "1" to itself`
  given.stations[0].walkways[0].from = "tunnel"
  expect mistake_in(given) == `station "Olten": there's no platform or place "tunnel"`
}

test "a train repeats a whole number of times in the period" {
  expect mistake_in(at_olten([train("IC", each("25", "120"), [])]))
    == `train "IC": its interval doesn't divide the period`
}

fn mistake_at(given: plan.Stop) -> Text { mistake_in(at_olten([train("IC", "30", [given])])) }

test "a stop has a known platform and a time" {
  expect mistake_at(stop("Bern", "1", arrives: "5"))
    == `train "IC" at "Bern": there's no such station`
  expect mistake_at(stop("Olten", "underpass", arrives: "5"))
    == `train "IC" at "Olten": there's no platform "underpass"`
  expect mistake_at(stop("Olten", "1")) == `train "IC" at "Olten": it neither arrives nor departs`
  expect mistake_at(stop("Olten", "1", departs: "5", delays: [30]))
    == `train "IC" at "Olten": it has recorded delays, but no arrival`
}

type Runs = Int where 1 <= it <= 6
type RunInterval = Int where 1 <= it <= 14_400

// The departure may be written in any period, so its number may be below the arrival's.
test "a stop is accepted just if it stands for at most half the period, whatever the interval" (
  interval: RunInterval,
  runs: Runs,
  arrives: Seconds,
  periods_late: u8,
  drawn: Seconds,
) {
  period = interval * runs
  for stand in [0, period / 2, period / 2 + 1, period - 1, drawn].map(each => each % period) {
    standing = plan.Stop {
      station: "Olten",
      platform: "1",
      arrives: plan.Time { seconds: arrives },
      departs: plan.Time { seconds: (arrives + stand) % period + Int(periods_late) * period },
    }

    stops = [stop("Olten", "2", departs: "0"), standing, stop("Olten", "2", arrives: "0")]
    var given = at_olten([train("S1", clock.show(interval), stops)])
    given.period.seconds = period
    expect (mistake_in(given) == "none") == (stand <= period - stand)
  }
}

fn promising(promised: plan.Promise) -> Plan {
  trains = [
    train("IC", "30", [stop("Olten", "1", arrives: "28")]),
    train("S1", "60", [stop("Olten", "2", departs: "3")]),
    train("Loop", "60", [
      stop("Olten", "2", departs: "3"),
      stop("Olten", "2", arrives: "20"),
      stop("Olten", "2", departs: "21"),
    ]),
  ]

  at_olten(trains, [promised])
}

fn promised_minutes(promised: plan.Promise) -> List<Int> {
  Timetable.new(promising(promised)).connections.map(connection => connection.from.time / 60)
}

test "a promise covers every arrival, unless it picks one" {
  expect promised_minutes(promise("Olten", "IC", "S1")) == [28, 58]
  expect promised_minutes(promise("Olten", "IC", "S1", arrives: each("58", "118"))) == [58]
}

test "a promise covers both calls of a feeder that arrives twice in a run, at any platform" {
  trains = [
    train("Loop", "30", [stop("Olten", "1", arrives: "5"), stop("Olten", "3", arrives: "20")]),
    train("S1", "60", [stop("Olten", "2", departs: "0")]),
  ]

  picked = promise("Olten", "Loop", "S1", arrives: "50")
  timetable = Timetable.new(at_olten(trains, [picked, promise("Olten", "Loop", "S1")]))
  expect timetable.connections.map(each => (each.from.platform, each.from.time / 60))
    == [(2, 50), (0, 5), (0, 35), (2, 20)]
}

// The IC arrives at minute 28 of each hour, in a period of two hours.
fn picked_in_two_hours(written: Str) -> List<Int> {
  var given = at_olten(
    [
      train("IC", "60", [stop("Olten", "1", arrives: "28")]),
      train("RE", "120", [stop("Olten", "2", departs: "95")]),
    ],
    [promise("Olten", "IC", "RE", arrives: written)],
  )
  given.period.seconds = 7200
  Timetable.new(given).connections.map(connection => connection.from.time / 60)
}

test "a promise picks an arrival by its time in the period, and not in the hour" {
  expect picked_in_two_hours(each("28", "148")) == [28]
  expect picked_in_two_hours(each("88", "208")) == [88]
}

fn fault_in(promised: plan.Promise) -> Fault? {
  _ = Timetable.new(promising(promised)) catch mistake { return mistake.fault }
  none
}

test "a promise that can't be graded is refused, and not left out" {
  expect fault_in(promise("Bern", "IC", "S1")) == :unknown_station
  expect fault_in(promise("Olten", "IR", "S1")) == :unknown_train("IR")
  expect fault_in(promise("Olten", "IC", "S2")) == :unknown_train("S2")
  expect fault_in(promise("Olten", "IC", "IC")) == :promise_to_itself
  expect fault_in(promise("Olten", "S1", "IC")) == :no_arrival
  expect fault_in(promise("Olten", "Loop", "IC")) == :no_departure
  expect fault_in(promise("Olten", "IC", "Loop")) == :several_departures
  expect mistake_in(promising(promise("Olten", "IC", "S1", arrives: "29")))
    == `promise from "IC" to "S1" at "Olten": the feeder doesn't arrive there at 29:00`
}

test "a refused promise says what's wrong with it" {
  (from, to, message) = each(
    ("IR", "S1", `there's no train "IR"`),
    ("IC", "IC", "it needs two different trains"),
    ("S1", "IC", "the feeder doesn't arrive there"),
    ("Loop", "IC", "the onward train doesn't depart from there"),
    ("IC", "Loop", "the onward train departs from there more than once in a run"),
  )
  expect mistake_in(promising(promise("Olten", from, to)))
    == "promise from \"{from}\" to \"{to}\" at \"Olten\": {message}"
}

test "a hold has to be less than the onward train's interval, whatever the feeder's is" {
  expect fault_in(promise("Olten", "IC", "S1", hold: each(1800, 3599))) is none
  expect fault_in(promise("Olten", "IC", "S1", hold: each(3600, 0xffff_ffff)))
    == :hold_too_long(3600)
}

test "a promise is checked even if an earlier one covers all its arrivals" {
  var given = promising(promise("Olten", "IC", "S1"))
  given.promises.push(promise("Olten", "IC", "S1", hold: 3600))
  expect Timetable.new(given) fails Mistake { fault: :hold_too_long(3600), .. }
  given.promises[1] = promise("Olten", "IC", "S1", arrives: "29")
  expect Timetable.new(given) fails Mistake { fault: :no_arrival_at(1740), .. }
}

test "moving trains moves their times round the period" {
  timetable = Timetable.new(promising(promise("Olten", "IC", "S1")))
  Connection { from, to, .. } = timetable.connections[1]
  expect (timetable.time_after(from, 0), timetable.wait(from, to, 0)) == (58 * 60, 300)

  all_later = timetable.shifted(150)
  expect (all_later.time_after(from, 0), all_later.wait(from, to, 0)) == (30, 300)

  feeder_later = timetable.retimed(from.train, 150)
  expect (feeder_later.time_after(from, 0), feeder_later.wait(from, to, 0)) == (30, 150)

  onward_earlier = timetable.retimed(to.train, -301)
  expect (onward_earlier.time_after(from, 0), onward_earlier.wait(from, to, 0)) == (58 * 60, 3599)
}

test "an id is good for the timetables that are retimed or shifted from the one that gave it" {
  timetable = Timetable.new(promising(promise("Olten", "IC", "S1")))
  name = each("IC", "S1", "Loop")
  id = timetable.find_train(name) else panic("it's in the plan")
  moved = timetable.shifted(150).retimed(id, -90)
  expect moved.find_train(name) == id and moved.trains[id].shift == 60
  expect moved.find_station("Olten") == timetable.find_station("Olten")
}
