import ./samples { arriving, at_olten, departing, train }

fn mistake_in(given: Plan) -> Text {
  _ = Timetable.new(given) catch mistake { return "{mistake}" }
  "none"
}

test "a half-hourly train arrives twice an hour, whichever run is written" {
  written = each("28", "58", "88")
  timetable = Timetable.new(at_olten([train("IC", "30", [arriving("1", written)])]))
  expect timetable.stations[0].arrivals.map(arrival => arrival.time) == [28 * 60, 58 * 60]
}

test "stations and trains are found by name" {
  timetable = Timetable.new(at_olten([train("IC", "30", []), train("S1", "60", [])]))
  expect timetable.find_train("S1") is some(id) and timetable.trains[id].interval == 3600
  expect timetable.find_train("S2") is none
  expect timetable.find_station("Olten") is not none
  expect timetable.find_station("Bern") is none
}

test "a name can't stand for two things" {
  expect mistake_in(at_olten([train("IC", "30", []), train("IC", "60", [])]))
    == `trains: "IC" is listed twice`

  var given = at_olten([])
  given.stations[0].places.push("2")
  expect mistake_in(given) == `station "Olten": "2" is listed twice`
  given.stations += given.stations
  expect mistake_in(given) == `stations: "Olten" is listed twice`
}

test "a walkway joins two different places in its station" {
  var given = at_olten([])
  given.stations[0].walkways[0].to = "bridge"
  expect mistake_in(given) == `station "Olten": there's no platform or place "bridge"`
  given.stations[0].walkways[0].to = "1"
  expect mistake_in(given) == `station "Olten": a walkway leads from "1" to itself`
}

test "a train repeats a whole number of times in the period" {
  expect mistake_in(at_olten([train("IC", each("25", "120"), [])]))
    == `train "IC": its interval doesn't divide the period`
}

fn mistake_at(stop: plan.Stop) -> Text { mistake_in(at_olten([train("IC", "30", [stop])])) }

test "a stop has a known platform and a time" {
  expect mistake_at(plan.Stop { ..arriving("1", "5"), station: "Bern" })
    == `train "IC" at "Bern": there's no such station`
  expect mistake_at(arriving("underpass", "5"))
    == `train "IC" at "Olten": there's no platform "underpass"`
  expect mistake_at(plan.Stop { station: "Olten", platform: "1" })
    == `train "IC" at "Olten": it neither arrives nor departs`
  expect mistake_at(plan.Stop { ..departing("1", "5"), delay_seconds: [30] })
    == `train "IC" at "Olten": it has recorded delays, but no arrival`
}
