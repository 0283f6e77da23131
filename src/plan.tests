const criteria_json = `"criteria": {"min_spare_seconds": 60, "min_made_percent": 90, `
  + `"slow_after_seconds": 600, "broken_after_seconds": 1200}, `

fn with_train(fields: Str) -> Text {
  `{` + criteria_json + `"stations": [], "trains": [{"name": "S1", ` + fields + `}]}`
}

test "times are read as minutes and seconds, and the period is an hour unless it's given" {
  plan = from_json(
    with_train(`"every": "30", "stops": [{"station": "Bern", "platform": "1", "arrives": "58:30"}]`)
  )
  expect plan.period.seconds == 3600
  expect plan.trains[0].interval.seconds == 1800
  expect plan.trains[0].stops
    == [Stop { station: "Bern", platform: "1", arrives: Time { seconds: 3510 } }]
}

test "a train repeats at least once a day, and not all the time" {
  expect from_json(
    with_train(`"stops": [], "every": ` + each(`"0"`, `"1440:01"`, `"soon"`, "30"))
  ) fails json.Error { path: "trains[0].every", .. }
}

test "a misspelled field is refused" {
  expect from_json(with_train(`"every": "30", "stops": [], "stosp": []`)) fails json.Error { .. }
}

test "a walkway has to say whether it's step-free" {
  source = `{`
    + criteria_json
    + `"trains": [], "stations": [{"name": "Bern", "platforms": ["1", "2"], `
    + `"walkways": [{"from": "1", "to": "2", "seconds": 60}]}]}`
  expect from_json(source) fails json.Error { path: "stations[0].walkways[0].step_free", .. }
}

test "criteria that contradict each other are refused" {
  expect from_json(
    with_train(`"every": "30", "stops": []`).replace("1200", "599")
  ) fails json.Error { path: "criteria", .. }
}

// The plan's min_made_percent is 90.
fn breaking_below(percent: Str) -> Plan {
  source = with_train(`"every": "30", "stops": []`)
  from_json(source.replace("1200", `1200, "broken_below_percent": ` + percent))
}

test "broken_below_percent is a whole number, up to min_made_percent" {
  percent = each(0, 89, 90)
  expect breaking_below("{percent}").criteria.broken_below_percent == percent
  expect breaking_below("null").criteria.broken_below_percent is none
  expect breaking_below(each("91", "100")) fails json.Error { path: "criteria", .. }
  expect breaking_below(each("-1", "101", "49.5", `"50"`)) fails json.Error {
    path: "criteria.broken_below_percent",
    ..,
  }
}

fn with_promise(fields: Str) -> Promise {
  promises = `"promises": [{"station": "Bern", "from": "IC", "to": "S1"` + fields + `}]`
  from_json(`{` + criteria_json + `"stations": [], "trains": [], ` + promises + `}`).promises[0]
}

test "hold_seconds is a whole number from 0, and is 0 if it's left out" {
  expect with_promise("").hold_seconds == 0
  expect with_promise(`, "hold_seconds": 90`).hold_seconds == 90
  expect with_promise(`, "hold_seconds": ` + each("-1", "1.5", "null", `"1:30"`)) fails json.Error {
    path: "promises[0].hold_seconds",
    ..,
  }
}

fn with_stop(fields: Str) -> Stop {
  stops = `"stops": [{"station": "Bern", "platform": "1", "arrives": "5"` + fields + `}]`
  from_json(with_train(`"every": "30", ` + stops)).trains[0].stops[0]
}

test "recovery_seconds is a whole number from 0, and is 0 if it's left out" {
  expect with_stop("").recovery_seconds == 0
  expect with_stop(`, "recovery_seconds": 30`).recovery_seconds == 30
  expect with_stop(
    `, "recovery_seconds": ` + each("-1", "1.5", "null", `"0:30"`)
  ) fails json.Error { path: "trains[0].stops[0].recovery_seconds", .. }
}

fn with_station(fields: Str) -> Station {
  stations = `"stations": [{"name": "Bern", "platforms": []` + fields + `}]`
  from_json(`{` + criteria_json + `"trains": [], ` + stations + `}`).stations[0]
}

test "change_seconds is a whole number from 0, and null counts as left out" {
  seconds = each(0, 240, 0x1_0000_0000)
  expect with_station(`, "change_seconds": ` + "{seconds}").change_seconds == seconds
  expect with_station(each("", `, "change_seconds": null`)).change_seconds is none
  expect with_station(
    `, "change_seconds": ` + each("-1", "1.5", "true", `"240"`, `"4:00"`)
  ) fails json.Error { path: "stations[0].change_seconds", .. }
}
