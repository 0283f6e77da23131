import ./samples { at_olten, promise, stop, train }

// The IC is fed by the RE with 8:00 to change, and feeds the S1 with 3:30, across the hour.
fn moving_the_ic(seconds: Offset) -> Effects {
  timetable = Timetable.new(
    at_olten(
      [
        train("RE", "60", [stop("Olten", "2", arrives: "51")]),
        train("IC", "60", [stop("Olten", "1", arrives: "57", departs: "59")]),
        train("S1", "60", [stop("Olten", "2", departs: "0:30")]),
      ],
      [promise("Olten", "RE", "IC"), promise("Olten", "IC", "S1"), promise("Olten", "RE", "S1")],
    )
  )

  effects(timetable, timetable.find_train("IC") else panic("it's in the plan"), seconds)
}

fn summary(changes: [Change]) -> List<Text> {
  changes.map(change => {
    access = change.access
    grades = "{change.before.grade(access)} {change.after.grade(access)}"
    "{change.before.wait} {change.after.wait} {access.label} {grades}"
  })
}

test "moving a train earlier helps those who leave it, and harms those who board it" {
  found = moving_the_ic(-150)
  expect summary(found.gains) == ["210 360 step-free broken comfortable"]
  expect summary(found.losses) == ["480 330 step-free comfortable tight"]
}

test "moving a train past its onward train breaks that connection" {
  found = moving_the_ic(240)
  expect found.gains.is_empty()
  expect summary(found.losses) == [
    "480 720 stairs comfortable slow",
    "480 720 step-free comfortable slow",
    "210 3570 stairs comfortable broken",
  ]
}

test "a move that changes no grade lists nothing" {
  expect moving_the_ic(each(0, 30, 3600, -7200)) == Effects { gains: [], losses: [] }
}

// The IC arrives at minute 10, and the walk to the S3 takes 2:00 by either path.
fn moving_the_s3(departs: Str, delays: [Offset], seconds: Offset) -> Effects {
  trains = [
    train("IC", "60", [stop("Olten", "1", arrives: "10", delays: delays)]),
    train("S3", "60", [stop("Olten", "2", departs: departs)]),
  ]

  var given = at_olten(trains, [promise("Olten", "IC", "S3")])
  given.stations[0].walkways[0].step_free = true
  given.criteria.min_made_percent = 90
  timetable = Timetable.new(given)
  effects(timetable, timetable.find_train("S3") else panic("it's in the plan"), seconds)
}

test "cutting a long wait until the connection is never made is a loss" {
  found = moving_the_s3("21", [300; 10], -420)
  expect summary(found.gains) == []
  expect summary(found.losses) == ["660 240 stairs slow broken", "660 240 step-free slow broken"]
}

test "taking a tight connection from mostly made to never made is a loss" {
  found = moving_the_s3("15", [150, 150, 150, 150, 150, 150, 150, 150, 400, 400], -60)
  expect summary(found.gains) == []
  expect summary(found.losses) == ["300 240 stairs tight broken", "300 240 step-free tight broken"]
}
