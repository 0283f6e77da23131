import ./plan
import ./samples { arriving, at_olten, departing, promise, time, train }

// The IC is fed by the RE with 8:00 to change, and feeds the S1 with 3:30, across the hour.
fn moving_the_ic(seconds: Offset) -> Effects {
  timetable = Timetable.new(
    at_olten(
      [
        train("RE", "60", [arriving("2", "51")]),
        train("IC", "60", [plan.Stop { ..arriving("1", "57"), departs: time("59") }]),
        train("S1", "60", [departing("2", "0:30")]),
      ],
      [promise("RE", "IC"), promise("IC", "S1"), promise("RE", "S1")],
    )
  )

  effects(timetable, timetable.find_train("IC") else panic("it's in the plan"), seconds)
}

fn summary(changes: [Change]) -> List<Text> {
  changes.map(change => {
    access = change.access
    grades = "{change.before.grade(access)} {change.after.grade(access)}"
    "{change.before.wait} {change.after.wait} {access.label} {grades}"
  })
}

test "moving a train earlier helps those who leave it, and harms those who board it" {
  found = moving_the_ic(-150)
  expect summary(found.gains) == ["210 360 step-free broken comfortable"]
  expect summary(found.losses) == ["480 330 step-free comfortable tight"]
}

test "moving a train past its onward train breaks that connection" {
  found = moving_the_ic(240)
  expect found.gains.is_empty()
  expect summary(found.losses) == [
    "480 720 stairs comfortable slow",
    "480 720 step-free comfortable slow",
    "210 3570 stairs comfortable broken",
  ]
}

test "a move that changes no grade lists nothing" {
  expect moving_the_ic(each(0, 30, 3600, -7200)) == Effects { gains: [], losses: [] }
}
