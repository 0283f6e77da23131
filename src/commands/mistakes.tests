// What the command says when it refuses a plan.
import json
import server/scenarios
import ../main { example, expect_mistake }
import ../samples { one_platform, plan_of, promise, stop, train }
import ./plans { at_aarau, loop_at_bern, published, recovering_line, two_holds_at_one_stop }

test "a mistake in the plan exits with 1, and says where it is" with scenarios {
  expect_mistake(
    example.replace(`"platform": "12"`, `"platform": "13"`),
    "transfers plan.json Olten",
    `train "RE12" at "Olten": there's no platform "13"`,
  )
  expect_mistake(
    example.replace(`"departs": "11"`, `"departs": "11:60"`),
    "transfers other.json Olten",
    `"trains[2].stops[0].departs": must be minutes, or minutes and seconds such as 28:30`,
  )
}

test "a broken_below_percent above min_made_percent is a mistake in the plan" with scenarios {
  source = json.encode(at_aarau([("10", [0])], "15"))
  expect_mistake(
    source.replace("1200", `1200,"broken_below_percent":91`),
    "grade plan.json",
    `"criteria": broken_below_percent can't be above min_made_percent`,
  )
}

test "a hold as long as the onward train's interval is a mistake in the plan" with scenarios {
  var given = two_holds_at_one_stop()
  given.promises[0].hold_seconds = 1800
  expect_mistake(
    json.encode(given),
    "grade plan.json",
    `promise from "IC5" to "S8" at "Olten": `
      + "hold_seconds has to be less than the onward train's interval, 1800 seconds",
  )
}

test "a change time that's negative or isn't a number is a mistake in the plan" with scenarios {
  (written, message) =
    each(("-1", "must be at least 0, and not too large"), (`"4:00"`, "must be a whole number"))
  source = json.encode(plan_of([published("Aarau", 240)], []))
  expect_mistake(
    source.replace("240", written),
    "grade plan.json",
    `"stations[0].change_seconds": ` + message,
  )
}

test "a train that leaves before it arrives is a mistake in the plan" with scenarios {
  given = plan_of(
    [one_platform("Aarau")],
    [
      train("IC1", "60", [stop("Aarau", "1", arrives: "06")]),
      train("S1", "60", [stop("Aarau", "1", arrives: "10", departs: "09")]),
    ],
    [promise("Aarau", "IC1", "S1")],
  )
  arguments = each("grade plan.json", "holds plan.json", "retime plan.json S1 --by 1")
  expect_mistake(
    json.encode(given),
    arguments,
    `train "S1" at "Aarau": it arrives at 10:00 and departs at 9:00, `
      + "so it would stand for more than half the period",
  )
}

test "a stand of a second over half the period is a mistake, even with no promise" with scenarios {
  given = plan_of(
    [one_platform("Aarau")],
    [
      train("IC1", "30", [stop("Aarau", "1", arrives: "06")]),
      train("S1", "30", [stop("Aarau", "1", arrives: "00", departs: "15:01")]),
    ],
    period: "30",
  )

  expect_mistake(
    json.encode(given),
    "transfers plan.json Aarau",
    `train "S1" at "Aarau": it arrives at 0:00 and departs at 15:01, `
      + "so it would stand for more than half the period",
  )
}

test "a promise to a train that leaves twice in a run is a mistake in the plan" with scenarios {
  expect_mistake(
    json.encode(loop_at_bern([promise("Bern", "IC1", "Loop")])),
    "grade plan.json",
    `promise from "IC1" to "Loop" at "Bern": `
      + "the onward train departs from there more than once in a run",
  )
}

test "a hold of null is a mistake in the plan" with scenarios {
  var given = recovering_line()
  given.promises.truncate(1)
  expect_mistake(
    json.encode(given).replace(`"hold_seconds":120`, `"hold_seconds":null`),
    "holds plan.json",
    `"promises[0].hold_seconds": is null`,
  )
}
