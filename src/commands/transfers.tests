// What `transfers` prints, to the letter.
import server/scenarios { CommandResult, run_command }
import ../main { expect_table, with_example }
import ../plan { Station, Walkway }
import ../samples { lift, plan_of, stairs, stop, train }
import ./plans { loop_at_bern, published }

test "transfers lists what each arrival could catch" with scenarios {
  expected = """
    from  arrives  to    platforms  stairs: walk  departs   wait  step-free: walk  departs   wait
    IC5     28:00  S8    7 > 4              1:45    31:00   3:00             3:40    01:00  33:00
    IC5     28:00  RE12  7 > 12             2:15    11:00  43:00          no path        -      -
    IC5     58:00  S8    7 > 4              1:45    01:00   3:00             3:40    31:00  33:00
    IC5     58:00  RE12  7 > 12             2:15    11:00  13:00          no path        -      -

    """
  with_example(() => {
    expect run_command("transfers plan.json Olten") == CommandResult { stdout: expected }
    expect run_command("transfers plan.json Olten --from IC5") == CommandResult { stdout: expected }
    expect run_command("transfers plan.json Olten --from S8").stdout.lines().size == 1
  })
}

test "transfers gives the first run that leaves once the change time is up" with scenarios {
  trains = [
    train("IC1", "60", [stop("Aarau", "1", arrives: "57")]),
    train("S1", "30", [stop("Aarau", "2", departs: "00:59")]),
    train("S2", "30", [stop("Aarau", "2", departs: "01")]),
    train("S4", "15", [stop("Aarau", "1", departs: "00")]),
  ]

  expected = """
    from  arrives  to  platforms  stairs: walk  departs   wait  step-free: walk  departs   wait
    IC1     57:00  S1  1 > 2              4:00    30:59  33:59             4:00    30:59  33:59
    IC1     57:00  S2  1 > 2              4:00    01:00   4:00             4:00    01:00   4:00
    IC1     57:00  S4  1 > 1              4:00    15:00  18:00             4:00    15:00  18:00

    """
  expect_table(plan_of([published("Aarau", 240)], trains), "transfers plan.json Aarau", expected)
}

test "transfers takes one-way stairs one way, and crosses a platform in no time" with scenarios {
  bern = Station {
    name: "Bern",
    platforms: ["1", "2", "3"],
    places: ["hall"],
    walkways: [
      lift(60, "1", "hall"),
      lift(120, "hall", "2"),
      Walkway { ..stairs(30, "hall", "2"), one_way: true },
      lift(0, "2", "3"),
    ],
  }

  trains = [
    train("IC1", "60", [stop("Bern", "1", arrives: "58", departs: "01")]),
    train("S1", "30", [stop("Bern", "3", arrives: "29", departs: "30")]),
  ]

  expected = """
    from  arrives  to   platforms  stairs: walk  departs   wait  step-free: walk  departs   wait
    S1      29:00  IC1  3 > 1              3:00    01:00  32:00             3:00    01:00  32:00
    IC1     58:00  S1   1 > 3              1:30    00:00   2:00             3:00    30:00  32:00
    S1      59:00  IC1  3 > 1              3:00    01:00  62:00             3:00    01:00  62:00

    """
  expect_table(plan_of([bern], trains), "transfers plan.json Bern", expected)
}

test "transfers lists a train that leaves at once, and both departures of a loop" with scenarios {
  expected = """
    from  arrives  to    platforms  stairs: walk  departs   wait  step-free: walk  departs   wait
    IC1     10:00  RE2   1 > 1              0:00    10:00   0:00             0:00    10:00   0:00
    IC1     10:00  Loop  1 > 1              0:00    40:00  30:00             0:00    40:00  30:00
    IC1     10:00  Loop  1 > 1              0:00    15:00   5:00             0:00    15:00   5:00

    """
  expect_table(loop_at_bern([]), "transfers plan.json Bern --from IC1", expected)
}
