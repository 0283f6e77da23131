// What `transfers` prints, to the letter.
import server/scenarios { CommandResult, run_command }
import ../main { expect_table, with_example }
import ../samples { plan_of, stop, train }
import ./plans { published }

test "transfers lists what each arrival could catch" with scenarios {
  expected = """
    from  arrives  to    platforms  stairs: walk  departs   wait  step-free: walk  departs   wait
    IC5     28:00  S8    7 > 4              1:45    31:00   3:00             3:40    01:00  33:00
    IC5     28:00  RE12  7 > 12             2:15    11:00  43:00          no path        -      -
    IC5     58:00  S8    7 > 4              1:45    01:00   3:00             3:40    31:00  33:00
    IC5     58:00  RE12  7 > 12             2:15    11:00  13:00          no path        -      -

    """
  with_example(() => {
    expect run_command("transfers plan.json Olten") == CommandResult { stdout: expected }
    expect run_command("transfers plan.json Olten --from IC5") == CommandResult { stdout: expected }
    expect run_command("transfers plan.json Olten --from S8").stdout.lines().size == 1
  })
}

test "transfers gives the first run that leaves once the change time is up" with scenarios {
  trains = [
    train("IC1", "60", [stop("Aarau", "1", arrives: "57")]),
    train("S1", "30", [stop("Aarau", "2", departs: "00:59")]),
    train("S2", "30", [stop("Aarau", "2", departs: "01")]),
    train("S4", "15", [stop("Aarau", "1", departs: "00")]),
  ]

  expected = """
    from  arrives  to  platforms  stairs: walk  departs   wait  step-free: walk  departs   wait
    IC1     57:00  S1  1 > 2              4:00    30:59  33:59             4:00    30:59  33:59
    IC1     57:00  S2  1 > 2              4:00    01:00   4:00             4:00    01:00   4:00
    IC1     57:00  S4  1 > 1              4:00    15:00  18:00             4:00    15:00  18:00

    """
  expect_table(plan_of([published("Aarau", 240)], trains), "transfers plan.json Aarau", expected)
}
