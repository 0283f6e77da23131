// What `grade` prints, to the letter.
import json
import server/scenarios { CommandResult, run_command }
import ../main { expect_table, with_example, with_plan }
import ../samples { lift, one_platform, plan_of, promise, stairs, stop, train, two_platforms }
import ./plans { at_aarau, early_at_chur, ic1_delays, one_hold, promised_again, published }

test "grade lists each promise for both paths" with scenarios {
  expected = """
    station   from  arrives  to    departs   wait  path       walk   made  grade        why
    Olten     IC5     28:00  S8      31:00   3:00  stairs     1:45   8/10  tight        often missed
    Olten     IC5     28:00  S8      31:00   3:00  step-free  3:40   0/10  broken       shorter than the walk
    Olten     IC5     58:00  S8      01:00   3:00  stairs     1:45   8/10  tight        often missed
    Olten     IC5     58:00  S8      01:00   3:00  step-free  3:40   0/10  broken       shorter than the walk
    Olten     IC5     58:00  RE12    11:00  13:00  stairs     2:15  10/10  slow         long wait
    Olten     IC5     58:00  RE12    11:00  13:00  step-free     -   0/10  broken       no path
    Zofingen  S8      09:00  S28     13:00   4:00  stairs     1:30    4/4  comfortable
    Zofingen  S8      09:00  S28     13:00   4:00  step-free  1:30    4/4  comfortable
    Zofingen  S8      39:00  S28     43:00   4:00  stairs     1:30    4/4  comfortable
    Zofingen  S8      39:00  S28     43:00   4:00  step-free  1:30    4/4  comfortable

    stairs: 2 comfortable, 2 tight, 1 slow, 0 broken
    step-free: 2 comfortable, 0 tight, 0 slow, 3 broken

    """
  with_example(() => {
    expect run_command("grade plan.json") == CommandResult { stdout: expected }
  })
}

test "grade judges each path's count after the other reasons to be broken" with scenarios {
  var given = at_aarau(
    [
      ("57", [0, 0, 0, 0, 180, 181, 200, 200, 200, 200]),
      ("50", [700, 700, 0]),
      ("40", [1500]),
      ("01", [0, 0]),
      ("57", []),
    ],
    "02",
  )
  given.stations[0].walkways = [stairs(120), lift(150)]

  expected = """
    station  from  arrives  to  departs   wait  path       walk     made  grade        why
    Aarau    IC1     57:00  S3    02:00   5:00  stairs     2:00     5/10  tight        often missed
    Aarau    IC1     57:00  S3    02:00   5:00  step-free  2:30     4/10  broken       too rarely made
    Aarau    IC2     50:00  S3    02:00  12:00  stairs     2:00      1/3  broken       too rarely made
    Aarau    IC2     50:00  S3    02:00  12:00  step-free  2:30      1/3  broken       too rarely made
    Aarau    IC3     40:00  S3    02:00  22:00  stairs     2:00      0/1  broken       wait over the limit
    Aarau    IC3     40:00  S3    02:00  22:00  step-free  2:30      0/1  broken       wait over the limit
    Aarau    IC4     01:00  S3    02:00   1:00  stairs     2:00      0/2  broken       shorter than the walk
    Aarau    IC4     01:00  S3    02:00   1:00  step-free  2:30      0/2  broken       shorter than the walk
    Aarau    IC5     57:00  S3    02:00   5:00  stairs     2:00  no data  comfortable
    Aarau    IC5     57:00  S3    02:00   5:00  step-free  2:30  no data  comfortable

    stairs: 1 comfortable, 1 tight, 0 slow, 3 broken
    step-free: 1 comfortable, 0 tight, 0 slow, 4 broken

    """
  expect_table(given, "grade plan.json", expected)
}

test "grade doesn't round a count up to broken_below_percent" with scenarios {
  var given = at_aarau([("10", [0, 0, 400]), ("10", [0, 0, 0, 400])], "15")
  given.criteria.broken_below_percent = 67
  expected = """
    station  from  arrives  to  departs  wait  path       walk  made  grade   why
    Aarau    IC1     10:00  S3    15:00  5:00  stairs     2:00   2/3  broken  too rarely made
    Aarau    IC1     10:00  S3    15:00  5:00  step-free  2:00   2/3  broken  too rarely made
    Aarau    IC2     10:00  S3    15:00  5:00  stairs     2:00   3/4  tight   often missed
    Aarau    IC2     10:00  S3    15:00  5:00  step-free  2:00   3/4  tight   often missed

    stairs: 0 comfortable, 1 tight, 0 slow, 1 broken
    step-free: 0 comfortable, 1 tight, 0 slow, 1 broken

    """
  expect_table(given, "grade plan.json", expected)
}

test "without broken_below_percent, grade uses min_made_percent if that's below 50" with scenarios {
  var given = at_aarau(
    [
      ("10", [0, 0, 0, 400, 400, 400, 400, 400, 400, 400]),
      ("10", [0, 0, 400, 400, 400, 400, 400, 400, 400, 400]),
    ],
    "15",
  )
  given.criteria.min_made_percent = 30
  expected = """
    station  from  arrives  to  departs  wait  path       walk  made  grade        why
    Aarau    IC1     10:00  S3    15:00  5:00  stairs     2:00  3/10  comfortable
    Aarau    IC1     10:00  S3    15:00  5:00  step-free  2:00  3/10  comfortable
    Aarau    IC2     10:00  S3    15:00  5:00  stairs     2:00  2/10  broken       too rarely made
    Aarau    IC2     10:00  S3    15:00  5:00  step-free  2:00  2/10  broken       too rarely made

    stairs: 1 comfortable, 0 tight, 0 slow, 1 broken
    step-free: 1 comfortable, 0 tight, 0 slow, 1 broken

    """
  expect_table(given, "grade plan.json", expected)
}

test "grade counts a hold for its own connection, and never in place of the walk" with scenarios {
  var given = one_hold()
  given.promises.insert(1, promise("Olten", "IC5", "S8"))
  expected = """
    station   from  arrives  to   departs  wait  path       walk  made  grade        why
    Olten     IC5     58:00  S8     01:00  3:00  stairs     2:00  9/10  comfortable
    Olten     IC5     58:00  S8     01:00  3:00  step-free  3:20  0/10  broken       shorter than the walk
    Zofingen  S8      09:00  S28    13:00  4:00  stairs     1:30   4/4  comfortable
    Zofingen  S8      09:00  S28    13:00  4:00  step-free  1:30   4/4  comfortable

    stairs: 2 comfortable, 0 tight, 0 slow, 0 broken
    step-free: 1 comfortable, 0 tight, 0 slow, 1 broken

    """
  expect_table(given, "grade plan.json", expected)
}

test "grade uses the change time on both paths, and on one platform" with scenarios {
  given = plan_of(
    [published("Aarau", 240)],
    [
      train("IC1", "60", [stop("Aarau", "1", arrives: "57")]),
      train("S1", "60", [stop("Aarau", "2", departs: "00:59")]),
      train("S2", "60", [stop("Aarau", "2", departs: "01")]),
      train("S3", "60", [stop("Aarau", "2", departs: "02")]),
      train("S4", "60", [stop("Aarau", "1", departs: "00")]),
    ],
    ["S1", "S2", "S3", "S4"].map(onward => promise("Aarau", "IC1", onward)),
  )
  expected = """
    station  from  arrives  to  departs  wait  path       walk     made  grade        why
    Aarau    IC1     57:00  S1    00:59  3:59  stairs     4:00  no data  broken       shorter than the walk
    Aarau    IC1     57:00  S1    00:59  3:59  step-free  4:00  no data  broken       shorter than the walk
    Aarau    IC1     57:00  S2    01:00  4:00  stairs     4:00  no data  tight        little time to spare
    Aarau    IC1     57:00  S2    01:00  4:00  step-free  4:00  no data  tight        little time to spare
    Aarau    IC1     57:00  S3    02:00  5:00  stairs     4:00  no data  comfortable
    Aarau    IC1     57:00  S3    02:00  5:00  step-free  4:00  no data  comfortable
    Aarau    IC1     57:00  S4    00:00  3:00  stairs     4:00  no data  broken       shorter than the walk
    Aarau    IC1     57:00  S4    00:00  3:00  step-free  4:00  no data  broken       shorter than the walk

    stairs: 1 comfortable, 1 tight, 0 slow, 2 broken
    step-free: 1 comfortable, 1 tight, 0 slow, 2 broken

    """
  expect_table(given, "grade plan.json", expected)
}

test "grade counts delays against a change time, at its own station alone" with scenarios {
  given = plan_of(
    [published("Aarau", 240), published("Brugg", none), published("Baden", none)],
    [
      train("IC1", "60", [
        stop("Aarau", "1", arrives: "10", departs: "11", delays: ic1_delays),
        stop("Brugg", "1", arrives: "25", departs: "26", delays: ic1_delays),
        stop("Baden", "1", arrives: "35", delays: ic1_delays),
      ]),
      train("S1", "60", [stop("Aarau", "2", departs: "15")]),
      train("S2", "60", [stop("Brugg", "2", departs: "30")]),
      train("S3", "60", [stop("Baden", "2", departs: "40")]),
    ],
    [promise("Aarau", "IC1", "S1"), promise("Brugg", "IC1", "S2"), promise("Baden", "IC1", "S3")],
  )

  source = json.encode(given).replace(`"name":"Baden"`, `"name":"Baden","change_seconds":null`)
  expect source.count("change_seconds") == 2
  expected = """
    station  from  arrives  to  departs  wait  path       walk   made  grade        why
    Aarau    IC1     10:00  S1    15:00  5:00  stairs     4:00   8/10  tight        often missed
    Aarau    IC1     10:00  S1    15:00  5:00  step-free  4:00   8/10  tight        often missed
    Brugg    IC1     25:00  S2    30:00  5:00  stairs     1:30  10/10  comfortable
    Brugg    IC1     25:00  S2    30:00  5:00  step-free  2:30  10/10  comfortable
    Baden    IC1     35:00  S3    40:00  5:00  stairs     1:30  10/10  comfortable
    Baden    IC1     35:00  S3    40:00  5:00  step-free  2:30  10/10  comfortable

    stairs: 2 comfortable, 1 tight, 0 slow, 0 broken
    step-free: 2 comfortable, 1 tight, 0 slow, 0 broken

    """
  with_plan(source, "grade plan.json", answer => {
    expect answer == CommandResult { stdout: expected }
  })
}

test "a change time never shortens a walk, and never makes a path" with scenarios {
  var aarau = two_platforms("Aarau", [stairs(90), lift(300)])
  aarau.platforms.push("3")
  aarau.change_seconds = 180
  given = plan_of(
    [aarau],
    [
      train("IC1", "60", [stop("Aarau", "1", arrives: "00")]),
      train("S1", "60", [stop("Aarau", "2", departs: "04")]),
      train("S2", "60", [stop("Aarau", "2", departs: "05:30")]),
      train("S3", "60", [stop("Aarau", "3", departs: "06")]),
    ],
    ["S1", "S2", "S3"].map(onward => promise("Aarau", "IC1", onward)),
  )

  expected = """
    station  from  arrives  to  departs  wait  path       walk     made  grade        why
    Aarau    IC1     00:00  S1    04:00  4:00  stairs     3:00  no data  comfortable
    Aarau    IC1     00:00  S1    04:00  4:00  step-free  5:00  no data  broken       shorter than the walk
    Aarau    IC1     00:00  S2    05:30  5:30  stairs     3:00  no data  comfortable
    Aarau    IC1     00:00  S2    05:30  5:30  step-free  5:00  no data  tight        little time to spare
    Aarau    IC1     00:00  S3    06:00  6:00  stairs        -  no data  broken       no path
    Aarau    IC1     00:00  S3    06:00  6:00  step-free     -  no data  broken       no path

    stairs: 2 comfortable, 0 tight, 0 slow, 1 broken
    step-free: 0 comfortable, 1 tight, 0 slow, 2 broken

    """
  expect_table(given, "grade plan.json", expected)
}

test "grade lists a change once, and only that arrival gets its hold" with scenarios {
  expected = """
    station  from  arrives  to  departs  wait  path       walk  made  grade        why
    Aarau    IC1     00:00  S1    03:00  3:00  stairs     0:00   1/1  comfortable
    Aarau    IC1     00:00  S1    03:00  3:00  step-free  0:00   1/1  comfortable
    Aarau    IC1     30:00  S1    33:00  3:00  stairs     0:00   0/1  broken       too rarely made
    Aarau    IC1     30:00  S1    33:00  3:00  step-free  0:00   0/1  broken       too rarely made

    stairs: 1 comfortable, 0 tight, 0 slow, 1 broken
    step-free: 1 comfortable, 0 tight, 0 slow, 1 broken

    """
  expect_table(promised_again(), "grade plan.json", expected)
}

test "two calls of a feeder in the same second remain two arrivals" with scenarios {
  given = plan_of(
    [two_platforms("Aarau", [lift(150)])],
    [
      train("S9", "60", [
        stop("Aarau", "1", arrives: "10", departs: "11"),
        stop("Aarau", "2", arrives: "70"),
      ]),
      train("S1", "60", [stop("Aarau", "1", departs: "13")]),
      train("S2", "60", [stop("Aarau", "2", departs: "15")]),
    ],
    [
      promise("Aarau", "S9", "S1"),
      promise("Aarau", "S9", "S2"),
      promise("Aarau", "S9", "S1", arrives: "10"),
    ],
  )

  expected = """
    station  from  arrives  to  departs  wait  path       walk     made  grade        why
    Aarau    S9      10:00  S1    13:00  3:00  stairs     0:00  no data  comfortable
    Aarau    S9      10:00  S1    13:00  3:00  step-free  0:00  no data  comfortable
    Aarau    S9      10:00  S1    13:00  3:00  stairs     2:30  no data  tight        little time to spare
    Aarau    S9      10:00  S1    13:00  3:00  step-free  2:30  no data  tight        little time to spare
    Aarau    S9      10:00  S2    15:00  5:00  stairs     2:30  no data  comfortable
    Aarau    S9      10:00  S2    15:00  5:00  step-free  2:30  no data  comfortable
    Aarau    S9      10:00  S2    15:00  5:00  stairs     0:00  no data  comfortable
    Aarau    S9      10:00  S2    15:00  5:00  step-free  0:00  no data  comfortable

    stairs: 3 comfortable, 1 tight, 0 slow, 0 broken
    step-free: 3 comfortable, 1 tight, 0 slow, 0 broken

    """
  expect_table(given, "grade plan.json", expected)
}

test "a train may stand for half the period, or for longer as two stops" with scenarios {
  given = plan_of(
    [one_platform("Aarau")],
    [
      train("IC1", "60", [stop("Aarau", "1", arrives: "57")]),
      train("S1", "60", [stop("Aarau", "1", arrives: "59", departs: "01")]),
      train("S2", "20", [stop("Aarau", "1", arrives: "32", departs: "02")]),
      train("S3", "60", [stop("Aarau", "1", arrives: "03", departs: "03")]),
      train("S4", "60", [stop("Aarau", "1", arrives: "20"), stop("Aarau", "1", departs: "04")]),
      train("S5", "60", [stop("Aarau", "1", arrives: "58", departs: "65")]),
    ],
    ["S1", "S2", "S3", "S4", "S5"].map(onward => promise("Aarau", "IC1", onward)),
  )
  expected = """
    station  from  arrives  to  departs  wait  path       walk     made  grade        why
    Aarau    IC1     57:00  S1    01:00  4:00  stairs     0:00  no data  comfortable
    Aarau    IC1     57:00  S1    01:00  4:00  step-free  0:00  no data  comfortable
    Aarau    IC1     57:00  S2    02:00  5:00  stairs     0:00  no data  comfortable
    Aarau    IC1     57:00  S2    02:00  5:00  step-free  0:00  no data  comfortable
    Aarau    IC1     57:00  S3    03:00  6:00  stairs     0:00  no data  comfortable
    Aarau    IC1     57:00  S3    03:00  6:00  step-free  0:00  no data  comfortable
    Aarau    IC1     57:00  S4    04:00  7:00  stairs     0:00  no data  comfortable
    Aarau    IC1     57:00  S4    04:00  7:00  step-free  0:00  no data  comfortable
    Aarau    IC1     57:00  S5    05:00  8:00  stairs     0:00  no data  comfortable
    Aarau    IC1     57:00  S5    05:00  8:00  step-free  0:00  no data  comfortable

    stairs: 5 comfortable, 0 tight, 0 slow, 0 broken
    step-free: 5 comfortable, 0 tight, 0 slow, 0 broken

    """
  expect_table(given, "grade plan.json", expected)
}

test "grade wraps a picked arrival round the period, and an early feeder excuses no short wait"
    with scenarios {
  expected = """
    station  from  arrives  to  departs   wait  path       walk  made  grade        why
    Chur     IC3    115:00  R1    05:00  10:00  stairs     2:00   2/2  comfortable
    Chur     IC3    115:00  R1    05:00  10:00  step-free  2:00   2/2  comfortable
    Chur     IC3     55:00  R2    56:00   1:00  stairs     2:00   2/2  broken       shorter than the walk
    Chur     IC3     55:00  R2    56:00   1:00  step-free  2:00   2/2  broken       shorter than the walk

    stairs: 1 comfortable, 0 tight, 0 slow, 1 broken
    step-free: 1 comfortable, 0 tight, 0 slow, 1 broken

    """
  expect_table(early_at_chur(), "grade plan.json", expected)
}
