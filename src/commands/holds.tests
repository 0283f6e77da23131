// What `holds` prints, to the letter.
import server/scenarios
import ../main { expect_table }
import ../plan { Plan }
import ../samples { lift, one_platform, plan_of, promise, stop, train, two_platforms }
import ./plans { ic1_delays, one_hold, published, recovering_line, two_holds_at_one_stop }

test "holds says how long a hold has to be where there's none" with scenarios {
  var given = plan_of(
    [two_platforms("Olten", [lift(60)])],
    [
      train("IC5", "30", [stop("Olten", "1", arrives: "28", delays: [400, -10, 200])]),
      train("S8", "30", [stop("Olten", "2", departs: "01")]),
      train("RE12", "60", [stop("Olten", "2", departs: "06")]),
    ],
    [promise("Olten", "IC5", "S8", arrives: "28"), promise("Olten", "IC5", "RE12", arrives: "58")],
  )
  given.criteria.min_made_percent = 67

  expected = """
    station  from  arrives  to  path       hold  needs  made       grade            why
    Olten    IC5     28:00  S8  stairs     0:00   4:40  1/3 > 1/3  broken > broken  too rarely made
    Olten    IC5     28:00  S8  step-free  0:00   4:40  1/3 > 1/3  broken > broken  too rarely made

    0 saved, 0 at risk

    """
  expect_table(given, "holds plan.json", expected)
}

test "holds leaves out a table with no rows" with scenarios {
  given = Plan { ..one_hold(), promises: [promise("Zofingen", "S8", "S28")] }
  expect_table(given, "holds plan.json", "0 saved, 0 at risk\n")
}

test "holds shows what a hold saves, and what it risks at the next stop" with scenarios {
  expected = """
    station  from  arrives  to  path       hold  needs  made         grade                 why
    Olten    IC5     58:00  S8  stairs     2:00   2:00  3/10 > 9/10  broken > comfortable
    Olten    IC5     58:00  S8  step-free  2:00      -  0/10 > 0/10  broken > broken       shorter than the walk

    at risk:
    station   from  arrives  to   path       late  made       grade                why
    Zofingen  S8      09:00  S28  stairs     1:30  4/4 > 3/4  comfortable > tight  often missed
    Zofingen  S8      09:00  S28  step-free  1:30  4/4 > 3/4  comfortable > tight  often missed

    1 saved, 2 at risk

    """
  expect_table(one_hold(), "holds plan.json", expected)
}

test "holds takes the longest hold at a stop, even one that helps nobody" with scenarios {
  expected = """
    station  from  arrives  to  path       hold  needs  made       grade            why
    Olten    IC5     58:00  S8  stairs     1:35      -  no data    tight > tight    little time to spare
    Olten    IC5     58:00  S8  step-free  1:35      -  no data    broken > broken  no path
    Olten    RE12    58:00  S8  stairs     1:10   1:10  1/3 > 3/3  broken > tight   little time to spare
    Olten    RE12    58:00  S8  step-free  1:10      -  0/3 > 0/3  broken > broken  no path

    at risk:
    station   from  arrives  to   path    late  made       grade                 why
    Zofingen  S8      09:00  S28  stairs  1:35  2/2 > 0/2  comfortable > broken  too rarely made
    Zofingen  S8      39:00  S28  stairs  1:35  2/2 > 0/2  comfortable > broken  too rarely made

    1 saved, 2 at risk

    """
  expect_table(two_holds_at_one_stop(), "holds plan.json", expected)
}

test "holds follows a train's lateness down the line, to a stop with no data" with scenarios {
  ir36 = [
    stop("Aarau", "2", arrives: "00", departs: "02", delays: [0, 100]),
    stop("Brugg", "2", arrives: "15", departs: "17", delays: [0, 30], recovery: 20),
    stop("Baden", "2", arrives: "25", departs: "26", delays: [0, 10], recovery: 30),
    stop("Dietikon", "2", arrives: "40", recovery: 45),
  ]

  given = plan_of(
    ["Aarau", "Brugg", "Baden", "Dietikon"].map(name => two_platforms(name, [lift(60)])),
    [
      train("IR36", "60", ir36),
      train("S1", "60", [stop("Aarau", "1", arrives: "59", departs: "03", delays: [0, 200])]),
      train("S2", "60", [stop("Brugg", "1", arrives: "14", departs: "18", delays: [0, 150])]),
      train("S3", "60", [stop("Baden", "1", departs: "28")]),
      train("S4", "60", [stop("Dietikon", "1", departs: "42")]),
    ],
    [
      promise("Aarau", "IR36", "S1"),
      promise("Aarau", "S1", "IR36", hold: 180),
      promise("Brugg", "S2", "IR36", hold: 60),
      promise("Brugg", "IR36", "S2", hold: 70),
      promise("Baden", "IR36", "S3"),
      promise("Dietikon", "IR36", "S4"),
    ],
  )

  expected = """
    station  from  arrives  to    path       hold  needs  made       grade                      why
    Aarau    S1      59:00  IR36  stairs     3:00   1:20  1/2 > 2/2  tight > comfortable
    Aarau    S1      59:00  IR36  step-free  3:00   1:20  1/2 > 2/2  tight > comfortable
    Brugg    S2      14:00  IR36  stairs     1:00   0:30  1/2 > 2/2  tight > comfortable
    Brugg    S2      14:00  IR36  step-free  1:00   0:30  1/2 > 2/2  tight > comfortable
    Brugg    IR36    15:00  S2    stairs     1:10   0:00  2/2 > 2/2  comfortable > comfortable
    Brugg    IR36    15:00  S2    step-free  1:10   0:00  2/2 > 2/2  comfortable > comfortable

    at risk:
    station   from  arrives  to  path       late  made       grade                 why
    Baden     IR36    25:00  S3  stairs     2:10  2/2 > 0/2  comfortable > broken  too rarely made
    Baden     IR36    25:00  S3  step-free  2:10  2/2 > 0/2  comfortable > broken  too rarely made
    Dietikon  IR36    40:00  S4  stairs     1:25  1/1 > 0/1  comfortable > broken  too rarely made
    Dietikon  IR36    40:00  S4  step-free  1:25  1/1 > 0/1  comfortable > broken  too rarely made

    4 saved, 4 at risk

    """
  expect_table(given, "holds plan.json", expected)
}

test "holds judges what's needed and what's at risk by each station's change time" with scenarios {
  given = plan_of(
    [published("Aarau", 240), published("Brugg", 180)],
    [
      train("IC1", "60", [stop("Aarau", "1", arrives: "10", delays: ic1_delays)]),
      train("S1", "60", [
        stop("Aarau", "2", departs: "15"),
        stop("Brugg", "1", arrives: "25", delays: [0, 5, 20, 40], recovery: 30),
      ]),
      train("S2", "60", [stop("Aarau", "2", departs: "13")]),
      train("S3", "60", [stop("Brugg", "1", departs: "29")]),
    ],
    [
      promise("Aarau", "IC1", "S1", hold: 60),
      promise("Aarau", "IC1", "S2", hold: 300),
      promise("Brugg", "S1", "S3"),
    ],
  )

  expected = """
    station  from  arrives  to  path       hold  needs  made         grade                why
    Aarau    IC1     10:00  S1  stairs     1:00   0:30  8/10 > 9/10  tight > comfortable
    Aarau    IC1     10:00  S1  step-free  1:00   0:30  8/10 > 9/10  tight > comfortable
    Aarau    IC1     10:00  S2  stairs     5:00      -  0/10 > 0/10  broken > broken      shorter than the walk
    Aarau    IC1     10:00  S2  step-free  5:00      -  0/10 > 0/10  broken > broken      shorter than the walk

    at risk:
    station  from  arrives  to  path       late  made       grade                why
    Brugg    S1      25:00  S3  stairs     0:30  4/4 > 3/4  comfortable > tight  often missed
    Brugg    S1      25:00  S3  step-free  0:30  4/4 > 3/4  comfortable > tight  often missed

    2 saved, 2 at risk

    """
  expect_table(given, "holds plan.json", expected)
}

test "holds lists a change where it's first promised, with its longest hold" with scenarios {
  given = plan_of(
    [one_platform("Aarau"), one_platform("Brugg")],
    [
      train("IC1", "30", [stop("Aarau", "1", arrives: "00", delays: [0, 200, 240, 270])]),
      train("S1", "30", [
        stop("Aarau", "1", departs: "03"),
        stop("Brugg", "1", arrives: "59", recovery: 20),
      ]),
      train("S2", "60", [stop("Brugg", "1", departs: "00:30")]),
    ],
    [
      promise("Aarau", "IC1", "S1", arrives: "90", hold: 120),
      promise("Brugg", "S1", "S2", arrives: "59"),
      promise("Aarau", "IC1", "S1", hold: 60),
      promise("Aarau", "IC1", "S1", arrives: "00", hold: 30),
      promise("Brugg", "S1", "S2", arrives: "59"),
    ],
  )

  expected = """
    station  from  arrives  to  path       hold  needs  made       grade                 why
    Aarau    IC1     30:00  S1  stairs     2:00   1:30  1/4 > 4/4  broken > comfortable
    Aarau    IC1     30:00  S1  step-free  2:00   1:30  1/4 > 4/4  broken > comfortable
    Aarau    IC1     00:00  S1  stairs     1:00   1:30  1/4 > 3/4  broken > tight        often missed
    Aarau    IC1     00:00  S1  step-free  1:00   1:30  1/4 > 3/4  broken > tight        often missed

    at risk:
    station  from  arrives  to  path       late  made       grade                 why
    Brugg    S1      59:00  S2  stairs     1:40  1/1 > 0/1  comfortable > broken  too rarely made
    Brugg    S1      59:00  S2  step-free  1:40  1/1 > 0/1  comfortable > broken  too rarely made

    4 saved, 2 at risk

    """
  expect_table(given, "holds plan.json", expected)
}

test "holds counts recovery after the first stop, and may list a saved connection as at risk"
    with scenarios {
  expected = """
    station  from  arrives  to  path       hold  needs  made       grade                      why
    Aarau    IC1     00:00  S1  stairs     2:00      -  no data    comfortable > comfortable
    Aarau    IC1     00:00  S1  step-free  2:00      -  no data    comfortable > comfortable
    Baden    S1      20:00  S2  stairs     0:30   0:30  1/2 > 2/2  tight > comfortable
    Baden    S1      20:00  S2  step-free  0:30   0:30  1/2 > 2/2  tight > comfortable

    at risk:
    station  from  arrives  to  path       late  made       grade                why
    Baden    S1      20:00  S2  stairs     1:00  2/2 > 1/2  comfortable > tight  often missed
    Baden    S1      20:00  S2  step-free  1:00  2/2 > 1/2  comfortable > tight  often missed

    2 saved, 2 at risk

    """
  expect_table(recovering_line(), "holds plan.json", expected)
}
