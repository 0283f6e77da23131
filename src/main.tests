// These tests run the real main on a simulated machine.
import json
import server/scenarios { CommandResult, run_command, start_command }
import ./samples { lift, one_platform, plan_of, promise, stairs, stop, train, two_platforms }

const example: Str = embed "../examples/mittelland.json"

fn with_example(scene: fn()) {
  scenarios.run(main, autostart: false, files: [("plan.json", example)], scene)
}

fn refusal(exit_code: u8, message: Str) -> CommandResult {
  CommandResult { exit_code, stderr: "connections: {message}\n" }
}

// Saves `source` as the file that the command names, runs the command, and checks its result.
pub fn with_plan(source: Str, arguments: Str, check: fn(CommandResult)) {
  scenarios.run(main, autostart: false, files: [(plan_file(arguments), source)], () => {
    check(run_command(arguments))
  })
}

fn plan_file(arguments: Str) -> Str { arguments.words().list()[1] }

fn expect_table(given: plan.Plan, arguments: Str, expected: Str) {
  with_plan(json.encode(given), arguments, answer => {
    expect answer == CommandResult { stdout: expected }
  })
}

// Expects the command to refuse the plan, and to name its file before the message.
fn expect_mistake(source: Str, arguments: Str, message: Str) {
  with_plan(source, arguments, answer => {
    expect answer == refusal(1, "{plan_file(arguments)}: {message}")
  })
}

test "grade lists each promise for both paths" with scenarios {
  expected = """
    station   from  arrives  to    departs   wait  path       walk   made  grade        why
    Olten     IC5     28:00  S8      31:00   3:00  stairs     1:45   8/10  tight        often missed
    Olten     IC5     28:00  S8      31:00   3:00  step-free  3:40   0/10  broken       shorter than the walk
    Olten     IC5     58:00  S8      01:00   3:00  stairs     1:45   8/10  tight        often missed
    Olten     IC5     58:00  S8      01:00   3:00  step-free  3:40   0/10  broken       shorter than the walk
    Olten     IC5     58:00  RE12    11:00  13:00  stairs     2:15  10/10  slow         long wait
    Olten     IC5     58:00  RE12    11:00  13:00  step-free     -   0/10  broken       no path
    Zofingen  S8      09:00  S28     13:00   4:00  stairs     1:30    4/4  comfortable
    Zofingen  S8      09:00  S28     13:00   4:00  step-free  1:30    4/4  comfortable
    Zofingen  S8      39:00  S28     43:00   4:00  stairs     1:30    4/4  comfortable
    Zofingen  S8      39:00  S28     43:00   4:00  step-free  1:30    4/4  comfortable

    stairs: 2 comfortable, 2 tight, 1 slow, 0 broken
    step-free: 2 comfortable, 0 tight, 0 slow, 3 broken

    """
  with_example(() => {
    expect run_command("grade plan.json") == CommandResult { stdout: expected }
  })
}

test "transfers lists what each arrival could catch" with scenarios {
  expected = """
    from  arrives  to    platforms  stairs: walk  departs   wait  step-free: walk  departs   wait
    IC5     28:00  S8    7 > 4              1:45    31:00   3:00             3:40    01:00  33:00
    IC5     28:00  RE12  7 > 12             2:15    11:00  43:00          no path        -      -
    IC5     58:00  S8    7 > 4              1:45    01:00   3:00             3:40    31:00  33:00
    IC5     58:00  RE12  7 > 12             2:15    11:00  13:00          no path        -      -

    """
  with_example(() => {
    expect run_command("transfers plan.json Olten") == CommandResult { stdout: expected }
    expect run_command("transfers plan.json Olten --from IC5") == CommandResult { stdout: expected }
    expect run_command("transfers plan.json Olten --from S8").stdout.lines().size == 1
  })
}

test "retime lists the losses and then the gains" with scenarios {
  expected = """
    effect  station   from  arrived  to   path       wait         made          grade                why
    loss    Zofingen  S8      09:00  S28  stairs     4:00 > 2:00  4/4 > 4/4     comfortable > tight  little time to spare
    loss    Zofingen  S8      09:00  S28  step-free  4:00 > 2:00  4/4 > 4/4     comfortable > tight  little time to spare
    loss    Zofingen  S8      39:00  S28  stairs     4:00 > 2:00  4/4 > 4/4     comfortable > tight  little time to spare
    loss    Zofingen  S8      39:00  S28  step-free  4:00 > 2:00  4/4 > 4/4     comfortable > tight  little time to spare
    gain    Olten     IC5     28:00  S8   stairs     3:00 > 5:00  8/10 > 10/10  tight > comfortable
    gain    Olten     IC5     28:00  S8   step-free  3:00 > 5:00  0/10 > 8/10   broken > tight       often missed
    gain    Olten     IC5     58:00  S8   stairs     3:00 > 5:00  8/10 > 10/10  tight > comfortable
    gain    Olten     IC5     58:00  S8   step-free  3:00 > 5:00  0/10 > 8/10   broken > tight       often missed

    4 losses, 4 gains

    """
  with_example(() => {
    expect run_command("retime plan.json S8 --by 2") == CommandResult { stdout: expected }
  })
}

test "retime moves a train by minutes and seconds, in either direction" with scenarios {
  with_example(() => {
    expect run_command("retime plan.json S8 --by -1:30").stdout.ends_with("\n2 losses, 0 gains\n")
    expect run_command("retime plan.json S8 --by +0:01")
      == CommandResult { stdout: "0 losses, 0 gains\n" }
    expect run_command("retime plan.json S8 --by 1.5")
      == refusal(2, "--by must be minutes, or minutes and seconds, such as 2 or -1:30 (see --help)")
  })
}

test "a request for something that isn't there exits with 2" with scenarios {
  with_example(() => {
    expect run_command("transfers x Olten") == refusal(2, `"x": no such file or folder`)
    expect run_command("retime plan.json S9 --by 1") == refusal(2, `there's no train "S9"`)
    expect run_command("transfers plan.json Bern") == refusal(2, `there's no station "Bern"`)
    expect run_command("transfers plan.json Olten --from S9") == refusal(2, `there's no train "S9"`)
  })
}

test "a mistake in the plan exits with 1, and says where it is" with scenarios {
  expect_mistake(
    example.replace(`"platform": "12"`, `"platform": "13"`),
    "transfers plan.json Olten",
    `train "RE12" at "Olten": there's no platform "13"`,
  )
  expect_mistake(
    example.replace(`"departs": "11"`, `"departs": "11:60"`),
    "transfers other.json Olten",
    `"trains[2].stops[0].departs": must be minutes, or minutes and seconds such as 28:30`,
  )
}

// Changes one byte of the example, or cuts it short there.
test "a damaged plan is answered or refused, and never causes a panic" (position: u16, byte: u8?) {
  var source = copy example.bytes
  index = Int(position) % source.size
  if byte is some(new_byte) { source[index] = new_byte } else { source.truncate(index) }
  timetable = Timetable.new(plan.from_json(source)) catch _ { return }
  _ = list_grades(timetable)
  _ = list_holds(timetable)
  for train in timetable.trains { _ = list_effects(timetable, train.name, 120) }
  for station in timetable.stations {
    _ = list_transfers(timetable, station.name, Filter { from: none })
  }
}

test "a reader that goes away ends the tool with 141" with scenarios {
  with_example(() => {
    process = start_command("transfers plan.json Olten")
    process.close_output()
    expect process.wait_for_exit(1m) == 141
  })
}

// ## Connections that are too rarely made
// Each feeder is given as its arrival and its delays, and is promised the S3, a 2:00 walk away.
fn at_aarau(feeders: [(Str, List<Offset>)], departs: Str) -> plan.Plan {
  var given = plan_of([two_platforms("Aarau", [lift(120)])], [])
  for i, (arrives, delays) in feeders {
    name = "IC{i + 1}"
    given.trains.push(train(name, "60", [stop("Aarau", "1", arrives: arrives, delays: delays)]))
    given.promises.push(promise("Aarau", name, "S3"))
  }

  given.trains.push(train("S3", "60", [stop("Aarau", "2", departs: departs)]))
  given
}

test "retime lists a slow connection that's no longer made as a loss" with scenarios {
  given = at_aarau([("10", List.filled(10, 300))], "21")
  expected = """
    effect  station  from  arrived  to  path       wait          made          grade          why
    loss    Aarau    IC1     10:00  S3  stairs     11:00 > 4:00  10/10 > 0/10  slow > broken  too rarely made
    loss    Aarau    IC1     10:00  S3  step-free  11:00 > 4:00  10/10 > 0/10  slow > broken  too rarely made

    2 losses, 0 gains

    """
  expect_table(given, "retime plan.json S3 --by -7", expected)
}

test "retime lists a tight connection that's no longer made as a loss" with scenarios {
  given = at_aarau([("10", [150, 150, 150, 150, 150, 150, 150, 150, 400, 400])], "15")
  expected = """
    effect  station  from  arrived  to  path       wait         made         grade           why
    loss    Aarau    IC1     10:00  S3  stairs     5:00 > 4:00  8/10 > 0/10  tight > broken  too rarely made
    loss    Aarau    IC1     10:00  S3  step-free  5:00 > 4:00  8/10 > 0/10  tight > broken  too rarely made

    2 losses, 0 gains

    """
  expect_table(given, "retime plan.json S3 --by -1", expected)
}

test "retime lists a rescued connection as a gain, and says where there's no data" with scenarios {
  given = at_aarau([("55", [200, 200, 200, 0]), ("51", [])], "59")
  expected = """
    effect  station  from  arrived  to  path       wait          made       grade                 why
    loss    Aarau    IC2     51:00  S3  stairs     8:00 > 11:00  no data    comfortable > slow    long wait
    loss    Aarau    IC2     51:00  S3  step-free  8:00 > 11:00  no data    comfortable > slow    long wait
    gain    Aarau    IC1     55:00  S3  stairs     4:00 > 7:00   1/4 > 4/4  broken > comfortable
    gain    Aarau    IC1     55:00  S3  step-free  4:00 > 7:00   1/4 > 4/4  broken > comfortable

    2 losses, 2 gains

    """
  expect_table(given, "retime plan.json S3 --by 3", expected)
}

test "with a limit of 0, retime ranks the grades however rarely a connection is made"
    with scenarios {
  var given = at_aarau([("10", List.filled(10, 300))], "21")
  given.criteria.broken_below_percent = 0
  expected = """
    effect  station  from  arrived  to  path       wait          made          grade         why
    gain    Aarau    IC1     10:00  S3  stairs     11:00 > 4:00  10/10 > 0/10  slow > tight  often missed
    gain    Aarau    IC1     10:00  S3  step-free  11:00 > 4:00  10/10 > 0/10  slow > tight  often missed

    0 losses, 2 gains

    """
  expect_table(given, "retime plan.json S3 --by -7", expected)
}

test "grade judges each path's count after the other reasons to be broken" with scenarios {
  var given = at_aarau(
    [
      ("57", [0, 0, 0, 0, 180, 181, 200, 200, 200, 200]),
      ("50", [700, 700, 0]),
      ("40", [1500]),
      ("01", [0, 0]),
      ("57", []),
    ],
    "02",
  )
  given.stations[0].walkways = [stairs(120), lift(150)]

  expected = """
    station  from  arrives  to  departs   wait  path       walk     made  grade        why
    Aarau    IC1     57:00  S3    02:00   5:00  stairs     2:00     5/10  tight        often missed
    Aarau    IC1     57:00  S3    02:00   5:00  step-free  2:30     4/10  broken       too rarely made
    Aarau    IC2     50:00  S3    02:00  12:00  stairs     2:00      1/3  broken       too rarely made
    Aarau    IC2     50:00  S3    02:00  12:00  step-free  2:30      1/3  broken       too rarely made
    Aarau    IC3     40:00  S3    02:00  22:00  stairs     2:00      0/1  broken       wait over the limit
    Aarau    IC3     40:00  S3    02:00  22:00  step-free  2:30      0/1  broken       wait over the limit
    Aarau    IC4     01:00  S3    02:00   1:00  stairs     2:00      0/2  broken       shorter than the walk
    Aarau    IC4     01:00  S3    02:00   1:00  step-free  2:30      0/2  broken       shorter than the walk
    Aarau    IC5     57:00  S3    02:00   5:00  stairs     2:00  no data  comfortable
    Aarau    IC5     57:00  S3    02:00   5:00  step-free  2:30  no data  comfortable

    stairs: 1 comfortable, 1 tight, 0 slow, 3 broken
    step-free: 1 comfortable, 0 tight, 0 slow, 4 broken

    """
  expect_table(given, "grade plan.json", expected)
}

test "grade doesn't round a count up to broken_below_percent" with scenarios {
  var given = at_aarau([("10", [0, 0, 400]), ("10", [0, 0, 0, 400])], "15")
  given.criteria.broken_below_percent = 67
  expected = """
    station  from  arrives  to  departs  wait  path       walk  made  grade   why
    Aarau    IC1     10:00  S3    15:00  5:00  stairs     2:00   2/3  broken  too rarely made
    Aarau    IC1     10:00  S3    15:00  5:00  step-free  2:00   2/3  broken  too rarely made
    Aarau    IC2     10:00  S3    15:00  5:00  stairs     2:00   3/4  tight   often missed
    Aarau    IC2     10:00  S3    15:00  5:00  step-free  2:00   3/4  tight   often missed

    stairs: 0 comfortable, 1 tight, 0 slow, 1 broken
    step-free: 0 comfortable, 1 tight, 0 slow, 1 broken

    """
  expect_table(given, "grade plan.json", expected)
}

test "without broken_below_percent, grade uses min_made_percent if that's below 50" with scenarios {
  var given = at_aarau(
    [
      ("10", [0, 0, 0, 400, 400, 400, 400, 400, 400, 400]),
      ("10", [0, 0, 400, 400, 400, 400, 400, 400, 400, 400]),
    ],
    "15",
  )
  given.criteria.min_made_percent = 30
  expected = """
    station  from  arrives  to  departs  wait  path       walk  made  grade        why
    Aarau    IC1     10:00  S3    15:00  5:00  stairs     2:00  3/10  comfortable
    Aarau    IC1     10:00  S3    15:00  5:00  step-free  2:00  3/10  comfortable
    Aarau    IC2     10:00  S3    15:00  5:00  stairs     2:00  2/10  broken       too rarely made
    Aarau    IC2     10:00  S3    15:00  5:00  step-free  2:00  2/10  broken       too rarely made

    stairs: 1 comfortable, 0 tight, 0 slow, 1 broken
    step-free: 1 comfortable, 0 tight, 0 slow, 1 broken

    """
  expect_table(given, "grade plan.json", expected)
}

test "a broken_below_percent above min_made_percent is a mistake in the plan" with scenarios {
  source = json.encode(at_aarau([("10", [0])], "15"))
  expect_mistake(
    source.replace("1200", `1200,"broken_below_percent":91`),
    "grade plan.json",
    `"criteria": broken_below_percent can't be above min_made_percent`,
  )
}

// ## Holds
// The S8 waits for the IC5 at Olten, and then feeds the S28 at Zofingen.
fn one_hold() -> plan.Plan {
  plan_of(
    [two_platforms("Olten", [stairs(120), lift(200)]), two_platforms("Zofingen", [lift(90)])],
    [
      train("IC5", "60", [
        stop("Olten", "1", arrives: "58", delays: [0, 20, 60, 61, 90, 120, 150, 170, 180, 181]),
      ]),
      train("S8", "60", [
        stop("Olten", "2", departs: "01"),
        stop("Zofingen", "1", arrives: "09", delays: [0, 20, 60, 61], recovery: 30),
      ]),
      train("S28", "60", [stop("Zofingen", "2", departs: "13")]),
    ],
    [promise("Olten", "IC5", "S8", hold: 120), promise("Zofingen", "S8", "S28")],
  )
}

// The S8 is half-hourly, and waits for two feeders. Nothing is step-free.
fn two_holds_at_one_stop() -> plan.Plan {
  plan_of(
    [two_platforms("Olten", [stairs(150)]), two_platforms("Zofingen", [stairs(90)])],
    [
      train("IC5", "60", [stop("Olten", "1", arrives: "58")]),
      train("RE12", "60", [stop("Olten", "1", arrives: "58", delays: [0, 100, 100])]),
      train("S8", "30", [
        stop("Olten", "2", departs: "01"),
        stop("Zofingen", "1", arrives: "09", delays: [0, 10]),
      ]),
      train("S28", "30", [stop("Zofingen", "2", departs: "12")]),
    ],
    [
      promise("Olten", "IC5", "S8", hold: 95),
      promise("Olten", "RE12", "S8", hold: 70),
      promise("Zofingen", "S8", "S28"),
    ],
  )
}

test "grade counts a hold for its own connection, and never in place of the walk" with scenarios {
  var given = one_hold()
  given.promises.insert(1, promise("Olten", "IC5", "S8"))
  expected = """
    station   from  arrives  to   departs  wait  path       walk  made  grade        why
    Olten     IC5     58:00  S8     01:00  3:00  stairs     2:00  9/10  comfortable
    Olten     IC5     58:00  S8     01:00  3:00  step-free  3:20  0/10  broken       shorter than the walk
    Zofingen  S8      09:00  S28    13:00  4:00  stairs     1:30   4/4  comfortable
    Zofingen  S8      09:00  S28    13:00  4:00  step-free  1:30   4/4  comfortable

    stairs: 2 comfortable, 0 tight, 0 slow, 0 broken
    step-free: 1 comfortable, 0 tight, 0 slow, 1 broken

    """
  expect_table(given, "grade plan.json", expected)
}

test "retime counts a hold until the wait is shorter than the walk" with scenarios {
  expected = """
    effect  station  from  arrived  to  path    wait         made         grade                 why
    loss    Olten    IC5     58:00  S8  stairs  3:00 > 1:59  9/10 > 0/10  comfortable > broken  shorter than the walk

    1 loss, 0 gains

    """
  expect_table(one_hold(), "retime plan.json S8 --by -1:01", expected)
}

test "a hold as long as the onward train's interval is a mistake in the plan" with scenarios {
  var given = two_holds_at_one_stop()
  given.promises[0].hold_seconds = 1800
  expect_mistake(
    json.encode(given),
    "grade plan.json",
    `promise from "IC5" to "S8" at "Olten": `
      + "hold_seconds has to be less than the onward train's interval, 1800 seconds",
  )
}

test "holds says how long a hold has to be where there's none" with scenarios {
  var given = plan_of(
    [two_platforms("Olten", [lift(60)])],
    [
      train("IC5", "30", [stop("Olten", "1", arrives: "28", delays: [400, -10, 200])]),
      train("S8", "30", [stop("Olten", "2", departs: "01")]),
      train("RE12", "60", [stop("Olten", "2", departs: "06")]),
    ],
    [promise("Olten", "IC5", "S8", arrives: "28"), promise("Olten", "IC5", "RE12", arrives: "58")],
  )
  given.criteria.min_made_percent = 67

  expected = """
    station  from  arrives  to  path       hold  needs  made       grade            why
    Olten    IC5     28:00  S8  stairs     0:00   4:40  1/3 > 1/3  broken > broken  too rarely made
    Olten    IC5     28:00  S8  step-free  0:00   4:40  1/3 > 1/3  broken > broken  too rarely made

    0 saved, 0 at risk

    """
  expect_table(given, "holds plan.json", expected)
}

test "holds leaves out a table with no rows" with scenarios {
  given = plan.Plan { ..one_hold(), promises: [promise("Zofingen", "S8", "S28")] }
  expect_table(given, "holds plan.json", "0 saved, 0 at risk\n")
}

test "holds shows what a hold saves, and what it risks at the next stop" with scenarios {
  expected = """
    station  from  arrives  to  path       hold  needs  made         grade                 why
    Olten    IC5     58:00  S8  stairs     2:00   2:00  3/10 > 9/10  broken > comfortable
    Olten    IC5     58:00  S8  step-free  2:00      -  0/10 > 0/10  broken > broken       shorter than the walk

    at risk:
    station   from  arrives  to   path       late  made       grade                why
    Zofingen  S8      09:00  S28  stairs     1:30  4/4 > 3/4  comfortable > tight  often missed
    Zofingen  S8      09:00  S28  step-free  1:30  4/4 > 3/4  comfortable > tight  often missed

    1 saved, 2 at risk

    """
  expect_table(one_hold(), "holds plan.json", expected)
}

test "holds takes the longest hold at a stop, even one that helps nobody" with scenarios {
  expected = """
    station  from  arrives  to  path       hold  needs  made       grade            why
    Olten    IC5     58:00  S8  stairs     1:35      -  no data    tight > tight    little time to spare
    Olten    IC5     58:00  S8  step-free  1:35      -  no data    broken > broken  no path
    Olten    RE12    58:00  S8  stairs     1:10   1:10  1/3 > 3/3  broken > tight   little time to spare
    Olten    RE12    58:00  S8  step-free  1:10      -  0/3 > 0/3  broken > broken  no path

    at risk:
    station   from  arrives  to   path    late  made       grade                 why
    Zofingen  S8      09:00  S28  stairs  1:35  2/2 > 0/2  comfortable > broken  too rarely made
    Zofingen  S8      39:00  S28  stairs  1:35  2/2 > 0/2  comfortable > broken  too rarely made

    1 saved, 2 at risk

    """
  expect_table(two_holds_at_one_stop(), "holds plan.json", expected)
}

test "holds follows a train's lateness down the line, to a stop with no data" with scenarios {
  ir36 = [
    stop("Aarau", "2", arrives: "00", departs: "02", delays: [0, 100]),
    stop("Brugg", "2", arrives: "15", departs: "17", delays: [0, 30], recovery: 20),
    stop("Baden", "2", arrives: "25", departs: "26", delays: [0, 10], recovery: 30),
    stop("Dietikon", "2", arrives: "40", recovery: 45),
  ]

  given = plan_of(
    ["Aarau", "Brugg", "Baden", "Dietikon"].map(name => two_platforms(name, [lift(60)])),
    [
      train("IR36", "60", ir36),
      train("S1", "60", [stop("Aarau", "1", arrives: "59", departs: "03", delays: [0, 200])]),
      train("S2", "60", [stop("Brugg", "1", arrives: "14", departs: "18", delays: [0, 150])]),
      train("S3", "60", [stop("Baden", "1", departs: "28")]),
      train("S4", "60", [stop("Dietikon", "1", departs: "42")]),
    ],
    [
      promise("Aarau", "IR36", "S1"),
      promise("Aarau", "S1", "IR36", hold: 180),
      promise("Brugg", "S2", "IR36", hold: 60),
      promise("Brugg", "IR36", "S2", hold: 70),
      promise("Baden", "IR36", "S3"),
      promise("Dietikon", "IR36", "S4"),
    ],
  )

  expected = """
    station  from  arrives  to    path       hold  needs  made       grade                      why
    Aarau    S1      59:00  IR36  stairs     3:00   1:20  1/2 > 2/2  tight > comfortable
    Aarau    S1      59:00  IR36  step-free  3:00   1:20  1/2 > 2/2  tight > comfortable
    Brugg    S2      14:00  IR36  stairs     1:00   0:30  1/2 > 2/2  tight > comfortable
    Brugg    S2      14:00  IR36  step-free  1:00   0:30  1/2 > 2/2  tight > comfortable
    Brugg    IR36    15:00  S2    stairs     1:10   0:00  2/2 > 2/2  comfortable > comfortable
    Brugg    IR36    15:00  S2    step-free  1:10   0:00  2/2 > 2/2  comfortable > comfortable

    at risk:
    station   from  arrives  to  path       late  made       grade                 why
    Baden     IR36    25:00  S3  stairs     2:10  2/2 > 0/2  comfortable > broken  too rarely made
    Baden     IR36    25:00  S3  step-free  2:10  2/2 > 0/2  comfortable > broken  too rarely made
    Dietikon  IR36    40:00  S4  stairs     1:25  1/1 > 0/1  comfortable > broken  too rarely made
    Dietikon  IR36    40:00  S4  step-free  1:25  1/1 > 0/1  comfortable > broken  too rarely made

    4 saved, 4 at risk

    """
  expect_table(given, "holds plan.json", expected)
}

// ## Change times
// The walk between its platforms takes 1:30 by stairs, and 2:30 step-free.
fn published(name: Str, change_seconds: Size?) -> plan.Station {
  plan.Station { ..two_platforms(name, [stairs(90), lift(150)]), change_seconds }
}

const ic1_delays: List<Offset> = [0, 0, 0, 10, 20, 30, 45, 60, 90, 150]

test "grade uses the change time on both paths, and on one platform" with scenarios {
  given = plan_of(
    [published("Aarau", 240)],
    [
      train("IC1", "60", [stop("Aarau", "1", arrives: "57")]),
      train("S1", "60", [stop("Aarau", "2", departs: "00:59")]),
      train("S2", "60", [stop("Aarau", "2", departs: "01")]),
      train("S3", "60", [stop("Aarau", "2", departs: "02")]),
      train("S4", "60", [stop("Aarau", "1", departs: "00")]),
    ],
    ["S1", "S2", "S3", "S4"].map(onward => promise("Aarau", "IC1", onward)),
  )
  expected = """
    station  from  arrives  to  departs  wait  path       walk     made  grade        why
    Aarau    IC1     57:00  S1    00:59  3:59  stairs     4:00  no data  broken       shorter than the walk
    Aarau    IC1     57:00  S1    00:59  3:59  step-free  4:00  no data  broken       shorter than the walk
    Aarau    IC1     57:00  S2    01:00  4:00  stairs     4:00  no data  tight        little time to spare
    Aarau    IC1     57:00  S2    01:00  4:00  step-free  4:00  no data  tight        little time to spare
    Aarau    IC1     57:00  S3    02:00  5:00  stairs     4:00  no data  comfortable
    Aarau    IC1     57:00  S3    02:00  5:00  step-free  4:00  no data  comfortable
    Aarau    IC1     57:00  S4    00:00  3:00  stairs     4:00  no data  broken       shorter than the walk
    Aarau    IC1     57:00  S4    00:00  3:00  step-free  4:00  no data  broken       shorter than the walk

    stairs: 1 comfortable, 1 tight, 0 slow, 2 broken
    step-free: 1 comfortable, 1 tight, 0 slow, 2 broken

    """
  expect_table(given, "grade plan.json", expected)
}

test "grade counts delays against a change time, at its own station alone" with scenarios {
  given = plan_of(
    [published("Aarau", 240), published("Brugg", none), published("Baden", none)],
    [
      train("IC1", "60", [
        stop("Aarau", "1", arrives: "10", departs: "11", delays: ic1_delays),
        stop("Brugg", "1", arrives: "25", departs: "26", delays: ic1_delays),
        stop("Baden", "1", arrives: "35", delays: ic1_delays),
      ]),
      train("S1", "60", [stop("Aarau", "2", departs: "15")]),
      train("S2", "60", [stop("Brugg", "2", departs: "30")]),
      train("S3", "60", [stop("Baden", "2", departs: "40")]),
    ],
    [promise("Aarau", "IC1", "S1"), promise("Brugg", "IC1", "S2"), promise("Baden", "IC1", "S3")],
  )

  source = json.encode(given).replace(`"name":"Baden"`, `"name":"Baden","change_seconds":null`)
  expect source.count("change_seconds") == 2
  expected = """
    station  from  arrives  to  departs  wait  path       walk   made  grade        why
    Aarau    IC1     10:00  S1    15:00  5:00  stairs     4:00   8/10  tight        often missed
    Aarau    IC1     10:00  S1    15:00  5:00  step-free  4:00   8/10  tight        often missed
    Brugg    IC1     25:00  S2    30:00  5:00  stairs     1:30  10/10  comfortable
    Brugg    IC1     25:00  S2    30:00  5:00  step-free  2:30  10/10  comfortable
    Baden    IC1     35:00  S3    40:00  5:00  stairs     1:30  10/10  comfortable
    Baden    IC1     35:00  S3    40:00  5:00  step-free  2:30  10/10  comfortable

    stairs: 2 comfortable, 1 tight, 0 slow, 0 broken
    step-free: 2 comfortable, 1 tight, 0 slow, 0 broken

    """
  with_plan(source, "grade plan.json", answer => {
    expect answer == CommandResult { stdout: expected }
  })
}

test "a change time never shortens a walk, and never makes a path" with scenarios {
  var aarau = two_platforms("Aarau", [stairs(90), lift(300)])
  aarau.platforms.push("3")
  aarau.change_seconds = 180
  given = plan_of(
    [aarau],
    [
      train("IC1", "60", [stop("Aarau", "1", arrives: "00")]),
      train("S1", "60", [stop("Aarau", "2", departs: "04")]),
      train("S2", "60", [stop("Aarau", "2", departs: "05:30")]),
      train("S3", "60", [stop("Aarau", "3", departs: "06")]),
    ],
    ["S1", "S2", "S3"].map(onward => promise("Aarau", "IC1", onward)),
  )

  expected = """
    station  from  arrives  to  departs  wait  path       walk     made  grade        why
    Aarau    IC1     00:00  S1    04:00  4:00  stairs     3:00  no data  comfortable
    Aarau    IC1     00:00  S1    04:00  4:00  step-free  5:00  no data  broken       shorter than the walk
    Aarau    IC1     00:00  S2    05:30  5:30  stairs     3:00  no data  comfortable
    Aarau    IC1     00:00  S2    05:30  5:30  step-free  5:00  no data  tight        little time to spare
    Aarau    IC1     00:00  S3    06:00  6:00  stairs        -  no data  broken       no path
    Aarau    IC1     00:00  S3    06:00  6:00  step-free     -  no data  broken       no path

    stairs: 2 comfortable, 0 tight, 0 slow, 1 broken
    step-free: 0 comfortable, 1 tight, 0 slow, 2 broken

    """
  expect_table(given, "grade plan.json", expected)
}

test "transfers gives the first run that leaves once the change time is up" with scenarios {
  trains = [
    train("IC1", "60", [stop("Aarau", "1", arrives: "57")]),
    train("S1", "30", [stop("Aarau", "2", departs: "00:59")]),
    train("S2", "30", [stop("Aarau", "2", departs: "01")]),
    train("S4", "15", [stop("Aarau", "1", departs: "00")]),
  ]

  expected = """
    from  arrives  to  platforms  stairs: walk  departs   wait  step-free: walk  departs   wait
    IC1     57:00  S1  1 > 2              4:00    30:59  33:59             4:00    30:59  33:59
    IC1     57:00  S2  1 > 2              4:00    01:00   4:00             4:00    01:00   4:00
    IC1     57:00  S4  1 > 1              4:00    15:00  18:00             4:00    15:00  18:00

    """
  expect_table(plan_of([published("Aarau", 240)], trains), "transfers plan.json Aarau", expected)
}

test "retime judges by the change time" with scenarios {
  given = plan_of(
    [published("Aarau", 240)],
    [
      train("IC1", "60", [stop("Aarau", "1", arrives: "10")]),
      train("S1", "60", [stop("Aarau", "2", arrives: "11", departs: "15")]),
      train("RE2", "60", [stop("Aarau", "2", departs: "14")]),
    ],
    [promise("Aarau", "IC1", "S1"), promise("Aarau", "S1", "RE2")],
  )
  expected = """
    effect  station  from  arrived  to   path       wait         made     grade                 why
    loss    Aarau    IC1     10:00  S1   stairs     5:00 > 3:30  no data  comfortable > broken  shorter than the walk
    loss    Aarau    IC1     10:00  S1   step-free  5:00 > 3:30  no data  comfortable > broken  shorter than the walk
    gain    Aarau    S1      11:00  RE2  stairs     3:00 > 4:30  no data  broken > tight        little time to spare
    gain    Aarau    S1      11:00  RE2  step-free  3:00 > 4:30  no data  broken > tight        little time to spare

    2 losses, 2 gains

    """
  expect_table(given, "retime plan.json S1 --by -1:30", expected)
}

test "holds judges what's needed and what's at risk by each station's change time" with scenarios {
  given = plan_of(
    [published("Aarau", 240), published("Brugg", 180)],
    [
      train("IC1", "60", [stop("Aarau", "1", arrives: "10", delays: ic1_delays)]),
      train("S1", "60", [
        stop("Aarau", "2", departs: "15"),
        stop("Brugg", "1", arrives: "25", delays: [0, 5, 20, 40], recovery: 30),
      ]),
      train("S2", "60", [stop("Aarau", "2", departs: "13")]),
      train("S3", "60", [stop("Brugg", "1", departs: "29")]),
    ],
    [
      promise("Aarau", "IC1", "S1", hold: 60),
      promise("Aarau", "IC1", "S2", hold: 300),
      promise("Brugg", "S1", "S3"),
    ],
  )

  expected = """
    station  from  arrives  to  path       hold  needs  made         grade                why
    Aarau    IC1     10:00  S1  stairs     1:00   0:30  8/10 > 9/10  tight > comfortable
    Aarau    IC1     10:00  S1  step-free  1:00   0:30  8/10 > 9/10  tight > comfortable
    Aarau    IC1     10:00  S2  stairs     5:00      -  0/10 > 0/10  broken > broken      shorter than the walk
    Aarau    IC1     10:00  S2  step-free  5:00      -  0/10 > 0/10  broken > broken      shorter than the walk

    at risk:
    station  from  arrives  to  path       late  made       grade                why
    Brugg    S1      25:00  S3  stairs     0:30  4/4 > 3/4  comfortable > tight  often missed
    Brugg    S1      25:00  S3  step-free  0:30  4/4 > 3/4  comfortable > tight  often missed

    2 saved, 2 at risk

    """
  expect_table(given, "holds plan.json", expected)
}

test "a change time that's negative or isn't a number is a mistake in the plan" with scenarios {
  (written, message) =
    each(("-1", "must be at least 0, and not too large"), (`"4:00"`, "must be a whole number"))
  source = json.encode(plan_of([published("Aarau", 240)], []))
  expect_mistake(
    source.replace("240", written),
    "grade plan.json",
    `"stations[0].change_seconds": ` + message,
  )
}

// ## Promises that overlap
// All the IC1's arrivals are promised to the S1, and then one of them again, with a hold.
fn promised_again() -> plan.Plan {
  plan_of(
    [one_platform("Aarau")],
    [
      train("IC1", "30", [stop("Aarau", "1", arrives: "00", delays: [240])]),
      train("S1", "30", [stop("Aarau", "1", departs: "03")]),
    ],
    [promise("Aarau", "IC1", "S1"), promise("Aarau", "IC1", "S1", arrives: "00", hold: 120)],
  )
}

test "grade lists a change once, and only that arrival gets its hold" with scenarios {
  expected = """
    station  from  arrives  to  departs  wait  path       walk  made  grade        why
    Aarau    IC1     00:00  S1    03:00  3:00  stairs     0:00   1/1  comfortable
    Aarau    IC1     00:00  S1    03:00  3:00  step-free  0:00   1/1  comfortable
    Aarau    IC1     30:00  S1    33:00  3:00  stairs     0:00   0/1  broken       too rarely made
    Aarau    IC1     30:00  S1    33:00  3:00  step-free  0:00   0/1  broken       too rarely made

    stairs: 1 comfortable, 0 tight, 0 slow, 1 broken
    step-free: 1 comfortable, 0 tight, 0 slow, 1 broken

    """
  expect_table(promised_again(), "grade plan.json", expected)
}

test "retime lists no gain for a change that another promise's hold saves" with scenarios {
  expected = """
    effect  station  from  arrived  to  path       wait         made       grade                 why
    gain    Aarau    IC1     30:00  S1  stairs     3:00 > 4:00  0/1 > 1/1  broken > comfortable
    gain    Aarau    IC1     30:00  S1  step-free  3:00 > 4:00  0/1 > 1/1  broken > comfortable

    0 losses, 2 gains

    """
  expect_table(promised_again(), "retime plan.json S1 --by 1", expected)
}

test "holds lists a change where it's first promised, with its longest hold" with scenarios {
  given = plan_of(
    [one_platform("Aarau"), one_platform("Brugg")],
    [
      train("IC1", "30", [stop("Aarau", "1", arrives: "00", delays: [0, 200, 240, 270])]),
      train("S1", "30", [
        stop("Aarau", "1", departs: "03"),
        stop("Brugg", "1", arrives: "59", recovery: 20),
      ]),
      train("S2", "60", [stop("Brugg", "1", departs: "00:30")]),
    ],
    [
      promise("Aarau", "IC1", "S1", arrives: "90", hold: 120),
      promise("Brugg", "S1", "S2", arrives: "59"),
      promise("Aarau", "IC1", "S1", hold: 60),
      promise("Aarau", "IC1", "S1", arrives: "00", hold: 30),
      promise("Brugg", "S1", "S2", arrives: "59"),
    ],
  )

  expected = """
    station  from  arrives  to  path       hold  needs  made       grade                 why
    Aarau    IC1     30:00  S1  stairs     2:00   1:30  1/4 > 4/4  broken > comfortable
    Aarau    IC1     30:00  S1  step-free  2:00   1:30  1/4 > 4/4  broken > comfortable
    Aarau    IC1     00:00  S1  stairs     1:00   1:30  1/4 > 3/4  broken > tight        often missed
    Aarau    IC1     00:00  S1  step-free  1:00   1:30  1/4 > 3/4  broken > tight        often missed

    at risk:
    station  from  arrives  to  path       late  made       grade                 why
    Brugg    S1      59:00  S2  stairs     1:40  1/1 > 0/1  comfortable > broken  too rarely made
    Brugg    S1      59:00  S2  step-free  1:40  1/1 > 0/1  comfortable > broken  too rarely made

    4 saved, 2 at risk

    """
  expect_table(given, "holds plan.json", expected)
}

test "two calls of a feeder in the same second remain two arrivals" with scenarios {
  given = plan_of(
    [two_platforms("Aarau", [lift(150)])],
    [
      train("S9", "60", [
        stop("Aarau", "1", arrives: "10", departs: "11"),
        stop("Aarau", "2", arrives: "70"),
      ]),
      train("S1", "60", [stop("Aarau", "1", departs: "13")]),
      train("S2", "60", [stop("Aarau", "2", departs: "15")]),
    ],
    [
      promise("Aarau", "S9", "S1"),
      promise("Aarau", "S9", "S2"),
      promise("Aarau", "S9", "S1", arrives: "10"),
    ],
  )

  expected = """
    station  from  arrives  to  departs  wait  path       walk     made  grade        why
    Aarau    S9      10:00  S1    13:00  3:00  stairs     0:00  no data  comfortable
    Aarau    S9      10:00  S1    13:00  3:00  step-free  0:00  no data  comfortable
    Aarau    S9      10:00  S1    13:00  3:00  stairs     2:30  no data  tight        little time to spare
    Aarau    S9      10:00  S1    13:00  3:00  step-free  2:30  no data  tight        little time to spare
    Aarau    S9      10:00  S2    15:00  5:00  stairs     2:30  no data  comfortable
    Aarau    S9      10:00  S2    15:00  5:00  step-free  2:30  no data  comfortable
    Aarau    S9      10:00  S2    15:00  5:00  stairs     0:00  no data  comfortable
    Aarau    S9      10:00  S2    15:00  5:00  step-free  0:00  no data  comfortable

    stairs: 3 comfortable, 1 tight, 0 slow, 0 broken
    step-free: 3 comfortable, 1 tight, 0 slow, 0 broken

    """
  expect_table(given, "grade plan.json", expected)
}

// ## How long a train may stand
test "a train that leaves before it arrives is a mistake in the plan" with scenarios {
  given = plan_of(
    [one_platform("Aarau")],
    [
      train("IC1", "60", [stop("Aarau", "1", arrives: "06")]),
      train("S1", "60", [stop("Aarau", "1", arrives: "10", departs: "09")]),
    ],
    [promise("Aarau", "IC1", "S1")],
  )
  arguments = each("grade plan.json", "holds plan.json", "retime plan.json S1 --by 1")
  expect_mistake(
    json.encode(given),
    arguments,
    `train "S1" at "Aarau": it arrives at 10:00 and departs at 9:00, `
      + "so it would stand for more than half the period",
  )
}

test "a stand of a second over half the period is a mistake, even with no promise" with scenarios {
  given = plan_of(
    [one_platform("Aarau")],
    [
      train("IC1", "30", [stop("Aarau", "1", arrives: "06")]),
      train("S1", "30", [stop("Aarau", "1", arrives: "00", departs: "15:01")]),
    ],
    period: "30",
  )

  expect_mistake(
    json.encode(given),
    "transfers plan.json Aarau",
    `train "S1" at "Aarau": it arrives at 0:00 and departs at 15:01, `
      + "so it would stand for more than half the period",
  )
}

test "a train may stand for half the period, or for longer as two stops" with scenarios {
  given = plan_of(
    [one_platform("Aarau")],
    [
      train("IC1", "60", [stop("Aarau", "1", arrives: "57")]),
      train("S1", "60", [stop("Aarau", "1", arrives: "59", departs: "01")]),
      train("S2", "20", [stop("Aarau", "1", arrives: "32", departs: "02")]),
      train("S3", "60", [stop("Aarau", "1", arrives: "03", departs: "03")]),
      train("S4", "60", [stop("Aarau", "1", arrives: "20"), stop("Aarau", "1", departs: "04")]),
      train("S5", "60", [stop("Aarau", "1", arrives: "58", departs: "65")]),
    ],
    ["S1", "S2", "S3", "S4", "S5"].map(onward => promise("Aarau", "IC1", onward)),
  )
  expected = """
    station  from  arrives  to  departs  wait  path       walk     made  grade        why
    Aarau    IC1     57:00  S1    01:00  4:00  stairs     0:00  no data  comfortable
    Aarau    IC1     57:00  S1    01:00  4:00  step-free  0:00  no data  comfortable
    Aarau    IC1     57:00  S2    02:00  5:00  stairs     0:00  no data  comfortable
    Aarau    IC1     57:00  S2    02:00  5:00  step-free  0:00  no data  comfortable
    Aarau    IC1     57:00  S3    03:00  6:00  stairs     0:00  no data  comfortable
    Aarau    IC1     57:00  S3    03:00  6:00  step-free  0:00  no data  comfortable
    Aarau    IC1     57:00  S4    04:00  7:00  stairs     0:00  no data  comfortable
    Aarau    IC1     57:00  S4    04:00  7:00  step-free  0:00  no data  comfortable
    Aarau    IC1     57:00  S5    05:00  8:00  stairs     0:00  no data  comfortable
    Aarau    IC1     57:00  S5    05:00  8:00  step-free  0:00  no data  comfortable

    stairs: 5 comfortable, 0 tight, 0 slow, 0 broken
    step-free: 5 comfortable, 0 tight, 0 slow, 0 broken

    """
  expect_table(given, "grade plan.json", expected)
}
