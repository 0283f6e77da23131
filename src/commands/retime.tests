// What `retime` prints, to the letter.
import json
import server/scenarios { CommandResult, run_command }
import ../main { expect_table, refusal, with_example, with_plan }
import ../samples { plan_of, promise, stop, train }
import ./plans { at_aarau, early_at_chur, one_hold, promised_again, published }

test "retime lists the losses and then the gains" with scenarios {
  expected = """
    effect  station   from  arrived  to   path       wait         made          grade                why
    loss    Zofingen  S8      09:00  S28  stairs     4:00 > 2:00  4/4 > 4/4     comfortable > tight  little time to spare
    loss    Zofingen  S8      09:00  S28  step-free  4:00 > 2:00  4/4 > 4/4     comfortable > tight  little time to spare
    loss    Zofingen  S8      39:00  S28  stairs     4:00 > 2:00  4/4 > 4/4     comfortable > tight  little time to spare
    loss    Zofingen  S8      39:00  S28  step-free  4:00 > 2:00  4/4 > 4/4     comfortable > tight  little time to spare
    gain    Olten     IC5     28:00  S8   stairs     3:00 > 5:00  8/10 > 10/10  tight > comfortable
    gain    Olten     IC5     28:00  S8   step-free  3:00 > 5:00  0/10 > 8/10   broken > tight       often missed
    gain    Olten     IC5     58:00  S8   stairs     3:00 > 5:00  8/10 > 10/10  tight > comfortable
    gain    Olten     IC5     58:00  S8   step-free  3:00 > 5:00  0/10 > 8/10   broken > tight       often missed

    4 losses, 4 gains

    """
  with_example(() => {
    expect run_command("retime plan.json S8 --by 2") == CommandResult { stdout: expected }
  })
}

test "retime moves a train by minutes and seconds, in either direction" with scenarios {
  with_example(() => {
    expect run_command("retime plan.json S8 --by -1:30").stdout.ends_with("\n2 losses, 0 gains\n")
    expect run_command("retime plan.json S8 --by +0:01")
      == CommandResult { stdout: "0 losses, 0 gains\n" }
    expect run_command("retime plan.json S8 --by 1.5")
      == refusal(2, "--by must be minutes, or minutes and seconds, such as 2 or -1:30 (see --help)")
  })
}

test "retime lists a slow connection that's no longer made as a loss" with scenarios {
  given = at_aarau([("10", List.filled(10, 300))], "21")
  expected = """
    effect  station  from  arrived  to  path       wait          made          grade          why
    loss    Aarau    IC1     10:00  S3  stairs     11:00 > 4:00  10/10 > 0/10  slow > broken  too rarely made
    loss    Aarau    IC1     10:00  S3  step-free  11:00 > 4:00  10/10 > 0/10  slow > broken  too rarely made

    2 losses, 0 gains

    """
  expect_table(given, "retime plan.json S3 --by -7", expected)
}

test "retime lists a tight connection that's no longer made as a loss" with scenarios {
  given = at_aarau([("10", [150, 150, 150, 150, 150, 150, 150, 150, 400, 400])], "15")
  expected = """
    effect  station  from  arrived  to  path       wait         made         grade           why
    loss    Aarau    IC1     10:00  S3  stairs     5:00 > 4:00  8/10 > 0/10  tight > broken  too rarely made
    loss    Aarau    IC1     10:00  S3  step-free  5:00 > 4:00  8/10 > 0/10  tight > broken  too rarely made

    2 losses, 0 gains

    """
  expect_table(given, "retime plan.json S3 --by -1", expected)
}

test "retime lists a rescued connection as a gain, and says where there's no data" with scenarios {
  given = at_aarau([("55", [200, 200, 200, 0]), ("51", [])], "59")
  expected = """
    effect  station  from  arrived  to  path       wait          made       grade                 why
    loss    Aarau    IC2     51:00  S3  stairs     8:00 > 11:00  no data    comfortable > slow    long wait
    loss    Aarau    IC2     51:00  S3  step-free  8:00 > 11:00  no data    comfortable > slow    long wait
    gain    Aarau    IC1     55:00  S3  stairs     4:00 > 7:00   1/4 > 4/4  broken > comfortable
    gain    Aarau    IC1     55:00  S3  step-free  4:00 > 7:00   1/4 > 4/4  broken > comfortable

    2 losses, 2 gains

    """
  expect_table(given, "retime plan.json S3 --by 3", expected)
}

test "with a limit of 0, retime ranks the grades however rarely a connection is made"
    with scenarios {
  var given = at_aarau([("10", List.filled(10, 300))], "21")
  given.criteria.broken_below_percent = 0
  expected = """
    effect  station  from  arrived  to  path       wait          made          grade         why
    gain    Aarau    IC1     10:00  S3  stairs     11:00 > 4:00  10/10 > 0/10  slow > tight  often missed
    gain    Aarau    IC1     10:00  S3  step-free  11:00 > 4:00  10/10 > 0/10  slow > tight  often missed

    0 losses, 2 gains

    """
  expect_table(given, "retime plan.json S3 --by -7", expected)
}

test "retime counts a hold until the wait is shorter than the walk" with scenarios {
  expected = """
    effect  station  from  arrived  to  path    wait         made         grade                 why
    loss    Olten    IC5     58:00  S8  stairs  3:00 > 1:59  9/10 > 0/10  comfortable > broken  shorter than the walk

    1 loss, 0 gains

    """
  expect_table(one_hold(), "retime plan.json S8 --by -1:01", expected)
}

test "retime judges by the change time" with scenarios {
  given = plan_of(
    [published("Aarau", 240)],
    [
      train("IC1", "60", [stop("Aarau", "1", arrives: "10")]),
      train("S1", "60", [stop("Aarau", "2", arrives: "11", departs: "15")]),
      train("RE2", "60", [stop("Aarau", "2", departs: "14")]),
    ],
    [promise("Aarau", "IC1", "S1"), promise("Aarau", "S1", "RE2")],
  )
  expected = """
    effect  station  from  arrived  to   path       wait         made     grade                 why
    loss    Aarau    IC1     10:00  S1   stairs     5:00 > 3:30  no data  comfortable > broken  shorter than the walk
    loss    Aarau    IC1     10:00  S1   step-free  5:00 > 3:30  no data  comfortable > broken  shorter than the walk
    gain    Aarau    S1      11:00  RE2  stairs     3:00 > 4:30  no data  broken > tight        little time to spare
    gain    Aarau    S1      11:00  RE2  step-free  3:00 > 4:30  no data  broken > tight        little time to spare

    2 losses, 2 gains

    """
  expect_table(given, "retime plan.json S1 --by -1:30", expected)
}

test "retime lists no gain for a change that another promise's hold saves" with scenarios {
  expected = """
    effect  station  from  arrived  to  path       wait         made       grade                 why
    gain    Aarau    IC1     30:00  S1  stairs     3:00 > 4:00  0/1 > 1/1  broken > comfortable
    gain    Aarau    IC1     30:00  S1  step-free  3:00 > 4:00  0/1 > 1/1  broken > comfortable

    0 losses, 2 gains

    """
  expect_table(promised_again(), "retime plan.json S1 --by 1", expected)
}

test "retime leaves out a wait that changes while its grade doesn't" with scenarios {
  expect_table(early_at_chur(), "retime plan.json R1 --by -7", "0 losses, 0 gains\n")
}

test "retime refuses a train that isn't in the plan" with scenarios {
  with_plan(json.encode(early_at_chur()), "retime plan.json R9 --by 1", answer => {
    expect answer == refusal(2, `there's no train "R9"`)
  })
}
