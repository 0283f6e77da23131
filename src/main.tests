// These tests run the real main on a simulated machine.
import server/scenarios { CommandResult, run_command, start_command, write_file }
import ./model { World }

const example: Str = embed "../examples/mittelland.json"

fn with_tool(scene: fn()) {
  scenarios.run(main, autostart: false, files: [("plan.json", example)], scene)
}

fn refusal(exit_code: u8, message: Str) -> CommandResult {
  CommandResult { exit_code, stderr: "connections: {message}\n" }
}

test "grade lists each promise for both paths" with scenarios {
  expected = """
    station   from  arrives  to    departs   wait  path       walk   made  grade        why
    Olten     IC5     28:00  S8      31:00   3:00  stairs     1:45   8/10  tight        often missed
    Olten     IC5     28:00  S8      31:00   3:00  step-free  3:40   0/10  broken       shorter than the walk
    Olten     IC5     58:00  S8      01:00   3:00  stairs     1:45   8/10  tight        often missed
    Olten     IC5     58:00  S8      01:00   3:00  step-free  3:40   0/10  broken       shorter than the walk
    Olten     IC5     58:00  RE12    11:00  13:00  stairs     2:15  10/10  slow         long wait
    Olten     IC5     58:00  RE12    11:00  13:00  step-free     -   0/10  broken       no path
    Zofingen  S8      09:00  S28     13:00   4:00  stairs     1:30    4/4  comfortable
    Zofingen  S8      09:00  S28     13:00   4:00  step-free  1:30    4/4  comfortable
    Zofingen  S8      39:00  S28     43:00   4:00  stairs     1:30    4/4  comfortable
    Zofingen  S8      39:00  S28     43:00   4:00  step-free  1:30    4/4  comfortable

    stairs: 2 comfortable, 2 tight, 1 slow, 0 broken
    step-free: 2 comfortable, 0 tight, 0 slow, 3 broken

    """
  with_tool(() => {
    expect run_command("grade plan.json") == CommandResult { stdout: expected }
  })
}

test "transfers lists what each arrival could catch" with scenarios {
  expected = """
    from  arrives  to    platforms  stairs: walk  departs   wait  step-free: walk  departs   wait
    IC5     28:00  S8    7 > 4              1:45    31:00   3:00             3:40    01:00  33:00
    IC5     28:00  RE12  7 > 12             2:15    11:00  43:00          no path        -      -
    IC5     58:00  S8    7 > 4              1:45    01:00   3:00             3:40    31:00  33:00
    IC5     58:00  RE12  7 > 12             2:15    11:00  13:00          no path        -      -

    """
  with_tool(() => {
    expect run_command("transfers plan.json Olten") == CommandResult { stdout: expected }
    expect run_command("transfers plan.json Olten --from IC5") == CommandResult { stdout: expected }
    expect run_command("transfers plan.json Olten --from S8").stdout.lines().size == 1
  })
}

test "retime lists the losses and then the gains" with scenarios {
  expected = """
    effect  station   from  arrived  to   path       wait         made          grade                why
    loss    Zofingen  S8      09:00  S28  stairs     4:00 > 2:00  4/4 > 4/4     comfortable > tight  little time to spare
    loss    Zofingen  S8      09:00  S28  step-free  4:00 > 2:00  4/4 > 4/4     comfortable > tight  little time to spare
    loss    Zofingen  S8      39:00  S28  stairs     4:00 > 2:00  4/4 > 4/4     comfortable > tight  little time to spare
    loss    Zofingen  S8      39:00  S28  step-free  4:00 > 2:00  4/4 > 4/4     comfortable > tight  little time to spare
    gain    Olten     IC5     28:00  S8   stairs     3:00 > 5:00  8/10 > 10/10  tight > comfortable
    gain    Olten     IC5     28:00  S8   step-free  3:00 > 5:00  0/10 > 8/10   broken > tight       often missed
    gain    Olten     IC5     58:00  S8   stairs     3:00 > 5:00  8/10 > 10/10  tight > comfortable
    gain    Olten     IC5     58:00  S8   step-free  3:00 > 5:00  0/10 > 8/10   broken > tight       often missed

    4 losses, 4 gains

    """
  with_tool(() => {
    expect run_command("retime plan.json S8 --by 2") == CommandResult { stdout: expected }
  })
}

test "retime moves a train by minutes and seconds, in either direction" with scenarios {
  with_tool(() => {
    expect run_command("retime plan.json S8 --by -1:30").stdout.ends_with("\n2 losses, 0 gains\n")
    expect run_command("retime plan.json S8 --by +0:01")
      == CommandResult { stdout: "0 losses, 0 gains\n" }
    expect run_command("retime plan.json S8 --by 1.5")
      == refusal(2, "--by must be minutes, or minutes and seconds, such as 2 or -1:30 (see --help)")
  })
}

// Runs a command that has to succeed, and returns the lines that it prints.
fn printed(arguments: Str) -> List<Text> {
  answer = run_command(arguments)
  expect answer.exit_code == 0 and answer.stderr == ""
  single_spaced(answer.stdout.lines().map(line => copy line))
}

fn single_spaced(lines: [Text]) -> List<Text> { lines.map(line => line.words().list().join(" ")) }

test "every row that grade prints matches the model" (world: World) with scenarios {
  with_tool(() => {
    write_file("drawn.json", world.source())
    expect printed("grade drawn.json")[1..] == single_spaced(world.printed_grades())
  })
}

test "every row that transfers prints matches the model" (
  world: World,
  station: model.Stop,
  feeder: model.Which?,
) with scenarios {
  filter: Text = if feeder is some(number) { "--from T{number}" } else { "" }
  with_tool(() => {
    write_file("drawn.json", world.source())
    expect printed("transfers drawn.json S{station} {filter}")[1..]
      == world.printed_transfers(station, feeder)
  })
}

test "every row that retime prints matches the model" (
  world: World,
  train: model.Which,
  ticks: model.Move,
) with scenarios {
  (losses, gains) = world.printed_effects(train, ticks)
  totals = "{losses.size.with_noun("loss", "losses")}, {gains.size.with_noun("gain", "gains")}"
  var expected: List<Text> = [totals]
  if losses.size + gains.size > 0 {
    expected = ["effect station from arrived to path wait made grade why"]
      + single_spaced(losses + gains)
      + ["", totals]
  }

  with_tool(() => {
    write_file("drawn.json", world.source())
    expect printed("retime drawn.json T{train} --by {world.written_move(ticks)}") == expected
  })
}

test "a request for something that isn't there exits with 2" with scenarios {
  with_tool(() => {
    expect run_command("transfers x Olten") == refusal(2, `"x": no such file or folder`)
    expect run_command("retime plan.json S9 --by 1") == refusal(2, `there's no train "S9"`)
    expect run_command("transfers plan.json Bern") == refusal(2, `there's no station "Bern"`)
    expect run_command("transfers plan.json Olten --from S9") == refusal(2, `there's no train "S9"`)
  })
}

test "a mistake in the plan exits with 1, and says where it is" with scenarios {
  with_tool(() => {
    write_file("a.json", example.replace(`"platform": "12"`, `"platform": "13"`))
    expect run_command("transfers a.json Olten")
      == refusal(1, `a.json: train "RE12" at "Olten": there's no platform "13"`)
    write_file("b.json", example.replace(`"departs": "11"`, `"departs": "11:60"`))
    expect run_command("transfers b.json Olten") == refusal(
      1,
      `b.json: "trains[2].stops[0].departs": must be minutes, or minutes and seconds such as 28:30`,
    )
  })
}

// Changes one byte of the example, or cuts it short there.
test "a damaged plan is answered or refused, and never causes a panic" (position: u16, byte: u8?) {
  var source = copy example.bytes
  index = Int(position) % source.size
  if byte is some(new_byte) { source[index] = new_byte } else { source.truncate(index) }
  timetable = Timetable.new(plan.from_json(source)) catch _ { return }
  _ = list_grades(timetable)
  for train in timetable.trains { _ = list_effects(timetable, train.name, 120) }
  for station in timetable.stations {
    _ = list_transfers(timetable, station.name, Filter { from: none })
  }
}

test "a reader that goes away ends the tool with 141" with scenarios {
  with_tool(() => {
    process = start_command("transfers plan.json Olten")
    process.close_output()
    expect process.wait_for_exit(1m) == 141
  })
}
