// Helpers that run the real main on a simulated machine, and tests of what all its commands share.
// Each command's own tests are in commands/.
import json
import server/scenarios { CommandResult, run_command, start_command }

pub const example: Str = embed "../examples/mittelland.json"

pub fn with_example(scene: fn()) {
  scenarios.run(main, autostart: false, files: [("plan.json", example)], scene)
}

pub fn refusal(exit_code: u8, message: Str) -> CommandResult {
  CommandResult { exit_code, stderr: "connections: {message}\n" }
}

// Saves `source` as the file that the command names, runs the command, and checks its result.
pub fn with_plan(source: Str, arguments: Str, check: fn(CommandResult)) {
  scenarios.run(main, autostart: false, files: [(plan_file(arguments), source)], () => {
    check(run_command(arguments))
  })
}

fn plan_file(arguments: Str) -> Str { arguments.words().list()[1] }

pub fn expect_table(given: plan.Plan, arguments: Str, expected: Str) {
  with_plan(json.encode(given), arguments, answer => {
    expect answer == CommandResult { stdout: expected }
  })
}

// Expects the command to refuse the plan, and to name its file before the message.
pub fn expect_mistake(source: Str, arguments: Str, message: Str) {
  with_plan(source, arguments, answer => {
    expect answer == refusal(1, "{plan_file(arguments)}: {message}")
  })
}

test "a request for something that isn't there exits with 2" with scenarios {
  with_example(() => {
    expect run_command("transfers x Olten") == refusal(2, `"x": no such file or folder`)
    expect run_command("retime plan.json S9 --by 1") == refusal(2, `there's no train "S9"`)
    expect run_command("transfers plan.json Bern") == refusal(2, `there's no station "Bern"`)
    expect run_command("transfers plan.json Olten --from S9") == refusal(2, `there's no train "S9"`)
  })
}

// Changes one byte of the example, or cuts it short there.
test "a damaged plan is answered or refused, and never causes a panic" (position: u16, byte: u8?) {
  var source = copy example.bytes
  index = Int(position) % source.size
  if byte is some(new_byte) { source[index] = new_byte } else { source.truncate(index) }
  timetable = Timetable.new(plan.from_json(source)) catch _ { return }
  _ = list_grades(timetable)
  _ = list_holds(timetable)
  for train in timetable.trains { _ = list_effects(timetable, train.name, 120) }
  for station in timetable.stations {
    _ = list_transfers(timetable, station.name, Filter { from: none })
  }
}

test "a reader that goes away ends the tool with 141" with scenarios {
  with_example(() => {
    process = start_command("transfers plan.json Olten")
    process.close_output()
    expect process.wait_for_exit(1m) == 141
  })
}
