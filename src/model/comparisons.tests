// Compares the library's answers, and every row that the command prints, with the model's.
import server/scenarios
import ../layout { Access }
import ../main { with_plan }
import ../retiming { Change }
import ../timetable { StationId, Timetable }
import ../transfers
import ./answers { Catch, Verdict, catches_at, verdicts_for }
import ./library { label_of, moved_timetable, train_id, verdict_of, verdicts_of }
import ./printing
import ./worlds {
  HeldWorld, Hold, Move, Promise, StationNumber, TrainNumber, World, moving, period, unmoved,
}

// ## The library
test "waits and grades match the model" (world: World, moves: [Move; 3], access: Access) {
  expect verdicts_of(moved_timetable(world, moves), access)
    == verdicts_for(world, world.promises(), moves, access)
}

test "waits and grades match the model, where holds matter" (
  held: HeldWorld,
  moves: [Move; 3],
  access: Access,
) {
  world = held.world()
  expect verdicts_of(moved_timetable(world, moves), access)
    == verdicts_for(world, world.promises(), moves, access)
}

test "a promise is graded or refused as in the model, whichever arrival it picks" (
  world: World,
  hold: Hold,
) {
  for station in 0..2 {
    for from in 0..3 {
      for to in 0..3 { expect_model_promises(world, station, from, to, hold) }
    }
  }
}

fn expect_model_promises(world: World, station: Int, from: Int, to: Int, hold: Hold) {
  for arrives in [none] + List<Int?>.filled_by(2 * period, ticks => ticks) {
    promise = Promise { station, from, to, arrives, hold }
    timetable = Timetable.new(world.plan([promise])) catch _ {
      expect not world.allows(promise)
      continue
    }

    expect world.allows(promise)
    expect verdicts_of(timetable, :stairs) == verdicts_for(world, [promise], unmoved, :stairs)
  }
}

test "the trains that are caught match the model" (world: World, moves: [Move; 3], access: Access) {
  timetable = moved_timetable(world, moves)
  for station: StationId, _ in timetable.stations {
    found = transfers.at_station(timetable, station).map(transfer => {
      caught = if access == :stairs { transfer.stairs } else { transfer.step_free }
      label = label_of(timetable, station, transfer.from, transfer.to)
      Catch { label, time_to_change: caught?.walk, wait: caught?.wait }
    })

    expect found == catches_at(world, Int(station), moves, access)
  }
}

test "gains and losses match the model" (
  world: World,
  train: TrainNumber,
  ticks: Move,
  access: Access,
) {
  moves = moving(train, ticks)
  before = verdicts_for(world, world.promises(), unmoved, access)
  after = verdicts_for(world, world.promises(), moves, access)
  both = List.filled_by(before.size, i => (before[i], after[i]))

  timetable = world.timetable()
  moved = train_id(timetable, train)
  effects = retiming.effects(timetable, moved, world.seconds(ticks))
  retimed = timetable.retimed(moved, world.seconds(ticks))
  expect verdict_pairs(timetable, retimed, effects.gains, access)
    == both.filter(((was, now)) => Int(now.grade) < Int(was.grade))
  expect verdict_pairs(timetable, retimed, effects.losses, access)
    == both.filter(((was, now)) => Int(now.grade) > Int(was.grade))
}

fn verdict_pairs(
  before: Timetable,
  after: Timetable,
  changes: [Change],
  access: Access,
) -> List<(Verdict, Verdict)> {
  changes.filter(change => change.access == access).map(change => {
    (verdict_of(before, change.before, access), verdict_of(after, change.after, access))
  })
}

// ## The command
// Runs a command that has to succeed, and expects these lines from the `first` on, however they're
// spaced.
fn expect_lines(source: Str, arguments: Str, expected: [Text], first: Size = 0) {
  with_plan(source, arguments, answer => {
    expect answer.exit_code == 0 and answer.stderr == ""
    expect single_spaced(answer.stdout.lines().map(line => copy line))[first..]
      == single_spaced(expected)
  })
}

fn single_spaced(lines: [Text]) -> List<Text> { lines.map(line => line.words().list().join(" ")) }

test "every row that grade prints matches the model" (world: World) with scenarios {
  expect_lines(world.source(), "grade plan.json", printing.grade_rows(world), first: 1)
}

test "every row that transfers prints matches the model" (
  world: World,
  station: StationNumber,
  feeder: TrainNumber?,
) with scenarios {
  filter: Text = if feeder is some(number) { "--from T{number}" } else { "" }
  expect_lines(
    world.source(),
    "transfers plan.json S{station} {filter}",
    printing.transfer_rows(world, station, feeder),
    first: 1,
  )
}

test "every row that retime prints matches the model" (
  world: World,
  train: TrainNumber,
  ticks: Move,
) with scenarios {
  arguments = "retime plan.json T{train} --by {printing.written_move(world, ticks)}"
  expect_lines(world.source(), arguments, printing.retime_lines(world, train, ticks))
}

test "every row that holds prints matches the model" (world: World) with scenarios {
  expect_lines(world.source(), "holds plan.json", printing.holds_lines(world))
}

test "every row that holds prints matches the model, where holds matter" (busy: HeldWorld)
    with scenarios {
  world = busy.world()
  expect_lines(world.source(), "holds plan.json", printing.holds_lines(world))
}
