// The command, which reads a plan from a file, asks the library, and prints its answer.
import cli
import io
import system
import ./clock { Offset }
import ./connections
import ./holds
import ./plan
import ./report
import ./retiming
import ./timetable { Timetable, TrainId }
import ./transfers

// Grades the transfers in a repeating railway timetable. Times are minutes:seconds.
type Command =
  | grade(plan: cli.File)  // grade every promised connection
  | transfers(plan: cli.File, station: Text, Filter)  // list the trains that passengers could catch
  | retime(plan: cli.File, train: Text, Move)  // list the gains and losses from moving a train
  | holds(plan: cli.File)  // list what holding trains for late feeders saves and risks

data Filter {
  from: Text?,  // only for passengers who arrive on this train
}

data Move {
  amount: Shift,  // how much later, such as 2, or earlier, such as -1:30
}

data Shift { seconds: Offset }

Shift is Shown {
  fn text(self) -> Text { clock.show(@seconds) }
}

Shift is FromText {
  misfit = "must be minutes, or minutes and seconds, such as 2 or -1:30"
  fn read(text: Str) -> Shift? { Shift { seconds: try clock.parse_offset(text) } }
}

Command is cli.Cli
Move is cli.Cli { amount as "--by TIME" }
Filter is cli.Cli { from as "--from TRAIN" }

// Why the command stops without an answer.
data Failure { exit_code: u8, message: Text }

const bad_plan: u8 = 1
const bad_request: u8 = 2
const lost_output: u8 = 3

fn load(file: cli.File) -> Timetable {
  source = io.read(file.path()) catch e { fail Failure { exit_code: bad_request, message: "{e}" } }
  Timetable.new(plan.from_json(source)) catch e {
    fail Failure { exit_code: bad_plan, message: "{file.text()}: {e}" }
  }
}

fn train_named(timetable: Timetable, name: Str) -> TrainId {
  timetable.find_train(name)
    else fail Failure { exit_code: bad_request, message: "there's no train \"{name}\"" }
}

fn list_grades(timetable: Timetable) -> Text {
  report.grade_table(timetable, connections.grade_all(timetable))
}

fn list_transfers(timetable: Timetable, name: Str, filter: Filter) -> Text {
  station = timetable.find_station(name)
    else fail Failure { exit_code: bad_request, message: "there's no station \"{name}\"" }
  feeder = filter.from.map(train => train_named(timetable, train))
  report.transfer_table(timetable, station, transfers.at_station(timetable, station, feeder))
}

fn list_effects(timetable: Timetable, name: Str, seconds: Offset) -> Text {
  effects = retiming.effects(timetable, train_named(timetable, name), seconds)
  report.effects_table(timetable, effects)
}

fn list_holds(timetable: Timetable) -> Text {
  report.hold_tables(timetable, holds.benefits(timetable), holds.risks(timetable))
}

fn run(command: Command) {
  answer = match command {
    :grade(file) => list_grades(load(file))
    :transfers(file, station, filter) => list_transfers(load(file), station, filter)
    :retime(file, train, move) => list_effects(load(file), train, move.amount.seconds)
    :holds(file) => list_holds(load(file))
  }

  io.with_stdout(printer => printer(answer)) catch e {
    fail Failure { exit_code: lost_output, message: "the output is incomplete: {e}" }
  }
}

fn main() -> u8 {
  command = cli.read<Command>("connections") catch e { return cli.report(e) }
  run(command) catch failure {
    return io.report(failure.exit_code, "connections: {system.unquoted_line(failure.message)}")
  }

  0
}
