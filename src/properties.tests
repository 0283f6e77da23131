// Rules that hold for every drawn plan. These compare the library's answers with each other, and
// never with the model's, so a mistake that both share can still be caught.
import ./connections
import ./holds
import ./layout { Access }
import ./model/answers { Verdict }
import ./model/library { train_id, verdicts_of }
import ./model/worlds { ChangeTime, HeldWorld, StationNumber, TrainNumber, World }
import ./plan { Plan }
import ./timetable { Timetable }

test "a step-free grade is never better than the grade by stairs" (world: World) {
  expect connections.grade_all(world.timetable())
    .all(graded => not graded.grade(:step_free).is_better_than(graded.grade(:stairs)))
}

test "no grade depends on how often a promise is given, or in what order" (held: HeldWorld) {
  world = held.world()
  promises = world.promises()
  once = connections.grade_all(world.timetable())
  expect connections.grade_all(Timetable.new(world.plan(promises + promises.reversed()))) == once

  reordered = connections.grade_all(Timetable.new(world.plan(promises.reversed())))
  expect reordered.size == once.size and once.all(graded => reordered.has(graded))
}

// ## Change times
fn World.publishing(self, station: StationNumber, ticks: ChangeTime?) -> World {
  var world = self
  world.change_times[station] = ticks
  world
}

test "a change time improves no grade or count, and no shorter wait is accepted" (
  held: HeldWorld,
  station: StationNumber,
  ticks: ChangeTime,
  access: Access,
) {
  world = held.world()
  before = verdicts_of(world.publishing(station, none).timetable(), access)
  for i, now in verdicts_of(world.publishing(station, ticks).timetable(), access) {
    expect not now.grade.is_better_than(before[i].grade) and now.made <= before[i].made
    if now.label.station == station and now.wait < world.seconds(ticks) {
      expect now.grade == :broken
    }
  }
}

test "a change time changes no answer at another station, even in the worst case" (
  held: HeldWorld,
  station: StationNumber,
  ticks: ChangeTime,
) {
  before = held.world().timetable()
  after = held.world().publishing(station, ticks).timetable()
  expect connections.grade_all(after).filter(row => Int(row.connection.station) != station)
    == connections.grade_all(before).filter(row => Int(row.connection.station) != station)
  expect holds.benefits(after).filter(row => Int(row.connection.station) != station)
    == holds.benefits(before).filter(row => Int(row.connection.station) != station)
  expect holds.risks(after).filter(row => Int(row.connection.station) != station)
    == holds.risks(before).filter(row => Int(row.connection.station) != station)
}

// ## Rewriting a plan's times
// Writes the times of the named trains later, as a scheduler would, with the arrivals that the
// promises pick.
fn rewritten(take given: Plan, names: [Text], seconds: Int) -> Plan {
  var later = given
  for edit train in later.trains {
    if not names.has(train.name) { continue }
    for edit stop in train.stops {
      if edit stop.arrives is some(time) { time.seconds += seconds }
      if edit stop.departs is some(time) { time.seconds += seconds }
    }
  }

  for edit promise in later.promises {
    if not names.has(promise.from) { continue }
    if edit promise.arrives is some(time) { time.seconds += seconds }
  }

  later
}

// A run that's rewritten past the end of the period is listed earlier, so this puts the verdicts in
// order of arrival. Each still says which connection it's about.
fn by_arrival(verdicts: [Verdict]) -> List<Verdict> {
  verdicts.sorted_by(verdict => verdict.label.arrives)
}

test "writing every time later leaves each connection its own grade" (
  world: World,
  seconds: u16,
  access: Access,
) {
  given = world.plan(world.promises())
  var later = verdicts_of(Timetable.new(rewritten(given, ["T0", "T1", "T2"], seconds)), access)
  for edit verdict in later {
    verdict.label.arrives = (verdict.label.arrives - seconds).floor_mod(given.period.seconds)
  }

  expect by_arrival(later) == by_arrival(verdicts_of(Timetable.new(given), access))
}

test "retiming a train grades as writing its times later would" (
  world: World,
  train: TrainNumber,
  seconds: u16,
  access: Access,
) {
  given = world.plan(world.promises())
  timetable = Timetable.new(given)
  expect by_arrival(verdicts_of(timetable.retimed(train_id(timetable, train), seconds), access))
    == by_arrival(verdicts_of(Timetable.new(rewritten(given, ["T{train}"], seconds)), access))
}
