// What holding trains for late feeders does, and what it could cost further down the line.
pub module

import ./clock { Offset, Seconds }
import ./connections { Graded }
import ./grading { Assessment, Grade, outranks }
import ./layout { Access }
import ./timetable { Connection, Timetable, TrainId }

// What a connection's hold does on one path, and how long it would have to be.
pub data Benefit {
  connection: Connection,
  access: Access,
  needs: Seconds?,  // See `grading.hold_needed`.
  unheld: Assessment,
  held: Assessment,
}

pub fn Benefit.is_saved(self) -> Bool {
  claim result == outranks(@held.grade(), @unheld.grade())

  @held.grade().is_better_than(@unheld.grade())
}

// Lists each connection and path that has a hold or needs one, in the order of `grade_all`.
pub fn benefits(timetable: Timetable) -> List<Benefit> {
  claim every connection in timetable.connections {
    every access: Access {
      row = benefit(timetable, connection, access)
      if connection.hold > 0 or (row.needs is some(needs) and needs > 0) { result.has(row) }
    }
  }

  claim every row in result {
    timetable.connections.has(row.connection)
      and row == benefit(timetable, row.connection, row.access)
      and (row.connection.hold > 0 or (row.needs is some(needs) and needs > 0))
  }

  var found = List<Benefit>()
  for connection in timetable.connections {
    for access in Access.all {
      row = benefit(timetable, connection, access)
      if connection.hold > 0 or (row.needs else 0) > 0 { found.push(row) }
    }
  }

  found
}

fn benefit(timetable: Timetable, connection: Connection, access: Access) -> Benefit {
  spec graded = connections.grade_one(timetable, connection)

  claim result.connection == connection and result.access == access
  claim result.held == graded.by(access)
  claim result.unheld
    == connections.grade_one(timetable, Connection { ..connection, hold: 0 }).by(access)
  claim grading.is_hold_needed(
    result.needs, graded.wait, result.held.walk, connection.from.delays, timetable.criteria,
  )

  Connection { station, from, to, hold } = connection
  wait = timetable.wait(from, to, earliest: 0)
  walk = timetable.stations[station].walk_time(from, to, access)
  Benefit {
    connection,
    access,
    needs: grading.hold_needed(wait, walk, from.delays, timetable.criteria),
    unheld: grading.assess(wait, walk, from.delays, timetable.criteria),
    held: grading.assess(wait, walk, from.delays, timetable.criteria, hold),
  }
}

// ## The worst case
// A connection whose grade gets worse on one path, if holds make its feeder `late`.
pub data Risk {
  connection: Connection,
  access: Access,
  late: Seconds,
  before: Assessment,
  after: Assessment,
}

// Lists the grades that get worse if every hold is used in full, in the order of `grade_all`.
pub fn risks(timetable: Timetable) -> List<Risk> {
  // Every grade that the worst case makes worse is listed.
  claim every connection in timetable.connections {
    graded = connections.grade_one(timetable, connection)
    every access: Access {
      if outranks(graded.grade(access), worst_grade(timetable, graded, access)) {
        any listed in result { listed.connection == connection and listed.access == access }
      }
    }
  }

  // No other is, and each has the grade that `grade_all` gives it and the one that it falls to.
  claim every listed in result {
    graded = connections.grade_one(timetable, listed.connection)
    timetable.connections.has(listed.connection)
      and listed.late
        == lateness(timetable, Int(listed.connection.from.train), listed.connection.from.stop)
      and listed.before.grade() == graded.grade(listed.access)
      and listed.after.grade() == worst_grade(timetable, graded, listed.access)
      and outranks(listed.before.grade(), listed.after.grade())
  }

  lates = worst_lateness(timetable)
  var found = List<Risk>()
  for connection in timetable.connections {
    late = lates[Int(connection.from.train)][connection.from.stop]
    for access in Access.all {
      row = risk(timetable, connection, access, late)
      if row.before.grade().is_better_than(row.after.grade()) { found.push(row) }
    }
  }

  found
}

fn risk(timetable: Timetable, connection: Connection, access: Access, late: Seconds) -> Risk {
  Connection { station, from, to, hold } = connection
  wait = timetable.wait(from, to, earliest: 0)
  walk = timetable.stations[station].walk_time(from, to, access)
  delays: [Offset] = if from.delays.is_empty() { [0] } else { from.delays }
  Risk {
    connection,
    access,
    late,
    before: grading.assess(wait, walk, delays, timetable.criteria, hold),
    after: grading.assess(wait, walk, delays.map(delay => delay + late), timetable.criteria, hold),
  }
}

// Returns how late each train reaches each of its stops, if every hold is used in full.
fn worst_lateness(timetable: Timetable) -> List<List<Seconds>> {
  claim result.size == timetable.trains.size
  claim every train, stops in result {
    stops.size == timetable.trains[train].recoveries.size
      and every stop, late in stops { late == lateness(timetable, train, stop) }
  }

  var holds = timetable.trains.map(train => List<Seconds>.filled(train.recoveries.size, 0))
  for connection in timetable.connections {
    edit longest = holds[Int(connection.to.train)][connection.to.stop]
    longest = max(longest, connection.hold)
  }

  List.filled_by(holds.size, train => follow(holds[train], timetable.trains[train].recoveries))
}

// Follows one train along its stops, given the longest hold and the recovery at each.
fn follow(holds: [Seconds], recoveries: [Size]) -> List<Seconds> {
  var arrivals = List<Seconds>(), left_late: Seconds = 0
  for stop, recovery in recoveries {
    late = max(left_late - recovery, 0)
    arrivals.push(late)
    left_late = max(late, holds[stop])
  }

  arrivals
}

// A connection's grade in the worst case. The onward train's own lateness plays no part.
pub spec fn worst_grade(timetable: Timetable, graded: Graded, access: Access) -> Grade {
  from = graded.connection.from
  late = lateness(timetable, Int(from.train), from.stop)
  delays: [Int] = if from.delays.size == 0 {
    [late]
  } else {
    from.delays.map(delay => delay + late)
  }

  grading.deserved_grade(
    graded.wait,
    graded.by(access).walk,
    delays,
    timetable.criteria,
    graded.connection.hold,
  )
}

// How late a train reaches a stop in the worst case, as README.md defines it.
pub spec fn lateness(timetable: Timetable, train: Int, stop: Int) -> Int {
  recoveries = timetable.trains.get(train)?.recoveries else return 0
  if not 0 < stop < recoveries.size { return 0 }
  arrived = lateness(timetable, train, stop - 1)
  left = max(arrived, longest_hold(timetable.connections, train, stop - 1))
  if left > recoveries[stop] { left - recoveries[stop] } else { 0 }
}

spec fn longest_hold(promised: [Connection], train: Int, stop: Int) -> Int {
  last = promised.last() else return 0
  earlier = longest_hold(promised[..promised.size - 1], train, stop)
  if Int(last.to.train) == train and last.to.stop == stop {
    max(earlier, last.hold)
  } else {
    earlier
  }
}
