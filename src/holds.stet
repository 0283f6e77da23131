// What holding trains for late feeders does.
pub module

import ./clock { Seconds }
import ./connections
import ./grading { Assessment, outranks }
import ./layout { Access }
import ./timetable { Connection, Timetable, TrainId }

// What a connection's hold does on one path, and how long it would have to be.
pub data Benefit {
  connection: Connection,
  access: Access,
  needs: Seconds?,  // See `grading.hold_needed`.
  unheld: Assessment,
  held: Assessment,
}

pub fn Benefit.is_saved(self) -> Bool {
  claim result == outranks(@held.grade(), @unheld.grade())

  @held.grade().is_better_than(@unheld.grade())
}

// Lists each connection and path that has a hold or needs one, in the order of `grade_all`.
pub fn benefits(timetable: Timetable) -> List<Benefit> {
  claim every connection in timetable.connections {
    every access: Access {
      row = benefit(timetable, connection, access)
      if connection.hold > 0 or (row.needs is some(needs) and needs > 0) { result.has(row) }
    }
  }

  claim every row in result {
    timetable.connections.has(row.connection)
      and row == benefit(timetable, row.connection, row.access)
      and (row.connection.hold > 0 or (row.needs is some(needs) and needs > 0))
  }

  var found = List<Benefit>()
  for connection in timetable.connections {
    for access in Access.all {
      row = benefit(timetable, connection, access)
      if connection.hold > 0 or (row.needs else 0) > 0 { found.push(row) }
    }
  }

  found
}

fn benefit(timetable: Timetable, connection: Connection, access: Access) -> Benefit {
  spec graded = connections.grade_one(timetable, connection)

  claim result.connection == connection and result.access == access
  claim result.held == graded.by(access)
  claim result.unheld
    == connections.grade_one(timetable, Connection { ..connection, hold: 0 }).by(access)
  claim grading.is_hold_needed(
    result.needs, graded.wait, result.held.walk, connection.from.delays, timetable.criteria,
  )

  Connection { station, from, to, hold } = connection
  wait = timetable.wait(from, to, earliest: 0)
  walk = timetable.stations[station].walk_time(from, to, access)
  Benefit {
    connection,
    access,
    needs: grading.hold_needed(wait, walk, from.delays, timetable.criteria),
    unheld: grading.assess(wait, walk, from.delays, timetable.criteria),
    held: grading.assess(wait, walk, from.delays, timetable.criteria, hold),
  }
}

// ## The worst case
// Returns how late each train reaches each of its stops, if every hold is used in full.
fn worst_lateness(timetable: Timetable) -> List<List<Seconds>> {
  claim result.size == timetable.trains.size
  claim every train, stops in result {
    stops.size == timetable.trains[train].recoveries.size
      and every stop, late in stops { late == lateness(timetable, train, stop) }
  }

  var holds = timetable.trains.map(train => List<Seconds>.filled(train.recoveries.size, 0))
  for connection in timetable.connections {
    edit longest = holds[Int(connection.to.train)][connection.to.stop]
    longest = max(longest, connection.hold)
  }

  List.filled_by(holds.size, train => follow(holds[train], timetable.trains[train].recoveries))
}

// Follows one train along its stops, given the longest hold and the recovery at each.
fn follow(holds: [Seconds], recoveries: [Size]) -> List<Seconds> {
  var arrivals = List<Seconds>(), left_late: Seconds = 0
  for stop, recovery in recoveries {
    late = max(left_late - recovery, 0)
    arrivals.push(late)
    left_late = max(late, holds[stop])
  }

  arrivals
}

// How late a train reaches a stop in the worst case, as README.md defines it.
pub spec fn lateness(timetable: Timetable, train: Int, stop: Int) -> Int {
  recoveries = timetable.trains.get(train)?.recoveries else return 0
  if not 0 < stop < recoveries.size { return 0 }
  arrived = lateness(timetable, train, stop - 1)
  left = max(arrived, longest_hold(timetable.connections, train, stop - 1))
  if left > recoveries[stop] { left - recoveries[stop] } else { 0 }
}

spec fn longest_hold(promised: [Connection], train: Int, stop: Int) -> Int {
  last = promised.last() else return 0
  earlier = longest_hold(promised[..promised.size - 1], train, stop)
  if Int(last.to.train) == train and last.to.stop == stop {
    max(earlier, last.hold)
  } else {
    earlier
  }
}
