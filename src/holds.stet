// What holding trains for late feeders does.
pub module

import ./clock { Seconds }
import ./connections
import ./grading { Assessment, outranks }
import ./layout { Access }
import ./timetable { Connection, Timetable }

// What a connection's hold does on one path, and how long it would have to be.
pub data Benefit {
  connection: Connection,
  access: Access,
  needs: Seconds?,  // See `grading.hold_needed`.
  unheld: Assessment,
  held: Assessment,
}

pub fn Benefit.is_saved(self) -> Bool {
  claim result == outranks(@held.grade(), @unheld.grade())

  @held.grade().is_better_than(@unheld.grade())
}

// Lists each connection and path that has a hold or needs one, in the order of `grade_all`.
pub fn benefits(timetable: Timetable) -> List<Benefit> {
  claim every connection in timetable.connections {
    every access: Access {
      row = benefit(timetable, connection, access)
      if connection.hold > 0 or (row.needs is some(needs) and needs > 0) { result.has(row) }
    }
  }

  claim every row in result {
    timetable.connections.has(row.connection)
      and row == benefit(timetable, row.connection, row.access)
      and (row.connection.hold > 0 or (row.needs is some(needs) and needs > 0))
  }

  var found = List<Benefit>()
  for connection in timetable.connections {
    for access in Access.all {
      row = benefit(timetable, connection, access)
      if connection.hold > 0 or (row.needs else 0) > 0 { found.push(row) }
    }
  }

  found
}

fn benefit(timetable: Timetable, connection: Connection, access: Access) -> Benefit {
  spec graded = connections.grade_one(timetable, connection)

  claim result.connection == connection and result.access == access
  claim result.held == graded.by(access)
  claim result.unheld
    == connections.grade_one(timetable, Connection { ..connection, hold: 0 }).by(access)
  claim grading.is_hold_needed(
    result.needs, graded.wait, result.held.walk, connection.from.delays, timetable.criteria,
  )

  Connection { station, from, to, hold } = connection
  wait = timetable.wait(from, to, earliest: 0)
  walk = timetable.stations[station].walk_time(from, to, access)
  Benefit {
    connection,
    access,
    needs: grading.hold_needed(wait, walk, from.delays, timetable.criteria),
    unheld: grading.assess(wait, walk, from.delays, timetable.criteria),
    held: grading.assess(wait, walk, from.delays, timetable.criteria, hold),
  }
}
