// Grades the connections that a timetable promises.
pub module

import ./clock { Offset, Seconds }
import ./grading { Assessment, Grade }
import ./layout { Access }
import ./timetable { Connection, Timetable }

pub data Graded {
  connection: Connection,
  wait: Size,  // Until the promised run, which is the first to leave once the feeder is in.
  stairs: Assessment,
  step_free: Assessment,
}

pub fn Graded.by(self, access: Access) -> Assessment {
  match access {
    :stairs => @stairs
    :step_free => @step_free
  }
}

pub fn Graded.grade(self, access: Access) -> Grade { @by(access).grade() }

// Grades every promised connection, in the plan's order.
pub fn grade_all(timetable: Timetable) -> List<Graded> {
  claim result.size == timetable.connections.size
  claim every i, connection in timetable.connections {
    result[i] == grade_one(timetable, connection)
  }

  timetable.connections.map(connection => grade_one(timetable, connection))
}

pub fn grade_one(timetable: Timetable, connection: Connection) -> Graded {
  spec from = connection.from
  spec to = connection.to
  spec station = timetable.stations[connection.station]

  // The wait ends exactly when the onward train first leaves.
  claim result.connection == connection and timetable.leaves_after(from, to, result.wait)
  claim every sooner in 0..result.wait { not timetable.leaves_after(from, to, sooner) }

  // A connection shorter than its walking time is never accepted.
  claim every access: Access {
    result.grade(access) == :broken
      or (station.walk_time(from, to, access) is some(walk_time) and walk_time <= result.wait)
  }

  // Nor is one that's shorter than its station's change time, whatever its hold.
  claim if station.change_seconds is some(published) and result.wait < published {
    every access: Access { result.grade(access) == :broken }
  }

  // Nor is one that's too rarely made, counting the feeder's own delays against the time to change.
  claim every access: Access {
    path = result.by(access)
    time_to_change = station.time_to_change(from, to, access)
    path.walk == time_to_change
      and path.samples == from.delays.size
      and path.made == grading.survived(result.wait, time_to_change, from.delays, connection.hold)
      and if path.is_too_rarely_made(timetable.criteria) { result.grade(access) == :broken }
  }

  // A change time never counts a delay as made if it leaves too little time for the walk itself.
  claim every access: Access {
    walk_time = station.walk_time(from, to, access)
    result.by(access).made <= grading.survived(result.wait, walk_time, from.delays, connection.hold)
  }

  claim every access: Access {
    result.grade(access) == grading.deserved_grade(
      result.wait,
      station.time_to_change(from, to, access),
      from.delays,
      timetable.criteria,
      connection.hold,
    )
  }

  wait = timetable.wait(connection.from, connection.to, earliest: 0)
  Graded {
    connection,
    wait,
    stairs: assess(timetable, connection, wait, :stairs),
    step_free: assess(timetable, connection, wait, :step_free),
  }
}

fn assess(timetable: Timetable, connection: Connection, wait: Size, access: Access) -> Assessment {
  station = timetable.stations[connection.station]
  time_to_change = station.time_to_change(connection.from, connection.to, access)
  grading.assess(wait, time_to_change, connection.from.delays, timetable.criteria, connection.hold)
}

// Holding a train, or holding it for longer, never makes a grade worse.
pub proof fn longer_hold_is_no_worse(
  timetable: Timetable,
  connection: Connection,
  shorter: Seconds,
) {
  require shorter <= connection.hold

  claim if grade_one(timetable, Connection { ..connection, hold: shorter }) returns before
      and grade_one(timetable, connection) returns after {
    after.wait == before.wait and every access: Access {
      not grading.outranks(before.grade(access), after.grade(access))
    }
  }
}

// Shifting every train by the same amount leaves all grades unchanged, and all waits too.
pub proof fn shifting_changes_no_grade(timetable: Timetable, seconds: Offset) {
  claim if timetable.shifted(seconds) returns shifted
      and grade_all(timetable) returns before
      and grade_all(shifted) returns after {
    after == before
  }
}
