// A station's change time changes no grade at any other station. This proves that for a scheduler
// who adds one to the plan, alters it or takes it out.
pub module

import ./connections
import ./plan { Plan }
import ./timetable { Connection, Timetable }

// Both plans promise the same connections, and those at other stations keep their waits, walks,
// counts and grades.
pub proof fn change_time_changes_no_other_grade(
  given: Plan,
  edited: Plan,
  station: Int,
  connection: Connection,
) {
  require differ_in_change_time(given, edited, station), Int(connection.station) != station

  claim if Timetable.new(given) returns before and Timetable.new(edited) returns after {
    after.connections == before.connections
      and if connections.grade_one(before, connection) returns was
          and connections.grade_one(after, connection) returns now {
            now == was
          }
  }

  if Timetable.new(given) returns before and Timetable.new(edited) returns after {
    timetable.same_calls_give_same_connections(given, edited, before, after)
  }
}

// The plans are the same, apart from the change time of the station at that position.
pub spec fn differ_in_change_time(given: Plan, edited: Plan, station: Int) -> Bool {
  edited == Plan { ..given, stations: edited.stations }
    and edited.stations.size == given.stations.size
    and every i, was in given.stations {
      now = edited.stations[i]
      now
        == if i == station {
          plan.Station { ..was, change_seconds: now.change_seconds }
        } else {
          was
        }
    }
}
