// Shifting every train by the same amount leaves all grades unchanged. This proves that for a
// scheduler who writes the new times into the plan, which is how the command's users do it.
pub module

part proofs/rewriting

import ./clock { Period }
import ./connections { Graded }
import ./plan { Plan, Promise, Stop, Time }
import ./timetable { Arrival, Call, Connection, Departure, Event, Link, Timetable }

// Each connection has a counterpart in the later plan, with the same wait and the same grades. A
// negative shift gives the converse, so the later plan has no connections of its own.
pub proof fn writing_times_later_changes_no_grade(
  given: Plan,
  later: Plan,
  seconds: Int,
  connection: Connection,
) {
  require is_written_later(given, later, seconds)

  claim if Timetable.new(given) returns planned
      and Timetable.new(later) returns rewritten
      and planned.connections.has(connection) {
    any moved in rewritten.connections {
      is_counterpart(planned, connection, moved, seconds)
        and if connections.grade_one(planned, connection) returns before
            and connections.grade_one(rewritten, moved) returns after {
              after == Graded { ..before, connection: moved }
            }
    }
  }

  if Timetable.new(given) returns planned
      and Timetable.new(later) returns rewritten
      and planned.connections.has(connection) {
    counterpart_exists(given, later, seconds, planned, rewritten, connection)
    moved = rewritten.connections.first_where(
      each => is_counterpart(planned, connection, each, seconds)
    ) else return
    counterpart_has_same_grades(given, later, seconds, planned, rewritten, connection, moved)
  }
}

// Every time in the plan is later by `seconds`, and may be written for another run.
pub spec fn is_written_later(given: Plan, later: Plan, seconds: Int) -> Bool {
  later == Plan { ..given, trains: later.trains, promises: later.promises }
    and later.trains.size == given.trains.size
    and later.promises.size == given.promises.size
    and (every i, train in given.trains { is_later_train(train, later.trains[i], seconds) })
    and every i, promise in given.promises {
      moved = later.promises[i]
      moved == Promise { ..promise, arrives: moved.arrives }
        and is_later(promise.arrives, moved.arrives, seconds, given.period.seconds)
    }
}

spec fn is_later_train(given: plan.Train, later: plan.Train, seconds: Int) -> Bool {
  later == plan.Train { ..given, stops: later.stops }
    and later.stops.size == given.stops.size
    and every i, stop in given.stops {
      moved = later.stops[i]
      moved == Stop { ..stop, arrives: moved.arrives, departs: moved.departs }
        and is_later(stop.arrives, moved.arrives, seconds, given.interval.seconds)
        and is_later(stop.departs, moved.departs, seconds, given.interval.seconds)
    }
}

spec fn is_later(given: Time?, later: Time?, seconds: Int, repeat: Period) -> Bool {
  before = given else return later is none
  later is some(after) and clock.happens_at(after.seconds, before.seconds + seconds, repeat)
}

// The same change between the same trains, that much later in the period.
pub spec fn is_counterpart(
  planned: Timetable,
  connection: Connection,
  moved: Connection,
  seconds: Int,
) -> Bool {
  onward = planned.trains.get(Int(connection.to.train)) else return false
  moved.station == connection.station
    and moved.hold == connection.hold
    and moved.from == Arrival { ..connection.from, time: moved.from.time }
    and moved.to == Departure { ..connection.to, time: moved.to.time }
    and moved.from.time == (connection.from.time + seconds).floor_mod(planned.period)
    and clock.happens_at(moved.to.time, connection.to.time + seconds, onward.interval)
}
