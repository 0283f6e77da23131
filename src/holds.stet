// What holding trains for late feeders does, and what it could cost further down the line.
pub module

import ./clock { Offset, Seconds }
import ./connections { Graded }
import ./grading { Assessment, Criteria, DelayToSurvive, Grade, outranks }
import ./layout { Access }
import ./timetable { Arrival, Connection, Timetable, TrainId }

// What a connection's hold does on one path, and how long it would have to be.
pub data Benefit {
  connection: Connection,
  access: Access,
  needs: Seconds?,  // See `grading.hold_needed`.
  unheld: Assessment,
  held: Assessment,
}

pub fn Benefit.is_saved(self) -> Bool {
  claim result == outranks(@held.grade(), @unheld.grade())

  @held.grade().is_better_than(@unheld.grade())
}

// Lists each connection and path that has a hold or needs one, in the order of `grade_all`.
pub fn benefits(timetable: Timetable) -> List<Benefit> {
  spec grades = connections.grade_all(timetable)

  claim are_benefits(result, grades, timetable.criteria)

  criteria = timetable.criteria
  var by_stop = Map<(TrainId, Size), DelayToSurvive>()
  var found = List<Benefit>()
  for i, graded in connections.grade_all(timetable) {
    invariant are_benefits(found, grades[..i], criteria)
    invariant every key, known in by_stop {
      every each in timetable.connections {
        if key == (each.from.train, each.from.stop) { is_for(known, each, criteria) }
      }
    }

    // A stop may feed many connections, and the claim on Timetable says that they share its delays.
    Arrival { train, stop, delays, .. } = graded.connection.from
    to_survive = by_stop.get_or_insert_by((train, stop), () => DelayToSurvive.new(delays, criteria))
    both = [
      benefit(graded, :stairs, criteria, to_survive),
      benefit(graded, :step_free, criteria, to_survive),
    ]
    found += both.filter(row => row.connection.hold > 0 or (row.needs else 0) > 0)
  }

  found
}

fn benefit(
  graded: Graded,
  access: Access,
  criteria: Criteria,
  to_survive: DelayToSurvive,
) -> Benefit {
  proved require is_for(to_survive, graded.connection, criteria)

  claim result.describes(graded, access, criteria)

  Graded { connection, wait, .. } = graded
  held = graded.by(access)
  Benefit {
    connection,
    access,
    needs: to_survive.hold_needed(wait, held.walk),
    unheld: grading.assess(wait, held.walk, connection.from.delays, criteria),
    held,
  }
}

// It was worked out from this connection's delays, and these criteria.
spec fn is_for(to_survive: DelayToSurvive, connection: Connection, criteria: Criteria) -> Bool {
  to_survive.delays == connection.from.delays and to_survive.criteria == criteria
}

// Each connection and path that has a hold or needs one is listed, and no other is.
pub spec fn are_benefits(listed: [Benefit], grades: [Graded], criteria: Criteria) -> Bool {
  (every graded in grades {
    every access: Access {
      if has_or_needs_hold(graded, access, criteria) {
        any row in listed { row.describes(graded, access, criteria) }
      }
    }
  })
    and every row in listed {
      (row.connection.hold > 0 or (row.needs is some(needs) and needs > 0))
        and any graded in grades { row.describes(graded, row.access, criteria) }
    }
}

spec fn has_or_needs_hold(graded: Graded, access: Access, criteria: Criteria) -> Bool {
  Connection { from, hold, .. } = graded.connection
  hold > 0
    or (grading.hold_needed(graded.wait, graded.by(access).walk, from.delays, criteria) else 0) > 0
}

// The row has that connection's counts and grades on that path, and the hold that it needs.
pub spec fn Benefit.describes(self, graded: Graded, access: Access, criteria: Criteria) -> Bool {
  delays = graded.connection.from.delays
  @connection == graded.connection
    and @access == access
    and @held == graded.by(access)
    and @unheld == grading.assess(graded.wait, @held.walk, delays, criteria, hold: 0)
    and grading.is_hold_needed(@needs, graded.wait, @held.walk, delays, criteria)
}

// ## The worst case
// A connection whose grade gets worse on one path, if holds make its feeder `late`.
pub data Risk {
  connection: Connection,
  access: Access,
  late: Seconds,
  before: Assessment,
  after: Assessment,
}

// Lists the grades that get worse if every hold is used in full, in the order of `grade_all`.
pub fn risks(timetable: Timetable) -> List<Risk> {
  spec grades = connections.grade_all(timetable)

  claim are_risks(result, timetable, grades)

  lates = worst_lateness(timetable)
  var found = List<Risk>()
  for i, graded in connections.grade_all(timetable) {
    invariant are_risks(found, timetable, grades[..i])

    from = graded.connection.from
    late = lates[Int(from.train)][from.stop]
    prove every access: Access { is_deserved(timetable, graded, access) }

    // If the feeder is on time, no grade can change, so its delays needn't be counted again.
    if late == 0 { continue }
    both = [risk(timetable, graded, :stairs, late), risk(timetable, graded, :step_free, late)]
    found += both.filter(row => row.before.grade().is_better_than(row.after.grade()))
  }

  found
}

fn risk(timetable: Timetable, graded: Graded, access: Access, late: Seconds) -> Risk {
  spec from = graded.connection.from

  claim if is_deserved(timetable, graded, access)
      and late == lateness(timetable, Int(from.train), from.stop) {
    result.describes(timetable, graded, access)
  }

  Graded { connection, wait, .. } = graded
  criteria = timetable.criteria
  time_to_change = graded.by(access).walk

  // A feeder with no recorded delays counts as on time once, so that its lateness can be judged.
  delays: [Offset] = if connection.from.delays.is_empty() { [0] } else { connection.from.delays }
  Risk {
    connection,
    access,
    late,
    before: grading.assess(wait, time_to_change, delays, criteria, connection.hold),
    after: grading.assess(wait, time_to_change, delays, criteria, connection.hold, late),
  }
}

// Returns how late each train reaches each of its stops, if every hold is used in full.
fn worst_lateness(timetable: Timetable) -> List<List<Seconds>> {
  claim result.size == timetable.trains.size
  claim every train, stops in result {
    every stop, late in stops { late == lateness(timetable, train, stop) }
  }

  holds = longest_holds(timetable)
  List.filled_by(holds.size, train => follow(timetable, train, holds[train]))
}

// Returns the longest hold at each stop of each train.
fn longest_holds(timetable: Timetable) -> List<List<Seconds>> {
  claim result.size == timetable.trains.size
  claim are_longest(result, timetable.connections)

  var holds = timetable.trains.map(train => List<Seconds>.filled(train.recoveries.size, 0))
  for connection in timetable.connections {
    edit longest = holds[Int(connection.to.train)][connection.to.stop]
    longest = max(longest, connection.hold)
  }

  holds
}

// Follows one train along its stops, given the longest hold at each.
fn follow(timetable: Timetable, train: Size, holds: [Seconds]) -> List<Seconds> {
  proved require every stop, hold in holds {
    hold == longest_hold(timetable.connections, train, stop)
  }

  claim every stop, late in result { late == lateness(timetable, train, stop) }

  var arrivals = List<Seconds>(), left_late: Seconds = 0
  for stop, recovery in timetable.trains[train].recoveries {
    invariant left_late
      == if stop == 0 {
        0
      } else {
        max(arrivals[stop - 1], longest_hold(timetable.connections, train, stop - 1))
      }

    late = max(left_late - recovery, 0)
    arrivals.push(late)
    left_late = max(late, holds[stop])
  }

  arrivals
}

// ## What the worst case means
// Every grade that the worst case makes worse is listed, and no other is.
pub spec fn are_risks(listed: [Risk], timetable: Timetable, grades: [Graded]) -> Bool {
  (every graded in grades {
    every access: Access {
      if outranks(graded.grade(access), worst_grade(timetable, graded, access)) {
        any row in listed { row.describes(timetable, graded, access) }
      }
    }
  })
    and every row in listed {
      outranks(row.before.grade(), row.after.grade())
        and any graded in grades { row.describes(timetable, graded, row.access) }
    }
}

// The row has that connection's grade on that path, and its lateness and grade in the worst case.
pub spec fn Risk.describes(self, timetable: Timetable, graded: Graded, access: Access) -> Bool {
  from = graded.connection.from
  @connection == graded.connection
    and @access == access
    and @late == lateness(timetable, Int(from.train), from.stop)
    and @before.grade() == graded.grade(access)
    and @after.grade() == worst_grade(timetable, graded, access)
}

spec fn is_deserved(timetable: Timetable, graded: Graded, access: Access) -> Bool {
  Connection { from, hold, .. } = graded.connection
  graded.grade(access) == grading.deserved_grade(
    graded.wait,
    graded.by(access).walk,
    from.delays,
    timetable.criteria,
    hold,
  )
}

// The onward train's own lateness plays no part.
pub spec fn worst_grade(timetable: Timetable, graded: Graded, access: Access) -> Grade {
  Connection { from, hold, .. } = graded.connection
  late = lateness(timetable, Int(from.train), from.stop)
  delays: [Int] = if from.delays.size == 0 { [late] } else { from.delays.map(each => each + late) }
  grading.deserved_grade(graded.wait, graded.by(access).walk, delays, timetable.criteria, hold)
}

// How late a train reaches a stop in the worst case, as README.md defines it.
pub spec fn lateness(timetable: Timetable, train: Int, stop: Int) -> Int {
  // Holds don't add up: no train is later than a single one of its own earlier holds.
  claim result >= 0
  claim result == 0 or any held in timetable.connections {
    Int(held.to.train) == train and held.to.stop < stop and result <= held.hold
  }

  recoveries = timetable.trains.get(train)?.recoveries else return 0
  if not 0 < stop < recoveries.size { return 0 }
  arrived = lateness(timetable, train, stop - 1)
  left = max(arrived, longest_hold(timetable.connections, train, stop - 1))
  if left > recoveries[stop] { left - recoveries[stop] } else { 0 }
}

spec fn longest_hold(promised: [Connection], train: Int, stop: Int) -> Int {
  claim every each in promised {
    if leaves_from(each, train, stop) { each.hold <= result }
  }

  claim result == 0
    or any each in promised { leaves_from(each, train, stop) and each.hold == result }

  last = promised.last() else return 0
  earlier = longest_hold(promised[..promised.size - 1], train, stop)
  if leaves_from(last, train, stop) { max(earlier, last.hold) } else { earlier }
}

spec fn leaves_from(connection: Connection, train: Int, stop: Int) -> Bool {
  Int(connection.to.train) == train and connection.to.stop == stop
}

spec fn are_longest(holds: [List<Seconds>], promised: [Connection]) -> Bool {
  every train, stops in holds {
    every stop, hold in stops { hold == longest_hold(promised, train, stop) }
  }
}
