// What's gained and lost by moving one train.
pub module

import ./clock { Offset }
import ./connections { Graded }
import ./grading { outranks }
import ./layout { Access }
import ./timetable { Connection, Timetable, TrainId }

// A change of grade, and not of trains: one connection on one path, before and after the move.
pub data Change { access: Access, before: Graded, after: Graded }

pub data Effects { gains: List<Change>, losses: List<Change> }

// Moves a train at all its stops and on all its runs, and compares the grades. Each list is in the
// plan's order.
pub fn effects(timetable: Timetable, moved: TrainId, seconds: Offset) -> Effects {
  claim are_effects(
    result,
    connections.grade_all(timetable),
    connections.grade_all(timetable.retimed(moved, seconds)),
  )

  // A move that leaves a connection too rarely made is never a gain for it.
  claim every gain in result.gains {
    not gain.after.by(gain.access).is_too_rarely_made(timetable.criteria)
  }

  // It's always a loss, unless the connection was broken already.
  claim every connection in timetable.connections {
    before = connections.grade_one(timetable, connection)
    after = connections.grade_one(timetable.retimed(moved, seconds), connection)
    every access: Access {
      if after.by(access).is_too_rarely_made(timetable.criteria) {
        before.grade(access) == :broken or result.losses.has(Change { access, before, after })
      }
    }
  }

  retimed = timetable.retimed(moved, seconds)
  compare(connections.grade_all(timetable), connections.grade_all(retimed))
}

// Each grade that gets better or worse is listed once, in order, and nothing else is.
pub spec fn are_effects(listed: Effects, before: [Graded], after: [Graded]) -> Bool {
  pairs = side_by_side(before, after, min(before.size, after.size))
  before.size == after.size
    and listed.gains
      == pairs.filter(c => outranks(c.after.grade(c.access), c.before.grade(c.access)))
    and listed.losses
      == pairs.filter(c => outranks(c.before.grade(c.access), c.after.grade(c.access)))
}

// The first `count` connections, for each path, whether or not their grades change.
spec fn side_by_side(before: [Graded], after: [Graded], count: Int) -> [Change] {
  claim every change in result { after.has(change.after) }

  if not 0 < count <= min(before.size, after.size) { return [] }
  i = count - 1
  side_by_side(before, after, i) + [
    Change { access: :stairs, before: before[i], after: after[i] },
    Change { access: :step_free, before: before[i], after: after[i] },
  ]
}

// The two lists grade the same connections.
fn compare(before: [Graded], after: [Graded]) -> Effects {
  require before.size == after.size

  claim are_effects(result, before, after)

  // No connection breaks without being listed as a loss. This follows from the claim above, but the
  // prover needs it spelled out for the last claim on `effects`, that such a move is always a loss.
  claim every i in 0..before.size {
    every access: Access {
      if before[i].grade(access) != :broken and after[i].grade(access) == :broken {
        result.losses.has(Change { access, before: before[i], after: after[i] })
      }
    }
  }

  var changes = List<Change>()
  for i in 0..before.size {
    invariant changes == side_by_side(before, after, i)

    changes.push(Change { access: :stairs, before: before[i], after: after[i] })
    changes.push(Change { access: :step_free, before: before[i], after: after[i] })
  }

  Effects {
    gains: changes.filter(change => change.is_gain()),
    losses: changes.filter(change => change.is_loss()),
  }
}

fn Change.is_gain(self) -> Bool { @after.grade(@access).is_better_than(@before.grade(@access)) }

fn Change.is_loss(self) -> Bool { @before.grade(@access).is_better_than(@after.grade(@access)) }

// Moving a train can't harm, or help, a connection between two other trains.
pub proof fn others_are_unaffected(
  timetable: Timetable,
  moved: TrainId,
  seconds: Offset,
  connection: Connection,
) {
  require connection.from.train != moved, connection.to.train != moved

  claim if timetable.retimed(moved, seconds) returns retimed
      and connections.grade_one(timetable, connection) returns before
      and connections.grade_one(retimed, connection) returns after {
    after == before
  }
}

// Retiming both of a connection's trains by the same amount leaves its wait and grades unchanged.
pub proof fn moving_both_changes_nothing(
  timetable: Timetable,
  seconds: Offset,
  connection: Connection,
) {
  require connection.from.train != connection.to.train

  claim if timetable.retimed(connection.from.train, seconds) returns halfway
      and halfway.retimed(connection.to.train, seconds) returns retimed
      and connections.grade_one(timetable, connection) returns before
      and connections.grade_one(retimed, connection) returns after {
    after == before
  }
}
