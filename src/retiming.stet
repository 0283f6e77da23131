// What's gained and lost by moving one train.
import ./clock { Offset }
import ./connections { Graded }
import ./layout { Access }
import ./timetable { Connection, Timetable, TrainId }

// One connection whose grade changes for one kind of path.
pub data Change { access: Access, before: Graded, after: Graded }

pub data Effects { gains: List<Change>, losses: List<Change> }

// Moves a train at all its stops and on all its runs, and compares the grades. Each list is in the
// plan's order.
pub fn effects(timetable: Timetable, moved: TrainId, seconds: Offset) -> Effects {
  claim result == compare(
    connections.grade_all(timetable),
    connections.grade_all(timetable.retimed(moved, seconds)),
  )

  retimed = timetable.retimed(moved, seconds)
  compare(connections.grade_all(timetable), connections.grade_all(retimed))
}

// The two lists grade the same connections.
fn compare(before: [Graded], after: [Graded]) -> Effects {
  require before.size == after.size

  // No gain or loss is left out.
  claim every i in 0..before.size {
    every access: Access {
      change = Change { access, before: before[i], after: after[i] }
      result.gains.has(change) == change.is_gain() and result.losses.has(change) == change.is_loss()
    }
  }

  // Nothing else is listed.
  claim every change in result.gains { change.is_gain() and change.is_among(before, after) }
  claim every change in result.losses { change.is_loss() and change.is_among(before, after) }

  var changes = List<Change>()
  for i in 0..before.size {
    changes.push(Change { access: :stairs, before: before[i], after: after[i] })
    changes.push(Change { access: :step_free, before: before[i], after: after[i] })
  }

  Effects {
    gains: changes.filter(change => change.is_gain()),
    losses: changes.filter(change => change.is_loss()),
  }
}

fn Change.is_gain(self) -> Bool { @after.grade(@access).is_better_than(@before.grade(@access)) }

fn Change.is_loss(self) -> Bool { @before.grade(@access).is_better_than(@after.grade(@access)) }

spec fn Change.is_among(self, before: [Graded], after: [Graded]) -> Bool {
  any i in 0..min(before.size, after.size) { @before == before[i] and @after == after[i] }
}

// Moving a train can't harm, or help, a connection between two other trains.
pub proof fn others_are_unaffected(
  timetable: Timetable,
  moved: TrainId,
  seconds: Offset,
  connection: Connection,
) {
  require connection.from.train != moved, connection.to.train != moved

  claim if timetable.retimed(moved, seconds) returns retimed
      and connections.grade_one(timetable, connection) returns before
      and connections.grade_one(retimed, connection) returns after {
    after == before
  }
}
