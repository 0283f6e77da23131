// Puts the library's answers in the model's terms, so that they can be compared.
import ../connections { Graded }
import ../layout { Access }
import ../timetable { Arrival, Departure, StationId, Timetable, TrainId }
import ./answers { Label, Verdict }
import ./worlds { Move, World }

pub fn moved_timetable(world: World, moves: [Move; 3]) -> Timetable {
  var result = world.timetable()
  for i, ticks in moves {
    result = result.retimed(train_id(result, i), world.seconds(ticks))
  }

  result
}

pub fn train_id(timetable: Timetable, number: Int) -> TrainId {
  timetable.find_train("T{number}") else panic("a world has three trains")
}

pub fn label_of(timetable: Timetable, station: StationId, from: Arrival, to: Departure) -> Label {
  Label {
    station: Int(station),
    trains: (Int(from.train), Int(to.train)),
    platforms: (from.platform, to.platform),
    arrives: timetable.time_after(from, 0),
  }
}

pub fn verdict_of(timetable: Timetable, graded: Graded, access: Access) -> Verdict {
  connection = graded.connection
  assessment = graded.by(access)
  Verdict {
    label: label_of(timetable, connection.station, connection.from, connection.to),
    wait: graded.wait,
    time_to_change: assessment.walk,
    made: assessment.made,
    samples: assessment.samples,
    grade: graded.grade(access),
    why: assessment.reason.message,
  }
}

pub fn verdicts_of(timetable: Timetable, access: Access) -> List<Verdict> {
  connections.grade_all(timetable).map(graded => verdict_of(timetable, graded, access))
}
