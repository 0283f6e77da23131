// Uses the library to find the retimings of a train that make no connection worse.
import /src/plan
import /src/retiming
import /src/timetable { Timetable }

data NoSuchTrain {}

// Tries each half minute from five minutes earlier to five minutes later.
pub fn safe_moves(plan_json: [u8], name: Str) -> List<Int> {
  timetable = Timetable.new(plan.from_json(plan_json))
  train = timetable.find_train(name) else fail NoSuchTrain {}
  var safe = List<Int>()
  for seconds in -300..=300 by 30 {
    if retiming.effects(timetable, train, seconds).losses.is_empty() { safe.push(seconds) }
  }

  safe
}

const example: [u8] = embed "mittelland.json"

expect safe_moves(example, "S8") == [-30, 0, 30, 60, 90]
