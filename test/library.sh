#!/bin/sh
# Adds the library to a new project, and calls it from there. It runs in an empty folder.
set -e
set -u

project=$(cd "$(dirname "$0")/.." && pwd)

stet new caller tool empty
cd caller
stet add "$project/src" rail/timetable
cp "$project/examples/mittelland.json" src/plan.json

cat > src/main.stet <<'END'
import rail/timetable { Timetable }
import rail/timetable/connections
import rail/timetable/plan

const source: [u8] = embed "plan.json"

fn main() {
  timetable = Timetable.new(plan.from_json(source))
  Console.print("{connections.grade_all(timetable).map(graded => graded.grade(:stairs))}")
}
END

stet run src/main.stet > out
diff - out <<'END'
[tight, tight, slow, comfortable, comfortable]
END
