#!/bin/sh
# Adds the library to a new project, and calls it from there. It runs in an empty folder.
set -e
set -u

project=$(cd "$(dirname "$0")/.." && pwd)

stet new caller tool empty
cd caller
stet add "$project/src" rail/timetable
cp "$project/examples/mittelland.json" src/plan.json

# Every module but the command can be imported, including any that's added later.
for file in "$project"/src/*.stet; do
  module=$(basename "$file" .stet)
  if [ "$module" = main ] || grep -q '^part of ' "$file"; then continue; fi
  if [ "$module" = timetable ]; then
    echo "import rail/timetable"
  else
    echo "import rail/timetable/$module"
  fi
done > src/main.stet

# This makes each call that README.md offers, and prints the library's two kinds of refusal.
cat >> src/main.stet <<'END'

const source: [u8] = embed "plan.json"

fn main() {
  given = plan.from_json(source)
  planned = timetable.Timetable.new(given)
  olten = planned.find_station("Olten") else panic("the example has it")
  s8 = planned.find_train("S8") else panic("the example has it")

  grades = connections.grade_all(planned.shifted(90))
  Console.print("{grades.map(graded => graded.grade(:stairs))}")
  Console.print("{connections.grade_all(planned.retimed(s8, 120)).map(graded => graded.wait)}")
  Console.print(report.grade_table(planned, grades).lines().last() else "")
  found = transfers.at_station(planned, olten)
  Console.print(report.transfer_table(planned, olten, found).lines().last() else "")
  effects = retiming.effects(planned, s8, -90)
  Console.print(report.effects_table(planned, effects).lines().last() else "")
  benefits = holds.benefits(planned)
  Console.print("{benefits.map(benefit => benefit.needs else -1)}")
  Console.print(report.hold_tables(planned, benefits, holds.risks(planned)).lines().last() else "")

  var published = copy given
  published.stations[1].change_seconds = 241
  regraded = connections.grade_all(timetable.Timetable.new(published))
  Console.print("{regraded.map(graded => graded.grade(:stairs))}")

  _ = plan.from_json("") catch e { Console.print("{e}") }
  _ = timetable.Timetable.new(plan.Plan { ..given, stations: [] }) catch e { Console.print("{e}") }
}
END

stet run src/main.stet > out
diff -b - out <<'END'
[tight, tight, slow, comfortable, comfortable]
[300, 300, 780, 120, 120]
step-free: 2 comfortable, 0 tight, 0 slow, 3 broken
IC5 58:00 RE12 7 > 12 2:15 11:00 13:00 no path - -
2 losses, 0 gains
[15, 15]
0 saved, 0 at risk
[tight, tight, slow, broken, broken]
must be JSON, but is empty
train "IC5" at "Olten": there's no such station
END
