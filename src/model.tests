// Compares the whole library, from a plan to its answers, with a model that watches the station
// clock second by second. The period is 12 seconds, so that ties and wrapping are common.
import ./clock
import ./connections
import ./grading { Criteria, Grade }
import ./layout { Access }
import ./plan { Interval, Plan, Time }
import ./retiming { Change }
import ./timetable { StationId, Timetable, TrainId }
import ./transfers

const period = 12

type Few = Int where 0 <= it <= 4
type Written = Int where 0 <= it <= 30
type Move = Int where -30 <= it <= 30
type Delay = Int where -2 <= it <= 6
type Which = Int where 0 <= it < 3  // One of three trains, or of three platforms.

table Repeat | seconds: Int {
  once       | 12
  twice      | 6
  thrice     | 4
}

data Line {
  repeat: Repeat,
  platform: Which,
  arrives: Written,
  departs: Written,
  delays: List<Delay>,
}

data Link { from: Which, to: Which, seconds: Few, step_free: Bool, one_way: Bool }

// One station, where each of three trains is promised a connection to both of the others.
data World {
  lines: [Line; 3],
  links: List<Link>,
  min_spare: Few,
  min_made: grading.Percent,
  slow_after: Few,
  slow_for: Few,
}

const pairs: List<(Int, Int)> = [(0, 1), (0, 2), (1, 0), (1, 2), (2, 0), (2, 1)]

fn World.timetable(self) -> Timetable {
  walkways = @links.filter(link => link.from != link.to).map(link => plan.Walkway {
    from: "{link.from}",
    to: "{link.to}",
    seconds: link.seconds,
    step_free: link.step_free,
    one_way: link.one_way,
  })

  Timetable.new(Plan {
    period: Interval { seconds: period },
    criteria: Criteria {
      min_spare_seconds: @min_spare,
      min_made_percent: @min_made,
      slow_after_seconds: 2 * @slow_after,
      broken_after_seconds: 2 * @slow_after + @slow_for,
    },
    stations: [plan.Station { name: "Hub", platforms: ["0", "1", "2"], walkways }],
    trains: List.filled_by(3, i => @lines[i].train("{i}")),
    promises: pairs.map(((from, to)) => plan.Promise {
      station: "Hub",
      from: "{from}",
      to: "{to}",
    }),
  })
}

fn Line.train(self, name: Str) -> plan.Train {
  stop = plan.Stop {
    station: "Hub",
    platform: "{@platform}",
    arrives: Time { seconds: @arrives },
    departs: Time { seconds: @departs },
    delay_seconds: @delays.map(delay => clock.Offset(delay)),
  }

  plan.Train { name, interval: Interval { seconds: @repeat.seconds }, stops: [stop] }
}

// With three platforms, a path is one walkway or two.
fn World.walk(self, from: Int, to: Int, access: Access) -> Int? {
  var hops: List<(Int, Int, Int)> = [(from, from, 0)]
  for link in @links.filter(link => link.step_free or access == :stairs) {
    hops.push((link.from, link.to, link.seconds))
    if not link.one_way { hops.push((link.to, link.from, link.seconds)) }
  }

  var times = List<Int>()
  for first in hops.filter(hop => hop.0 == from) {
    for second in hops.filter(hop => hop.0 == first.1 and hop.1 == to) {
      times.push(first.2 + second.2)
    }
  }

  times.min()
}

// What happens to the passengers of one arrival who want one other train.
data Outcome { from: Int, to: Int, arrives: Int, wait: Int, caught_after: Int?, grade: Grade }

// `moves` has each train's retiming. The outcomes are in the plan's order.
fn World.outcomes(self, moves: [Int], access: Access) -> List<Outcome> {
  var outcomes = List<Outcome>()
  for (from, to) in pairs {
    feeder = @lines[from]
    onward = @lines[to]
    walk = @walk(feeder.platform, onward.platform, access)
    for planned in 0..period {
      if (planned - feeder.arrives) % feeder.repeat.seconds != 0 { continue }
      arrives = (planned + moves[from] + 10 * period) % period
      waits = List.filled_by(3 * period, second => second).filter(second => {
        (arrives + second - onward.departs - moves[to]) % onward.repeat.seconds == 0
      })

      caught_after: Int? = if walk is some(time) {
        waits.filter(wait => wait >= time)[0]
      } else {
        none
      }

      grade: Grade = if walk is some(time) and caught_after == waits[0] {
        @grade(waits[0], time, feeder.delays)
      } else {
        :broken
      }

      outcomes.push(Outcome { from, to, arrives, wait: waits[0], caught_after, grade })
    }
  }

  outcomes
}

// Grades a connection that an on-time passenger makes.
fn World.grade(self, wait: Int, walk: Int, delays: [Delay]) -> Grade {
  missed = delays.count(delay => delay + walk > wait)
  if wait > 2 * @slow_after + @slow_for { return :broken }
  if wait > 2 * @slow_after { return :slow }
  if wait - walk < @min_spare or missed * 100 > (100 - @min_made) * delays.size { return :tight }
  :comfortable
}

fn moved(timetable: Timetable, moves: [Move; 3]) -> Timetable {
  var result = timetable
  for i, seconds in moves { result = result.retimed(train_id(timetable, i), seconds) }
  result
}

fn train_id(timetable: Timetable, number: Int) -> TrainId {
  timetable.find_train("{number}") else panic("a world has three trains")
}

test "waits and grades match the model" (world: World, moves: [Move; 3], access: Access) {
  timetable = moved(world.timetable(), moves)
  found: List<(Int, Int, Grade)> = connections.grade_all(timetable).map(
    graded => (timetable.time_after(graded.connection.from, 0), graded.wait, graded.grade(access))
  )
  expect found
    == world.outcomes(moves, access).map(outcome => (outcome.arrives, outcome.wait, outcome.grade))
}

test "the trains that are caught match the model" (world: World, moves: [Move; 3], access: Access) {
  timetable = moved(world.timetable(), moves)
  listed = transfers.at_station(timetable, StationId.at(timetable.stations, 0))
  found: List<(Int, Int, Int, Int?)> = listed.map(transfer => {
    caught = if access == :stairs { transfer.stairs } else { transfer.step_free }
    (
      timetable.time_after(transfer.from, 0),
      Int(transfer.from.train),
      Int(transfer.to.train),
      caught?.wait,
    )
  })

  expect found
    == world.outcomes(moves, access)
      .sorted_by(outcome => (outcome.arrives, outcome.from, outcome.to))
      .map(outcome => (outcome.arrives, outcome.from, outcome.to, outcome.caught_after))
}

fn grade_pairs(changes: [Change], access: Access) -> List<(Grade, Grade)> {
  changes
    .filter(change => change.access == access)
    .map(change => (change.before.grade(access), change.after.grade(access)))
}

test "gains and losses match the model" (
  world: World,
  train: Which,
  seconds: Move,
  access: Access,
) {
  before = world.outcomes([0, 0, 0], access)
  after = world.outcomes(List.filled_by(3, i => if i == train { seconds } else { 0 }), access)
  both = List.filled_by(before.size, i => (before[i].grade, after[i].grade))

  timetable = world.timetable()
  effects = retiming.effects(timetable, train_id(timetable, train), seconds)
  expect grade_pairs(effects.gains, access) == both.filter(((was, now)) => Int(now) < Int(was))
  expect grade_pairs(effects.losses, access) == both.filter(((was, now)) => Int(now) > Int(was))
}

// They are sorted because a run that moves past the end of the period is then listed first.
fn World.sorted_grades(self, access: Access) -> List<Int> {
  connections.grade_all(@timetable()).map(graded => Int(graded.grade(access))).sorted()
}

// The proof covers `Timetable.shifted`. This covers a scheduler who edits the times in the plan.
test "writing every time later changes no grade" (world: World, seconds: Written, access: Access) {
  var later = world
  for edit line in later.lines {
    line.arrives = (line.arrives + seconds) % period
    line.departs = (line.departs + seconds) % period
  }

  expect later.sorted_grades(access) == world.sorted_grades(access)
}

test "a step-free grade is never better than the grade by stairs" (world: World) {
  expect connections.grade_all(world.timetable())
    .all(graded => not graded.grade(:step_free).is_better_than(graded.grade(:stairs)))
}
