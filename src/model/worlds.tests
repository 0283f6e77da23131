// The plans that are drawn for generated tests. Times are in ticks, and the period is 12 of them,
// so that ties and wrapping are common.
import json
import ../grading { Criteria }
import ../plan { Interval, Plan, Time }
import ../timetable { Timetable }

pub const period = 12

// The period's length, and so how many seconds a tick stands for.
pub table Scale | tick: Int {
  seconds       | 1
  hour          | 300
  two_hours     | 600
  day           | 7200
}

pub type Few = Int where 0 <= it <= 4
pub type Written = Int where 0 <= it <= 30
pub type Move = Int where -30 <= it <= 30
pub type Hold = Int where 0 <= it <= 12
pub type ChangeTime = Int where 0 <= it <= 14
pub type Delay = Int where -6 <= it <= 6
pub type StationNumber = Int where 0 <= it < 2
pub type TrainNumber = Int where 0 <= it < 3
pub type Platform = Int where 0 <= it < 3
pub type Place = Int where 0 <= it < 5  // The platforms, and then two other places.

// A list of moves says how many ticks later each of the three trains runs. This one moves none.
pub const unmoved: [Move; 3] = [0; 3]

pub fn moving(train: TrainNumber, ticks: Move) -> [Move; 3] {
  var moves = unmoved
  moves[train] = ticks
  moves
}

pub table Repeat | ticks: Int {
  once           | 12
  twice          | 6
  thrice         | 4
}

pub type Kind = through | ends | starts

// A plan is refused if a call stands for more than half the period, which timetable.tests tries.
pub data Call {
  station: StationNumber,
  kind: Kind,
  platform: Platform,
  arrives: Written,
  departs: Written,
  delays: List<Delay>,
  recovery: Few,
} where (departs - arrives).floor_mod(period) <= period / 2

pub type Calls = List<Call> where 1 <= it.size <= 4

pub data Line { repeat: Repeat, calls: Calls }
pub data Walkway { from: Place, to: Place, ticks: Few, step_free: Bool, one_way: Bool }
pub data Promise { station: Int, from: Int, to: Int, arrives: Int?, hold: Int }

// Promises one of the connections again, with a hold. It may pick its arrival, written some periods
// late.
pub data Extra { connection: u8, periods_late: Few?, hold: Hold }

pub type Extras = List<Extra> where it.size <= 4

// Three trains, each of which is promised a connection to the others wherever that's allowed.
pub data World {
  scale: Scale,
  lines: [Line; 3],
  walkways: [List<Walkway>; 2],
  change_times: [ChangeTime?; 2],
  extras: Extras,
  min_spare: Few,
  min_made: grading.Percent,
  slow_after: Few,
  slow_for: Few,
  broken_below: grading.Percent?,
} where (broken_below else 0) <= min_made

// Few worlds have a hold that changes a grade. So in this one every train runs through both
// stations and back to the first, most connections can be made, and four promises have holds.
pub data HeldWorld { base: World, calls: [[Call; 3]; 3], holds: [Extra; 4] }

pub fn HeldWorld.world(self) -> World {
  var world = World { ..@base, slow_after: 3, slow_for: 4 }
  world.extras = @holds.map(extra => extra)
  for edit published in world.change_times { published = published.map(ticks => ticks % 3) }
  for train, [first, second, last] in @calls {
    world.lines[train].calls = [
      Call { ..first, station: train % 2, kind: :through },
      Call { ..second, station: 1 - train % 2, kind: :through },
      Call { ..last, station: train % 2, kind: :ends },
    ]
  }

  for edit walkways in world.walkways {
    walkways.push(Walkway { from: 0, to: 1, ticks: 1, step_free: true, one_way: false })
    walkways.push(Walkway { from: 1, to: 2, ticks: 1, step_free: false, one_way: false })
  }

  world
}

// ## A world as a plan
pub fn World.seconds(self, ticks: Int) -> Int { ticks * @scale.tick }

fn World.time(self, ticks: Int) -> Time { Time { seconds: @seconds(ticks) } }

pub fn World.timetable(self) -> Timetable { Timetable.new(@plan(@promises())) }

pub fn World.source(self) -> Text { json.encode(@plan(@promises())) }

pub fn World.plan(self, promises: [Promise]) -> Plan {
  Plan {
    period: Interval { seconds: @seconds(period) },
    criteria: Criteria {
      min_spare_seconds: @seconds(@min_spare),
      min_made_percent: @min_made,
      slow_after_seconds: @seconds(2 * @slow_after),
      broken_after_seconds: @seconds(2 * @slow_after + @slow_for),
      broken_below_percent: @broken_below,
    },
    stations: [@station(0), @station(1)],
    trains: List.filled_by(3, number => plan.Train {
      name: "T{number}",
      interval: Interval { seconds: @seconds(@lines[number].repeat.ticks) },
      stops: @lines[number].calls.map(call => @stop(call)),
    }),
    promises: promises.map(promise => plan.Promise {
      station: "S{promise.station}",
      from: "T{promise.from}",
      to: "T{promise.to}",
      arrives: promise.arrives.map(ticks => @time(ticks)),
      hold_seconds: @seconds(promise.hold),
    }),
  }
}

fn World.station(self, number: Int) -> plan.Station {
  walkways = @walkways[number].filter(way => way.from != way.to).map(way => plan.Walkway {
    from: "P{way.from}",
    to: "P{way.to}",
    seconds: @seconds(way.ticks),
    step_free: way.step_free,
    one_way: way.one_way,
  })

  plan.Station {
    name: "S{number}",
    platforms: ["P0", "P1", "P2"],
    places: ["P3", "P4"],
    walkways,
    change_seconds: @change_times[number].map(ticks => @seconds(ticks)),
  }
}

fn World.stop(self, call: Call) -> plan.Stop {
  var stop = plan.Stop {
    station: "S{call.station}",
    platform: "P{call.platform}",
    recovery_seconds: @seconds(call.recovery),
  }

  if call.kind != :starts {
    stop.arrives = @time(call.arrives)
    for delay in call.delays { stop.delay_seconds.push(@seconds(delay)) }
  }

  if call.kind != :ends { stop.departs = @time(call.departs) }
  stop
}

// ## What a world promises
// A world's promises have to be ones that a plan may give, so this part of the model is used to
// draw them too.

// One run's arrival, at the `planned` tick of the period. `number` is its call's place on the line.
pub data Run { train: Int, number: Int, call: Call, planned: Int }

// From an arrival to one call of another train.
pub data Route { from: Run, to: Int, onward: Call, hold: Int = 0 }

fn World.departures(self, train: Int, station: Int) -> List<Call> {
  @lines[train].calls.filter(call => call.station == station and call.kind != :ends)
}

pub fn World.arrivals(self, train: Int, station: Int) -> List<Run> {
  var runs = List<Run>()
  for number, call in @lines[train].calls {
    if call.station != station or call.kind == :starts { continue }
    for planned in 0..period {
      if (planned - call.arrives) % @lines[train].repeat.ticks == 0 {
        runs.push(Run { train, number, call, planned })
      }
    }
  }

  runs
}

pub fn World.routes_from(self, from: Run, to: Int) -> List<Route> {
  @departures(to, from.call.station).map(onward => Route { from, to, onward })
}

pub fn World.routes(self, promise: Promise) -> List<Route> {
  @arrivals(promise.from, promise.station)
    .filter(run => (run.planned - (promise.arrives else run.planned)) % period == 0)
    .flat_map(run => @routes_from(run, promise.to))
    .map(route => Route { ..route, hold: promise.hold })
}

pub fn World.allows(self, promise: Promise) -> Bool {
  promise.from != promise.to
    and promise.hold < @lines[promise.to].repeat.ticks
    and @departures(promise.to, promise.station).size == 1
    and not @routes(promise).is_empty()
}

pub fn World.promises(self) -> List<Promise> {
  var promises = List<Promise>()
  for station in 0..2 {
    for (from, to) in [(0, 1), (0, 2), (1, 0), (1, 2), (2, 0), (2, 1)] {
      promise = Promise { station, from, to, arrives: none, hold: 0 }
      if @allows(promise) { promises.push(promise) }
    }
  }

  routes = promises.flat_map(promise => @routes(promise))
  if routes.is_empty() { return promises }
  for extra in @extras {
    Route { from, to, .. } = routes[Int(extra.connection) % routes.size]
    arrives = extra.periods_late.map(late => from.planned + late * period)
    hold = extra.hold % @lines[to].repeat.ticks
    promises.push(Promise { station: from.call.station, from: from.train, to, arrives, hold })
  }

  promises
}
