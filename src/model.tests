// Compares the whole library, from a plan to its answers, with a model that watches the station
// clock tick by tick.
import ./grading { Grade }
import ./layout { Access }
import ./retiming { Change }
import ./timetable { StationId, Timetable }
import ./transfers
import ./model/library { label_of, moved_timetable, train_id, verdict_of, verdicts_of }
import ./model/worlds {
  HeldWorld, Hold, Move, Promise, Route, Run, StationNumber, TrainNumber, World, moving, period,
  unmoved,
}

// ## The model
// Each change is listed where it's first promised, with the longest hold that any promise gives it.
fn World.changes(self, promises: [Promise]) -> List<Route> {
  promised = promises.flat_map(promise => @routes(promise))
  var changes = List<Route>()
  for route in promised {
    same = promised.filter(each => each.from == route.from and each.to == route.to)
    changes.push_unique(same.max_by(each => each.hold) else panic("it has the route itself"))
  }

  changes
}

// The station's change time takes the place of the walk, if the passenger can walk it in that time.
fn World.time_to_change(self, route: Route, access: Access) -> Int? {
  on_foot = @quickest_path(route, access)
  published = @change_times[route.from.call.station] else return on_foot
  if on_foot is some(ticks) and ticks <= published { published } else { on_foot }
}

// With five places, the quickest path has at most four walkways.
fn World.quickest_path(self, route: Route, access: Access) -> Int? {
  var hops = List<(Int, Int, Int)>()
  for way in @walkways[route.from.call.station].filter(way => way.step_free or access == :stairs) {
    hops.push((way.from, way.to, way.ticks))
    if not way.one_way { hops.push((way.to, way.from, way.ticks)) }
  }

  var best: List<Int?> = [none, none, none, none, none]
  best[route.from.call.platform] = 0
  for _ in 0..4 {
    for (from, to, ticks) in hops {
      so_far = best[from] else continue
      best[to] = min(so_far + ticks, best[to] else Int.max_value())
    }
  }

  best[route.onward.platform]
}

// Says which connection or transfer an answer is about. From here on, all times are in seconds.
pub data Label { station: Int, trains: (Int, Int), platforms: (Int, Int), arrives: Int }

pub data Verdict {
  label: Label,
  wait: Int,
  time_to_change: Int?,
  made: Int,
  samples: Int,
  grade: Grade,
  why: Text,
}

data Catch { label: Label, time_to_change: Int?, wait: Int? }

fn World.label(self, route: Route, moves: [Move; 3]) -> Label {
  Label {
    station: route.from.call.station,
    trains: (route.from.train, route.to),
    platforms: (route.from.call.platform, route.onward.platform),
    arrives: @seconds((route.from.planned + moves[route.from.train] + 10 * period) % period),
  }
}

// Counts the ticks from the arrival until the onward train leaves, which is at least `earliest`.
fn World.wait(self, route: Route, moves: [Move; 3], earliest: Int) -> Int {
  arrives = route.from.planned + moves[route.from.train]
  departs = route.onward.departs + moves[route.to]
  var ticks = earliest
  while (arrives + ticks - departs) % @lines[route.to].repeat.ticks != 0 { ticks += 1 }
  ticks
}

// The verdicts are in the plan's order.
fn World.verdicts(self, promises: [Promise], moves: [Move; 3], access: Access) -> List<Verdict> {
  @changes(promises).map(route => @verdict(route, moves, access, route.from.call.delays))
}

fn World.verdict(self, route: Route, moves: [Move; 3], access: Access, delays: [Int]) -> Verdict {
  wait = @wait(route, moves, earliest: 0)
  needed = @time_to_change(route, access)
  missed = delays.count(delay => is_missed(wait, needed, route.hold, delay))
  (grade, why) = @grade(wait, needed, missed, delays.size)
  Verdict {
    label: @label(route, moves),
    wait: @seconds(wait),
    time_to_change: needed.map(ticks => @seconds(ticks)),
    made: delays.size - missed,
    samples: delays.size,
    grade,
    why,
  }
}

// Tries longer and longer holds. The answer is in ticks.
fn World.needs(self, route: Route, access: Access) -> Int? {
  delays = route.from.call.delays
  if delays.is_empty() or @wait(route, unmoved, earliest: 0) < try @time_to_change(route, access) {
    return none
  }

  var hold = 0
  while @verdict(Route { ..route, hold }, unmoved, access, delays).made * 100
      < @min_made * delays.size {
    hold += 1
  }

  hold
}

// Takes each hold before the arrival by itself, less all the recovery since, and keeps the worst.
fn World.late(self, run: Run) -> Int {
  calls = @lines[run.train].calls
  var worst = 0
  for promise in @promises().filter(promise => promise.to == run.train) {
    for number, call in calls[..run.number] {
      if call.station != promise.station or call.kind == :ends { continue }
      worst =
        max(worst, promise.hold - calls[number + 1..run.number + 1].sum(next => Int(next.recovery)))
    }
  }

  worst
}

fn is_missed(wait: Int, time_to_change: Int?, hold: Int, delay: Int) -> Bool {
  needed = time_to_change else return true
  leaves = if wait < needed { wait } else { wait + hold }
  delay + needed > leaves
}

fn World.grade(self, wait: Int, time_to_change: Int?, missed: Int, samples: Int) -> (Grade, Text) {
  needed = time_to_change else return (:broken, "no path")
  if needed > wait { return (:broken, "shorter than the walk") }
  if wait > 2 * @slow_after + @slow_for { return (:broken, "wait over the limit") }
  least_made = @broken_below else min(@min_made, 50)
  if missed * 100 > (100 - least_made) * samples { return (:broken, "too rarely made") }
  if wait > 2 * @slow_after { return (:slow, "long wait") }
  if wait - needed < @min_spare { return (:tight, "little time to spare") }
  if missed * 100 > (100 - @min_made) * samples { return (:tight, "often missed") }
  (:comfortable, "")
}

// The catches are in order of arrival, and then in the plan's order.
fn World.catches(self, station: Int, moves: [Move; 3], access: Access) -> List<Catch> {
  [0, 1, 2]
    .flat_map(train => @arrivals(train, station))
    .flat_map(run => [0, 1, 2].filter(to => to != run.train).flat_map(to => @routes_from(run, to)))
    .map(route => {
      needed = @time_to_change(route, access)
      Catch {
        label: @label(route, moves),
        time_to_change: needed.map(ticks => @seconds(ticks)),
        wait: needed.map(ticks => @seconds(@wait(route, moves, ticks))),
      }
    })
    .sorted_by(found => found.label.arrives)
}

// ## What the command prints
// These give the lines below each table's heading. main.tests compares them word by word.

pub fn printed_grades(world: World) -> List<Text> {
  stairs = world.verdicts(world.promises(), unmoved, :stairs)
  step_free = world.verdicts(world.promises(), unmoved, :step_free)
  var lines = List<Text>()
  for i in 0..stairs.size {
    lines.push(world.grade_line(stairs[i], "stairs"))
    lines.push(world.grade_line(step_free[i], "step-free"))
  }

  lines + ["", "stairs: {totals(stairs)}", "step-free: {totals(step_free)}"]
}

fn World.grade_line(self, verdict: Verdict, path: Str) -> Text {
  Verdict { label, wait, time_to_change, made, samples, grade, why } = verdict
  needed: Text = if time_to_change is some(seconds) { duration(seconds) } else { "-" }
  record: Text = if samples == 0 { "no data" } else { "{made}/{samples}" }
  "{@heading(label)} {@time_of_period(label.arrives + wait)} {duration(wait)} {path} {needed} {record} {grade} {why}"
}

fn totals(verdicts: [Verdict]) -> Text {
  [Grade.comfortable, :tight, :slow, :broken]
    .map(grade => "{verdicts.count(verdict => verdict.grade == grade)} {grade}")
    .join(", ")
}

pub fn printed_transfers(world: World, station: StationNumber, feeder: TrainNumber?) -> List<Text> {
  stairs = world.catches(station, unmoved, :stairs)
  step_free = world.catches(station, unmoved, :step_free)
  var lines = List<Text>()
  for i, found in stairs {
    Label { trains: (from, to), platforms, arrives, .. } = found.label
    if feeder is not none and feeder != from { continue }
    route = "T{from} {world.time_of_period(arrives)} T{to} P{platforms.0} > P{platforms.1}"
    lines.push("{route} {world.catch_words(found)} {world.catch_words(step_free[i])}")
  }

  lines
}

fn World.catch_words(self, found: Catch) -> Text {
  (some(needed), some(wait)) = (found.time_to_change, found.wait) else return "no path - -"
  "{duration(needed)} {@time_of_period(found.label.arrives + wait)} {duration(wait)}"
}

// Returns the losses and then the gains.
pub fn printed_effects(world: World, train: TrainNumber, ticks: Move) -> (List<Text>, List<Text>) {
  moves = moving(train, ticks)
  before =
    [Access.stairs, :step_free].map(access => world.verdicts(world.promises(), unmoved, access))
  after = [Access.stairs, :step_free].map(access => world.verdicts(world.promises(), moves, access))
  var losses = List<Text>(), gains = List<Text>()
  for i in 0..before[0].size {
    for access, path in ["stairs", "step-free"] {
      was = before[access][i]
      now = after[access][i]
      waits = "{duration(was.wait)} > {duration(now.wait)}"
      change = "{world.heading(was.label)} {path} {waits} {comparison(was, now)}"
      if Int(now.grade) > Int(was.grade) { losses.push("loss {change}") }
      if Int(now.grade) < Int(was.grade) { gains.push("gain {change}") }
    }
  }

  (losses, gains)
}

fn comparison(was: Verdict, now: Verdict) -> Text {
  counts = "{was.made}/{was.samples} > {now.made}/{now.samples}"
  made: Text = if was.samples == 0 { "no data" } else { counts }
  "{made} {was.grade} > {now.grade} {now.why}"
}

// Returns the rows that say what the holds do, and how many of them improve.
pub fn printed_benefits(world: World) -> (List<Text>, Int) {
  var lines = List<Text>(), saved = 0
  for route in world.changes(world.promises()) {
    for (access, path) in [(Access.stairs, "stairs"), (:step_free, "step-free")] {
      needs = world.needs(route, access)
      if route.hold == 0 and (needs is none or needs == 0) { continue }
      was = world.verdict(Route { ..route, hold: 0 }, unmoved, access, route.from.call.delays)
      now = world.verdict(route, unmoved, access, route.from.call.delays)
      needed: Text = if needs is some(ticks) { duration(world.seconds(ticks)) } else { "-" }
      holds = "{duration(world.seconds(route.hold))} {needed}"
      lines.push("{world.heading(was.label)} {path} {holds} {comparison(was, now)}")
      if Int(now.grade) < Int(was.grade) { saved += 1 }
    }
  }

  (lines, saved)
}

pub fn printed_risks(world: World) -> List<Text> {
  var lines = List<Text>()
  for route in world.changes(world.promises()) {
    late = world.late(route.from)
    var delays = route.from.call.delays.map(delay => Int(delay))
    if delays.is_empty() { delays.push(0) }
    for (access, path) in [(Access.stairs, "stairs"), (:step_free, "step-free")] {
      was = world.verdict(route, unmoved, access, delays)
      now = world.verdict(route, unmoved, access, delays.map(delay => delay + late))
      if Int(now.grade) <= Int(was.grade) { continue }
      lines.push(
        "{world.heading(was.label)} {path} {duration(world.seconds(late))} {comparison(was, now)}"
      )
    }
  }

  lines
}

pub fn written_move(world: World, ticks: Move) -> Text {
  if ticks < 0 { "-{duration(world.seconds(-ticks))}" } else { duration(world.seconds(ticks)) }
}

fn World.heading(self, label: Label) -> Text {
  "S{label.station} T{label.trains.0} {@time_of_period(label.arrives)} T{label.trains.1}"
}

fn World.time_of_period(self, seconds: Int) -> Text {
  past = seconds % @seconds(period)
  "{(past / 60).zero_pad(2)}:{(past % 60).zero_pad(2)}"
}

fn duration(seconds: Int) -> Text { "{seconds / 60}:{(seconds % 60).zero_pad(2)}" }

// ## The comparisons
test "waits and grades match the model" (world: World, moves: [Move; 3], access: Access) {
  expect verdicts_of(moved_timetable(world, moves), access)
    == world.verdicts(world.promises(), moves, access)
}

test "waits and grades match the model, where holds matter" (
  held: HeldWorld,
  moves: [Move; 3],
  access: Access,
) {
  world = held.world()
  expect verdicts_of(moved_timetable(world, moves), access)
    == world.verdicts(world.promises(), moves, access)
}

test "a promise is graded or refused as in the model, whichever arrival it picks" (
  world: World,
  hold: Hold,
) {
  for station in 0..2 {
    for from in 0..3 {
      for to in 0..3 { expect_model_promises(world, station, from, to, hold) }
    }
  }
}

fn expect_model_promises(world: World, station: Int, from: Int, to: Int, hold: Hold) {
  for arrives in [none] + List<Int?>.filled_by(2 * period, ticks => ticks) {
    promise = Promise { station, from, to, arrives, hold }
    timetable = Timetable.new(world.plan([promise])) catch _ {
      expect not world.allows(promise)
      continue
    }

    expect world.allows(promise)
    expect verdicts_of(timetable, :stairs) == world.verdicts([promise], unmoved, :stairs)
  }
}

test "the trains that are caught match the model" (world: World, moves: [Move; 3], access: Access) {
  timetable = moved_timetable(world, moves)
  for station: StationId, _ in timetable.stations {
    found = transfers.at_station(timetable, station).map(transfer => {
      caught = if access == :stairs { transfer.stairs } else { transfer.step_free }
      label = label_of(timetable, station, transfer.from, transfer.to)
      Catch { label, time_to_change: caught?.walk, wait: caught?.wait }
    })

    expect found == world.catches(Int(station), moves, access)
  }
}

test "gains and losses match the model" (
  world: World,
  train: TrainNumber,
  ticks: Move,
  access: Access,
) {
  moves = moving(train, ticks)
  before = world.verdicts(world.promises(), unmoved, access)
  after = world.verdicts(world.promises(), moves, access)
  both = List.filled_by(before.size, i => (before[i], after[i]))

  timetable = world.timetable()
  moved = train_id(timetable, train)
  effects = retiming.effects(timetable, moved, world.seconds(ticks))
  retimed = timetable.retimed(moved, world.seconds(ticks))
  expect verdict_pairs(timetable, retimed, effects.gains, access)
    == both.filter(((was, now)) => Int(now.grade) < Int(was.grade))
  expect verdict_pairs(timetable, retimed, effects.losses, access)
    == both.filter(((was, now)) => Int(now.grade) > Int(was.grade))
}

fn verdict_pairs(
  before: Timetable,
  after: Timetable,
  changes: [Change],
  access: Access,
) -> List<(Verdict, Verdict)> {
  changes.filter(change => change.access == access).map(change => {
    (verdict_of(before, change.before, access), verdict_of(after, change.after, access))
  })
}
