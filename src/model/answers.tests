// The model, which works out each answer slowly, by watching the station clock tick by tick. It
// must share no logic with the library, or one mistake would be in both.
import ../grading { Grade }
import ../layout { Access }
import ./worlds { Move, Promise, Route, Run, World, period, unmoved }

// Says which connection or transfer an answer is about.
pub data Label { station: Int, trains: (Int, Int), platforms: (Int, Int), arrives: Int }

// The times in a Label, a Verdict and a Catch are in seconds. All others here are in ticks.
pub data Verdict {
  label: Label,
  wait: Int,
  time_to_change: Int?,
  made: Int,
  samples: Int,
  grade: Grade,
  why: Text,
}

pub data Catch { label: Label, time_to_change: Int?, wait: Int? }

// Each change is listed where it's first promised, with the longest hold that any promise gives it.
pub fn changes_in(world: World, promises: [Promise]) -> List<Route> {
  promised = promises.flat_map(promise => world.routes(promise))
  var changes = List<Route>()
  for route in promised {
    same = promised.filter(each => each.from == route.from and each.to == route.to)
    changes.push_unique(same.max_by(each => each.hold) else panic("it has the route itself"))
  }

  changes
}

// The station's change time takes the place of the walk, if the passenger can walk it in that time.
fn ticks_to_change(world: World, route: Route, access: Access) -> Int? {
  on_foot = quickest_path(world, route, access)
  published = world.change_times[route.from.call.station] else return on_foot
  if on_foot is some(ticks) and ticks <= published { published } else { on_foot }
}

// With five places, the quickest path has at most four walkways.
fn quickest_path(world: World, route: Route, access: Access) -> Int? {
  var hops = List<(Int, Int, Int)>()
  walkways = world.walkways[route.from.call.station]
  for way in walkways.filter(way => way.step_free or access == :stairs) {
    hops.push((way.from, way.to, way.ticks))
    if not way.one_way { hops.push((way.to, way.from, way.ticks)) }
  }

  var best: List<Int?> = [none, none, none, none, none]
  best[route.from.call.platform] = 0
  for _ in 0..4 {
    for (from, to, ticks) in hops {
      so_far = best[from] else continue
      best[to] = min(so_far + ticks, best[to] else Int.max_value())
    }
  }

  best[route.onward.platform]
}

fn label_for(world: World, route: Route, moves: [Move; 3]) -> Label {
  Label {
    station: route.from.call.station,
    trains: (route.from.train, route.to),
    platforms: (route.from.call.platform, route.onward.platform),
    arrives: world.seconds((route.from.planned + moves[route.from.train] + 10 * period) % period),
  }
}

// Counts the ticks from the arrival until the onward train leaves, which is at least `earliest`.
fn wait_for(world: World, route: Route, moves: [Move; 3], earliest: Int) -> Int {
  arrives = route.from.planned + moves[route.from.train]
  departs = route.onward.departs + moves[route.to]
  var ticks = earliest
  while (arrives + ticks - departs) % world.lines[route.to].repeat.ticks != 0 { ticks += 1 }
  ticks
}

// The verdicts are in the plan's order.
pub fn verdicts_for(
  world: World,
  promises: [Promise],
  moves: [Move; 3],
  access: Access,
) -> List<Verdict> {
  changes_in(world, promises)
    .map(route => verdict_for(world, route, moves, access, route.from.call.delays))
}

pub fn verdict_for(
  world: World,
  route: Route,
  moves: [Move; 3],
  access: Access,
  delays: [Int],
) -> Verdict {
  wait = wait_for(world, route, moves, earliest: 0)
  needed = ticks_to_change(world, route, access)
  missed = delays.count(delay => is_missed(wait, needed, route.hold, delay))
  (grade, why) = grade_for(world, wait, needed, missed, delays.size)
  Verdict {
    label: label_for(world, route, moves),
    wait: world.seconds(wait),
    time_to_change: needed.map(ticks => world.seconds(ticks)),
    made: delays.size - missed,
    samples: delays.size,
    grade,
    why,
  }
}

// Tries longer and longer holds.
pub fn hold_needed(world: World, route: Route, access: Access) -> Int? {
  delays = route.from.call.delays
  if delays.is_empty()
      or wait_for(world, route, unmoved, earliest: 0) < try ticks_to_change(world, route, access) {
    return none
  }

  var hold = 0
  while verdict_for(world, Route { ..route, hold }, unmoved, access, delays).made * 100
      < world.min_made * delays.size {
    hold += 1
  }

  hold
}

// Takes each hold before the arrival by itself, less all the recovery since, and keeps the worst.
pub fn lateness(world: World, run: Run) -> Int {
  calls = world.lines[run.train].calls
  var worst = 0
  for promise in world.promises().filter(promise => promise.to == run.train) {
    for number, call in calls[..run.number] {
      if call.station != promise.station or call.kind == :ends { continue }
      worst =
        max(worst, promise.hold - calls[number + 1..run.number + 1].sum(next => Int(next.recovery)))
    }
  }

  worst
}

fn is_missed(wait: Int, time_to_change: Int?, hold: Int, delay: Int) -> Bool {
  needed = time_to_change else return true
  leaves = if wait < needed { wait } else { wait + hold }
  delay + needed > leaves
}

fn grade_for(
  world: World,
  wait: Int,
  time_to_change: Int?,
  missed: Int,
  samples: Int,
) -> (Grade, Text) {
  needed = time_to_change else return (:broken, "no path")
  if needed > wait { return (:broken, "shorter than the walk") }
  if wait > 2 * world.slow_after + world.slow_for { return (:broken, "wait over the limit") }
  least_made = world.broken_below else min(world.min_made, 50)
  if missed * 100 > (100 - least_made) * samples { return (:broken, "too rarely made") }
  if wait > 2 * world.slow_after { return (:slow, "long wait") }
  if wait - needed < world.min_spare { return (:tight, "little time to spare") }
  if missed * 100 > (100 - world.min_made) * samples { return (:tight, "often missed") }
  (:comfortable, "")
}

// The catches are in order of arrival, and then in the plan's order.
pub fn catches_at(world: World, station: Int, moves: [Move; 3], access: Access) -> List<Catch> {
  trains = [0, 1, 2]
  trains
    .flat_map(train => world.arrivals(train, station))
    .flat_map(
      run => trains.filter(to => to != run.train).flat_map(to => world.routes_from(run, to))
    )
    .map(route => {
      needed = ticks_to_change(world, route, access)
      Catch {
        label: label_for(world, route, moves),
        time_to_change: needed.map(ticks => world.seconds(ticks)),
        wait: needed.map(ticks => world.seconds(wait_for(world, route, moves, ticks))),
      }
    })
    .sorted_by(found => found.label.arrives)
}
