// What a plan means, for the claims on `Timetable.new`. None of this is built into the program.
part of timetable

// The timetable has all that the plan says, and nothing else.
pub spec fn Timetable.is_built_from(self, given: Plan) -> Bool {
  @period == given.period.seconds
    and @criteria == given.criteria
    and are_trains(@trains, given.trains, @period)
    and are_distinct(given.trains.map(train => train.name))
    and are_sites(@stations, given.stations)
    and (every station in @stations { station.is_served_by(given.trains, @period) })
    and @covered_by_all(given.promises) is some(covered)
    and @links() == merged(covered.links)
}

spec fn are_distinct(names: [Text]) -> Bool {
  every i, name in names {
    every earlier in 0..i { names[earlier] != name }
  }
}

pub type Event = arrival | departure

// An arrival or a departure, whether it's read from a plan or from a timetable.
pub spec data Call { train: Int, stop: Int, platform: Int?, time: Int, delays: List<Offset> }

pub spec fn Arrival.call(self) -> Call {
  Call { train: Int(@train), stop: @stop, platform: @platform, time: @time, delays: @delays }
}

pub spec fn Departure.call(self) -> Call {
  Call { train: Int(@train), stop: @stop, platform: @platform, time: @time, delays: [] }
}

pub spec fn Station.calls(self, event: Event) -> [Call] {
  match event {
    :arrival => @arrivals.map(from => from.call())
    :departure => @departures.map(to => to.call())
  }
}

// The seconds of the period at which something happens, in order.
pub spec fn times_of(once: Seconds, interval: Period, period: Period) -> [Int] {
  range_list(0, period / interval).map(run => once % interval + run * interval)
}

// No run is lost or made up, so long as the interval divides the period.
pub proof fn times_are_exact(once: Seconds, interval: Period, period: Period, time: Int) {
  require period % interval == 0

  claim times_of(once, interval, period).has(time)
    == (0 <= time < period and clock.happens_at(time, once, interval))

  if 0 <= time < period and clock.happens_at(time, once, interval) {
    prove times_of(once, interval, period)[time / interval] == time
  }
}

// A stop has an arrival for each run, and one departure that stands for all of them.
pub spec fn calls_of_stop(
  stop: plan.Stop,
  number: Int,
  platforms: [Text],
  train: Int,
  interval: Period,
  period: Period,
  event: Event,
) -> [Call] {
  platform = platforms.find(stop.platform)
  match event {
    :arrival => {
      arrives = stop.arrives else return []
      times_of(arrives.seconds, interval, period)
        .map(time => Call { train, stop: number, platform, time, delays: stop.delay_seconds })
    }
    :departure => {
      departs = stop.departs else return []
      [Call { train, stop: number, platform, time: departs.seconds, delays: [] }]
    }
  }
}

spec fn calls_of_stops(
  stops: [plan.Stop],
  name: Str,
  platforms: [Text],
  train: Int,
  interval: Period,
  period: Period,
  event: Event,
) -> [Call] {
  stop = stops.last() else return []
  number = stops.size - 1
  earlier = calls_of_stops(stops[..number], name, platforms, train, interval, period, event)
  if stop.station != name { return earlier }
  earlier + calls_of_stop(stop, number, platforms, train, interval, period, event)
}

// All the calls at one station, in the plan's order.
pub spec fn calls_of_trains(
  trains: [plan.Train],
  name: Str,
  platforms: [Text],
  period: Period,
  event: Event,
) -> [Call] {
  last = trains.last() else return []
  train = trains.size - 1
  calls_of_trains(trains[..train], name, platforms, period, event)
    + calls_of_stops(last.stops, name, platforms, train, last.interval.seconds, period, event)
}

// The station has the plan's arrivals and departures, and no others.
spec fn Station.is_served_by(self, trains: [plan.Train], period: Period) -> Bool {
  every event: Event {
    @calls(event) == calls_of_trains(trains, @name, @platforms, period, event)
  }
}

spec fn Station.has_same_site(self, other: Station) -> Bool {
  @name == other.name
    and @platforms == other.platforms
    and identical(@layout, other.layout)
    and @change_seconds == other.change_seconds
}

spec fn are_positions(found: Map<Text, Size>, names: [Text]) -> Bool {
  (every position, name in names { found.get(name) == position })
    and every name, position in found { position < names.size and names[position] == name }
}

spec fn Station.has_added(
  self,
  before: Station,
  stops: [plan.Stop],
  train: Int,
  interval: Period,
  period: Period,
) -> Bool {
  @has_same_site(before) and every event: Event {
    @calls(event)
      == before.calls(event)
        + calls_of_stops(stops, @name, @platforms, train, interval, period, event)
  }
}

spec fn are_trains(trains: [Train], given: [plan.Train], period: Period) -> Bool {
  trains.size == given.size and every i, train in trains {
    train.name == given[i].name
      and train.interval == given[i].interval.seconds
      and period % train.interval == 0
      and train.shift == 0
      and train.recoveries == given[i].stops.map(stop => stop.recovery_seconds)
  }
}

spec fn are_sites(stations: [Station], given: [plan.Station]) -> Bool {
  stations.size == given.size and every i, station in stations { station.is_site_of(given[i]) }
}

// The station has the plan's platforms, change time and walkways.
spec fn Station.is_site_of(self, given: plan.Station) -> Bool {
  places = given.platforms + given.places
  @name == given.name
    and @platforms == given.platforms
    and @change_seconds == given.change_seconds
    and @layout.walkways.size == given.walkways.size
    and every i, walkway in @layout.walkways {
      written = given.walkways[i]
      places.find(written.from) == walkway.from
        and places.find(written.to) == walkway.to
        and walkway.time == written.seconds
        and walkway.is_step_free == written.step_free
        and walkway.is_one_way == written.one_way
    }
}

// If the stop has both times, its run leaves within half a period of arriving.
pub spec fn stands_at_most_half_the_period(stop: plan.Stop, period: Period) -> Bool {
  arrives = stop.arrives else return true
  departs = stop.departs else return true
  any stand in 0..=period / 2 {
    clock.happens_at(arrives.seconds + stand, departs.seconds, period)
  }
}

// The earlier name, which callers' own claims may use.
pub spec fn is_left_in_time(stop: plan.Stop, period: Period) -> Bool {
  stands_at_most_half_the_period(stop, period)
}

// ## Promises
// A Connection as the proofs see it, with a plain number for its station. There's a link for each
// arrival of each promise, until they're merged.
pub spec data Link { station: Int, from: Arrival, to: Departure, hold: Int }
pub spec data Covered { links: List<Link> }

pub spec fn Connection.link(self) -> Link {
  Link { station: Int(@station), from: @from, to: @to, hold: @hold }
}

pub spec fn Timetable.links(self) -> [Link] { @connections.map(each => each.link()) }

// The arrivals that a promise covers, each with the one departure that it's promised. It's none if
// the promise can't be graded.
pub spec fn covered_by(
  promise: plan.Promise,
  stations: [Station],
  trains: [Train],
  period: Period,
) -> Covered? {
  station = try stations.find_where(each => each.name == promise.station)
  feeder = try trains.find_where(train => train.name == promise.from)
  onward = try trains.find_where(train => train.name == promise.to)
  runs = stations[station].arrivals.filter(from => Int(from.train) == feeder)
  arrivals = if promise.arrives is some(picked) {
    runs.filter(from => from.time == picked.seconds % period)
  } else {
    runs
  }

  [to] = stations[station].departures.filter(each => Int(each.train) == onward) else return none
  if feeder == onward or arrivals.size == 0 { return none }
  if promise.hold_seconds >= trains[onward].interval { return none }
  Covered { links: arrivals.map(from => Link { station, from, to, hold: promise.hold_seconds }) }
}

// What each of the promises covers, in their order. It's none if any of them can't be graded.
pub spec fn covered_by_all(
  promises: [plan.Promise],
  stations: [Station],
  trains: [Train],
  period: Period,
) -> Covered? {
  last = promises.last() else return Covered { links: [] }
  earlier = try covered_by_all(promises[..promises.size - 1], stations, trains, period)
  Covered { links: earlier.links + (try covered_by(last, stations, trains, period)).links }
}

// The same two, in a timetable. They don't depend on its connections.
spec fn Timetable.covered_by(self, promise: plan.Promise) -> Covered? {
  covered_by(promise, @stations, @trains, @period)
}

spec fn Timetable.covered_by_all(self, promises: [plan.Promise]) -> Covered? {
  covered_by_all(promises, @stations, @trains, @period)
}

// ## Merging the promises for one change
// Both are from the same run of one call of a feeder, to the same train. Their holds may differ.
pub spec fn Link.is_same_change(self, other: Link) -> Bool {
  @station == other.station
    and @from.train == other.from.train
    and @from.stop == other.from.stop
    and @from.time == other.from.time
    and @to.train == other.to.train
}

pub spec fn are_different_changes(links: [Link]) -> Bool {
  every i, link in links {
    every earlier in 0..i { not links[earlier].is_same_change(link) }
  }
}

// Each change stands where it's first promised, and has the longest hold that's promised for it.
pub spec fn merged(links: [Link]) -> [Link] {
  first_of_each_change(links).map(link => Link { ..link, hold: longest_hold(links, link) })
}

spec fn first_of_each_change(links: [Link]) -> [Link] {
  claim are_different_changes(result)
  claim every first in result { links.has(first) }
  claim every link in links {
    any first in result { first.is_same_change(link) }
  }

  last = links.last() else return []
  earlier = first_of_each_change(links[..links.size - 1])
  if earlier.any(link => link.is_same_change(last)) { earlier } else { earlier + [last] }
}

spec fn longest_hold(links: [Link], change: Link) -> Int {
  claim every link in links {
    if link.is_same_change(change) { link.hold <= result }
  }

  claim result == 0 or any link in links { link.is_same_change(change) and link.hold == result }

  last = links.last() else return 0
  earlier = longest_hold(links[..links.size - 1], change)
  if last.is_same_change(change) { max(earlier, last.hold) } else { earlier }
}

// ## No promise is lost, and no hold is made up
// No passenger's promise is lost. This is worded from the plan, and apart from `covered_by`.
pub proof fn no_promise_is_lost(
  given: Plan,
  timetable: Timetable,
  promise: plan.Promise,
  train: Int,
  stop: plan.Stop,
  time: Int,
) {
  require timetable.is_built_from(given), is_promised(given, promise, train, stop, time)

  claim any connection in timetable.connections { timetable.keeps(connection, promise, stop, time) }

  promised_arrival_is_connected(given, timetable, promise, train, stop, time)
}

// The promise's feeder arrives at this stop at this second of the period, and the promise doesn't
// pick another arrival.
pub spec fn is_promised(
  given: Plan,
  promise: plan.Promise,
  train: Int,
  stop: plan.Stop,
  time: Int,
) -> Bool {
  feeder = given.trains.get(train) else return false
  arrives = stop.arrives else return false
  given.promises.has(promise)
    and feeder.name == promise.from
    and feeder.stops.has(stop)
    and stop.station == promise.station
    and 0 <= time < given.period.seconds
    and clock.happens_at(time, arrives.seconds, feeder.interval.seconds)
    and if promise.arrives is some(picked) {
      clock.happens_at(time, picked.seconds, given.period.seconds)
    }
}

// The connection is the one that the promise gives to that stop's arrival at that time. A longer
// hold will do, since another promise for the same change may give one, and a longer hold never
// makes its grade worse. `no_hold_is_made_up` rules out one that nobody promised.
pub spec fn Timetable.keeps(
  self,
  connection: Connection,
  promise: plan.Promise,
  stop: plan.Stop,
  time: Int,
) -> Bool {
  station = @stations.get(Int(connection.station)) else return false
  feeder = @trains.get(Int(connection.from.train)) else return false
  onward = @trains.get(Int(connection.to.train)) else return false
  station.name == promise.station
    and feeder.name == promise.from
    and onward.name == promise.to
    and station.platforms.find(stop.platform) == connection.from.platform
    and connection.from.time == time
    and connection.from.delays == stop.delay_seconds
    and connection.hold >= promise.hold_seconds
}

// No connection counts on a hold that was only promised for another arrival, or another train.
pub proof fn no_hold_is_made_up(given: Plan, timetable: Timetable, connection: Connection) {
  require timetable.is_built_from(given), timetable.connections.has(connection)

  claim any promise in given.promises {
    promise.hold_seconds == connection.hold
      and promise.station == timetable.stations.get(Int(connection.station))?.name
      and promise.from == timetable.trains.get(Int(connection.from.train))?.name
      and promise.to == timetable.trains.get(Int(connection.to.train))?.name
      and if promise.arrives is some(picked) {
        clock.happens_at(connection.from.time, picked.seconds, given.period.seconds)
      }
  }

  listed_link_has_promise(given, timetable, connection.link())
}
