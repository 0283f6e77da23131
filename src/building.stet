// Checks a plan, and turns its names into ids.
part of timetable

// A mistake in a plan. `context` says where it is, as in `train "S1" at "Bern"`.
pub data Mistake { context: Text, fault: Fault }

pub type Fault =
  | repeated_name(Text)
  | unknown_station
  | unknown_platform(Text)
  | unknown_place(Text)
  | walkway_to_itself(Text)
  | uneven_interval
  | stop_without_times
  | delays_without_arrival
  | stand_too_long(arrives: Seconds, departs: Seconds)
  | unknown_train(Text)
  | promise_to_itself
  | no_arrival
  | no_arrival_at(Seconds)
  | no_departure
  | several_departures
  | hold_too_long(Period)

Mistake is Shown {
  fn text(self) -> Text { "{@context}: {@fault.message()}" }
}

fn Fault.message(self) -> Text {
  match self {
    :repeated_name(name) => "\"{name}\" is listed twice"
    :unknown_station => "there's no such station"
    :unknown_platform(name) => "there's no platform \"{name}\""
    :unknown_place(name) => "there's no platform or place \"{name}\""
    :walkway_to_itself(name) => "a walkway leads from \"{name}\" to itself"
    :uneven_interval => "its interval doesn't divide the period"
    :stop_without_times => "it neither arrives nor departs"
    :delays_without_arrival => "it has recorded delays, but no arrival"
    :stand_too_long(arrives, departs) =>
      "it arrives at {clock.show(arrives)} and departs at {clock.show(departs)}, "
        + "so it would stand for more than half the period"
    :unknown_train(name) => "there's no train \"{name}\""
    :promise_to_itself => "it needs two different trains"
    :no_arrival => "the feeder doesn't arrive there"
    :no_arrival_at(time) => "the feeder doesn't arrive there at {clock.show(time)}"
    :no_departure => "the onward train doesn't depart from there"
    :several_departures => "the onward train departs from there more than once in a run"
    :hold_too_long(interval) =>
      "hold_seconds has to be less than the onward train's interval, {interval} seconds"
  }
}

pub fn Timetable.new(given: Plan) -> Timetable fails Mistake {
  claim if succeeds { result.is_built_from(given) }

  // No change is listed twice, so none can get two grades or be counted twice.
  claim if succeeds { are_different_changes(result.links()) }

  // A plan with a stop that stands for more than half the period is always refused.
  claim if succeeds {
    every train in given.trains {
      every stop in train.stops { stands_at_most_half_the_period(stop, given.period.seconds) }
    }
  }

  // The walking times don't depend on the trains.
  claim if succeeds {
    every i, station in result.stations {
      station_without_trains(given.stations[i]) returns _
        and identical(station.layout, station_without_trains(given.stations[i]).layout)
    }
  }

  station_positions = positions(given.stations.map(station => station.name), "stations")
  train_positions = positions(given.trains.map(train => train.name), "trains")
  var timetable = Timetable {
    period: given.period.seconds,
    criteria: given.criteria,
    stations: given.stations.map(station => station_without_trains(station)),
    trains: [],
    connections: [],
  }

  for i, train in given.trains {
    invariant are_trains(timetable.trains, given.trains[..i], timetable.period)

    // Adding a train changes a station's calls, and nothing else about it.
    invariant are_sites(timetable.stations, given.stations)

    // Each station has the calls of the trains so far.
    invariant every station in timetable.stations {
      station.is_served_by(given.trains[..i], timetable.period)
    }

    timetable.add_train(train, station_positions)
  }

  var promised = List<Connection>()
  for i, promise in given.promises {
    invariant timetable.covered_by_all(given.promises[..i]) is some(covered)
      and promised.map(each => each.link()) == covered.links

    timetable.connect(promise, station_positions, train_positions, edit promised) catch fault {
      context = "promise from \"{promise.from}\" to \"{promise.to}\" at \"{promise.station}\""
      fail Mistake { context, fault }
    }
  }

  connections = one_for_each_change(promised)
  proof merged_links_have_planned_delays(given, timetable, connections)
  timetable.connections = connections
  timetable
}

// Connections with equal keys are the same change of trains. `stop` tells apart two calls in the
// same second.
data ChangeKey { station: StationId, feeder: TrainId, stop: Size, time: Seconds, onward: TrainId }

fn Connection.change_key(self) -> ChangeKey {
  ChangeKey {
    station: @station,
    feeder: @from.train,
    stop: @from.stop,
    time: @from.time,
    onward: @to.train,
  }
}

// Keeps the first connection for each change, and gives it the longest hold that any of them has.
fn one_for_each_change(promised: [Connection]) -> List<Connection> {
  spec links = promised.map(each => each.link())

  claim result.map(each => each.link()) == merged(links)

  var changes = Map<ChangeKey, Connection>()
  for i, connection in promised {
    invariant every key, first in changes { first.change_key() == key }
    invariant changes.values().map(each => each.link()) == merged(links[..i])

    spec before = changes.values()
    edit first = changes.get_or_insert(connection.change_key(), connection)
    first.hold = max(first.hold, connection.hold)
    proof merge_one_more(links[..i], connection, before, changes.values())
  }

  changes.values()
}

// Maps each name to its position, and fails if one is repeated.
fn positions(names: [Text], context: Str) -> Map<Text, Size> {
  claim if succeeds { are_positions(result, names) }

  var found = Map<Text, Size>()
  for position, name in names {
    if found.has(name) { fail Mistake { context, fault: :repeated_name(name) } }
    found[name] = position
  }

  found
}

fn station_without_trains(given: plan.Station) -> Station {
  claim if succeeds { result.is_site_of(given) }
  claim if succeeds { result.arrivals.is_empty() and result.departures.is_empty() }

  context = "station \"{given.name}\""
  places = positions(given.platforms + given.places, context)
  walkways = given.walkways.map(walkway => {
    from = places.get(walkway.from)
      else fail Mistake { context, fault: :unknown_place(walkway.from) }
    to = places.get(walkway.to) else fail Mistake { context, fault: :unknown_place(walkway.to) }

    // It would have no effect, though its author may have meant it as a least time to change.
    if from == to {
      fail Mistake { context, fault: :walkway_to_itself(walkway.from) }
    }

    layout.Walkway {
      from,
      to,
      time: walkway.seconds,
      is_step_free: walkway.step_free,
      is_one_way: walkway.one_way,
    }
  })

  Station {
    name: given.name,
    platforms: given.platforms,
    layout: Layout.new(given.platforms.size, places.size, walkways),
    arrivals: [],
    departures: [],
    change_seconds: given.change_seconds,
  }
}

fn Timetable.add_train(edit self, given: plan.Train, station_positions: Map<Text, Size>) {
  proved require are_positions(station_positions, @stations.map(station => station.name))

  spec added = Train {
    name: given.name,
    interval: given.interval.seconds,
    recoveries: given.stops.map(stop => stop.recovery_seconds),
  }

  claim identical(self, Timetable { ..old self, stations: @stations, trains: @trains })
  claim if succeeds {
    @trains == old @trains + [added] and @period % given.interval.seconds == 0
  }

  claim if succeeds {
    every stop in given.stops { stands_at_most_half_the_period(stop, @period) }
  }

  claim @stations.size == (old @stations).size
  claim if succeeds {
    every s, station in @stations {
      station.has_added(
        old @stations[s],
        given.stops,
        (old @trains).size,
        given.interval.seconds,
        @period,
      )
    }
  }

  interval = given.interval.seconds
  if @period % interval != 0 {
    fail Mistake { context: "train \"{given.name}\"", fault: :uneven_interval }
  }

  recoveries = given.stops.map(stop => stop.recovery_seconds)
  @trains.push(Train { name: given.name, interval, recoveries })
  train = TrainId.at(@trains, @trains.size - 1)
  for i, stop in given.stops {
    invariant @stations.size == (old @stations).size
    invariant every s, station in @stations {
      station.has_added(old @stations[s], given.stops[..i], Int(train), interval, @period)
    }

    {
      position = station_positions.get(stop.station) else fail Fault.unknown_station
      @stations[position].add_stop(stop, i, train, interval, @period)
    } catch fault {
      fail Mistake { context: "train \"{given.name}\" at \"{stop.station}\"", fault }
    }
  }
}

// `number` is the stop's position among its train's.
fn Station.add_stop(
  edit self,
  stop: plan.Stop,
  number: Size,
  train: TrainId,
  interval: Period,
  period: Period,
) {
  claim @has_same_site(old self)
  claim if succeeds { stands_at_most_half_the_period(stop, period) }
  claim if succeeds {
    every event: Event {
      @calls(event)
        == (old self).calls(event)
          + calls_of_stop(stop, number, @platforms, Int(train), interval, period, event)
    }
  }

  platform = @platforms.find(stop.platform) else fail Fault.unknown_platform(stop.platform)
  if stop.arrives is none and stop.departs is none { fail Fault.stop_without_times }
  if stop.arrives is none and not stop.delay_seconds.is_empty() {
    fail Fault.delays_without_arrival
  }

  // A departure that's mistyped as before its arrival looks like a stand of nearly a period.
  if stop.arrives is some(arrives)
      and stop.departs is some(departs)
      and 2 * clock.wait_for(departs.seconds, period, now: arrives.seconds) > period {
    fail Fault.stand_too_long(arrives.seconds, departs.seconds)
  }

  if stop.arrives is some(arrives) {
    delays = Frozen.of(copy stop.delay_seconds)
    for run in 0..period / interval {
      invariant @calls(:arrival)
        == (old self).calls(:arrival)
          + calls_of_stop(stop, number, @platforms, Int(train), interval, period, :arrival)[..run]

      time = arrives.seconds % interval + run * interval
      @arrivals.push(Arrival { train, stop: number, platform, time, delays })
    }
  }

  if stop.departs is some(departs) {
    @departures.push(Departure { train, stop: number, platform, time: departs.seconds })
  }
}

// Checks a promise, and adds a connection to `promised` for each arrival that it covers.
fn Timetable.connect(
  self,
  promise: plan.Promise,
  station_positions: Map<Text, Size>,
  train_positions: Map<Text, Size>,
  edit promised: List<Connection>,
) {
  proved require are_positions(station_positions, @stations.map(station => station.name))
  proved require are_positions(train_positions, @trains.map(train => train.name))
  spec covered = @covered_by(promise)
  spec earlier = (old promised).map(each => each.link())

  claim succeeds == (covered is not none)
  claim if covered is some(added) { promised.map(each => each.link()) == earlier + added.links }

  position = station_positions.get(promise.station) else fail Fault.unknown_station
  feeder = train_positions.get(promise.from) else fail Fault.unknown_train(promise.from)
  onward = train_positions.get(promise.to) else fail Fault.unknown_train(promise.to)
  if feeder == onward { fail Fault.promise_to_itself }

  var arrivals = @stations[position].arrivals.filter(from => Int(from.train) == feeder)
  if arrivals.is_empty() { fail Fault.no_arrival }
  if promise.arrives is some(arrives) {
    arrivals.retain(from => from.time == arrives.seconds % @period)
    if arrivals.is_empty() { fail Fault.no_arrival_at(arrives.seconds) }
  }

  // Two departures in one run go on to different places, so neither can stand in for the other.
  departures = @stations[position].departures.filter(to => Int(to.train) == onward)
  if departures.size > 1 { fail Fault.several_departures }
  to = departures.first() else fail Fault.no_departure

  hold = promise.hold_seconds
  interval = @trains[to.train].interval
  if hold >= interval { fail Fault.hold_too_long(interval) }

  station = StationId.at(@stations, position)
  prove @stations.find_where(each => each.name == promise.station) == position
  prove @trains.find_where(train => train.name == promise.from) == feeder
  prove @trains.find_where(train => train.name == promise.to) == onward
  prove covered is some(added)
    and added.links == arrivals.map(from => Link { station: position, from, to, hold })
  for i, from in arrivals {
    invariant promised.map(each => each.link())
      == earlier + arrivals[..i].map(each => Link { station: position, from: each, to, hold })

    promised.push(Connection { station, from, to, hold })
  }
}
