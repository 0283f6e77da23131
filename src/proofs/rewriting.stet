// Follows a connection back to its promise and its stops, and then forward in the later plan.
part of rewriting

proof fn counterpart_exists(
  given: Plan,
  later: Plan,
  seconds: Int,
  planned: Timetable,
  rewritten: Timetable,
  connection: Connection,
) {
  require is_written_later(given, later, seconds)
  require planned.is_built_from(given), rewritten.is_built_from(later)
  require planned.connections.has(connection)

  claim any moved in rewritten.connections { is_counterpart(planned, connection, moved, seconds) }

  link = connection.link()
  timetable.listed_link_has_promise(given, planned, link)
  number = given.promises.find_where(promise => planned.covers(promise, link)) else return
  station = rewritten.stations[link.station]

  call_is_moved(given, later, seconds, planned, rewritten, link.station, :arrival, link.from.call())
  from = station.arrivals.first_where(
    each => is_moved(given, link.from.call(), each.call(), seconds, :arrival)
  ) else return

  call_is_moved(given, later, seconds, planned, rewritten, link.station, :departure, link.to.call())
  to = station.departures.first_where(
    each => is_moved(given, link.to.call(), each.call(), seconds, :departure)
  ) else return

  moved = Link { ..link, from, to }
  covered_alike(given, later, seconds, planned, rewritten, number, link, moved)
  timetable.covered_link_is_listed(later, rewritten, later.promises[number], moved)
  at = rewritten.links().find_where(each => each.stands_for(moved)) else return

  // Its hold is no longer either, since the promise that gives it is in both plans.
  listed = rewritten.links()[at]
  timetable.listed_link_has_promise(later, rewritten, listed)
  longest = later.promises.find_where(promise => rewritten.covers(promise, listed)) else return
  held = Link { ..link, hold: listed.hold }
  covered_alike(given, later, seconds, planned, rewritten, longest, held, listed)
  timetable.no_promised_hold_is_longer(given, planned, given.promises[longest], link, held)
  prove is_counterpart(planned, connection, rewritten.connections[at], seconds)
}

proof fn covered_alike(
  given: Plan,
  later: Plan,
  seconds: Int,
  planned: Timetable,
  rewritten: Timetable,
  number: Int,
  link: Link,
  moved: Link,
) {
  require is_written_later(given, later, seconds)
  require planned.is_built_from(given), rewritten.is_built_from(later)
  require 0 <= number < given.promises.size, 0 <= link.station < planned.stations.size
  require planned.stations[link.station].arrivals.has(link.from),
    planned.stations[link.station].departures.has(link.to),
    link.from.time < planned.period
  require moved.station == link.station,
    rewritten.stations[link.station].arrivals.has(moved.from),
    rewritten.stations[link.station].departures.has(moved.to)
  require moved.from.train == link.from.train,
    moved.to.train == link.to.train,
    moved.hold == link.hold
  require moved.from.time == (link.from.time + seconds).floor_mod(planned.period)

  claim rewritten.covers(later.promises[number], moved)
    == planned.covers(given.promises[number], link)

  promise = later.promises[number]
  prove every i, station in rewritten.stations { station.name == planned.stations[i].name }
  prove every i, train in rewritten.trains { train.name == planned.trains[i].name }
  if promise.arrives is some(picked) and given.promises[number].arrives is some(before) {
    pick_is_moved(link.from.time, before.seconds, picked.seconds, seconds, planned.period)
  }
}

proof fn pick_is_moved(time: Int, before: Int, after: Int, seconds: Int, period: Period) {
  require 0 <= time < period
  require before >= 0, after >= 0, clock.happens_at(after, before + seconds, period)
  claim ((time + seconds).floor_mod(period) == after % period) == (time == before % period)
}

spec fn is_moved(given: Plan, call: Call, moved: Call, seconds: Int, event: Event) -> Bool {
  train = given.trains.get(call.train) else return false
  moved == Call { ..call, time: moved.time } and match event {
    :arrival => moved.time == (call.time + seconds).floor_mod(given.period.seconds)
    :departure => clock.happens_at(moved.time, call.time + seconds, train.interval.seconds)
  }
}

proof fn call_is_moved(
  given: Plan,
  later: Plan,
  seconds: Int,
  planned: Timetable,
  rewritten: Timetable,
  position: Int,
  event: Event,
  call: Call,
) {
  require is_written_later(given, later, seconds)
  require planned.is_built_from(given), rewritten.is_built_from(later)
  require 0 <= position < planned.stations.size, planned.stations[position].calls(event).has(call)

  claim any moved in rewritten.stations[position].calls(event) {
    is_moved(given, call, moved, seconds, event)
  }

  claim if event is :arrival { call.time < planned.period }

  station = planned.stations[position]
  period = planned.period
  timetable.call_has_stop(given.trains, station, period, event, call)
  train = given.trains[call.train]
  interval = train.interval.seconds
  prove planned.trains[call.train].interval == interval and period % interval == 0
  prove is_later_train(train, later.trains[call.train], seconds)
  number = call.stop
  stop = later.trains[call.train].stops[number]
  moved = Call {
    ..call,
    time: match event {
      :arrival => (call.time + seconds).floor_mod(period)
      :departure => stop.departs?.seconds else 0
    },
  }

  if event is :arrival
      and train.stops[number].arrives is some(before)
      and stop.arrives is some(after) {
    timetable.times_are_exact(before.seconds, interval, period, call.time)
    run_is_moved(call.time, before.seconds, after.seconds, seconds, interval, period)
    timetable.times_are_exact(after.seconds, interval, period, moved.time)
  }

  timetable.stop_has_its_calls(
    later.trains,
    rewritten.stations[position],
    period,
    call.train,
    stop,
    event,
    moved,
  )
  prove rewritten.stations[position].calls(event).has(moved)
    and is_moved(given, call, moved, seconds, event)
}

proof fn run_is_moved(
  time: Int,
  before: Int,
  after: Int,
  seconds: Int,
  interval: Period,
  period: Period,
) {
  require period % interval == 0
  require clock.happens_at(time, before, interval),
    clock.happens_at(after, before + seconds, interval)
  claim clock.happens_at((time + seconds).floor_mod(period), after, interval)
}

proof fn counterpart_has_same_grades(
  given: Plan,
  later: Plan,
  seconds: Int,
  planned: Timetable,
  rewritten: Timetable,
  connection: Connection,
  moved: Connection,
) {
  require is_written_later(given, later, seconds)
  require planned.is_built_from(given), rewritten.is_built_from(later)
  require every i, station in planned.stations {
    identical(station.layout, rewritten.stations[i].layout)
  }

  claim if is_counterpart(planned, connection, moved, seconds)
      and connections.grade_one(planned, connection) returns before
      and connections.grade_one(rewritten, moved) returns after {
    after == Graded { ..before, connection: moved }
  }

  if not is_counterpart(planned, connection, moved, seconds) { return }
  interval = planned.trains[connection.to.train].interval
  prove rewritten.trains[connection.to.train].interval == interval
  gap_is_kept(
    connection.from.time, connection.to.time, moved.to.time, seconds, interval, planned.period,
  )
}

proof fn gap_is_kept(
  arrives: Int,
  before: Int,
  after: Int,
  seconds: Int,
  interval: Period,
  period: Period,
) {
  require period % interval == 0, clock.happens_at(after, before + seconds, interval)
  claim (after - (arrives + seconds).floor_mod(period)).floor_mod(interval)
    == (before - arrives).floor_mod(interval)
}
