// Shows which links a plan's promises cover, before those are merged into its connections.
part of timetable

// ## From promises to links, and back
// Whether the promise covers the link. This is what `covered_by` asks, said of one link.
pub spec fn Timetable.covers(self, promise: plan.Promise, link: Link) -> Bool {
  position = @stations.find_where(each => each.name == promise.station) else return false
  link.station == position
    and @trains.find_where(train => train.name == promise.from) == Int(link.from.train)
    and @trains.find_where(train => train.name == promise.to) == Int(link.to.train)
    and @stations[position].arrivals.has(link.from)
    and @stations[position].departures.has(link.to)
    and link.hold == promise.hold_seconds
    and if promise.arrives is some(picked) { link.from.time == picked.seconds % @period }
}

// `covers` and `covered_by` agree, so a proof can reason about one link in place of a list.
proof fn covers_agrees_with_covered_by(
  timetable: Timetable,
  promise: plan.Promise,
  own: Covered,
  link: Link,
) {
  require timetable.covered_by(promise) == own

  claim own.links.size > 0
  claim if own.links.has(link) { timetable.covers(promise, link) }
  claim if timetable.covers(promise, link) { own.links.has(link) }

  if timetable.covers(promise, link) {
    station = timetable.stations[link.station]
    runs = station.arrivals.filter(from => Int(from.train) == Int(link.from.train))
    prove runs.has(link.from)
    if promise.arrives is some(picked) {
      prove runs.filter(from => from.time == picked.seconds % timetable.period).has(link.from)
    }
  }
}

// The links of all the promises include each one's own.
proof fn promise_has_its_links(
  timetable: Timetable,
  promises: [plan.Promise],
  promise: plan.Promise,
) {
  require promises.has(promise)

  claim if timetable.covered_by_all(promises) is some(all) {
    timetable.covered_by(promise) is some(own) and every link in own.links { all.links.has(link) }
  }

  if promises[promises.size - 1] != promise {
    promise_has_its_links(timetable, promises[..promises.size - 1], promise)
  }
}

// And they include no others.
proof fn link_has_promise(timetable: Timetable, promises: [plan.Promise], link: Link) {
  require timetable.covered_by_all(promises) is some(all) and all.links.has(link)

  claim any promise in promises { timetable.covers(promise, link) }

  last = promises.last() else return
  own = timetable.covered_by(last) else return
  if not own.links.has(link) {
    link_has_promise(timetable, promises[..promises.size - 1], link)
  }
}

// ## From the plan to a connection
// Proves `no_promise_is_lost`, by following the stop to its call, its link and its connection.
proof fn promised_arrival_is_connected(
  given: Plan,
  timetable: Timetable,
  promise: plan.Promise,
  train: Int,
  stop: plan.Stop,
  time: Int,
) {
  require timetable.is_built_from(given), is_promised(given, promise, train, stop, time)

  claim any connection in timetable.connections { timetable.keeps(connection, promise, stop, time) }

  promise_has_its_links(timetable, given.promises, promise)
  position = timetable.stations.find_where(each => each.name == promise.station) else return
  station = timetable.stations[position]
  arrives = stop.arrives else return
  interval = given.trains[train].interval.seconds
  prove timetable.trains[train].interval == interval
  times_are_exact(arrives.seconds, interval, timetable.period, time)
  number = given.trains[train].stops.find(stop) else return
  call = Call {
    train,
    stop: number,
    platform: station.platforms.find(stop.platform),
    time,
    delays: stop.delay_seconds,
  }

  stop_has_its_calls(given.trains, station, timetable.period, train, stop, :arrival, call)
  prove station.calls(:arrival).has(call)
  from = station.arrivals.first_where(each => each.call() == call) else return
  prove timetable.trains.find_where(each => each.name == promise.from) == train
  own = timetable.covered_by(promise) else return
  link = Link { ..own.links[0], from }
  covered_link_is_listed(given, timetable, promise, link)
}
