// Says where each call and each connection comes from, one at a time.
part of timetable

pub proof fn stop_has_its_calls(
  trains: [plan.Train],
  station: Station,
  period: Period,
  train: Int,
  stop: plan.Stop,
  event: Event,
  call: Call,
) {
  require 0 <= train < trains.size,
    trains[train].stops.get(call.stop) == stop,
    stop.station == station.name
  require calls_of_stop(
    stop,
    call.stop,
    station.platforms,
    train,
    trains[train].interval.seconds,
    period,
    event,
  ).has(call)

  claim calls_of_trains(trains, station.name, station.platforms, period, event).has(call)

  last = trains.size - 1
  if train < last {
    stop_has_its_calls(trains[..last], station, period, train, stop, event, call)
  } else {
    stops_have_call(
      trains[last].stops,
      station,
      train,
      trains[last].interval.seconds,
      period,
      stop,
      event,
      call,
    )
  }
}

proof fn stops_have_call(
  stops: [plan.Stop],
  station: Station,
  train: Int,
  interval: Period,
  period: Period,
  stop: plan.Stop,
  event: Event,
  call: Call,
) {
  require stops.get(call.stop) == stop, stop.station == station.name
  require calls_of_stop(stop, call.stop, station.platforms, train, interval, period, event)
    .has(call)

  claim calls_of_stops(stops, station.name, station.platforms, train, interval, period, event)
    .has(call)

  if call.stop < stops.size - 1 {
    stops_have_call(stops[..stops.size - 1], station, train, interval, period, stop, event, call)
  }
}

proof fn promise_has_its_links(
  promises: [plan.Promise],
  stations: [Station],
  trains: [Train],
  period: Period,
  promise: plan.Promise,
) {
  require promises.has(promise)

  claim if covered_by_all(promises, stations, trains, period) is some(all) {
    covered_by(promise, stations, trains, period) is some(own)
      and every link in own.links { all.links.has(link) }
  }

  if promises[promises.size - 1] != promise {
    promise_has_its_links(promises[..promises.size - 1], stations, trains, period, promise)
  }
}

// What `covered_by` asks of each link.
pub spec fn Timetable.covers(self, promise: plan.Promise, link: Link) -> Bool {
  position = @stations.find_where(each => each.name == promise.station) else return false
  link.station == position
    and @trains.find_where(train => train.name == promise.from) == Int(link.from.train)
    and @trains.find_where(train => train.name == promise.to) == Int(link.to.train)
    and @stations[position].arrivals.has(link.from)
    and @stations[position].departures.has(link.to)
    and link.hold == promise.hold_seconds
    and if promise.arrives is some(picked) { link.from.time == picked.seconds % @period }
}

proof fn covered_exactly(timetable: Timetable, promise: plan.Promise, own: Covered, link: Link) {
  require covered_by(promise, timetable.stations, timetable.trains, timetable.period) == own

  claim own.links.size > 0
  claim if own.links.has(link) { timetable.covers(promise, link) }
  claim if timetable.covers(promise, link) { own.links.has(link) }

  if timetable.covers(promise, link) {
    station = timetable.stations[link.station]
    runs = station.arrivals.filter(from => Int(from.train) == Int(link.from.train))
    prove runs.has(link.from)
    if promise.arrives is some(picked) {
      prove runs.filter(from => from.time == picked.seconds % timetable.period).has(link.from)
    }
  }
}

pub proof fn covered_link_is_listed(
  given: Plan,
  timetable: Timetable,
  promise: plan.Promise,
  link: Link,
) {
  require timetable.is_built_from(given),
    given.promises.has(promise),
    timetable.covers(promise, link)

  claim any listed in timetable.links() { listed.stands_for(link) }

  promise_has_its_links(
    given.promises, timetable.stations, timetable.trains, timetable.period, promise,
  )
  own = covered_by(promise, timetable.stations, timetable.trains, timetable.period) else return
  covered_exactly(timetable, promise, own, link)
  all = covered_by_all(given.promises, timetable.stations, timetable.trains, timetable.period)
    else return
  firsts = first_of_each_change(all.links)
  at = firsts.find_where(first => first.is_same_change(link)) else return
  same_change_has_same_calls(given, timetable, all, firsts[at], link)
  prove timetable.links()[at].stands_for(link)
}

// It's the same link, though its hold may be longer.
pub spec fn Link.stands_for(self, link: Link) -> Bool {
  self == Link { ..link, hold: @hold } and @hold >= link.hold
}

// Each connection, with its hold, is one that a promise gives.
pub proof fn listed_link_has_promise(given: Plan, timetable: Timetable, link: Link) {
  require timetable.is_built_from(given), timetable.links().has(link)

  claim any promise in given.promises { timetable.covers(promise, link) }

  all = covered_by_all(given.promises, timetable.stations, timetable.trains, timetable.period)
    else return
  at = timetable.links().find(link) else return
  first = first_of_each_change(all.links)[at]
  link_has_promise(timetable, given.promises, first)
  longest =
    all.links.first_where(each => each.is_same_change(first) and each.hold == link.hold) else return
  link_has_promise(timetable, given.promises, longest)
}

pub proof fn no_promised_hold_is_longer(
  given: Plan,
  timetable: Timetable,
  promise: plan.Promise,
  listed: Link,
  link: Link,
) {
  require timetable.is_built_from(given), timetable.links().has(listed)
  require given.promises.has(promise), timetable.covers(promise, link), link.is_same_change(listed)

  claim link.hold <= listed.hold

  covered_link_is_listed(given, timetable, promise, link)
}

// Links for one change can only differ in their holds.
proof fn same_change_has_same_calls(
  given: Plan,
  timetable: Timetable,
  all: Covered,
  one: Link,
  other: Link,
) {
  require timetable.is_built_from(given)
  require covered_by_all(given.promises, timetable.stations, timetable.trains, timetable.period)
    == all
  require all.links.has(one), all.links.has(other), one.is_same_change(other)

  claim one.from == other.from and one.to == other.to

  link_has_promise(timetable, given.promises, one)
  link_has_promise(timetable, given.promises, other)
  station = timetable.stations[one.station]
  prove station.calls(:arrival).has(one.from.call())
  prove station.calls(:arrival).has(other.from.call())
  call_has_stop(given.trains, station, timetable.period, :arrival, one.from.call())
  call_has_stop(given.trains, station, timetable.period, :arrival, other.from.call())
  prove one.from.call() == other.from.call()

  promise = given.promises.first_where(each => timetable.covers(each, one)) else return
  promise_has_its_links(
    given.promises, timetable.stations, timetable.trains, timetable.period, promise,
  )
  departures = station.departures.filter(to => Int(to.train) == Int(one.to.train))
  prove departures.size == 1 and departures.has(one.to) and departures.has(other.to)
}

proof fn link_has_promise(timetable: Timetable, promises: [plan.Promise], link: Link) {
  require covered_by_all(promises, timetable.stations, timetable.trains, timetable.period)
      is some(all)
    and all.links.has(link)

  claim any promise in promises { timetable.covers(promise, link) }

  last = promises.last() else return
  own = covered_by(last, timetable.stations, timetable.trains, timetable.period) else return
  if not own.links.has(link) {
    link_has_promise(timetable, promises[..promises.size - 1], link)
  }
}

pub spec fn is_call_of(
  stop: plan.Stop,
  station: Station,
  interval: Period,
  period: Period,
  event: Event,
  call: Call,
) -> Bool {
  stop.station == station.name
    and calls_of_stop(stop, call.stop, station.platforms, call.train, interval, period, event)
      .has(call)
}

pub proof fn call_has_stop(
  trains: [plan.Train],
  station: Station,
  period: Period,
  event: Event,
  call: Call,
) {
  require calls_of_trains(trains, station.name, station.platforms, period, event).has(call)

  claim trains.get(call.train) is some(train)
    and train.stops.get(call.stop) is some(stop)
    and is_call_of(stop, station, train.interval.seconds, period, event, call)

  last = trains.last() else return
  earlier = trains[..trains.size - 1]
  if calls_of_trains(earlier, station.name, station.platforms, period, event).has(call) {
    call_has_stop(earlier, station, period, event, call)
  } else {
    call_is_among_stops(
      last.stops, station, earlier.size, last.interval.seconds, period, event, call,
    )
  }
}

proof fn call_is_among_stops(
  stops: [plan.Stop],
  station: Station,
  train: Int,
  interval: Period,
  period: Period,
  event: Event,
  call: Call,
) {
  require calls_of_stops(stops, station.name, station.platforms, train, interval, period, event)
    .has(call)

  claim call.train == train
    and stops.get(call.stop) is some(stop)
    and is_call_of(stop, station, interval, period, event, call)

  if stops.size == 0 { return }
  earlier = stops[..stops.size - 1]
  if calls_of_stops(earlier, station.name, station.platforms, train, interval, period, event)
      .has(call) {
    call_is_among_stops(earlier, station, train, interval, period, event, call)
  }
}

proof fn promised_arrival_is_connected(
  given: Plan,
  timetable: Timetable,
  promise: plan.Promise,
  train: Int,
  stop: plan.Stop,
  time: Int,
) {
  require timetable.is_built_from(given), is_promised(given, promise, train, stop, time)

  claim any connection in timetable.connections { timetable.keeps(connection, promise, stop, time) }

  promise_has_its_links(
    given.promises, timetable.stations, timetable.trains, timetable.period, promise,
  )
  position = timetable.stations.find_where(each => each.name == promise.station) else return
  station = timetable.stations[position]
  arrives = stop.arrives else return
  interval = given.trains[train].interval.seconds
  prove timetable.trains[train].interval == interval
  times_are_exact(arrives.seconds, interval, timetable.period, time)
  number = given.trains[train].stops.find(stop) else return
  call = Call {
    train,
    stop: number,
    platform: station.platforms.find(stop.platform),
    time,
    delays: stop.delay_seconds,
  }

  stop_has_its_calls(given.trains, station, timetable.period, train, stop, :arrival, call)
  prove station.calls(:arrival).has(call)
  from = station.arrivals.first_where(each => each.call() == call) else return
  prove timetable.trains.find_where(each => each.name == promise.from) == train
  own = covered_by(promise, timetable.stations, timetable.trains, timetable.period) else return
  link = Link { ..own.links[0], from }
  covered_link_is_listed(given, timetable, promise, link)
}

// The connections don't depend on a station's walkways or its change time.
pub proof fn same_calls_give_same_connections(
  given: Plan,
  edited: Plan,
  before: Timetable,
  after: Timetable,
) {
  require before.is_built_from(given), after.is_built_from(edited)
  require edited == Plan { ..given, stations: edited.stations }
  require edited.stations.size == given.stations.size
  require every i, station in given.stations {
    station.name == edited.stations[i].name and station.platforms == edited.stations[i].platforms
  }

  claim after.connections == before.connections

  prove after.trains == before.trains

  same_calls_are_covered(
    given.promises, before.stations, after.stations, before.trains, before.period,
  )
}

spec fn Station.has_same_calls(self, other: Station) -> Bool {
  @name == other.name and @arrivals == other.arrivals and @departures == other.departures
}

proof fn same_calls_are_covered(
  promises: [plan.Promise],
  stations: [Station],
  others: [Station],
  trains: [Train],
  period: Period,
) {
  require stations.size == others.size
  require every i, station in stations { station.has_same_calls(others[i]) }

  claim covered_by_all(promises, stations, trains, period)
    == covered_by_all(promises, others, trains, period)

  last = promises.last() else return
  same_calls_are_covered(promises[..promises.size - 1], stations, others, trains, period)
  prove stations.find_where(each => each.name == last.station)
    == others.find_where(each => each.name == last.station)
}

// ## Merging, one link at a time
// One pass of the loop in `one_for_each_change`.
proof fn merge_one_more(
  links: [Link],
  next: Connection,
  before: [Connection],
  after: [Connection],
) {
  spec found = before.find_where(each => each.change_key() == next.change_key())

  require before.map(each => each.link()) == merged(links)
  require if found is some(at) {
    after
      == before.with_item_at(at, Connection { ..before[at], hold: max(before[at].hold, next.hold) })
  } else {
    after == before + [next]
  }

  claim after.map(each => each.link()) == merged(links + [next.link()])

  if found is some(at) {
    merged_with_repeated_change(links, next.link(), at)
  } else {
    merged_with_new_change(links, next.link())
  }
}

proof fn merged_with_new_change(links: [Link], link: Link) {
  require link.hold >= 0, every listed in merged(links) { not listed.is_same_change(link) }

  claim merged(links + [link]) == merged(links) + [link]

  firsts = first_of_each_change(links)
  prove (links + [link])[..links.size] == links
  prove every each in links { not each.is_same_change(link) }
  prove first_of_each_change(links + [link]) == firsts + [link]
}

proof fn merged_with_repeated_change(links: [Link], link: Link, at: Int) {
  spec before = merged(links)

  require 0 <= at < before.size, before[at].is_same_change(link)

  claim merged(links + [link])
    == before.with_item_at(at, Link { ..before[at], hold: max(before[at].hold, link.hold) })

  firsts = first_of_each_change(links)
  prove (links + [link])[..links.size] == links
  prove firsts[at].is_same_change(link)
  prove first_of_each_change(links + [link]) == firsts
  prove every i, first in firsts { first.is_same_change(link) == (i == at) }
}
