// Shows how the links that promises cover are merged into those that a timetable lists.
part of timetable

// ## The loop in `one_for_each_change` works out `merged`
// One pass of the loop, which takes the connections from `before` to `after`.
proof fn merge_one_more(
  links: [Link],
  next: Connection,
  before: [Connection],
  after: [Connection],
) {
  spec found = before.find_where(each => each.change_key() == next.change_key())

  require before.map(each => each.link()) == merged(links)
  require if found is some(at) {
    after
      == before.with_item_at(at, Connection { ..before[at], hold: max(before[at].hold, next.hold) })
  } else {
    after == before + [next]
  }

  claim after.map(each => each.link()) == merged(links + [next.link()])

  if found is some(at) {
    merged_with_repeated_change(links, next.link(), at)
  } else {
    merged_with_new_change(links, next.link())
  }
}

// A link for a new change goes at the end.
proof fn merged_with_new_change(links: [Link], link: Link) {
  require link.hold >= 0, every listed in merged(links) { not listed.is_same_change(link) }

  claim merged(links + [link]) == merged(links) + [link]

  firsts = first_of_each_change(links)
  prove (links + [link])[..links.size] == links
  prove every each in links { not each.is_same_change(link) }
  prove first_of_each_change(links + [link]) == firsts + [link]
}

// A link for a change that's already there can only lengthen its hold.
proof fn merged_with_repeated_change(links: [Link], link: Link, at: Int) {
  spec before = merged(links)

  require 0 <= at < before.size, before[at].is_same_change(link)

  claim merged(links + [link])
    == before.with_item_at(at, Link { ..before[at], hold: max(before[at].hold, link.hold) })

  firsts = first_of_each_change(links)
  prove (links + [link])[..links.size] == links
  prove firsts[at].is_same_change(link)
  prove first_of_each_change(links + [link]) == firsts
  prove every i, first in firsts { first.is_same_change(link) == (i == at) }
}

// ## What merging keeps
// It's the same link, though its hold may be longer, since another promise may cover that change.
pub spec fn Link.stands_for(self, link: Link) -> Bool {
  self == Link { ..link, hold: @hold } and @hold >= link.hold
}

// Merging loses nothing: each link that a promise covers is listed, with at least its hold.
pub proof fn covered_link_is_listed(
  given: Plan,
  timetable: Timetable,
  promise: plan.Promise,
  link: Link,
) {
  require timetable.is_built_from(given),
    given.promises.has(promise),
    timetable.covers(promise, link)

  claim any listed in timetable.links() { listed.stands_for(link) }

  promise_has_its_links(timetable, given.promises, promise)
  own = timetable.covered_by(promise) else return
  covers_agrees_with_covered_by(timetable, promise, own, link)
  all = timetable.covered_by_all(given.promises) else return
  firsts = first_of_each_change(all.links)
  at = firsts.find_where(first => first.is_same_change(link)) else return
  same_change_has_same_calls(given, timetable, all, firsts[at], link)
  prove timetable.links()[at].stands_for(link)
}

// Merging makes nothing up: each connection, with its hold, is one that a promise gives.
pub proof fn listed_link_has_promise(given: Plan, timetable: Timetable, link: Link) {
  require timetable.is_built_from(given), timetable.links().has(link)

  claim any promise in given.promises { timetable.covers(promise, link) }

  all = timetable.covered_by_all(given.promises) else return
  at = timetable.links().find(link) else return
  first = first_of_each_change(all.links)[at]
  link_has_promise(timetable, given.promises, first)
  longest =
    all.links.first_where(each => each.is_same_change(first) and each.hold == link.hold) else return
  link_has_promise(timetable, given.promises, longest)
}

// A connection has the longest of the holds that are promised for its change.
pub proof fn no_promised_hold_is_longer(
  given: Plan,
  timetable: Timetable,
  promise: plan.Promise,
  listed: Link,
  link: Link,
) {
  require timetable.is_built_from(given), timetable.links().has(listed)
  require given.promises.has(promise), timetable.covers(promise, link), link.is_same_change(listed)

  claim link.hold <= listed.hold

  covered_link_is_listed(given, timetable, promise, link)
}

// Links for one change can only differ in their holds, so it doesn't matter which one is kept.
proof fn same_change_has_same_calls(
  given: Plan,
  timetable: Timetable,
  all: Covered,
  one: Link,
  other: Link,
) {
  require timetable.is_built_from(given)
  require timetable.covered_by_all(given.promises) == all
  require all.links.has(one), all.links.has(other), one.is_same_change(other)

  claim one.from == other.from and one.to == other.to

  link_has_promise(timetable, given.promises, one)
  link_has_promise(timetable, given.promises, other)
  station = timetable.stations[one.station]

  // Both arrivals come from the same stop of the plan, so they have its platform and delays.
  prove station.calls(:arrival).has(one.from.call())
  prove station.calls(:arrival).has(other.from.call())
  call_has_stop(given.trains, station, timetable.period, :arrival, one.from.call())
  call_has_stop(given.trains, station, timetable.period, :arrival, other.from.call())
  prove one.from.call() == other.from.call()

  promise = given.promises.first_where(each => timetable.covers(each, one)) else return
  promise_has_its_links(timetable, given.promises, promise)

  // A promise is only accepted if its onward train departs once.
  departures = station.departures.filter(to => Int(to.train) == Int(one.to.train))
  prove departures.size == 1 and departures.has(one.to) and departures.has(other.to)
}

// Each connection has the delays of its stop in the plan. That gives the claim on Timetable, that a
// stop's connections share their delays.
proof fn merged_links_have_planned_delays(given: Plan, timetable: Timetable, listed: [Connection]) {
  require every station in timetable.stations {
    station.is_served_by(given.trains, timetable.period)
  }

  require timetable.covered_by_all(given.promises) is some(all)
    and listed.map(each => each.link()) == merged(all.links)

  claim every connection in listed { has_planned_delays(connection.from, given) }

  all = timetable.covered_by_all(given.promises) else return
  prove every link in all.links { has_planned_delays(link.from, given) } by {
    link_has_promise(timetable, given.promises, link)
    station = timetable.stations[link.station]
    prove station.calls(:arrival).has(link.from.call())
    call_has_stop(given.trains, station, timetable.period, :arrival, link.from.call())
  }
}

spec fn has_planned_delays(from: Arrival, given: Plan) -> Bool {
  given.trains.get(Int(from.train)) is some(train)
    and train.stops.get(from.stop) is some(stop)
    and from.delays == stop.delay_seconds
}
