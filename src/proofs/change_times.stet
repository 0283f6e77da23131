// Shows that editing a station's change time keeps the plan's connections, for src/publishing.stet.
part of timetable

// The connections don't depend on a station's walkways or its change time.
pub proof fn same_calls_give_same_connections(
  given: Plan,
  edited: Plan,
  before: Timetable,
  after: Timetable,
) {
  require before.is_built_from(given), after.is_built_from(edited)
  require edited == Plan { ..given, stations: edited.stations }
  require edited.stations.size == given.stations.size
  require every i, station in given.stations {
    station.name == edited.stations[i].name and station.platforms == edited.stations[i].platforms
  }

  claim after.connections == before.connections

  same_calls_are_covered(before, after, given.promises)
}

// The stations agree in all that `covered_by` reads.
spec fn Station.has_same_calls(self, other: Station) -> Bool {
  @name == other.name and @arrivals == other.arrivals and @departures == other.departures
}

// Promises cover the same links wherever the calls are the same.
proof fn same_calls_are_covered(before: Timetable, after: Timetable, promises: [plan.Promise]) {
  require after.trains == before.trains, after.period == before.period
  require after.stations.size == before.stations.size
  require every i, station in before.stations { station.has_same_calls(after.stations[i]) }

  claim before.covered_by_all(promises) == after.covered_by_all(promises)

  last = promises.last() else return
  same_calls_are_covered(before, after, promises[..promises.size - 1])
  prove before.stations.find_where(each => each.name == last.station)
    == after.stations.find_where(each => each.name == last.station)
}
