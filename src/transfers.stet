// Finds the trains that arriving passengers could catch, whether or not they were promised them.
pub module

import ./layout { Access }
import ./timetable { Arrival, Departure, Station, StationId, Timetable, TrainId }

pub data Catch {
  // The time to change: the walking time, or the station's change time if that's longer.
  walk: Size,
  wait: Int,  // From the arrival to the run that's caught, so it includes the time to change.
}

// A Catch is none if there's no path.
pub data Transfer { from: Arrival, to: Departure, stairs: Catch?, step_free: Catch? }

// Returns the first run that a passenger can reach, if the feeder is on time.
pub fn first_catch(
  timetable: Timetable,
  station: Station,
  from: Arrival,
  to: Departure,
  access: Access,
) -> Catch? {
  claim is_first_catch(result, timetable, station, from, to, access)

  // No run is offered that leaves before the passenger gets there, or before the change time is up.
  claim if result is some(caught) {
    station.walk_time(from, to, access) is some(walk_time)
      and walk_time <= caught.wait
      and (station.change_seconds else 0) <= caught.wait
  }

  time_to_change = try station.time_to_change(from, to, access)
  Catch { walk: time_to_change, wait: timetable.wait(from, to, earliest: time_to_change) }
}

// The run that's caught leaves once the passenger has had time to change, and no earlier one does.
pub spec fn is_first_catch(
  found: Catch?,
  timetable: Timetable,
  station: Station,
  from: Arrival,
  to: Departure,
  access: Access,
) -> Bool {
  found?.walk == station.time_to_change(from, to, access)
    and if found is some(caught) {
      caught.walk <= caught.wait
        and timetable.leaves_after(from, to, caught.wait)
        and every sooner in caught.walk..caught.wait {
          not timetable.leaves_after(from, to, sooner)
        }
    }
}

// Pairs each of a period's arrivals, in order of time, with each other train that departs. Given a
// `feeder`, it only works out the transfers from that train.
pub fn at_station(timetable: Timetable, id: StationId, feeder: TrainId? = none) -> List<Transfer> {
  spec here = timetable.stations[id]
  spec wanted = here.arrivals.filter(from => feeder is none or feeder == from.train)

  // No pair is left out, and there are no more transfers than pairs.
  claim every from in wanted {
    every to in here.departures {
      to.train == from.train or any listed in result { listed.from == from and listed.to == to }
    }
  }

  claim result.size == wanted.sum(from => here.departures.count(to => to.train != from.train))

  // Each is from a real arrival to a real departure, and has the first run that can be reached.
  claim every listed in result {
    wanted.has(listed.from)
      and here.departures.has(listed.to)
      and listed.to.train != listed.from.train
  }

  claim every listed in result {
    is_first_catch(listed.stairs, timetable, here, listed.from, listed.to, :stairs)
      and is_first_catch(listed.step_free, timetable, here, listed.from, listed.to, :step_free)
  }

  station = timetable.stations[id]
  arrivals = station.arrivals
    .filter(from => feeder is none or feeder == from.train)
    .sorted_by(from => timetable.time_after(from, 0))
  proof flat_map_parts(arrivals, from => transfers_from(timetable, station, from))
  arrivals.flat_map(from => transfers_from(timetable, station, from))
}

proof fn flat_map_parts<T: Exact, U: Exact>(items: [T], f: fn(T) -> List<U>) {
  claim items.flat_map(f).size == items.sum(item => f(item).size)
  claim every made in items.flat_map(f) {
    any item in items { f(item).has(made) }
  }
}

fn transfers_from(timetable: Timetable, station: Station, from: Arrival) -> List<Transfer> {
  claim result.size == station.departures.count(to => to.train != from.train)
  claim every to in station.departures {
    to.train == from.train or any listed in result { listed.from == from and listed.to == to }
  }

  claim every listed in result {
    listed.from == from
      and station.departures.has(listed.to)
      and listed.to.train != from.train
      and is_first_catch(listed.stairs, timetable, station, from, listed.to, :stairs)
      and is_first_catch(listed.step_free, timetable, station, from, listed.to, :step_free)
  }

  station.departures.filter(to => to.train != from.train).map(to => Transfer {
    from,
    to,
    stairs: first_catch(timetable, station, from, to, :stairs),
    step_free: first_catch(timetable, station, from, to, :step_free),
  })
}
