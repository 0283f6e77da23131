// Finds the trains that arriving passengers could catch, whether or not they were promised them.
import ./layout { Access }
import ./timetable { Arrival, Departure, Station, StationId, Timetable }

// The wait runs from the arrival to the run that's caught, so it includes the walk.
pub data Catch { walk: Size, wait: Size }

// A Catch is none if there's no path.
pub data Transfer { from: Arrival, to: Departure, stairs: Catch?, step_free: Catch? }

// Returns the first run that a passenger can reach, if the feeder is on time.
pub fn first_catch(
  timetable: Timetable,
  station: Station,
  from: Arrival,
  to: Departure,
  access: Access,
) -> Catch? {
  claim result?.walk == station.walk_time(from, to, access)
  claim if result is some(caught) {
    caught.walk <= caught.wait
      and timetable.leaves_after(from, to, caught.wait)
      and every sooner in caught.walk..caught.wait { not timetable.leaves_after(from, to, sooner) }
  }

  walk = try station.walk_time(from, to, access)
  Catch { walk, wait: timetable.wait(from, to, earliest: walk) }
}

// Pairs each of a period's arrivals, in order of time, with each other train that departs.
pub fn at_station(timetable: Timetable, id: StationId) -> List<Transfer> {
  station = timetable.stations[id]
  station.arrivals.sorted_by(from => timetable.time_after(from, 0)).flat_map(from => {
    station.departures.filter(to => to.train != from.train).map(to => Transfer {
      from,
      to,
      stairs: first_catch(timetable, station, from, to, :stairs),
      step_free: first_catch(timetable, station, from, to, :step_free),
    })
  })
}
