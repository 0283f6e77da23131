// A plan that has been checked, and arranged by station. `Timetable.new` makes one.
pub module

part building, meaning, proofs/calls, proofs/promises, proofs/merging, proofs/change_times

import ./clock { Offset, Period, Seconds }
import ./grading { Criteria }
import ./layout { Access, Layout }
import ./plan { Plan }

// An id is good only for the timetable that gave it, and for those retimed or shifted from that
// one. Only its range is checked.
pub type StationId = index of Timetable.stations
pub type TrainId = index of Timetable.trains

pub type Timetable {
  pub readonly period: Period,
  pub readonly criteria: Criteria,
  pub readonly stations: List<Station>,
  pub readonly trains: List<Train>,
  pub readonly connections: List<Connection>,
}
  // All the connections that one stop of a train feeds have the same recorded delays.
  claim every one in @connections {
    every other in @connections {
      if one.from.train == other.from.train and one.from.stop == other.from.stop {
        one.from.delays == other.from.delays
      }
    }
  }

pub data Train {
  name: Text,
  interval: Period,  // This divides the period.
  shift: Int = 0,  // How much later it runs than planned. Its arrivals and departures omit this.
  recoveries: List<Size> = [],  // For each stop, the lateness that it can make up on the way there.
}

pub data Station {
  name: Text,
  platforms: List<Text>,
  layout: Layout,
  arrivals: List<Arrival>,
  departures: List<Departure>,
  change_seconds: Size? = none,
}

// One run's arrival, so a half-hourly train has two in an hour. They share their recorded delays.
// `stop` is a position among the train's stops, since it may call at a station more than once.
pub data Arrival {
  train: TrainId,
  stop: Size,
  platform: Size,
  time: Seconds,
  delays: Frozen<List<Offset>>,
}

// This stands for all the runs: one leaves at `time`, and the others whole intervals from it.
pub data Departure { train: TrainId, stop: Size, platform: Size, time: Seconds }

// A change that's promised to the passengers of one arrival, by one promise or several. If the
// feeder is late, the onward train waits for up to `hold`.
pub data Connection { station: StationId, from: Arrival, to: Departure, hold: Seconds = 0 }

pub fn Timetable.find_station(self, name: Str) -> StationId? {
  claim if result is some(id) {
    @stations[id].name == name
  } else {
    @stations.all(station => station.name != name)
  }

  StationId.at(@stations, try @stations.find_where(station => station.name == name))
}

pub fn Timetable.find_train(self, name: Str) -> TrainId? {
  claim if result is some(id) {
    @trains[id].name == name
  } else {
    @trains.all(train => train.name != name)
  }

  TrainId.at(@trains, try @trains.find_where(train => train.name == name))
}

// Returns the walking time from an arrival's platform to a departure's, or none if there's no path.
pub fn Station.walk_time(self, from: Arrival, to: Departure, access: Access) -> Size? {
  spec usable = @layout.walkways.filter(walkway => walkway.is_step_free or access == :stairs)

  claim layout.is_quickest(result, usable, from.platform, to.platform)

  @layout.walk_time(from.platform, to.platform, access)
}

// Returns the time that a passenger needs to change trains, or none if there's no path. That's the
// station's published time, if it has one, but publishing a time makes no walk quicker.
pub fn Station.time_to_change(self, from: Arrival, to: Departure, access: Access) -> Size? {
  spec walked = @walk_time(from, to, access)

  claim result
    == if walked is some(walk) and @change_seconds is some(published) and walk <= published {
      @change_seconds
    } else {
      walked
    }

  walk = try @walk_time(from, to, access)
  max(walk, @change_seconds else walk)
}

// Returns the time from an arrival to the first run of a departure that leaves at least
// `earliest` seconds after it.
pub fn Timetable.wait(self, from: Arrival, to: Departure, earliest: Size) -> Int {
  claim result >= earliest and @leaves_after(from, to, result)
  claim every sooner in earliest..result { not @leaves_after(from, to, sooner) }

  ready = @arrival_time(from) + earliest
  earliest + clock.wait_for(@departure_time(to), @trains[to.train].interval, now: ready)
}

// Whether a run of the departure leaves exactly this long after the arrival.
pub spec fn Timetable.leaves_after(self, from: Arrival, to: Departure, seconds: Int) -> Bool {
  feeder = @trains.get(Int(from.train)) else return false
  onward = @trains.get(Int(to.train)) else return false
  time = from.time + feeder.shift + seconds
  clock.happens_at(time, to.time + onward.shift, onward.interval)
}

// Returns the time in the period, such as the time past the hour, this long after an arrival.
pub fn Timetable.time_after(self, from: Arrival, seconds: Int) -> Seconds {
  claim result < @period
  claim clock.happens_at(result, from.time + @trains[from.train].shift + seconds, @period)

  (@arrival_time(from) + seconds).floor_mod(@period)
}

fn Timetable.arrival_time(self, from: Arrival) -> Int { from.time + @trains[from.train].shift }

fn Timetable.departure_time(self, to: Departure) -> Int { to.time + @trains[to.train].shift }

// Returns the timetable with one train moved later, at all its stops and on all its runs.
pub fn Timetable.retimed(self, moved: TrainId, seconds: Offset) -> Timetable {
  claim identical(result, Timetable { ..self, trains: result.trains })
  claim result.trains.size == @trains.size
  claim every i, train in @trains {
    result.trains[i] == if i == Int(moved) { train.later_by(seconds) } else { train }
  }

  var changed = self
  changed.trains[moved].shift += seconds
  changed
}

// Returns the timetable with every train moved later by the same amount.
pub fn Timetable.shifted(self, seconds: Offset) -> Timetable {
  claim identical(result, Timetable { ..self, trains: result.trains })
  claim result.trains.size == @trains.size
  claim every i, train in @trains { result.trains[i] == train.later_by(seconds) }

  Timetable { ..self, trains: @trains.map(train => train.later_by(seconds)) }
}

fn Train.later_by(self, seconds: Offset) -> Train { Train { ..self, shift: @shift + seconds } }
