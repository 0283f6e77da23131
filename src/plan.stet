// What a scheduler supplies, with everything referred to by name. Build a Plan in code or read one
// from JSON, and pass it to `Timetable.new`, which checks its names, intervals, stops, promises and
// holds. `timetable.Fault` lists all that it refuses, such as a train that stands for too long.
pub module

import json { Json }
import ./clock { Offset, Period, Seconds }
import ./grading { Criteria }

pub data Plan {
  period: Interval = Interval { seconds: 3600 },
  criteria: Criteria,
  stations: List<Station>,
  trains: List<Train>,
  promises: List<Promise> = [],
}

pub data Station {
  name: Text,
  platforms: List<Text>,
  places: List<Text> = [],  // Where else walkways meet, such as an underpass.
  walkways: List<Walkway> = [],
  change_seconds: Size? = none,  // The published time to change trains here.
}

// `step_free` has no default, since a wrong guess would strand someone.
pub data Walkway { from: Text, to: Text, seconds: Seconds, step_free: Bool, one_way: Bool = false }

// One line in one direction. Its stops give the times of any one run. They must be in running
// order, which isn't checked.
pub data Train { name: Text, interval: Interval, stops: List<Stop> }

pub data Stop {
  station: Text,
  platform: Text,
  arrives: Time? = none,
  departs: Time? = none,
  delay_seconds: List<Offset> = [],  // How late it arrived on past days.
  recovery_seconds: Size = 0,        // How much lateness it can make up since the stop before.
}

// A connection from one train to another. It covers every arrival of `from` at the station, unless
// `arrives` picks one, as it has to where a half-hourly train feeds an hourly one.
pub data Promise {
  station: Text,
  from: Text,
  to: Text,
  arrives: Time? = none,
  hold_seconds: Seconds = 0,  // How long `to` may wait for a late feeder.
}

// A time since the start of the period, which is written as "28" or "28:30".
pub data Time { seconds: Seconds }

// The time between repeats, which is written in the same way.
pub data Interval { seconds: Period }

Plan is Json
Train is Json { interval as "every" }

pub Time is Shown {
  fn text(self) -> Text { clock.show(@seconds) }
}

pub Time is FromText {
  misfit = "must be minutes, or minutes and seconds such as 28:30"
  fn read(text: Str) -> Time? { Time { seconds: try clock.parse(text) } }
}

pub Interval is Shown {
  fn text(self) -> Text { clock.show(@seconds) }
}

pub Interval is FromText {
  misfit = "must be minutes, or minutes and seconds, from 0:01 to 1440:00"
  fn read(text: Str) -> Interval? { Interval { seconds: try Period.of(try clock.parse(text)) } }
}

// A misspelled field is refused, since ignoring it could change a grade.
pub fn from_json(source: [u8]) -> Plan fails json.Error { json.decode_strict<Plan>(source) }
