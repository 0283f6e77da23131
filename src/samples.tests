// Small plans for the tests of other modules.
import ./clock { Offset, Seconds }
import ./grading { Criteria }
import ./plan { Interval, Plan, Promise, Stop, Time }

pub const criteria = Criteria {
  min_spare_seconds: 60,
  min_made_percent: 75,
  slow_after_seconds: 600,
  broken_after_seconds: 1200,
}

pub fn time(text: Str) -> Time {
  Time { seconds: clock.parse(text) else panic("that's a time") }
}

pub fn train(name: Str, interval: Str, stops: [Stop]) -> plan.Train {
  plan.Train { name, interval: Interval { seconds: time(interval).seconds }, stops }
}

// Times are written as they are in a plan, and the numbers are seconds.
pub fn stop(
  station: Str,
  platform: Str,
  arrives: Str? = none,
  departs: Str? = none,
  delays: [Offset] = [],
  recovery: Size = 0,
) -> Stop {
  Stop {
    station,
    platform,
    arrives: arrives.map(text => time(text)),
    departs: departs.map(text => time(text)),
    delay_seconds: delays,
    recovery_seconds: recovery,
  }
}

pub fn promise(
  station: Str,
  from: Str,
  to: Str,
  arrives: Str? = none,
  hold: Seconds = 0,
) -> Promise {
  Promise { station, from, to, arrives: arrives.map(text => time(text)), hold_seconds: hold }
}

// From platform 1, platform 2 takes 2:00 by stairs and 5:00 by lift, and 3 only has stairs.
pub fn at_olten(trains: [plan.Train], promises: [Promise] = []) -> Plan {
  olten = plan.Station {
    name: "Olten",
    platforms: ["1", "2", "3"],
    places: ["underpass"],
    walkways: [
      plan.Walkway { from: "1", to: "2", seconds: 120, step_free: false },
      plan.Walkway { from: "1", to: "underpass", seconds: 150, step_free: true },
      plan.Walkway { from: "underpass", to: "2", seconds: 150, step_free: true },
      plan.Walkway { from: "underpass", to: "3", seconds: 30, step_free: false },
    ],
  }

  Plan { criteria, stations: [olten], trains, promises }
}
