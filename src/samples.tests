// The pieces from which the other tests build their plans.
import ./clock { Offset, Seconds }
import ./grading { Criteria }
import ./plan { Interval, Plan, Promise, Station, Stop, Time, Train, Walkway }

pub const criteria = Criteria {
  min_spare_seconds: 60,
  min_made_percent: 75,
  slow_after_seconds: 600,
  broken_after_seconds: 1200,
}

fn time(text: Str) -> Time {
  Time { seconds: clock.parse(text) else panic("that's a time") }
}

pub fn train(name: Str, interval: Str, stops: [Stop]) -> Train {
  Train { name, interval: Interval { seconds: time(interval).seconds }, stops }
}

// Times are written as they are in a plan, and the numbers are seconds.
pub fn stop(
  station: Str,
  platform: Str,
  arrives: Str? = none,
  departs: Str? = none,
  delays: [Offset] = [],
  recovery: Size = 0,
) -> Stop {
  Stop {
    station,
    platform,
    arrives: arrives.map(text => time(text)),
    departs: departs.map(text => time(text)),
    delay_seconds: delays,
    recovery_seconds: recovery,
  }
}

pub fn promise(
  station: Str,
  from: Str,
  to: Str,
  arrives: Str? = none,
  hold: Seconds = 0,
) -> Promise {
  Promise { station, from, to, arrives: arrives.map(text => time(text)), hold_seconds: hold }
}

pub fn stairs(seconds: Seconds, from: Str = "1", to: Str = "2") -> Walkway {
  Walkway { from, to, seconds, step_free: false }
}

pub fn lift(seconds: Seconds, from: Str = "1", to: Str = "2") -> Walkway {
  Walkway { from, to, seconds, step_free: true }
}

pub fn one_platform(name: Str) -> Station { Station { name, platforms: ["1"] } }

pub fn two_platforms(name: Str, walkways: [Walkway]) -> Station {
  Station { name, platforms: ["1", "2"], walkways }
}

// The plan has the criteria of examples/mittelland.json, which ask for 90% to be made.
pub fn plan_of(
  stations: [Station],
  trains: [Train],
  promises: [Promise] = [],
  period: Str = "60",
) -> Plan {
  Plan {
    period: Interval { seconds: time(period).seconds },
    criteria: Criteria { ..criteria, min_made_percent: 90 },
    stations,
    trains,
    promises,
  }
}

// From platform 1, platform 2 takes 2:00 by stairs and 5:00 by lift, and 3 only has stairs.
pub fn at_olten(trains: [Train], promises: [Promise] = []) -> Plan {
  olten = Station {
    name: "Olten",
    platforms: ["1", "2", "3"],
    places: ["underpass"],
    walkways: [
      stairs(120, "1", "2"),
      lift(150, "1", "underpass"),
      lift(150, "underpass", "2"),
      stairs(30, "underpass", "3"),
    ],
  }

  Plan { criteria, stations: [olten], trains, promises }
}
