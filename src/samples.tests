// Small plans for the tests of other modules.
import ./clock
import ./grading { Criteria }
import ./plan { Interval, Plan, Promise, Stop, Time }

pub const criteria = Criteria {
  min_spare_seconds: 60,
  min_made_percent: 75,
  slow_after_seconds: 600,
  broken_after_seconds: 1200,
}

pub fn time(text: Str) -> Time {
  Time { seconds: clock.parse(text) else panic("that's a time") }
}

pub fn train(name: Str, interval: Str, stops: [Stop]) -> plan.Train {
  plan.Train { name, interval: Interval { seconds: time(interval).seconds }, stops }
}

pub fn arriving(platform: Str, at: Str) -> Stop {
  Stop { station: "Olten", platform, arrives: time(at) }
}

pub fn departing(platform: Str, at: Str) -> Stop {
  Stop { station: "Olten", platform, departs: time(at) }
}

pub fn promise(from: Str, to: Str) -> Promise { Promise { station: "Olten", from, to } }

// From platform 1, platform 2 takes 2:00 by stairs and 5:00 by lift, and 3 only has stairs.
pub fn at_olten(trains: [plan.Train], promises: [Promise] = []) -> Plan {
  olten = plan.Station {
    name: "Olten",
    platforms: ["1", "2", "3"],
    places: ["underpass"],
    walkways: [
      plan.Walkway { from: "1", to: "2", seconds: 120, step_free: false },
      plan.Walkway { from: "1", to: "underpass", seconds: 150, step_free: true },
      plan.Walkway { from: "underpass", to: "2", seconds: 150, step_free: true },
      plan.Walkway { from: "underpass", to: "3", seconds: 30, step_free: false },
    ],
  }

  Plan { criteria, stations: [olten], trains, promises }
}
