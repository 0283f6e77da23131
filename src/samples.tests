// Small plans for the tests of other modules.
import ./clock
import ./plan { Interval, Plan, Stop, Time }

pub fn time(text: Str) -> Time {
  Time { seconds: clock.parse(text) else panic("that's a time") }
}

pub fn train(name: Str, interval: Str, stops: [Stop]) -> plan.Train {
  plan.Train { name, interval: Interval { seconds: time(interval).seconds }, stops }
}

pub fn arriving(platform: Str, at: Str) -> Stop {
  Stop { station: "Olten", platform, arrives: time(at) }
}

pub fn departing(platform: Str, at: Str) -> Stop {
  Stop { station: "Olten", platform, departs: time(at) }
}

// From platform 1, platform 2 takes 2:00 by stairs and 5:00 by lift, and 3 only has stairs.
pub fn at_olten(trains: [plan.Train]) -> Plan {
  olten = plan.Station {
    name: "Olten",
    platforms: ["1", "2", "3"],
    places: ["underpass"],
    walkways: [
      plan.Walkway { from: "1", to: "2", seconds: 120, step_free: false },
      plan.Walkway { from: "1", to: "underpass", seconds: 150, step_free: true },
      plan.Walkway { from: "underpass", to: "2", seconds: 150, step_free: true },
      plan.Walkway { from: "underpass", to: "3", seconds: 30, step_free: false },
    ],
  }

  Plan { stations: [olten], trains }
}
