// Plans that the tests of more than one command use.
import ../clock { Offset }
import ../plan { Plan, Station }
import ../samples { lift, one_platform, plan_of, promise, stairs, stop, train, two_platforms }

// Each feeder is given as its arrival and its delays, and is promised the S3, a 2:00 walk away.
pub fn at_aarau(feeders: [(Str, List<Offset>)], departs: Str) -> Plan {
  var given = plan_of([two_platforms("Aarau", [lift(120)])], [])
  for i, (arrives, delays) in feeders {
    name = "IC{i + 1}"
    given.trains.push(train(name, "60", [stop("Aarau", "1", arrives: arrives, delays: delays)]))
    given.promises.push(promise("Aarau", name, "S3"))
  }

  given.trains.push(train("S3", "60", [stop("Aarau", "2", departs: departs)]))
  given
}

// The S8 waits for the IC5 at Olten, and then feeds the S28 at Zofingen.
pub fn one_hold() -> Plan {
  plan_of(
    [two_platforms("Olten", [stairs(120), lift(200)]), two_platforms("Zofingen", [lift(90)])],
    [
      train("IC5", "60", [
        stop("Olten", "1", arrives: "58", delays: [0, 20, 60, 61, 90, 120, 150, 170, 180, 181]),
      ]),
      train("S8", "60", [
        stop("Olten", "2", departs: "01"),
        stop("Zofingen", "1", arrives: "09", delays: [0, 20, 60, 61], recovery: 30),
      ]),
      train("S28", "60", [stop("Zofingen", "2", departs: "13")]),
    ],
    [promise("Olten", "IC5", "S8", hold: 120), promise("Zofingen", "S8", "S28")],
  )
}

// The S8 is half-hourly, and waits for two feeders. Nothing is step-free.
pub fn two_holds_at_one_stop() -> Plan {
  plan_of(
    [two_platforms("Olten", [stairs(150)]), two_platforms("Zofingen", [stairs(90)])],
    [
      train("IC5", "60", [stop("Olten", "1", arrives: "58")]),
      train("RE12", "60", [stop("Olten", "1", arrives: "58", delays: [0, 100, 100])]),
      train("S8", "30", [
        stop("Olten", "2", departs: "01"),
        stop("Zofingen", "1", arrives: "09", delays: [0, 10]),
      ]),
      train("S28", "30", [stop("Zofingen", "2", departs: "12")]),
    ],
    [
      promise("Olten", "IC5", "S8", hold: 95),
      promise("Olten", "RE12", "S8", hold: 70),
      promise("Zofingen", "S8", "S28"),
    ],
  )
}

// The walk between its platforms takes 1:30 by stairs, and 2:30 step-free.
pub fn published(name: Str, change_seconds: Size?) -> Station {
  Station { ..two_platforms(name, [stairs(90), lift(150)]), change_seconds }
}

pub const ic1_delays: List<Offset> = [0, 0, 0, 10, 20, 30, 45, 60, 90, 150]

// All the IC1's arrivals are promised to the S1, and then one of them again, with a hold.
pub fn promised_again() -> Plan {
  plan_of(
    [one_platform("Aarau")],
    [
      train("IC1", "30", [stop("Aarau", "1", arrives: "00", delays: [240])]),
      train("S1", "30", [stop("Aarau", "1", departs: "03")]),
    ],
    [promise("Aarau", "IC1", "S1"), promise("Aarau", "IC1", "S1", arrives: "00", hold: 120)],
  )
}
