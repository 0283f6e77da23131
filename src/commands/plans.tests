// Plans that the tests of more than one command use.
import ../clock { Offset }
import ../plan { Plan, Promise, Station }
import ../samples { lift, one_platform, plan_of, promise, stairs, stop, train, two_platforms }

// Each feeder is given as its arrival and its delays, and is promised the S3, a 2:00 walk away.
pub fn at_aarau(feeders: [(Str, List<Offset>)], departs: Str) -> Plan {
  var given = plan_of([two_platforms("Aarau", [lift(120)])], [])
  for i, (arrives, delays) in feeders {
    name = "IC{i + 1}"
    given.trains.push(train(name, "60", [stop("Aarau", "1", arrives: arrives, delays: delays)]))
    given.promises.push(promise("Aarau", name, "S3"))
  }

  given.trains.push(train("S3", "60", [stop("Aarau", "2", departs: departs)]))
  given
}

// The S8 waits for the IC5 at Olten, and then feeds the S28 at Zofingen.
pub fn one_hold() -> Plan { plan.from_json(held_example) }

const held_example: [u8] = embed "../../examples/held.json"

// The S8 is half-hourly, and waits for two feeders. Nothing is step-free.
pub fn two_holds_at_one_stop() -> Plan {
  plan_of(
    [two_platforms("Olten", [stairs(150)]), two_platforms("Zofingen", [stairs(90)])],
    [
      train("IC5", "60", [stop("Olten", "1", arrives: "58")]),
      train("RE12", "60", [stop("Olten", "1", arrives: "58", delays: [0, 100, 100])]),
      train("S8", "30", [
        stop("Olten", "2", departs: "01"),
        stop("Zofingen", "1", arrives: "09", delays: [0, 10]),
      ]),
      train("S28", "30", [stop("Zofingen", "2", departs: "12")]),
    ],
    [
      promise("Olten", "IC5", "S8", hold: 95),
      promise("Olten", "RE12", "S8", hold: 70),
      promise("Zofingen", "S8", "S28"),
    ],
  )
}

// The walk between its platforms takes 1:30 by stairs, and 2:30 step-free.
pub fn published(name: Str, change_seconds: Size?) -> Station {
  Station { ..two_platforms(name, [stairs(90), lift(150)]), change_seconds }
}

pub const ic1_delays: List<Offset> = [0, 0, 0, 10, 20, 30, 45, 60, 90, 150]

// All the IC1's arrivals are promised to the S1, and then one of them again, with a hold.
pub fn promised_again() -> Plan {
  plan_of(
    [one_platform("Aarau")],
    [
      train("IC1", "30", [stop("Aarau", "1", arrives: "00", delays: [240])]),
      train("S1", "30", [stop("Aarau", "1", departs: "03")]),
    ],
    [promise("Aarau", "IC1", "S1"), promise("Aarau", "IC1", "S1", arrives: "00", hold: 120)],
  )
}

// The Loop leaves Bern twice in a run, and the RE2 leaves in the second that the IC1 arrives.
pub fn loop_at_bern(promises: [Promise]) -> Plan {
  trains = [
    train("IC1", "60", [stop("Bern", "1", arrives: "10")]),
    train("RE2", "60", [stop("Bern", "1", arrives: "05", departs: "10")]),
    train("Loop", "60", [
      stop("Bern", "1", departs: "40"),
      stop("Bern", "1", arrives: "12", departs: "15"),
    ]),
  ]

  plan_of([one_platform("Bern")], trains, promises)
}

// The period is two hours. The IC3 is always early, and each of its arrivals has its own promise.
pub fn early_at_chur() -> Plan {
  plan_of(
    [two_platforms("Chur", [lift(120)])],
    [
      train("IC3", "60", [stop("Chur", "1", arrives: "55", delays: [-90, -60])]),
      train("R1", "120", [stop("Chur", "2", departs: "05")]),
      train("R2", "120", [stop("Chur", "2", departs: "56")]),
    ],
    [promise("Chur", "IC3", "R1", arrives: "235"), promise("Chur", "IC3", "R2", arrives: "55")],
    period: "120",
  )
}

// The S1 is held at Aarau, and can make up time on its way through Brugg to Baden.
pub fn recovering_line() -> Plan {
  plan_of(
    ["Aarau", "Brugg", "Baden"].map(name => one_platform(name)),
    [
      train("IC1", "60", [stop("Aarau", "1", arrives: "00")]),
      train("S1", "60", [
        stop("Aarau", "1", departs: "03", recovery: 500),
        stop("Brugg", "1", departs: "10", recovery: 40),
        stop("Baden", "1", arrives: "20", delays: [0, 150], recovery: 20),
      ]),
      train("S2", "60", [stop("Baden", "1", departs: "22")]),
    ],
    [promise("Aarau", "IC1", "S1", hold: 120), promise("Baden", "S1", "S2", hold: 30)],
  )
}
