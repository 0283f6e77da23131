// Shows that a station's calls are exactly those of the plan's stops there. Other proofs use this
// to go from a stop in the plan to a call in the timetable, and back.
part of timetable

// ## From a stop to its calls
// No call is lost: each one that a train's stop gives is among its station's.
pub proof fn stop_has_its_calls(
  trains: [plan.Train],
  station: Station,
  period: Period,
  train: Int,
  stop: plan.Stop,
  event: Event,
  call: Call,
) {
  require 0 <= train < trains.size,
    trains[train].stops.get(call.stop) == stop,
    stop.station == station.name
  require calls_of_stop(
    stop,
    call.stop,
    station.platforms,
    train,
    trains[train].interval.seconds,
    period,
    event,
  ).has(call)

  claim calls_of_trains(trains, station.name, station.platforms, period, event).has(call)

  last = trains.size - 1
  if train < last {
    stop_has_its_calls(trains[..last], station, period, train, stop, event, call)
  } else {
    stop_has_its_calls_in_train(
      trains[last].stops,
      station,
      train,
      trains[last].interval.seconds,
      period,
      stop,
      event,
      call,
    )
  }
}

// The step of `stop_has_its_calls` within one train, which goes through its stops.
proof fn stop_has_its_calls_in_train(
  stops: [plan.Stop],
  station: Station,
  train: Int,
  interval: Period,
  period: Period,
  stop: plan.Stop,
  event: Event,
  call: Call,
) {
  require stops.get(call.stop) == stop, stop.station == station.name
  require calls_of_stop(stop, call.stop, station.platforms, train, interval, period, event)
    .has(call)

  claim calls_of_stops(stops, station.name, station.platforms, train, interval, period, event)
    .has(call)

  if call.stop < stops.size - 1 {
    stop_has_its_calls_in_train(
      stops[..stops.size - 1],
      station,
      train,
      interval,
      period,
      stop,
      event,
      call,
    )
  }
}

// ## From a call to its stop
// The stop is at that station, and gives that call.
pub spec fn is_call_of(
  stop: plan.Stop,
  station: Station,
  interval: Period,
  period: Period,
  event: Event,
  call: Call,
) -> Bool {
  stop.station == station.name
    and calls_of_stop(stop, call.stop, station.platforms, call.train, interval, period, event)
      .has(call)
}

// No call is made up: each of a station's comes from the stop that its `train` and `stop` point to.
// That's how a proof learns a call's platform, time and delays from the plan.
pub proof fn call_has_stop(
  trains: [plan.Train],
  station: Station,
  period: Period,
  event: Event,
  call: Call,
) {
  require calls_of_trains(trains, station.name, station.platforms, period, event).has(call)

  claim trains.get(call.train) is some(train)
    and train.stops.get(call.stop) is some(stop)
    and is_call_of(stop, station, train.interval.seconds, period, event, call)

  last = trains.last() else return
  earlier = trains[..trains.size - 1]
  if calls_of_trains(earlier, station.name, station.platforms, period, event).has(call) {
    call_has_stop(earlier, station, period, event, call)
  } else {
    call_has_stop_in_train(
      last.stops, station, earlier.size, last.interval.seconds, period, event, call,
    )
  }
}

// The step of `call_has_stop` within one train, which goes through its stops.
proof fn call_has_stop_in_train(
  stops: [plan.Stop],
  station: Station,
  train: Int,
  interval: Period,
  period: Period,
  event: Event,
  call: Call,
) {
  require calls_of_stops(stops, station.name, station.platforms, train, interval, period, event)
    .has(call)

  claim call.train == train
    and stops.get(call.stop) is some(stop)
    and is_call_of(stop, station, interval, period, event, call)

  if stops.size == 0 { return }
  earlier = stops[..stops.size - 1]
  if calls_of_stops(earlier, station.name, station.platforms, train, interval, period, event)
      .has(call) {
    call_has_stop_in_train(earlier, station, train, interval, period, event, call)
  }
}
