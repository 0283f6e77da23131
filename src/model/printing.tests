// What the command should print, according to the model. It's compared word by word, so the
// columns aren't lined up. The rows of `grade` and `transfers` leave out the table's heading.
import ../grading { Grade }
import ../layout { Access }
import ./answers {
  Catch, Label, Verdict, catches_at, changes_in, hold_needed, lateness, verdict_for, verdicts_for,
}
import ./worlds { Move, Route, StationNumber, TrainNumber, World, moving, period, unmoved }

pub fn grade_rows(world: World) -> List<Text> {
  stairs = verdicts_for(world, world.promises(), unmoved, :stairs)
  step_free = verdicts_for(world, world.promises(), unmoved, :step_free)
  var lines = List<Text>()
  for i in 0..stairs.size {
    lines.push(grade_line(world, stairs[i], "stairs"))
    lines.push(grade_line(world, step_free[i], "step-free"))
  }

  lines + ["", "stairs: {totals(stairs)}", "step-free: {totals(step_free)}"]
}

fn grade_line(world: World, verdict: Verdict, path: Str) -> Text {
  Verdict { label, wait, time_to_change, made, samples, grade, why } = verdict
  needed: Text = if time_to_change is some(seconds) { duration(seconds) } else { "-" }
  record: Text = if samples == 0 { "no data" } else { "{made}/{samples}" }
  timing = "{time_of_period(world, label.arrives + wait)} {duration(wait)}"
  "{heading(world, label)} {timing} {path} {needed} {record} {grade} {why}"
}

fn totals(verdicts: [Verdict]) -> Text {
  [Grade.comfortable, :tight, :slow, :broken]
    .map(grade => "{verdicts.count(verdict => verdict.grade == grade)} {grade}")
    .join(", ")
}

pub fn transfer_rows(world: World, station: StationNumber, feeder: TrainNumber?) -> List<Text> {
  stairs = catches_at(world, station, unmoved, :stairs)
  step_free = catches_at(world, station, unmoved, :step_free)
  var lines = List<Text>()
  for i, found in stairs {
    Label { trains: (from, to), platforms, arrives, .. } = found.label
    if feeder is not none and feeder != from { continue }
    route = "T{from} {time_of_period(world, arrives)} T{to} P{platforms.0} > P{platforms.1}"
    lines.push("{route} {catch_words(world, found)} {catch_words(world, step_free[i])}")
  }

  lines
}

fn catch_words(world: World, found: Catch) -> Text {
  (some(needed), some(wait)) = (found.time_to_change, found.wait) else return "no path - -"
  "{duration(needed)} {time_of_period(world, found.label.arrives + wait)} {duration(wait)}"
}

pub fn retime_lines(world: World, train: TrainNumber, ticks: Move) -> List<Text> {
  moves = moving(train, ticks)
  promises = world.promises()
  before = [Access.stairs, :step_free].map(access => verdicts_for(world, promises, unmoved, access))
  after = [Access.stairs, :step_free].map(access => verdicts_for(world, promises, moves, access))
  var losses = List<Text>(), gains = List<Text>()
  for i in 0..before[0].size {
    for access, path in ["stairs", "step-free"] {
      was = before[access][i]
      now = after[access][i]
      waits = "{duration(was.wait)} > {duration(now.wait)}"
      change = "{heading(world, was.label)} {path} {waits} {comparison(was, now)}"
      if Int(now.grade) > Int(was.grade) { losses.push("loss {change}") }
      if Int(now.grade) < Int(was.grade) { gains.push("gain {change}") }
    }
  }

  counts = "{losses.size.with_noun("loss", "losses")}, {gains.size.with_noun("gain", "gains")}"
  if losses.size + gains.size == 0 { return [counts] }
  ["effect station from arrived to path wait made grade why"] + losses + gains + ["", counts]
}

fn comparison(was: Verdict, now: Verdict) -> Text {
  counts = "{was.made}/{was.samples} > {now.made}/{now.samples}"
  made: Text = if was.samples == 0 { "no data" } else { counts }
  "{made} {was.grade} > {now.grade} {now.why}"
}

pub fn holds_lines(world: World) -> List<Text> {
  (benefits, saved) = benefit_rows(world)
  var lines = List<Text>()
  if not benefits.is_empty() {
    lines += ["station from arrives to path hold needs made grade why"] + benefits + [""]
  }

  risks = risk_rows(world)
  if not risks.is_empty() {
    lines += ["at risk:", "station from arrives to path late made grade why"] + risks + [""]
  }

  lines + ["{saved} saved, {risks.size} at risk"]
}

// Returns the rows that say what the holds do, and how many of them improve.
fn benefit_rows(world: World) -> (List<Text>, Int) {
  var lines = List<Text>(), saved = 0
  for route in changes_in(world, world.promises()) {
    for (access, path) in [(Access.stairs, "stairs"), (:step_free, "step-free")] {
      needs = hold_needed(world, route, access)
      if route.hold == 0 and (needs is none or needs == 0) { continue }
      was = verdict_for(world, Route { ..route, hold: 0 }, unmoved, access, route.from.call.delays)
      now = verdict_for(world, route, unmoved, access, route.from.call.delays)
      needed: Text = if needs is some(ticks) { duration(world.seconds(ticks)) } else { "-" }
      holds = "{duration(world.seconds(route.hold))} {needed}"
      lines.push("{heading(world, was.label)} {path} {holds} {comparison(was, now)}")
      if Int(now.grade) < Int(was.grade) { saved += 1 }
    }
  }

  (lines, saved)
}

fn risk_rows(world: World) -> List<Text> {
  var lines = List<Text>()
  for route in changes_in(world, world.promises()) {
    late = lateness(world, route.from)
    var delays = route.from.call.delays.map(delay => Int(delay))
    if delays.is_empty() { delays.push(0) }
    for (access, path) in [(Access.stairs, "stairs"), (:step_free, "step-free")] {
      was = verdict_for(world, route, unmoved, access, delays)
      now = verdict_for(world, route, unmoved, access, delays.map(delay => delay + late))
      if Int(now.grade) <= Int(was.grade) { continue }
      lines.push(
        "{heading(world, was.label)} {path} {duration(world.seconds(late))} {comparison(was, now)}"
      )
    }
  }

  lines
}

pub fn written_move(world: World, ticks: Move) -> Text {
  if ticks < 0 { "-{duration(world.seconds(-ticks))}" } else { duration(world.seconds(ticks)) }
}

fn heading(world: World, label: Label) -> Text {
  "S{label.station} T{label.trains.0} {time_of_period(world, label.arrives)} T{label.trains.1}"
}

fn time_of_period(world: World, seconds: Int) -> Text {
  past = seconds % world.seconds(period)
  "{(past / 60).zero_pad(2)}:{(past % 60).zero_pad(2)}"
}

fn duration(seconds: Int) -> Text { "{seconds / 60}:{(seconds % 60).zero_pad(2)}" }
