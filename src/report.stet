// The library's answers as plain-text tables.
pub module

import unicode
import ./clock
import ./connections { Graded }
import ./grading { Assessment, Grade, Reason }
import ./holds { Benefit, Risk }
import ./layout { Access }
import ./retiming { Change, Effects }
import ./timetable { Arrival, Connection, StationId, Timetable }
import ./transfers { Catch, Transfer }

pub fn transfer_table(timetable: Timetable, station: StationId, found: [Transfer]) -> Text {
  platforms = timetable.stations[station].platforms
  var rows: List<List<Text>> = [
    ["from", "arrives", "to", "platforms", "stairs: walk", "departs", "wait"]
      + ["step-free: walk", "departs", "wait"],
  ]

  for transfer in found {
    from = transfer.from
    route: List<Text> = [
      timetable.trains[from.train].name,
      time_after(timetable, from, 0),
      timetable.trains[transfer.to.train].name,
      "{platforms[from.platform]} > {platforms[transfer.to.platform]}",
    ]

    stairs = catch_cells(timetable, from, transfer.stairs)
    rows.push(route + stairs + catch_cells(timetable, from, transfer.step_free))
  }

  unicode.format_table(rows, [:left, :right, :left, :left] + [unicode.Align.right; 6])
}

fn catch_cells(timetable: Timetable, from: Arrival, found: Catch?) -> List<Text> {
  caught = found else return ["no path", "-", "-"]
  [clock.show(caught.walk), time_after(timetable, from, caught.wait), clock.show(caught.wait)]
}

// A time in the period has a leading zero, as it does in a printed timetable.
fn time_after(timetable: Timetable, from: Arrival, seconds: Int) -> Text {
  clock.show(timetable.time_after(from, seconds)).pad_start(5, '0')
}

// Lists each connection once for each path, and then counts the grades.
pub fn grade_table(timetable: Timetable, grades: [Graded]) -> Text {
  var rows: List<List<Text>> = [
    ["station", "from", "arrives", "to", "departs", "wait", "path", "walk", "made", "grade", "why"],
  ]

  for graded in grades {
    timing: List<Text> = [
      time_after(timetable, graded.connection.from, graded.wait),
      clock.show(graded.wait),
    ]

    for access in Access.all {
      path = assessment_cells(access, graded.by(access))
      rows.push(connection_cells(timetable, graded.connection) + timing + path)
    }
  }

  listing =
    unicode.format_table(rows, [:left, :left, :right, :left, :right, :right, :left, :right, :right])

  "{listing}\n{grade_counts(grades, :stairs)}\n{grade_counts(grades, :step_free)}\n"
}

fn connection_cells(timetable: Timetable, connection: Connection) -> List<Text> {
  [
    timetable.stations[connection.station].name,
    timetable.trains[connection.from.train].name,
    time_after(timetable, connection.from, 0),
    timetable.trains[connection.to.train].name,
  ]
}

fn assessment_cells(access: Access, assessment: Assessment) -> List<Text> {
  cells: List<Text> = [
    access.label,
    if assessment.walk is some(time_to_change) { clock.show(time_to_change) } else { "-" },
    made_cell([assessment]),
    assessment.grade().name,
  ]

  cells + reason_cells(assessment.reason)
}

// Shows one count, as in "8/10", or those before and after a change, which share their samples.
fn made_cell(assessments: [Assessment]) -> Text {
  if assessments.all(each => each.samples == 0) { return "no data" }
  assessments.map(each => "{each.made}/{each.samples}").join(" > ")
}

fn grade_counts(grades: [Graded], access: Access) -> Text {
  counts = Grade.all.map(grade => {
    "{grades.count(graded => graded.grade(access) == grade)} {grade.name}"
  })

  "{access.label}: {counts.join(", ")}"
}

// Lists the losses and then the gains. `timetable` is the one from before the move, so arrivals
// have the times that `grade_table` gives them.
pub fn effects_table(timetable: Timetable, effects: Effects) -> Text {
  totals = "{effects.losses.size.with_noun("loss", "losses")}, "
    + "{effects.gains.size.with_noun("gain", "gains")}\n"
  if effects.losses.is_empty() and effects.gains.is_empty() { return totals }

  var rows: List<List<Text>> = [
    ["effect", "station", "from", "arrived", "to", "path", "wait", "made", "grade", "why"],
  ]

  for change in effects.losses { rows.push(change_cells(timetable, "loss", change)) }
  for change in effects.gains { rows.push(change_cells(timetable, "gain", change)) }
  "{unicode.format_table(rows, [:left, :left, :left, :right])}\n{totals}"
}

fn change_cells(timetable: Timetable, effect: Str, change: Change) -> List<Text> {
  Change { access, before, after } = change
  var cells: List<Text> = [effect]
  cells += connection_cells(timetable, before.connection)
  cells.push(access.label)
  cells.push("{clock.show(before.wait)} > {clock.show(after.wait)}")
  cells + comparison_cells(before.by(access), after.by(access))
}

fn comparison_cells(before: Assessment, after: Assessment) -> List<Text> {
  cells: List<Text> = [made_cell([before, after]), "{before.grade().name} > {after.grade().name}"]
  cells + reason_cells(after.reason)
}

// Lists what the holds do and what they put at risk, and then counts both.
pub fn hold_tables(timetable: Timetable, benefits: [Benefit], risks: [Risk]) -> Text {
  var text = ""
  if not benefits.is_empty() { text += "{benefit_table(timetable, benefits)}\n" }
  if not risks.is_empty() { text += "at risk:\n{risk_table(timetable, risks)}\n" }
  text + "{benefits.count(benefit => benefit.is_saved())} saved, {risks.size} at risk\n"
}

fn benefit_table(timetable: Timetable, benefits: [Benefit]) -> Text {
  var rows: List<List<Text>> = [
    ["station", "from", "arrives", "to", "path", "hold", "needs", "made", "grade", "why"],
  ]

  for benefit in benefits {
    var cells = connection_cells(timetable, benefit.connection)
    cells.push(benefit.access.label)
    cells.push(clock.show(benefit.connection.hold))
    cells.push(if benefit.needs is some(needs) { clock.show(needs) } else { "-" })
    rows.push(cells + comparison_cells(benefit.unheld, benefit.held))
  }

  unicode.format_table(rows, [:left, :left, :right, :left, :left, :right, :right])
}

fn risk_table(timetable: Timetable, risks: [Risk]) -> Text {
  var rows: List<List<Text>> = [
    ["station", "from", "arrives", "to", "path", "late", "made", "grade", "why"],
  ]

  for risk in risks {
    var cells = connection_cells(timetable, risk.connection)
    cells.push(risk.access.label)
    cells.push(clock.show(risk.late))
    rows.push(cells + comparison_cells(risk.before, risk.after))
  }

  unicode.format_table(rows, [:left, :left, :right, :left, :left, :right])
}

// A comfortable connection gets no cell, so that its line doesn't end in spaces.
fn reason_cells(reason: Reason) -> List<Text> {
  if reason is :all_met { [] } else { [reason.message] }
}
