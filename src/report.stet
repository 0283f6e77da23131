// The library's answers as plain-text tables.
import unicode
import ./clock
import ./timetable { Arrival, StationId, Timetable }
import ./transfers { Catch, Transfer }

pub fn transfer_table(timetable: Timetable, station: StationId, found: [Transfer]) -> Text {
  platforms = timetable.stations[station].platforms
  var rows: List<List<Text>> = [
    ["from", "arrives", "to", "platforms", "stairs: walk", "departs", "wait"]
      + ["step-free: walk", "departs", "wait"],
  ]

  for transfer in found {
    from = transfer.from
    route: List<Text> = [
      timetable.trains[from.train].name,
      time_after(timetable, from, 0),
      timetable.trains[transfer.to.train].name,
      "{platforms[from.platform]} > {platforms[transfer.to.platform]}",
    ]

    stairs = catch_cells(timetable, from, transfer.stairs)
    rows.push(route + stairs + catch_cells(timetable, from, transfer.step_free))
  }

  unicode.format_table(rows, [:left, :right, :left, :left] + [unicode.Align.right; 6])
}

fn catch_cells(timetable: Timetable, from: Arrival, found: Catch?) -> List<Text> {
  caught = found else return ["no path", "-", "-"]
  [clock.show(caught.walk), time_after(timetable, from, caught.wait), clock.show(caught.wait)]
}

// A time in the period has a leading zero, as it does in a printed timetable.
fn time_after(timetable: Timetable, from: Arrival, seconds: Size) -> Text {
  clock.show(timetable.time_after(from, seconds)).pad_start(5, '0')
}
