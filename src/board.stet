// Draws the tracks.
import math { tau }
import ./game { Game }
import ./orbit { Place, Sector, Track, sector_count }
import ./record { Team }

// This is wide enough for all three probes at once.
const cell_width = 3
const label_width = 6

// The map's distances are in rows. A character is about twice as tall as it's wide.
const map_radius = 10
const moon_radius = 7
const columns_per_row = 2

// The circles, cut at sector 0 and laid flat, so that distances are easy to count.
pub fn strip(state: Game) -> List<Text> {
  var lines: List<Text> = [strip_row("sector", sector => "{sector}")]
  for track in orbit.innermost_track..=orbit.outermost_track {
    if track == 3 {
      lines.push(strip_row("  (+{orbit.moon_speed})", sector => moon_mark(state, sector)))
    }

    label = "{track} (+{orbit.speed(track)})"
    lines.push(strip_row(label, sector => mark(state, Place { track, sector })))
  }

  lines
}

fn strip_row(label: Str, cell: fn(Sector) -> Text) -> Text {
  var row = label.pad_end(label_width)
  for sector in 0..sector_count { row.add(cell(sector).pad_start(cell_width)) }
  row.trim_end()
}

fn moon_mark(state: Game, sector: Sector) -> Text {
  if sector == state.moon { "E" } else { "" }
}

// The tracks as they're seen from above Saturn, with a key beside them.
pub fn map(state: Game) -> List<Text> {
  width = 2 * map_radius * columns_per_row + 1
  var cells = List.filled(2 * map_radius + 1, List<Text>.filled(width, " "))
  for offset, part in ["-", "(", "O", ")", "-"] { cells[map_radius][width / 2 - 2 + offset] = part }
  for track in orbit.innermost_track..=orbit.outermost_track {
    for sector in 0..sector_count {
      (row, column) = position(radius(track), sector)
      marks = mark(state, Place { track, sector })
      cells[row][column] = if marks.size == 1 { marks } else { "&" }
    }
  }

  (row, column) = position(moon_radius, state.moon)
  cells[row][column] = "E"

  var lines = cells.map(line => line.join(""))
  for index, entry in key(state) { lines[index + 1].add("    {entry}") }
  lines.map(line => "  {line.trim_end()}")
}

fn radius(track: Track) -> Int { map_radius - 2 * (orbit.outermost_track - track) }

// A row and a column of the map. Sector 0 is at the top, and the numbers run clockwise.
fn position(distance: Int, sector: Sector) -> (Int, Int) {
  angle = tau * F64(sector) / F64(sector_count)
  row = F64(map_radius) - F64(distance) * angle.cos()
  column = (F64(map_radius) + F64(distance) * angle.sin()) * F64(columns_per_row)
  (nearest(row), nearest(column))
}

fn nearest(coordinate: F64) -> Int { coordinate.round().to_int() else panic("it's off the map") }

fn key(state: Game) -> List<Text> {
  var entries = Team.all.map(team => {
    place = state.probe(team).place
    "{team.mark}  {team.title}: track {place.track}, sector {place.sector}"
  })

  entries.append([
    "E  Enceladus: sector {state.moon}",
    "*  the plume",
    "=  the transmitting window",
    "&  several probes",
    "",
    "Everything goes clockwise,",
    "from sector 0 at the top.",
  ])
  entries
}

fn mark(state: Game, place: Place) -> Text {
  here = Team.all.filter(team => state.probe(team).place == place)
  if not here.is_empty() { return here.map(team => team.mark).join("") }
  if place.is_in_plume(state.moon) { return "*" }
  if place.is_in_window() { "=" } else { "." }
}
