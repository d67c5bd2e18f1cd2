// Draws the tracks.
import ./game { Game }
import ./orbit { Place, Sector, sector_count }
import ./record { Team }

// This is wide enough for all three probes at once.
const cell_width = 3
const label_width = 6

// The circles, cut at sector 0 and laid flat, so that distances are easy to count.
pub fn strip(state: Game) -> List<Text> {
  var lines: List<Text> = [strip_row("sector", sector => "{sector}")]
  for track in orbit.innermost_track..=orbit.outermost_track {
    if track == 3 {
      lines.push(strip_row("  (+{orbit.moon_speed})", sector => moon_mark(state, sector)))
    }

    label = "{track} (+{orbit.speed(track)})"
    lines.push(strip_row(label, sector => mark(state, Place { track, sector })))
  }

  lines
}

fn strip_row(label: Str, cell: fn(Sector) -> Text) -> Text {
  var row = label.pad_end(label_width)
  for sector in 0..sector_count { row.add(cell(sector).pad_start(cell_width)) }
  row.trim_end()
}

fn moon_mark(state: Game, sector: Sector) -> Text {
  if sector == state.moon { "E" } else { "" }
}

fn mark(state: Game, place: Place) -> Text {
  here = Team.all.filter(team => state.probe(team).place == place)
  if not here.is_empty() { return here.map(team => team.mark).join("") }
  if place.is_in_plume(state.moon) { return "*" }
  if place.is_in_window() { "=" } else { "." }
}
