// The tables that the player reads: the teams, the discoveries and the record of firsts.
import unicode { Align }
import ./game { Game }
import ./news
import ./plume { Eruption }
import ./record { Team }

pub fn aligned(rows: [List<Text>], alignments: [Align]) -> List<Text> {
  unicode.format_table(rows, alignments).lines().map(line => "  {line}")
}

pub fn teams(state: Game) -> List<Text> {
  var rows: List<List<Text>> = [["Probe", "Points", "Fuel", "Carrying"]]
  for team in Team.all {
    cargo = state.record.cargo(team).map(sample => sample.discovery.name)
    rows.push([
      if team == :petrel { "{team.title} (you)" } else { team.title },
      "{state.record.points(team)}",
      "{state.probe(team).fuel}",
      if cargo.is_empty() { "-" } else { cargo.join(", ") },
    ])
  }

  aligned(rows, [:left, :right, :right])
}

// The first `limit` discoveries that can still be collected.
pub fn spray(state: Game, limit: Size) -> List<Text> {
  open = state.open_eruptions()
  if open.is_empty() { return ["  There's nothing more to collect."] }

  var rows: List<List<Text>> = [["Discovery", "Points", "Where", "Turns"]]
  for eruption in open.first_items(limit) { rows.push(spray_row(state, eruption)) }
  aligned(rows, [:left, :right])
}

fn spray_row(state: Game, eruption: Eruption) -> List<Text> {
  [
    eruption.discovery.name,
    "{eruption.discovery.points}",
    "track {eruption.side.track}",
    "{eruption.from}-{eruption.through}",
    if eruption.from <= state.turn { "erupting now" } else { "" },
  ]
}

pub fn firsts(state: Game) -> List<Text> {
  if state.record.firsts.is_empty() { return ["Record of firsts: nothing has been reported."] }

  var rows: List<List<Text>> = [["Turn", "Probe", "Discovery", "Points", "What it shows"]]
  for first in state.record.firsts {
    discovery = first.sample.discovery
    rows.push([
      "{first.reported}",
      first.sample.team.title,
      discovery.name,
      "{discovery.points}",
      discovery.meaning,
    ])
  }

  ["Record of firsts"] + aligned(rows, [:right, :left, :left, :right])
}

pub fn verdict(state: Game) -> Text {
  leaders = state.leaders()
  points = state.record.points(leaders[0])
  score = points.with_noun("point", "points")
  if leaders.size > 1 {
    return "{news.listed(leaders.map(team => team.title))} tie with {score}."
  }

  winner = if leaders[0] == :petrel { "You win" } else { "{leaders[0].title} wins" }
  is_close = Team.all.count(team => state.record.points(team) == points) > 1
  "{winner} with {score}{if is_close { " and the most fuel left" } else { "" }}."
}
