// The player's flight computer: what each amount of fuel can buy.
import ./command
import ./forecast
import ./game { Game }
import ./navigator { Flight }
import ./news
import ./orbit { Move, fuel_for }
import ./plans { Plans }
import ./plume { Discovery }
import ./races
import ./tables

// A flight, and how many of its races it would win if the rivals kept to their plans.
data Route { flight: Flight, wins: Int }

// The routes that are worth their fuel, from the cheapest. Compared with each one before it, a
// route is quicker or wins more.
fn choices(state: Game, plans: Plans, wanted: [Discovery]) -> List<Route> {
  proved require plans.can_be_finished(state)
  proved require every discovery in wanted { not state.record.is_credited(discovery) }

  // The player is never offered a route that would be refused.
  claim every route in result { state.probe(:petrel).can_finish(route.flight.moves) }

  routes = races.flights(state, plans, wanted)
    .map(flight => Route { flight, wins: count_wins(state, plans, flight.moves, wanted) })
    .sorted_by(route => (fuel_for(route.flight.moves), -route.wins, route.flight.timing()))

  var kept = List<Route>()
  for route in routes {
    if kept.all(other => route.wins > other.wins or route.flight.timing() < other.flight.timing()) {
      kept.push(route)
    }
  }

  kept
}

// The moves of the top row that `lines` would mark "first" for this discovery alone.
pub fn cheapest_win(state: Game, plans: Plans, discovery: Discovery) -> List<Move>? {
  proved require plans.can_be_finished(state) and not state.record.is_credited(discovery)

  claim if result is some(moves) { state.probe(:petrel).can_finish(moves) }

  route = try choices(state, plans, [discovery]).first_where(route => route.wins == 1)
  route.flight.moves
}

fn count_wins(state: Game, plans: Plans, moves: [Move], wanted: [Discovery]) -> Int {
  proved require forecast.can_all_finish(state, moves, plans)

  states = forecast.future(state, moves, plans)
  states[states.size - 1].record.firsts.count(
    first => first.sample.team == :petrel and wanted.has(first.sample.discovery)
  )
}

fn prospect(wins: Int, races: Int) -> Text {
  if wins == races { "first" } else if wins == 0 { "beaten" } else { "{wins} of {races}" }
}

pub fn lines(state: Game, plans: Plans, wanted: [Discovery]) -> List<Text> {
  proved require plans.can_be_finished(state)

  if wanted.first_where(discovery => state.record.is_credited(discovery)) is some(gone) {
    return ["Too late: {gone.name} has been reported."]
  }

  names = news.listed(wanted.map(discovery => discovery.name))
  routes = choices(state, plans, wanted)
  if routes.is_empty() {
    return ["No route can report {names} with the fuel and time that's left."]
  }

  var rows: List<List<Text>> = [["Fuel", "Collect", "Report", "Race", "Moves to type"]]
  for route in routes {
    flight = route.flight
    reports = wanted.flat_map(
      discovery => flight.reports.filter(report => report.sample.discovery == discovery)
    )
    rows.push([
      "{fuel_for(flight.moves)}",
      reports.map(report => "{report.sample.turn}").join(", "),
      reports.map(report => "{report.reported}").join(", "),
      prospect(route.wins, wanted.size),
      command.spell(flight.moves),
    ])
  }

  ["Routes to {names}, if the rivals keep to their plans"]
    + tables.aligned(rows, [:right, :right, :right])
}
