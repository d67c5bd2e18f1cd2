// The player's flight computer: what each amount of fuel can buy.
import ./command
import ./forecast { Courses }
import ./game { Game }
import ./navigator { Flight, Mission }
import ./news
import ./orbit { Move, fuel_for }
import ./plume { Discovery, last_turn }
import ./tables

// The flights that report all of these discoveries, from the cheapest to the quickest. Each one
// costs more than the one before it, and would beat it in a race.
pub fn choices(state: Game, wanted: [Discovery]) -> List<Flight> {
  proved require every discovery in wanted { not state.record.is_credited(discovery) }

  // The player is never offered a route that would be refused.
  claim every flight in result { state.probe(:petrel).can_finish(flight.moves) }

  eruptions = state.eruptions.filter(eruption => wanted.has(eruption.discovery))
  mission = Mission { team: :petrel, eruptions, needs_all: true, pays_for_early_samples: true }
  flights = mission.search(state, last_turn).filter(flight => flight.reports.size == eruptions.size)

  var kept = List<Flight>()
  for flight in flights.sorted_by(flight => (fuel_for(flight.moves), timing(flight))) {
    if kept.all(cheaper => timing(flight) < timing(cheaper)) { kept.push(flight) }
  }

  kept
}

fn timing(flight: Flight) -> (Int, Int) { (flight.turn, flight.sampled()) }

// How these moves would fare if the rivals kept to their plans.
fn prospect(state: Game, plans: Courses, moves: [Move], wanted: [Discovery]) -> Text {
  proved require forecast.can_all_finish(state, plans) and state.probe(:petrel).can_finish(moves)

  states = forecast.future(state, [moves, plans[1], plans[2]])
  wins = states[states.size - 1].record.firsts.count(
    first => first.sample.team == :petrel and wanted.has(first.sample.discovery)
  )
  if wins == wanted.size {
    "first"
  } else if wins == 0 {
    "beaten"
  } else {
    "{wins} of {wanted.size}"
  }
}

pub fn lines(state: Game, plans: Courses, wanted: [Discovery]) -> List<Text> {
  proved require forecast.can_all_finish(state, plans)

  if wanted.first_where(discovery => state.record.is_credited(discovery)) is some(gone) {
    return ["Too late: {gone.name} has been reported."]
  }

  names = news.listed(wanted.map(discovery => discovery.name))
  flights = choices(state, wanted)
  if flights.is_empty() {
    return ["No route can report {names} with the fuel and time that's left."]
  }

  var rows: List<List<Text>> = [["Fuel", "Collect", "Report", "Race", "Moves to type"]]
  for flight in flights {
    reports = wanted.flat_map(
      discovery => flight.reports.filter(report => report.sample.discovery == discovery)
    )
    rows.push([
      "{fuel_for(flight.moves)}",
      reports.map(report => "{report.sample.turn}").join(", "),
      reports.map(report => "{report.reported}").join(", "),
      prospect(state, plans, flight.moves, wanted),
      command.spell(flight.moves),
    ])
  }

  ["Routes to {names}, if the rivals keep to their plans"]
    + tables.aligned(rows, [:right, :right, :right])
}
