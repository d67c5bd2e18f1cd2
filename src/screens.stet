// The screens that the player sees, put together from the board, the tables and the forecasts.
import ./board
import ./command
import ./forecast
import ./game { Game }
import ./help
import ./orbit { Move }
import ./plans { Plans }
import ./plume { last_turn }
import ./record { Team }
import ./tables

// How many discoveries are listed under the board.
const upcoming_count = 4

pub fn greeting(state: Game) -> List<Text> {
  board.map(state) + [""] + help.lines() + overview(state)
}

pub fn prompt(state: Game) -> Text {
  "Your move for turn {state.turn + 1}? (down, up, wait, forecast, plans, route, help)"
}

pub fn overview(state: Game) -> List<Text> {
  title = if state.turn == 0 { "At the start" } else { "After turn {state.turn} of {last_turn}" }
  var lines: List<Text> = ["", title]
  lines.append(board.strip(state))
  lines.append([""] + tables.teams(state))
  lines.append([""] + tables.spray(state, upcoming_count))
  lines.append(["", forecast.summary(state)])
  lines
}

// The rivals' plans, and the encounters ahead if the player makes these moves against them.
pub fn intentions(state: Game, plans: Plans, moves: [Move]) -> List<Text> {
  proved require forecast.can_all_finish(state, moves, plans)

  told = record.rivals.map(team => intention(team, plans.of(team)))
  told + [""] + forecast.planned_lines(state, moves, plans)
}

fn intention(team: Team, plan: [Move]) -> Text {
  if plan.is_empty() { return "{team.title} has no plan, and will coast." }
  "{team.title}'s plan, for {orbit.fuel_for(plan)} fuel: {command.spell(plan)}"
}

fn results(state: Game) -> List<Text> { tables.firsts(state) + [""] + tables.teams(state) }

pub fn farewell(state: Game) -> List<Text> {
  ["", "You leave after turn {state.turn} of {last_turn}."] + results(state)
}

pub fn ending(state: Game) -> List<Text> {
  ["", "The mission is over."] + results(state) + ["", tables.verdict(state)]
}
