// How a computer team picks its plan, and what it expects of the player.
import ./game { Game }
import ./navigator { Flight, Mission }
import ./orbit { Move, fuel_for }
import ./plume { Turn, last_turn }
import ./record { First, Team }

// This is enough for a slow lap of the moon and a report.
const horizon = 24

// Plans are weighed in hundredths of a point.
const point = 100

// Fuel that no plan needs is still worth a little, for a race that's yet to start.
const reserve_price = 20

// What the team thinks a unit of fuel could earn beyond its horizon, at the start of a game. Skua
// will pay to win a race, and Fulmar waits for bargains.
table opening_price(team: Team) -> Int {
  :skua => 120
  else  => 200
}

// The price falls as the horizon nears the end of the game. It mustn't depend on a flight's length,
// or a slow flight would look cheaper than a quick one.
fn fuel_price(team: Team, turn: Turn) -> Int {
  unseen_turns = max(last_turn - horizon - turn, 0)
  reserve_price + opening_price(team) * unseen_turns / (last_turn - horizon)
}

fn worth(flight: Flight, price: Int) -> Int {
  points = flight.reports.sum(report => report.sample.discovery.points)
  points * point - fuel_for(flight.moves) * price - flight.moves.size
}

// Returns the moves that the team should fly from here, given the reports that it expects of the
// others. It keeps its current plan unless another is better, and coasts if none is worth the fuel.
pub fn choose_plan(state: Game, team: Team, current: [Move], competition: [First]) -> List<Move> {
  proved require state.probe(team).can_finish(current) and current.size <= last_turn - state.turn

  claim state.probe(team).can_finish(result) and result.size <= last_turn - state.turn

  mission = Mission { ..Mission.for_everything(state, team), competition }
  price = fuel_price(team, state.turn)

  var plan = List<Move>(), best = 0
  kept = mission.follow(state, current)
  if worth(kept, price) > best {
    plan = current
    best = worth(kept, price)
  }

  for flight in mission.search(state, horizon) {
    if worth(flight, price) > best {
      plan = flight.moves
      best = worth(flight, price)
    }
  }

  plan
}

// The rivals can't see what the player intends. They guess the cheapest way to report what's on
// board, or else that the player will coast.
pub fn likely_moves(state: Game) -> List<Move> {
  claim state.probe(:petrel).can_finish(result) and result.size <= last_turn - state.turn

  cargo = state.record.cargo(:petrel).map(sample => sample.discovery)
  if not cargo.is_empty() and navigator.unopposed(state, cargo).first() is some(cheapest) {
    return cheapest.moves
  }

  List.filled(last_turn - state.turn, Move.wait)
}
