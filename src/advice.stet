// Mission control's advice: the most points that each amount of fuel can add.
// search.stet says how this differs from the other two searches.
import ./command
import ./forecast
import ./game { Game }
import ./news
import ./orbit { Move, Place, Probe, fuel_for, full_tank }
import ./plans { Plans }
import ./plume { last_turn }
import ./record { First, Sample }
import ./search { Winners }

const horizon = 24

// A flight, and the firsts that it would bring if the rivals kept to their plans.
pub data Row { moves: List<Move>, firsts: List<First> }

pub fn Row.fuel(self) -> Int { fuel_for(@moves) }

fn Row.points(self) -> Int { @firsts.sum(first => first.sample.discovery.points) }

// The player can fly the row, in at most 24 turns that the game still has. Its firsts are just
// those that the future shown by `plans` gives Petrel by its last move. The horizon and the last
// turn are written out again, so that a slip in either constant is caught.
spec fn Row.is_true(self, state: Game, plans: Plans) -> Bool {
  state.probe(:petrel).can_finish(@moves)
    and @moves.size <= min(24, 48 - state.turn)
    and every first: First {
      @firsts.has(first)
        == (forecast.foretells(state, @moves, plans, first)
          and first.sample.team == :petrel
          and first.reported <= state.turn + @moves.size)
    }
}

// The best flight for each amount of fuel that adds more points than any smaller amount, from the
// cheapest.
pub fn rows(state: Game, plans: Plans) -> List<Row> {
  proved require plans.can_be_finished(state)

  claim every row in result { row.is_true(state, plans) }

  // Each row adds something, and more than the one above it.
  claim every row in result { row.points() > 0 }
  claim every i in 1..result.size { result[i - 1].points() < result[i].points() }

  var kept = List<Row>(), most = 0
  for playout in best_by_fuel(state, plans) {
    invariant every row in kept { 0 < row.points() <= most }

    row = weigh(state, plans, playout.moves)
    if row.points() > most {
      most = row.points()
      kept.push(row)
    }
  }

  kept
}

// A row's firsts come from the forecast that `plans` prints, so the two can't disagree.
fn weigh(state: Game, plans: Plans, moves: [Move]) -> Row {
  proved require forecast.can_all_finish(state, moves, plans)

  firsts = forecast.firsts(state, moves, plans)
    .filter(first => first.sample.team == :petrel and first.reported <= state.turn + moves.size)
  Row { moves, firsts }
}

fn turns_to_weigh(state: Game) -> Int { min(horizon, last_turn - state.turn) }

// Some of the player's moves, and the game that they lead to.
data Playout { moves: List<Move>, state: Game }

spec fn Playout.came_from(self, start: Probe) -> Bool {
  start.leads_to(@moves, @state.probe(:petrel))
}

fn Playout.points(self) -> Int { @state.record.points(:petrel) }

// Item N is the shortest playout with the most points for N fuel. If N fuel does no better than a
// smaller amount, it may be a worse playout, or have no moves.
fn best_by_fuel(start: Game, plans: Plans) -> List<Playout> {
  claim every playout in result { start.probe(:petrel).can_finish(playout.moves) }
  claim every playout in result { playout.moves.size <= turns_to_weigh(start) }

  root = Playout { moves: [], state: start }
  var best = List.filled(full_tank + 1, root), frontier: List<Playout> = [root]
  for step in 0..turns_to_weigh(start) {
    invariant every playout in frontier {
      playout.came_from(start.probe(:petrel)) and playout.moves.size == step
    }

    frontier = search.best_in_each_situation(
      play_every_move(frontier, plans, step),
      playout => playout.situation(),
      playout => -fuel_for(playout.moves),
    )
    for playout in frontier {
      fuel = fuel_for(playout.moves)
      if playout.points() > best[fuel].points() { best[fuel] = playout }
    }
  }

  best
}

fn Playout.next(self, orders: game.Orders) -> Playout {
  proved require @state.allows(orders)

  claim result.moves == @moves + [orders[0]]
  claim every start: Probe {
    if @came_from(start) { result.came_from(start) }
  }

  Playout { moves: @moves + [orders[0]], state: @state.next(orders) }
}

// Each playout with each move that the player could add, while the rivals make their planned ones.
fn play_every_move(playouts: [Playout], plans: Plans, step: Size) -> List<Playout> {
  claim every next in result {
    any playout in playouts { next.moves.size == playout.moves.size + 1 }
  }

  claim every start: Probe {
    if every playout in playouts { playout.came_from(start) } {
      every playout in result { playout.came_from(start) }
    }
  }

  options = Move.all.map(move => plans.orders(step, move))
  var longer = List<Playout>()
  for playout in playouts {
    for orders in options {
      if playout.state.allows(orders) { longer.push(playout.next(orders)) }
    }
  }

  longer
}

// Playouts that share this on the same turn can add the same points, apart from their fuel. It has
// every team's cargo and credits, since dead heats go by the order of the samples and by points.
data ScoringSituation { place: Place, cargo: List<Sample>, winners: Winners }

fn Playout.situation(self) -> ScoringSituation {
  winners = search.winners(@state.record, _ => true)
  cargo = @state.record.samples.filter(sample => winners[Int(sample.discovery)] is none)
  ScoringSituation { place: @state.probe(:petrel).place, cargo, winners }
}

pub fn lines(state: Game, plans: Plans) -> List<Text> {
  proved require plans.can_be_finished(state)

  terms = "turn {state.turn + turns_to_weigh(state)}, if the rivals keep to their plans"
  offered = rows(state, plans)
  if offered.is_empty() { return ["No flight adds points by {terms}."] }

  var told: List<Text> = ["Advice up to {terms}"]
  for row in offered {
    names = news.listed(row.firsts.map(first => first.sample.discovery.name))
    turn = state.turn + row.moves.size
    told.push("  {row.fuel()} fuel, +{row.points()} by turn {turn}: {names}")
    told.push("    {command.spell(row.moves)}")
  }

  told
}
