// Mission control's advice: the most points that each amount of fuel can add.
// search.stet says how this differs from the other two searches.
import ./command
import ./forecast { Courses }
import ./game { Game }
import ./news
import ./orbit { Move, Place, Probe, fuel_for, full_tank }
import ./plume { last_turn }
import ./record { First, Sample }
import ./search { Winners }

const horizon = 24

// A flight, and the firsts that it would bring if the rivals kept to their plans.
pub data Row { moves: List<Move>, firsts: List<First> }

pub fn Row.fuel(self) -> Int { fuel_for(@moves) }

fn Row.points(self) -> Int { @firsts.sum(first => first.sample.discovery.points) }

// The player can fly the row, in at most 24 turns that the game still has. Its firsts are just
// those that the future shown by `plans` gives Petrel by its last move.
spec fn Row.is_true(self, state: Game, plans: Courses) -> Bool {
  state.probe(:petrel).can_finish(@moves)
    and @moves.size <= min(24, 48 - state.turn)
    and every first: First {
      @firsts.has(first)
        == (forecast.foretells(state, [@moves, plans[1], plans[2]], first)
          and first.sample.team == :petrel
          and first.reported <= state.turn + @moves.size)
    }
}

// The best flight for each amount of fuel that adds more points than any smaller amount, from the
// cheapest.
pub fn rows(state: Game, plans: Courses) -> List<Row> {
  proved require forecast.can_all_finish(state, plans)

  claim every row in result { row.is_true(state, plans) }

  // Each row adds something, and more than the one above it.
  claim every row in result { row.points() > 0 }
  claim every i in 1..result.size { result[i - 1].points() < result[i].points() }

  var kept = List<Row>(), most = 0
  for branch in best_by_fuel(state, plans) {
    invariant every row in kept { 0 < row.points() <= most }

    row = weigh(state, plans, branch.moves)
    if row.points() > most {
      most = row.points()
      kept.push(row)
    }
  }

  kept
}

// A row's firsts come from the forecast that `plans` prints, so the two can't disagree.
fn weigh(state: Game, plans: Courses, moves: [Move]) -> Row {
  proved require forecast.can_all_finish(state, plans) and state.probe(:petrel).can_finish(moves)

  firsts = forecast.firsts(state, [moves, plans[1], plans[2]])
    .filter(first => first.sample.team == :petrel and first.reported <= state.turn + moves.size)
  Row { moves, firsts }
}

fn turns_to_weigh(state: Game) -> Int { min(horizon, last_turn - state.turn) }

// Some of the player's moves, and the game that they lead to.
data Branch { moves: List<Move>, state: Game }

spec fn Branch.came_from(self, start: Probe) -> Bool {
  start.leads_to(@moves, @state.probe(:petrel))
}

fn Branch.points(self) -> Int { @state.record.points(:petrel) }

// Item N is the shortest branch with the most points for N fuel. If N fuel does no better than a
// smaller amount, it may be a worse branch, or have no moves.
fn best_by_fuel(start: Game, plans: Courses) -> List<Branch> {
  claim every branch in result { start.probe(:petrel).can_finish(branch.moves) }
  claim every branch in result { branch.moves.size <= turns_to_weigh(start) }

  root = Branch { moves: [], state: start }
  var best = List.filled(full_tank + 1, root), frontier: List<Branch> = [root]
  for step in 0..turns_to_weigh(start) {
    invariant every branch in frontier {
      branch.came_from(start.probe(:petrel)) and branch.moves.size == step
    }

    frontier = search.best_in_each_situation(
      continuations(frontier, forecast.orders_at(plans, step)),
      branch => situation(branch.state),
      branch => -fuel_for(branch.moves),
    )
    for branch in frontier {
      fuel = fuel_for(branch.moves)
      if branch.points() > best[fuel].points() { best[fuel] = branch }
    }
  }

  best
}

fn Branch.next(self, orders: game.Orders) -> Branch {
  proved require @state.allows(orders)

  claim result.moves == @moves + [orders[0]]
  claim every start: Probe {
    if @came_from(start) { result.came_from(start) }
  }

  Branch { moves: @moves + [orders[0]], state: @state.next(orders) }
}

// Each branch with each move that the player could add, while the rivals make their planned ones.
fn continuations(branches: [Branch], planned: game.Orders) -> List<Branch> {
  claim every next in result {
    any branch in branches { next.moves.size == branch.moves.size + 1 }
  }

  claim every start: Probe {
    if every branch in branches { branch.came_from(start) } {
      every branch in result { branch.came_from(start) }
    }
  }

  var longer = List<Branch>()
  for branch in branches {
    for move in Move.all {
      orders: game.Orders = [move, planned[1], planned[2]]
      if branch.state.allows(orders) { longer.push(branch.next(orders)) }
    }
  }

  longer
}

// Branches that share this on the same turn have the same prospects, apart from their fuel. Dead
// heats go by the order of the samples, and by the points that the winners have.
data Situation { place: Place, cargo: List<Sample>, winners: Winners }

fn situation(state: Game) -> Situation {
  winners = search.winners(state.record, _ => true)
  cargo = state.record.samples.filter(sample => winners[Int(sample.discovery)] is none)
  Situation { place: state.probe(:petrel).place, cargo, winners }
}

pub fn lines(state: Game, plans: Courses) -> List<Text> {
  proved require forecast.can_all_finish(state, plans)

  terms = "turn {state.turn + turns_to_weigh(state)}, if the rivals keep to their plans"
  offered = rows(state, plans)
  if offered.is_empty() { return ["No flight adds points by {terms}."] }

  var told: List<Text> = ["Advice up to {terms}"]
  for row in offered {
    names = news.listed(row.firsts.map(first => first.sample.discovery.name))
    turn = state.turn + row.moves.size
    told.push("  {row.fuel()} fuel, +{row.points()} by turn {turn}: {names}")
    told.push("    {command.spell(row.moves)}")
  }

  told
}
