import ./contest { Contest }
import ./fixtures { alone, bystander, coast, crowded, eruption, plans_in, probe_at }
import ./orbit { Probe }
import ./plans { no_plans }
import ./printed { advice_rows }

fn opening_advice(seed: Int) -> List<Text> {
  start = Game.from_seed(seed)
  lines(start, Contest.new(start).plans)
}

test "each row has its fuel, points, turn and firsts, and then its moves" {
  expect opening_advice(2) == [
    "Advice up to turn 24, if the rivals keep to their plans",
    "  2 fuel, +7 by turn 16: organics and salt",
    "    wait 4 down wait 8 up wait 2",
    "  4 fuel, +10 by turn 16: methane, organics and salt",
    "    down wait 4 up wait 3 down wait 3 up wait 2",
    "  6 fuel, +13 by turn 24: methane, organics, salt and ammonia",
    "    down wait 4 up wait 3 down wait 3 up wait 3 down wait 3 up wait 2",
  ]
}

test "coasting has a row if it scores, and an amount of fuel that adds nothing has none" {
  told = opening_advice(4)
  expect told[1..3] == ["  0 fuel, +2 by turn 23: soda", "    wait 23"]
  expect advice_rows(told).map(row => row.gain) == [
    "  0 fuel, +2 by turn 23",
    "  2 fuel, +4 by turn 13",
    "  3 fuel, +6 by turn 23",
    "  4 fuel, +9 by turn 13",
    "  5 fuel, +12 by turn 23",
    "  6 fuel, +13 by turn 22",
    "  7 fuel, +17 by turn 23",
  ]
}

test "advice looks 24 turns ahead, counts what's on board, and leaves out what's been scored" {
  // Petrel reports silica on turn 10, collects salt on turn 29 and reports it on turn 34.
  eruptions = [eruption(:silica, :outer, 5, 5), eruption(:salt, :outer, 29, 29)]
  start = alone(probe_at(3, 5, 0), eruptions)
  expect lines(coast(start, 9), no_plans)[1..] == ["  0 fuel, +3 by turn 10: silica", "    wait"]
  expect lines(coast(start, 10), no_plans) == [
    "Advice up to turn 34, if the rivals keep to their plans",
    "  0 fuel, +2 by turn 34: salt",
    "    wait 24",
  ]
}

test "advice stops at the last turn" {
  start = alone(probe_at(2, 2, 1), [eruption(:salt, :inner, 31, 31)], moon: 9)
  expect lines(coast(start, 47), no_plans) == [
    "Advice up to turn 48, if the rivals keep to their plans",
    "  1 fuel, +2 by turn 48: salt",
    "    up",
  ]
  expect lines(coast(start, 25), no_plans)[0].starts_with("Advice up to turn 48,")
}

test "a dead heat is offered only to the team that would win it" {
  // Petrel and Skua fly side by side. Petrel wins the first dead heat by the order of the teams,
  // and so loses the second on points.
  probes = [probe_at(3, 4, 0), probe_at(3, 4, 0), bystander()]
  start = Game.new(0, probes, [eruption(:salt, :outer, 4, 4), eruption(:soda, :outer, 28, 28)])
  expect lines(start, no_plans)[1..] == ["  0 fuel, +2 by turn 10: salt", "    wait 10"]
  expect lines(coast(start, 20), no_plans)
    == ["No flight adds points by turn 44, if the rivals keep to their plans."]
}

data Offer { fuel: Int, points: Int, moves: Int }

// Plays every sequence of up to 24 moves, and lists all that they bring. Two games are merged only
// if they're exactly the same.
fn every_offer(start: Game, plans: Plans) -> List<Offer> {
  var offers = Set<Offer>(), states: List<Game> = [start]
  for step in 0..24 {
    var following = List<Game>(), seen = Set<(Probe, List<Sample>, List<First>)>()
    for state in states {
      for move in Move.all {
        orders: game.Orders = [
          move,
          plans.skua.get(step) else :wait,
          plans.fulmar.get(step) else :wait,
        ]
        if not state.allows(orders) { continue }
        next = state.next(orders)
        key = (next.probe(:petrel), next.record.samples, next.record.firsts)
        if seen.has(key) { continue }
        seen.add(key)
        offers.add(Offer {
          fuel: start.probe(:petrel).fuel - next.probe(:petrel).fuel,
          points: next.record.points(:petrel) - start.record.points(:petrel),
          moves: step + 1,
        })

        following.push(next)
      }
    }

    states = following
  }

  offers.keys()
}

fn unbeaten_offers(start: Game, plans: Plans) -> List<Offer> {
  offers = every_offer(start, plans)
  offers
    .filter(offer => offer.points > 0 and offers.all(other => not other.beats(offer)))
    .sorted_by(offer => offer.fuel)
}

fn Offer.beats(self, other: Offer) -> Bool {
  if @fuel < other.fuel { return @points >= other.points }
  @fuel == other.fuel and (@points, -@moves) > (other.points, -other.moves)
}

fn advised_offers(start: Game, plans: Plans) -> List<Offer> {
  rows(start, plans)
    .map(row => Offer { fuel: row.fuel(), points: row.points(), moves: row.moves.size })
}

test "at the start of a deal, the rows are those that trying every sequence of moves finds" {
  start = Game.from_seed(each(0..6))
  plans = Contest.new(start).plans
  expect advised_offers(start, plans) == unbeaten_offers(start, plans)
}

test "in mid-game, with cargo and dead heats, the rows are those that trying every sequence finds" {
  (start, courses) = crowded(each(0..60))
  plans = plans_in(courses)
  expect advised_offers(start, plans) == unbeaten_offers(start, plans)
}
