import ./contest { Contest }
import ./fixtures { bystander, coast, eruption, probe_at }
import ./orbit { Fuel, Probe }
import ./record { First, Sample }

const no_plans: Courses = [[], [], []]

fn alone(fuel: Fuel) -> Game {
  eruptions = [eruption(:silica, :outer, 5, 5), eruption(:salt, :inner, 7, 9)]
  Game.new(0, [probe_at(3, 5, fuel), bystander(), bystander()], eruptions)
}

test "more fuel buys an earlier report" {
  expect lines(alone(8), no_plans, [:silica]) == [
    "Routes to silica, if the rivals keep to their plans",
    "  Fuel  Collect  Report  Race   Moves to type",
    "     0        5      10  first  wait 10",
    "     2        5       8  first  wait 5 down wait up",
  ]
}

test "a route can serve several discoveries" {
  expect lines(alone(2), no_plans, [:silica, :salt]) == [
    "Routes to silica and salt, if the rivals keep to their plans",
    "  Fuel  Collect  Report  Race   Moves to type",
    "     2     5, 7    9, 9  first  wait 6 down up wait",
  ]
}

test "a route gives each discovery's own turns" {
  eruptions = [eruption(:silica, :outer, 5, 5), eruption(:salt, :outer, 29, 29)]
  start = Game.new(0, [probe_at(3, 5, 0), bystander(), bystander()], eruptions)
  expect lines(start, no_plans, [:silica, :salt])[2..]
    == ["     0    5, 29  10, 34  first  wait 34"]
}

test "a route's turns are in the order that its heading names the discoveries" {
  expect lines(alone(2), no_plans, [:salt, :silica]) == [
    "Routes to salt and silica, if the rivals keep to their plans",
    "  Fuel  Collect  Report  Race   Moves to type",
    "     2     7, 5    9, 9  first  wait 6 down up wait",
  ]
}

test "a route says whether it would beat the rivals' plans" {
  eruptions = [eruption(:silica, :outer, 4, 5), eruption(:salt, :outer, 5, 5)]
  start = Game.new(0, [probe_at(3, 5, 2), probe_at(3, 4, 2), bystander()], eruptions)
  expect lines(start, no_plans, [:silica])[2..] == [
    "     0        5      10  beaten  wait 10",
    "     2        5       8  first   wait 5 down wait up",
  ]

  dash: Courses = [[], [:down, :wait, :up], []]
  expect lines(coast(start, 5), dash, [:silica, :salt]).last()
    == "     2     5, 5    8, 8  1 of 2  down wait up"
}

test "a dearer route is offered if its earlier sample would win a dead heat" {
  // Fulmar collects on turn 8 and reports on turn 11. Both routes end in the same place.
  start = Game.from_seed(3)
  expect lines(start, Contest.new(start).plans, [:cyanide])[2..] == [
    "     2        9      11  beaten  wait 2 down wait 7 up",
    "     6        8      11  first   wait up down down wait down wait up wait up wait",
  ]
}

test "a slower route is offered if it wins a race that the quicker ones lose" {
  // Methane has to be reported on turn 8, before salt is even collected.
  start = Game.from_seed(2)
  rows = printed_rows(start, Contest.new(start).plans, [:methane, :salt])
  expect rows.filter(row => row[3] == "first").map(row => row[0]).first() == "4"
}

test "the routes in the README are the ones that are offered" {
  start = Game.from_seed(7)
  expect lines(start, Contest.new(start).plans, [:ammonia])[2..] == [
    "     2        7      13  first  down wait 5 up wait 6",
    "     4        7      11  first  down wait 5 up wait down wait up",
    "     6        5      10  first  down wait down up up down wait 3 up",
  ]
}

test "there's no route to what's out of reach or already reported" {
  expect lines(alone(1), no_plans, [:salt])
    == ["No route can report salt with the fuel and time that's left."]
  expect lines(coast(alone(2), 10), no_plans, [:silica]) == ["Too late: silica has been reported."]
  expect lines(coast(alone(2), 10), no_plans, [:salt, :silica])
    == ["Too late: silica has been reported."]
}

// The fuel that a flight burns, the turn of its last report, and the total of its samples' turns.
data Outcome { fuel: Int, reported: Int, sampled: Int }

fn Outcome.is_as_good_as(self, other: Outcome) -> Bool {
  @fuel <= other.fuel and (@reported, @sampled) <= (other.reported, other.sampled)
}

// Plays every sequence of the player's moves in the real game, and lists how each one that reports
// all of these discoveries ends. Two games are merged only if they're exactly the same.
fn every_outcome(start: Game, wanted: [Discovery]) -> List<Outcome> {
  var outcomes = List<Outcome>(), states: List<Game> = [start]
  while not states.is_empty() {
    var following = List<Game>(), seen = Set<(Probe, List<Sample>, List<First>)>()
    for state in states {
      probe = state.probe(:petrel)
      won = state.record.firsts.filter(first => wanted.has(first.sample.discovery))
      if won.size == wanted.size {
        fuel = start.probe(:petrel).fuel - probe.fuel
        sampled = won.sum(first => Int(first.sample.turn))
        outcomes.push_unique(Outcome { fuel, reported: state.turn, sampled })
        continue
      }

      for move in Move.all {
        if not state.allows([move, :wait, :wait]) { continue }
        next = state.next([move, :wait, :wait])
        key = (next.probe(:petrel), next.record.samples, next.record.firsts)
        if not seen.has(key) { following.push(next) }
        seen.add(key)
      }
    }

    states = following
  }

  outcomes
}

fn unbeaten_outcomes(start: Game, wanted: [Discovery]) -> List<Outcome> {
  outcomes = every_outcome(start, wanted)
  outcomes
    .filter(outcome => outcomes.all(other => other == outcome or not other.is_as_good_as(outcome)))
    .sorted_by(outcome => outcome.fuel)
}

fn offered_outcomes(start: Game, wanted: [Discovery]) -> List<Outcome> {
  choices(start, no_plans, wanted).map(route => route.flight).map(flight => Outcome {
    fuel: fuel_for(flight.moves),
    reported: flight.turn,
    sampled: flight.reports.sum(report => Int(report.sample.turn)),
  })
}

// A deal with the rivals out of the way, and only this eruption of it and the next.
fn solo(seed: Int, index: Size) -> Game {
  dealt = Game.from_seed(seed)
  Game.new(dealt.moon, [dealt.probes[0], bystander(), bystander()], dealt.eruptions[index..][..2])
}

test "no way to a discovery is cheaper, quicker or sampled sooner than the routes" {
  seed = each(0..18)
  start = solo(seed, seed % 9)
  wanted = [start.eruptions[0].discovery]
  expect offered_outcomes(start, wanted) == unbeaten_outcomes(start, wanted)
}

test "the same goes in mid-game, with one sample on board and another to collect" {
  dealt = solo(each(0..4), each(1, 6))
  (held, next) = (dealt.eruptions[0].discovery, dealt.eruptions[1].discovery)
  route = flights(dealt, [held])[0]
  moves = route.moves[..route.reports[0].sample.turn]
  start = fixtures.play(dealt, moves.map(move => [move, :wait, :wait]))
  expect start.record.has_sample(:petrel, held) and not start.record.is_credited(held)

  wanted: List<Discovery> = each([held], [next], [held, next])
  expect offered_outcomes(start, wanted) == unbeaten_outcomes(start, wanted)
}

// The cells of each row of the table that `route` prints.
fn printed_rows(start: Game, plans: Courses, wanted: [Discovery]) -> List<List<Text>> {
  lines(start, plans, wanted)
    .filter(line => line.starts_with("   "))
    .map(
      line => line.split_text("  ").filter(cell => not cell.is_blank()).map(cell => "{cell.trim()}")
    )
}

// Types a row's moves, and plays on to the end of the game.
fn fly_row(start: Game, plans: Courses, row: [Text]) -> Game {
  :fly(moves) = command.parse(row[4]) else panic("a route is a line of moves")
  forecast.future(start, [moves, plans[1], plans[2]]).last() else panic("a future is never empty")
}

test "typing a route burns its fuel, and brings each named discovery on its stated turns" {
  var checked = 0
  for seed in 0..18 {
    start = solo(seed, seed % 9)
    both = start.eruptions.map(eruption => eruption.discovery)
    for wanted in [both, both.reversed()] {
      for row in printed_rows(start, no_plans, wanted) {
        end = fly_row(start, no_plans, row)
        firsts = wanted.flat_map(
          discovery => end.record.firsts.filter(first => first.sample.discovery == discovery)
        )
        expect row[0] == "{start.probe(:petrel).fuel - end.probe(:petrel).fuel}"
        expect row[1] == "{firsts[0].sample.turn}, {firsts[1].sample.turn}"
        expect row[2] == "{firsts[0].reported}, {firsts[1].reported}"
        checked += 1
      }
    }
  }

  expect checked >= 36
}

// The least fuel that wins one of the game's discoveries, two of them and so on, among flights that
// collect and report them all. It tries every sequence of moves in two copies of the real game: one
// where the rivals fly their plans, and one without them, which tells when a flight is complete.
fn least_fuel_by_wins(start: Game, plans: Courses) -> Map<Int, Int> {
  empty = Game.new(start.moon, [start.probes[0], bystander(), bystander()], start.eruptions)
  var least = Map<Int, Int>(), pairs: List<(Game, Game)> = [(empty, start)]
  for step in 0..last_turn {
    var following = List<(Game, Game)>(), seen = Set<(Probe, List<Sample>, List<First>)>()
    orders = forecast.orders_at(plans, step)
    for (unopposed, raced) in pairs {
      for move in Move.all {
        if not unopposed.allows([move, :wait, :wait]) { continue }
        next = unopposed.next([move, :wait, :wait])
        key = (next.probe(:petrel), next.record.samples, next.record.firsts)
        if seen.has(key) or has_missed_an_eruption(next) { continue }
        seen.add(key)

        after = fixtures.play(raced, [[move, orders[1], orders[2]]])
        if next.is_over() and next.record.firsts.size == start.eruptions.size {
          wins = after.record.firsts.count(first => first.sample.team == :petrel)
          note_fuel(edit least, wins, start.probe(:petrel).fuel - next.probe(:petrel).fuel)
        }

        following.push((next, after))
      }
    }

    pairs = following
  }

  least
}

fn has_missed_an_eruption(state: Game) -> Bool {
  state.eruptions.any(eruption => {
    eruption.through < state.turn and not state.record.has_sample(:petrel, eruption.discovery)
  })
}

fn note_fuel(edit least: Map<Int, Int>, wins: Int, fuel: Int) {
  for count in 1..=wins { least[count] = min(least.get(count) else fuel, fuel) }
}

test "no flight wins as many races as a route does for less fuel, or wins more than any route" {
  var contested = 0
  for seed in 0..24 {
    dealt = Game.from_seed(seed)
    start = Game.new(dealt.moon, dealt.probes, dealt.eruptions[..[2, 2, 3, 1][seed % 4]])
    plans = Contest.new(dealt).plans
    wanted = start.eruptions.map(eruption => eruption.discovery)

    var offered = Map<Int, Int>()
    for row in printed_rows(start, plans, wanted) {
      wins = fly_row(start, plans, row).record.firsts.count(first => first.sample.team == :petrel)
      expect (row[3] == "first") == (wins == wanted.size) and (row[3] == "beaten") == (wins == 0)
      if 0 < wins < wanted.size {
        expect row[3] == "{wins} of {wanted.size}"
        contested += 1
      }

      note_fuel(edit offered, wins, row[0].to_int() else panic("fuel is a number"))
    }

    expect (seed, offered) == (seed, least_fuel_by_wins(start, plans))
  }

  expect contested >= 10
}
