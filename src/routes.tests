import random
import ./contest { Contest }
import ./fixtures { alone, bystander, coast, eruption, fly, probe_at }
import ./navigator { Mission }
import ./orbit { Fuel, Probe }
import ./plans { no_plans }
import ./plume { Eruption, Side, last_turn }
import ./printed { RouteRow, moves_in, route_rows }
import ./record { First, Sample }

fn silica_then_salt(fuel: Fuel) -> Game {
  eruptions = [eruption(:silica, :outer, 5, 5), eruption(:salt, :inner, 7, 9)]
  alone(probe_at(3, 5, fuel), eruptions)
}

test "more fuel buys an earlier report" {
  expect lines(silica_then_salt(8), no_plans, [:silica]) == [
    "Routes to silica, if the rivals keep to their plans",
    "  Fuel  Collect  Report  Race   Moves to type",
    "     0        5      10  first  wait 10",
    "     2        5       8  first  wait 5 down wait up",
  ]
}

test "a route can serve several discoveries" {
  expect lines(silica_then_salt(2), no_plans, [:silica, :salt]) == [
    "Routes to silica and salt, if the rivals keep to their plans",
    "  Fuel  Collect  Report  Race   Moves to type",
    "     2     5, 7    9, 9  first  wait 6 down up wait",
  ]
}

test "a route gives each discovery's own turns" {
  eruptions = [eruption(:silica, :outer, 5, 5), eruption(:salt, :outer, 29, 29)]
  start = alone(probe_at(3, 5, 0), eruptions)
  expect lines(start, no_plans, [:silica, :salt])[2..]
    == ["     0    5, 29  10, 34  first  wait 34"]
}

test "a route's turns are in the order that its heading names the discoveries" {
  expect lines(silica_then_salt(2), no_plans, [:salt, :silica]) == [
    "Routes to salt and silica, if the rivals keep to their plans",
    "  Fuel  Collect  Report  Race   Moves to type",
    "     2     7, 5    9, 9  first  wait 6 down up wait",
  ]
}

test "a route says whether it would beat the rivals' plans" {
  eruptions = [eruption(:silica, :outer, 4, 5), eruption(:salt, :outer, 5, 5)]
  start = Game.new(0, [probe_at(3, 5, 2), probe_at(3, 4, 2), bystander()], eruptions)
  expect lines(start, no_plans, [:silica])[2..] == [
    "     0        5      10  beaten  wait 10",
    "     2        5       8  first   wait 5 down wait up",
  ]

  dash = Plans { skua: [:down, :wait, :up], fulmar: [] }
  expect lines(coast(start, 5), dash, [:silica, :salt]).last()
    == "     2     5, 5    8, 8  1 of 2  down wait up"
}

test "a dearer route is offered if its earlier sample would win a dead heat" {
  // Fulmar collects on turn 8 and reports on turn 11. Both routes end in the same place.
  start = Game.from_seed(3)
  expect lines(start, Contest.new(start).plans, [:cyanide])[2..] == [
    "     2        9      11  beaten  wait 2 down wait 7 up",
    "     6        8      11  first   wait up down down wait down wait up wait up wait",
  ]
}

test "a slower route is offered if it wins a race that the quicker ones lose" {
  // Methane has to be reported on turn 8, before salt is even collected.
  start = Game.from_seed(2)
  rows = route_rows(lines(start, Contest.new(start).plans, [:methane, :salt]))
  expect rows.filter(row => row.race == "first").map(row => row.fuel).first() == 4
}

test "at the start of a deal, each dearer route is quicker than the one above it" {
  start = Game.from_seed(7)
  expect lines(start, Contest.new(start).plans, [:ammonia])[2..] == [
    "     2        7      13  first  down wait 5 up wait 6",
    "     4        7      11  first  down wait 5 up wait down wait up",
    "     6        5      10  first  down wait down up up down wait 3 up",
  ]
}

fn opening_moves(seed: Int, discovery: Discovery) -> List<Text> {
  start = Game.from_seed(seed)
  route_rows(lines(start, Contest.new(start).plans, [discovery])).map(row => row.moves)
}

test "of several equally good flights, the same one is always shown" {
  expect opening_moves(36, :salt)
    == ["wait 28 up wait 2 down wait 11", "wait 34 up wait 4 down wait down up"]
  expect opening_moves(65, :cyanide)
    == ["wait 40 up wait down wait", "wait 34 up wait 4 down wait down wait up"]
}

test "there's no route to what's out of reach or already reported" {
  expect lines(silica_then_salt(1), no_plans, [:salt])
    == ["No route can report salt with the fuel and time that's left."]
  expect lines(coast(silica_then_salt(2), 10), no_plans, [:silica])
    == ["Too late: silica has been reported."]
  expect lines(coast(silica_then_salt(2), 10), no_plans, [:salt, :silica])
    == ["Too late: silica has been reported."]
}

// The fuel that a flight burns, the races that it wins, the turn of its last report, and the total
// of its samples' turns.
data Outcome { fuel: Int, wins: Int, reported: Int, sampled: Int }

fn Outcome.is_as_good_as(self, other: Outcome) -> Bool {
  @fuel <= other.fuel
    and @wins >= other.wins
    and (@reported, @sampled) <= (other.reported, other.sampled)
}

// The player's probe, with the turn on which it sampled each named discovery, and how many of them
// it has sent. A route goes on to collect and report even what a rival has won by then.
data Errand { probe: Probe, samples: List<(Discovery, Int)>, sent: Int }

// Returns none if the move leaves one of the eruptions behind for good.
fn Errand.after(self, move: Move, turn: Int, moon: Int, eruptions: [Eruption]) -> Errand? {
  var next = Errand { ..self, probe: @probe.after(move) }
  place = next.probe.place
  if place.is_in_window() { next.sent = @samples.size }
  for eruption in eruptions {
    if @samples.any(sample => sample.0 == eruption.discovery) { continue }
    if place.sector == moon and eruption.reaches(place.track, turn) {
      next.samples.push((eruption.discovery, turn))
    } else if turn >= eruption.through {
      return none
    }
  }

  next
}

// Plays every sequence of the player's moves in the real game, and lists how each one that reports
// all of these discoveries ends. Two games are merged only if they're exactly the same.
fn every_outcome(start: Game, plans: Plans, wanted: [Discovery]) -> List<Outcome> {
  eruptions = start.eruptions.filter(eruption => wanted.has(eruption.discovery))
  on_board = start.record.cargo(:petrel)
    .filter(sample => wanted.has(sample.discovery))
    .map(sample => (sample.discovery, Int(sample.turn)))
  launch = Errand { probe: start.probe(:petrel), samples: on_board, sent: 0 }

  var outcomes = List<Outcome>(), games: List<(Errand, Game)> = [(launch, start)]
  for step in 0..last_turn - start.turn {
    var following = List<(Errand, Game)>(), seen = Set<(Errand, List<Sample>, List<First>)>()
    (turn, moon) = (start.turn + step + 1, (start.moon + 3 * (step + 1)) % 24)
    (skua, fulmar) = (plans.skua.get(step) else :wait, plans.fulmar.get(step) else :wait)
    for (before, state) in games {
      for move in Move.all {
        if before.probe.refusal(move) is not none { continue }
        errand = before.after(move, turn, moon, eruptions) else continue
        next = fixtures.play(state, [[move, skua, fulmar]])
        key = (errand, next.record.samples, next.record.firsts)
        if errand.sent == wanted.size {
          outcomes.push_unique(Outcome {
            fuel: launch.probe.fuel - errand.probe.fuel,
            wins: next.record.firsts.count(
              first => first.sample.team == :petrel and wanted.has(first.sample.discovery)
            ),
            reported: turn,
            sampled: errand.samples.sum(sample => sample.1),
          })
        } else if not seen.has(key) {
          seen.add(key)
          following.push((errand, next))
        }
      }
    }

    games = following
  }

  outcomes
}

fn unbeaten_outcomes(start: Game, plans: Plans, wanted: [Discovery]) -> List<Outcome> {
  outcomes = every_outcome(start, plans, wanted)
  outcomes
    .filter(outcome => outcomes.all(other => other == outcome or not other.is_as_good_as(outcome)))
    .sorted_by(outcome => (outcome.fuel, -outcome.wins))
}

fn offered_outcomes(start: Game, plans: Plans, wanted: [Discovery]) -> List<Outcome> {
  choices(start, plans, wanted).map(route => Outcome {
    fuel: fuel_for(route.flight.moves),
    wins: route.wins,
    reported: route.flight.turn,
    sampled: route.flight.reports.sum(report => Int(report.sample.turn)),
  })
}

// A deal with the rivals out of the way, and only this eruption of it and the next.
fn two_eruptions(seed: Int, index: Size) -> Game {
  dealt = Game.from_seed(seed)
  alone(dealt.probe(:petrel), dealt.eruptions[index..][..2], dealt.moon)
}

test "no way to a discovery is cheaper, quicker or sampled sooner than the routes" {
  seed = each(0..18)
  start = two_eruptions(seed, seed % 9)
  wanted = [start.eruptions[0].discovery]
  expect offered_outcomes(start, no_plans, wanted) == unbeaten_outcomes(start, no_plans, wanted)
}

test "with one sample on board and another to collect, no way is better than the routes" {
  dealt = two_eruptions(each(0..4), each(1, 6))
  (held, next) = (dealt.eruptions[0].discovery, dealt.eruptions[1].discovery)
  route = navigator.unopposed(dealt, [held])[0]
  moves = route.moves[..route.reports[0].sample.turn]
  start = fly(dealt, moves)
  expect start.record.has_sample(:petrel, held) and not start.record.is_credited(held)

  wanted: List<Discovery> = each([held], [next], [held, next])
  expect offered_outcomes(start, no_plans, wanted) == unbeaten_outcomes(start, no_plans, wanted)
}

// The end of a game, with dead heats in store for its last two discoveries. Each rival plans to
// report one or both of them, from a place that Petrel may share. Three others erupt before those,
// so the points that settle the dead heats depend on the way that Petrel goes.
fn neck_and_neck(seed: Int) -> (Game, Plans) {
  var rng = random.new(seed), eruptions = List<Eruption>()
  for index, discovery in Discovery.all[rng.below(6)..][..5] {
    from = if index < 3 { rng.between(27, 30) } else { rng.between(37, 40) }
    eruptions.push(eruption(discovery, Side.all[rng.below(2)], from, from + rng.between(3, 6)))
  }

  // On track 3, these probes meet the moon on turns 27 to 29.
  moon = rng.between(0, 11)
  var probes = [probe_at(3, moon + rng.between(3, 5), 4); 3]
  probes[rng.between(1, 2)] = probe_at(3, moon + rng.between(3, 5), 4)
  var start = coast(Game.new(moon, probes, eruptions), 26), plans = no_plans
  for team in record.rivals {
    goals = [eruptions[3..4], eruptions[4..], eruptions[3..]][rng.below(3)]
    options = Mission { team, eruptions: goals }.search(start, last_turn).first_items(3)
    if rng.choice(options) is some(flight) { plans.of(team) = flight.moves }
  }

  // In some games the race is already under way, with samples on board.
  for _ in 0..rng.below(4) {
    start = fixtures.play(start, [plans.orders(0, :wait)])
    plans = plans.rest()
  }

  (start, plans)
}

test "against rivals, the routes are the best of every legal flight, dead heats and all" {
  set_time_limit(120s)
  (start, plans) = neck_and_neck(each(0..100))
  names = start.eruptions.map(eruption => eruption.discovery)
  for wanted in [names[3..4], names[4..], names[3..], names[2..4]] {
    if wanted.any(discovery => start.record.is_credited(discovery)) { continue }
    best = unbeaten_outcomes(start, plans, wanted)
    expect offered_outcomes(start, plans, wanted) == best

    // A warning has a route whenever any flight wins, and it's for the least fuel.
    if wanted is [only] {
      expect cheapest_win(start, plans, only).map(moves => fuel_for(moves))
        == best.first_where(outcome => outcome.wins == 1)?.fuel
    }
  }
}

// Types a row's moves, and plays on to the end of the game.
fn fly_row(start: Game, plans: Plans, row: RouteRow) -> Game {
  moves = moves_in(row.moves)
  forecast.future(start, moves, plans).last() else panic("a future is never empty")
}

test "typing a route burns its fuel, and brings each named discovery on its stated turns" {
  var checked = 0
  for seed in 0..18 {
    start = two_eruptions(seed, seed % 9)
    both = start.eruptions.map(eruption => eruption.discovery)
    for wanted in [both, both.reversed()] {
      for row in route_rows(lines(start, no_plans, wanted)) {
        end = fly_row(start, no_plans, row)
        firsts = wanted.flat_map(
          discovery => end.record.firsts.filter(first => first.sample.discovery == discovery)
        )
        expect row.fuel == start.probe(:petrel).fuel - end.probe(:petrel).fuel
        expect row.collect == "{firsts[0].sample.turn}, {firsts[1].sample.turn}"
        expect row.report == "{firsts[0].reported}, {firsts[1].reported}"
        checked += 1
      }
    }
  }

  expect checked >= 36
}

test "in a deal's first races, the routes are the best there are, and Race says what they win" {
  set_time_limit(120s)
  var contested = 0
  for seed in 0..24 {
    dealt = Game.from_seed(seed)
    start = Game.new(dealt.moon, dealt.probes, dealt.eruptions[..[2, 2, 3, 1][seed % 4]])
    plans = Contest.new(dealt).plans
    wanted = start.eruptions.map(eruption => eruption.discovery)

    var shown = List<(Int, Int)>()
    for row in route_rows(lines(start, plans, wanted)) {
      wins = fly_row(start, plans, row).record.firsts.count(first => first.sample.team == :petrel)
      expect (row.race == "first") == (wins == wanted.size)
        and (row.race == "beaten") == (wins == 0)
      if 0 < wins < wanted.size {
        expect row.race == "{wins} of {wanted.size}"
        contested += 1
      }

      shown.push((row.fuel, wins))
    }

    best = unbeaten_outcomes(start, plans, wanted)
    expect (seed, offered_outcomes(start, plans, wanted)) == (seed, best)
    expect (seed, shown) == (seed, best.map(outcome => (outcome.fuel, outcome.wins)))
  }

  expect contested >= 10
}
