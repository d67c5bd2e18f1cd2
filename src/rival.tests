import ./fixtures { alone, bystander, coast, eruption, probe_at }
import ./orbit { Fuel }
import ./record { Sample }

// Skua has just collected silica, and would report it on turn 10 by coasting.
fn after_flyby(fuel: Fuel) -> Game {
  probes = [bystander(), probe_at(3, 5, fuel), bystander()]
  coast(Game.new(0, probes, [eruption(:silica, :outer, 5, 5)]), 5)
}

fn threat(reported: Turn) -> First {
  First { sample: Sample { team: :petrel, discovery: :silica, turn: 4 }, reported }
}

fn waits(turns: Size) -> List<Move> { List.filled(turns, Move.wait) }

test "a rival saves its fuel when nobody is racing it" {
  expect choose_plan(after_flyby(8), :skua, [], []) == waits(5)
}

test "a rival burns fuel to get just ahead" {
  expect choose_plan(after_flyby(2), :skua, waits(5), [threat(10)]) == [:down, :wait, :up]
}

test "a rival gives up a race that it can't afford or can't win" {
  expect choose_plan(after_flyby(1), :skua, waits(5), [threat(10)]).is_empty()
  expect choose_plan(after_flyby(8), :skua, [:down, :wait, :up], [threat(6)]).is_empty()
}

test "a rival plans many turns ahead, and spends its last fuel on the better prize" {
  eruptions = [eruption(:salt, :inner, 3, 3), eruption(:phosphate, :inner, 15, 15)]
  start = Game.new(0, [bystander(), probe_at(3, 21, 2), bystander()], eruptions)
  plan = choose_plan(start, :skua, [], [])
  end = fixtures.play(start, plan.map(move => [:wait, move, :wait]))
  expect end.record.firsts.map(first => first.sample.discovery) == [:phosphate]
}

test "the rivals expect the player to coast, or to make the cheapest report of what's on board" {
  // Petrel collects on turn 3, on a track that has no window.
  start = alone(probe_at(2, 21, 4), [eruption(:salt, :inner, 3, 3)])
  expect likely_moves(start) == List.filled(48, Move.wait)
  expect likely_moves(coast(start, 3)) == [:wait, :wait, :wait, :up, :wait]
}
