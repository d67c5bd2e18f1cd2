import ./fixtures { bystander, coast, eruption, play, probe_at }
import ./orbit { Fuel }

fn alone(probe: Probe, take eruptions: List<Eruption>) -> Game {
  Game.new(0, [probe, bystander(), bystander()], eruptions)
}

fn fly(start: Game, moves: [Move]) -> Game { play(start, moves.map(move => [move, :wait, :wait])) }

fn search_all(start: Game, turns: Size) -> List<Flight> {
  Mission { team: :petrel, eruptions: start.eruptions }.search(start, turns)
}

test "a probe behind the moon drops down, waits, and climbs to the window" {
  start = alone(probe_at(3, 21, 2), [eruption(:salt, :inner, 3, 3)])
  expect search_all(start, 9)[0].moves == [:down, :wait, :wait, :wait, :wait, :wait, :up, :wait]
}

test "there's no flight if the fuel would only reach the plume" {
  expect search_all(alone(probe_at(3, 21, 1), [eruption(:salt, :inner, 3, 3)]), 48).is_empty()
}

test "a search only keeps flights that beat the competition" {
  start = coast(alone(probe_at(3, 5, 2), [eruption(:silica, :outer, 5, 5)]), 5)
  (sampled, latest) = each((6, 9), (5, 8), (4, 8))
  rival = First { sample: Sample { team: :skua, discovery: :silica, turn: sampled }, reported: 9 }
  mission = Mission { team: :petrel, eruptions: start.eruptions, competition: [rival] }
  expect mission.search(start, 20).map(flight => flight.turn).max() == latest
}

test "the game credits each flight with just the reports that the search promised" {
  dealt = Game.from_seed(each(0..4))
  start = Game.new(dealt.moon, [dealt.probes[0], bystander(), bystander()], dealt.eruptions)
  flights = search_all(start, 16)
  expect flights.size > 0
  for flight in flights {
    end = fly(start, flight.moves)
    expect end.record.firsts == flight.reports and end.probe(:petrel) == flight.probe
  }
}

// Tries every sequence of moves in the real game, and notes the most fuel that's left after each
// set of reports, by the turn of the last one.
fn try_everything(state: Game, turns: Int, edit best: Map<(Int, Int), Int>) {
  if state.record.firsts.last()?.reported == state.turn {
    edit fuel = best.get_or_insert((state.turn, state.record.points(:petrel)), 0)
    fuel = max(fuel, state.probe(:petrel).fuel)
  }

  if turns == 0 or state.is_over() { return }
  for move in Move.all {
    if state.probe(:petrel).refusal(move) is none {
      try_everything(state.next([move, :wait, :wait]), turns - 1, edit best)
    }
  }
}

test "the search finds what trying every sequence of moves finds" {
  probe = probe_at(each(2, 3), each(21, 23, 2), each(2, 4))
  start = alone(probe, [eruption(:salt, :inner, 1, 5), eruption(:silica, :outer, 2, 6)])
  var expected = Map<(Int, Int), Int>(), found = Map<(Int, Int), Int>()
  try_everything(start, 10, edit expected)
  for flight in search_all(start, 10) {
    points = flight.reports.sum(report => report.sample.discovery.points)
    edit fuel = found.get_or_insert((flight.turn, points), 0)
    fuel = max(fuel, flight.probe.fuel)
  }

  expect not expected.is_empty()
  expect found == expected
}
