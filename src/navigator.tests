import ./fixtures {
  Courses, alone, coast, crowded, eruption, fly, orders_at, plans_in, probe_at, without_rivals,
}
import ./forecast
import ./orbit { Fuel }

fn search_all(start: Game, turns: Size) -> List<Flight> {
  Mission { team: :petrel, eruptions: start.eruptions }.search(start, turns)
}

test "a probe behind the moon drops down, waits, and climbs to the window" {
  start = alone(probe_at(3, 21, 2), [eruption(:salt, :inner, 3, 3)])
  expect search_all(start, 9)[0].moves == [:down, :wait, :wait, :wait, :wait, :wait, :up, :wait]
}

test "there's no flight if the fuel would only reach the plume" {
  expect search_all(alone(probe_at(3, 21, 1), [eruption(:salt, :inner, 3, 3)]), 48).is_empty()
}

test "a search that needs everything gives up on a flight that has missed something" {
  // Salt is out of reach.
  start = alone(probe_at(3, 5, 0), [eruption(:silica, :outer, 5, 5), eruption(:salt, :inner, 7, 9)])
  expect not search_all(start, 48).is_empty()
  expect Mission { team: :petrel, eruptions: start.eruptions, needs_all: true }.search(start, 48)
    .is_empty()
}

test "a search only keeps flights that beat the competition" {
  start = coast(alone(probe_at(3, 5, 2), [eruption(:silica, :outer, 5, 5)]), 5)
  (sampled, latest) = each((6, 9), (5, 8), (4, 8))
  rival = First { sample: Sample { team: :skua, discovery: :silica, turn: sampled }, reported: 9 }
  mission = Mission { team: :petrel, eruptions: start.eruptions, competition: [rival] }
  expect mission.search(start, 20).map(flight => flight.turn).max() == latest
}

test "the game credits each flight with just the reports that the search promised" {
  start = without_rivals(Game.from_seed(each(0..4)))
  flights = search_all(start, 16)
  expect flights.size > 0
  for flight in flights {
    end = fly(start, flight.moves)
    expect end.record.firsts == flight.reports and end.probe(:petrel) == flight.probe
  }
}

// Tries every sequence of moves in the real game, and notes the most fuel that's left after each
// set of reports, by the turn of the last one.
fn try_everything(state: Game, turns: Int, edit best: Map<(Int, Int), Int>) {
  if state.record.firsts.last()?.reported == state.turn {
    edit fuel = best.get_or_insert((state.turn, state.record.points(:petrel)), 0)
    fuel = max(fuel, state.probe(:petrel).fuel)
  }

  if turns == 0 or state.is_over() { return }
  for move in Move.all {
    if state.probe(:petrel).refusal(move) is none {
      try_everything(state.next([move, :wait, :wait]), turns - 1, edit best)
    }
  }
}

test "the search finds what trying every sequence of moves finds" {
  probe = probe_at(each(2, 3), each(21, 23, 2), each(2, 4))
  start = alone(probe, [eruption(:salt, :inner, 1, 5), eruption(:silica, :outer, 2, 6)])
  var expected = Map<(Int, Int), Int>(), found = Map<(Int, Int), Int>()
  try_everything(start, 10, edit expected)
  for flight in search_all(start, 10) {
    points = flight.reports.sum(report => report.sample.discovery.points)
    edit fuel = found.get_or_insert((flight.turn, points), 0)
    fuel = max(fuel, flight.probe.fuel)
  }

  expect not expected.is_empty()
  expect found == expected
}

// The team's mission against the reports that the others' courses would make.
fn against(state: Game, team: Team, courses: Courses) -> Mission {
  competition = Team.all.filter(other => other != team).flat_map(other => {
    Mission.for_everything(state, other).follow(state, courses[Int(other)]).reports
  })

  Mission { ..Mission.for_everything(state, team), competition }
}

// The team's credits since the start, apart from any that took more than timing to settle.
fn clear_wins(start: Game, end: Game, mission: Mission) -> List<First> {
  end.record.firsts[start.record.firsts.size..].filter(first => {
    first.sample.team == mission.team and not mission.competition.any(other => {
      other.sample.discovery == first.sample.discovery
        and other.sample.turn == first.sample.turn
        and other.reported == first.reported
    })
  })
}

test "in mid-game, a flight's reports are the races that the game then gives it" {
  var from_cargo = 0, lost = 0, won_by_sample = 0, tied = 0
  for seed in 0..600 {
    (start, courses) = crowded(seed)
    end = forecast.future(start, courses[0], plans_in(courses)).last()
      else panic("a future is never empty")
    for team in Team.all {
      mission = against(start, team, courses)
      reports = mission.follow(start, courses[Int(team)]).reports
      expect (seed, reports) == (seed, clear_wins(start, end, mission))

      from_cargo += reports.count(report => report.sample.turn <= start.turn)
      lost += end.record.samples.count(sample => {
        sample.team == team and end.record.firsts.any(first => {
          first.sample.discovery == sample.discovery and first.sample.team != team
        })
      })

      won_by_sample += reports.count(report => mission.competition.any(other => {
        other.sample.discovery == report.sample.discovery and other.reported == report.reported
      }))

      tied += end.record.firsts[start.record.firsts.size..].count(first => {
        first.sample.team == team and not reports.has(first)
      })
    }
  }

  // The games have to keep reaching the cases that this test is for.
  expect from_cargo >= 10 and lost >= 10 and won_by_sample >= 10 and tied >= 10
}

// Like try_everything, but for Skua, while the others fly their courses.
fn try_racing(
  start: Game,
  state: Game,
  courses: Courses,
  mission: Mission,
  edit best: Map<(Int, Int), Int>,
) {
  wins = clear_wins(start, state, mission)
  if wins.last()?.reported == state.turn {
    points = wins.sum(first => first.sample.discovery.points)
    edit fuel = best.get_or_insert((state.turn, points), 0)
    fuel = max(fuel, state.probe(:skua).fuel)
  }

  if state.turn == start.turn + 7 { return }
  var orders = orders_at(courses, state.turn - start.turn)
  for move in Move.all {
    orders[Int(Team.skua)] = move
    if state.allows(orders) {
      try_racing(start, state.next(orders), courses, mission, edit best)
    }
  }
}

test "in mid-game, the search finds the races that trying every sequence of moves wins" {
  var games_with_wins = 0
  for seed in 0..40 {
    (start, courses) = crowded(seed)
    mission = against(start, :skua, courses)
    var expected = Map<(Int, Int), Int>(), found = Map<(Int, Int), Int>()
    try_racing(start, start, courses, mission, edit expected)
    for flight in mission.search(start, 7) {
      points = flight.reports.sum(report => report.sample.discovery.points)
      edit fuel = found.get_or_insert((flight.turn, points), 0)
      fuel = max(fuel, flight.probe.fuel)
    }

    expect (seed, found) == (seed, expected)
    if not expected.is_empty() { games_with_wins += 1 }
  }

  expect games_with_wins >= 10
}
