import ./fixtures { all_wait, alone, bystander, coast, eruption, play, probe_at, silica_race }

fn Game.credits(self) -> Text {
  @record.firsts
    .map(first => {
      "{first.sample.team.name} {first.sample.discovery.name} {first.sample.turn} {first.reported}"
    })
    .join(", ")
}

test "a coasting probe collects in the plume, and scores at the window" {
  // The moon catches up in sector 12 on turn 4, and the probe goes on to sector 0 by turn 10.
  start = alone(probe_at(3, 4, 0), [eruption(:silica, :outer, 4, 4)])
  expect coast(start, 3).record.samples.is_empty()
  expect coast(start, 4).record.samples.size == 1
  expect coast(start, 9).credits() == ""
  expect coast(start, 10).credits() == "petrel silica 4 10"
  expect coast(start, 10).is_over()
}

test "a flyby collects nothing too early, too late or on the wrong side" {
  missed = each(
    eruption(:salt, :outer, 5, 9),
    eruption(:salt, :outer, 1, 3),
    eruption(:salt, :inner, 1, 9),
  )
  start = alone(probe_at(3, 4, 0), [missed])
  expect coast(start, last_turn).record.samples.is_empty()
}

test "a probe that samples later can drop down and report first" {
  start = silica_race(probe_at(3, 5, 2), probe_at(3, 4, 0))
  dash: List<Orders> = [[:down, :wait, :wait], all_wait, [:up, :wait, :wait]]
  expect coast(start, 10).credits() == "skua silica 4 10"
  expect play(coast(start, 5), dash).credits() == "petrel silica 5 8"
}

test "a dead heat goes to the team with fewer points, and then to the first in order" {
  probes = [probe_at(3, 4, 0), probe_at(3, 4, 0), bystander()]
  start = Game.new(0, probes, [eruption(:salt, :outer, 4, 4), eruption(:soda, :outer, 28, 28)])
  end = coast(start, last_turn)
  expect end.credits() == "petrel salt 4 10, skua soda 28 34"
  expect end.leaders() == [:petrel, :skua]
}

test "fuel left decides between teams with the same points" {
  start = Game.new(0, [probe_at(1, 0, 1), probe_at(1, 0, 2), bystander()], [])
  expect start.leaders() == [:skua]
}

test "a seed always deals the same game" (seed: Int) {
  expect Game.from_seed(seed) == Game.from_seed(seed)
}

test "nearby seeds deal different games, and so do their negatives" {
  var deals = List<Game>()
  for seed in -20..=20 { deals.push_unique(Game.from_seed(seed)) }
  expect deals.size == 41
}

// The model keeps plain numbers, and follows the spec's words with none of the game's functions.
test "credits match a simple model" (seed: u16, wishes: List<Orders>) {
  var state = Game.from_seed(seed)
  var tracks = [3, 3, 3], sectors = state.probes.map(probe => Int(probe.place.sector))
  var fuel = [8, 8, 8], points = [0, 0, 0], moon = Int(state.moon)
  var collected = Map<(Text, Int), Int>(), credited = Map<Text, (Int, Int)>()

  for turn in 1..=48 {
    if state.is_over() { break }

    // Starting each probe's catch-up keeps most runs from missing the plume altogether.
    orders: Orders = if turn == 1 {
      [:down, :down, :down]
    } else {
      wishes.get(turn / 2) else all_wait
    }

    state = play(state, [if turn % 2 == 1 { orders } else { all_wait }])
    moon = (moon + 3) % 24
    for i in 0..3 {
      wanted = tracks[i] + if turn % 2 == 1 { orders[i].climb } else { 0 }
      if wanted != tracks[i] and 1 <= wanted <= 4 and fuel[i] > 0 {
        tracks[i] = wanted
        fuel[i] -= 1
      }

      sectors[i] = (sectors[i] + [6, 4, 2, 1][tracks[i] - 1]) % 24
      expect state.probes[i] == probe_at(tracks[i], sectors[i], fuel[i])
    }

    points_before = points
    for spray in state.eruptions {
      name: Text = spray.discovery.name
      if credited.has(name) { continue }
      var senders = List<(Int, Int)>()
      for i in 0..3 {
        if collected.get((name, i)) is some(priority) {
          if tracks[i] >= 3 and sectors[i] <= 1 { senders.push((priority, i)) }
        } else if sectors[i] == moon
            and tracks[i] == spray.side.track
            and spray.from <= turn <= spray.through {
          collected[(name, i)] = turn * 100 + points_before[i]
        }
      }

      if senders.min() is some((_, winner)) {
        credited[name] = (winner, turn)
        points[winner] += spray.discovery.points
      }
    }
  }

  expect state.record.firsts.size == credited.size
  for first in state.record.firsts {
    expect credited.get(first.sample.discovery.name) == (Int(first.sample.team), first.reported)
  }

  for team in Team.all { expect state.record.points(team) == points[Int(team)] }
}
