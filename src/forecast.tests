import ./fixtures { all_wait, alone, bystander, coast, eruption, play, probe_at, silica_race }
import ./game { Orders }
import ./orbit { Place }

test "the forecast shows who would win a race, and how a burn would change that" {
  start = silica_race(probe_at(3, 5, 2), probe_at(3, 4, 0))
  expect lines(coast(start, 3), []) == [
    "Forecast, if nobody changes orbit",
    "  Turn 4: Skua crosses the outer plume and collects silica.",
    "  Turn 5: Petrel crosses the outer plume and collects silica.",
    "  Turn 10: Petrel is in the window, with nothing new to report.",
    "  Turn 10: Skua is FIRST to report silica (+3), ahead of Petrel.",
  ]
  expect lines(coast(start, 5), [:down, :wait, :up]) == [
    "Forecast, if you fly that and nobody else changes orbit",
    "  Turn 8: Petrel is FIRST to report silica (+3), ahead of Skua.",
  ]
}

test "a forecast follows a burn that's typed for the very last turn" {
  start = alone(probe_at(2, 2, 1), [eruption(:salt, :outer, 0, 0)], moon: 9)
  expect lines(start, List.filled(47, Move.wait) + [:up]).last()
    == "  Turn 48: Petrel is in the window, with nothing new to report."
}

test "the innermost track has no encounters" {
  lost = alone(bystander(), [eruption(:salt, :inner, 1, 9)])
  expect lines(lost, []) == ["Forecast, if nobody changes orbit: no encounters."]
  expect summary(lost) == "If you coast: next plume never, next window never."
}

test "the summary names the turns that plain arithmetic gives" (place: Place) {
  start = alone(probe_at(place.track, place.sector, 0), [eruption(:salt, :inner, 0, 0)], moon: 5)
  speed = [6, 4, 2, 1][place.track - 1]
  var flyby = "never", window = "never"
  for turn in reverse 1..49 {
    sector = (place.sector + speed * turn) % 24
    if place.track is 2 | 3 and sector == (5 + 3 * turn) % 24 { flyby = "on turn {turn}" }
    if place.track is 3 | 4 and sector is 0 | 1 { window = "on turn {turn}" }
  }

  expect summary(start) == "If you coast: next plume {flyby}, next window {window}."
}

test "the forecast's lines are the news that follows, word for word" (
  seed: u16,
  opening: List<Orders>,
) {
  var state = play(Game.from_seed(seed), opening), told = List<Text>()
  foretold = lines(state, [])
  while not state.is_over() {
    state = state.next(all_wait)
    told.append(news.lines(state))
  }

  expect foretold[1..] == told
}

test "the firsts to come are in the order that they're told, which isn't always the record's" {
  var reordered = 0
  for seed in 0..300 {
    (start, courses) = fixtures.crowded(seed)
    (moves, plans) = (courses[0], fixtures.plans_in(courses))
    states = future(start, moves, plans)
    told = states[1..].flat_map(state => news.events(state).filter_map(event => {
      if event is :first(team, discovery, _) { some((state.turn, team, discovery)) } else { none }
    }))

    coming = firsts(start, moves, plans)
    expect coming.map(first => (first.reported, first.sample.team, first.sample.discovery)) == told
    if not states[states.size - 1].record.firsts.ends_with(coming) { reordered += 1 }
  }

  expect reordered > 0
}
