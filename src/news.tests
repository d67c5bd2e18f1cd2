import ./fixtures { coast, eruption, probe_at }

// Skua meets the plume on turn 4, Petrel on turn 5 and Fulmar on turn 6.
fn three_flybys() -> Game {
  probes = [probe_at(3, 5, 0), probe_at(3, 4, 0), probe_at(2, 18, 0)]
  Game.new(0, probes, [eruption(:silica, :outer, 1, 9), eruption(:salt, :outer, 5, 5)])
}

test "the news tells of samples, firsts and who was beaten" {
  expect lines(coast(three_flybys(), 3)).is_empty()
  expect lines(coast(three_flybys(), 5))
    == ["  Turn 5: Petrel crosses the outer plume and collects silica and salt."]
  expect lines(coast(three_flybys(), 10)) == [
    "  Turn 10: Petrel is FIRST to report salt (+2).",
    "  Turn 10: Skua is FIRST to report silica (+3), ahead of Petrel.",
  ]
}

test "a rival's empty flyby is an event, but isn't told" {
  expect events(coast(three_flybys(), 6)) == [:flyby(:fulmar, :inner, [])]
  expect lines(coast(three_flybys(), 6)).is_empty()
}

test "a rival's change of orbit is told, and the player's own isn't" {
  start = Game.from_seed(1)
  expect rival_burns(start, start.next([:down, :wait, :wait])).is_empty()
  expect rival_burns(start, start.next([:wait, :down, :up]))
    == ["  Turn 1: Skua drops to track 2.", "  Turn 1: Fulmar climbs to track 4."]
}

test "a turn is final for all who spent fuel on it, or else for all who scored" {
  start = Game.from_seed(1)
  expect why_final(start, start.next([:up, :down, :up]))
    == "Turn 1 is final: Petrel, Skua and Fulmar spent fuel."
  expect why_final(coast(three_flybys(), 9), coast(three_flybys(), 10))
    == "Turn 10 is final: Petrel and Skua scored."

  // Fulmar burns as the other two score.
  probes = [three_flybys().probes[0], three_flybys().probes[1], probe_at(1, 0, 1)]
  before = coast(Game.new(0, probes, three_flybys().eruptions), 9)
  after = before.next([:wait, :wait, :up])
  expect after.record.firsts.size == 2
  expect why_final(before, after) == "Turn 10 is final: Fulmar spent fuel."
}

expect listed(["a", "b", "c"]) == "a, b and c"
