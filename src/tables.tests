import ./fixtures { alone, bystander, coast, eruption, probe_at }

// Skua wins silica on turn 10, and nobody goes after phosphate.
fn lost_silica() -> Game {
  Game.new(
    0,
    [probe_at(3, 5, 2), probe_at(3, 4, 0), bystander()],
    [eruption(:silica, :outer, 1, 9), eruption(:phosphate, :inner, 12, 16)],
  )
}

test "the teams' table shows only samples that could still score" {
  expect teams(coast(lost_silica(), 5))[1] == "  Petrel (you)       0     2  silica"
  expect teams(coast(lost_silica(), 10)) == [
    "  Probe         Points  Fuel  Carrying",
    "  Petrel (you)       0     2  -",
    "  Skua               3     0  -",
    "  Fulmar             0     0  -",
  ]
}

test "the spray lists what can still be collected" {
  expect spray(coast(lost_silica(), 1), 5) == [
    "  Discovery  Points  Where    Turns",
    "  silica          3  track 3  1-9    erupting now",
    "  phosphate       6  track 2  12-16",
  ]
  expect spray(lost_silica(), 1).size == 2
  expect spray(coast(lost_silica(), 15), 5).size == 2
  expect spray(coast(lost_silica(), 16), 5) == ["  There's nothing more to collect."]
}

test "the record names each first" {
  expect firsts(lost_silica()) == ["Record of firsts: nothing has been reported."]
  expect firsts(coast(lost_silica(), 10)) == [
    "Record of firsts",
    "  Turn  Probe  Discovery  Points  What it shows",
    "    10  Skua   silica          3  there are hot vents on the sea floor",
  ]
}

test "the verdict goes by points, and then by fuel" {
  expect verdict(coast(lost_silica(), 10)) == "Skua wins with 3 points."
  expect verdict(lost_silica()) == "You win with 0 points and the most fuel left."
  expect verdict(Game.from_seed(1)) == "Petrel, Skua and Fulmar tie with 0 points."
}

test "the verdict tells a tie between two from a win on fuel" {
  expect verdict(Game.new(0, [probe_at(1, 0, 1), bystander(), probe_at(1, 0, 1)], []))
    == "Petrel and Fulmar tie with 0 points."

  // Petrel and Skua each win a dead heat, and Fulmar's fuel counts for nothing.
  probes = [probe_at(3, 4, 0), probe_at(3, 4, 1), probe_at(1, 0, 8)]
  start = Game.new(0, probes, [eruption(:salt, :outer, 4, 4), eruption(:soda, :outer, 28, 28)])
  expect verdict(coast(start, 48)) == "Skua wins with 2 points and the most fuel left."
}

test "all of a probe's cargo is shown, and a credited discovery leaves the spray at once" {
  eruptions = [eruption(:silica, :outer, 1, 20), eruption(:salt, :outer, 1, 20)]
  start = alone(probe_at(3, 5, 0), eruptions)
  expect teams(coast(start, 9))[1] == "  Petrel (you)       0     0  silica, salt"
  expect spray(coast(start, 9), 5).size == 3
  expect spray(coast(start, 10), 5) == ["  There's nothing more to collect."]
}
