import ./game { Game }
import ./printed { moves_in }

// Flies a line from the start of a deal, and returns the first turn that brings a warning, with
// what's said.
fn first_warnings(seed: Int, typed: Str) -> (Int, List<Text>)? {
  moves = moves_in(typed)
  var contest = Contest.new(Game.from_seed(seed))
  for at, move in moves {
    before = copy contest
    contest.play(move)
    told = due(before, contest, moves[at..], []).flat_map(warning => lines(contest, warning))
    if not told.is_empty() { return (contest.state.turn, told) }
  }

  none
}

test "a warning names the rival and its turn, and the cheapest route that still wins" {
  expect first_warnings(32, "down wait 8 up")
    == (
      2,
      [
        "Warning: Fulmar now plans to report phosphate on turn 10.",
        "  Winning route, for 3 fuel: wait 3 down wait up up",
      ],
    )
}

test "a sample on board is warned of, even if the line ends before its report" {
  expect first_warnings(7, each("down wait 5 up wait 6", "down wait 5 up"))
    == (
      7,
      [
        "Warning: Skua now plans to report ammonia on turn 11.",
        "  No route wins if the rivals keep to their plans.",
      ],
    )
}

test "each first that slips on a turn has its own warning" {
  expect first_warnings(15, "wait down wait 7 up wait")
    == (
      7,
      [
        "Warning: Skua now plans to report silica on turn 10.",
        "  Winning route, for 3 fuel: down up up",
        "Warning: Skua now plans to report salt on turn 10.",
        "  Winning route, for 3 fuel: down up up",
      ],
    )
}

test "a slip is silent if Petrel would only have coasted into it after the line" {
  // Methane slips on turn 1. Petrel would have reported it on turn 46.
  expect first_warnings(19, "down wait 7 up wait")
    == (
      5,
      [
        "Warning: Fulmar now plans to report organics on turn 9.",
        "  Winning route, for 3 fuel: wait down up up",
      ],
    )

  // A line that ends on turn 45 is first warned of hydrogen, and one that ends on 46 of methane.
  expect first_warnings(19, "down wait 7 up wait 36")?.0 == 4
  expect first_warnings(19, "down wait 7 up wait 37")?.0 == 1
}

test "there's no warning if nothing slips" {
  expect first_warnings(7, "down up down up down up down up") is none
}
