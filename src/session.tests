// Tests of the commands that show something, and of follow. The helpers come first, and
// flying.tests and undo.tests use them too.
import ./fixtures { alone, eruption, probe_at, silica_race, without_rivals }
import ./printed { RouteRow, advice_rows, alerts, firsts_of, route_rows, turn_news }

const overview_after_first_race = """
  After turn 13 of 48
  sector  0  1  2  3  4  5  6  7  8  9 10 11 12 13 14 15 16 17 18 19 20 21 22 23
  1 (+6)  .  .  .  .  .  .  .  .  .  .  .  .  .  .  .  .  .  .  .  .  .  .  .  .
  2 (+4)  .  .  .  .  .  .  .  *  S  .  .  .  .  .  .  .  .  .  .  .  .  .  .  .
    (+3)                       E
  3 (+2)  =  P  .  .  .  .  .  *  .  .  .  .  .  .  .  F  .  .  .  .  .  .  .  .
  4 (+1)  =  =  .  .  .  .  .  .  .  .  .  .  .  .  .  .  .  .  .  .  .  .  .  .

    Probe         Points  Fuel  Carrying
    Petrel (you)       0     6  -
    Skua               6     3  soda
    Fulmar             0     8  -

    Discovery  Points  Where    Turns
    soda            2  track 2  12-16  erupting now
    methane         3  track 3  15-19
    argon           2  track 2  18-22
    hydrogen        4  track 2  23-28

  If you coast: next plume on turn 31, next window on turn 25.
  """

const firsts_after_first_race = """
  Record of firsts
    Turn  Probe  Discovery  Points  What it shows
      11  Skua   ammonia         3  the ocean has its own antifreeze
      11  Skua   silica          3  there are hot vents on the sea floor
  """

// Types the first line of a new game.
fn opening(seed: Int, line: Str) -> (Session, List<Text>) {
  var session = Session.new(Game.from_seed(seed))
  told = session.respond(line)
  (session, told)
}

// Petrel has no rivals, and would collect silica on turn 4 and report it on turn 10 by coasting.
fn near_silica(fuel: orbit.Fuel) -> Session {
  Session.new(alone(probe_at(3, 4, fuel), [eruption(:silica, :outer, 1, 9)]))
}

// Petrel collects silica on turn 4 and Skua on turn 5. Skua then plans a dash for the window.
fn after_both_flybys() -> Session {
  var session = Session.new(silica_race(probe_at(3, 4, 4), probe_at(3, 5, 2)))
  _ = session.respond("wait 5")
  session
}

// Skua beats Petrel to ammonia, and then goes on. This has the answer to the last line too.
fn after_first_race() -> (Session, List<Text>) {
  var session = Session.new(Game.from_seed(7))
  _ = session.respond("down wait 5 up")
  told = session.respond("wait 6")
  (session, told)
}

// The rows that `route` prints. One is marked "first" just if `plans` has its moves win every race.
fn Session.checked_routes(edit self, names: Str) -> List<RouteRow> {
  rows = route_rows(@respond("route {names}"))
  for row in rows {
    won = firsts_of(@respond("plans {row.moves}"), :petrel)
    expect (row.race == "first") == names.words().all(name => won.any(first => first.1 == name))
  }

  rows
}

fn without_moves(rows: [RouteRow]) -> List<Text> {
  rows.map(row => "{row.fuel} | {row.collect} | {row.report} | {row.race}")
}

// --- Any line ---

test "any line gets an answer" (line: Text) {
  var session = near_silica(2)
  expect not session.respond(line).is_empty()
}

test "looking takes no turn" {
  var session = near_silica(2)
  expect not session.respond(
    each(
      "",
      "board",
      "map",
      "spray",
      "firsts",
      "help",
      "forecast down up",
      "plans up",
      "route silica",
      "advise",
    )
  ).is_empty()
  expect session == near_silica(2)
}

test "a lone u changes nothing, and keeps any held moves" {
  start = opening(7, each("board", "down wait 5 up wait 6")).0
  var session = copy start
  expect session.respond("u") == ["Type up to climb, or undo to take back a turn."]
  expect session == start
}

// --- Screens ---

test "a game opens with the map, the help and the board" {
  var session = Session.new(Game.from_seed(7))
  greeting = session.greeting()
  expect greeting
    == session.respond("map") + [""] + session.respond("help") + session.respond("board")
  expect greeting.has("At the start")
  expect greeting.last() == "If you coast: next plume on turn 19, next window on turn 7."
}

test "moves are answered with each turn's news, and then the board and a one-line forecast" {
  (session, told) = after_first_race()
  expect told[..8] == [
    "  Turn 8: Skua drops to track 2.",
    "  Turn 8: Skua crosses the inner plume and collects silica.",
    "  Turn 10: Skua climbs to track 3.",
    "  Turn 11: Skua is FIRST to report ammonia (+3), ahead of Petrel.",
    "  Turn 11: Skua is FIRST to report silica (+3).",
    "  Turn 12: Skua drops to track 2.",
    "  Turn 12: Skua crosses the inner plume and collects soda.",
    "  Turn 13: Petrel is in the window, with nothing new to report.",
  ]
  expect told[8..].join("\n") == "\n{overview_after_first_race}"
  expect session.prompt().starts_with("Your move for turn 14?")
}

test "each command shows what it names" {
  var session = after_first_race().0
  expect session.respond("board").join("\n") == "\n{overview_after_first_race}"
  expect session.respond("firsts").join("\n") == firsts_after_first_race
  expect session.respond("map") == board.map(session.contest.state)
  expect session.respond("help") == help.lines()
  expect session.respond("route") == ["Name a discovery or several, as in: route salt silica"]
  expect session.respond("spray") == [
    "  Discovery  Points  Where    Turns",
    "  soda            2  track 2  12-16  erupting now",
    "  methane         3  track 3  15-19",
    "  argon           2  track 2  18-22",
    "  hydrogen        4  track 2  23-28",
    "  salt            2  track 2  28-34",
    "  cyanide         4  track 3  30-35",
    "  organics        5  track 3  35-41",
    "  phosphate       6  track 3  38-42",
  ]
}

test "leaving shows the record of firsts and the scores" {
  var session = after_first_race().0
  expect session.respond("quit").join("\n") == """

    You leave after turn 13 of 48.
    {firsts_after_first_race}

      Probe         Points  Fuel  Carrying
      Petrel (you)       0     6  -
      Skua               6     3  soda
      Fulmar             0     8  -
    """
  expect session.is_finished()
}

// --- Forecasts and plans ---

test "a forecast tries out the moves that were typed, and leaves out the rivals' burns" {
  var session = after_both_flybys()
  expect session.respond("forecast") == [
    "Forecast, if nobody changes orbit",
    "  Turn 10: Petrel is FIRST to report silica (+3), ahead of Skua.",
  ]
  expect session.respond("forecast up") == [
    "Forecast, if you fly that and nobody else changes orbit",
    "  Turn 10: Skua is FIRST to report silica (+3), ahead of Petrel.",
  ]
}

test "moves that only wait are forecast and planned as a coast" {
  var session = Session.new(Game.from_seed(7))
  expect session.respond("forecast wait 3") == session.respond("forecast")
  expect session.respond("forecast")[0] == "Forecast, if nobody changes orbit"
  expect session.respond("plans wait 3") == session.respond("plans")
  expect session.respond("plans")[3] == "If you coast and they keep to their plans"
}

test "against live rivals, a forecast holds until the news tells of a change of orbit" {
  var session = Session.new(Game.from_seed(each(1, 10))), checked = 0
  var foretold = session.respond("forecast")
  while not session.is_finished() {
    prefix = "  Turn {session.contest.state.turn + 1}:"
    told = session.respond("wait").filter(line => line.starts_with(prefix))
    if not told.any(line => line.contains(" to track ")) {
      expect told == foretold.filter(line => line.starts_with(prefix))
      checked += told.size
    } else if not session.is_finished() {
      foretold = session.respond("forecast")
    }
  }

  expect checked > 5
}

test "a forecast of some moves is the news that flying them brings" (
  seed: u16,
  wishes: List<Move>,
) {
  var session = Session.new(without_rivals(Game.from_seed(seed))), moves: List<Move> = [:down]
  for wish in wishes.first_items(plume.last_turn) {
    moves.push(if session.refusal(moves + [wish]) is none { wish } else { :wait })
  }

  typed = command.spell(moves)
  foretold = session.respond("forecast {typed}")
  expect foretold[1..] == turn_news(session.respond("{typed} wait 48"))
}

test "plans shows a rival's dash for the window, and how the player could answer it" {
  var session = after_both_flybys()
  expect session.respond("plans") == [
    "Skua's plan, for 2 fuel: down wait up",
    "Fulmar has no plan, and will coast.",
    "",
    "If you coast and they keep to their plans",
    "  Turn 8: Skua is FIRST to report silica (+3), ahead of Petrel.",
  ]
  expect session.respond("plans down wait up")[3..] == [
    "If you fly that and they keep to their plans",
    "  Turn 6: Petrel crosses the inner plume and collects nothing new.",
    "  Turn 8: Petrel crosses the outer plume and collects nothing new.",
    "  Turn 8: Petrel is FIRST to report silica (+3), ahead of Skua.",
  ]
}

test "plans follows both rivals' burns" {
  var session = Session.new(Game.from_seed(3))
  expect session.respond("plans")[..9] == [
    "Skua's plan, for 6 fuel: down wait 3 up wait 2 down wait 6 up wait up down wait",
    "Fulmar's plan, for 2 fuel: wait 2 down wait 6 up wait",
    "",
    "If you coast and they keep to their plans",
    "  Turn 5: Skua crosses the outer plume and collects hydrogen.",
    "  Turn 7: Petrel is in the window, with nothing new to report.",
    "  Turn 8: Fulmar crosses the inner plume and collects cyanide.",
    "  Turn 9: Skua crosses the inner plume and collects cyanide.",
    "  Turn 10: Fulmar crosses the outer plume and collects argon.",
  ]
}

// --- Routes ---

test "a route's race is against the burns that the rivals plan" {
  var session = after_both_flybys()
  expect session.respond("route silica") == [
    "Routes to silica, if the rivals keep to their plans",
    "  Fuel  Collect  Report  Race    Moves to type",
    "     0        4      10  beaten  wait 5",
    "     2        4       8  first   down wait up",
  ]
}

test "route shows a win by a dead heat, in place of a loss for the same fuel" {
  var session = opening(340, "wait 7").0
  expect without_moves(session.checked_routes("phosphate")) == ["2 | 23 | 27 | first"]

  session = Session.new(Game.from_seed(36))
  expect without_moves(session.checked_routes("salt"))
    == ["2 | 42 | 43 | first", "4 | 40 | 43 | first"]
}

test "route shows a dearer way to win a dead heat for one of several names" {
  var session = opening(242, "down wait 3").0
  expect without_moves(session.checked_routes("silica ammonia")) == [
    "1 | 23, 23 | 24, 24 | 1 of 2",
    "3 | 23, 19 | 24, 24 | 1 of 2",
    "5 | 23, 19 | 24, 24 | first",
  ]
}

// --- Advice, and following it ---

test "with nothing to be won, the advice says so" {
  var session = Session.new(Game.from_seed(7))
  expect alerts(session.respond("down up down up down up down up")).is_empty()
  expect session.contest.state.turn == 8
  expect session.respond("advise")
    == ["No flight adds points by turn 32, if the rivals keep to their plans."]
}

test "plans, given a row's moves, shows just that row's firsts and points by its turn" {
  set_time_limit(120s)
  var checked = 0
  for seed in 0..12 {
    var session = Session.new(Game.from_seed(seed))
    for move in [Move.down] + List.filled(seed * 2, Move.wait) { session.contest.play(move) }
    for row in advice_rows(session.respond("advise")) {
      moves = printed.moves_in(row.moves)
      turn = session.contest.state.turn + moves.size
      won = firsts_of(session.respond("plans {row.moves}"), :petrel).filter(told => told.0 <= turn)
      names = news.listed(won.map(told => told.1[..]))
      points = won.sum(told => told.2)
      expect row.summary == "  {orbit.fuel_for(moves)} fuel, +{points} by turn {turn}: {names}"
      checked += 1
    }
  }

  expect checked >= 24
}

test "the README's first flight wins a first with no warning, and so does its route" {
  var session = Session.new(Game.from_seed(7))
  expect session.respond("advise")[..3] == [
    "Advice up to turn 24, if the rivals keep to their plans",
    "  2 fuel, +3 by turn 11: silica",
    "    wait 2 down wait 7 up",
  ]

  told = session.respond("follow 2")
  expect told
    == [
      "Flying: wait 2 down wait 7 up",
      "  Turn 1: Skua drops to track 2.",
      "  Turn 6: Skua climbs to track 3.",
      "  Turn 6: Skua crosses the outer plume and collects ammonia.",
      "  Turn 9: Petrel crosses the inner plume and collects silica.",
      "  Turn 10: Skua drops to track 2.",
      "  Turn 11: Petrel crosses the outer plume and collects nothing new.",
      "  Turn 11: Petrel is FIRST to report silica (+3).",
    ] + session.respond("board")
  expect told.has("  Petrel (you)       3     6  -")

  expect session.respond("route soda") == [
    "Routes to soda, if the rivals keep to their plans",
    "  Fuel  Collect  Report  Race   Moves to type",
    "     2       13      18  first  wait down wait 4 up",
    "     4       13      17  first  wait down down wait up up",
  ]
  flown = session.respond("wait down wait 4 up")
  expect alerts(flown).is_empty() and firsts_of(flown, :petrel) == [(18, "soda", 2)]
}

test "follow changes nothing unless it's given the fuel of a row" {
  var session = Session.new(Game.from_seed(2))
  expect session.respond("follow {each("3", "x", "", "0", "-2", "9")}")
    == ["Give the fuel of a row that advise shows."]
  expect session.respond("go") == ["No moves are waiting."]
  expect session == Session.new(Game.from_seed(2))
  expect session.prompt().starts_with("Your move for turn 1?")
}

test "a row that's followed can be stopped by a warning" {
  (session, told) = opening(4, "follow 0")
  expect told[0] == "Flying: wait 23" and session.contest.state.turn == 1
  [warning, route, stop] = alerts(told) else panic("there should be one warning")
  expect warning == "Warning: Skua now plans to report soda on turn 22."
  expect route.starts_with("  Winning route, for 4 fuel: ")
  expect stop == "Stopped. Type go to fly the rest: wait 22"
}

test "following a row is the same as typing its moves, even with others held" {
  set_time_limit(120s)
  start = opening(each(4, 7), each("board", "down wait 5 up wait 6")).0
  var looking = copy start
  rows = advice_rows(looking.respond("advise"))
  expect not rows.is_empty()
  for row in rows {
    var followed = copy start, typed = copy start
    expect followed.respond("follow {row.fuel}")
      == ["Flying: {row.moves}"] + typed.respond(row.moves)
    expect followed == typed
  }
}
