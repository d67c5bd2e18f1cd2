import ./fixtures { alone, eruption, probe_at, silica_race, without_rivals }
import ./printed {
  RouteRow, advice_rows, alerts, firsts_of, headlines, route_rows, told_firsts, turn_news,
}

fn near_silica(fuel: orbit.Fuel) -> Session {
  Session.new(alone(probe_at(3, 4, fuel), [eruption(:silica, :outer, 1, 9)]))
}

// Petrel collects silica on turn 4 and Skua on turn 5. Skua then plans a dash for the window.
fn after_both_flybys() -> Session {
  var session = Session.new(silica_race(probe_at(3, 4, 4), probe_at(3, 5, 2)))
  _ = session.respond("wait 5")
  session
}

test "a line that can't be flown to its end changes nothing" {
  var session = near_silica(2)
  expect session.respond("down wait up up") == ["You haven't enough fuel for that."]
  expect session.respond("forecast down up up") == ["You haven't enough fuel for that."]
  expect session.respond("plans down up up") == ["You haven't enough fuel for that."]
  expect session.respond("wait up dwon") == ["That isn't a command. Type help for the list."]
  expect session.respond("wait 0") == ["A wait can be from 1 to 48 turns."]
  expect session == near_silica(2)

  session = near_silica(8)
  expect session.respond("up up") == ["That would take you above track 4."]
  expect session.respond("down down down") == ["That would take you below track 1."]
  expect session == near_silica(8)
}

test "looking takes no turn" {
  var session = near_silica(2)
  expect not session.respond(
    each(
      "",
      "board",
      "map",
      "spray",
      "firsts",
      "help",
      "forecast down up",
      "plans up",
      "route silica",
      "advise",
    )
  ).is_empty()
  expect session == near_silica(2)
}

test "the game ends with the last credit, even partway through a line" {
  var session = near_silica(0)
  lines = session.respond("wait 30")
  expect lines[0] == "  Turn 4: Petrel crosses the outer plume and collects silica."
  expect lines[1] == "  Turn 10: Petrel is FIRST to report silica (+3)."
  expect lines[2..] == [
    "",
    "The mission is over.",
    "Record of firsts",
    "  Turn  Probe   Discovery  Points  What it shows",
    "    10  Petrel  silica          3  there are hot vents on the sea floor",
    "",
    "  Probe         Points  Fuel  Carrying",
    "  Petrel (you)       3     0  -",
    "  Skua               0     0  -",
    "  Fulmar             0     0  -",
    "",
    "You win with 3 points.",
  ]
  expect session.is_finished() and session.contest.state.turn == 10
}

test "of two teams that end with the most points, the one with more fuel wins" {
  var session = opening(59, "wait 48").0
  expect session.contest.state.turn == 1
  expect session.respond("go").last_items(4) == [
    "  Skua              16     0  -",
    "  Fulmar            16     2  -",
    "",
    "Fulmar wins with 16 points and the most fuel left.",
  ]
}

test "a rival with fuel beats a player who only coasts" {
  var session = Session.new(silica_race(probe_at(3, 4, 0), probe_at(3, 5, 2)))
  expect session.respond("wait 30").last() == "Skua wins with 3 points."
}

test "plans shows a rival's dash for the window, and how the player could answer it" {
  var session = after_both_flybys()
  expect session.respond("plans") == [
    "Skua's plan, for 2 fuel: down wait up",
    "Fulmar has no plan, and will coast.",
    "",
    "If you coast and they keep to their plans",
    "  Turn 8: Skua is FIRST to report silica (+3), ahead of Petrel.",
  ]
  expect session.respond("plans down wait up")[3..] == [
    "If you fly that and they keep to their plans",
    "  Turn 6: Petrel crosses the inner plume and collects nothing new.",
    "  Turn 8: Petrel crosses the outer plume and collects nothing new.",
    "  Turn 8: Petrel is FIRST to report silica (+3), ahead of Skua.",
  ]
}

test "plans follows both rivals' burns" {
  var session = Session.new(Game.from_seed(3))
  expect session.respond("plans")[..9] == [
    "Skua's plan, for 6 fuel: down wait 3 up wait 2 down wait 6 up wait up down wait",
    "Fulmar's plan, for 2 fuel: wait 2 down wait 6 up wait",
    "",
    "If you coast and they keep to their plans",
    "  Turn 5: Skua crosses the outer plume and collects hydrogen.",
    "  Turn 7: Petrel is in the window, with nothing new to report.",
    "  Turn 8: Fulmar crosses the inner plume and collects cyanide.",
    "  Turn 9: Skua crosses the inner plume and collects cyanide.",
    "  Turn 10: Fulmar crosses the outer plume and collects argon.",
  ]
}

test "moves that only wait are forecast and planned as a coast" {
  var session = Session.new(Game.from_seed(7))
  expect session.respond("forecast wait 3") == session.respond("forecast")
  expect session.respond("forecast")[0] == "Forecast, if nobody changes orbit"
  expect session.respond("plans wait 3") == session.respond("plans")
  expect session.respond("plans")[3] == "If you coast and they keep to their plans"
}

test "a forecast tries out the moves that were typed, and leaves out the rivals' burns" {
  var session = after_both_flybys()
  expect session.respond("forecast") == [
    "Forecast, if nobody changes orbit",
    "  Turn 10: Petrel is FIRST to report silica (+3), ahead of Skua.",
  ]
  expect session.respond("forecast up") == [
    "Forecast, if you fly that and nobody else changes orbit",
    "  Turn 10: Skua is FIRST to report silica (+3), ahead of Petrel.",
  ]
}

test "a route's race is against the burns that the rivals plan" {
  var session = after_both_flybys()
  expect session.respond("route silica") == [
    "Routes to silica, if the rivals keep to their plans",
    "  Fuel  Collect  Report  Race    Moves to type",
    "     0        4      10  beaten  wait 5",
    "     2        4       8  first   down wait up",
  ]
}

test "against live rivals, a forecast holds until the news tells of a change of orbit" {
  var session = Session.new(Game.from_seed(each(1, 10))), checked = 0
  var foretold = session.respond("forecast")
  while not session.is_finished() {
    prefix = "  Turn {session.contest.state.turn + 1}:"
    told = session.respond("wait").filter(line => line.starts_with(prefix))
    if not told.any(line => line.contains(" to track ")) {
      expect told == foretold.filter(line => line.starts_with(prefix))
      checked += told.size
    } else if not session.is_finished() {
      foretold = session.respond("forecast")
    }
  }

  expect checked > 5
}

test "a forecast of some moves is the news that flying them brings" (
  seed: u16,
  wishes: List<Move>,
) {
  var session = Session.new(without_rivals(Game.from_seed(seed))), moves: List<Move> = [:down]
  for wish in wishes.first_items(plume.last_turn) {
    moves.push(if session.refusal(moves + [wish]) is none { wish } else { :wait })
  }

  typed = command.spell(moves)
  foretold = session.respond("forecast {typed}")
  expect foretold[1..] == turn_news(session.respond("{typed} wait 48"))
}

// This is the game of the README's example. Skua beats Petrel to ammonia, and then goes on.
fn after_first_race() -> (Session, List<Text>) {
  var session = Session.new(Game.from_seed(7))
  _ = session.respond("down wait 5 up")
  told = session.respond("wait 6")
  (session, told)
}

const overview_after_first_race = """
  After turn 13 of 48
  sector  0  1  2  3  4  5  6  7  8  9 10 11 12 13 14 15 16 17 18 19 20 21 22 23
  1 (+6)  .  .  .  .  .  .  .  .  .  .  .  .  .  .  .  .  .  .  .  .  .  .  .  .
  2 (+4)  .  .  .  .  .  .  .  *  S  .  .  .  .  .  .  .  .  .  .  .  .  .  .  .
    (+3)                       E
  3 (+2)  =  P  .  .  .  .  .  *  .  .  .  .  .  .  .  F  .  .  .  .  .  .  .  .
  4 (+1)  =  =  .  .  .  .  .  .  .  .  .  .  .  .  .  .  .  .  .  .  .  .  .  .

    Probe         Points  Fuel  Carrying
    Petrel (you)       0     6  -
    Skua               6     3  soda
    Fulmar             0     8  -

    Discovery  Points  Where    Turns
    soda            2  track 2  12-16  erupting now
    methane         3  track 3  15-19
    argon           2  track 2  18-22
    hydrogen        4  track 2  23-28

  If you coast: next plume on turn 31, next window on turn 25.
  """

const firsts_after_first_race = """
  Record of firsts
    Turn  Probe  Discovery  Points  What it shows
      11  Skua   ammonia         3  the ocean has its own antifreeze
      11  Skua   silica          3  there are hot vents on the sea floor
  """

test "moves are answered with each turn's news, and then the board and a one-line forecast" {
  (session, told) = after_first_race()
  expect told[..8] == [
    "  Turn 8: Skua drops to track 2.",
    "  Turn 8: Skua crosses the inner plume and collects silica.",
    "  Turn 10: Skua climbs to track 3.",
    "  Turn 11: Skua is FIRST to report ammonia (+3), ahead of Petrel.",
    "  Turn 11: Skua is FIRST to report silica (+3).",
    "  Turn 12: Skua drops to track 2.",
    "  Turn 12: Skua crosses the inner plume and collects soda.",
    "  Turn 13: Petrel is in the window, with nothing new to report.",
  ]
  expect told[8..].join("\n") == "\n{overview_after_first_race}"
  expect session.prompt().starts_with("Your move for turn 14?")
}

test "each command shows what it names" {
  var session = after_first_race().0
  expect session.respond("board").join("\n") == "\n{overview_after_first_race}"
  expect session.respond("firsts").join("\n") == firsts_after_first_race
  expect session.respond("map") == board.map(session.contest.state)
  expect session.respond("help") == help.lines()
  expect session.respond("route") == ["Name a discovery or several, as in: route salt silica"]
  expect session.respond("spray") == [
    "  Discovery  Points  Where    Turns",
    "  soda            2  track 2  12-16  erupting now",
    "  methane         3  track 3  15-19",
    "  argon           2  track 2  18-22",
    "  hydrogen        4  track 2  23-28",
    "  salt            2  track 2  28-34",
    "  cyanide         4  track 3  30-35",
    "  organics        5  track 3  35-41",
    "  phosphate       6  track 3  38-42",
  ]
}

test "a game opens with the map, the help and the board" {
  var session = Session.new(Game.from_seed(7))
  greeting = session.greeting()
  expect greeting
    == session.respond("map") + [""] + session.respond("help") + session.respond("board")
  expect greeting.has("At the start")
  expect greeting.last() == "If you coast: next plume on turn 19, next window on turn 7."
}

test "leaving shows the record of firsts and the scores" {
  var session = after_first_race().0
  expect session.respond("quit").join("\n") == """

    You leave after turn 13 of 48.
    {firsts_after_first_race}

      Probe         Points  Fuel  Carrying
      Petrel (you)       0     6  -
      Skua               6     3  soda
      Fulmar             0     8  -
    """
  expect session.is_finished()
}

test "with nothing to be won, the advice says so" {
  var session = Session.new(Game.from_seed(7))
  expect alerts(session.respond("down up down up down up down up")).is_empty()
  expect session.contest.state.turn == 8
  expect session.respond("advise")
    == ["No flight adds points by turn 32, if the rivals keep to their plans."]
}

test "plans, given a row's moves, shows just that row's firsts and points by its turn" {
  set_time_limit(120s)
  var checked = 0
  for seed in 0..12 {
    var session = Session.new(Game.from_seed(seed))
    for move in [Move.down] + List.filled(seed * 2, Move.wait) { session.contest.play(move) }
    for row in advice_rows(session.respond("advise")) {
      moves = printed.moves_in(row.moves)
      turn = session.contest.state.turn + moves.size
      won = firsts_of(session.respond("plans {row.moves}"), :petrel).filter(told => told.0 <= turn)
      names = news.listed(won.map(told => told.1[..]))
      points = won.sum(told => told.2)
      expect row.summary == "  {orbit.fuel_for(moves)} fuel, +{points} by turn {turn}: {names}"
      checked += 1
    }
  }

  expect checked >= 24
}

test "a warning follows the turn's news, and comes before the board" {
  var session = Session.new(Game.from_seed(7))
  told = session.respond("down wait 5 up")
  expect told.join("\n").ends_with("""
      Turn 7: Petrel crosses the outer plume and collects ammonia.
    Warning: Skua now plans to report ammonia on turn 11.
      No route wins if the rivals keep to their plans.
    {session.respond("board").join("\n")}
    """)
}

// Types the first line of a new game.
fn opening(seed: Int, line: Str) -> (Session, List<Text>) {
  var session = Session.new(Game.from_seed(seed))
  told = session.respond(line)
  (session, told)
}

test "a warning stops the line, and go flies the rest" {
  (stopped, told) = opening(7, "down wait 5 up wait 6")
  var session = stopped
  expect told[5..]
    == [
      "Warning: Skua now plans to report ammonia on turn 11.",
      "  No route wins if the rivals keep to their plans.",
      "Stopped. Type go to fly the rest: wait 6",
    ] + session.respond("board")
  expect session.contest.state.turn == 7
  expect session.respond("up up") == ["That would take you above track 4."]

  advised = session.respond("advise")
  expect advised[0] == "Advice up to turn 31, if the rivals keep to their plans"
  expect advice_rows(advised).map(row => row.gain)
    == ["  2 fuel, +4 by turn 27", "  4 fuel, +6 by turn 27", "  6 fuel, +7 by turn 19"]

  resumed = session.respond("go")
  expect alerts(resumed).is_empty() and session.contest.state.turn == 13
  expect (session, resumed) == after_first_race()
}

test "nothing is held at the start, or after a warning on a line's last move" {
  var session = opening(7, each("board", "down wait 5 up")).0
  before = copy session
  expect session.respond("go") == ["No moves are waiting."]
  expect session == before
}

test "held moves outlast a refusal, a mistake or a look, and only go uses them" {
  stopped = opening(32, "down wait 8 up").0
  var session = copy stopped, unheld = opening(32, "down wait").0
  line = each("down down", "wait 0", "go on", "", "plans", "forecast", "advise", "follow 9", "h")
  expect session.respond(line) == unheld.respond(line)
  expect session == stopped and session.held is not none
}

test "flying the winning route discards the held moves" {
  (stopped, told) = opening(32, "down wait 8 up")
  expect alerts(told)[2..] == ["Stopped. Type go to fly the rest: wait 7 up"]
  expect stopped.contest.state.turn == 2

  var session = stopped
  flown = session.respond("wait 3 down wait up up")
  expect alerts(flown).is_empty() and firsts_of(flown, :petrel) == [(9, "phosphate", 6)]
  expect session.contest.state.turn == 9 and session.contest.state.probe(:petrel).fuel == 4
  expect session.respond("go") == ["No moves are waiting."]
}

test "two warnings on one turn stop the line once" {
  (stopped, told) = opening(15, "wait down wait 7 up wait")
  expect alerts(told)[4..] == ["Stopped. Type go to fly the rest: wait 2 up wait"]
  expect stopped.contest.state.turn == 7

  var session = stopped
  expect firsts_of(session.respond("down up up"), :petrel) == [(10, "silica", 3), (10, "salt", 2)]
}

test "a silent slip doesn't stop the line" {
  (session, told) = opening(19, "down wait 7 up wait")
  expect alerts(told)[2..] == ["Stopped. Type go to fly the rest: wait 3 up wait"]
  expect session.contest.state.turn == 5
}

test "following the first row of advice wins a first, with no warning" {
  var session = Session.new(Game.from_seed(7))
  expect session.respond("advise")[1..3]
    == ["  2 fuel, +3 by turn 11: silica", "    wait 2 down wait 7 up"]

  told = session.respond("follow 2")
  expect told[0] == "Flying: wait 2 down wait 7 up" and alerts(told).is_empty()
  expect told.has("  Turn 9: Petrel crosses the inner plume and collects silica.")
  expect told.has("  Turn 11: Petrel is FIRST to report silica (+3).")
  expect told.has("  Petrel (you)       3     6  -")
}

test "follow changes nothing unless it's given the fuel of a row" {
  var session = Session.new(Game.from_seed(2))
  expect session.respond("follow {each("3", "x", "", "0", "-2", "9")}")
    == ["Give the fuel of a row that advise shows."]
  expect session.respond("go") == ["No moves are waiting."]
  expect session == Session.new(Game.from_seed(2))
  expect session.prompt().starts_with("Your move for turn 1?")
}

test "a row that's followed can be stopped by a warning" {
  (session, told) = opening(4, "follow 0")
  expect told[0] == "Flying: wait 23" and session.contest.state.turn == 1
  [warning, route, stop] = alerts(told) else panic("there should be one warning")
  expect warning == "Warning: Skua now plans to report soda on turn 22."
  expect route.starts_with("  Winning route, for 4 fuel: ")
  expect stop == "Stopped. Type go to fly the rest: wait 22"
}

// The rows that `route` prints. One is marked "first" just if `plans` has its moves win every race.
fn Session.checked_routes(edit self, names: Str) -> List<RouteRow> {
  rows = route_rows(@respond("route {names}"))
  for row in rows {
    won = firsts_of(@respond("plans {row.moves}"), :petrel)
    expect (row.race == "first") == names.words().all(name => won.any(first => first.1 == name))
  }

  rows
}

fn without_moves(rows: [RouteRow]) -> List<Text> {
  rows.map(row => "{row.fuel} | {row.collect} | {row.report} | {row.race}")
}

test "route shows a win by a dead heat, in place of a loss for the same fuel" {
  var session = opening(340, "wait 7").0
  expect without_moves(session.checked_routes("phosphate")) == ["2 | 23 | 27 | first"]

  session = Session.new(Game.from_seed(36))
  expect without_moves(session.checked_routes("salt"))
    == ["2 | 42 | 43 | first", "4 | 40 | 43 | first"]
}

test "route shows a dearer way to win a dead heat for one of several names" {
  var session = opening(242, "down wait 3").0
  expect without_moves(session.checked_routes("silica ammonia")) == [
    "1 | 23, 23 | 24, 24 | 1 of 2",
    "3 | 23, 19 | 24, 24 | 1 of 2",
    "5 | 23, 19 | 24, 24 | first",
  ]
}

test "a warning gives a route that wins only by a dead heat" {
  var session = opening(683, "wait 2 down").0
  told = alerts(session.respond("wait 11 up wait 4 down wait 3 up"))
  expect session.contest.state.turn == 4
  expect told[0] == "Warning: Skua now plans to report ammonia on turn 24."
  expect told[1].starts_with("  Winning route, for 5 fuel: ")
  expect told[1] == session.winning_route("ammonia")

  rows = session.checked_routes("ammonia")
  expect rows.map(row => "{row.fuel} {row.race}") == ["1 beaten", "3 beaten", "5 first"]
}

const ammonia_warning = "Warning: Skua now plans to report ammonia on turn 20."

fn Session.held_moves(self) -> List<Move> { @held?.unflown else [] }

test "after go, a line doesn't repeat a warning, even after a look or a refusal" {
  (stopped, told) = opening(276, "follow 2")
  expect headlines(told) == [ammonia_warning] and stopped.contest.state.turn == 1

  var session = stopped
  for line in ["plans", "undo", "u", "up up up", "follow 9"] { _ = session.respond(line) }
  resumed = session.respond("go")
  expect alerts(resumed).is_empty() and firsts_of(resumed, :petrel).has((21, "phosphate", 6))
}

test "retyping the held moves starts afresh" {
  var session = opening(276, "follow 2").0
  expect command.spell(session.held_moves()) == "wait 6 down wait 12 up"
  expect headlines(session.respond("wait 6 down wait 12 up")) == [ammonia_warning]
  expect session.contest.state.turn == 5
  expect alerts(session.respond("go")).is_empty() and session.contest.state.turn == 21
}

test "a line remembers its warnings however many times it stops, and still gives new ones" {
  (stopped, told) = opening(317, "follow 6")
  var session = stopped, stops: List<(Int, List<Text>)> = [(1, headlines(told))]
  expect session.contest.state.turn == 1
  while session.held is not none {
    resumed = session.respond("go")
    stops.push((session.contest.state.turn, headlines(resumed)))
  }

  expect stops == [
    (1, ["Warning: Fulmar now plans to report phosphate on turn 13."]),
    (
      2,
      [
        "Warning: Fulmar now plans to report organics on turn 14.",
        "Warning: Fulmar now plans to report salt on turn 21.",
        "Warning: Fulmar now plans to report silica on turn 21.",
      ],
    ),
    (9, ["Warning: Skua now plans to report organics on turn 20."]),
    (21, []),
  ]
  expect session.contest.state.record.points(:petrel) == 16
}

test "another report turn makes a new warning" {
  (stopped, told) = opening(24, "follow 2")
  expect headlines(told) == ["Warning: Skua now plans to report ammonia on turn 9."]
  expect stopped.contest.state.turn == 1

  var session = stopped
  resumed = session.respond("go")
  expect headlines(resumed) == ["Warning: Skua now plans to report ammonia on turn 10."]
  expect resumed.has("Stopped. Type go to fly the rest: wait up wait")
  expect session.contest.state.turn == 7

  finished = session.respond("go")
  expect firsts_of(finished, :petrel) == [(10, "silica", 3)]
  expect firsts_of(finished, :skua) == [(10, "ammonia", 3)]
  expect session.contest.state.turn == 10
}

test "another rival makes a new warning" {
  (stopped, told) = opening(9, "wait 48")
  expect headlines(told) == ["Warning: Skua now plans to report salt on turn 25."]
  expect stopped.contest.state.turn == 1

  var session = stopped
  resumed = session.respond("go")
  expect headlines(resumed) == ["Warning: Fulmar now plans to report salt on turn 25."]
  expect resumed.has("Stopped. Type go to fly the rest: wait 35")
  expect session.contest.state.turn == 13

  ended = session.respond("go")
  expect ended.last() == "Skua and Fulmar tie with 14 points."
  expect ended.has("  Petrel (you)       2     8  hydrogen")
}

test "a turn with a repeat and a new warning prints only the new one" {
  repeat = "Warning: Skua now plans to report argon on turn 18."
  fresh = "Warning: Fulmar now plans to report organics on turn 18."
  (stopped, told) = opening(20, "follow 4")
  expect told.has(repeat)

  var resumed = copy stopped, retyped = copy stopped
  expect headlines(retyped.respond(command.spell(stopped.held_moves()))) == [repeat, fresh]
  expect headlines(resumed.respond("go")) == [fresh]
}

test "with no winning route, a warning says only what's known, since a rival may yet give way" {
  (stopped, told) = opening(317, "follow 6")
  expect alerts(told)[..2] == [
    "Warning: Fulmar now plans to report phosphate on turn 13.",
    "  No route wins if the rivals keep to their plans.",
  ]

  var session = stopped
  while session.held is not none { _ = session.respond("go") }
  expect session.contest.state.record.firsts.any(
    first => first.sample.team == :petrel and first.sample.discovery == :phosphate
  )
}

test "following a row is the same as typing its moves, even with others held" {
  set_time_limit(120s)
  start = opening(each(4, 7), each("board", "down wait 5 up wait 6")).0
  var looking = copy start
  rows = advice_rows(looking.respond("advise"))
  expect not rows.is_empty()
  for row in rows {
    var followed = copy start, typed = copy start
    expect followed.respond("follow {row.fuel}")
      == ["Flying: {row.moves}"] + typed.respond(row.moves)
    expect followed == typed
  }
}

// The second line of a warning about this discovery, going by what `route` prints.
fn Session.winning_route(edit self, name: Str) -> Text {
  row = route_rows(@respond("route {name}")).first_where(row => row.race == "first")
    else return "  No route wins if the rivals keep to their plans."
  "  Winning route, for {row.fuel} fuel: {row.moves}"
}

// What a player could work out by typing the line one move at a time, and reading `plans`, the
// board and `route` in between. Returns what the whole line should print, and the moves left over.
// `noticed` has each slip that the player has seen during this line, including any repeats.
fn Session.fly_by_hand(
  edit self,
  moves: [Move],
  edit noticed: List<Text>,
) -> (List<Text>, List<Move>) {
  last = @contest.state.turn + moves.size
  var told = List<Text>()
  for at, move in moves {
    rest = moves[at + 1..]
    before = told_firsts(@respond("plans {command.spell(moves[at..])}"))
    answer = @respond(move.name)
    if @is_finished() { return (told + answer, []) }

    told.append(turn_news(answer))
    board = @respond("board")
    var is_warned = false
    for now in told_firsts(@respond("plans {command.spell(rest)}")) {
      was = before.first_where(was => was.name == now.name) else continue
      is_on_board = board.any(line => line.contains("Petrel (you)") and line.contains(now.name))
      if was.team == "Petrel" and now.team != "Petrel" and (was.turn <= last or is_on_board) {
        warning = "Warning: {now.team} now plans to report {now.name} on turn {now.turn}."
        if not noticed.has(warning) {
          told.append([warning, @winning_route(now.name)])
          is_warned = true
        }

        noticed.push(warning)
      }
    }

    if is_warned and not rest.is_empty() {
      return (told + ["Stopped. Type go to fly the rest: {command.spell(rest)}"] + board, rest)
    }
  }

  (told + @respond("board"), [])
}

test "in whole games, lines and go print just what flying them by hand would show" {
  set_time_limit(120s)
  var session = Session.new(Game.from_seed(each(4, 7, 15, 19, 32, 276, 317))), warned = 0
  var by_hand = copy session, left = List<Move>(), noticed = List<Text>()
  while not session.is_finished() {
    var moves = left, line = "go"
    if moves.is_empty() {
      // Advice leads into races, and a flight that ends early leaves samples on board.
      rows = advice.rows(session.contest.state, session.contest.plans)
      moves = if rows.get(rows.size / 2) is some(row) {
        row.moves[..row.moves.size - session.contest.state.turn % 2]
      } else {
        []
      }

      if moves.is_empty() { moves = List.filled(5, Move.wait) }
      line = command.spell(moves)
      noticed.clear()
    }

    (expected, rest) = by_hand.fly_by_hand(moves, edit noticed)
    expect session.respond(line) == expected
    expect session.contest == by_hand.contest and session.held_moves() == rest
    warned += headlines(expected).size
    left = rest
  }

  expect warned > 0
}

test "a lone u changes nothing, and keeps any held moves" {
  start = opening(7, each("board", "down wait 5 up wait 6")).0
  var session = copy start
  expect session.respond("u") == ["Type up to climb, or undo to take back a turn."]
  expect session == start
}

test "any line gets an answer" (line: Text) {
  var session = near_silica(2)
  expect not session.respond(line).is_empty()
}
