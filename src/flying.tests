// Tests of lines, warnings and go. They also use the helpers at the top of session.tests.
import ./fixtures { probe_at, silica_race }
import ./printed { advice_rows, alerts, firsts_of, headlines, route_rows, told_firsts, turn_news }

const ammonia_warning = "Warning: Skua now plans to report ammonia on turn 20."

fn Session.held_moves(self) -> List<Move> { @held?.unflown else [] }

// The second line of a warning about this discovery, going by what `route` prints.
fn Session.winning_route(edit self, name: Str) -> Text {
  row = route_rows(@respond("route {name}")).first_where(row => row.race == "first")
    else return "  No route wins if the rivals keep to their plans."
  "  Winning route, for {row.fuel} fuel: {row.moves}"
}

// What a player could work out by typing the line one move at a time, and reading `plans`, the
// board and `route` in between. Returns what the whole line should print, and the moves left over.
// `noticed` has each slip that the player has seen during this line, including any repeats.
fn Session.fly_by_hand(
  edit self,
  moves: [Move],
  edit noticed: List<Text>,
) -> (List<Text>, List<Move>) {
  last = @contest.state.turn + moves.size
  var told = List<Text>()
  for at, move in moves {
    rest = moves[at + 1..]
    before = told_firsts(@respond("plans {command.spell(moves[at..])}"))
    answer = @respond(move.name)
    if @is_finished() { return (told + answer, []) }

    told.append(turn_news(answer))
    board = @respond("board")
    var is_warned = false
    for now in told_firsts(@respond("plans {command.spell(rest)}")) {
      was = before.first_where(was => was.name == now.name) else continue
      is_on_board = board.any(line => line.contains("Petrel (you)") and line.contains(now.name))
      if was.team == "Petrel" and now.team != "Petrel" and (was.turn <= last or is_on_board) {
        warning = "Warning: {now.team} now plans to report {now.name} on turn {now.turn}."
        if not noticed.has(warning) {
          told.append([warning, @winning_route(now.name)])
          is_warned = true
        }

        noticed.push(warning)
      }
    }

    if is_warned and not rest.is_empty() {
      return (told + ["Stopped. Type go to fly the rest: {command.spell(rest)}"] + board, rest)
    }
  }

  (told + @respond("board"), [])
}

// --- Lines, and the end of the game ---

test "a line that can't be flown to its end changes nothing" {
  var session = near_silica(2)
  expect session.respond("down wait up up") == ["You haven't enough fuel for that."]
  expect session.respond("forecast down up up") == ["You haven't enough fuel for that."]
  expect session.respond("plans down up up") == ["You haven't enough fuel for that."]
  expect session.respond("wait up dwon") == ["That isn't a command. Type help for the list."]
  expect session.respond("wait 0") == ["A wait can be from 1 to 48 turns."]
  expect session == near_silica(2)

  session = near_silica(8)
  expect session.respond("up up") == ["That would take you above track 4."]
  expect session.respond("down down down") == ["That would take you below track 1."]
  expect session == near_silica(8)
}

test "the game ends with the last credit, even partway through a line" {
  var session = near_silica(0)
  lines = session.respond("wait 30")
  expect lines[0] == "  Turn 4: Petrel crosses the outer plume and collects silica."
  expect lines[1] == "  Turn 10: Petrel is FIRST to report silica (+3)."
  expect lines[2..] == [
    "",
    "The mission is over.",
    "Record of firsts",
    "  Turn  Probe   Discovery  Points  What it shows",
    "    10  Petrel  silica          3  there are hot vents on the sea floor",
    "",
    "  Probe         Points  Fuel  Carrying",
    "  Petrel (you)       3     0  -",
    "  Skua               0     0  -",
    "  Fulmar             0     0  -",
    "",
    "You win with 3 points.",
  ]
  expect session.is_finished() and session.contest.state.turn == 10
}

test "of two teams that end with the most points, the one with more fuel wins" {
  var session = opening(59, "wait 48").0
  expect session.contest.state.turn == 1
  expect session.respond("go").last_items(4) == [
    "  Skua              16     0  -",
    "  Fulmar            16     2  -",
    "",
    "Fulmar wins with 16 points and the most fuel left.",
  ]
}

test "a rival with fuel beats a player who only coasts" {
  var session = Session.new(silica_race(probe_at(3, 4, 0), probe_at(3, 5, 2)))
  expect session.respond("wait 30").last() == "Skua wins with 3 points."
}

// --- Warnings ---

test "a warning follows the turn's news, and comes before the board" {
  var session = Session.new(Game.from_seed(7))
  told = session.respond("down wait 5 up")
  expect told.join("\n").ends_with("""
      Turn 7: Petrel crosses the outer plume and collects ammonia.
    Warning: Skua now plans to report ammonia on turn 11.
      No route wins if the rivals keep to their plans.
    {session.respond("board").join("\n")}
    """)
}

test "two warnings on one turn stop the line once" {
  (stopped, told) = opening(15, "wait down wait 7 up wait")
  expect alerts(told)[4..] == ["Stopped. Type go to fly the rest: wait 2 up wait"]
  expect stopped.contest.state.turn == 7

  var session = stopped
  expect firsts_of(session.respond("down up up"), :petrel) == [(10, "silica", 3), (10, "salt", 2)]
}

test "a silent slip doesn't stop the line" {
  (session, told) = opening(19, "down wait 7 up wait")
  expect alerts(told)[2..] == ["Stopped. Type go to fly the rest: wait 3 up wait"]
  expect session.contest.state.turn == 5
}

test "a warning gives a route that wins only by a dead heat" {
  var session = opening(683, "wait 2 down").0
  told = alerts(session.respond("wait 11 up wait 4 down wait 3 up"))
  expect session.contest.state.turn == 4
  expect told[0] == "Warning: Skua now plans to report ammonia on turn 24."
  expect told[1].starts_with("  Winning route, for 5 fuel: ")
  expect told[1] == session.winning_route("ammonia")

  rows = session.checked_routes("ammonia")
  expect rows.map(row => "{row.fuel} {row.race}") == ["1 beaten", "3 beaten", "5 first"]
}

test "with no winning route, a warning says only what's known, since a rival may yet give way" {
  (stopped, told) = opening(317, "follow 6")
  expect alerts(told)[..2] == [
    "Warning: Fulmar now plans to report phosphate on turn 13.",
    "  No route wins if the rivals keep to their plans.",
  ]

  var session = stopped
  while session.held is not none { _ = session.respond("go") }
  expect session.contest.state.record.firsts.any(
    first => first.sample.team == :petrel and first.sample.discovery == :phosphate
  )
}

// --- Held moves ---

test "a warning stops the line, and go flies the rest" {
  (stopped, told) = opening(7, "down wait 5 up wait 6")
  var session = stopped
  expect told[5..]
    == [
      "Warning: Skua now plans to report ammonia on turn 11.",
      "  No route wins if the rivals keep to their plans.",
      "Stopped. Type go to fly the rest: wait 6",
    ] + session.respond("board")
  expect session.contest.state.turn == 7
  expect session.respond("up up") == ["That would take you above track 4."]

  advised = session.respond("advise")
  expect advised[0] == "Advice up to turn 31, if the rivals keep to their plans"
  expect advice_rows(advised).map(row => row.gain)
    == ["  2 fuel, +4 by turn 27", "  4 fuel, +6 by turn 27", "  6 fuel, +7 by turn 19"]

  resumed = session.respond("go")
  expect alerts(resumed).is_empty() and session.contest.state.turn == 13
  expect (session, resumed) == after_first_race()
}

test "nothing is held at the start, or after a warning on a line's last move" {
  var session = opening(7, each("board", "down wait 5 up")).0
  before = copy session
  expect session.respond("go") == ["No moves are waiting."]
  expect session == before
}

test "held moves outlast a refusal, a mistake or a look, and only go uses them" {
  stopped = opening(32, "down wait 8 up").0
  var session = copy stopped, unheld = opening(32, "down wait").0
  line = each("down down", "wait 0", "go on", "", "plans", "forecast", "advise", "follow 9", "h")
  expect session.respond(line) == unheld.respond(line)
  expect session == stopped and session.held is not none
}

test "flying the winning route discards the held moves" {
  (stopped, told) = opening(32, "down wait 8 up")
  expect alerts(told)[2..] == ["Stopped. Type go to fly the rest: wait 7 up"]
  expect stopped.contest.state.turn == 2

  var session = stopped
  flown = session.respond("wait 3 down wait up up")
  expect alerts(flown).is_empty() and firsts_of(flown, :petrel) == [(9, "phosphate", 6)]
  expect session.contest.state.turn == 9 and session.contest.state.probe(:petrel).fuel == 4
  expect session.respond("go") == ["No moves are waiting."]
}

// --- Repeated warnings ---

test "after go, a line doesn't repeat a warning, even after a look or a refusal" {
  (stopped, told) = opening(276, "follow 2")
  expect headlines(told) == [ammonia_warning] and stopped.contest.state.turn == 1

  var session = stopped
  for line in ["plans", "undo", "u", "up up up", "follow 9"] { _ = session.respond(line) }
  resumed = session.respond("go")
  expect alerts(resumed).is_empty() and firsts_of(resumed, :petrel).has((21, "phosphate", 6))
}

test "retyping the held moves starts afresh" {
  var session = opening(276, "follow 2").0
  expect command.spell(session.held_moves()) == "wait 6 down wait 12 up"
  expect headlines(session.respond("wait 6 down wait 12 up")) == [ammonia_warning]
  expect session.contest.state.turn == 5
  expect alerts(session.respond("go")).is_empty() and session.contest.state.turn == 21
}

test "a line remembers its warnings however many times it stops, and still gives new ones" {
  (stopped, told) = opening(317, "follow 6")
  var session = stopped, stops: List<(Int, List<Text>)> = [(1, headlines(told))]
  expect session.contest.state.turn == 1
  while session.held is not none {
    resumed = session.respond("go")
    stops.push((session.contest.state.turn, headlines(resumed)))
  }

  expect stops == [
    (1, ["Warning: Fulmar now plans to report phosphate on turn 13."]),
    (
      2,
      [
        "Warning: Fulmar now plans to report organics on turn 14.",
        "Warning: Fulmar now plans to report salt on turn 21.",
        "Warning: Fulmar now plans to report silica on turn 21.",
      ],
    ),
    (9, ["Warning: Skua now plans to report organics on turn 20."]),
    (21, []),
  ]
  expect session.contest.state.record.points(:petrel) == 16
}

test "another report turn makes a new warning" {
  (stopped, told) = opening(24, "follow 2")
  expect headlines(told) == ["Warning: Skua now plans to report ammonia on turn 9."]
  expect stopped.contest.state.turn == 1

  var session = stopped
  resumed = session.respond("go")
  expect headlines(resumed) == ["Warning: Skua now plans to report ammonia on turn 10."]
  expect resumed.has("Stopped. Type go to fly the rest: wait up wait")
  expect session.contest.state.turn == 7

  finished = session.respond("go")
  expect firsts_of(finished, :petrel) == [(10, "silica", 3)]
  expect firsts_of(finished, :skua) == [(10, "ammonia", 3)]
  expect session.contest.state.turn == 10
}

test "another rival makes a new warning" {
  (stopped, told) = opening(9, "wait 48")
  expect headlines(told) == ["Warning: Skua now plans to report salt on turn 25."]
  expect stopped.contest.state.turn == 1

  var session = stopped
  resumed = session.respond("go")
  expect headlines(resumed) == ["Warning: Fulmar now plans to report salt on turn 25."]
  expect resumed.has("Stopped. Type go to fly the rest: wait 35")
  expect session.contest.state.turn == 13

  ended = session.respond("go")
  expect ended.last() == "Skua and Fulmar tie with 14 points."
  expect ended.has("  Petrel (you)       2     8  hydrogen")
}

test "a turn with a repeat and a new warning prints only the new one" {
  repeat = "Warning: Skua now plans to report argon on turn 18."
  fresh = "Warning: Fulmar now plans to report organics on turn 18."
  (stopped, told) = opening(20, "follow 4")
  expect told.has(repeat)

  var resumed = copy stopped, retyped = copy stopped
  expect headlines(retyped.respond(command.spell(stopped.held_moves()))) == [repeat, fresh]
  expect headlines(resumed.respond("go")) == [fresh]
}

// --- Whole games ---

test "in whole games, lines and go print just what flying them by hand would show" {
  set_time_limit(120s)
  var session = Session.new(Game.from_seed(each(4, 7, 15, 19, 32, 276, 317))), warned = 0
  var by_hand = copy session, left = List<Move>(), noticed = List<Text>()
  while not session.is_finished() {
    var moves = left, line = "go"
    if moves.is_empty() {
      // Advice leads into races, and a flight that ends early leaves samples on board.
      rows = advice.rows(session.contest.state, session.contest.plans)
      moves = if rows.get(rows.size / 2) is some(row) {
        row.moves[..row.moves.size - session.contest.state.turn % 2]
      } else {
        []
      }

      if moves.is_empty() { moves = List.filled(5, Move.wait) }
      line = command.spell(moves)
      noticed.clear()
    }

    (expected, rest) = by_hand.fly_by_hand(moves, edit noticed)
    expect session.respond(line) == expected
    expect session.contest == by_hand.contest and session.held_moves() == rest
    warned += headlines(expected).size
    left = rest
  }

  expect warned > 0
}
