// Tests of undo. They also use the helpers at the top of session.tests.
import random
import ./fixtures { alone, bystander, eruption, probe_at }
import ./printed { alerts, firsts_of }

// Types `undo`, which has to take back this turn and then show just the board.
fn Session.expect_undo(edit self, turn: Int) {
  told = @respond("undo")
  expect told == ["Turn {turn} is taken back."] + @respond("board")
  expect told[2] == if turn == 1 { "At the start" } else { "After turn {turn - 1} of 48" }
  expect @prompt().starts_with("Your move for turn {turn}?")
}

// Types `undo`, which has to be refused and change nothing. Only at the start is there no reason.
fn Session.expect_refused_undo(edit self, reason: Str? = none) {
  before = copy self
  var expected: List<Text> = ["No turn can be taken back."]
  if reason is some(why) { expected.push(why) }
  expect @respond("undo") == expected
  expect self == before
}

fn Session.carried_by(self, team: Team) -> List<plume.Discovery> {
  @contest.state.record.cargo(team).map(sample => sample.discovery)
}

// Why this turn is final, going by the player's move and the news, or none if it isn't.
fn finality(lines: [Text], turn: Int, move: Move) -> Text? {
  var spent = List<Str>(), scored = List<Str>()
  if move != :wait { spent.push("Petrel") }
  for name in ["Petrel", "Skua", "Fulmar"] {
    told = lines.filter(line => line.starts_with("  Turn {turn}: {name} "))
    if told.any(line => line.contains(" to track ")) { spent.push(name) }
    if told.any(line => line.contains(" is FIRST ")) { scored.push(name) }
  }

  if not spent.is_empty() {
    return "Turn {turn} is final: {news.listed(spent)} spent fuel."
  }

  if not scored.is_empty() { return "Turn {turn} is final: {news.listed(scored)} scored." }
  none
}

// --- Turns that are taken back ---

test "undo takes back one turn of a wait that was too long" {
  var session = opening(2, "wait 4 down wait 9").0
  session.expect_undo(14)
  expect session.carried_by(:petrel) == [:organics]

  told = session.respond("up wait 2")
  expect told.has("  Turn 14: Petrel crosses the outer plume and collects salt.")
  expect firsts_of(told, :petrel).has((16, "salt", 2))
}

test "undo goes back as far as the start, and the rivals' first plans" {
  var session = opening(15, "wait").0
  session.expect_undo(1)
  expect session.respond("plans")[..2] == [
    "Skua's plan, for 4 fuel: wait 2 down wait 6 up wait 4 down wait 3 up",
    "Fulmar's plan, for 2 fuel: wait 6 down wait 10 up wait",
  ]
  session.expect_refused_undo()
}

test "undo can go all the way back from the last turn" {
  start = Session.new(alone(bystander(), [eruption(:silica, :outer, 1, 9)]))
  var session = copy start
  _ = session.respond("wait 47")
  for turn in reverse 1..48 { session.expect_undo(turn) }
  session.expect_refused_undo()
  expect session == start
}

test "looks and refused lines make no difference to what's taken back" {
  var session = opening(7, "down wait 4").0, direct = opening(7, "down wait").0
  session.expect_undo(5)
  _ = session.respond("plans")
  expect session.respond("up up up") == ["That would take you above track 4."]
  session.expect_undo(4)
  _ = session.respond("wait")
  session.expect_undo(4)
  session.expect_undo(3)
  for look in ["board", "plans", "advise"] { expect session.respond(look) == direct.respond(look) }
  expect session == direct
}

test "a rival's sample is taken back too, and collected again" {
  collected = "  Turn 4: Fulmar crosses the inner plume and collects phosphate."
  var session = Session.new(Game.from_seed(32))
  expect session.respond("down wait 3").has(collected)
  session.expect_undo(4)
  expect session.carried_by(:fulmar).is_empty()
  expect session.respond("wait").has(collected)
}

test "taking back a warning's turn discards the held moves, and the warning can come again" {
  var session = opening(19, "down wait 7 up wait").0
  expect session.carried_by(:petrel) == [:organics]
  session.expect_undo(5)
  expect session.carried_by(:petrel).is_empty()
  expect session.respond("plans")[1]
    == "Fulmar's plan, for 3 fuel: wait 4 up wait 2 down wait up wait 6"
  expect session.respond("go") == ["No moves are waiting."]

  told = alerts(session.respond("wait 4 up wait"))
  expect session.contest.state.turn == 5
  expect told[0] == "Warning: Fulmar now plans to report organics on turn 9."
  expect told[2..] == ["Stopped. Type go to fly the rest: wait 3 up wait"]
}

// --- Turns that are final ---

test "there's nothing to take back at the start" {
  var session = Session.new(Game.from_seed(7))
  session.expect_refused_undo()
  expect session.respond("undo 2") == ["That isn't a command. Type help for the list."]
  expect session.prompt().starts_with("Your move for turn 1?")
}

test "undo never gives the player's fuel back" {
  var session = near_silica(2)
  _ = session.respond("wait {each("down", "up")} wait")
  session.expect_undo(3)
  session.expect_refused_undo("Turn 2 is final: Petrel spent fuel.")
}

test "undo never gives a rival's fuel back" {
  (seed, rival) = each((2, "Skua"), (32, "Fulmar"))
  var session = Session.new(Game.from_seed(seed))
  expect session.respond("wait").has("  Turn 1: {rival} drops to track 2.")
  session.expect_refused_undo("Turn 1 is final: {rival} spent fuel.")
}

test "undo never takes back a credit, even if nobody spent fuel" {
  team = each(Team.all)
  var probes = [bystander(), bystander(), bystander()]
  probes[Int(team)] = probe_at(3, 4, 0)
  eruptions = [eruption(:silica, :outer, 1, 9), eruption(:salt, :inner, 30, 35)]
  var session = Session.new(Game.new(0, probes, eruptions))
  expect firsts_of(session.respond("wait 11"), team) == [(10, "silica", 3)]
  session.expect_undo(11)
  session.expect_refused_undo("Turn 10 is final: {team.title} scored.")
}

test "a refused undo names the turn that's final, and who made it so" {
  var session = Session.new(Game.from_seed(2))
  session.expect_refused_undo()
  _ = session.respond("wait 5")
  session.expect_refused_undo("Turn 5 is final: Skua spent fuel.")
  _ = session.respond("wait 4")
  session.expect_refused_undo("Turn 9 is final: Skua scored.")

  session = opening(7, "u w").0
  session.expect_undo(2)
  session.expect_refused_undo("Turn 1 is final: Petrel and Skua spent fuel.")
}

test "a refused undo names all three probes if they all spent fuel" {
  var session = opening(1, "down").0
  session.expect_refused_undo("Turn 1 is final: Petrel, Skua and Fulmar spent fuel.")
}

test "held moves outlast an undo that's refused" {
  var session = opening(7, "down wait 5 up wait 6").0
  session.expect_refused_undo("Turn 7 is final: Petrel spent fuel.")
  expect session.respond("go") == after_first_race().1
}

// --- Whole games ---

// The other session never types undo. Which turns are final is worked out from what's typed and
// what the news tells.
test "in whole games, flying too far and stepping back leaves no trace" {
  set_time_limit(120s)
  seed = each(2, 7, 19)
  var rng = random.new(seed), session = Session.new(Game.from_seed(seed))
  var direct = copy session, taken_back = 0, refused = 0
  loop {
    var moves = [Move.all[rng.below(3)]] + List.filled(rng.below(8), Move.wait)
    if session.refusal(moves) is not none { continue }

    start = session.contest.state.turn
    told = session.respond(command.spell(moves))
    if session.is_finished() { break }

    moves.truncate(session.contest.state.turn - start)
    for _ in 0..rng.between(1, moves.size) {
      turn = start + moves.size
      if finality(told, turn, moves[moves.size - 1]) is some(reason) {
        session.expect_refused_undo(reason)
        refused += 1
        break
      }

      session.expect_undo(turn)
      _ = moves.pop()
      taken_back += 1
    }

    for move in moves { _ = direct.respond(move.name) }
    expect session.contest == direct.contest and session.past == direct.past
  }

  expect taken_back > 5 and refused > 5
}
