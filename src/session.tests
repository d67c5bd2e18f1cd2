import ./fixtures { bystander, eruption, probe_at }

fn alone(fuel: orbit.Fuel) -> Session {
  probes = [probe_at(3, 4, fuel), bystander(), bystander()]
  Session.new(Game.new(0, probes, [eruption(:silica, :outer, 1, 9)]))
}

test "a line that can't be flown to its end changes nothing" {
  var session = alone(2)
  expect session.respond("down wait up up") == ["You haven't enough fuel for that."]
  expect session.respond("forecast down up up") == ["You haven't enough fuel for that."]
  expect session.respond("plans down up up") == ["You haven't enough fuel for that."]
  expect session.respond("wait up dwon") == ["That isn't a command. Type help for the list."]
  expect session.respond("wait 0") == ["A wait can be from 1 to 48 turns."]
  expect session == alone(2)

  session = alone(8)
  expect session.respond("up up") == ["That would take you above track 4."]
  expect session.respond("down down down") == ["That would take you below track 1."]
  expect session == alone(8)
}

test "looking takes no turn" {
  var session = alone(2)
  expect not session.respond(
    each(
      "",
      "board",
      "map",
      "spray",
      "firsts",
      "help",
      "forecast down up",
      "plans up",
      "route silica",
    )
  ).is_empty()
  expect session == alone(2)
}

test "the game ends with the last credit, even partway through a line" {
  var session = alone(0)
  lines = session.respond("wait 30")
  expect lines[0] == "  Turn 4: Petrel crosses the outer plume and collects silica."
  expect lines[1] == "  Turn 10: Petrel is FIRST to report silica (+3)."
  expect lines.last() == "You win with 3 points."
  expect session.is_finished() and session.contest.state.turn == 10
}

test "a rival with fuel beats a player who only coasts" {
  probes = [probe_at(3, 4, 0), probe_at(3, 5, 2), bystander()]
  var session = Session.new(Game.new(0, probes, [eruption(:silica, :outer, 1, 9)]))
  expect session.respond("wait 30").last() == "Skua wins with 3 points."
}

test "plans shows a rival's dash for the window, and how the player could answer it" {
  probes = [probe_at(3, 4, 4), probe_at(3, 5, 2), bystander()]
  var session = Session.new(Game.new(0, probes, [eruption(:silica, :outer, 1, 9)]))
  _ = session.respond("wait 5")
  expect session.respond("plans") == [
    "Skua's plan, for 2 fuel: down wait up",
    "Fulmar has no plan, and will coast.",
    "",
    "If you coast and they keep to their plans",
    "  Turn 8: Skua is FIRST to report silica (+3), ahead of Petrel.",
  ]
  expect session.respond("plans down wait up")[3..] == [
    "If you fly that and they keep to their plans",
    "  Turn 6: Petrel crosses the inner plume and collects nothing new.",
    "  Turn 8: Petrel crosses the outer plume and collects nothing new.",
    "  Turn 8: Petrel is FIRST to report silica (+3), ahead of Skua.",
  ]
}

test "against live rivals, a forecast holds until the news tells of a change of orbit" {
  var session = Session.new(Game.from_seed(each(1, 10))), checked = 0
  var foretold = session.respond("forecast")
  while not session.is_finished() {
    prefix = "  Turn {session.contest.state.turn + 1}:"
    told = session.respond("wait").filter(line => line.starts_with(prefix))
    if not told.any(line => line.contains(" to track ")) {
      expect told == foretold.filter(line => line.starts_with(prefix))
      checked += told.size
    } else if not session.is_finished() {
      foretold = session.respond("forecast")
    }
  }

  expect checked > 5
}

test "any line gets an answer" (line: Text) {
  var session = alone(2)
  expect not session.respond(line).is_empty()
}
