import ./fixtures { bystander, coast, eruption, probe_at }
import ./orbit { Fuel }

fn alone(fuel: Fuel) -> Game {
  eruptions = [eruption(:silica, :outer, 5, 5), eruption(:salt, :inner, 7, 9)]
  Game.new(0, [probe_at(3, 5, fuel), bystander(), bystander()], eruptions)
}

test "more fuel buys an earlier report" {
  expect lines(alone(8), [:silica]) == [
    "Routes to silica",
    "  Fuel  Collect  Report  Moves to type",
    "     0        5      10  wait 10",
    "     2        5       8  wait 5 down wait up",
  ]
}

test "a route can serve several discoveries" {
  expect lines(alone(2), [:silica, :salt]) == [
    "Routes to silica and salt",
    "  Fuel  Collect  Report  Moves to type",
    "     2     5, 7    9, 9  wait 6 down up wait",
  ]
}

test "there's no route to what's out of reach or already reported" {
  expect lines(alone(1), [:salt])
    == ["No route can report salt with the fuel and time that's left."]
  expect lines(coast(alone(2), 10), [:silica]) == ["Too late: silica has been reported."]
}
