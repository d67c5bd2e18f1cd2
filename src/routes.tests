import ./fixtures { bystander, coast, eruption, probe_at }
import ./orbit { Fuel }

const no_plans: Courses = [[], [], []]

fn alone(fuel: Fuel) -> Game {
  eruptions = [eruption(:silica, :outer, 5, 5), eruption(:salt, :inner, 7, 9)]
  Game.new(0, [probe_at(3, 5, fuel), bystander(), bystander()], eruptions)
}

test "more fuel buys an earlier report" {
  expect lines(alone(8), no_plans, [:silica]) == [
    "Routes to silica, if the rivals keep to their plans",
    "  Fuel  Collect  Report  Race   Moves to type",
    "     0        5      10  first  wait 10",
    "     2        5       8  first  wait 5 down wait up",
  ]
}

test "a route can serve several discoveries" {
  expect lines(alone(2), no_plans, [:silica, :salt]) == [
    "Routes to silica and salt, if the rivals keep to their plans",
    "  Fuel  Collect  Report  Race   Moves to type",
    "     2     5, 7    9, 9  first  wait 6 down up wait",
  ]
}

test "a route says whether it would beat the rivals' plans" {
  eruptions = [eruption(:silica, :outer, 4, 5), eruption(:salt, :outer, 5, 5)]
  start = Game.new(0, [probe_at(3, 5, 2), probe_at(3, 4, 2), bystander()], eruptions)
  expect lines(start, no_plans, [:silica])[2..] == [
    "     0        5      10  beaten  wait 10",
    "     2        5       8  first   wait 5 down wait up",
  ]

  dash: Courses = [[], [:down, :wait, :up], []]
  expect lines(coast(start, 5), dash, [:silica, :salt]).last()
    == "     2     5, 5    8, 8  1 of 2  down wait up"
}

test "there's no route to what's out of reach or already reported" {
  expect lines(alone(1), no_plans, [:salt])
    == ["No route can report salt with the fuel and time that's left."]
  expect lines(coast(alone(2), 10), no_plans, [:silica]) == ["Too late: silica has been reported."]
}
