import ./fixtures { bystander, eruption, probe_at, silica_race }
import ./plume { Discovery }
import ./record { Team }

test "a rival notices the player's sample, and races it to the window" {
  // Petrel collects a turn before Skua does, and coasts to the window on turn 10.
  var contest = Contest.new(silica_race(probe_at(3, 4, 0), probe_at(3, 5, 2)))
  while not contest.state.is_over() { contest.play(:wait) }
  expect contest.state.record.points(:skua) == 3 and contest.state.turn < 10
}

test "two rivals don't both chase a discovery that only one can win" {
  probes = [bystander(), probe_at(3, 21, 2), probe_at(3, 20, 2)]
  contest = Contest.new(Game.new(0, probes, [eruption(:silica, :inner, 3, 4)]))
  expect rivals.count(team => not contest.plans.of(team).is_empty()) == 1
}

test "each rival races the other for a big prize, and only Skua for a small one" {
  // The slow one collects first, and has no fuel to answer with.
  (quick, slow) = each((Team.skua, Team.fulmar), (Team.fulmar, Team.skua))
  var probes = [bystander(), bystander(), bystander()]
  probes[Int(quick)] = probe_at(3, 5, 2)
  probes[Int(slow)] = probe_at(3, 4, 0)
  prize = each(Discovery.silica, Discovery.phosphate)
  var contest = Contest.new(Game.new(0, probes, [eruption(prize, :outer, 1, 9)]))
  while not contest.state.is_over() { contest.play(:wait) }
  winner = if prize == :phosphate { quick } else { Team.skua }
  expect contest.state.record.points(winner) == prize.points
}

test "a rival keeps to the plan that it has shown, if another is only as good" {
  start =
    Game.new(0, [bystander(), probe_at(3, 21, 2), bystander()], [eruption(:silica, :inner, 3, 9)])
  plan: List<Move> = each(
    [:down, :wait, :wait, :wait, :wait, :wait, :up, :wait],
    [:wait, :down, :wait, :wait, :wait, :wait, :wait, :up],
  )
  var contest = Contest { state: start, plans: Plans { skua: plan, fulmar: [] } }
  contest.review_plans()
  expect contest.plans.skua == plan
}

test "in a whole game, every plan can be flown to its end, and the rivals score" {
  var contest = Contest.new(Game.from_seed(each(0..3)))
  while not contest.state.is_over() {
    for team in rivals {
      plan = contest.plans.of(team)
      expect contest.state.probe(team).course_refusal(plan) is none
      expect plan.size <= last_turn - contest.state.turn
    }

    contest.play(:wait)
  }

  for team in rivals { expect contest.state.record.points(team) > 0 }
}
