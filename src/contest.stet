// A game together with the plans that the computer teams are flying.
import ./forecast { Courses }
import ./game { Game }
import ./navigator
import ./orbit { Move, Probe, climb_of, fuel_for, rest_can_be_finished }
import ./plume { last_turn }
import ./record { Team, rivals, team_count }
import ./rival

// The player's entry in `plans` is always empty.
pub type Contest { pub readonly state: Game, pub readonly plans: Courses }
  // A rival always has the fuel to finish its plan.
  claim every i in 0..team_count { fuel_for(@plans[i]) <= @state.probes[i].fuel }
  // Nor would any of its moves be refused for another reason.
  claim every i in 0..team_count { @state.probes[i].can_finish(@plans[i]) }
  // And the game has enough turns left for it.
  claim every i in 0..team_count { @plans[i].size <= last_turn - @state.turn }

pub fn Contest.new(take state: Game) -> Contest {
  var contest = Contest { state, plans: [[], [], []] }
  contest.review_plans()
  contest
}

// Plays one turn. The rivals chose their moves before they could see the player's.
pub fn Contest.play(edit self, move: Move) {
  proved require not @state.is_over() and @state.probe(:petrel).refusal(move) is none

  claim @state.probe(:petrel) == (old @state).probe(:petrel).after(move)
  claim @state == (old @state).next(orders(old @plans, move))

  // Each rival makes its plan's first move, and keeps the rest.
  proof rest_can_be_finished(@state.probes[1], @plans[1])
  proof rest_can_be_finished(@state.probes[2], @plans[2])
  @state = @state.next(orders(@plans, move))
  @plans = [[], after_first(@plans[1]), after_first(@plans[2])]
  @review_plans()
}

// The contest one turn later.
pub fn Contest.after(self, move: Move) -> Contest {
  proved require not @state.is_over() and @state.probe(:petrel).refusal(move) is none

  claim result.state == @state.next(orders(@plans, move))

  var contest = copy self
  contest.play(move)
  contest
}

// The contest once these moves have been played with nothing else going on, or none if they can't.
pub spec fn Contest.after_all(self, moves: [Move]) -> Contest? {
  last = moves.last() else return self
  before = try @after_all(moves[..moves.size - 1])
  if before.state.is_over() or before.state.probe(:petrel).refusal(last) is not none { return none }
  before.after(last)
}

fn orders(plans: Courses, move: Move) -> game.Orders {
  [move, plans[1].first() else :wait, plans[2].first() else :wait]
}

fn after_first(plan: [Move]) -> List<Move> {
  if plan.is_empty() { [] } else { plan[1..] }
}

// Plans are public, so each rival knows the other's latest.
fn Contest.review_plans(edit self) {
  claim @state == old @state

  if @state.is_over() { return }
  from_player = navigator.reports(@state, :petrel, rival.likely_moves(@state))
  for team in rivals {
    var competition = rivals
      .filter(other => other != team)
      .flat_map(other => navigator.planned_reports(@state, other, @plans[Int(other)]))
    competition.extend(from_player)
    @plans[Int(team)] = rival.choose_plan(@state, team, @plans[Int(team)], competition)
  }
}
