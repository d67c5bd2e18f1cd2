// A game together with the plans that the computer teams are flying.
import ./game { Game }
import ./navigator
import ./orbit { Move, Probe, climb_of, fuel_for, rest_can_be_finished }
import ./plans { Plans, no_plans }
import ./plume { last_turn }
import ./record { Rival, rivals }
import ./rival

pub type Contest { pub readonly state: Game, pub readonly plans: Plans }
  // A rival always has the fuel to finish its plan.
  claim every team: Rival { fuel_for(@plans.of(team)) <= @state.probe(team).fuel }
  // Nor would any of its moves be refused for another reason.
  claim every team: Rival { @state.probe(team).can_finish(@plans.of(team)) }
  // And the game has enough turns left for it.
  claim every team: Rival { @plans.of(team).size <= last_turn - @state.turn }

pub fn Contest.new(take state: Game) -> Contest {
  var contest = Contest { state, plans: no_plans }
  contest.review_plans()
  contest
}

// Plays one turn. The rivals chose their moves before they could see the player's.
pub fn Contest.play(edit self, move: Move) {
  proved require not @state.is_over() and @state.probe(:petrel).refusal(move) is none

  claim @state.probe(:petrel) == (old @state).probe(:petrel).after(move)
  claim @state == (old @state).next((old @plans).orders(0, move))

  // Each rival makes its plan's first move, and keeps the rest.
  proof rest_can_be_finished(@state.probe(:skua), @plans.skua)
  proof rest_can_be_finished(@state.probe(:fulmar), @plans.fulmar)
  @state = @state.next(@plans.orders(0, move))
  @plans = @plans.rest()
  @review_plans()
}

// The contest one turn later.
pub fn Contest.after(self, move: Move) -> Contest {
  proved require not @state.is_over() and @state.probe(:petrel).refusal(move) is none

  claim result.state == @state.next(@plans.orders(0, move))

  var contest = copy self
  contest.play(move)
  contest
}

// The contest once these moves have been played with nothing else going on, or none if they can't.
pub spec fn Contest.after_all(self, moves: [Move]) -> Contest? {
  last = moves.last() else return self
  before = try @after_all(moves[..moves.size - 1])
  if before.state.is_over() or before.state.probe(:petrel).refusal(last) is not none { return none }
  before.after(last)
}

// Plans are public, so each rival knows the other's latest.
fn Contest.review_plans(edit self) {
  claim @state == old @state

  if @state.is_over() { return }
  from_player = navigator.reports(@state, :petrel, rival.likely_moves(@state))
  for team in rivals {
    var competition = rivals
      .filter(other => other != team)
      .flat_map(other => navigator.planned_reports(@state, other, @plans.of(other)))
    competition.extend(from_player)
    @plans.of(team) = rival.choose_plan(@state, team, @plans.of(team), competition)
  }
}
