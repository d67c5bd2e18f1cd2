// The rivals' plans, and how the player's moves are played against them.
import ./game { Game, Orders }
import ./orbit { Move }
import ./record { Rival, Team }

// The moves that each rival means to make. After its last, it coasts.
pub data Plans { skua: List<Move>, fulmar: List<Move> }

pub const no_plans = Plans { skua: [], fulmar: [] }

pub fn Plans.of(self, rival: Rival) -> edit List<Move> {
  if rival == :skua { @skua } else { @fulmar }
}

pub spec fn Plans.can_be_finished(self, state: Game) -> Bool {
  state.probe(:skua).can_finish(@skua) and state.probe(:fulmar).can_finish(@fulmar)
}

// The player's move against the rivals' planned ones, this many turns into their plans. The game,
// the forecasts and the searches all get their orders here.
pub fn Plans.orders(self, step: Size, move: Move) -> Orders {
  claim result[Int(Team.petrel)] == move
  claim result[Int(Team.skua)] == if step < @skua.size { @skua[step] } else { :wait }
  claim result[Int(Team.fulmar)] == if step < @fulmar.size { @fulmar[step] } else { :wait }

  [move, move_at(@skua, step), move_at(@fulmar, step)]
}

// The move that's made after this many of them. A probe coasts once it has made them all.
pub fn move_at(moves: [Move], step: Size) -> Move {
  claim result == if step < moves.size { moves[step] } else { :wait }

  moves.get(step) else :wait
}

// What's left of the plans one turn later.
pub fn Plans.rest(self) -> Plans {
  Plans { skua: after_first(@skua), fulmar: after_first(@fulmar) }
}

fn after_first(plan: [Move]) -> List<Move> {
  if plan.is_empty() { [] } else { plan[1..] }
}
