// Taking back a turn.
part of session

// Takes back the last turn, unless that would refill a tank or take back a credit.
fn Session.undo(edit self) -> List<Text> {
  claim if (old @past).last() is some(before)
      and before.state.record.firsts == (old @contest).state.record.firsts
      and every team: Team {
        before.state.probe(team).fuel <= (old @contest).state.probe(team).fuel
      } {
    @contest == before
      and @past + [before] == old @past
      and @held is none
      and @has_quit == old @has_quit
  } else {
    self == old self
      and result.first() == "No turn can be taken back."
      and result.size == if @past.is_empty() { 1 } else { 2 }
  }

  refused = "No turn can be taken back."
  before = @past.last() else return [refused]
  if @contest.state.has_burn_or_credit_since(before.state) {
    return [refused, news.why_final(before.state, @contest.state)]
  }

  turn = @contest.state.turn
  @contest = before
  @past.truncate(@past.size - 1)
  @held = none
  ["Turn {turn} is taken back."] + screens.overview(@contest.state)
}

// Flying a turn and taking it back leaves no trace, except that no moves are held. If the turn
// isn't taken back, nothing changes. It's here only to be proved, and the game never calls it.
pub fn undo_leaves_no_trace(start: Session, move: Move) -> Bool {
  require not start.is_finished() and start.refusal([move]) is none

  claim result

  var session = copy start
  _ = session.fly(Line { unflown: [move] })
  flown = copy session
  _ = session.undo()
  if flown.contest.state.has_burn_or_credit_since(start.contest.state) {
    session == flown
  } else {
    session == Session { ..start, held: none }
  }
}
