// Answers each line that the player types with the lines to print.
import ./advice
import ./board
import ./command
import ./contest { Contest }
import ./forecast
import ./game { Game }
import ./help
import ./news
import ./orbit { Move, Refusal }
import ./plume { discovery_count }
import ./record { Team }
import ./routes
import ./screens
import ./tables
import ./warnings { Warning }

// A line of moves that's being flown: the moves that it has still to make, and the warnings that it
// has given so far.
data Line { unflown: List<Move>, given: List<Warning> = [] }

pub type Session {
  contest: Contest,
  past: List<Contest> = [],  // the contest just before each turn so far, oldest first
  held: Line? = none,        // the rest of the last line that was flown, if a warning stopped it
  has_quit: Bool = false,
}
  // Each step into the past goes back by one turn.
  claim every at, earlier in @past {
    earlier.state.turn + (@past.size - at) == @contest.state.turn
  }
  // A line is held only while it has moves left, and they can always be flown.
  claim if @held is some(line) {
    not line.unflown.is_empty() and @contest.state.probe(:petrel).can_finish(line.unflown)
  }
  // Nothing that the player types can refill a tank or take back a credit.
  claim every method { @contest.state.comes_after(old @contest.state) }

pub fn Session.new(take state: Game) -> Session { Session { contest: Contest.new(state) } }

pub fn Session.is_finished(self) -> Bool { @has_quit or @contest.state.is_over() }

pub fn Session.greeting(self) -> List<Text> { screens.greeting(@contest.state) }

pub fn Session.prompt(self) -> Text { screens.prompt(@contest.state) }

pub fn Session.respond(edit self, typed: Str) -> List<Text> {
  require not @is_finished()

  // A line that takes no turn makes no difference to the game, or to what undo takes back.
  claim if @contest.state.turn == (old @contest).state.turn {
    @contest == old @contest and @past == old @past
  }

  request = command.parse(typed) catch mistake { return [command.correction(mistake)] }
  match take request {
    :fly(moves) => @fly(Line { unflown: moves })
    :go => if @held is some(line) { @fly(line) } else { ["No moves are waiting."] }
    :undo => @undo()
    :follow(fuel) => @follow(fuel)
    :forecast(moves) => @forecast(moves)
    :plans(moves) => @plans(moves)
    :route(wanted) => routes.lines(@contest.state, @contest.plans, wanted)
    :advise => advice.lines(@contest.state, @contest.plans)
    :board => screens.overview(@contest.state)
    :map => board.map(@contest.state)
    :spray => tables.spray(@contest.state, discovery_count)
    :firsts => tables.firsts(@contest.state)
    :help => help.lines()
    :quit => @quit()
  }
}

pub fn Session.quit(edit self) -> List<Text> {
  @has_quit = true
  screens.farewell(@contest.state)
}

// Makes the line's moves until a warning or the end of the game. If any is illegal, it makes none.
fn Session.fly(edit self, line: Line) -> List<Text> {
  proved require not @contest.state.is_over()

  spec start = old @contest
  spec moves = line.unflown
  spec given = line.given
  claim if start.state.probe(:petrel).can_finish(moves) {
    played = @contest.state.turn - start.state.turn
    0 <= played <= moves.size
      and start.state.probe(:petrel).after_all(moves[..played]) == @contest.state.probe(:petrel)
      // The rivals do just what they would if the moves were played with no mission control.
      and start.after_all(moves[..played]) == @contest
      // No move is flown after a warning.
      and (every at in 0..played - 1 { not calls_for_warning(start, moves, given, at) })
      // Only a warning or the end of the game stops a line, and a warning holds all that's left.
      and (played == moves.size
        or (played > 0
          and (@contest.state.is_over() or calls_for_warning(start, moves, given, played - 1))))
      and (@contest.state.is_over() or (@held?.unflown else []) == moves[played..])
  } else {
    self == old self
  }

  // The last turn that's flown is the only one that can have warnings, and they're all printed.
  claim if @contest.state.turn > start.state.turn and not @contest.state.is_over() {
    at = @contest.state.turn - start.state.turn - 1
    at < moves.size
      and start.after_all(moves[..at]) is some(before)
      and warnings.are_all_told(before, @contest, moves[at..], given, result)
  }

  // Held moves keep all the warnings that their line has given, and none from any other line.
  claim if @contest.state.turn > start.state.turn and @held is some(rest) {
    at = @contest.state.turn - start.state.turn - 1
    at < moves.size and start.after_all(moves[..at]) is some(before) and every warning: Warning {
      rest.given.has(warning)
        == (given.has(warning) or warnings.is_due(before, @contest, moves[at..], given, warning))
    }
  }

  // Each turn that's flown is remembered by itself, however long the line is.
  claim @past.starts_with(old @past)
    and @past.size == (old @past).size + @contest.state.turn - start.state.turn
    and are_stages(@past[(old @past).size..], start, moves)

  if @refusal(line.unflown) is some(reason) { return [command.objection(reason)] }

  @held = none
  var lines = List<Text>()
  for at in 0..line.unflown.size {
    // The moves that are left can still be made, and the others have been.
    invariant not @contest.state.is_over() and @contest.state.probe(:petrel).can_finish(moves[at..])
    invariant @contest.state.turn == start.state.turn + at
    invariant start.state.probe(:petrel).after_all(moves[..at]) == @contest.state.probe(:petrel)
    invariant start.after_all(moves[..at]) == @contest
    invariant @held is none
    invariant every done in 0..at { not calls_for_warning(start, moves, given, done) }
    invariant @past.starts_with(old @past) and @past.size == (old @past).size + at
    invariant are_stages(@past[(old @past).size..], start, moves)

    proof orbit.rest_can_be_finished(@contest.state.probe(:petrel), moves[at..])
    @past.push(@contest)
    fresh = fly_turn(edit @contest, line.unflown[at..], line.given, edit lines)
    if @contest.state.is_over() { return lines + screens.ending(@contest.state) }
    if not fresh.is_empty() {
      rest = line.unflown[at + 1..]
      if not rest.is_empty() { @held = Line { unflown: rest, given: line.given + fresh } }
      break
    }
  }

  if @held is some(held) {
    lines.push("Stopped. Type go to fly the rest: {command.spell(held.unflown)}")
  }

  lines + screens.overview(@contest.state)
}

// Makes the first of a line's unflown moves, and adds the turn's news and then its warnings.
// Returns those warnings.
fn fly_turn(
  edit contest: Contest,
  unflown: [Move],
  given: [Warning],
  edit lines: List<Text>,
) -> List<Warning> {
  proved require not contest.state.is_over()
  proved require unflown.size > 0 and contest.state.probe(:petrel).can_finish(unflown)

  claim contest == (old contest).after(unflown[0])
  claim contest.state.turn == (old contest).state.turn + 1
  claim contest.state.probe(:petrel) == (old contest).state.probe(:petrel).after(unflown[0])
  claim contest.state.comes_after((old contest).state)
  claim every warning: Warning {
    result.has(warning) == warnings.is_due(old contest, contest, unflown, given, warning)
  }

  claim result.is_empty() != warnings.is_any_due(old contest, contest, unflown, given)
  claim warnings.are_all_told(old contest, contest, unflown, given, lines)

  before = copy contest
  contest = before.after(unflown[0])
  lines.append(news.rival_burns(before.state, contest.state))
  lines.append(news.lines(contest.state))

  fresh = warnings.due(before, contest, unflown, given)
  for done, warning in fresh {
    invariant every told in fresh[..done] { lines.has(warnings.headline(told)) }

    lines.append(warnings.lines(contest, warning))
  }

  fresh
}

// Whether a warning is due after this move of a line that's flown from `start`.
spec fn calls_for_warning(start: Contest, moves: [Move], given: [Warning], at: Int) -> Bool {
  0 <= at < moves.size
    and start.after_all(moves[..at]) is some(before)
    and start.after_all(moves[..at + 1]) is some(after)
    and warnings.is_any_due(before, after, moves[at..], given)
}

// These are the contests just before each of the first moves of a line that's flown from `start`.
spec fn are_stages(stages: [Contest], start: Contest, moves: [Move]) -> Bool {
  stages.size <= moves.size
    and every at in 0..stages.size { start.after_all(moves[..at]) == stages[at] }
}

// Takes back the last turn, unless that would refill a tank or take back a credit.
fn Session.undo(edit self) -> List<Text> {
  claim if (old @past).last() is some(before)
      and before.state.record.firsts == (old @contest).state.record.firsts
      and every team: Team {
        before.state.probe(team).fuel <= (old @contest).state.probe(team).fuel
      } {
    @contest == before
      and @past + [before] == old @past
      and @held is none
      and @has_quit == old @has_quit
  } else {
    self == old self
      and result.first() == "No turn can be taken back."
      and result.size == if @past.is_empty() { 1 } else { 2 }
  }

  refused = "No turn can be taken back."
  before = @past.last() else return [refused]
  if @contest.state.has_burn_or_credit_since(before.state) {
    return [refused, news.why_final(before.state, @contest.state)]
  }

  turn = @contest.state.turn
  @contest = before
  @past.truncate(@past.size - 1)
  @held = none
  ["Turn {turn} is taken back."] + screens.overview(@contest.state)
}

// Flying a turn and taking it back leaves no trace, except that no moves are held. If the turn
// isn't taken back, nothing changes.
pub fn undo_leaves_no_trace(start: Session, move: Move) -> Bool {
  require not start.is_finished() and start.refusal([move]) is none

  claim result

  var session = copy start
  _ = session.fly(Line { unflown: [move] })
  flown = copy session
  _ = session.undo()
  if flown.contest.state.has_burn_or_credit_since(start.contest.state) {
    session == flown
  } else {
    session == Session { ..start, held: none }
  }
}

fn Session.follow(edit self, fuel: Int) -> List<Text> {
  proved require not @contest.state.is_over()

  rows = advice.rows(@contest.state, @contest.plans)
  row = rows.first_where(row => row.fuel() == fuel) else return [command.correction(:bad_row)]
  ["Flying: {command.spell(row.moves)}"] + @fly(Line { unflown: row.moves })
}

fn Session.forecast(self, moves: [Move]) -> List<Text> {
  if @refusal(moves) is some(reason) { return [command.objection(reason)] }

  forecast.lines(@contest.state, moves)
}

fn Session.plans(self, moves: [Move]) -> List<Text> {
  if @refusal(moves) is some(reason) { return [command.objection(reason)] }

  screens.intentions(@contest.state, @contest.plans, moves)
}

fn Session.refusal(self, moves: [Move]) -> Refusal? {
  @contest.state.probe(:petrel).course_refusal(moves)
}
