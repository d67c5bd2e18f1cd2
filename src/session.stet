// Answers each line that the player types with the lines to print.
import ./advice
import ./board
import ./command { Mistake }
import ./contest { Contest }
import ./forecast
import ./game { Game }
import ./news
import ./orbit { Move, Refusal }
import ./plume { discovery_count, last_turn }
import ./record { Team }
import ./routes
import ./tables
import ./warnings { Warning }

// How many discoveries are listed under the board.
const upcoming_count = 4

const rules = """
  You fly Petrel (P). Skua (S) and Fulmar (F) are after the same discoveries.

  1. COLLECT: end a turn in the plume (*) beside Enceladus (E), on the track
     where a discovery is erupting.
  2. REPORT: end a later turn in the window (=). Only the first report scores.

  Inner tracks run faster, so to catch the moon, drop down and wait. A change of
  track costs 1 fuel, and there's no more to be had. The most points win.

  Rivals change their plans. They can swap back and forth between plans, and may
  start on one that the other has already answered. If a change would cost you a
  sample on board, or a first that your line was to report, you get a warning
  and any route that wins if they keep to their plans. The line stops, and its
  other moves are held until you type go, or fly another line in their place.
  After go, that line doesn't repeat a warning that it has given.

  If you miscount, undo steps back one turn at a time. Fuel and firsts are
  final, so it can't take back a turn on which any probe spent fuel or scored.
  It then says who did.
  """

const commands = """
  down, up          change track, for 1 fuel and one turn (d, u). A lone u is
                    refused, in case you meant undo
  wait [N]          coast for one turn, or N (w). Moves chain: down wait 3 up
  go                fly the moves that a warning held back (g)
  undo              take back the last turn, and discard any held moves
  forecast [MOVES]  see the encounters ahead, or try moves out for free (f)
  plans [MOVES]     the same, but with the burns that the rivals intend (p)
  route NAME...     find the cheapest and quickest ways to report these (r)
  advise            find the most points that each amount of fuel can add in the
                    next 24 turns, if the rivals keep to their plans (a)
  follow N          fly the row that advise shows for N fuel
  spray             list every discovery that's still to be collected (s)
  firsts            show the record of firsts
  board             show the board again (b, or an empty line)
  map               draw the tracks as circles, which the board lays flat (m)
  help, quit        (h, q)
  """

pub type Session {
  contest: Contest,
  past: List<Contest> = [],    // the contest just before each turn so far, oldest first
  held: List<Move> = [],       // the rest of the last line that was flown, if a warning stopped it
  warned: List<Warning> = [],  // the warnings that the held moves' line has given
  has_quit: Bool = false,
}
  // Each step into the past goes back by one turn.
  claim every at, earlier in @past {
    earlier.state.turn + (@past.size - at) == @contest.state.turn
  }
  // Held moves can always be flown.
  claim @contest.state.probe(:petrel).can_finish(@held)
  // A line's warnings are forgotten once none of its moves is held.
  claim if @held.is_empty() { @warned.is_empty() }
  // Nothing that the player types can refill a tank or take back a credit.
  claim every method { @contest.state.comes_after(old @contest.state) }

pub fn Session.new(take state: Game) -> Session { Session { contest: Contest.new(state) } }

pub fn Session.is_finished(self) -> Bool { @has_quit or @contest.state.is_over() }

pub fn Session.greeting(self) -> List<Text> {
  board.map(@contest.state) + [""] + help() + overview(@contest.state)
}

pub fn Session.prompt(self) -> Text {
  "Your move for turn {@contest.state.turn + 1}? (down, up, wait, forecast, plans, route, help)"
}

pub fn Session.respond(edit self, line: Str) -> List<Text> {
  require not @is_finished()

  // A line that takes no turn makes no difference to the game, or to what undo takes back.
  claim if @contest.state.turn == (old @contest).state.turn {
    @contest == old @contest and @past == old @past
  }

  request = command.parse(line) catch mistake { return [correction(mistake)] }
  match request {
    :fly(moves) => @fly(moves)
    :go => if @held.is_empty() { ["No moves are waiting."] } else { @fly(@held, @warned) }
    :undo => @undo()
    :follow(fuel) => @follow(fuel)
    :forecast(moves) => @forecast(moves)
    :plans(moves) => @plans(moves)
    :route(wanted) => routes.lines(@contest.state, @contest.plans, wanted)
    :advise => advice.lines(@contest.state, @contest.plans)
    :board => overview(@contest.state)
    :map => board.map(@contest.state)
    :spray => tables.spray(@contest.state, discovery_count)
    :firsts => tables.firsts(@contest.state)
    :help => help()
    :quit => @quit()
  }
}

pub fn Session.quit(edit self) -> List<Text> {
  @has_quit = true
  ["", "You leave after turn {@contest.state.turn} of {last_turn}."] + results(@contest.state)
}

// Makes the moves until a warning or the end of the game. If any is illegal, it makes none. If
// they're the rest of a line, `given` has the warnings that it gave before.
fn Session.fly(edit self, moves: [Move], given: [Warning] = []) -> List<Text> {
  proved require not @contest.state.is_over()

  spec start = old @contest
  claim if start.state.probe(:petrel).can_finish(moves) {
    played = @contest.state.turn - start.state.turn
    0 <= played <= moves.size
      and start.state.probe(:petrel).after_all(moves[..played]) == @contest.state.probe(:petrel)
      // The rivals do just what they would if the moves were played with no mission control.
      and start.after_all(moves[..played]) == @contest
      // No move is flown after a warning.
      and (every at in 0..played - 1 { not calls_for_warning(start, moves, given, at) })
      // Only a warning or the end of the game stops a line, and a warning holds all that's left.
      and (played == moves.size
        or (played > 0
          and (@contest.state.is_over() or calls_for_warning(start, moves, given, played - 1))))
      and (@contest.state.is_over() or @held == moves[played..])
  } else {
    self == old self
  }

  // The last turn that's flown is the only one that can have warnings, and they're all printed.
  claim if @contest.state.turn > start.state.turn and not @contest.state.is_over() {
    at = @contest.state.turn - start.state.turn - 1
    at < moves.size
      and start.after_all(moves[..at]) is some(before)
      and warnings.are_all_told(before, @contest, moves[at..], given, result)
  }

  // Held moves keep all the warnings that their line has given, and none from any other line.
  claim if @contest.state.turn > start.state.turn and not @held.is_empty() {
    at = @contest.state.turn - start.state.turn - 1
    at < moves.size and start.after_all(moves[..at]) is some(before) and every warning: Warning {
      @warned.has(warning)
        == (given.has(warning) or warnings.is_due(before, @contest, moves[at..], given, warning))
    }
  }

  // Each turn that's flown is remembered by itself, however long the line is.
  claim @past.starts_with(old @past)
    and @past.size == (old @past).size + @contest.state.turn - start.state.turn
    and are_stages(@past[(old @past).size..], start, moves)

  if @refusal(moves) is some(reason) { return [objection(reason)] }

  @held = []
  @warned = []
  var lines = List<Text>()
  for at in 0..moves.size {
    // The moves that are left can still be made, and the others have been.
    invariant not @contest.state.is_over() and @contest.state.probe(:petrel).can_finish(moves[at..])
    invariant @contest.state.turn == start.state.turn + at
    invariant start.state.probe(:petrel).after_all(moves[..at]) == @contest.state.probe(:petrel)
    invariant start.after_all(moves[..at]) == @contest
    invariant @held.is_empty() and @warned.is_empty()
    invariant every done in 0..at { not calls_for_warning(start, moves, given, done) }
    invariant @past.starts_with(old @past) and @past.size == (old @past).size + at
    invariant are_stages(@past[(old @past).size..], start, moves)

    proof orbit.rest_can_be_finished(@contest.state.probe(:petrel), moves[at..])
    @past.push(@contest)
    fresh = fly_turn(edit @contest, moves[at..], given, edit lines)
    if @contest.state.is_over() { return lines + ending(@contest.state) }
    if not fresh.is_empty() {
      @held = moves[at + 1..]
      if not @held.is_empty() { @warned = given + fresh }
      break
    }
  }

  if not @held.is_empty() {
    lines.push("Stopped. Type go to fly the rest: {command.spell(@held)}")
  }

  lines + overview(@contest.state)
}

// Makes the first of the moves that are left, and adds the turn's news and then its warnings.
// Returns those warnings.
fn fly_turn(
  edit contest: Contest,
  left: [Move],
  given: [Warning],
  edit lines: List<Text>,
) -> List<Warning> {
  proved require not contest.state.is_over()
  proved require left.size > 0 and contest.state.probe(:petrel).can_finish(left)

  claim contest == (old contest).after(left[0])
  claim contest.state.turn == (old contest).state.turn + 1
  claim contest.state.probe(:petrel) == (old contest).state.probe(:petrel).after(left[0])
  claim contest.state.comes_after((old contest).state)
  claim every warning: Warning {
    result.has(warning) == warnings.is_due(old contest, contest, left, given, warning)
  }

  claim result.is_empty() != warnings.is_any_due(old contest, contest, left, given)
  claim warnings.are_all_told(old contest, contest, left, given, lines)

  before = copy contest
  contest = before.after(left[0])
  lines.append(news.rival_burns(before.state, contest.state))
  lines.append(news.lines(contest.state))

  fresh = warnings.due(before, contest, left, given)
  for done, warning in fresh {
    invariant every told in fresh[..done] { lines.has(warnings.headline(told)) }

    lines.append(warnings.lines(contest, warning))
  }

  fresh
}

// Whether a warning is due after this move of a line that's flown from `start`.
spec fn calls_for_warning(start: Contest, moves: [Move], given: [Warning], at: Int) -> Bool {
  0 <= at < moves.size
    and start.after_all(moves[..at]) is some(before)
    and start.after_all(moves[..at + 1]) is some(after)
    and warnings.is_any_due(before, after, moves[at..], given)
}

// These are the contests just before each of the first moves of a line that's flown from `start`.
spec fn are_stages(stages: [Contest], start: Contest, moves: [Move]) -> Bool {
  stages.size <= moves.size
    and every at in 0..stages.size { start.after_all(moves[..at]) == stages[at] }
}

// Takes back the last turn, unless that would refill a tank or take back a credit.
fn Session.undo(edit self) -> List<Text> {
  claim if (old @past).last() is some(before)
      and before.state.record.firsts == (old @contest).state.record.firsts
      and every team: Team {
        before.state.probe(team).fuel <= (old @contest).state.probe(team).fuel
      } {
    @contest == before
      and @past + [before] == old @past
      and @held.is_empty()
      and @has_quit == old @has_quit
  } else {
    self == old self
      and result.first() == "No turn can be taken back."
      and result.size == if @past.is_empty() { 1 } else { 2 }
  }

  refused = "No turn can be taken back."
  before = @past.last() else return [refused]
  if @contest.state.has_burn_or_credit_since(before.state) {
    return [refused, news.why_final(before.state, @contest.state)]
  }

  turn = @contest.state.turn
  @contest = before
  @past.truncate(@past.size - 1)
  @held = []
  @warned = []
  ["Turn {turn} is taken back."] + overview(@contest.state)
}

// Flying a turn and taking it back leaves no trace, except that no moves are held. If the turn
// isn't taken back, nothing changes.
pub fn undo_leaves_no_trace(start: Session, move: Move) -> Bool {
  require not start.is_finished() and start.refusal([move]) is none

  claim result

  var session = copy start
  _ = session.fly([move])
  flown = copy session
  _ = session.undo()
  if flown.contest.state.has_burn_or_credit_since(start.contest.state) {
    session == flown
  } else {
    session == Session { ..start, held: [], warned: [] }
  }
}

fn Session.follow(edit self, fuel: Int) -> List<Text> {
  proved require not @contest.state.is_over()

  rows = advice.rows(@contest.state, @contest.plans)
  row = rows.first_where(row => row.fuel() == fuel) else return [correction(:bad_row)]
  ["Flying: {command.spell(row.moves)}"] + @fly(row.moves)
}

fn Session.forecast(self, moves: [Move]) -> List<Text> {
  if @refusal(moves) is some(reason) { return [objection(reason)] }

  forecast.lines(@contest.state, moves)
}

fn Session.plans(self, moves: [Move]) -> List<Text> {
  if @refusal(moves) is some(reason) { return [objection(reason)] }

  plans = @contest.plans
  intentions = record.rivals.map(team => intention(team, plans[Int(team)]))
  intentions + [""] + forecast.planned_lines(@contest.state, [moves, plans[1], plans[2]])
}

fn Session.refusal(self, moves: [Move]) -> Refusal? {
  @contest.state.probe(:petrel).course_refusal(moves)
}

fn overview(state: Game) -> List<Text> {
  title = if state.turn == 0 { "At the start" } else { "After turn {state.turn} of {last_turn}" }
  var lines: List<Text> = ["", title]
  lines.append(board.strip(state))
  lines.append([""] + tables.teams(state))
  lines.append([""] + tables.spray(state, upcoming_count))
  lines.append(["", forecast.summary(state)])
  lines
}

fn intention(team: Team, plan: [Move]) -> Text {
  if plan.is_empty() { return "{team.title} has no plan, and will coast." }
  "{team.title}'s plan, for {orbit.fuel_for(plan)} fuel: {command.spell(plan)}"
}

fn results(state: Game) -> List<Text> { tables.firsts(state) + [""] + tables.teams(state) }

fn ending(state: Game) -> List<Text> {
  ["", "The mission is over."] + results(state) + ["", tables.verdict(state)]
}

fn help() -> List<Text> { "{rules}\n\n{commands}".lines().map(line => "{line}") }

fn correction(mistake: Mistake) -> Text {
  match mistake {
    :unknown_word => "That isn't a command. Type help for the list."
    :bad_discovery => "Name a discovery or several, as in: route salt silica"
    :bad_row => "Give the fuel of a row that advise shows."
    :bad_wait => "A wait can be from 1 to {last_turn} turns."
    :lone_u => "Type up to climb, or undo to take back a turn."
  }
}

table objection(reason: Refusal) -> Str {
  :no_fuel         => "You haven't enough fuel for that."
  :no_lower_track  => "That would take you below track 1."
  :no_higher_track => "That would take you above track 4."
}
