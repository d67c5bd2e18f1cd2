// Answers each line that the player types with the lines to print. The two things that can change
// the game have their own parts: flying a line of moves, and undo.
part flying, undo

import ./advice
import ./board
import ./command
import ./contest { Contest }
import ./forecast
import ./game { Game }
import ./help
import ./news
import ./orbit { Move, Refusal }
import ./plume { discovery_count }
import ./record { Team }
import ./routes
import ./screens
import ./tables
import ./warnings { Warning }

pub type Session {
  contest: Contest,
  past: List<Contest> = [],  // the contest just before each turn so far, oldest first
  held: Line? = none,        // the rest of the last line that was flown, if a warning stopped it
  has_quit: Bool = false,
}
  // Each step into the past goes back by one turn.
  claim every at, earlier in @past {
    earlier.state.turn + (@past.size - at) == @contest.state.turn
  }
  // A line is held only while it has moves left, and they can always be flown.
  claim if @held is some(line) {
    not line.unflown.is_empty() and @contest.state.probe(:petrel).can_finish(line.unflown)
  }
  // Nothing that the player types can refill a tank or take back a credit.
  claim every method { @contest.state.comes_after(old @contest.state) }

pub fn Session.new(take state: Game) -> Session { Session { contest: Contest.new(state) } }

pub fn Session.is_finished(self) -> Bool { @has_quit or @contest.state.is_over() }

pub fn Session.greeting(self) -> List<Text> { screens.greeting(@contest.state) }

pub fn Session.prompt(self) -> Text { screens.prompt(@contest.state) }

pub fn Session.respond(edit self, typed: Str) -> List<Text> {
  require not @is_finished()

  // A line that takes no turn makes no difference to the game, or to what undo takes back.
  claim if @contest.state.turn == (old @contest).state.turn {
    @contest == old @contest and @past == old @past
  }

  request = command.parse(typed) catch mistake { return [command.correction(mistake)] }
  match take request {
    :fly(moves) => @fly(Line { unflown: moves })
    :go => if @held is some(line) { @fly(line) } else { ["No moves are waiting."] }
    :undo => @undo()
    :follow(fuel) => @follow(fuel)
    :forecast(moves) => @forecast(moves)
    :plans(moves) => @plans(moves)
    :route(wanted) => routes.lines(@contest.state, @contest.plans, wanted)
    :advise => advice.lines(@contest.state, @contest.plans)
    :board => screens.overview(@contest.state)
    :map => board.map(@contest.state)
    :spray => tables.spray(@contest.state, discovery_count)
    :firsts => tables.firsts(@contest.state)
    :help => help.lines()
    :quit => @quit()
  }
}

pub fn Session.quit(edit self) -> List<Text> {
  @has_quit = true
  screens.farewell(@contest.state)
}

fn Session.follow(edit self, fuel: Int) -> List<Text> {
  proved require not @contest.state.is_over()

  rows = advice.rows(@contest.state, @contest.plans)
  row = rows.first_where(row => row.fuel() == fuel) else return [command.correction(:bad_row)]
  ["Flying: {command.spell(row.moves)}"] + @fly(Line { unflown: row.moves })
}

fn Session.forecast(self, moves: [Move]) -> List<Text> {
  if @refusal(moves) is some(reason) { return [command.objection(reason)] }

  forecast.lines(@contest.state, moves)
}

fn Session.plans(self, moves: [Move]) -> List<Text> {
  if @refusal(moves) is some(reason) { return [command.objection(reason)] }

  screens.intentions(@contest.state, @contest.plans, moves)
}

fn Session.refusal(self, moves: [Move]) -> Refusal? {
  @contest.state.probe(:petrel).course_refusal(moves)
}
