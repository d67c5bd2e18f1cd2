// Reads back what the game prints, as a player would, for the other modules' tests.
import ./command
import ./orbit { Move }
import ./record { Team }

pub fn moves_in(typed: Str) -> List<Move> {
  :fly(moves) = command.parse(typed) else panic("it should be a line of moves")
  moves
}

fn number_in(word: Str) -> Int {
  word.trim_chars(ascii_set("(+):,.")).to_int() else panic("it should be a number")
}

pub fn turn_news(lines: [Text]) -> List<Text> {
  lines.filter(line => line.starts_with("  Turn ") and line.contains(":"))
}

// The warnings, with their routes and the notice that the line has stopped.
pub fn alerts(lines: [Text]) -> List<Text> {
  starts = ["Warning", "  Winning route", "  No route wins", "Stopped"]
  lines.filter(line => starts.any(start => line.starts_with(start)))
}

// Just the first line of each warning.
pub fn headlines(lines: [Text]) -> List<Text> { lines.filter(line => line.starts_with("Warning")) }

pub data ToldFirst { turn: Int, team: Text, name: Text, points: Int }

// Reads each line such as "  Turn 11: Petrel is FIRST to report silica (+3)."
pub fn told_firsts(lines: [Text]) -> List<ToldFirst> {
  lines.filter(line => line.contains(" is FIRST ")).map(line => {
    words = line.words().list()
    turn = number_in(words[1])
    ToldFirst { turn, team: words[2], name: words[7], points: number_in(words[8]) }
  })
}

// The turn, the name and the points of each first that's told of this team.
pub fn firsts_of(lines: [Text], team: Team) -> List<(Int, Text, Int)> {
  told_firsts(lines)
    .filter(first => first.team == team.title)
    .map(first => (first.turn, first.name, first.points))
}

pub data RouteRow { fuel: Int, collect: Text, report: Text, race: Text, moves: Text }

// Reads the answer to `route`. It's a single line if there are no routes.
pub fn route_rows(answer: [Text]) -> List<RouteRow> {
  if answer.size == 1 { return [] }
  answer[2..].map(line => {
    cells = line.split_text("  ").filter(cell => not cell.is_blank()).map(cell => cell.trim())
    [fuel, collect, report, race, moves] = cells else panic("a route has five columns")
    RouteRow { fuel: number_in(fuel), collect, report, race, moves }
  })
}

// The summary is the whole of the row's first line, and the gain is that line up to its colon.
pub data AdviceRow { fuel: Int, summary: Text, gain: Text, moves: Text }

// Reads the answer to `advise`.
pub fn advice_rows(answer: [Text]) -> List<AdviceRow> {
  answer[1..].chunks(2).map(row => AdviceRow {
    fuel: number_in(row[0].trim().cut(' ').0),
    summary: row[0],
    gain: row[0].cut(':').0,
    moves: row[1].trim(),
  })
}
