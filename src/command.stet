// Reads what the player types, and says what's wrong with a line that's refused.
import ./orbit { Move, Refusal }
import ./plume { Discovery, last_turn }

pub type Command =
  | fly(List<Move>)
  | go
  | undo
  | follow(fuel: Int)
  | forecast(List<Move>)
  | plans(List<Move>)
  | route(List<Discovery>)
  | advise
  | board
  | map
  | spray
  | firsts
  | help
  | quit

pub type Mistake = unknown_word | bad_wait | bad_discovery | bad_row | lone_u

pub fn correction(mistake: Mistake) -> Text {
  match mistake {
    :unknown_word => "That isn't a command. Type help for the list."
    :bad_discovery => "Name a discovery or several, as in: route salt silica"
    :bad_row => "Give the fuel of a row that advise shows."
    :bad_wait => "A wait can be from 1 to {last_turn} turns."
    :lone_u => "Type up to climb, or undo to take back a turn."
  }
}

pub table objection(reason: Refusal) -> Str {
  :no_fuel         => "You haven't enough fuel for that."
  :no_lower_track  => "That would take you below track 1."
  :no_higher_track => "That would take you above track 4."
}

// A blank line shows the board again, so that a stray Enter never costs a turn.
pub fn parse(line: Str) -> Command {
  lowered = line.lower_ascii()
  words = lowered.words().list()
  match words {
    [] | ["board" | "b"] => :board
    ["go" | "g"] => :go
    ["undo"] => :undo
    ["u"] => fail Mistake.lone_u  // It may be meant as undo, and a climb can't be taken back.
    ["follow", fuel] => :follow(fuel.to_int() else fail Mistake.bad_row)
    ["follow", ..] => fail Mistake.bad_row
    ["forecast" | "f", ..] => :forecast(parse_moves(words[1..]))
    ["plans" | "p", ..] => :plans(parse_moves(words[1..]))
    ["route" | "r", ..] => :route(parse_discoveries(words[1..]))
    ["advise" | "a"] => :advise
    ["map" | "m"] => :map
    ["spray" | "s"] => :spray
    ["firsts"] => :firsts
    ["help" | "h" | "?"] => :help
    ["quit" | "q"] => :quit
    else => :fly(parse_moves(words))
  }
}

fn parse_discoveries(words: [Str]) -> List<Discovery> {
  if words.is_empty() { fail Mistake.bad_discovery }

  var named = List<Discovery>()
  for word in words {
    named.push_unique(Discovery.from_name(word) else fail Mistake.bad_discovery)
  }

  named
}

fn parse_moves(words: [Str]) -> List<Move> {
  var moves = List<Move>(), at = 0
  while at < words.size {
    word = words[at]
    at += 1
    match word {
      "down" | "d" => moves.push(:down)
      "up" | "u" => moves.push(:up)
      "wait" | "w" => {
        var turns = 1
        if words.get(at) is some(next) and not next.bytes.any(byte => byte.is_letter()) {
          turns = next.to_int() else fail Mistake.bad_wait
          if not (1 <= turns <= last_turn) { fail Mistake.bad_wait }
          at += 1
        }

        moves.grow_by(turns, :wait)
      }
      else => fail Mistake.unknown_word
    }
  }

  moves
}

// Writes the moves as the player would type them.
pub fn spell(moves: [Move]) -> Text {
  var words = List<Text>()
  for same in moves.chunks_by(move => move) {
    // Held moves can go on past the end of the game, for longer than one wait may.
    for run in same.chunks(last_turn) {
      if run[0] == :wait and run.size > 1 {
        words.push("wait {run.size}")
      } else {
        for move in run { words.push(move.name) }
      }
    }
  }

  words.join(" ")
}
