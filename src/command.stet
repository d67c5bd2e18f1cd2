// Reads what the player types.
import ./orbit { Move }
import ./plume { last_turn }

pub type Command = fly(List<Move>) | forecast(List<Move>) | board | spray | firsts | help | quit

pub type Mistake = unknown_word | bad_wait

// A blank line shows the board again, so that a stray Enter never costs a turn.
pub fn parse(line: Str) -> Command {
  lowered = line.lower_ascii()
  words = lowered.words().list()
  match words {
    [] | ["board" | "b"] => :board
    ["forecast" | "f", ..] => :forecast(parse_moves(words[1..]))
    ["spray" | "s"] => :spray
    ["firsts"] => :firsts
    ["help" | "h" | "?"] => :help
    ["quit" | "q"] => :quit
    else => :fly(parse_moves(words))
  }
}

fn parse_moves(words: [Str]) -> List<Move> {
  var moves = List<Move>(), at = 0
  while at < words.size {
    word = words[at]
    at += 1
    match word {
      "down" | "d" => moves.push(:down)
      "up" | "u" => moves.push(:up)
      "wait" | "w" => {
        var turns = 1
        if words.get(at) is some(next) and not next.bytes.any(byte => byte.is_letter()) {
          turns = next.to_int() else fail Mistake.bad_wait
          if not (1 <= turns <= last_turn) { fail Mistake.bad_wait }
          at += 1
        }

        moves.grow_by(turns, :wait)
      }
      else => fail Mistake.unknown_word
    }
  }

  moves
}
