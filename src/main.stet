// The game's only input and output: it reads a line, and prints the session's answer.
import cli
import io
import ./game { Game }
import ./session { Session }

// A seed that's picked for the player is short enough to type again.
const seed_choices = 100_000

// Through the Ice Plume: race two rival probes to sample the spray of Enceladus and report first.
data Options {
  seed: Int?,  // play this game again; without it, a new one is dealt
}

Options is cli.Cli { seed as "--seed N" }

fn print_lines(lines: [Text]) {
  for line in lines { Console.print(line) }
}

fn main() -> u8 {
  options = cli.read<Options>("plume") catch e { return cli.report(e) }
  seed = options.seed else Random.below(seed_choices)
  var playing = Session.new(Game.from_seed(seed)), input = io.stdin()
  print_lines(["THROUGH THE ICE PLUME (seed {seed})", ""] + playing.greeting())

  while not playing.is_finished() {
    print_lines(["", playing.prompt()])
    typed = input.read_line() catch e { return io.report(2, "plume: {e}") }
    print_lines(
      if typed is some(line) { playing.respond(line.utf8_lossy()) } else { playing.quit() }
    )
  }

  0
}
