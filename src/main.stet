// Plays the game on standard input and output, a line at a time.
import cli
import io
import ./game { Game }

// Tie bobbins to bells so that the ringing tells you which thread snapped.
data Options {
  seed: Int?,  // stage the same breaks and pick the same patterns each time
}

Options is cli.Cli { seed as "--seed N" }

fn main() -> u8 {
  options = cli.read<Options>("snapped") catch e { return cli.report(e) }
  var game = Game(options.seed else Random.below(Int.max_value())), input = io.stdin()
  Console.print("{game.opening()}\n")
  while not game.is_over {
    line = input.read_line() else break
    Console.print("{game.respond(line.utf8_lossy())}\n")
  }

  0
}
