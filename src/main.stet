// Plays the game on standard input and output, a line at a time.
import io
import ./game { Game }

fn main() {
  var game = Game(), input = io.stdin()
  Console.print("{game.opening()}\n")
  while not game.is_over {
    line = input.read_line() else break
    Console.print("{game.respond(line.utf8_lossy())}\n")
  }
}
