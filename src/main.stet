import cli
import io
import system
import ./game { Game }
import ./guide

// Old News from Port, a sea trading game. Type help once it starts.
data Options {
  seed: u32?,  // the same seed and the same commands give the same game
}

Options is cli.Cli

fn play(seed: Int) {
  var game = Game(seed)
  Console.print(guide.welcome(seed))
  while not game.is_over {
    Console.print("\n{game.prompt()}")
    line = io.read_stdin_line(system.no_limit) else return
    if not line.trim().is_empty() { Console.print(game.respond(line.utf8_lossy())) }
  }
}

fn main() -> u8 {
  options = cli.read<Options>("old-news") catch e { return cli.report(e) }
  seed = options.seed else u32(Random.below(1_000_000))
  play(seed) catch e { return io.report(1, "old-news: {e}") }
  0
}
