import cli
import io
import ./session { Session }

// Keep an ice hotel open as far into spring as you dare.
data Options {
  seed: Int?,  // play the weather and the guests of this winter
}

Options is cli.Cli { seed as "--seed N" }

fn main() -> u8 {
  options = cli.read<Options>("ice-hotel") catch e { return cli.report(e) }
  var player = Session(options.seed else Random.below(100_000))
  Console.print("{player.welcome()}\n")

  var input = io.stdin()
  while not player.is_over() {
    line = input.read_line() else break
    if player.respond(line.utf8_lossy()) is some(reply) { Console.print("{reply}\n") }
  }

  0
}
