// crown [NUMBER]
//
// Plays The Windblown Crown, reading and printing whole lines.
import cli
import io
import ./command
import ./game { Game }
import ./puzzle { Number }

// Plan a voyage that is certain to catch a crown that blows to another island every night.
data Options {
  archipelago: Number = 1,  // the archipelago to start at
}

Options is cli.Cli { archipelago as "NUMBER" }

const reminder = "Type an island's letter for each boat, as in A C, or type help."

fn play(number: Number) {
  var session = Game.new(number), input = io.stdin()
  Console.print("{game.rules}\n{reminder}\n\n{session.view()}")
  while input.read_line() is some(line) {
    order = command.parse(line.utf8_lossy()) else {
      Console.print("\n{reminder}")
      continue
    }

    Console.print("\n{session.obey(order)}")
    if order is :quit { return }
  }
}

fn main() -> u8 {
  options = cli.read<Options>("crown") catch e { return cli.report(e) }
  play(options.archipelago) catch e { return io.report(2, "crown: {e}") }
  0
}
