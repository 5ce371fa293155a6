// Reads the player's lines from standard input, and prints the game's answers.
import cli
import io
import terminal
import ./commands
import ./game { Game }

// A timing puzzle about two jugglers. Start it, and type help for the rules.
data Options {}

Options is cli.Cli

type Quit {}

fn print_lines(lines: [Text]) {
  for line in lines { Console.print(line) }
}

fn answer(edit game: Game, line: [u8]) {
  command = commands.parse(line.utf8_lossy()) else {
    Console.print("That isn't a throw or a command. Type help to see them.")
    return
  }

  print_lines(game.respond(command))
  if command is :quit { fail Quit {} }
}

fn main() -> u8 {
  _ = cli.read<Options>("red-club") catch e { return cli.report(e) }
  Console.print(game.welcome)
  var sitting = Game.new(terminal.palette(:output))
  print_lines(sitting.screen())
  io.each_stdin_line(line => answer(edit sitting, line)) catch e {
    return match e {
      Quit(_) => 0
      io.Error(reason) => io.report(1, "red-club: {reason}")
    }
  }

  0
}
