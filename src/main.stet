// Reads the player's lines from standard input, and prints the game's answers.
import cli
import io
import system
import terminal
import ./commands
import ./game { Game }
import ./help
import ./puzzle_file { Refusal }

// A timing puzzle about two jugglers. Start it, and type help for the rules.
data Options {}

Options is cli.Cli

type Quit {}

fn print_lines(lines: [Text]) {
  for line in lines { Console.print(line) }
}

// The player types the name, so it may be any file that they can read.
fn read_named_file(file: Str) -> List<u8> {
  io.read(system.any_path(file), max_bytes: puzzle_file.max_bytes) catch e {
    fail if e.reason is :too_large { Refusal.too_big } else { Refusal.unreadable }
  }
}

fn answer(edit game: Game, line: [u8]) {
  text = line.utf8_lossy()
  if commands.file_to_load(text) is some(file) {
    print_lines(game.load(read_named_file(file)) catch refusal { [refusal.line(file)] })
    return
  }

  command = commands.parse(text) else {
    Console.print("That isn't a throw or a command. Type help to see them.")
    return
  }

  print_lines(game.respond(command))
  if command is :quit { fail Quit {} }
}

fn main() -> u8 {
  _ = cli.read<Options>("red-club") catch e { return cli.report(e) }
  Console.print(help.welcome)
  var sitting = Game.new(terminal.palette(:output))
  print_lines(sitting.screen())
  io.each_stdin_line(line => answer(edit sitting, line)) catch e {
    return match e {
      Quit(_) => 0
      io.Error(reason) => io.report(1, "red-club: {reason}")
    }
  }

  0
}
