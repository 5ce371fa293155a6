// Types lines into a game and reads its screens, as a player would.
import ../board { Puzzle }
import ../commands
import ../game { Game }
import ../levels
import ../solver

pub fn typed(edit game: Game, line: Str) -> List<Text> {
  game.respond(commands.parse(line) else panic("not a command: {line}"))
}

pub fn solved_titles(edit game: Game) -> List<Text> {
  typed(edit game, "list").filter(line => line.ends_with("(solved)"))
}

pub fn solve(edit game: Game, position: Int) -> List<Text> {
  puzzle = levels.all[position].puzzle
  var words = List<Text>()
  for turn, entry in solver.solutions(puzzle)[0].routine {
    if puzzle.given[turn] is none and entry is some(throw) { words.push(throw.notation()) }
  }

  _ = typed(edit game, "puzzle {position + 1}")
  typed(edit game, words.join(" "))
}

pub fn supply_word(puzzle: Puzzle, pick: Int) -> Text {
  puzzle.supply[pick % puzzle.supply.size].notation()
}

pub fn blank_addresses(puzzle: Puzzle) -> List<Text> {
  var addresses = List<Text>()
  for turn, entry in puzzle.given {
    if entry is none {
      addresses.push("{if turn % 2 == 0 { "a" } else { "b" }}{turn / 2 + 1}")
    }
  }

  addresses
}

pub data Blank { word: Text = "", is_pinned: Bool = false }

// Reads what's between the brackets of both rows of throws, in reading order.
pub fn shown_in_blanks(screen: [Text]) -> List<Blank> {
  rows = screen.filter(line => line.starts_with("    throws"))
  var shown = List<Blank>()
  for column in 0..80 {
    for row in rows {
      if row.get(column) is some('[' | '<') {
        word = row[column + 1..column + 3].trim().replace("??", "")
        shown.push(Blank { word, is_pinned: row[column] == '<' })
      }
    }
  }

  shown
}

pub fn shown_in_tray(screen: [Text]) -> List<Text> {
  screen.filter_map(row => row.strip_prefix("Tray: ")).join("").words().map(word => copy word)
}
