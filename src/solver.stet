// Finds the winning ways to fill a puzzle's blanks.
import ./board { Board, Puzzle }

pub fn solutions(puzzle: Puzzle) -> List<Board> { completions(Board.new(puzzle)) }

// Fills the blanks in reading order, and gives up on a board as soon as it has a fault.
fn completions(board: Board) -> List<Board> {
  rehearsal = board.rehearse()
  if rehearsal.verdict is :won { return [board] }
  if rehearsal.verdict is not :waiting { return [] }

  var found = List<Board>()
  for throw in Set.of(board.tray()) {
    var filled = board
    filled.set(rehearsal.air.hand(), throw) catch _ { panic("a blank takes any throw in the tray") }
    found.append(completions(filled))
  }

  found
}
