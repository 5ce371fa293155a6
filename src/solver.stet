// Finds the winning ways to fill a puzzle's blanks.
import ./board { Board, Puzzle }
import ./jugglers { Hand }
import ./throws { Throw }

pub type Hint = take_back(Hand) | place(Hand, Throw) | already_solved | unsolvable

// Wrong throws come first, since one of them may be needed somewhere else.
pub fn hint(board: Board) -> Hint {
  answers = solutions(board.puzzle)
  nearest = answers.min_by(answer => wrong_turns(board, answer).size) else return :unsolvable
  if wrong_turns(board, nearest).first() is some(turn) { return :take_back(Hand.of_turn(turn)) }

  blank = board.first_blank() else return :already_solved
  :place(blank, nearest.routine[blank.turn()] else panic("a solution has no blanks"))
}

fn wrong_turns(board: Board, answer: Board) -> List<Size> {
  var turns = List<Size>()
  for turn, entry in board.routine {
    if entry is not none and entry != answer.routine[turn] { turns.push(turn) }
  }

  turns
}

pub fn solutions(puzzle: Puzzle) -> List<Board> { completions(Board.new(puzzle)) }

// Fills the blanks in reading order, and gives up on a board as soon as it has a fault.
fn completions(board: Board) -> List<Board> {
  rehearsal = board.rehearse()
  if rehearsal.verdict is :won { return [board] }
  if rehearsal.verdict is not :waiting { return [] }

  var found = List<Board>()
  for throw in Set.of(board.tray()) {
    var filled = board
    filled.set(rehearsal.air.hand(), throw) catch _ { panic("a blank takes any throw in the tray") }
    found.append(completions(filled))
  }

  found
}
