// The player's work on one level, with its undo history. It's kept while they try other levels.
import ./board { Board, Puzzle }
import ./refusals { Refusal }

pub type Attempt {
  pub readonly board: Board,
  pub readonly earlier: List<Board> = [],
  pub readonly was_solved: Bool,
}
  claim every board in @earlier { board.puzzle == @board.puzzle }
  claim @was_solved or (not @board.wins() and every board in @earlier { not board.wins() })

  // Undo never moves a pinned throw.
  claim every at, board in @earlier { may_undo(@earlier.get(at + 1) else @board, board) }

// Whether going back keeps each pinned throw in place, and frees one only as its sole change.
pub spec fn may_undo(now: Board, before: Board) -> Bool {
  every hand in now.pins {
    before.routine.get(hand.turn()) == now.routine.get(hand.turn())
      and (before.pins.has(hand) or before.is_same_but_for_pin(now, hand))
  }
}

pub fn Attempt.new(puzzle: Puzzle) -> Attempt {
  board = Board.new(puzzle)
  Attempt { was_solved: board.rehearse().verdict is :won, board }
}

// A change that leaves the board as it was leaves nothing to undo.
pub fn Attempt.change_to(edit self, take changed: Board) {
  proved require changed.puzzle == @board.puzzle and may_undo(changed, @board)

  if changed.rehearse().verdict is :won { @was_solved = true }
  if changed != @board { @earlier.push(replace(edit @board, changed)) }
}

pub fn Attempt.undo(edit self) { @board = @earlier.pop() else fail Refusal.nothing_to_undo }
