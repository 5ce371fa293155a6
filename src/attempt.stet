// The player's work on one level, with its undo history. It's kept while they try other levels.
import ./board { Board, Puzzle }
import ./commands { Change }
import ./refusals { Refusal }
import ./throws { Throw }

pub type Attempt {
  pub readonly board: Board,
  pub readonly earlier: List<Board> = [],
  pub readonly was_solved: Bool,
}
  claim every board in @earlier { board.puzzle == @board.puzzle }
  claim @was_solved or (not @board.wins() and every board in @earlier { not board.wins() })

  // Undo never moves a pinned throw.
  claim every at, board in @earlier { may_undo(@earlier.get(at + 1) else @board, board) }

// Whether going back keeps each pinned throw in place, and frees one only as its sole change.
spec fn may_undo(now: Board, before: Board) -> Bool {
  every hand in now.pins {
    before.routine.get(hand.turn()) == now.routine.get(hand.turn())
      and (before.pins.has(hand) or before.is_same_but_for_pin(now, hand))
  }
}

pub fn Attempt.new(puzzle: Puzzle) -> Attempt {
  board = Board.new(puzzle)
  Attempt { was_solved: board.rehearse().verdict is :won, board }
}

// The change is made on a copy, so a line that's refused partway places none of its throws. One
// that leaves the board as it was leaves nothing to undo.
pub fn Attempt.change(edit self, change: Change) {
  var changed = @board
  match change {
    :fill(throws) => fill(edit changed, throws)
    :set(hand, entry) => changed.set(hand, entry)
    :clear => changed.clear()
    :pin(hand) => changed.pin(hand)
    :unpin(hand) => changed.unpin(hand)
  }

  if changed.rehearse().verdict is :won { @was_solved = true }
  if changed != @board { @earlier.push(replace(edit @board, changed)) }
}

fn fill(edit board: Board, throws: [Throw]) {
  for placed, throw in throws {
    hand = board.first_blank() else fail Refusal.too_many_throws(placed)
    board.set(hand, throw)
  }
}

pub fn Attempt.undo(edit self) { @board = @earlier.pop() else fail Refusal.nothing_to_undo }
