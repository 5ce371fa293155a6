// Finds the winning ways to fill a puzzle's blanks.
part proofs/solver

import ./board { Board, Puzzle, fills, filling_adds_uses }
import ./jugglers { Club, Hand, Pattern }
import ./rulebook
import ./throws { Throw }

pub type Hint = take_back(Hand) | place(Hand, Throw) | already_solved | unsolvable

pub spec fn solves(answer: Board, puzzle: Puzzle) -> Bool {
  answer.puzzle == puzzle and answer.wins()
}

pub spec fn can_be_won(puzzle: Puzzle) -> Bool {
  any answer: Board { solves(answer, puzzle) }
}

// Whether `answer` wins, and has all of the throws that are on `board`.
pub spec fn completes(answer: Board, board: Board) -> Bool {
  solves(answer, board.puzzle) and fills(answer.routine, board.routine)
}

// Wrong throws come first, since one of them may be needed somewhere else.
pub fn hint(board: Board) -> Hint {
  claim (result is :already_solved) == board.wins()
  claim (result is :unsolvable) == (not can_be_won(board.puzzle))

  // A throw is suggested for the next blank, and only if the board can still be won with it.
  claim if result is :place(hand, throw) {
    board.first_blank() == hand and any answer: Board {
      completes(answer, board) and answer.routine.get(hand.turn()) == some(some(throw))
    }
  }

  // A throw is only called wrong if it's the player's own, and the board can't be won as it is.
  claim if result is :take_back(hand) {
    board.puzzle.given.get(hand.turn()) is some(none)
      and board.routine[hand.turn()] is not none
      and (every answer: Board { not completes(answer, board) })
      and any answer: Board {
        solves(answer, board.puzzle) and answer.routine[hand.turn()] != board.routine[hand.turn()]
      }
  }

  answers = solutions(board.puzzle)
  nearest = answers.min_by(answer => wrong_turns(board, answer).size) else return :unsolvable
  if wrong_turns(board, nearest).first() is some(turn) { return :take_back(Hand.of_turn(turn)) }

  blank = board.first_blank() else return :already_solved
  :place(blank, nearest.routine[blank.turn()] else panic("a solution has no blanks"))
}

fn wrong_turns(board: Board, answer: Board) -> List<Size> {
  proved require answer.puzzle == board.puzzle
  claim (result.size == 0) == fills(answer.routine, board.routine)
  claim every turn in result {
    board.routine.get(turn) is some(some(throw)) and answer.routine[turn] != throw
  }

  var turns = List<Size>()
  for turn, entry in board.routine {
    if entry is not none and entry != answer.routine[turn] { turns.push(turn) }
  }

  turns
}

pub fn solutions(puzzle: Puzzle) -> List<Board> {
  claim every answer in result { solves(answer, puzzle) }
  claim every answer: Board {
    if solves(answer, puzzle) { result.has(answer) }
  }

  completions(Board.new(puzzle))
}

// Fills the blanks in reading order, and gives up on a board as soon as it has a fault.
fn completions(board: Board) -> List<Board> {
  claim every answer in result { completes(answer, board) }
  claim every answer: Board {
    if completes(answer, board) { result.has(answer) }
  }

  rehearsal = board.rehearse()
  prove every answer: Board {
    if completes(answer, board) { rehearsal.verdict is :waiting or answer == board }
  } by {
    same_start_same_legality(
      board.puzzle.goal.pattern, board.routine, answer.routine, rehearsal.air.turn,
    )
  }

  if rehearsal.verdict is :won { return [board] }
  if rehearsal.verdict is not :waiting { return [] }

  spec blank = rehearsal.air.turn
  prove every answer: Board {
    if completes(answer, board) {
      answer.routine[blank] is some(throw) and board.remaining(throw) > 0
    }
  } by {
    if answer.routine[blank] is some(throw) {
      filling_adds_uses(board.routine.with_item_at(blank, throw), answer.routine)
    }
  }

  var found = List<Board>()
  tray = board.tray()
  choices = Set.of(tray).keys()
  prove every throw: Throw {
    if board.remaining(throw) > 0 { tray.has(throw) }
  }

  prove every throw in tray { choices.has(throw) }
  for tried, throw in choices {
    // All that's found is a solution, and no solution with a throw that's been tried is missing.
    invariant every answer in found { completes(answer, board) }
    invariant every answer: Board {
      if completes(answer, board) and answer.routine[blank] is some(needed) {
        if choices[..tried].has(needed) { found.has(answer) }
      }
    }

    var filled = board
    filled.set(rehearsal.air.hand(), throw) catch _ { panic("a blank takes any throw in the tray") }
    found.append(completions(filled))
  }

  found
}
