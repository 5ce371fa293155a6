// Finds the winning ways to fill a puzzle's blanks.
part proofs/solver

import ./air { Air }
import ./board { Board, Puzzle, fills, filling_adds_uses }
import ./jugglers { Club, Hand, Pattern }
import ./rehearsal { Goal }
import ./rulebook
import ./throws { Throw }

pub type Hint =
  | take_back(Hand)
  | unpin(Hand)  // This throw is wrong, and can't be taken back while it's pinned.
  | place(Hand, Throw)
  | already_solved
  | unsolvable

// An answer has no pins, or each winning routine would count once for every way to pin it.
pub spec fn solves(answer: Board, puzzle: Puzzle) -> Bool {
  answer.puzzle == puzzle and answer.wins() and answer.pins.size == 0
}

pub spec fn can_be_won(puzzle: Puzzle) -> Bool {
  any answer: Board { solves(answer, puzzle) }
}

// Whether `answer` wins, and has all of the throws that are on `board`.
pub spec fn completes(answer: Board, board: Board) -> Bool {
  solves(answer, board.puzzle) and fills(answer.routine, board.routine)
}

spec fn keeps_pins(answer: Board, board: Board) -> Bool {
  solves(answer, board.puzzle)
    and every hand in board.pins { answer.routine[hand.turn()] == board.routine[hand.turn()] }
}

// Wrong throws come first, since one of them may be needed somewhere else.
pub fn hint(board: Board) -> Hint {
  claim (result is :already_solved) == board.wins()
  claim (result is :unsolvable) == (not can_be_won(board.puzzle))

  // A throw is suggested for the next blank, and only if the board can still be won with it.
  claim if result is :place(hand, throw) {
    board.first_blank() == hand and any answer: Board {
      completes(answer, board) and answer.routine.get(hand.turn()) == some(some(throw))
    }
  }

  // A throw is only called wrong if it's the player's own, and the board can't be won as it is.
  claim if result is :take_back(hand) | :unpin(hand) {
    board.puzzle.given.get(hand.turn()) is some(none)
      and board.routine[hand.turn()] is not none
      and (every answer: Board { not completes(answer, board) })
      and any answer: Board {
        solves(answer, board.puzzle) and answer.routine[hand.turn()] != board.routine[hand.turn()]
      }
  }

  // A pin never gets in the way of what a hint says to do.
  claim if result is :take_back(hand) | :place(hand, _) { not board.pins.has(hand) }
  claim if result is :unpin(hand) { board.pins.has(hand) }

  // The player is never told to give up a pin while they could win with all of theirs.
  claim if result is :unpin(_) {
    every answer: Board { not keeps_pins(answer, board) }
  }

  // A winning board is among the solutions, once its pins are taken out.
  prove if board.wins() { completes(board.with_no_pins(), board) }
  nearest = nearest_solution(board) else return :unsolvable
  if wrong_turns(board, nearest).first() is some(turn) {
    hand = Hand.of_turn(turn)
    return if board.pins.has(hand) { :unpin(hand) } else { :take_back(hand) }
  }

  blank = board.first_blank() else return :already_solved
  :place(blank, nearest.routine[blank.turn()] else panic("a solution has no blanks"))
}

// The solution that keeps the most pins, and then the most throws. A tie goes to the first found.
fn nearest_solution(board: Board) -> Board? {
  claim (result is not none) == can_be_won(board.puzzle)
  claim if result is some(nearest) {
    solves(nearest, board.puzzle)
      and (completes(nearest, board) or every answer: Board { not completes(answer, board) })
      and (keeps_pins(nearest, board) or every answer: Board { not keeps_pins(answer, board) })
  }

  answers = solutions(board.puzzle)
  nearest = try answers.min_by(answer => losses(board, answer))

  // No solution gives up fewer pins, so if any keeps them all, this one does.
  prove every answer in answers { losses(board, nearest).0 <= losses(board, answer).0 }
  prove keeps_pins(nearest, board) or every answer in answers { not keeps_pins(answer, board) }
  prove every answer: Board {
    if keeps_pins(answer, board) {
      answers.has(answer) and any found in answers { keeps_pins(found, board) }
    }
  }

  nearest
}

// How many pinned throws the player would give up for this answer, and then how many in all.
fn losses(board: Board, answer: Board) -> (Int, Int) {
  proved require solves(answer, board.puzzle)
  claim result.0 >= 0 and (result.0 == 0) == keeps_pins(answer, board)
  claim result.0 <= result.1 and (result.1 == 0) == completes(answer, board)

  wrong = wrong_turns(board, answer)
  (wrong.count(turn => board.pins.has(Hand.of_turn(turn))), wrong.size)
}

fn wrong_turns(board: Board, answer: Board) -> List<Size> {
  proved require answer.puzzle == board.puzzle
  claim (result.size == 0) == fills(answer.routine, board.routine)
  claim every turn in result {
    board.routine.get(turn) is some(some(throw)) and answer.routine[turn] != throw
  }

  claim every hand in board.pins {
    answer.routine[hand.turn()] == board.routine[hand.turn()] or result.has(hand.turn())
  }

  var turns = List<Size>()
  for turn, entry in board.routine {
    if entry is not none and entry != answer.routine[turn] { turns.push(turn) }
  }

  turns
}

pub spec fn are_different(boards: [Board]) -> Bool {
  every i in 0..boards.size, j in 0..i { boards[i].routine != boards[j].routine }
}

// Whether `answer` completes `board`, and its throws so far leave the clubs as they are in `air`.
spec fn continues(answer: Board, board: Board, air: Air) -> Bool {
  completes(answer, board) and air.follows(board.puzzle.goal.pattern, answer.routine)
}

pub fn solutions(puzzle: Puzzle) -> List<Board> {
  claim every answer in result { solves(answer, puzzle) }
  claim every answer: Board {
    if solves(answer, puzzle) { result.has(answer) }
  }

  // None is found twice, so the size is the number of solutions.
  claim are_different(result)

  completions(Board.new(puzzle), Air.new(puzzle.goal.pattern), Set.of(puzzle.supply).keys())
}

// Whether just this many different boards solve the puzzle.
pub spec fn has_solutions(puzzle: Puzzle, count: Int) -> Bool {
  any answers: List<Board> {
    answers.size == count
      and are_different(answers)
      and every answer: Board { answers.has(answer) == solves(answer, puzzle) }
  }
}

pub fn count_solutions(puzzle: Puzzle) -> Size {
  claim has_solutions(puzzle, result)

  solutions(puzzle).size
}

// Fills the blanks in reading order, going on from `air`, where the throws so far have left the
// clubs. `kinds` has each of the supply's throws once.
fn completions(board: Board, air: Air, kinds: [Throw]) -> List<Board> {
  proved require board.pins.size == 0
  proved require air.turn <= board.routine.size
    and every turn in 0..air.turn { board.routine[turn] is not none }
  proved require kinds.all_distinct(kind => kind)
    and every throw in board.puzzle.supply { kinds.has(throw) }
  claim are_different(result) and every answer in result { completes(answer, board) }
  claim every answer: Board {
    if continues(answer, board, air) { result.has(answer) }
  }

  if air.turn == board.routine.size {
    return if board.rehearse().verdict is :won { [copy board] } else { [] }
  }

  if board.routine[air.turn] is some(given) {
    next = hopeful_air(board.puzzle, air, given) else return []
    return completions(board, next, kinds)
  }

  spec blank = air.turn
  proof filling_adds_uses(board.puzzle.given, board.routine)
  prove every answer: Board {
    if completes(answer, board) {
      answer.routine[blank] is some(throw) and board.remaining(throw) > 0 and kinds.has(throw)
    }
  } by {
    if answer.routine[blank] is some(throw) {
      // The answer keeps within the supply, so the board does with just this one of its throws.
      filling_adds_uses(board.routine.with_item_at(blank, throw), answer.routine)
    }
  }

  var found = List<Board>()
  for tried, throw in kinds {
    // What's found is each solution whose throw has been tried, once.
    invariant are_different(found) and every answer in found {
      completes(answer, board) and answer.routine[blank] is some(used) and kinds[..tried].has(used)
    }

    invariant every answer: Board {
      if continues(answer, board, air) and answer.routine[blank] is some(needed) {
        if kinds[..tried].has(needed) { found.has(answer) }
      }
    }

    if board.remaining(throw) <= 0 { continue }
    next = hopeful_air(board.puzzle, copy air, throw) else continue
    var filled = copy board
    filled.set(air.hand(), throw) catch _ { panic("a blank takes any throw in the tray") }
    found.append(completions(filled, next, kinds))
  }

  found
}

spec fn wins_by_way_of(answer: Board, puzzle: Puzzle, air: Air, throw: Throw) -> Bool {
  solves(answer, puzzle)
    and air.follows(puzzle.goal.pattern, answer.routine)
    and answer.routine.get(air.turn) == some(some(throw))
}

// The air after one more throw, or none if that's illegal or leaves no way to win.
fn hopeful_air(puzzle: Puzzle, take air: Air, throw: Throw) -> Air? {
  claim if result is some(next) { next.turn == old air.turn + 1 }
  claim every answer: Board {
    if wins_by_way_of(answer, puzzle, old air, throw) {
      result is some(next) and next.follows(puzzle.goal.pattern, answer.routine)
    }
  }

  spec before = air
  prove every answer: Board {
    if wins_by_way_of(answer, puzzle, before, throw) { before.allows(throw) }
  } by {
    rehearsal.allowed_means_legal(before, puzzle.goal.pattern, answer.routine, throw)
  }

  started = air.play(throw) catch _ { return none }
  prove every answer: Board {
    if wins_by_way_of(answer, puzzle, before, throw) {
      air.follows(puzzle.goal.pattern, answer.routine) and not has_bad_landing(puzzle, air)
    }
  } by {
    bad_landing_loses(answer, air)
  }

  if started is some(flight) and is_doomed(flight.to, puzzle, air) { return none }
  air
}

// Ten throws have millions of orders, so the search can't wait for a bad landing to happen. No club
// may land past the steady beats, and two that are due together can't be parted, since a steal
// would take both. The exception is a 1, which can't be stolen.
fn is_doomed(hand: Hand, puzzle: Puzzle, air: Air) -> Bool {
  claim if result and any flight in air.flights { flight.to == hand } {
    has_bad_landing(puzzle, air)
  }

  hand.beat > puzzle.beats() + puzzle.goal.pattern.clubs_of(hand.juggler)
    or air.flights.count(flight => flight.to == hand and flight.from.beat < hand.beat - 1) > 1
}
