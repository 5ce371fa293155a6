import random
import ./jugglers { Pattern }
import ./levels
import ./plays
import ./rehearsal

// Tries every order of the supply, with no board and no pruning.
fn brute_force(puzzle: Puzzle, routine: [Throw?], unused: [Throw]) -> Set<List<Throw?>> {
  var found = Set<List<Throw?>>()
  blank = routine.find(none) else {
    if rehearsal.rehearse(puzzle.goal, routine).verdict is :won { found.add(copy routine) }
    return found
  }

  for at in 0..unused.size {
    var filled = copy routine, rest = copy unused
    filled[blank] = rest.remove(at)
    found.add_all(brute_force(puzzle, filled, rest))
  }

  found
}

test "the solver finds each solution once, as brute force does" {
  puzzle = levels.puzzle(Pattern { ann: 3, ben: 3 }, [], "3 3 _ _", "3 3 _ _", "2 3 3 3p 4 4p")
  found = solutions(puzzle).map(board => board.routine)
  expect found.size > 4 and Set.of(found).size == found.size
  expect Set.of(found) == brute_force(puzzle, puzzle.given, puzzle.supply)
}

test "the solver agrees with brute force on players' puzzles" (pattern: Pattern, seed: u32) {
  var rng = random.new(seed)
  puzzle = plays.random_puzzle(pattern, edit rng) else return
  found = solutions(puzzle).map(board => board.routine)
  expect Set.of(found).size == found.size
  expect Set.of(found) == brute_force(puzzle, puzzle.given, puzzle.supply)
}

test "the solver keeps a 1 that would collide, if a steal takes the other club" {
  puzzle = levels.puzzle(Pattern { ann: 1, ben: 1 }, [:red], "1 _ 1p", "2p _ 1p", "1 1s")
  expect solutions(puzzle).size == 1
}

test "a puzzle may have no solution" {
  expect solutions(levels.puzzle(Pattern { ann: 3, ben: 3 }, [:red], "_", "_", "3 3p")).is_empty()
}

test "every level has exactly one solution" {
  expect solutions(levels.all[each(0..levels.all.size)].puzzle).size == 1
}

test "a puzzle with no solution has no hint" {
  expect hint(Board.new(levels.puzzle(Pattern { ann: 3, ben: 3 }, [:red], "_", "_", "3")))
    == :unsolvable
}

test "a hint says to unpin a wrong throw, and leaves a right one pinned" {
  var board = Board.new(levels.all[0].puzzle)
  (right, wrong) = (Hand.of_turn(0), Hand.of_turn(1))
  board.set(right, :pass(3))
  board.set(wrong, :pass(4))
  for hand in [right, wrong] { board.pin(hand) }
  expect hint(board) == :unpin(wrong)

  board.unpin(wrong)
  expect hint(board) == :take_back(wrong)
}

test "following the hints wins, whatever is in the blanks" (seed: u32) {
  var rng = random.new(seed)
  expect_hints_to_win(levels.all[rng.below(levels.all.size)].puzzle, edit rng)
}

test "following the hints wins players' puzzles too" (pattern: Pattern, seed: u32) {
  var rng = random.new(seed)
  expect_hints_to_win(plays.random_puzzle(pattern, edit rng) else return, edit rng)
}

// Fills most of the blanks with any throws from the tray, and pins about half of those.
fn random_board(puzzle: Puzzle, edit rng: random.Rng) -> Board {
  var board = Board.new(puzzle)
  for turn in 0..board.routine.size {
    if board.routine[turn] is none and rng.below(4) > 0 {
      board.set(Hand.of_turn(turn), rng.choice(board.tray()))
      if board.routine[turn] is not none and rng.below(2) == 0 { board.pin(Hand.of_turn(turn)) }
    }
  }

  board
}

fn expect_hints_to_win(puzzle: Puzzle, edit rng: random.Rng) {
  var board = random_board(puzzle, edit rng)

  // Each blank needs at most one hint to empty it, and one to fill it. A pin may need one more.
  for _ in 0..2 * board.puzzle.given.count(entry => entry is none) + board.pins.size {
    match hint(board) {
      :take_back(hand) => board.set(hand, none)
      :unpin(hand) => board.unpin(hand)
      :place(hand, throw) => board.set(hand, throw)
      :already_solved | :unsolvable => break
    }
  }

  expect board.rehearse().verdict == :won and hint(board) == :already_solved
}

// Those of the answers that keep the most of the board's throws in these hands.
fn keeping_most(answers: [Board], board: Board, hands: [Hand]) -> List<Board> {
  kept = answers.map(answer => {
    hands.count(hand => answer.routine[hand.turn()] == board.routine[hand.turn()])
  })

  var best = List<Board>()
  for at, answer in answers {
    if kept.max() == kept[at] { best.push(answer) }
  }

  best
}

// Narrows the solutions down by the pins and then by the throws, and goes by the first that's left.
fn modeled_hint(board: Board, answers: [Board]) -> Hint {
  hands = List.filled_by(board.routine.size, turn => Hand.of_turn(turn))
  filled = hands.filter(hand => board.routine[hand.turn()] is not none)
  chosen = keeping_most(keeping_most(answers, board, board.pins.keys()), board, filled)[0]
  for hand in filled {
    if chosen.routine[hand.turn()] != board.routine[hand.turn()] {
      return if board.pins.has(hand) { :unpin(hand) } else { :take_back(hand) }
    }
  }

  blank = hands.first_where(hand => not filled.has(hand)) else return :already_solved
  :place(blank, chosen.routine[blank.turn()] else panic("a solution has no blanks"))
}

// Puzzles with many solutions, which few random ones have.
const open_puzzles: List<Puzzle> = [
  levels.puzzle(Pattern { ann: 3, ben: 3 }, [:red], "_ _", "_ _", "2p 3 3 3p 3p 4p"),
  levels.puzzle(Pattern { ann: 3, ben: 3 }, [:red], "_ _ _", "_ _ _", "2 2p 3 3 3p 3p 4 4p"),
  levels.puzzle(Pattern { ann: 2, ben: 1 }, [:red], "_ 2 _", "_ _ _", "0 1 1 1p 1s 2 2p 2p"),
]

test "a hint goes by the solution that keeps the most pins, and then throws" (seed: u32) {
  var rng = random.new(seed)
  puzzle = open_puzzles[rng.below(open_puzzles.size)]
  answers = solutions(puzzle)
  expect answers.size >= 4
  board = random_board(puzzle, edit rng)
  expect hint(board) == modeled_hint(board, answers)
}

test "following the hints wins a puzzle that has many solutions" (seed: u32) {
  var rng = random.new(seed)
  expect_hints_to_win(open_puzzles[rng.below(open_puzzles.size)], edit rng)
}
