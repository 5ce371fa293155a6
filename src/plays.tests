// The boards that a player can reach, for tests that try them all.
import random
import ./board { Board, Puzzle }
import ./levels
import ./rehearsal { Goal }
import ./throws { Throw }

// Every way to fill a level's blanks in reading order, as far as the first fault. Throws beyond a
// blank or a fault aren't rehearsed, so these have every rehearsal that the level can show.
pub fn boards_of(level: Int) -> List<Board> { extensions(Board.new(levels.all[level].puzzle)) }

fn extensions(board: Board) -> List<Board> {
  var boards: List<Board> = [board]
  if board.rehearse().verdict is not :waiting { return boards }
  for throw in Set.of(board.tray()) {
    var filled = board
    filled.set(board.first_blank() else panic("it's waiting at a blank"), throw)
    boards.append(extensions(filled))
  }

  boards
}

pub fn random_throw(edit rng: random.Rng) -> Throw {
  height = rng.between(1, 5)
  options: List<Throw> = [:rest, :own(height), :pass(height), :steal(height)]
  options[rng.below(4)]
}

// Routines that a player's own puzzle could reach. Random throws would nearly all fail on the first
// beat, so each routine is an earlier legal one with one more beat.
pub fn random_boards(goal: Goal, seed: u32) -> List<Board> {
  var rng = random.new(seed), routine = List<Throw?>(), boards = List<Board>()
  for _ in 0..200 {
    given = routine + [some(random_throw(edit rng)), some(random_throw(edit rng))]
    board = Board.new(Puzzle { goal, given, supply: [] })
    if board.rehearse().verdict is not :fault(_) {
      routine = if given.size < 16 { given } else { [] }
    }

    boards.push(board)
  }

  boards
}
