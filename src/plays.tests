// The boards that a player can reach, for tests that try them all.
import random
import ./board { Board, Puzzle }
import ./jugglers { Pattern }
import ./levels
import ./rehearsal { Goal }
import ./throws { Throw }

// Every way to fill a level's blanks in reading order, as far as the first fault. Throws beyond a
// blank or a fault aren't rehearsed, so these have every rehearsal that the level can show.
pub fn boards_of(level: Int) -> List<Board> { extensions(Board.new(levels.all[level].puzzle)) }

fn extensions(board: Board) -> List<Board> {
  var boards: List<Board> = [board]
  if board.rehearse().verdict is not :waiting { return boards }
  for throw in Set.of(board.tray()) {
    var filled = board
    filled.set(board.first_blank() else panic("it's waiting at a blank"), throw)
    boards.append(extensions(filled))
  }

  boards
}

fn random_throw(edit rng: random.Rng, highest: Int) -> Throw {
  height = rng.between(1, highest)
  options: List<Throw> = [:rest, :own(height), :pass(height), :steal(height)]
  options[rng.below(4)]
}

// How random_boards grows a routine. By default, it's one that a player's own puzzle could reach.
pub data Growth {
  tries: Int = 200,
  throws_per_try: Int = 2,
  highest: Int = 5,
  max_beats: Int? = 8,  // A routine that gets this long starts again.
}

// Returns a board for each try. Random throws would nearly all fail on the first beat, so each
// routine is an earlier legal one with more throws. If it ends halfway through a beat, Ben has a
// blank there.
pub fn random_boards(goal: Goal, seed: u32, growth: Growth = Growth {}) -> List<Board> {
  var rng = random.new(seed), routine = List<Throw?>(), boards = List<Board>()
  for _ in 0..growth.tries {
    var longer = routine
    for _ in 0..growth.throws_per_try { longer.push(random_throw(edit rng, growth.highest)) }
    given = longer + List.filled(longer.size % 2, none)
    board = Board.new(Puzzle { goal, given, supply: [] })
    if board.rehearse().verdict is not :fault(_) {
      routine = if growth.max_beats == longer.size / 2 { [] } else { longer }
    }

    boards.push(board)
  }

  boards
}

// Cuts a puzzle out of a winning routine, so that it's sure to have a solution.
pub fn random_puzzle(pattern: Pattern, edit rng: random.Rng) -> Puzzle? {
  boards = random_boards(Goal { pattern, named: [] }, u32(rng.below(1_000_000)))
  won = try rng.choice(boards.filter(board => board.rehearse().verdict is :won))
  crossed =
    won.rehearse().air.flights.filter(flight => flight.to.juggler != flight.club.first_owner)
  var named = crossed.map(flight => flight.club), given = won.routine, supply = List<Throw>()
  if named.is_empty() { return none }
  for _ in 0..rng.between(1, 6) {
    if given[rng.below(given.size)].take() is some(throw) { supply.push(throw) }
  }

  for _ in 0..rng.below(5) { supply.push(random_throw(edit rng, highest: 5)) }
  rng.shuffle(edit supply)
  rng.shuffle(edit named)
  Puzzle { goal: Goal { pattern, named }, given, supply }
}
