// The boards that a player can reach, for tests that try them all.
import ./board { Board }
import ./levels

// Every way to fill a level's blanks in reading order, as far as the first fault. Throws beyond a
// blank or a fault aren't rehearsed, so these have every rehearsal that the level can show.
pub fn boards_of(level: Int) -> List<Board> { extensions(Board.new(levels.all[level].puzzle)) }

fn extensions(board: Board) -> List<Board> {
  var boards: List<Board> = [board]
  if board.rehearse().verdict is not :waiting { return boards }
  for throw in Set.of(board.tray()) {
    var filled = board
    filled.set(board.first_blank() else panic("it's waiting at a blank"), throw)
    boards.append(extensions(filled))
  }

  boards
}
