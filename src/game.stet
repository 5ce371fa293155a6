// One sitting: takes each of the player's commands, and returns the lines to print.
part game/loading, game/screen, specs/loading

import colors { ColorSupport }
import ./attempt { Attempt }
import ./board { Board }
import ./chart
import ./commands { Command }
import ./commentary
import ./help
import ./levels { Level }
import ./puzzle_file { Entry }
import ./refusals { Refusal }
import ./solver

// `levels` and `attempts` are in step, and `current` is the position of the open puzzle in both.
// A position counts from 0, so it's one less than the puzzle's number.
pub type Game { levels: List<Level>, attempts: List<Attempt>, current: Size, palette: ColorSupport }
  where current < attempts.size
  // The built-in levels come first, and never change.
  claim levels.all.size <= @levels.size
    and every position in 0..levels.all.size { @levels[position] == levels.all[position] }

  // A title that's loaded again replaces its level, and never makes a second one.
  claim every i in 0..@levels.size, j in 0..i { @levels[i].title != @levels[j].title }

  // Each board is its own level's, so it keeps that level's goal, throws and supply.
  claim @attempts.size == @levels.size
    and every position, attempt in @attempts { attempt.board.puzzle == @levels[position].puzzle }

  // A puzzle is marked as solved just when its board wins, and then stays marked.
  claim every method {
    every position, attempt in @attempts {
      attempt.was_solved
        == (attempt.board.wins()
          or (@still_has(position, old self) and old @attempts[position].was_solved))
    }
  }

spec fn Game.still_has(self, position: Int, before: Game) -> Bool {
  0 <= position < min(@levels.size, before.levels.size)
    and @levels[position].puzzle == before.levels[position].puzzle
}

pub fn Game.new(palette: ColorSupport) -> Game {
  claim every attempt in result.attempts {
    attempt.board.routine == attempt.board.puzzle.given
      and attempt.was_solved == attempt.board.wins()
  }

  attempts = levels.all.map(level => Attempt.new(level.puzzle))
  Game { levels: levels.all, attempts, current: 0, palette }
}

fn Game.board(self) -> read Board { @attempts[@current].board }

// A command that's refused changes nothing.
pub fn Game.respond(edit self, command: Command) -> List<Text> {
  // Only the open puzzle's throws and history ever change.
  claim @levels == old @levels
  claim every position, attempt in @attempts {
    position == old @current or attempt == old @attempts[position]
  }

  // A pinned throw never moves. It's freed only by unpin, or by an undo that does nothing else.
  claim every hand in (old self).board().pins {
    now = @attempts[old @current].board
    now.routine[hand.turn()] == (old self).board().routine[hand.turn()]
      and (now.pins.has(hand)
        or command == :change(:unpin(hand))
        or (command is :undo and now.is_same_but_for_pin((old self).board(), hand)))
  }

  claim if command is :change(:pin(hand) | :unpin(hand)) {
    @current == old @current and @board().is_same_but_for_pin((old self).board(), hand)
  }

  @run(command) catch refusal { [commentary.refusal_line(refusal, @board())] }
}

fn Game.run(edit self, command: Command) -> List<Text> {
  claim if fails { identical(self, old self) }

  // A clear that isn't refused takes a throw away, unless the player has none.
  claim if command is :change(:clear) and succeeds {
    @board().routine != (old self).board().routine or @board().routine == @board().puzzle.given
  }

  match command {
    :change(change) => @attempts[@current].change(change)
    :undo => @attempts[@current].undo()
    :open(number) => @open(number)
    :next => @open(@current + 2)
    :show => {}
    :hint => return [commentary.hint_line(solver.hint(@board()))]
    :list => return @list()
    :help => return help.text.lines().map(line => copy line)
    :quit => return ["The clubs go back in the bag."]
  }

  @screen()
}

fn Game.open(edit self, number: Int) {
  if not (1 <= number <= @attempts.size) { fail Refusal.no_such_puzzle(number, @attempts.size) }
  @current = number - 1
}
