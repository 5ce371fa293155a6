// One sitting: takes each of the player's commands, and returns the lines to print.
import colors { ColorSupport }
import ./attempt { Attempt, may_undo }
import ./board { Board }
import ./chart
import ./commands { Command }
import ./commentary
import ./help
import ./jugglers { Hand }
import ./levels { Level }
import ./puzzle_file { Entry }
import ./refusals { Refusal }
import ./solver
import ./throws { Throw }

const bow = "That's every puzzle. Ann and Ben take a bow, with each other's clubs."

// `levels` and `attempts` are in step, and `current` is the position of the open puzzle in both.
// A position counts from 0, so it's one less than the puzzle's number.
pub type Game { levels: List<Level>, attempts: List<Attempt>, current: Size, palette: ColorSupport }
  where current < attempts.size
  // The built-in levels come first, and never change.
  claim levels.all.size <= @levels.size
    and every position in 0..levels.all.size { @levels[position] == levels.all[position] }

  // A title that's loaded again replaces its level, and never makes a second one.
  claim every i in 0..@levels.size, j in 0..i { @levels[i].title != @levels[j].title }

  // Each board is its own level's, so it keeps that level's goal, throws and supply.
  claim @attempts.size == @levels.size
    and every position, attempt in @attempts { attempt.board.puzzle == @levels[position].puzzle }

  // A puzzle is marked as solved just when its board wins, and then stays marked.
  claim every method {
    every position, attempt in @attempts {
      attempt.was_solved
        == (attempt.board.wins()
          or (@still_has(position, old self) and old @attempts[position].was_solved))
    }
  }

spec fn Game.still_has(self, position: Int, before: Game) -> Bool {
  0 <= position < min(@levels.size, before.levels.size)
    and @levels[position].puzzle == before.levels[position].puzzle
}

pub fn Game.new(palette: ColorSupport) -> Game {
  claim every attempt in result.attempts {
    attempt.board.routine == attempt.board.puzzle.given
      and attempt.was_solved == attempt.board.wins()
  }

  attempts = levels.all.map(level => Attempt.new(level.puzzle))
  Game { levels: levels.all, attempts, current: 0, palette }
}

fn Game.board(self) -> read Board { @attempts[@current].board }

// A command that's refused changes nothing.
pub fn Game.respond(edit self, command: Command) -> List<Text> {
  // Only the open puzzle's throws and history ever change.
  claim @levels == old @levels
  claim every position, attempt in @attempts {
    position == old @current or attempt == old @attempts[position]
  }

  // A pinned throw never moves. It's freed only by unpin, or by an undo that does nothing else.
  claim every hand in (old self).board().pins {
    now = @attempts[old @current].board
    now.routine[hand.turn()] == (old self).board().routine[hand.turn()]
      and (now.pins.has(hand)
        or command == :unpin(hand)
        or (command is :undo and now.is_same_but_for_pin((old self).board(), hand)))
  }

  claim if command is :pin(hand) | :unpin(hand) {
    @current == old @current and @board().is_same_but_for_pin((old self).board(), hand)
  }

  @run(command) catch refusal { [commentary.refusal_line(refusal, @board())] }
}

fn Game.run(edit self, command: Command) -> List<Text> {
  claim if fails { identical(self, old self) }

  // A clear that isn't refused takes a throw away, unless the player has none.
  claim if command is :clear and succeeds {
    @board().routine != (old self).board().routine or @board().routine == @board().puzzle.given
  }

  match command {
    :fill(throws) => @change_to(filled(@board(), throws))
    :set(hand, entry) => @change_to(with_entry(@board(), hand, entry))
    :clear => @change_to(@board().cleared())
    :pin(hand) => @change_to(with_pin(@board(), hand))
    :unpin(hand) => @change_to(without_pin(@board(), hand))
    :undo => @undo()
    :hint => [commentary.hint_line(solver.hint(@board()))]
    :list => @list()
    :open(number) => @open(number)
    :next => @open(@current + 2)
    :show => @screen()
    :help => help.text.lines().map(line => copy line)
    :quit => ["The clubs go back in the bag."]
  }
}

fn Game.change_to(edit self, take changed: Board) -> List<Text> {
  proved require changed.puzzle == @board().puzzle and may_undo(changed, @board())

  @attempts[@current].change_to(changed)
  @screen()
}

fn Game.undo(edit self) -> List<Text> {
  @attempts[@current].undo()
  @screen()
}

fn Game.open(edit self, number: Int) -> List<Text> {
  if not (1 <= number <= @attempts.size) { fail Refusal.no_such_puzzle(number, @attempts.size) }

  @current = number - 1
  @screen()
}

// Whether this is `before`, with these entries loaded and nothing else disturbed.
spec fn Game.has_taken_in(self, entries: [Entry], before: Game) -> Bool {
  before.levels.size <= @levels.size
    and (every entry in entries { @levels.has(entry.level) })
    and every position, now in @levels {
      is_named = any entry in entries { entry.level == now }
      @is_kept_or_fresh(position, before)
        and if position < before.levels.size {
          now.title == before.levels[position].title
            and (is_named or now == before.levels[position])
        } else {
          is_named
        }
    }
}

// A level keeps its throws, pins, history and solved mark just when its puzzle is the same.
spec fn Game.is_kept_or_fresh(self, position: Int, before: Game) -> Bool {
  attempt = @attempts[position]
  if @still_has(position, before) {
    attempt == before.attempts[position]
  } else {
    attempt.board.routine == attempt.board.puzzle.given
      and attempt.board.pins.size == 0
      and attempt.earlier.size == 0
      and attempt.was_solved == attempt.board.wins()
  }
}

// Each entry is announced in one line, or in two if it changes a puzzle that the game has.
spec fn Game.lines_to_announce(self, entries: [Entry]) -> Int {
  entries.size + entries.count(entry => {
    any known in @levels {
      known.title == entry.level.title and known.puzzle != entry.level.puzzle
    }
  })
}

// Whether the first entry is open, and `lines` start with each one's number and solutions. A line
// follows that just when a puzzle's play was lost, and says so.
spec fn Game.announces(self, lines: [Text], entries: [Entry], before: Game) -> Bool {
  every at, entry in entries {
    first = before.lines_to_announce(entries[..at])
    next = before.lines_to_announce(entries[..at + 1])
    next <= lines.size and any position, now in @levels {
      now == entry.level
        and lines[first] == loaded_line(position + 1, entry)
        and (at > 0 or position == @current)
        and if position < before.levels.size and not @still_has(position, before) {
          next == first + 2
            and lines[first + 1] == "Puzzle {position + 1} has changed, so it starts afresh."
        } else {
          next == first + 1
        }
    }
  }
}

// Takes in a file's puzzles, and opens its first. Fails with a puzzle_file.Refusal.
pub fn Game.load(edit self, contents: [u8]) -> List<Text> {
  claim if fails { identical(self, old self) }
  claim if succeeds {
    loaded = puzzle_file.read(contents, old @levels)
    @has_taken_in(loaded, old self)
      and @announces(result, loaded, old self)
      and result[(old self).lines_to_announce(loaded)..] == @screen()
  }

  entries = puzzle_file.read(contents, @levels)
  @add_all(entries) + @screen()
}

// Returns the lines that announce the entries.
fn Game.add_all(edit self, entries: [Entry]) -> List<Text> {
  proved require puzzle_file.are_fit_to_load(entries)
  claim @has_taken_in(entries, old self) and @announces(result, entries, old self)
  claim result.size == (old self).lines_to_announce(entries)

  var lines = List<Text>()
  for at, entry in entries {
    // The entries so far have been taken in and announced, and nothing else has been said.
    invariant @has_taken_in(entries[..at], old self)
    invariant @announces(lines, entries[..at], old self)
    invariant lines.size == (old self).lines_to_announce(entries[..at])

    Placement { position, starts_afresh } = @add(entry.level)

    // No earlier entry has this title, so what it replaced was there before the load.
    prove starts_afresh == (position < old @levels.size and not @still_has(position, old self))
    prove (old self).lines_to_announce(entries[..at + 1])
      == lines.size + if starts_afresh { 2 } else { 1 }
    if at == 0 { @current = position }
    lines.push(loaded_line(position + 1, entry))
    if starts_afresh {
      lines.push("Puzzle {position + 1} has changed, so it starts afresh.")
    }
  }

  lines
}

// Where a loaded level went. It starts afresh if it replaced a different puzzle.
type Placement { position: Size, starts_afresh: Bool }

// Replaces the level that has this title, or else adds it at the end.
fn Game.add(edit self, take added: Level) -> Placement {
  proved require every level in levels.all { level.title != added.title }

  position = @levels.find_where(known => known.title == added.title) else {
    @attempts.push(Attempt.new(added.puzzle))
    @levels.push(added)
    return Placement { position: @levels.size - 1, starts_afresh: false }
  }

  starts_afresh = added.puzzle != @levels[position].puzzle
  if starts_afresh { @attempts[position] = Attempt.new(added.puzzle) }
  @levels[position] = added
  Placement { position, starts_afresh }
}

fn Game.list(self) -> List<Text> {
  claim result.size == @attempts.size and every position, attempt in @attempts {
    title = @levels[position].title
    result[position].ends_with(if attempt.was_solved { "{title} (solved)" } else { title })
  }

  // Whatever its title, a puzzle looks solved just when it is.
  claim every position, attempt in @attempts {
    result[position].lower_ascii().ends_with("(solved)") == attempt.was_solved
  }

  List.filled_by(@attempts.size, position => {
    cursor = if position == @current { ">" } else { " " }
    solved = if @attempts[position].was_solved { " (solved)" } else { "" }
    line = "{cursor}{"{position + 1}".pad_start(3)}  {@levels[position].title}{solved}"
    proof only_title_looks_solved(line, "{@levels[position].title}{solved}")
    line
  })
}

// The mark has no space in it, so it can't start before a title.
proof fn only_title_looks_solved(line: Str, title: Str) {
  require line.size > title.size, line.ends_with(title), line[line.size - title.size - 1] == ' '
  claim line.lower_ascii().ends_with("(solved)") == title.lower_ascii().ends_with("(solved)")
}

pub fn Game.screen(self) -> List<Text> {
  claim result.size >= 2 and result[result.size - 2].starts_with("Solved!") == @board().wins()
  claim (result[result.size - 1] == bow)
    == (@board().wins() and every attempt in @attempts { attempt.was_solved })

  level = @levels[@current]
  goal = @board().puzzle.goal
  rehearsal = @board().rehearse()
  var lines: List<Text> = ["", "Puzzle {@current + 1} of {@levels.size}: {level.title}"]
  lines += commentary.goal_lines(goal)
  if level.tip is some(tip) { lines.push("Tip:  {tip}") }
  lines += [""] + chart.draw(@board(), rehearsal, @palette)
  lines += ["", commentary.tray_line(@board())]
  lines += commentary.verdict_lines(goal, rehearsal)
  match rehearsal.verdict {
    :waiting => {}
    :fault(_) | :unsteady(_) | :not_swapped(_) =>
      lines.push("Type undo or clear to try again, or hint if you're stuck.")
    :won => lines.push(@onward_line())
  }

  lines
}

fn Game.onward_line(self) -> Text {
  if @attempts.all(attempt => attempt.was_solved) {
    bow
  } else if @current + 1 < @attempts.size {
    "Type next for the next puzzle."
  } else {
    "Type list to see which puzzles are left."
  }
}

fn filled(take board: Board, throws: [Throw]) -> Board {
  for placed, throw in throws {
    hand = board.first_blank() else fail Refusal.too_many_throws(placed)
    board.set(hand, throw)
  }

  board
}

fn with_entry(take board: Board, hand: Hand, entry: Throw?) -> Board {
  board.set(hand, entry)
  board
}

fn with_pin(take board: Board, hand: Hand) -> Board {
  board.pin(hand)
  board
}

fn without_pin(take board: Board, hand: Hand) -> Board {
  board.unpin(hand)
  board
}

fn loaded_line(number: Int, entry: Entry) -> Text {
  noun = if entry.solutions == 1 { "solution" } else { "solutions" }
  "Loaded puzzle {number}: {entry.level.title} ({entry.solutions} {noun})"
}
