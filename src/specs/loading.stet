// What a load has to do to a game, as the claims state it. Nothing here runs.
part of game

// Whether this is `before`, with these entries loaded and nothing else disturbed.
spec fn Game.has_taken_in(self, entries: [Entry], before: Game) -> Bool {
  before.levels.size <= @levels.size
    and (every entry in entries { @levels.has(entry.level) })
    and every position, now in @levels {
      is_named = any entry in entries { entry.level == now }
      @is_kept_or_fresh(position, before)
        and if position < before.levels.size {
          now.title == before.levels[position].title
            and (is_named or now == before.levels[position])
        } else {
          is_named
        }
    }
}

// A level keeps its throws, pins, history and solved mark just when its puzzle is the same.
spec fn Game.is_kept_or_fresh(self, position: Int, before: Game) -> Bool {
  attempt = @attempts[position]
  if @still_has(position, before) {
    attempt == before.attempts[position]
  } else {
    attempt.board.routine == attempt.board.puzzle.given
      and attempt.board.pins.size == 0
      and attempt.earlier.size == 0
      and attempt.was_solved == attempt.board.wins()
  }
}

// Each entry is announced in one line, or in two if it changes a puzzle that the game has.
spec fn Game.lines_to_announce(self, entries: [Entry]) -> Int {
  entries.size + entries.count(entry => {
    any known in @levels {
      known.title == entry.level.title and known.puzzle != entry.level.puzzle
    }
  })
}

// Whether the first entry is open, and `lines` start with each one's number and solutions. A line
// follows that just when a puzzle's play was lost, and says so.
spec fn Game.announces(self, lines: [Text], entries: [Entry], before: Game) -> Bool {
  every at, entry in entries {
    first = before.lines_to_announce(entries[..at])
    next = before.lines_to_announce(entries[..at + 1])
    next <= lines.size and any position, now in @levels {
      now == entry.level
        and lines[first] == loaded_line(position + 1, entry)
        and (at > 0 or position == @current)
        and if position < before.levels.size and not @still_has(position, before) {
          next == first + 2
            and lines[first + 1] == "Puzzle {position + 1} has changed, so it starts afresh."
        } else {
          next == first + 1
        }
    }
  }
}
