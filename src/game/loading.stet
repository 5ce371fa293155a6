// Adds a file's puzzles to the game, and announces them.
part of game

// Takes in a file's puzzles, and opens its first. Fails with a puzzle_file.Refusal.
pub fn Game.load(edit self, contents: [u8]) -> List<Text> {
  claim if fails { identical(self, old self) }
  claim if succeeds {
    loaded = puzzle_file.read(contents, old @levels)
    @has_taken_in(loaded, old self)
      and @announces(result, loaded, old self)
      and result[(old self).lines_to_announce(loaded)..] == @screen()
  }

  entries = puzzle_file.read(contents, @levels)
  @add_all(entries) + @screen()
}

// Returns the lines that announce the entries.
fn Game.add_all(edit self, entries: [Entry]) -> List<Text> {
  proved require puzzle_file.are_fit_to_load(entries)
  claim @has_taken_in(entries, old self) and @announces(result, entries, old self)
  claim result.size == (old self).lines_to_announce(entries)

  var lines = List<Text>()
  for at, entry in entries {
    // The entries so far have been taken in.
    invariant @has_taken_in(entries[..at], old self)

    // They've been announced too, and nothing else has been said.
    invariant @announces(lines, entries[..at], old self)
    invariant lines.size == (old self).lines_to_announce(entries[..at])

    Placement { position, starts_afresh } = @add(entry.level)

    // No earlier entry has this title, so what it replaced was there before the load.
    prove starts_afresh == (position < old @levels.size and not @still_has(position, old self))
    prove (old self).lines_to_announce(entries[..at + 1])
      == lines.size + if starts_afresh { 2 } else { 1 }
    if at == 0 { @current = position }
    lines.push(loaded_line(position + 1, entry))
    if starts_afresh {
      lines.push("Puzzle {position + 1} has changed, so it starts afresh.")
    }
  }

  lines
}

// Where a loaded level went. It starts afresh if it replaced a different puzzle.
type Placement { position: Size, starts_afresh: Bool }

// Replaces the level that has this title, or else adds it at the end.
fn Game.add(edit self, take added: Level) -> Placement {
  proved require every level in levels.all { level.title != added.title }

  position = @levels.find_where(known => known.title == added.title) else {
    @attempts.push(Attempt.new(added.puzzle))
    @levels.push(added)
    return Placement { position: @levels.size - 1, starts_afresh: false }
  }

  starts_afresh = added.puzzle != @levels[position].puzzle
  if starts_afresh { @attempts[position] = Attempt.new(added.puzzle) }
  @levels[position] = added
  Placement { position, starts_afresh }
}

fn loaded_line(number: Int, entry: Entry) -> Text {
  noun = if entry.solutions == 1 { "solution" } else { "solutions" }
  "Loaded puzzle {number}: {entry.level.title} ({entry.solutions} {noun})"
}
