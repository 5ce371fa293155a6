// Reads the puzzles that a player has written, and refuses a file at its first fault.
import ./board { Puzzle, weave_rows }
import ./jugglers { Club, ClubCount, Pattern }
import ./levels { Level, Title }
import ./rehearsal { Goal }
import ./solver
import ./throws { Throw }

pub const max_bytes = 100_000
pub const max_puzzles = 99  // This counts the built-in ones too.
const max_title = 40
const max_tip = 74
const max_beats = 8
const max_tray = 10
const gap = ascii_set(" \t")  // These may come between a key and its colon.

pub type Refusal = unreadable | too_big | no_puzzles | too_many | at_line(number: Int, reason: Text)

pub fn Refusal.line(self, file: Str) -> Text {
  match self {
    :unreadable => "Can't load {file}: it can't be read."
    :too_big => "Can't load {file}: it's over {max_bytes.with_commas()} bytes."
    :no_puzzles => "Can't load {file}: it has no puzzles."
    :too_many => "Can't load {file}: there would be more than {max_puzzles} puzzles in all."
    :at_line(number, reason) => "Can't load {file}, line {number}: {reason}."
  }
}

pub data Entry { level: Level, solutions: Int }

// Each has a title of its own, can be won, and has as many solutions as it says.
pub spec fn are_fit_to_load(entries: [Entry]) -> Bool {
  (every i in 0..entries.size, j in 0..i { entries[i].level.title != entries[j].level.title })
    and every entry in entries {
      (every level in levels.all { level.title != entry.level.title })
        and entry.solutions > 0
        and solver.has_solutions(entry.level.puzzle, entry.solutions)
    }
}

// `known` has the puzzles that the game already has. Fails with a Refusal.
pub fn read(contents: [u8], known: [Level]) -> List<Entry> {
  claim if succeeds { result.size > 0 and are_fit_to_load(result) }

  if contents.size > max_bytes { fail Refusal.too_big }
  var reader = Reader.new(contents), entries = List<Entry>(), total = known.size
  while reader.next() is some(first) {
    title = first.read_title(entries)
    if not known.any(level => level.title == title) { total += 1 }
    if total > max_puzzles { fail Refusal.too_many }

    tip = reader.next_if("tip")?.read_printable(max_tip)
    puzzle = reader.puzzle(first)
    solutions = solver.count_solutions(puzzle)
    if solutions == 0 { fail first.fault("this puzzle has no solution") }
    entries.push(Entry { level: Level { title, tip, puzzle }, solutions })
  }

  if entries.is_empty() { fail Refusal.no_puzzles }
  entries
}

// The key is in lower case, and is empty if the line has no colon.
type Line { number: Int, key: Text, value: Text }

// The lines that have yet to be read, without the empty ones and the comments.
type Reader { lines: Deque<Line> }

fn Reader.new(contents: [u8]) -> Reader {
  var lines = Deque<Line>()
  text = contents.utf8_lossy()
  for at, untrimmed in text.lines() {
    line = trimmed(untrimmed)
    if line.is_empty() or line.starts_with("#") { continue }
    lines.push_back(match line.cut(':') {
      (key, some(value)) => Line {
        number: at + 1,
        key: key.trim_chars(gap).lower_ascii(),
        value: value.trim(),
      }
      (_, none) => Line { number: at + 1, key: "", value: line }
    })
  }

  Reader { lines }
}

// Joining files can leave any number of byte-order marks at the start of a line.
fn trimmed(line: Str) -> Str {
  var rest = line.trim()
  while rest.strip_prefix("\u{feff}") is some(after) { rest = after.trim_start() }
  rest
}

fn Reader.next(edit self) -> Line? { @lines.pop_front() }

fn Reader.next_if(edit self, key: Str) -> Line? {
  if @lines.first()?.key == key { @next() } else { none }
}

fn Reader.next_required(edit self, key: Str, title: Line) -> Line {
  line = @next() else fail title.fault("the file ends before this puzzle's {key}: line")
  if line.key != key { fail line.fault("this should be the puzzle's {key}: line") }
  line
}

// Reads the lines that follow a title and its tip.
fn Reader.puzzle(edit self, title: Line) -> Puzzle {
  pattern = @next_required("clubs", title).read_clubs()
  named = @next_required("swap", title).read_swap(pattern)
  anns = @next_required("ann", title).read_row()
  ben_line = @next_required("ben", title)
  bens = ben_line.read_row()
  if bens.size != anns.size {
    fail ben_line.fault("Ben's row needs {anns.size.with_noun("beat")}, to be as long as Ann's")
  }

  given = weave_rows(anns, bens)
  if not given.has(none) {
    fail ben_line.fault("one of the rows needs a blank, written as _")
  }

  supply = @next_required("tray", title).read_tray()
  Puzzle { goal: Goal { pattern, named }, given, supply }
}

// A reason never quotes the file, which may have come from anyone and may hold control characters.
fn Line.fault(self, take reason: Text) -> Refusal { :at_line(@number, reason) }

fn Line.words(self) -> List<Text> { @value.words().map(word => word.lower_ascii()) }

// `earlier` has the file's puzzles so far.
fn Line.read_title(self, earlier: [Entry]) -> Title {
  if @key != "title" { fail @fault("a puzzle has to start with a title: line") }
  title = @read_printable(max_title)
  if levels.looks_solved(title) { fail @fault("a title can't end in (solved)") }
  if levels.all.any(level => level.title == title) {
    fail @fault("a built-in puzzle has this title, so choose another")
  }

  if earlier.any(entry => entry.level.title == title) {
    fail @fault("an earlier puzzle in this file has this title, so choose another")
  }

  title
}

// Returns a title or a tip as it was written, if it's short enough and safe to print.
fn Line.read_printable(self, longest: Int) -> Text {
  if not (1 <= @value.size <= longest and @value.bytes.all(byte => byte is ' '..='~')) {
    fail @fault("a {@key} needs 1 to {longest} printable ASCII characters")
  }

  @value
}

fn Line.read_clubs(self) -> Pattern {
  [some(ann), some(ben)] = @words().map(word => ClubCount.of(try word.parse_digits(10)))
    else fail @fault("clubs needs Ann's count and then Ben's, each 1 to 4")

  Pattern { ann, ben }
}

fn Line.read_swap(self, pattern: Pattern) -> List<Club> {
  in_play = pattern.clubs_in_play()
  choices = in_play.map(club => club.name).join(", ")
  var named = List<Club>()
  for word in @words() {
    club = in_play.first_where(club => club.name == word)
      else fail @fault("swap can only name the clubs in play, which are {choices}")

    if named.has(club) { fail @fault("swap can only name {club.name} once") }
    named.push(club)
  }

  if named.is_empty() { fail @fault("swap needs one or more of {choices}") }
  named
}

fn Line.read_row(self) -> List<Throw?> {
  words = @words()
  if not (1 <= words.size <= max_beats) { fail @fault("a row needs 1 to {max_beats} beats") }
  var row = List<Throw?>()
  for at, word in words {
    entry = throws.parse(word)
    if entry is none and word != "_" {
      fail @fault("beat {at + 1} needs a throw, such as 3, 3p, 3s or 0, or _ for a blank")
    }

    row.push(entry)
  }

  row
}

// This is the puzzle's whole supply, and not Board.tray, which shrinks as the blanks are filled.
fn Line.read_tray(self) -> List<Throw> {
  words = @words()
  if not (1 <= words.size <= max_tray) { fail @fault("the tray needs 1 to {max_tray} throws") }
  var tray = List<Throw>()
  for at, word in words {
    throw = throws.parse(word)
      else fail @fault("word {at + 1} of the tray needs to be a throw, such as 3, 3p, 3s or 0")

    tray.push(throw)
  }

  tray
}
