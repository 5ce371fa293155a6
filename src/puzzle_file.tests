import random
import ./plays

const swap_shop: List<Text> = [
  "title: Swap Shop",
  "tip: One pass is fast.",
  "clubs: 3 3",
  "swap: red lime",
  "ann: _ 3",
  "ben: 3 _",
  "tray: 2p 3 3p 4p",
]

fn outcome(contents: [u8], known: [Level]) -> Text {
  entries = read(contents, known) catch refusal { return refusal.line("f") }
  entries.map(entry => "{entry.level.title} {entry.solutions}").join(", ")
}

fn outcome_of(lines: [Text]) -> Text { outcome(lines.join("\n"), levels.all) }

fn changed(number: Int, line: Str) -> List<Text> {
  var lines = swap_shop
  lines[number - 1] = line
  lines
}

// Why Swap Shop is refused with this line changed, which has to be the line that's blamed.
fn reason(number: Int, line: Str) -> Text {
  outcome_of(changed(number, line)).trim_prefix("Can't load f, line {number}: ")
}

test reason {
  1, "name: Swap Shop"               => "a puzzle has to start with a title: line."
  1, "title"                         => "a puzzle has to start with a title: line."
  1, "ti tle: Swap Shop"             => "a puzzle has to start with a title: line."
  1, "title two: Swap Shop"          => "a puzzle has to start with a title: line."
  1, "title: \u{feff}Swap Shop"      => "a title needs 1 to 40 printable ASCII characters."
  1, "title:"                        => "a title needs 1 to 40 printable ASCII characters."
  1, "title: Café"                   => "a title needs 1 to 40 printable ASCII characters."
  1, "title: a\tb"                   => "a title needs 1 to 40 printable ASCII characters."
  1, "title: (solved)"               => "a title can't end in (solved)."
  1, "title: Half (SoLved) \t"       => "a title can't end in (solved)."
  1, "title: Café (solved)"          => "a title needs 1 to 40 printable ASCII characters."
  1, "title: Fair Trade"             => "a built-in puzzle has this title, so choose another."
  2, "tip:"                          => "a tip needs 1 to 74 printable ASCII characters."
  2, "tip: \u{7f}"                   => "a tip needs 1 to 74 printable ASCII characters."
  3, "tip: Another."                 => "this should be the puzzle's clubs: line."
  3, "clubs: 3"                      => "clubs needs Ann's count and then Ben's, each 1 to 4."
  3, "clubs: 3 3 3"                  => "clubs needs Ann's count and then Ben's, each 1 to 4."
  3, "clubs: 0 3"                    => "clubs needs Ann's count and then Ben's, each 1 to 4."
  3, "clubs: 3 5"                    => "clubs needs Ann's count and then Ben's, each 1 to 4."
  4, "swap:"                         => "swap needs one or more of red, gold, pink, blue, lime, teal."
  4, "swap: red rust"                => "swap can only name the clubs in play, which are red, gold, pink, blue, lime, teal."
  4, "swap: red lime RED"            => "swap can only name red once."
  5, "ben: 3 _"                      => "this should be the puzzle's ann: line."
  5, "ann:"                          => "a row needs 1 to 8 beats."
  5, "ann: _ 3 3 3 3 3 3 3 3"        => "a row needs 1 to 8 beats."
  5, "ann: _ 10"                     => "beat 2 needs a throw, such as 3, 3p, 3s or 0, or _ for a blank."
  6, "ben: 3"                        => "Ben's row needs 2 beats, to be as long as Ann's."
  6, "ben: 3 _ 3"                    => "Ben's row needs 2 beats, to be as long as Ann's."
  7, "title: Next"                   => "this should be the puzzle's tray: line."
  7, "tray:"                         => "the tray needs 1 to 10 throws."
  7, "tray: 2p 4p 3 3 3 3 3 3 3 3 3" => "the tray needs 1 to 10 throws."
  7, "tray: 2p _ 4p"                 => "word 2 of the tray needs to be a throw, such as 3, 3p, 3s or 0."
}

test "a title, a tip and a file may each reach their limit, and no more" {
  expect reason(1, "title: {"~".repeat(40)}") == "{"~".repeat(40)} 1"
  expect reason(1, "title: {"~".repeat(41)}").starts_with("a title needs")
  expect reason(2, "tip: {"~".repeat(74)}") == "Swap Shop 1"
  expect reason(2, "tip: {"~".repeat(75)}").starts_with("a tip needs")
  expect outcome(swap_shop.join("\n").pad_end(100_000), []) == "Swap Shop 1"
  expect outcome(swap_shop.join("\n").pad_end(100_001), [])
    == "Can't load f: it's over 100,000 bytes."
}

test "only a title's end can't be (solved), and its length is checked first" {
  title = each("(solved) twice", "Unsolved)", "solved)", "Done (solved).")
  expect outcome_of(changed(1, "title: {title}")) == "{title} 1"
  expect outcome_of(changed(2, "tip: Easy (solved)")) == "Swap Shop 1"
  expect reason(1, "title: {"~".repeat(33)}(solved)").starts_with("a title needs")
}

test "rows with no blank are refused at Ben's" {
  expect outcome_of(swap_shop.map(line => line.replace("_", "3")))
    == "Can't load f, line 6: one of the rows needs a blank, written as _."
}

test "a file with no puzzles is refused" {
  expect outcome(each("", "\r\n \n", "# title: Swap Shop"), [])
    == "Can't load f: it has no puzzles."
}

test "a puzzle that's cut short or can't be won is refused at its title" {
  (size, missing) =
    each((1, "clubs"), (2, "clubs"), (3, "swap"), (4, "ann"), (5, "ben"), (6, "tray"))
  expect outcome_of(["# Mine", ""] + swap_shop[..size] + ["# The end"])
    == "Can't load f, line 3: the file ends before this puzzle's {missing}: line."
  expect outcome_of(["# Mine", ""] + changed(7, each("tray: 3 3p", "tray: 4p")))
    == "Can't load f, line 3: this puzzle has no solution."
}

test "the fault that's reported is the first that's met" {
  expect outcome_of(changed(7, "tray: 3") + ["nonsense"]).contains("line 1: this puzzle has no")
  expect outcome_of(swap_shop + changed(3, "nonsense")).contains("line 8: an earlier puzzle")
  expect outcome_of(changed(3, "clubs: 9 9")[..4]).contains("line 3: clubs needs")
}

test "titles that differ in case are different" {
  expect outcome_of(swap_shop + changed(1, "title: swap shop") + changed(1, "title: FAIR TRADE"))
    == "Swap Shop 1, swap shop 1, FAIR TRADE 1"
}

test "a byte-order mark is ignored, and a comment may hold any bytes" {
  expect outcome(concat(["\u{feff}# caf", [0xe9, '\n'], swap_shop.join("\n")]), []) == "Swap Shop 1"
}

fn numbered(from: Int, to: Int) -> Text {
  List.filled_by(to - from + 1, at => changed(1, "title: {from + at}").join("\n")).join("\n")
}

test "there may be 99 puzzles, and one that replaces another isn't counted again" {
  too_many = "Can't load f: there would be more than 99 puzzles in all."
  known = levels.all + read(numbered(12, 98), levels.all).map(entry => entry.level)
  expect read(numbered(12, 99), each(levels.all, known)).size == 88
  expect outcome(numbered(12, 100), levels.all) == too_many
  expect outcome(numbered(99, 100), known) == too_many
  expect outcome(numbered(99, 99) + "\ntitle: 100 (solved)", known)
    == "Can't load f, line 8: a title can't end in (solved)."
}

fn random_text(longest: Int, edit rng: random.Rng) -> Text {
  var text = ""
  for _ in 0..rng.between(1, longest) { text.push(u8(rng.between(32, 126))) }
  if text.is_blank() { ":" } else { text.trim() }
}

// Adds what an editor wouldn't show, or an author wouldn't think mattered, to one line of a file.
fn disguised(line: Str, edit rng: random.Rng) -> Text {
  unseen = ["", "\u{feff}", " ", "\t"]
  gaps = ["", " ", "\t", " \t "]
  var text = ""
  for _ in 0..3 { text.add(unseen[rng.below(4)]) }
  (key, some(value)) = line.cut(':') else return text + line
  "{text}{key}{gaps[rng.below(4)]}:{value}"
}

// Writes a level as an author might, in any case and with any spacing.
fn written(level: Level, edit rng: random.Rng) -> Text {
  puzzle = level.puzzle
  var rows: List<Text> = ["", ""]
  for turn, entry in puzzle.given { rows[turn % 2].add("{entry?.notation() else "_"}  ") }

  var lines: List<(Str, Text)> = [("title", level.title)]
  if level.tip is some(tip) { lines.push(("tip", tip)) }
  lines.push(("clubs", "{puzzle.goal.pattern.ann}\t{puzzle.goal.pattern.ben}"))
  lines.push(("swap", puzzle.goal.named.map(club => club.name).join(" ")))
  lines.push(("ann", rows[0]))
  lines.push(("ben", rows[1]))
  lines.push(("tray", puzzle.supply.map(throw => throw.notation()).join(" ")))

  gaps = ["", " ", " \t"]
  ends = ["\n", "\r\n", " \r\n\r\n", "\n  # tray: 3\n"]
  var text = ""
  for (key, value) in lines {
    start = (if rng.below(2) == 0 { key.upper_ascii() } else { key }) + ":"
    text.add(disguised(start, edit rng))
    is_shouted = key is not "title" | "tip" and rng.below(2) == 0
    text.add(gaps[rng.below(3)] + (if is_shouted { value.upper_ascii() } else { value }))
    text.add(ends[rng.below(4)])
  }

  text
}

test "puzzles read back just as they were written" (patterns: [Pattern; 3], seed: u32) {
  var rng = random.new(seed), wanted = List<Level>(), text = ""
  for at, pattern in patterns {
    puzzle = plays.random_puzzle(pattern, edit rng) else levels.all[rng.below(5)].puzzle
    tip = if rng.below(2) == 0 { some(random_text(74, edit rng)) } else { none }
    level = Level { title: "{at}{random_text(39, edit rng)}", tip, puzzle }
    text.add(written(level, edit rng))
    wanted.push(level)
  }

  expect read(text, levels.all).map(entry => entry.level) == wanted
}

test "marks and spacing change no outcome, and no line's number" (seed: u32) {
  var rng = random.new(seed), lines = swap_shop + changed(1, "title: Another")
  extras = ["", "# A note", "# tip: Not this.", "tip: Or : this.", "nonsense", "tray: 3"]
  for _ in 0..rng.below(4) {
    lines.insert(rng.below(lines.size + 1), extras[rng.below(6)])
  }

  expect outcome_of(lines.map(line => disguised(line, edit rng))) == outcome_of(lines)
}

test "every built-in puzzle can be written in a file" {
  level = Level { ..levels.all[each(0..levels.all.size)], title: "A copy" }
  var rng = random.new(1)
  expect read(written(level, edit rng), levels.all) == [Entry { level, solutions: 1 }]
}

test "a damaged file loads, or is refused in one printable line" (edits: List<(u8, u8)>) {
  var contents = copy swap_shop.join("\n").bytes
  for (at, byte) in edits { contents[at % contents.size] = byte }
  expect outcome(contents, levels.all).bytes.all(byte => byte is ' '..='~')
}
