// The puzzles, from easiest to hardest. Each has exactly one solution.
import ./board { Puzzle, weave_rows }
import ./jugglers { Club, Pattern }
import ./rehearsal { Goal }
import ./throws { Throw }

// The list marks a solved puzzle with this word after its title.
pub fn looks_solved(title: Str) -> Bool { title.lower_ascii().ends_with("(solved)") }

pub type Title = Text where not looks_solved(it)

pub data Level { title: Title, tip: Text?, puzzle: Puzzle }

const three_each = Pattern { ann: 3, ben: 3 }

pub const all: List<Level> = [
  Level {
    title: "Fair Trade",
    tip: "A 3 lands three beats later. With a p, it's the partner who catches it.",
    puzzle: puzzle(three_each, [:red, :blue], ann: "_ 3 3", ben: "_ 3 3", supply: "3 3p 3p 4p"),
  },
  Level {
    title: "Second Chance",
    tip: "Red has already gone up. Watch for the beat when it comes down again.",
    puzzle: puzzle(three_each, [:red], ann: "3 3 _ _", ben: "3 3 _ _", supply: "3 3 3p 3p"),
  },
  Level {
    title: "Fast and Slow",
    tip: "Red and teal come down on different beats, so they need different passes.",
    puzzle: puzzle(
      three_each,
      [:red, :teal],
      ann: "3 3 _ _",
      ben: "3 3 _ _",
      supply: "2 3 3p 4 4p",
    ),
  },
  Level {
    title: "Mind the Gap",
    tip: "A 0 is an empty hand at rest, so nothing may land there.",
    puzzle: puzzle(
      three_each,
      [:red, :teal],
      ann: "_ _ 4p 0",
      ben: "3 _ _ 3p",
      supply: "1p 3 3p 4 4p",
    ),
  },
  Level {
    title: "Stealing the Red Club",
    tip: "With an s, an empty hand snatches the partner's next club, a beat early.",
    puzzle: puzzle(three_each, [:red], ann: "_ 4 4 4 0", ben: "_ _ 3 _ 3", supply: "1 3 3p 3s 4"),
  },
  Level {
    title: "Tit for Tat",
    tip: "Being robbed leaves a hand empty, and an empty hand can steal.",
    puzzle: puzzle(
      three_each,
      [:red, :lime],
      ann: "_ 4 4 4 _ 3p",
      ben: "4 _ _ _ 2 0",
      supply: "2p 3 3s 4 4s 4s",
    ),
  },
  Level {
    title: "The Apprentice",
    tip: "Ann has to end with four beats filled, and Ben with only two.",
    puzzle: puzzle(
      Pattern { ann: 4, ben: 2 },
      [:red, :lime],
      ann: "2p 4 _ _ _",
      ben: "4 2 _ _ 1",
      supply: "3 3 3p 4 4p 4s",
    ),
  },
  Level {
    title: "Two for Two",
    tip: "Work backward. Which throws can fill the beats after the bar?",
    puzzle: puzzle(
      three_each,
      [:red, :gold, :blue, :teal],
      ann: "3 _ 4 3p _ _",
      ben: "3 _ _ _ 4 0",
      supply: "2p 3 3 3p 4 4p 4s",
    ),
  },
  Level {
    title: "Seven Up",
    tip: "There's nothing spare in the tray. Find a place for the 0 first.",
    puzzle: puzzle(
      Pattern { ann: 4, ben: 3 },
      [:red, :rust, :blue],
      ann: "_ _ 4 4p _ 4",
      ben: "_ _ 4 _ 3p _",
      supply: "0 3 4 4p 4s 5p 5s",
    ),
  },
  Level {
    title: "Clean Sweep",
    tip: "Every club has to cross over, and none may come back.",
    puzzle: puzzle(
      three_each,
      [:red, :gold, :pink, :blue, :lime, :teal],
      ann: "_ _ _ _ 4 0 2p",
      ben: "_ _ 3 _ _ 4p 1",
      supply: "3 3 3p 4 4 4p 4s 5s",
    ),
  },
  Level {
    title: "Grand Larceny",
    tip: "Eight clubs, five passes and three steals. No club can cross twice.",
    puzzle: puzzle(
      Pattern { ann: 4, ben: 4 },
      [:red, :gold, :pink, :rust, :blue, :lime, :teal, :plum],
      ann: "_ 4 4 _ _ _ _ 4p",
      ben: "5 5 5 _ _ _ _ 0",
      supply: "3s 4 4p 4s 5 5p 5p 5p 5s",
    ),
  },
]

// Builds a puzzle from each juggler's row, in which _ is a blank.
pub fn puzzle(pattern: Pattern, named: [Club], ann: Str, ben: Str, supply: Str) -> Puzzle {
  Puzzle {
    goal: Goal { pattern, named: copy named },
    given: weave_rows(parse_entries(ann), parse_entries(ben)),
    supply: supply.words().map(word => parsed(word)),
  }
}

// Reads throws that are written in the source, and so panics at a bad one.
pub fn parse_entries(words: Str) -> List<Throw?> {
  words.words().map(word => if word == "_" { none } else { some(parsed(word)) })
}

fn parsed(word: Str) -> Throw { throws.parse(word) else panic("not a throw: {word}") }
