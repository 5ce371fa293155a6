import random

test "no command makes the game panic" (commands: List<Command>) {
  var game = Game.new(:plain)
  for command in commands { expect not game.respond(command).is_empty() }
}

test "however the blanks are filled, the screen fits in 80 columns" (seed: u32) {
  var rng = random.new(seed), game = Game.new(:plain)
  _ = game.respond(:open(rng.between(1, levels.all.size)))
  for _ in 0..30 {
    // Undoing each fault lets the play reach the later beats.
    throw = rng.choice(game.board().tray()) else break
    lines = game.respond(:fill([throw]))
    expect lines.filter(line => line.size > 80) == []
    if game.board().rehearse().verdict is not :waiting { _ = game.respond(:undo) }
  }
}

fn typed(edit game: Game, line: Str) -> List<Text> {
  game.respond(commands.parse(line) else panic("not a command: {line}"))
}

fn solved_titles(edit game: Game) -> List<Text> {
  typed(edit game, "list").filter(line => line.ends_with("(solved)"))
}

test "no puzzle is solved at the start, or by a routine that doesn't win" {
  var game = Game.new(:plain)
  expect solved_titles(edit game) == []
  (level, throws, verdict) = each(
    (1, "3p", "Next blank"),
    (5, "3s", "Collision"),
    (1, "3 3p", "Not steady"),
    (2, "3p 3p 3 3", "Both are steady"),
  )
  _ = typed(edit game, "puzzle {level}")
  expect typed(edit game, throws).any(line => line.starts_with(verdict))
  expect solved_titles(edit game) == []
}

fn solve(edit game: Game, level: Int) -> List<Text> {
  puzzle = levels.all[level].puzzle
  var words = List<Text>()
  for turn, entry in solver.solutions(puzzle)[0].routine {
    if puzzle.given[turn] is none and entry is some(throw) { words.push(throw.notation()) }
  }

  _ = typed(edit game, "puzzle {level + 1}")
  typed(edit game, words.join(" "))
}

test "the jugglers bow when the last unsolved puzzle is won, and not before" {
  last = each(0, 5, 10)
  var game = Game.new(:plain)
  for level in 0..levels.all.size {
    if level != last { expect not solve(edit game, level).has(bow) }
  }

  expect solve(edit game, last).last() == bow
  expect not typed(edit game, "undo").has(bow)
  expect solved_titles(edit game).size == levels.all.size
}
