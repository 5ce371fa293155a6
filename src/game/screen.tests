import random
import ../plays
import ../throws { Throw }
import ./player { blank_addresses, solve, solved_titles, typed }

test "the screen shows the open puzzle, and the rehearsal of its own board" {
  level = each(0..levels.all.size)
  shown = levels.all[level]
  goal = shown.puzzle.goal
  var game = Game.new(:plain)
  _ = typed(edit game, "puzzle {level + 1}")
  for board in plays.boards_of(level).first_items(60) {
    var expected: List<Text> = ["", "Puzzle {level + 1} of 11: {shown.title}"]
    expected += commentary.goal_lines(goal)
      + ["Tip:  {shown.tip else panic("a built-in puzzle has a tip")}", ""]
    expected += chart.draw(board, board.rehearse(), :plain) + ["", commentary.tray_line(board)]
    expected += commentary.verdict_lines(goal, board.rehearse())

    var placed = List<Throw>()
    for turn, entry in board.routine {
      if shown.puzzle.given[turn] is none and entry is some(throw) { placed.push(throw) }
    }

    _ = typed(edit game, "clear")
    expect game.respond(:change(:fill(placed))).first_items(expected.size) == expected
  }
}

test "a win offers the next puzzle, if there is one" {
  level = each(0..levels.all.size)
  var game = Game.new(:plain)
  expect (solve(edit game, level).last() == "Type next for the next puzzle.") == (level < 10)
}

test "however the blanks are filled, the screen fits in 80 columns" (seed: u32) {
  var rng = random.new(seed), game = Game.new(:plain)
  _ = game.respond(:open(rng.between(1, levels.all.size)))
  for _ in 0..30 {
    // Undoing each fault lets the play reach the later beats.
    throw = rng.choice(game.board().tray()) else break
    lines = game.respond(:change(:fill([throw])))
    expect lines.filter(line => line.size > 80) == []
    if game.board().rehearse().verdict is not :waiting { _ = game.respond(:undo) }
  }
}

test "pinning or unpinning changes nothing on the screen but that throw's brackets" (seed: u32) {
  var rng = random.new(seed), game = Game.new(:plain)
  _ = typed(edit game, "puzzle {rng.between(1, levels.all.size)}")
  for address in blank_addresses(game.board().puzzle) {
    throw = rng.choice(game.board().tray()) else panic("the tray has a throw for each blank")
    before = typed(edit game, "{address} {throw.notation()}")
    pinned = typed(edit game, "pin {address}")
    expect pinned.join("").count("<") == 1
    expect pinned.map(line => line.replace("<", "[").replace(">", "]")) == before
    expect typed(edit game, "unpin {address}") == before
  }
}

test "no puzzle is solved at the start, or by a routine that doesn't win" {
  var game = Game.new(:plain)
  expect solved_titles(edit game) == []
  (level, throws, verdict) = each(
    (1, "3p", "Next blank"),
    (5, "3s", "Collision"),
    (1, "3 3p", "Not steady"),
    (2, "3p 3p 3 3", "Both are steady"),
  )
  _ = typed(edit game, "puzzle {level}")
  expect typed(edit game, throws).any(line => line.starts_with(verdict))
  expect solved_titles(edit game) == []
}

test "the jugglers bow when the last unsolved puzzle is won, and not before" {
  last = each(0, 5, 10)
  var game = Game.new(:plain)
  for level in 0..levels.all.size {
    if level != last { expect not solve(edit game, level).has(bow) }
  }

  expect solve(edit game, last).last() == bow
  expect not typed(edit game, "undo").has(bow)
  expect solved_titles(edit game).size == levels.all.size
}
