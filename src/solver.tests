import ./jugglers { Pattern }
import ./levels
import ./rehearsal
import ./throws { Throw }

// Tries every order of the supply, with no board and no pruning.
fn brute_force(puzzle: Puzzle, routine: [Throw?], unused: [Throw]) -> Set<List<Throw?>> {
  var found = Set<List<Throw?>>()
  blank = routine.find(none) else {
    if rehearsal.rehearse(puzzle.goal, routine).verdict is :won { found.add(copy routine) }
    return found
  }

  for at in 0..unused.size {
    var filled = copy routine, rest = copy unused
    filled[blank] = rest.remove(at)
    found.add_all(brute_force(puzzle, filled, rest))
  }

  found
}

test "the solver finds each solution once, as brute force does" {
  puzzle = levels.puzzle(Pattern { ann: 3, ben: 3 }, [], "3 3 _ _", "3 3 _ _", "2 3 3 3p 4 4p")
  found = solutions(puzzle).map(board => board.routine)
  expect found.size > 4 and Set.of(found).size == found.size
  expect Set.of(found) == brute_force(puzzle, puzzle.given, puzzle.supply)
}

test "a puzzle may have no solution" {
  expect solutions(levels.puzzle(Pattern { ann: 3, ben: 3 }, [:red], "_", "_", "3 3p")).is_empty()
}

test "every level has exactly one solution" {
  expect solutions(levels.all[each(0..levels.all.size)].puzzle).size == 1
}
