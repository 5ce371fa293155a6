// Lemmas that show why the solver may give up on a board at its first fault.
part of solver

proof fn same_start_same_course(pattern: Pattern, a: [Throw?], b: [Throw?], turns: Int) {
  require every turn in 0..turns { a.get(turn) == b.get(turn) }
  claim every club: Club {
    rulebook.course_after(club, pattern, a, turns) == rulebook.course_after(club, pattern, b, turns)
  }

  if turns > 0 { same_start_same_course(pattern, a, b, turns - 1) }
}

proof fn same_start_same_legality(pattern: Pattern, a: [Throw?], b: [Throw?], last: Int) {
  claim if every turn in 0..=last { a.get(turn) == b.get(turn) } {
    rulebook.is_legal(pattern, a, last) == rulebook.is_legal(pattern, b, last)
  }

  if every turn in 0..=last { a.get(turn) == b.get(turn) } {
    same_start_same_course(pattern, a, b, last)
  }
}
