// Lemmas that show why the solver may give up on a doomed landing.
part of solver

spec fn is_stray(course: rulebook.Course, pattern: Pattern, turns: Int) -> Bool {
  course.lands_on >= rulebook.beat_of(turns) + rulebook.club_count(pattern, course.catcher)
}

// No hand in the table is near enough to catch or steal a stray.
proof fn stray_stays(club: Club, pattern: Pattern, routine: [Throw?], turns: Int) {
  require 0 <= turns <= routine.size, routine.size % 2 == 0
  require is_stray(rulebook.course_after(club, pattern, routine, turns), pattern, routine.size)
  claim is_stray(rulebook.course_after(club, pattern, routine, routine.size), pattern, routine.size)

  if turns < routine.size { stray_stays(club, pattern, routine, turns + 1) }
}

proof fn win_has_no_strays(club: Club, pattern: Pattern, routine: [Throw?]) {
  require rulebook.is_in_play(club, pattern)
  require rulebook.ends_steady(pattern, routine, :ann), rulebook.ends_steady(pattern, routine, :ben)
  claim not is_stray(
    rulebook.course_after(club, pattern, routine, routine.size),
    pattern,
    routine.size,
  )

  in_play = Club.all.filter(each => rulebook.is_in_play(each, pattern))
  courses = in_play.map(each => rulebook.course_after(each, pattern, routine, routine.size))
  prove in_play.has(club)
  rehearsal.none_left_over(courses, pattern, rulebook.beat_of(routine.size))
}

// Whatever catches one of these clubs catches the other.
spec fn are_inseparable(a: Club, b: Club, pattern: Pattern, routine: [Throw?], turns: Int) -> Bool {
  first = rulebook.course_after(a, pattern, routine, turns)
  second = rulebook.course_after(b, pattern, routine, turns)
  a != b
    and rulebook.is_in_play(a, pattern)
    and rulebook.is_in_play(b, pattern)
    and first.catcher == second.catcher
    and first.lands_on == second.lands_on
    and max(first.thrown_on, second.thrown_on) < first.lands_on - 1
    and rulebook.turn_of(first.catcher, first.lands_on) >= turns
}

proof fn inseparable_clubs_lose(a: Club, b: Club, goal: Goal, routine: [Throw?], turns: Int) {
  require 0 <= turns <= routine.size, routine.size % 2 == 0
  require are_inseparable(a, b, goal.pattern, routine, turns)
  claim not rulebook.wins(goal.pattern, goal.named, routine)

  if not rulebook.wins(goal.pattern, goal.named, routine) { return }
  if turns == routine.size {
    win_has_no_strays(a, goal.pattern, routine)
    course = rulebook.course_after(a, goal.pattern, routine, turns)
    prove rulebook.ends_with_one_due(goal.pattern, routine, course.catcher, course.lands_on)
  } else {
    inseparable_clubs_lose(a, b, goal, routine, turns + 1)
  }
}

// Whether a club in this air is a stray, or two are inseparable.
spec fn has_bad_landing(puzzle: Puzzle, air: Air) -> Bool {
  (any flight in air.flights {
    is_stray(flight.course(), puzzle.goal.pattern, puzzle.given.size)
  })
    or any i in 0..air.flights.size, j in 0..i {
      air.flights[i].to == air.flights[j].to
        and max(air.flights[i].from.beat, air.flights[j].from.beat) < air.flights[i].to.beat - 1
    }
}

proof fn bad_landing_loses(answer: Board, air: Air) {
  require air.turn <= answer.routine.size, air.follows(answer.puzzle.goal.pattern, answer.routine)
  require answer.wins()
  claim not has_bad_landing(answer.puzzle, air)

  goal = answer.puzzle.goal
  prove every flight in air.flights {
    not is_stray(flight.course(), goal.pattern, answer.routine.size)
  } by {
    win_has_no_strays(flight.club, goal.pattern, answer.routine)
    if is_stray(flight.course(), goal.pattern, answer.routine.size) {
      stray_stays(flight.club, goal.pattern, answer.routine, air.turn)
    }
  }

  prove every a: Club, b: Club {
    not are_inseparable(a, b, goal.pattern, answer.routine, air.turn)
  } by {
    if are_inseparable(a, b, goal.pattern, answer.routine, air.turn) {
      inseparable_clubs_lose(a, b, goal, answer.routine, air.turn)
    }
  }
}
