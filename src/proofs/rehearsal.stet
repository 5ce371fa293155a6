// Lemmas that tie what's true of the list of flights to what the rulebook says of each club.
part of rehearsal

pub proof fn allowed_means_legal(air: Air, pattern: Pattern, routine: [Throw?], throw: Throw) {
  require air.follows(pattern, routine), routine.get(air.turn) == some(some(throw))
  claim air.allows(throw) == rulebook.is_legal(pattern, routine, air.turn)

  prove every at, flight in air.flights {
    air.catches(at, throw) == rulebook.catches(flight.club, pattern, routine, air.turn)
  }

  prove every club: Club {
    air.catches_club(club, throw) == rulebook.catches(club, pattern, routine, air.turn)
  }
}

proof fn shown_means_real(
  air: Air,
  pattern: Pattern,
  routine: [Throw?],
  throw: Throw,
  fault: Fault,
) {
  require air.follows(pattern, routine), routine.get(air.turn) == some(some(throw))
  require air.shows(fault, throw)
  claim is_real(fault, pattern, routine, air.turn)

  prove every club: Club {
    air.catches_club(club, throw) == rulebook.catches(club, pattern, routine, air.turn)
  }
}

proof fn one_due_agrees(
  air: Air,
  pattern: Pattern,
  routine: [Throw?],
  juggler: Juggler,
  beat: Int,
) {
  require air.follows(pattern, routine), air.turn == routine.size
  claim air.has_one_due(juggler, beat)
    == rulebook.ends_with_one_due(pattern, routine, juggler, beat)

  prove every at, flight in air.flights {
    air.is_due(at, juggler, beat) == rulebook.ends_due(flight.club, pattern, routine, juggler, beat)
  }
}

proof fn steady_agrees(air: Air, pattern: Pattern, routine: [Throw?], juggler: Juggler) {
  require air.follows(pattern, routine), air.turn == routine.size
  claim is_steady(pattern, air, juggler) == rulebook.ends_steady(pattern, routine, juggler)

  next = rulebook.beat_of(air.turn)
  prove every beat in next..next + rulebook.club_count(pattern, juggler) {
    air.has_one_due(juggler, beat) == rulebook.ends_with_one_due(pattern, routine, juggler, beat)
  } by {
    one_due_agrees(air, pattern, routine, juggler, beat)
  }
}

// After the last throw, the air agrees with the rulebook on who is steady, which hands are off and
// who owns what.
proof fn ending_agrees(air: Air, pattern: Pattern, routine: [Throw?]) {
  require air.follows(pattern, routine), air.turn == routine.size
  claim every juggler: Juggler {
    is_steady(pattern, air, juggler) == rulebook.ends_steady(pattern, routine, juggler)
  } by {
    steady_agrees(air, pattern, routine, juggler)
  }

  claim every juggler: Juggler, beat: Int {
    is_off_in_air(pattern, air, juggler, beat)
      == rulebook.ends_off_pattern(pattern, routine, juggler, beat)
  } by {
    one_due_agrees(air, pattern, routine, juggler, beat)
  }

  claim every club: Club {
    is_swapped(club, air) == rulebook.changes_owners(club, pattern, routine)
  }
}

spec fn is_for_slot(course: rulebook.Course, pattern: Pattern, next: Int, slot: Int) -> Bool {
  if slot < pattern.ann {
    course.catcher is :ann and course.lands_on == next + slot
  } else {
    course.catcher is :ben and course.lands_on == next + slot - pattern.ann
  }
}

pub spec fn has_landing(courses: [rulebook.Course], juggler: Juggler, beat: Int) -> Bool {
  any course in courses { course.catcher == juggler and course.lands_on == beat }
}

// There are as many steady beats as clubs. So if each has a club, no club lands anywhere else.
pub proof fn none_left_over(courses: [rulebook.Course], pattern: Pattern, next: Int) {
  require courses.size == pattern.ann + pattern.ben
  require every beat in next..next + pattern.ann { has_landing(courses, :ann, beat) }
  require every beat in next..next + pattern.ben { has_landing(courses, :ben, beat) }
  claim every course in courses {
    next <= course.lands_on < next + rulebook.club_count(pattern, course.catcher)
  }

  prove every slot in 0..courses.size {
    any course in courses { is_for_slot(course, pattern, next, slot) }
  } by {
    prove if slot < pattern.ann {
      has_landing(courses, :ann, next + slot)
    } else {
      has_landing(courses, :ben, next + slot - pattern.ann)
    }
  }

  pigeonhole_in_range(
    range_list(0, courses.size),
    slot => courses.find_where(course => is_for_slot(course, pattern, next, slot)) else -1,
    0,
    courses.size,
  )
}

proof fn steady_air_has_no_strays(pattern: Pattern, air: Air) {
  require air.flights.size == pattern.ann + pattern.ben
  claim if is_steady(pattern, air, :ann) and is_steady(pattern, air, :ben) {
    every flight in air.flights {
      flight.to.beat < rulebook.beat_of(air.turn) + rulebook.club_count(pattern, flight.to.juggler)
    }
  }

  if is_steady(pattern, air, :ann) and is_steady(pattern, air, :ben) {
    none_left_over(air.flights.map(flight => flight.course()), pattern, rulebook.beat_of(air.turn))
  }
}
