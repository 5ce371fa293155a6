// Lemmas that tie what's true of the list of flights to what the rulebook says of each club.
part of rehearsal

proof fn allowed_means_legal(air: Air, pattern: Pattern, routine: [Throw?], throw: Throw) {
  require air.follows(pattern, routine), routine.get(air.turn) == some(some(throw))
  claim air.allows(throw) == rulebook.is_legal(pattern, routine, air.turn)

  prove every at, flight in air.flights {
    air.catches(at, throw) == rulebook.catches(flight.club, pattern, routine, air.turn)
  }

  prove every club: Club {
    air.catches_club(club, throw) == rulebook.catches(club, pattern, routine, air.turn)
  }
}

proof fn shown_means_real(
  air: Air,
  pattern: Pattern,
  routine: [Throw?],
  throw: Throw,
  fault: Fault,
) {
  require air.follows(pattern, routine), routine.get(air.turn) == some(some(throw))
  require air.shows(fault, throw)
  claim is_real(fault, pattern, routine, air.turn)

  prove every club: Club {
    air.catches_club(club, throw) == rulebook.catches(club, pattern, routine, air.turn)
  }
}

proof fn one_due_agrees(
  air: Air,
  pattern: Pattern,
  routine: [Throw?],
  juggler: Juggler,
  beat: Int,
) {
  require air.follows(pattern, routine), air.turn == routine.size
  claim air.has_one_due(juggler, beat)
    == rulebook.ends_with_one_due(pattern, routine, juggler, beat)

  prove every at, flight in air.flights {
    air.is_due(at, juggler, beat) == rulebook.ends_due(flight.club, pattern, routine, juggler, beat)
  }
}

proof fn steady_agrees(air: Air, pattern: Pattern, routine: [Throw?], juggler: Juggler) {
  require air.follows(pattern, routine), air.turn == routine.size
  claim is_steady(pattern, air, juggler) == rulebook.ends_steady(pattern, routine, juggler)

  next = rulebook.beat_of(air.turn)
  prove every beat in next..next + rulebook.club_count(pattern, juggler) {
    air.has_one_due(juggler, beat) == rulebook.ends_with_one_due(pattern, routine, juggler, beat)
  } by {
    one_due_agrees(air, pattern, routine, juggler, beat)
  }
}

proof fn owners_agree(air: Air, pattern: Pattern, routine: [Throw?]) {
  require air.follows(pattern, routine), air.turn == routine.size
  claim every club: Club {
    is_swapped(club, air) == rulebook.changes_owners(club, pattern, routine)
  }
}
