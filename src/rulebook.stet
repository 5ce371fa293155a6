// The rules of the game, as the claims state them. Nothing here runs.
//
// The rulebook follows each club by itself, from the start of the routine, and then counts the
// clubs that meet in each hand. It shares no functions with the code that it judges.
import ./jugglers { Club, Juggler, Pattern }
import ./throws { Throw }

pub spec data Course { thrown_on: Int, lands_on: Int, catcher: Juggler }

pub spec fn beat_of(turn: Int) -> Int { turn / 2 + 1 }

pub spec fn juggler_of(turn: Int) -> Juggler {
  if turn % 2 == 0 { :ann } else { :ben }
}

pub spec fn turn_of(juggler: Juggler, beat: Int) -> Int {
  if juggler is :ann { 2 * beat - 2 } else { 2 * beat - 1 }
}

spec fn other(juggler: Juggler) -> Juggler {
  if juggler is :ann { :ben } else { :ann }
}

pub spec fn club_count(pattern: Pattern, juggler: Juggler) -> Int {
  if juggler is :ann { pattern.ann } else { pattern.ben }
}

pub spec fn is_in_play(club: Club, pattern: Pattern) -> Bool {
  club.first_beat <= club_count(pattern, club.first_owner)
}

pub spec fn first_course(club: Club, pattern: Pattern) -> Course {
  Course {
    thrown_on: club.first_beat - club_count(pattern, club.first_owner),
    lands_on: club.first_beat,
    catcher: club.first_owner,
  }
}

pub spec fn lands(course: Course, turn: Int) -> Bool {
  course.catcher == juggler_of(turn) and course.lands_on == beat_of(turn)
}

pub spec fn is_stolen(course: Course, turn: Int, throw: Throw) -> Bool {
  throw is :steal(_)
    and course.catcher != juggler_of(turn)
    and course.thrown_on < beat_of(turn)
    and course.lands_on == beat_of(turn) + 1
}

pub spec fn is_caught(course: Course, turn: Int, throw: Throw) -> Bool {
  lands(course, turn) or is_stolen(course, turn, throw)
}

pub spec fn next_course(course: Course, turn: Int, throw: Throw) -> Course {
  if not is_caught(course, turn, throw) { return course }
  beat = beat_of(turn)
  match throw {
    :rest => course
    :own(height) | :steal(height) => Course {
      thrown_on: beat,
      lands_on: beat + height,
      catcher: juggler_of(turn),
    }
    :pass(height) => Course {
      thrown_on: beat,
      lands_on: beat + height,
      catcher: other(juggler_of(turn)),
    }
  }
}

// Where a club is headed once the routine's first `turns` turns are over.
pub spec fn course_after(club: Club, pattern: Pattern, routine: [Throw?], turns: Int) -> Course {
  if turns <= 0 { return first_course(club, pattern) }
  before = course_after(club, pattern, routine, turns - 1)
  if routine.get(turns - 1) is some(some(throw)) {
    next_course(before, turns - 1, throw)
  } else {
    before
  }
}

// Whether the hand that acts on this turn catches this club.
pub spec fn catches(club: Club, pattern: Pattern, routine: [Throw?], turn: Int) -> Bool {
  is_in_play(club, pattern)
    and routine.get(turn) is some(some(throw))
    and is_caught(course_after(club, pattern, routine, turn), turn, throw)
}

pub spec fn steals(club: Club, pattern: Pattern, routine: [Throw?], turn: Int) -> Bool {
  is_in_play(club, pattern)
    and routine.get(turn) is some(some(throw))
    and is_stolen(course_after(club, pattern, routine, turn), turn, throw)
}

// A hand never catches two clubs. It catches one if it throws, and none if it rests.
pub spec fn is_legal(pattern: Pattern, routine: [Throw?], turn: Int) -> Bool {
  routine.get(turn) is some(some(throw))
    and (every a: Club, b: Club {
      if catches(a, pattern, routine, turn) and catches(b, pattern, routine, turn) { a == b }
    })
    and (throw is not :rest) == (any club: Club { catches(club, pattern, routine, turn) })
    and (throw is :steal(_)) == (any club: Club { steals(club, pattern, routine, turn) })
}

// Whether this club is due in this hand when the routine is over.
pub spec fn ends_due(
  club: Club,
  pattern: Pattern,
  routine: [Throw?],
  catcher: Juggler,
  beat: Int,
) -> Bool {
  course = course_after(club, pattern, routine, routine.size)
  is_in_play(club, pattern) and course.catcher == catcher and course.lands_on == beat
}

pub spec fn ends_with_one_due(
  pattern: Pattern,
  routine: [Throw?],
  catcher: Juggler,
  beat: Int,
) -> Bool {
  (any club: Club { ends_due(club, pattern, routine, catcher, beat) }) and every a: Club, b: Club {
    if ends_due(a, pattern, routine, catcher, beat)
        and ends_due(b, pattern, routine, catcher, beat) {
      a == b
    }
  }
}

// A juggler with n clubs has exactly one due on each of the next n beats.
pub spec fn ends_steady(pattern: Pattern, routine: [Throw?], juggler: Juggler) -> Bool {
  next = beat_of(routine.size)
  every beat in next..next + club_count(pattern, juggler) {
    ends_with_one_due(pattern, routine, juggler, beat)
  }
}

// Whether this hand would go wrong if its juggler carried on with plain throws, and none had yet.
// It needs one club on each steady beat. After those it gets a plain throw, and has room for no
// more.
pub spec fn ends_off_pattern(
  pattern: Pattern,
  routine: [Throw?],
  juggler: Juggler,
  beat: Int,
) -> Bool {
  next = beat_of(routine.size)
  if beat < next + club_count(pattern, juggler) {
    next <= beat and not ends_with_one_due(pattern, routine, juggler, beat)
  } else {
    any club: Club { ends_due(club, pattern, routine, juggler, beat) }
  }
}

pub spec fn changes_owners(club: Club, pattern: Pattern, routine: [Throw?]) -> Bool {
  is_in_play(club, pattern)
    and course_after(club, pattern, routine, routine.size).catcher != club.first_owner
}

pub spec fn wins(pattern: Pattern, named: [Club], routine: [Throw?]) -> Bool {
  (every turn in 0..routine.size { is_legal(pattern, routine, turn) })
    and ends_steady(pattern, routine, :ann)
    and ends_steady(pattern, routine, :ben)
    and every club in named { changes_owners(club, pattern, routine) }
}
