// What a rehearsal has to find, as the claims state it. Nothing here runs.
part of rehearsal

// Whether this is a true rehearsal of this routine, which a chart may be drawn from. Each club is
// where the throws so far have sent it, and no flight is missing from `thrown` or made up. It got
// past legal throws only, and a fault that it stopped at is real.
pub spec fn Rehearsal.is_of(self, pattern: Pattern, routine: [Throw?]) -> Bool {
  @air.follows(pattern, routine)
    and is_record(@thrown, pattern, routine, @air.turn)
    and (every turn in 0..@air.turn { rulebook.is_legal(pattern, routine, turn) })
    and if @verdict is :fault(fault) { is_real(fault, pattern, routine, @air.turn) }
}

// `thrown` has just the flights that the routine's first `turns` turns start, in order.
pub spec fn is_record(thrown: [Flight], pattern: Pattern, routine: [Throw?], turns: Int) -> Bool {
  (every flight in thrown {
    turn = flight.thrown_turn()
    0 <= turn < turns
      and rulebook.catches(flight.club, pattern, routine, turn)
      and flight.course() == rulebook.course_after(flight.club, pattern, routine, turn + 1)
  })
    and (every turn in 0..turns, club: Club {
      if rulebook.catches(club, pattern, routine, turn) {
        any flight in thrown { flight.club == club and flight.thrown_turn() == turn }
      }
    })
    and every i in 0..thrown.size, j in 0..i { thrown[j].thrown_turn() < thrown[i].thrown_turn() }
}

// Whether the rulebook finds this fault on this turn, with these clubs and no others.
pub spec fn is_real(fault: Fault, pattern: Pattern, routine: [Throw?], turn: Int) -> Bool {
  routine.get(turn) is some(some(throw))
    and not rulebook.is_legal(pattern, routine, turn)
    and match fault {
      :collision(clubs) => are_several(clubs) and every club: Club {
        rulebook.catches(club, pattern, routine, turn) == clubs.has(club)
      }
      :empty_hand => throw is not :rest
        and every club: Club { not rulebook.catches(club, pattern, routine, turn) }
      :nothing_to_steal => throw is :steal(_)
        and every club: Club { not rulebook.steals(club, pattern, routine, turn) }
      :dropped(dropped) => throw is :rest and every club: Club {
        rulebook.catches(club, pattern, routine, turn) == (club == dropped)
      }
    }
}

// A club is only blamed once both jugglers are steady.
pub spec fn is_first_unswapped(club: Club, goal: Goal, routine: [Throw?]) -> Bool {
  rulebook.ends_steady(goal.pattern, routine, :ann)
    and rulebook.ends_steady(goal.pattern, routine, :ben)
    and not rulebook.changes_owners(club, goal.pattern, routine)
    and goal.named.find(club) is some(at)
    and every earlier in 0..at {
      rulebook.changes_owners(goal.named[earlier], goal.pattern, routine)
    }
}

// Whether this is the first hand that's off its pattern, as the rulebook follows the routine.
pub spec fn is_first_off_by_rulebook(hand: Hand, pattern: Pattern, routine: [Throw?]) -> Bool {
  rulebook.ends_off_pattern(pattern, routine, hand.juggler, hand.beat)
    and every juggler: Juggler, beat: Int {
      if rulebook.ends_off_pattern(pattern, routine, juggler, beat) {
        rulebook.turn_of(hand.juggler, hand.beat) <= rulebook.turn_of(juggler, beat)
      }
    }
}

// The same, going only by the clubs in the air, as judge_ending and the terms below do.
spec fn is_first_off_in_air(hand: Hand, pattern: Pattern, air: Air) -> Bool {
  is_off_in_air(pattern, air, hand.juggler, hand.beat) and every juggler: Juggler, beat: Int {
    if is_off_in_air(pattern, air, juggler, beat) {
      rulebook.turn_of(hand.juggler, hand.beat) <= rulebook.turn_of(juggler, beat)
    }
  }
}

spec fn is_steady(pattern: Pattern, air: Air, juggler: Juggler) -> Bool {
  next = rulebook.beat_of(air.turn)
  every beat in next..next + rulebook.club_count(pattern, juggler) {
    air.has_one_due(juggler, beat)
  }
}

spec fn is_off_in_air(pattern: Pattern, air: Air, juggler: Juggler, beat: Int) -> Bool {
  next = rulebook.beat_of(air.turn)
  if beat < next + rulebook.club_count(pattern, juggler) {
    next <= beat and not air.has_one_due(juggler, beat)
  } else {
    any at in 0..air.flights.size { air.is_due(at, juggler, beat) }
  }
}

spec fn is_swapped(club: Club, air: Air) -> Bool {
  any flight in air.flights {
    flight.club == club and flight.to.juggler != club.first_owner
  }
}
