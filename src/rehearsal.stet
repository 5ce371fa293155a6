// Runs a routine as far as it goes, and judges it.
part proofs/rehearsal

import ./air { Air, Fault, Flight, are_several }
import ./jugglers { Club, Hand, Juggler, Pattern }
import ./rulebook
import ./throws { Throw }

// The jugglers start in `pattern`, and have to end in it with the `named` clubs on the other side.
pub data Goal { pattern: Pattern, named: List<Club> }

pub type Verdict =
  | waiting            // The next hand's throw is still blank.
  | fault(Fault)       // The next hand's throw is illegal.
  | unsteady(Hand)     // After the table, this hand would be empty or have a collision.
  | not_swapped(Club)  // This named club ends with its first owner.
  | won

// `air` is where the rehearsal stopped, and `thrown` has each flight that the routine started.
pub data Rehearsal { verdict: Verdict, air: Air, thrown: List<Flight> }

// `thrown` has just the flights that the routine's first `turns` turns start, in order.
pub spec fn is_record(thrown: [Flight], pattern: Pattern, routine: [Throw?], turns: Int) -> Bool {
  (every flight in thrown {
    turn = flight.thrown_turn()
    0 <= turn < turns
      and rulebook.catches(flight.club, pattern, routine, turn)
      and flight.course() == rulebook.course_after(flight.club, pattern, routine, turn + 1)
  })
    and (every turn in 0..turns, club: Club {
      if rulebook.catches(club, pattern, routine, turn) {
        any flight in thrown { flight.club == club and flight.thrown_turn() == turn }
      }
    })
    and every i in 0..thrown.size, j in 0..i { thrown[j].thrown_turn() < thrown[i].thrown_turn() }
}

// Whether the rulebook finds this fault on this turn, with these clubs and no others.
pub spec fn is_real(fault: Fault, pattern: Pattern, routine: [Throw?], turn: Int) -> Bool {
  routine.get(turn) is some(some(throw))
    and not rulebook.is_legal(pattern, routine, turn)
    and match fault {
      :collision(clubs) => are_several(clubs) and every club: Club {
        rulebook.catches(club, pattern, routine, turn) == clubs.has(club)
      }
      :empty_hand => throw is not :rest
        and every club: Club { not rulebook.catches(club, pattern, routine, turn) }
      :nothing_to_steal => throw is :steal(_)
        and every club: Club { not rulebook.steals(club, pattern, routine, turn) }
      :dropped(dropped) => throw is :rest and every club: Club {
        rulebook.catches(club, pattern, routine, turn) == (club == dropped)
      }
    }
}

pub spec fn is_first_off_pattern(hand: Hand, pattern: Pattern, routine: [Throw?]) -> Bool {
  rulebook.ends_off_pattern(pattern, routine, hand.juggler, hand.beat)
    and every juggler: Juggler, beat: Int {
      if rulebook.ends_off_pattern(pattern, routine, juggler, beat) {
        rulebook.turn_of(hand.juggler, hand.beat) <= rulebook.turn_of(juggler, beat)
      }
    }
}

// A club is only blamed once both jugglers are steady.
pub spec fn is_first_unswapped(club: Club, goal: Goal, routine: [Throw?]) -> Bool {
  rulebook.ends_steady(goal.pattern, routine, :ann)
    and rulebook.ends_steady(goal.pattern, routine, :ben)
    and not rulebook.changes_owners(club, goal.pattern, routine)
    and goal.named.find(club) is some(at)
    and every earlier in 0..at {
      rulebook.changes_owners(goal.named[earlier], goal.pattern, routine)
    }
}

// What a chart may rely on, to show where this routine's clubs went.
pub spec fn Rehearsal.is_of(self, pattern: Pattern, routine: [Throw?]) -> Bool {
  @air.follows(pattern, routine)
    and is_record(@thrown, pattern, routine, @air.turn)
    and (every turn in 0..@air.turn { rulebook.is_legal(pattern, routine, turn) })
    and if @verdict is :fault(fault) { is_real(fault, pattern, routine, @air.turn) }
}

// A routine has one entry for each turn, which is none for a blank.
pub fn rehearse(goal: Goal, routine: [Throw?]) -> Rehearsal {
  require routine.size % 2 == 0

  claim (result.verdict is :won) == rulebook.wins(goal.pattern, goal.named, routine)

  // No club appears or vanishes, and each is where the throws so far have sent it.
  claim result.air.flights.size == goal.pattern.ann + goal.pattern.ben
  claim result.air.follows(goal.pattern, routine)

  // The chart is drawn from `thrown`, so no flight may be missing from it or made up.
  claim is_record(result.thrown, goal.pattern, routine, result.air.turn)

  // It gets past legal throws only, and stops early only at a blank or a real fault.
  claim every turn in 0..result.air.turn { rulebook.is_legal(goal.pattern, routine, turn) }
  claim match result.verdict {
    :waiting => routine.get(result.air.turn) is some(none)
    :fault(fault) =>
      routine.get(result.air.turn) is some(some(throw)) and result.air.shows(fault, throw)
    :unsteady(_) | :not_swapped(_) | :won => result.air.turn == routine.size
  }

  // Whatever is blamed is really at fault, and nothing is at fault before it.
  claim if result.verdict is :fault(fault) {
    is_real(fault, goal.pattern, routine, result.air.turn)
  }

  claim if result.verdict is :unsteady(hand) { is_first_off_pattern(hand, goal.pattern, routine) }
  claim if result.verdict is :not_swapped(club) { is_first_unswapped(club, goal, routine) }

  var air = Air.new(goal.pattern), thrown = List<Flight>()
  for turn, entry in routine {
    invariant air.turn == turn and air.flights.size == goal.pattern.ann + goal.pattern.ben
    invariant air.follows(goal.pattern, routine)
    invariant is_record(thrown, goal.pattern, routine, turn)

    // An illegal throw ends the loop, so every turn so far was legal.
    invariant every done in 0..turn { rulebook.is_legal(goal.pattern, routine, done) }

    throw = entry else return Rehearsal { verdict: :waiting, air, thrown }
    proof allowed_means_legal(air, goal.pattern, routine, throw)
    started = air.play(throw) catch fault {
      proof shown_means_real(air, goal.pattern, routine, throw, fault)
      return Rehearsal { verdict: :fault(fault), air, thrown }
    }

    if started is some(flight) { thrown.push(flight) }
  }

  // The air agrees with the rulebook on who is steady, which hands are off and who owns what.
  proof steady_agrees(air, goal.pattern, routine, :ann)

  // The ending is judged for both jugglers.
  proof steady_agrees(air, goal.pattern, routine, :ben)
  proof off_pattern_agrees(air, goal.pattern, routine)
  proof owners_agree(air, goal.pattern, routine)
  Rehearsal { verdict: judge_ending(goal, air), air, thrown }
}

// Judges a routine whose throws were all legal, by the clubs that it leaves in the air.
pub fn judge_ending(goal: Goal, air: Air) -> Verdict {
  proved require air.flights.size == goal.pattern.ann + goal.pattern.ben
  claim result is :unsteady(_) | :not_swapped(_) | :won
  claim (result is :won)
    == (is_steady(goal.pattern, air, :ann)
      and is_steady(goal.pattern, air, :ben)
      and every club in goal.named { is_swapped(club, air) })
  claim if result is :unsteady(hand) { is_first_off(hand, goal.pattern, air) }
  claim if result is :not_swapped(club) {
    is_steady(goal.pattern, air, :ann)
      and is_steady(goal.pattern, air, :ben)
      and not is_swapped(club, air)
      and goal.named.find(club) is some(at)
      and every earlier in 0..at { is_swapped(goal.named[earlier], air) }
  }

  if first_unsteady_hand(goal.pattern, air) is some(hand) { return :unsteady(hand) }
  if goal.named.first_where(club => not has_changed_owners(club, air)) is some(club) {
    return :not_swapped(club)
  }

  :won
}

// The first hand that would go wrong if both jugglers carried on with plain throws. Those start to
// land after a juggler's steady beats, so from then on, no other club may be due.
fn first_unsteady_hand(pattern: Pattern, air: Air) -> Hand? {
  proved require air.flights.size == pattern.ann + pattern.ben
  claim (result is none) == (is_steady(pattern, air, :ann) and is_steady(pattern, air, :ben))
  claim if result is some(hand) { is_first_off(hand, pattern, air) }

  proof steady_air_has_no_strays(pattern, air)
  for ahead in 0..max(pattern.ann, pattern.ben) {
    for juggler in Juggler.all {
      hand = Hand { juggler, beat: air.hand().beat + ahead }
      needed = if ahead < pattern.clubs_of(juggler) { 1 } else { 0 }
      if air.due_in(hand).size != needed { return hand }
    }
  }

  none
}

fn has_changed_owners(club: Club, air: Air) -> Bool {
  air.flights.any(flight => flight.club == club and flight.to.juggler != club.first_owner)
}

spec fn is_steady(pattern: Pattern, air: Air, juggler: Juggler) -> Bool {
  next = rulebook.beat_of(air.turn)
  every beat in next..next + rulebook.club_count(pattern, juggler) {
    air.has_one_due(juggler, beat)
  }
}

spec fn is_off(pattern: Pattern, air: Air, juggler: Juggler, beat: Int) -> Bool {
  next = rulebook.beat_of(air.turn)
  if beat < next + rulebook.club_count(pattern, juggler) {
    next <= beat and not air.has_one_due(juggler, beat)
  } else {
    any at in 0..air.flights.size { air.is_due(at, juggler, beat) }
  }
}

spec fn is_first_off(hand: Hand, pattern: Pattern, air: Air) -> Bool {
  is_off(pattern, air, hand.juggler, hand.beat) and every juggler: Juggler, beat: Int {
    if is_off(pattern, air, juggler, beat) {
      rulebook.turn_of(hand.juggler, hand.beat) <= rulebook.turn_of(juggler, beat)
    }
  }
}

spec fn is_swapped(club: Club, air: Air) -> Bool {
  any flight in air.flights {
    flight.club == club and flight.to.juggler != club.first_owner
  }
}
