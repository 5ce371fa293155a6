// Runs a routine as far as it goes, and judges it.
part specs/rehearsal, proofs/rehearsal

import ./air { Air, Fault, Flight, are_several }
import ./jugglers { Club, Hand, Juggler, Pattern }
import ./rulebook
import ./throws { Throw }

// The jugglers start in `pattern`, and have to end in it with the `named` clubs on the other side.
pub data Goal { pattern: Pattern, named: List<Club> }

pub type Verdict =
  | waiting            // The next hand's throw is still blank.
  | fault(Fault)       // The next hand's throw is illegal.
  | unsteady(Hand)     // After the table, this hand would be empty or have a collision.
  | not_swapped(Club)  // This named club ends with its first owner.
  | won

// `air` is where the rehearsal stopped, and `thrown` has each flight that the routine started.
pub data Rehearsal { verdict: Verdict, air: Air, thrown: List<Flight> }

// A routine has one entry for each turn, which is none for a blank.
pub fn rehearse(goal: Goal, routine: [Throw?]) -> Rehearsal {
  require routine.size % 2 == 0

  claim (result.verdict is :won) == rulebook.wins(goal.pattern, goal.named, routine)
  claim result.is_of(goal.pattern, routine)

  // No club appears or vanishes.
  claim result.air.flights.size == goal.pattern.ann + goal.pattern.ben

  // It stops early only at a blank or a fault.
  claim match result.verdict {
    :waiting => routine.get(result.air.turn) is some(none)
    :fault(fault) =>
      routine.get(result.air.turn) is some(some(throw)) and result.air.shows(fault, throw)
    :unsteady(_) | :not_swapped(_) | :won => result.air.turn == routine.size
  }

  // Whatever is blamed for the ending is really at fault, and nothing is at fault before it.
  claim if result.verdict is :unsteady(hand) {
    is_first_off_by_rulebook(hand, goal.pattern, routine)
  }

  claim if result.verdict is :not_swapped(club) { is_first_unswapped(club, goal, routine) }

  var air = Air.new(goal.pattern), thrown = List<Flight>()
  for turn, entry in routine {
    invariant air.turn == turn and air.flights.size == goal.pattern.ann + goal.pattern.ben
    invariant Rehearsal { verdict: :waiting, air, thrown }.is_of(goal.pattern, routine)

    throw = entry else return Rehearsal { verdict: :waiting, air, thrown }
    proof allowed_means_legal(air, goal.pattern, routine, throw)
    started = air.play(throw) catch fault {
      proof shown_means_real(air, goal.pattern, routine, throw, fault)
      return Rehearsal { verdict: :fault(fault), air, thrown }
    }

    if started is some(flight) { thrown.push(flight) }
  }

  proof ending_agrees(air, goal.pattern, routine)
  Rehearsal { verdict: judge_ending(goal, air), air, thrown }
}

// Judges a routine whose throws were all legal, by the clubs that it leaves in the air.
pub fn judge_ending(goal: Goal, air: Air) -> Verdict {
  proved require air.flights.size == goal.pattern.ann + goal.pattern.ben
  claim result is :unsteady(_) | :not_swapped(_) | :won
  claim (result is :won)
    == (is_steady(goal.pattern, air, :ann)
      and is_steady(goal.pattern, air, :ben)
      and every club in goal.named { is_swapped(club, air) })
  claim if result is :unsteady(hand) { is_first_off_in_air(hand, goal.pattern, air) }
  claim if result is :not_swapped(club) {
    is_steady(goal.pattern, air, :ann)
      and is_steady(goal.pattern, air, :ben)
      and not is_swapped(club, air)
      and goal.named.find(club) is some(at)
      and every earlier in 0..at { is_swapped(goal.named[earlier], air) }
  }

  if first_unsteady_hand(goal.pattern, air) is some(hand) { return :unsteady(hand) }
  if goal.named.first_where(club => not has_changed_owners(club, air)) is some(club) {
    return :not_swapped(club)
  }

  :won
}

// The first hand that would go wrong if both jugglers carried on with plain throws. Those start to
// land after a juggler's steady beats, so from then on, no other club may be due.
fn first_unsteady_hand(pattern: Pattern, air: Air) -> Hand? {
  proved require air.flights.size == pattern.ann + pattern.ben
  claim (result is none) == (is_steady(pattern, air, :ann) and is_steady(pattern, air, :ben))
  claim if result is some(hand) { is_first_off_in_air(hand, pattern, air) }

  proof steady_air_has_no_strays(pattern, air)
  for ahead in 0..max(pattern.ann, pattern.ben) {
    for juggler in Juggler.all {
      hand = Hand { juggler, beat: air.hand().beat + ahead }
      needed = if ahead < pattern.clubs_of(juggler) { 1 } else { 0 }
      if air.due_in(hand).size != needed { return hand }
    }
  }

  none
}

fn has_changed_owners(club: Club, air: Air) -> Bool {
  air.flights.any(flight => flight.club == club and flight.to.juggler != club.first_owner)
}
