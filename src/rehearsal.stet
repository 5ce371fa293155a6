// Runs a routine as far as it goes, and judges it.
import ./air { Air, Fault, Flight }
import ./jugglers { Club, Hand, Juggler, Pattern }
import ./throws { Throw }

// The jugglers start in `pattern`, and have to end in it with the `named` clubs on the other side.
pub data Goal { pattern: Pattern, named: List<Club> }

pub type Verdict =
  | waiting            // The next hand's throw is still blank.
  | fault(Fault)       // The next hand's throw is illegal.
  | unsteady(Hand)     // After the table, this hand would be empty or have a collision.
  | not_swapped(Club)  // This named club ends with its first owner.
  | won

// `air` is where the rehearsal stopped, and `thrown` has each flight that the routine started.
pub data Rehearsal { verdict: Verdict, air: Air, thrown: List<Flight> }

// A routine has one entry for each turn, which is none for a blank.
pub fn rehearse(goal: Goal, routine: [Throw?]) -> Rehearsal {
  require routine.size % 2 == 0

  var air = Air.new(goal.pattern), thrown = List<Flight>()
  for entry in routine {
    throw = entry else return Rehearsal { verdict: :waiting, air, thrown }
    started = air.play(throw) catch fault {
      return Rehearsal { verdict: :fault(fault), air, thrown }
    }

    if started is some(flight) { thrown.push(flight) }
  }

  Rehearsal { verdict: judge_ending(goal, air), air, thrown }
}

// Judges a routine whose throws were all legal, by the clubs that it leaves in the air.
pub fn judge_ending(goal: Goal, air: Air) -> Verdict {
  if first_unsteady_hand(goal.pattern, air) is some(hand) { return :unsteady(hand) }
  if goal.named.first_where(club => not has_changed_owners(club, air)) is some(club) {
    return :not_swapped(club)
  }

  :won
}

fn first_unsteady_hand(pattern: Pattern, air: Air) -> Hand? {
  for ahead in 0..max(pattern.ann, pattern.ben) {
    for juggler in Juggler.all {
      hand = Hand { juggler, beat: air.hand().beat + ahead }
      if ahead < pattern.clubs_of(juggler) and air.due_in(hand).size != 1 { return hand }
    }
  }

  none
}

fn has_changed_owners(club: Club, air: Air) -> Bool {
  air.flights.any(flight => flight.club == club and flight.to.juggler != club.first_owner)
}
