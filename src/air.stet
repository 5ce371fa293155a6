// The clubs in the air, and what one hand's throw does to them.
import ./jugglers { Club, Hand, Juggler, Pattern }
import ./rulebook
import ./throws { Throw }

// A club's latest throw. It's due in the hand `to`, unless it's stolen first.
pub data Flight { club: Club, from: Hand, to: Hand }

pub type Fault = collision(List<Club>) | empty_hand | nothing_to_steal | dropped(Club)

pub type Air { pub readonly turn: Size, pub readonly flights: List<Flight> }
  // No club is on the floor: each is due in a hand that has yet to act.
  claim every flight in @flights { flight.to.turn() >= @turn }

  // No club is in two places.
  claim every i in 0..@flights.size, j in 0..i { @flights[i].club != @flights[j].club }

pub spec fn Flight.course(self) -> rulebook.Course {
  rulebook.Course { thrown_on: @from.beat, lands_on: @to.beat, catcher: @to.juggler }
}

pub spec fn Flight.thrown_turn(self) -> Int { rulebook.turn_of(@from.juggler, @from.beat) }

// The air holds just the pattern's clubs, and each is where the rulebook says that it is.
pub spec fn Air.follows(self, pattern: Pattern, routine: [Throw?]) -> Bool {
  (every club: Club {
    rulebook.is_in_play(club, pattern) == any flight in @flights { flight.club == club }
  })
    and every flight in @flights {
      flight.course() == rulebook.course_after(flight.club, pattern, routine, @turn)
    }
}

// Both jugglers have been in their steady pattern until now.
pub fn Air.new(pattern: Pattern) -> Air {
  claim result.turn == 0 and result.flights.size == pattern.ann + pattern.ben
  claim every club: Club {
    rulebook.is_in_play(club, pattern) == any flight in result.flights { flight.club == club }
  }

  claim every flight in result.flights {
    flight.course() == rulebook.first_course(flight.club, pattern)
  }

  Air { turn: 0, flights: pattern.clubs_in_play().map(club => first_flight(club, pattern)) }
}

pub fn first_flight(club: Club, pattern: Pattern) -> Flight {
  to = Hand { juggler: club.first_owner, beat: club.first_beat }
  Flight { club, from: Hand { ..to, beat: to.beat - pattern.clubs_of(to.juggler) }, to }
}

// The hand that acts next.
pub fn Air.hand(self) -> Hand { Hand.of_turn(@turn) }

pub fn Air.due_in(self, hand: Hand) -> List<Club> {
  claim (result.size == 1) == @has_one_due(hand.juggler, hand.beat)
  claim (result.size > 1) == @has_several_due(hand.juggler, hand.beat)
  claim every club: Club {
    result.has(club) == any flight in @flights { flight.club == club and flight.to == hand }
  }

  @flights.filter(flight => flight.to == hand).map(flight => flight.club)
}

pub spec fn Air.is_due(self, at: Int, catcher: Juggler, beat: Int) -> Bool {
  0 <= at < @flights.size and @flights[at].to.juggler == catcher and @flights[at].to.beat == beat
}

pub spec fn Air.has_one_due(self, catcher: Juggler, beat: Int) -> Bool {
  (any at in 0..@flights.size { @is_due(at, catcher, beat) })
    and every i in 0..@flights.size, j in 0..@flights.size {
      if @is_due(i, catcher, beat) and @is_due(j, catcher, beat) { i == j }
    }
}

pub spec fn Air.has_several_due(self, catcher: Juggler, beat: Int) -> Bool {
  any i in 0..@flights.size, j in 0..i { @is_due(i, catcher, beat) and @is_due(j, catcher, beat) }
}

// The first hand that has more than one club due in it.
pub fn Air.first_crowded_hand(self) -> Hand? {
  claim if result is some(first) { @has_several_due(first.juggler, first.beat) }
  claim every juggler: Juggler, beat: Int {
    if @has_several_due(juggler, beat) {
      result is some(first)
        and rulebook.turn_of(first.juggler, first.beat) <= rulebook.turn_of(juggler, beat)
    }
  }

  crowded = @flights.map(flight => flight.to).filter(to => @due_in(to).size > 1)
  crowded.min_by(to => to.turn())
}

// Both jugglers act at once, so a club that's thrown on this very beat isn't yet there to steal.
fn Flight.can_be_stolen_by(self, thief: Hand) -> Bool {
  @from.beat < thief.beat and @to == Hand { juggler: thief.juggler.partner(), beat: thief.beat + 1 }
}

fn Flight.is_caught(self, hand: Hand, throw: Throw) -> Bool {
  @to == hand or (throw is :steal(_) and @can_be_stolen_by(hand))
}

// The hand that a throw is aimed at.
fn target(hand: Hand, throw: Throw) -> Hand? {
  match throw {
    :rest => none
    :own(height) | :steal(height) => Hand { ..hand, beat: hand.beat + height }
    :pass(height) => Hand { juggler: hand.juggler.partner(), beat: hand.beat + height }
  }
}

pub spec fn Air.catches(self, at: Int, throw: Throw) -> Bool {
  0 <= at < @flights.size and rulebook.is_caught(@flights[at].course(), @turn, throw)
}

pub spec fn Air.allows(self, throw: Throw) -> Bool {
  (every i in 0..@flights.size, j in 0..@flights.size {
    if @catches(i, throw) and @catches(j, throw) { i == j }
  })
    and (throw is not :rest) == (any at in 0..@flights.size { @catches(at, throw) })
    and (throw is :steal(_))
      == (any flight in @flights { rulebook.is_stolen(flight.course(), @turn, throw) })
}

pub spec fn Air.catches_club(self, club: Club, throw: Throw) -> Bool {
  any at, flight in @flights { flight.club == club and @catches(at, throw) }
}

pub spec fn are_several(clubs: [Club]) -> Bool {
  clubs.size > 1 and every i in 0..clubs.size, j in 0..i { clubs[i] != clubs[j] }
}

// Whether this throw really has this fault, with these clubs and no others.
pub spec fn Air.shows(self, fault: Fault, throw: Throw) -> Bool {
  match fault {
    :collision(clubs) => are_several(clubs)
      and every club: Club { @catches_club(club, throw) == clubs.has(club) }
    :empty_hand => throw is not :rest and every at in 0..@flights.size { not @catches(at, throw) }
    :nothing_to_steal => throw is :steal(_)
      and every flight in @flights { not rulebook.is_stolen(flight.course(), @turn, throw) }
    :dropped(dropped) => throw is :rest
      and every club: Club { @catches_club(club, throw) == (club == dropped) }
  }
}

// Has the next hand catch what reaches it and make this throw. Returns the flight that starts, or
// none if the hand rests. Fails with a Fault, and changes nothing, if the throw is illegal.
pub fn Air.play(edit self, throw: Throw) -> Flight? {
  claim @flights.size == old @flights.size
  claim if fails { identical(self, old self) } else { @turn == old @turn + 1 }
  claim succeeds == (old self).allows(throw)
  claim if fails Fault(fault) { @shows(fault, throw) }
  claim if succeeds {
    every at, before in old @flights {
      @flights[at].club == before.club
        and @flights[at].course() == rulebook.next_course(before.course(), old @turn, throw)
    }
  }

  claim if succeeds { (result is none) == (throw is :rest) }
  claim if succeeds and result is some(flight) {
    flight.thrown_turn() == old @turn
      and (old self).catches_club(flight.club, throw)
      and @flights.has(flight)
  }

  hand = @hand()
  caught = @find_catch(throw)
  some(to) = target(hand, throw) else {
    if caught is some(at) { fail Fault.dropped(@flights[at].club) }
    @turn += 1
    return none
  }

  if throw is :steal(_) and not @flights.any(flight => flight.can_be_stolen_by(hand)) {
    fail Fault.nothing_to_steal
  }

  at = caught else fail Fault.empty_hand
  @flights[at] = Flight { club: @flights[at].club, from: hand, to }
  @turn += 1
  @flights[at]
}

// Returns the position of the one flight that the next hand catches, if there is one.
fn Air.find_catch(self, throw: Throw) -> Int? {
  hand = @hand()
  caught = @flights.filter(flight => flight.is_caught(hand, throw))
  if caught.size > 1 { fail Fault.collision(caught.map(flight => flight.club)) }
  @flights.find_where(flight => flight.is_caught(hand, throw))
}
