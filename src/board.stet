// A puzzle's table of beats, as the player fills it in.
import ./jugglers { Hand }
import ./refusals { Refusal }
import ./rehearsal { Goal, Rehearsal }
import ./rulebook
import ./throws { Throw }

// `given` has an entry for each turn, which is none for a blank. `supply` is what may fill them.
// A file calls that `tray`, since it's the tray at the start. Board.tray is what's left of it.
pub data Puzzle { goal: Goal, given: List<Throw?>, supply: List<Throw> } where given.size % 2 == 0

// Weaves Ann's row and Ben's into one entry for each turn, in reading order.
pub fn weave_rows(anns: [Throw?], bens: [Throw?]) -> List<Throw?> {
  require anns.size == bens.size

  List.filled_by(2 * anns.size, turn => if turn % 2 == 0 { anns[turn / 2] } else { bens[turn / 2] })
}

pub fn Puzzle.beats(self) -> Int { @given.size / 2 }

pub spec fn Puzzle.has_blank(self, hand: Hand) -> Bool {
  1 <= hand.beat <= @given.size / 2 and @given[hand.turn()] is none
}

// Refuses a hand that isn't one of the puzzle's blanks.
fn Puzzle.check_blank(self, hand: Hand) {
  if not (1 <= hand.beat <= @beats()) { fail Refusal.no_such_beat(hand.beat) }
  if @given[hand.turn()] is not none { fail Refusal.not_a_blank(hand) }
}

pub type Board {
  pub readonly puzzle: Puzzle,
  pub readonly routine: List<Throw?>,
  pub readonly pins: Set<Hand>,
}
  claim @routine.size == @puzzle.given.size

  // The puzzle's own throws never change.
  claim every turn, given in @puzzle.given {
    if given is not none { @routine.get(turn) == some(given) }
  }

  // The player never uses a throw more often than the puzzle supplies it.
  claim every throw: Throw {
    uses(@routine, throw) - uses(@puzzle.given, throw)
      <= @puzzle.supply.count(each => each == throw)
  }

  // Only a throw of the player's is ever pinned.
  claim every hand in @pins {
    @puzzle.has_blank(hand) and @routine[hand.turn()] is not none
  }

pub spec fn uses(routine: [Throw?], throw: Throw) -> Int { routine.count(entry => entry == throw) }

// Whether `fuller` is `routine`, with any number of its blanks filled.
pub spec fn fills(fuller: [Throw?], routine: [Throw?]) -> Bool {
  fuller.size == routine.size
    and every turn, entry in routine { entry is none or entry == fuller[turn] }
}

pub proof fn filling_adds_uses(routine: [Throw?], fuller: [Throw?]) {
  require fills(fuller, routine)
  claim every throw: Throw { uses(routine, throw) <= uses(fuller, throw) }

  if routine.size > 0 {
    filling_adds_uses(routine[..routine.size - 1], fuller[..routine.size - 1])
  }
}

pub fn Board.new(take puzzle: Puzzle) -> Board {
  claim result.puzzle == old puzzle and result.routine == old puzzle.given
  claim result.pins.size == 0

  Board { routine: puzzle.given, puzzle, pins: Set() }
}

// How many more times the player may use this throw.
pub fn Board.remaining(self, throw: Throw) -> Int {
  claim result
    == @puzzle.supply.count(each => each == throw)
      + uses(@puzzle.given, throw)
      - uses(@routine, throw)

  placed = @routine.count(entry => entry == throw) - @puzzle.given.count(entry => entry == throw)
  @puzzle.supply.count(each => each == throw) - placed
}

// The unused throws, in the supply's order.
pub fn Board.tray(self) -> List<Throw> {
  claim every throw: Throw { result.count(each => each == throw) == @remaining(throw) }

  // No more can remain than the supply has, since filling a blank only ever uses a throw.
  proof filling_adds_uses(@puzzle.given, @routine)
  var tray = List<Throw>()
  for at, throw in @puzzle.supply {
    invariant every kind: Throw {
      tray.count(each => each == kind)
        == min(@remaining(kind), @puzzle.supply[..at].count(each => each == kind))
    }

    if tray.count(each => each == throw) < @remaining(throw) { tray.push(throw) }
  }

  tray
}

pub fn Board.first_blank(self) -> Hand? {
  claim (result is none) == (not @routine.has(none))
  claim if result is some(hand) {
    @routine.find(none) == rulebook.turn_of(hand.juggler, hand.beat)
  }

  @routine.find(none).map(turn => Hand.of_turn(turn))
}

// Puts a throw in one of the puzzle's blanks, or empties it. What was there returns to the tray.
pub fn Board.set(edit self, hand: Hand, entry: Throw?) {
  claim @puzzle == old @puzzle and identical(@pins, old @pins)
  claim succeeds
    == (@puzzle.has_blank(hand)
      and not @pins.has(hand)
      and (entry is none
        or entry is some(throw)
          and (old @routine[hand.turn()] == throw or (old self).remaining(throw) > 0)))
  claim if fails { @routine == old @routine }
  claim if fails Refusal(reason) {
    match reason {
      :no_such_beat(beat) => beat == hand.beat and not (1 <= beat <= @puzzle.given.size / 2)
      :not_a_blank(named) => named == hand and @puzzle.given.get(hand.turn()) is some(some(_))
      :pinned(named) => named == hand and @pins.has(hand)
      :none_left(throw) => entry == throw and @remaining(throw) == 0
      else => false
    }
  }

  claim if succeeds {
    every turn, now in @routine {
      now == if turn == hand.turn() { entry } else { old @routine[turn] }
    }
  }

  @puzzle.check_blank(hand)
  turn = hand.turn()
  if @pins.has(hand) { fail Refusal.pinned(hand) }
  if entry is some(throw) and @routine[turn] != throw and @remaining(throw) <= 0 {
    fail Refusal.none_left(throw)
  }

  @routine[turn] = entry
}

// Whether this is `other` in everything, except perhaps in whether this hand is pinned.
pub spec fn Board.is_same_but_for_pin(self, other: Board, hand: Hand) -> Bool {
  @puzzle == other.puzzle
    and @routine == other.routine
    and every each: Hand { each == hand or @pins.has(each) == other.pins.has(each) }
}

pub fn Board.pin(edit self, hand: Hand) {
  claim succeeds == (@puzzle.has_blank(hand) and @routine[hand.turn()] is not none)
  claim @is_same_but_for_pin(old self, hand) and @pins.has(hand) == succeeds

  @puzzle.check_blank(hand)
  if @routine[hand.turn()] is none { fail Refusal.nothing_to_pin(hand) }
  @pins.add(hand)
}

// A blank that isn't pinned is left as it is, but a hand that isn't a blank is refused.
pub fn Board.unpin(edit self, hand: Hand) {
  claim succeeds == @puzzle.has_blank(hand)
  claim @is_same_but_for_pin(old self, hand) and not @pins.has(hand)

  @puzzle.check_blank(hand)
  @pins.swap_remove(hand)
}

pub spec fn Board.with_no_pins(self) -> Board { Board { ..self, pins: Set() } }

// Whether clearing would leave this turn as it is, because it's the puzzle's own or pinned.
pub spec fn Board.is_fixed(self, turn: Int) -> Bool {
  @puzzle.given[turn] is not none or any hand in @pins { hand.turn() == turn }
}

// Empties each blank unless it's pinned. Refuses if the player has throws, and all are pinned.
pub fn Board.clear(edit self) {
  claim @puzzle == old @puzzle and identical(@pins, old @pins)
  claim fails
    == (@pins.size > 0 and every turn, entry in old @routine { entry is none or @is_fixed(turn) })
  claim if fails Refusal(reason) {
    reason is :all_pinned(first)
      and @pins.has(first)
      and every hand in @pins { first.turn() <= hand.turn() }
  }

  claim every turn, entry in @routine {
    entry == if @is_fixed(turn) { old @routine[turn] } else { none }
  }

  cleared = List.filled_by(@routine.size, turn => {
    if @pins.has(Hand.of_turn(turn)) { @routine[turn] } else { @puzzle.given[turn] }
  })

  // Clearing takes away every throw of the player's that isn't pinned. So if it would change
  // nothing, any throws that they have are pinned, and they have some just when there's a pin.
  if cleared == @routine and @pins.keys().min_by(hand => hand.turn()) is some(first) {
    fail Refusal.all_pinned(first)
  }

  @routine = cleared
}

pub spec fn Board.wins(self) -> Bool {
  rulebook.wins(@puzzle.goal.pattern, @puzzle.goal.named, @routine)
}

pub fn Board.rehearse(self) -> Rehearsal {
  claim (result.verdict is :won) == @wins()
  claim result.is_of(@puzzle.goal.pattern, @routine)
  claim if result.verdict is :waiting { @routine.get(result.air.turn) is some(none) }
  claim if result.verdict is :unsteady(hand) {
    rehearsal.is_first_off_by_rulebook(hand, @puzzle.goal.pattern, @routine)
  }

  claim if result.verdict is :not_swapped(club) {
    rehearsal.is_first_unswapped(club, @puzzle.goal, @routine)
  }

  rehearsal.rehearse(@puzzle.goal, @routine)
}

// A rehearsal has the flights and the verdict.
pub proof fn pins_change_no_tray_or_rehearsal(a: Board, b: Board) {
  require a.puzzle == b.puzzle, a.routine == b.routine
  claim a.tray() == b.tray()
  claim a.rehearse() == b.rehearse()
}
