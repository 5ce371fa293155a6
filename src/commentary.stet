// Puts goals, verdicts, hints and the refusals of commands into words.
import ./air { Air, Fault }
import ./board { Board }
import ./jugglers { Club, Hand, Juggler }
import ./refusals { Refusal }
import ./rehearsal { Goal, Rehearsal }
import ./solver { Hint }

pub fn goal_lines(goal: Goal) -> List<Text> {
  var gifts = List<Text>()
  for giver in Juggler.all {
    clubs = goal.named.filter(club => club.first_owner == giver)
    if not clubs.is_empty() { gifts.push("{giver.partner().title} gets {listed(clubs)}.") }
  }

  anns = goal.pattern.ann.with_noun("club", "clubs")
  ["Goal: {gifts.join(" ")}", "      Ann ends steady with {anns}, and Ben with {goal.pattern.ben}."]
}

pub fn verdict_lines(goal: Goal, rehearsal: Rehearsal) -> List<Text> {
  claim result.size >= 1
  claim every line in result { line.starts_with("Solved!") == (rehearsal.verdict is :won) }
  claim if rehearsal.verdict is :waiting {
    (every line in result { is_waiting_line(line) }) and match rehearsal.air.first_crowded_hand() {
      some(first) => result.size == 2 and result[1] == warning_line(rehearsal.air, first)
      none => result.size == 1
    }
  }

  match rehearsal.verdict {
    :waiting => waiting_lines(rehearsal.air)
    :fault(fault) => [fault_line(fault, rehearsal.air)]
    :unsteady(hand) => unsteady_lines(goal, rehearsal.air, hand)
    :not_swapped(club) => [
      "Both are steady, but the {club.name} club ends with {club.first_owner.title}.",
    ]
    :won => ["Solved! The clubs have changed owners, and both jugglers are steady."]
  }
}

pub spec fn is_waiting_line(line: Str) -> Bool {
  line.starts_with("Next blank") or line.starts_with("Look out")
}

fn waiting_lines(air: Air) -> List<Text> {
  claim every line in result { is_waiting_line(line) }
  claim match air.first_crowded_hand() {
    some(first) => result.size == 2 and result[1] == warning_line(air, first)
    none => result.size == 1
  }

  hand = air.hand()
  due = air.due_in(hand)
  holding = if due.is_empty() { "is empty" } else { "catches {listed(due)}" }
  var lines: List<Text> = [
    "Next blank, {address(hand)}: on beat {hand.beat}, {named(hand)} {holding}.",
  ]

  // A rehearsal that stops at a blank hasn't yet reached the collisions that are on their way.
  if air.first_crowded_hand() is some(first) { lines.push(warning_line(air, first)) }
  lines
}

fn warning_line(air: Air, hand: Hand) -> Text {
  "Look out: {listed(air.due_in(hand))} are due in {named(hand)} on beat {hand.beat}."
}

fn fault_line(fault: Fault, air: Air) -> Text {
  hand = air.hand()
  place = "on beat {hand.beat}: {named(hand)}"
  match fault {
    :collision([first, second]) => "Collision {place} catches both {first.name} and {second.name}."
    :collision(clubs) => "Collision {place} catches {listed(clubs)}."
    :empty_hand => "Empty hand {place} has no club to throw."
    :nothing_to_steal => "Failed steal {place} {why_steal_failed(air)}."
    :dropped(club) => "Drop {place} is resting when {club.name} comes down."
  }
}

// If a club is due for the partner and the steal still failed, it was thrown on this very beat.
fn why_steal_failed(air: Air) -> Text {
  robbed = Hand { juggler: air.hand().juggler.partner(), beat: air.hand().beat + 1 }
  if air.due_in(robbed).first() is some(club) { return "can't take {club.name} as it's thrown" }
  "finds no club due for {robbed.juggler.title} on beat {robbed.beat}"
}

fn unsteady_lines(goal: Goal, air: Air, hand: Hand) -> List<Text> {
  juggler = hand.juggler
  first = air.hand().beat
  plain = goal.pattern.clubs_of(juggler)
  last = first + plain - 1
  var caught = air.due_in(hand).map(club => copy club.name)
  var needed = if first == last { "on beat {first}" } else { "on each of beats {first} to {last}" }
  if hand.beat > last {
    caught.push("a plain {plain}")
    needed.add(", and none later")
  }

  trouble = if caught.is_empty() { "be empty" } else { "catch {joined(caught)}" }
  [
    "Not steady: on beat {hand.beat}, {named(hand)} would {trouble}.",
    "{juggler.title} needs exactly one club {needed}.",
  ]
}

// `board` is as the player sees it, with none of the refused line's throws.
pub fn refusal_line(refusal: Refusal, board: Board) -> Text {
  match refusal {
    :no_such_beat(beat) => match board.puzzle.beats() {
      1 => "There's no beat {beat}. The table has only beat 1."
      last => "There's no beat {beat}. The table has beats 1 to {last}."
    }
    :not_a_blank(hand) => "{throw_of(hand)} is part of the puzzle, and can't change."
    :pinned(hand) => "{throw_of(hand)} is pinned."
    :nothing_to_pin(hand) => "{hand.juggler.title} has no throw on beat {hand.beat} to pin."
    :all_pinned(first) =>
      "Every throw of yours is pinned. To free one, name it, as in unpin {address(first)}."
    :none_left(throw) => match board.remaining(throw) {
      0 => "There's no {throw.notation()} in the tray."
      held => "The tray has only {held.with_noun("copy", "copies")} of {throw.notation()}."
    }
    :too_many_throws(0) => "Every blank is filled. To change one, name it, as in a3 4p."
    :too_many_throws(blanks) => "That's too many throws for {blanks.with_noun("blank", "blanks")}."
    :nothing_to_undo => "There's nothing to undo."
    :no_such_puzzle(number, puzzles) =>
      "There's no puzzle {number}. Type list to see all {puzzles}."
  }
}

pub fn hint_line(hint: Hint) -> Text {
  match hint {
    :take_back(hand) => "Hint: {throw_of(hand)} is wrong. Type clear {address(hand)}"
    :unpin(hand) => "Hint: {throw_of(hand)} is wrong. Type unpin {address(hand)}"
    :place(hand, throw) => "Hint: type {address(hand)} {throw.notation()}"
    :already_solved => "This puzzle is solved already."
    :unsolvable => "This puzzle has no solution."
  }
}

pub fn tray_line(board: Board) -> Text {
  claim result.starts_with("Tray: ")

  words = board.tray().map(throw => throw.notation())
  if words.is_empty() { "Tray: empty" } else { "Tray: {words.join("  ")}" }
}

// What the player types for a hand, such as a3 for Ann on beat 3.
pub fn address(hand: Hand) -> Text { "{hand.juggler.name[..1]}{hand.beat}" }

fn named(hand: Hand) -> Text { "{hand.juggler.title}'s {hand.side()} hand" }

fn throw_of(hand: Hand) -> Text { "{hand.juggler.title}'s throw on beat {hand.beat}" }

fn listed(clubs: [Club]) -> Text { joined(clubs.map(club => copy club.name)) }

fn joined(names: [Text]) -> Text {
  if names.size < 2 { return names.join("") }
  "{names[..names.size - 1].join(", ")} and {names[names.size - 1]}"
}
