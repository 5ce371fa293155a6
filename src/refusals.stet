// Why a command is refused. commentary.refusal_line puts each reason into words.
import ./jugglers { Hand }
import ./throws { Throw }

pub type Refusal =
  | no_such_beat(Int)
  | not_a_blank(Hand)
  | pinned(Hand)
  | none_left(Throw)
  | too_many_throws(blanks: Int)
  | nothing_to_pin(Hand)
  | all_pinned(first: Hand)
  | nothing_to_undo
  | no_such_puzzle(number: Int, puzzles: Int)
