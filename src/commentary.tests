import ./jugglers { Pattern }
import ./rehearsal
import ./throws

const steal_red = Goal { pattern: Pattern { ann: 3, ben: 3 }, named: [:red] }

// The verdict on a routine that's given in reading order.
fn said(routine: Str) -> Text {
  entries = routine.words().map(word => throws.parse(word))
  verdict_lines(steal_red, rehearsal.rehearse(steal_red, entries)).join(" ")
}

test said {
  "3 _"              => "Next blank, b1: on beat 1, Ben's right hand catches blue."
  "4 3 4 3 4 3 _ _"  => "Next blank, a4: on beat 4, Ann's left hand is empty."
  "3p 3 _ _"         => "Next blank, a2: on beat 2, Ann's left hand catches gold. Look out: red and blue are due in Ben's left hand on beat 4."
  "1 3 3 3"          => "Collision on beat 2: Ann's left hand catches both red and gold."
  "4 3 4 3 4 3 3 3"  => "Empty hand on beat 4: Ann's left hand has no club to throw."
  "4 3 4 4 4 4 3s 3" => "Failed steal on beat 4: Ann's left hand finds no club due for Ben on beat 5."
  "3 0"              => "Drop on beat 1: Ben's right hand is resting when blue comes down."
  "4 3"              => "Not steady: on beat 4, Ann's left hand would be empty. Ann needs exactly one club on each of beats 2 to 4."
  "3 2"              => "Not steady: on beat 3, Ben's right hand would catch blue and teal. Ben needs exactly one club on each of beats 2 to 4."
  "3 3"              => "Both are steady, but the red club ends with Ann."
  "3p 3p"            => "Solved! The clubs have changed owners, and both jugglers are steady."
}

test "the goal says who gets which clubs" {
  goal = Goal { pattern: Pattern { ann: 4, ben: 2 }, named: [:red, :gold, :rust, :lime] }
  expect goal_lines(goal) == [
    "Goal: Ben gets red, gold and rust. Ann gets lime.",
    "      Ann ends steady with 4 clubs, and Ben with 2.",
  ]
}

test "of several collisions ahead, the warning is of the first" {
  expect said("4p 4p 3p 1 _ _").ends_with("lime and teal are due in Ben's right hand on beat 3.")
  expect said("2 2 _ _").ends_with("red and pink are due in Ann's right hand on beat 3.")
  expect said("2 1 _ _").ends_with("blue and lime are due in Ben's left hand on beat 2.")
  expect said("2 2p _ _").ends_with("red, pink and blue are due in Ann's right hand on beat 3.")
}

test "a steal can head off a collision with a club that was thrown on the same beat" {
  expect said("3 4 3 4 3 4 1 _").contains("red and gold are due in Ann's right hand on beat 5.")
  expect said("3 4 3 4 3 4 1 4s _ _")
    .starts_with("Next blank, a5: on beat 5, Ann's right hand catches red.")
}
