import ./jugglers { Pattern }
import ./levels
import ./plays
import ./rehearsal

const steal_red = Goal { pattern: Pattern { ann: 3, ben: 3 }, named: [:red] }

// The verdict on a routine that's given in reading order.
fn said(routine: Str) -> Text { said_with(3, 3, routine) }

fn said_with(ann: Int, ben: Int, routine: Str) -> Text {
  goal = Goal { ..steal_red, pattern: Pattern { ann, ben } }
  entries = levels.parse_entries(routine)
  verdict_lines(goal, rehearsal.rehearse(goal, entries)).join(" ")
}

test said {
  "3 _"              => "Next blank, b1: on beat 1, Ben's right hand catches blue."
  "4 3 4 3 4 3 _ _"  => "Next blank, a4: on beat 4, Ann's left hand is empty."
  "3p 3 _ _"         => "Next blank, a2: on beat 2, Ann's left hand catches gold. Look out: red and blue are due in Ben's left hand on beat 4."
  "1 3 3 3"          => "Collision on beat 2: Ann's left hand catches both red and gold."
  "4 3 4 3 4 3 3 3"  => "Empty hand on beat 4: Ann's left hand has no club to throw."
  "4 3 4 4 4 4 3s 3" => "Failed steal on beat 4: Ann's left hand finds no club due for Ben on beat 5."
  "3 0"              => "Drop on beat 1: Ben's right hand is resting when blue comes down."
  "4 3"              => "Not steady: on beat 4, Ann's left hand would be empty. Ann needs exactly one club on each of beats 2 to 4."
  "3 2"              => "Not steady: on beat 3, Ben's right hand would catch blue and teal. Ben needs exactly one club on each of beats 2 to 4."
  "3 3"              => "Both are steady, but the red club ends with Ann."
  "3p 3p"            => "Solved! The clubs have changed owners, and both jugglers are steady."
}

test "a stray club is blamed where it would meet a plain throw" {
  expect said_with(4, 2, "3p 2")
    == "Not steady: on beat 4, Ben's left hand would catch red and a plain 2. Ben needs exactly one club on each of beats 2 to 3, and none later."
  expect said_with(4, 2, "4p 2 3p 2")
    .starts_with("Not steady: on beat 5, Ann's right hand would be empty.")
  expect said_with(2, 4, "2 4p 2 3p")
    == "Not steady: on beat 5, Ann's right hand would catch blue, lime and a plain 2. Ann needs exactly one club on each of beats 3 to 4, and none later."
}

test "a club can't be taken as it's thrown, whether as a 1 or a 1s" {
  expect said_with(1, 1, "1 2 1 1s")
    == "Failed steal on beat 2: Ben's left hand can't take red as it's thrown."
  expect said_with(1, 1, "3 2 1s 1s")
    == "Failed steal on beat 2: Ben's left hand can't take blue as it's thrown."
  expect said_with(1, 1, "1 2 1p 1s")
    == "Failed steal on beat 2: Ben's left hand finds no club due for Ann on beat 3."
}

test "the goal says who gets which clubs" {
  goal = Goal { pattern: Pattern { ann: 4, ben: 2 }, named: [:red, :gold, :rust, :lime] }
  expect goal_lines(goal) == [
    "Goal: Ben gets red, gold and rust. Ann gets lime.",
    "      Ann ends steady with 4 clubs, and Ben with 2.",
  ]
}

test "words agree with a single club or beat" {
  puzzle = levels.puzzle(Pattern { ann: 1, ben: 1 }, [:red], "_", "_", "1p 1p")
  expect goal_lines(puzzle.goal)[1] == "      Ann ends steady with 1 club, and Ben with 1."
  expect refusal_line(:no_such_beat(2), Board.new(puzzle))
    == "There's no beat 2. The table has only beat 1."
  expect said_with(1, 1, "1 2")
    == "Not steady: on beat 2, Ben's left hand would be empty. Ben needs exactly one club on beat 2."
  expect said_with(1, 3, "1 2p")
    == "Not steady: on beat 3, Ann's right hand would catch blue and a plain 1. Ann needs exactly one club on beat 2, and none later."
}

test "of several collisions ahead, the warning is of the first" {
  expect said("4p 4p 3p 1 _ _").ends_with("lime and teal are due in Ben's right hand on beat 3.")
  expect said("2 2 _ _").ends_with("red and pink are due in Ann's right hand on beat 3.")
  expect said("2 1 _ _").ends_with("blue and lime are due in Ben's left hand on beat 2.")
  expect said("2 2p _ _").ends_with("red, pink and blue are due in Ann's right hand on beat 3.")
}

test "a steal can head off a collision with a club that was thrown on the same beat" {
  expect said("3 4 3 4 3 4 1 _").contains("red and gold are due in Ann's right hand on beat 5.")
  expect said("3 4 3 4 3 4 1 4s _ _")
    .starts_with("Next blank, a5: on beat 5, Ann's right hand catches red.")
}

fn place_words(hand: Hand) -> List<Text> {
  who = if hand.juggler is :ann { "Ann" } else { "Ben" }
  ["{hand.beat}", who, if hand.beat % 2 == 1 { "right" } else { "left" }]
}

fn due_words(air: Air, hand: Hand) -> List<Text> {
  air.flights.filter(flight => flight.to == hand).map(flight => copy flight.club.name)
}

// The club that Ann has just thrown as a 1 or a 1s, if it's now Ben's turn.
fn just_thrown_low(board: Board) -> Club? {
  rehearsal = board.rehearse()
  if rehearsal.air.turn % 2 == 0 { return none }
  if board.routine[rehearsal.air.turn - 1] is not some(:own(1) | :steal(1)) { return none }
  rehearsal.thrown.last()?.club
}

// The beats, jugglers, sides and clubs that a verdict's words have to name, in order.
fn expected_facts(board: Board) -> List<Text> {
  goal = board.puzzle.goal
  rehearsal = board.rehearse()
  air = rehearsal.air
  next = air.hand()
  match rehearsal.verdict {
    :waiting => {
      var facts = place_words(next) + due_words(air, next)
      if air.first_crowded_hand() is some(hand) {
        facts += due_words(air, hand) + place_words(hand)[1..] + ["{hand.beat}"]
      }

      facts
    }
    :fault(:collision(clubs)) => place_words(next) + clubs.map(club => "{club.name}")
    :fault(:empty_hand) => place_words(next)
    :fault(:nothing_to_steal) if just_thrown_low(board) is some(club) =>
      place_words(next) + ["{club.name}"]
    :fault(:nothing_to_steal) =>
      place_words(next) + [if next.juggler is :ann { "Ben" } else { "Ann" }, "{next.beat + 1}"]
    :fault(:dropped(club)) => place_words(next) + ["{club.name}"]
    :unsteady(hand) => {
      clubs = if hand.juggler is :ann { goal.pattern.ann } else { goal.pattern.ben }
      plain: List<Text> = if hand.beat >= next.beat + clubs { ["{clubs}"] } else { [] }
      place_words(hand)
        + due_words(air, hand)
        + plain
        + [place_words(hand)[1]]
        + Set.of(["{next.beat}", "{next.beat + clubs - 1}"]).keys()
    }
    :not_swapped(club) => {
      last = air.flights.first_where(flight => flight.club == club) else panic("it isn't in play")
      ["{club.name}", place_words(last.to)[1]]
    }
    :won => []
  }
}

fn stated_facts(lines: [Text]) -> List<Text> {
  words = lines.join(" ").replace("'s", "").words().map(word => copy word.trim_chars(punctuation))
  words.filter(
    word => word is "Ann" | "Ben" | "left" | "right"
      or word.to_int() is not none
      or Club.from_name(word) is not none
  )
}

const punctuation = ascii_set(",.:")

test "every verdict of every puzzle names the right beats, hands and clubs" {
  for board in plays.boards_of(each(0..levels.all.size)) {
    lines = verdict_lines(board.puzzle.goal, board.rehearse())
    expect stated_facts(lines) == expected_facts(board)
  }
}

test "the verdict on any routine names the right beats, hands and clubs" (
  pattern: Pattern,
  seed: u32,
) {
  goal = Goal { pattern, named: [:red, :blue] }
  for board in plays.random_boards(goal, seed) {
    expect stated_facts(verdict_lines(goal, board.rehearse())) == expected_facts(board)
  }
}

test "a club of Ben's that doesn't cross is said to end with Ben" {
  goal = Goal { ..steal_red, named: [:red, :lime] }
  expect verdict_lines(goal, rehearsal.rehearse(goal, [:pass(3), :pass(3)]))
    == ["Both are steady, but the lime club ends with Ben."]
}
