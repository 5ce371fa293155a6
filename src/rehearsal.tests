import ./levels
import ./board { Board }
import ./plays { Growth }

fn rehearsed(
  routine: Str,
  take named: List<Club> = [:red],
  ann: Int = 3,
  ben: Int = 3,
) -> Rehearsal {
  entries = levels.parse_entries(routine)
  rehearse(Goal { pattern: Pattern { ann, ben }, named }, entries)
}

test "an exchange of passes wins" { expect rehearsed("3p 3p 3 3", [:red, :blue]).verdict == :won }

test "every named club has to change owners" {
  expect rehearsed("3p 3p 3 3", [:red, :lime]).verdict == :not_swapped(:lime)
}

test "a club that's passed over and back hasn't changed owners" {
  expect rehearsed("3p 3p 3 3 3 3 3p 3p").verdict == :not_swapped(:red)
}

test "a club that isn't in play never changes owners" {
  expect rehearsed("3p 3p", [:rust]).verdict == :not_swapped(:rust)
}

test "a swap doesn't win unless both jugglers are steady" {
  expect rehearsed("3p 3").verdict == :unsteady(Hand { juggler: :ann, beat: 4 })
  expect rehearsed("3p 3p 3 4").verdict == :unsteady(Hand { juggler: :ben, beat: 5 })
  expect rehearsed("3p 3p 3 2").verdict == :unsteady(Hand { juggler: :ben, beat: 4 })
}

test "each juggler is steady with their own number of clubs" {
  expect rehearsed("2p 4p", ann: 4, ben: 2).verdict == :won
  expect rehearsed("4p 2p", ann: 4, ben: 2).verdict == :unsteady(Hand { juggler: :ann, beat: 3 })
}

test "if several hands or clubs are at fault, the first is blamed" {
  expect rehearsed("4 4").verdict == :unsteady(Hand { juggler: :ann, beat: 4 })
  expect rehearsed("4 1").verdict == :unsteady(Hand { juggler: :ben, beat: 2 })
  expect rehearsed("3 3", [:teal, :red]).verdict == :not_swapped(:teal)
  expect rehearsed("3 4", [:red]).verdict == :unsteady(Hand { juggler: :ben, beat: 4 })
}

test "a rehearsal stops at the first blank or fault" {
  waiting = rehearsed("3 3 3 _ 0 0")
  expect waiting.verdict == :waiting and waiting.air.turn == 3 and waiting.thrown.size == 3

  broken = rehearsed("3 2 3 3 3 3 _ 0")
  expect broken.verdict == :fault(:collision([:blue, :teal]))
  expect broken.air.hand() == Hand { juggler: :ben, beat: 3 }
}

// The model thinks as a juggler does. Each juggler has a queue of the coming beats, with the clubs
// that land on each, and both throw at once. It calls none of the program's code.
type Queue = List<List<Club>>
data Modeled { outcome: Str, turn: Int }

fn model_queue(colors: [Club]) -> Queue {
  List.filled_by(12, at => if at < colors.size { [colors[at]] } else { [] })
}

fn model_outcome(pattern: Pattern, named: Club, routine: [Throw]) -> Modeled {
  anns: List<Club> = [:red, :gold, :pink, :rust]
  bens: List<Club> = [:blue, :lime, :teal, :plum]
  var queues = [model_queue(anns[..pattern.ann]), model_queue(bens[..pattern.ben])]
  for turn in 0..routine.size by 2 {
    var held = [queues[0].remove(0), queues[1].remove(0)]
    for who in 0..2 {
      throw = routine[turn + who]
      stolen: List<Club> = if throw is :steal(_) {
        replace(edit queues[1 - who][0], [])
      } else {
        []
      }

      held[who].extend(stolen)
      problem = if held[who].size > 1 {
        "collision"
      } else if throw is :steal(_) and stolen.is_empty() {
        "nothing to steal"
      } else if throw is :rest {
        if held[who].is_empty() { "" } else { "dropped" }
      } else {
        if held[who].is_empty() { "empty hand" } else { "" }
      }

      if problem != "" { return Modeled { outcome: problem, turn: turn + who } }
    }

    for who in 0..2 {
      queues[who].push([])
      match routine[turn + who] {
        :rest => {}
        :own(height) | :steal(height) => queues[who][height - 1].push(held[who][0])
        :pass(height) => queues[1 - who][height - 1].push(held[who][0])
      }
    }
  }

  counts = [Int(pattern.ann), pattern.ben]
  for who in 0..2 {
    for at, clubs in queues[who] {
      expected = if at < counts[who] { 1 } else { 0 }
      if clubs.size != expected { return Modeled { outcome: "unsteady", turn: routine.size } }
    }
  }

  other_side = queues[if anns.has(named) { 1 } else { 0 }]
  outcome = if other_side.any(clubs => clubs.has(named)) { "won" } else { "not swapped" }
  Modeled { outcome, turn: routine.size }
}

fn outcome_of(verdict: Verdict) -> Str {
  match verdict {
    :waiting => "waiting"
    :fault(:collision(_)) => "collision"
    :fault(:empty_hand) => "empty hand"
    :fault(:nothing_to_steal) => "nothing to steal"
    :fault(:dropped(_)) => "dropped"
    :unsteady(_) => "unsteady"
    :not_swapped(_) => "not swapped"
    :won => "won"
  }
}

// Compares the program with the model, and returns the outcome.
fn compare(pattern: Pattern, named: Club, routine: [Throw]) -> Text {
  entries: List<Throw?> = routine.map(throw => some(throw))
  rehearsal = rehearse(Goal { pattern, named: [named] }, entries)
  modeled = model_outcome(pattern, named, routine)
  expect Modeled { outcome: outcome_of(rehearsal.verdict), turn: rehearsal.air.turn } == modeled
  modeled.outcome
}

test "every short routine of low throws agrees with the model" {
  options: List<Throw> = [
    :rest,
    :own(1),
    :own(2),
    :own(3),
    :pass(1),
    :pass(2),
    :steal(1),
    :steal(2),
  ]
  var seen = Set<Text>()
  for code in 0..4096 {
    routine = [code, code / 8, code / 64, code / 512].map(digits => options[digits % 8])
    seen.add(compare(Pattern { ann: 1, ben: 2 }, :red, routine))
  }

  expect seen.size == 7  // Every outcome but waiting.
}

test "long routines agree with the model" (pattern: Pattern, named: Club, seed: u32) {
  for board in plays.random_boards(Goal { pattern, named: [] }, seed, Growth { max_beats: none }) {
    _ = compare(pattern, named, board.routine.filter_map(entry => entry))
  }
}

// This tries the definition of steady against what it's for.
test "jugglers are steady just when they can carry on with their plain throws" (
  pattern: Pattern,
  seed: u32,
) {
  goal = Goal { pattern, named: [] }
  plain_beat: List<Throw?> = [:own(pattern.ann), :own(pattern.ben)]
  for board in plays.random_boards(goal, seed, Growth { max_beats: none }) {
    verdict = board.rehearse().verdict
    if verdict is :fault(_) { continue }
    var longer = copy board.routine
    for _ in 0..10 { longer.extend(plain_beat) }
    expect (rehearse(goal, longer).verdict is :fault(_)) == (verdict is :unsteady(_))
  }
}

fn expect_blame_where_carrying_on_fails(board: Board) {
  :unsteady(hand) = board.rehearse().verdict else return
  goal = board.puzzle.goal
  plain_beat: List<Throw?> = [:own(goal.pattern.ann), :own(goal.pattern.ben)]
  var longer = copy board.routine
  for _ in 0..4 { longer.extend(plain_beat) }
  carried_on = rehearse(goal, longer)
  expect carried_on.verdict is :fault(_) and carried_on.air.hand() == hand
}

test "in every puzzle, the unsteady hand is where carrying on would first go wrong" {
  for board in plays.boards_of(each(0..levels.all.size)) {
    expect_blame_where_carrying_on_fails(board)
  }
}

test "in any routine, the unsteady hand is where carrying on would first go wrong" (
  pattern: Pattern,
  seed: u32,
) {
  for board in plays.random_boards(Goal { pattern, named: [] }, seed) {
    expect_blame_where_carrying_on_fails(board)
  }
}
