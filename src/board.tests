import ./jugglers { Juggler, Pattern, ann, ben }

// Ann: _ 3    Ben: _ _
fn sample() -> Board {
  Board.new(Puzzle {
    goal: Goal { pattern: Pattern { ann: 3, ben: 3 }, named: [:red] },
    given: [none, none, :own(3), none],
    supply: [:own(3), :pass(3), :pass(3), :steal(3)],
  })
}

test "filling the blanks uses up the tray, and can win" {
  var board = sample()
  for throw in [Throw.pass(3), :pass(3), :own(3)] {
    expect board.rehearse().verdict == :waiting
    board.set(board.first_blank() else panic("a blank is left"), throw)
  }

  expect board.first_blank() is none and board.tray() == [:steal(3)]
  expect board.rehearse().verdict == :won
}

test "only a blank can be filled, and only from the tray" {
  var board = sample()
  board.set(ann(1), :own(3))
  board.set(ann(1), :own(3))  // It can replace itself.
  expect board.set(ben(1), :own(3)) fails Refusal.none_left(:own(3))
  expect board.set(ben(1), :own(4)) fails Refusal.none_left(:own(4))
  expect board.set(ann(2), none) fails Refusal.not_a_blank(_)
  expect board.set(
    ben(each(0, 3, Int.min_value(), Int.max_value())),
    none,
  ) fails Refusal.no_such_beat(_)
}

test "a pinned throw can't be emptied or replaced until it's unpinned" {
  var board = sample()
  board.set(ben(1), :steal(3))
  board.pin(ben(1))
  for entry in [none, some(Throw.steal(3)), some(:pass(3)), some(:own(9))] {
    expect board.set(ben(1), entry) fails Refusal.pinned(Hand { juggler: :ben, beat: 1 })
  }

  board.unpin(ben(1))
  expect board.routine[1] == :steal(3)
  board.set(ben(1), none)
  expect board == sample()
}

test "only a throw of the player's can be pinned" {
  var board = sample()
  expect board.pin(ann(1)) fails Refusal.nothing_to_pin(_)
  expect board.pin(ann(2)) fails Refusal.not_a_blank(_)
  expect board.unpin(ann(2)) fails Refusal.not_a_blank(_)

  outside = ben(each(0, 3, Int.min_value(), Int.max_value()))
  expect board.pin(outside) fails Refusal.no_such_beat(_)
  expect board.unpin(outside) fails Refusal.no_such_beat(_)
  board.unpin(ann(1))
  expect board == sample()
}

test "clearing keeps the puzzle's own throws and the pinned ones" {
  var board = sample()
  for hand in [ann(1), ben(2)] { board.set(hand, :pass(3)) }
  var pinned = copy board
  board.clear()
  expect board == sample()

  pinned.pin(ben(2))
  pinned.clear()
  expect pinned.routine == [none, none, :own(3), :pass(3)]
  expect pinned.pins == Set.of([ben(2)])
}

type Beat = Int where 0 <= it <= 3
type Pick = Int where 0 <= it <= 4  // The last empties the blank.

test "each supplied throw is in one blank or in the tray" (moves: List<(Juggler, Beat, Pick)>) {
  var board = sample()
  for (juggler, beat, pick) in moves {
    board.set(Hand { juggler, beat }, sample().puzzle.supply.get(pick)) catch _ {}

    placed = [0, 1, 3].filter_map(turn => board.routine[turn])
    words = (placed + board.tray()).map(throw => throw.notation())
    expect words.sorted() == ["3", "3p", "3p", "3s"]
  }
}
