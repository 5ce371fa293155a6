import ./jugglers { ann, ben }
import ./levels

// Plays the throws in reading order, with three clubs each.
fn after(routine: Str) -> Air {
  var air = Air.new(Pattern { ann: 3, ben: 3 })
  for entry in levels.parse_entries(routine) { _ = air.play(entry else panic("it has a blank")) }
  air
}

test "each juggler starts with one club due on each of their first beats" (pattern: Pattern) {
  air = Air.new(pattern)
  expect air.flights.size == pattern.ann + pattern.ben
  for beat in 1..=5 {
    expect air.due_in(ann(beat)).size == if beat <= pattern.ann { 1 } else { 0 }
    expect air.due_in(ben(beat)).size == if beat <= pattern.ben { 1 } else { 0 }
  }
}

test "the number says when a club lands, and the mark says who catches it" {
  air = after("4 2p")
  expect air.due_in(ann(5)) == [:red]
  expect air.due_in(ann(3)) == [:pink, :blue]
}

test "two clubs in one hand collide" {
  expect after("2 3 3 3 {each("3", "3p", "0")}") fails Fault.collision([:red, :pink])
}

test "an empty hand can only rest or steal" {
  expect after("4 3 4 3 4 3 {each("3", "3p")}") fails Fault.empty_hand
  expect after("4 3 4 3 4 3 0").turn == 7
}

test "a resting hand drops the club that lands in it" {
  expect after("3 0") fails Fault.dropped(:blue)
}

test "a steal takes the partner's next club a beat early" {
  air = after("4 3 4 3 4 3 2s")
  expect air.due_in(ben(5)).is_empty()
  expect air.due_in(ann(6)) == [:gold, :lime]
}

test "a steal with a full hand is a collision" {
  expect after("3s") fails Fault.collision([:red, :lime])
}

test "a steal needs a club in the air" {
  expect after("4 3 4 4 4 4 3s") fails Fault.nothing_to_steal
  expect after("3 3 3 4 3 4 3s") fails Fault.nothing_to_steal
}

test "a club can't be stolen on the beat that it's thrown" {
  expect after("3 4 4 4 4 4 1 3s") fails Fault.nothing_to_steal
}
