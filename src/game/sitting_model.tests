// A plain model of a sitting, which keeps for each puzzle a stack of what its blanks have held.
// It's given lines as they're typed, and compared with what's printed.
import ../board { Puzzle }
import ../game { Game }
import ../levels
import ./player { Blank, blank_addresses, shown_in_blanks, shown_in_tray, supply_word, typed }

type Pick = Int where 0 <= it <= 8

type Move =
  | fill(Pick, Pick?)
  | put(Pick, Pick)
  | empty(Pick)
  | pin(Pick)
  | unpin(Pick)
  | clear
  | undo
  | open(Pick)

// Returns the line to type, and what it asks the blanks to hold. That's none if they can't.
fn modeled(move: Move, puzzle: Puzzle, take held: List<Blank>) -> (Text, List<Blank>?) {
  addresses = blank_addresses(puzzle)
  match move {
    :fill(first, second) => {
      words = [some(first), second].filter_map(pick => pick).map(pick => supply_word(puzzle, pick))
      for word in words {
        at = held.find(Blank {}) else return (words.join(" "), none)
        held[at].word = word
      }

      (words.join(" "), held)
    }
    :put(blank, pick) => {
      at = blank % addresses.size
      held[at].word = supply_word(puzzle, pick)
      ("{addresses[at]} {held[at].word}", if held[at].is_pinned { none } else { held })
    }
    :empty(blank) => {
      at = blank % addresses.size
      held[at].word = ""
      ("clear {addresses[at]}", if held[at].is_pinned { none } else { held })
    }
    :pin(blank) => {
      at = blank % addresses.size
      held[at].is_pinned = true
      ("pin {addresses[at]}", if held[at].word == "" { none } else { held })
    }
    :unpin(blank) => {
      at = blank % addresses.size
      held[at].is_pinned = false
      ("unpin {addresses[at]}", held)
    }
    :clear => ("clear", held.map(blank => if blank.is_pinned { copy blank } else { Blank {} }))
    :undo => ("undo", none)
    :open(level) => ("puzzle {level + 1}", none)
  }
}

// What's left of the supply, or none if it doesn't have all of these.
fn left_over(puzzle: Puzzle, held: [Blank]) -> List<Text>? {
  var tray = puzzle.supply.map(throw => throw.notation())
  for blank in held {
    if blank.word != "" { _ = tray.remove(try tray.find(blank.word)) }
  }

  tray
}

// Why clear alone is refused, or none if it isn't.
fn objection_to_clear(puzzle: Puzzle, held: [Blank]) -> Text? {
  if held.any(blank => blank.word != "" and not blank.is_pinned) { return none }
  address = blank_addresses(puzzle)[try held.find_where(blank => blank.is_pinned)]
  "Every throw of yours is pinned. To free one, name it, as in unpin {address}."
}

test "the blanks, the pins and the tray agree with a plain model of a sitting" (moves: List<Move>) {
  var game = Game.new(:plain), level = 0
  var stacks: List<List<List<Blank>>> =
    levels.all.map(each => [blank_addresses(each.puzzle).map(_ => Blank {})])
  for move in moves {
    if move is :open(other) { level = other }
    puzzle = levels.all[level].puzzle
    edit stack = stacks[level]
    (line, wanted) = modeled(move, puzzle, stack[stack.size - 1])
    objection = objection_to_clear(puzzle, stack[stack.size - 1])
    if move is :undo and stack.size > 1 { _ = stack.pop() }
    if wanted is some(held) and left_over(puzzle, held) is not none and stack.last() != held {
      stack.push(held)
    }

    answer = typed(edit game, line)
    screen = typed(edit game, "show")
    if move is :clear {
      expect answer.join("\n") == (objection else screen.join("\n"))
    }

    expect shown_in_blanks(screen) == stack[stack.size - 1]

    tray = left_over(puzzle, stack[stack.size - 1]) else panic("the model overdrew the tray")
    listed = shown_in_tray(screen)
    if tray.is_empty() {
      expect listed == ["empty"]
    } else {
      expect listed.sorted() == tray.sorted()
    }
  }
}
