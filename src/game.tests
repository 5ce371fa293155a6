import random
import ./commands { Change }
import ./game/player {
  blank_addresses, shown_in_blanks, shown_in_tray, solved_titles, supply_word, typed,
}

// Each thing that could truly be said against these throws, going by the screen alone.
fn true_objections(screen: [Text], words: [Text]) -> List<Text> {
  var objections = List<Text>()
  blanks = shown_in_blanks(screen).count(blank => blank.word == "")
  if blanks == 0 {
    objections.push("Every blank is filled. To change one, name it, as in a3 4p.")
  } else if words.size > blanks {
    objections.push("That's too many throws for {blanks.with_noun("blank", "blanks")}.")
  }

  for word in words {
    held = shown_in_tray(screen).count(each => each == word)
    if held == 0 {
      objections.push("There's no {word} in the tray.")
    } else if words.count(each => each == word) > held {
      objections.push("The tray has only {held.with_noun("copy", "copies")} of {word}.")
    }
  }

  objections
}

// Few generated commands are changes, so each step has one as well.
test "no command makes the game panic" (steps: List<(Command, Change)>) {
  var game = Game.new(:plain)
  for (command, change) in steps {
    expect not game.respond(command).is_empty()
    expect not game.respond(:change(change)).is_empty()
  }
}

test "throws are refused just when there's a reason, and the reason is true" (seed: u32) {
  level = each(0..levels.all.size)
  var rng = random.new(seed), game = Game.new(:plain)
  _ = typed(edit game, "puzzle {level + 1}")
  for _ in 0..20 {
    words =
      List.filled_by(rng.between(1, 4), _ => supply_word(levels.all[level].puzzle, rng.below(9)))
    objections = true_objections(typed(edit game, "show"), words)
    answer = typed(edit game, words.join(" "))
    expect (answer.size == 1) == (objections.size > 0)
    if answer.size == 1 { expect objections.has(answer[0]) }
  }
}

test "a line with too many throws is told how many blanks there are" {
  var game = Game.new(:plain)
  _ = typed(edit game, "puzzle 5")
  expect typed(edit game, "1 3 3p 3s 4") == ["That's too many throws for 4 blanks."]
}

test "typing just what the hints say wins every puzzle, from a wrong start, pinned or not" {
  level = each(0..levels.all.size)
  puzzle = levels.all[level].puzzle
  addresses = blank_addresses(puzzle)
  var game = Game.new(:plain)
  _ = typed(edit game, "puzzle {level + 1}")
  for at, address in addresses { _ = typed(edit game, "{address} {supply_word(puzzle, at)}") }
  pinned = addresses.first_items(each(0, addresses.size))
  for address in pinned { _ = typed(edit game, "pin {address}") }

  for _ in 0..2 * addresses.size + pinned.size {
    (_, some(line)) = typed(edit game, "hint")[0].lower_ascii().cut_text("type ") else break
    _ = typed(edit game, line)
  }

  expect typed(edit game, "hint") == ["This puzzle is solved already."]
  expect solved_titles(edit game).size == 1
}
