// Filling the blanks, being refused, undoing, and moving between puzzles.
import server/scenarios
import ../main { with_game }
import ./output { last_line, played, solved }

const lost = """
  Not steady: on beat 4, Ann's left hand would catch red and blue.
  Ann needs exactly one club on each of beats 4 to 6.
  Type undo or clear to try again, or hint if you're stuck.

  """

test "the first puzzle can be lost, mended and won" with scenarios {
  with_game(() => {
    expect last_line("") == "Next blank, a1: on beat 1, Ann's right hand catches red."
    expect played("3 3p\n").ends_with(lost)
    expect played("3 3p\na1 3p\n").ends_with(solved)
    expect played("3 3p\nclear\n3p\n3p").ends_with(solved)
    expect last_line("3p 3p\nclear b1\n").starts_with("Next blank, b1")
  })
}

test "each refusal says why" with scenarios {
  with_game(() => {
    expect last_line("5\n") == "There's no 5 in the tray."
    expect last_line("a2 3\n") == "Ann's throw on beat 2 is part of the puzzle, and can't change."
    expect last_line("b4 3\n") == "There's no beat 4. The table has beats 1 to 3."
    expect last_line("3 3p 3p\n") == "That's too many throws for 2 blanks."
    expect last_line("3 3p\n3p\n") == "Every blank is filled. To change one, name it, as in a3 4p."
    expect last_line([0xff, 0x1b, '\n'])
      == "That isn't a throw or a command. Type help to see them."
  })
}

test "a line that uses a throw too often is told how many the tray has" with scenarios {
  with_game(() => {
    expect last_line("3 3\n") == "The tray has only 1 copy of 3."
    expect last_line("puzzle 2\n3p 3p 3p\n") == "The tray has only 2 copies of 3p."
    expect last_line("3\n3\n") == "There's no 3 in the tray."
  })
}

test "a line with one bad throw places none" with scenarios {
  with_game(() => {
    expect last_line("3p 5\nshow\n").starts_with("Next blank, a1")
  })
}

test "undo takes back one line's change to this puzzle" with scenarios {
  with_game(() => {
    expect last_line("3p 3\nundo\n").starts_with("Next blank, a1")
    expect last_line("3p\nclear\nclear\n5\nundo\n").starts_with("Next blank, b1")
    expect last_line("3p\nnext\nundo\n") == "There's nothing to undo."
  })
}

test "each puzzle keeps its throws while the player tries others" with scenarios {
  with_game(() => {
    expect last_line("3p\nnext\n").starts_with("Next blank, a3")
    expect last_line("3p\nnext\npuzzle 1\n").starts_with("Next blank, b1")
    expect played("3p 3p\nclear\nnext\nlist\n")
      .contains("   1  Fair Trade (solved)\n>  2  Second Chance\n")
    expect last_line("puzzle 0\n") == "There's no puzzle 0. Type list to see all 11."
    expect last_line("puzzle 11\nnext\n") == "There's no puzzle 12. Type list to see all 11."
    expect last_line("puzzle 11\n4p 4 5p 5s 5 5p 3s 4s 5p\n")
      == "Type list to see which puzzles are left."
  })
}
