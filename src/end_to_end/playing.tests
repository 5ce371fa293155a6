// Filling the blanks, being refused, undoing, and moving between puzzles.
import server/scenarios
import ../main { with_game }
import ./output { last_line, played, screens_without_charts, solved }

const lost = """
  Not steady: on beat 4, Ann's left hand would catch red and blue.
  Ann needs exactly one club on each of beats 4 to 6.
  Type undo or clear to try again, or hint if you're stuck.

  """

test "the first puzzle can be lost, mended and won" with scenarios {
  with_game(() => {
    expect last_line("") == "Next blank, a1: on beat 1, Ann's right hand catches red."
    expect played("3 3p\n").ends_with(lost)
    expect played("3 3p\na1 3p\n").ends_with(solved)
    expect played("3 3p\nclear\n3p\n3p").ends_with(solved)
    expect last_line("3p 3p\nclear b1\n").starts_with("Next blank, b1")
  })
}

test "each refusal says why" with scenarios {
  with_game(() => {
    expect last_line("5\n") == "There's no 5 in the tray."
    expect last_line("a2 3\n") == "Ann's throw on beat 2 is part of the puzzle, and can't change."
    expect last_line("b4 3\n") == "There's no beat 4. The table has beats 1 to 3."
    expect last_line("3 3p 3p\n") == "That's too many throws for 2 blanks."
    expect last_line("3 3p\n3p\n") == "Every blank is filled. To change one, name it, as in a3 4p."
    expect last_line([0xff, 0x1b, '\n'])
      == "That isn't a throw or a command. Type help to see them."
  })
}

test "a line that uses a throw too often is told how many the tray has" with scenarios {
  with_game(() => {
    expect last_line("3 3\n") == "The tray has only 1 copy of 3."
    expect last_line("puzzle 2\n3p 3p 3p\n") == "The tray has only 2 copies of 3p."
    expect last_line("3\n3\n") == "There's no 3 in the tray."
  })
}

test "a line with one bad throw places none" with scenarios {
  with_game(() => {
    expect last_line("3p 5\nshow\n").starts_with("Next blank, a1")
  })
}

test "undo takes back one line's change to this puzzle" with scenarios {
  with_game(() => {
    expect last_line("3p 3\nundo\n").starts_with("Next blank, a1")
    expect last_line("3p\nclear\nclear\n5\nundo\n").starts_with("Next blank, b1")
    expect last_line("3p\nnext\nundo\n") == "There's nothing to undo."
  })
}

test "each puzzle keeps its throws while the player tries others" with scenarios {
  with_game(() => {
    expect last_line("3p\nnext\n").starts_with("Next blank, a3")
    expect last_line("3p\nnext\npuzzle 1\n").starts_with("Next blank, b1")
    expect played("3p 3p\nclear\nnext\nlist\n")
      .contains("   1  Fair Trade (solved)\n>  2  Second Chance\n")
    expect last_line("puzzle 0\n") == "There's no puzzle 0. Type list to see all 11."
    expect last_line("puzzle 11\nnext\n") == "There's no puzzle 12. Type list to see all 11."
    expect last_line("puzzle 11\n4p 4 5p 5s 5 5p 3s 4s 5p\n")
      == "Type list to see which puzzles are left."
  })
}

test "refused lines leave the play as it was" with scenarios {
  with_game(() => {
    input = "5\n3 3\n3 3p 3p\n3p 5\nb4 3\na2 3\n3\n3\n4p\n3p\n"
      + "puzzle 2\n3p 3p 3p\npuzzle 0\npuzzle 11\nnext\nundo\n"
    expect screens_without_charts(input) == """
      There's no 5 in the tray.
      The tray has only 1 copy of 3.
      That's too many throws for 2 blanks.
      There's no 5 in the tray.
      There's no beat 4. The table has beats 1 to 3.
      Ann's throw on beat 2 is part of the puzzle, and can't change.
      Puzzle 1 of 11: Fair Trade
      Tip:  A 3 lands three beats later. With a p, it's the partner who catches it.
      Tray: 3p  3p  4p
      Next blank, b1: on beat 1, Ben's right hand catches blue.
      There's no 3 in the tray.
      Puzzle 1 of 11: Fair Trade
      Tip:  A 3 lands three beats later. With a p, it's the partner who catches it.
      Tray: 3p  3p
      Not steady: on beat 4, Ben's left hand would be empty.
      Ben needs exactly one club on each of beats 4 to 6.
      Type undo or clear to try again, or hint if you're stuck.
      Every blank is filled. To change one, name it, as in a3 4p.
      Puzzle 2 of 11: Second Chance
      Tip:  Red has already gone up. Watch for the beat when it comes down again.
      Tray: 3  3  3p  3p
      Next blank, a3: on beat 3, Ann's right hand catches pink.
      The tray has only 2 copies of 3p.
      There's no puzzle 0. Type list to see all 11.
      Puzzle 11 of 11: Grand Larceny
      Tip:  Eight clubs, five passes and three steals. No club can cross twice.
      Tray: 3s  4  4p  4s  5  5p  5p  5p  5s
      Next blank, a1: on beat 1, Ann's right hand catches red.
      There's no puzzle 12. Type list to see all 11.
      There's nothing to undo.
      """
  })
}

test "winning every puzzle brings the bow, and undo leaves each marked as solved" with scenarios {
  with_game(() => {
    wins = """
      3p 3p
      3 3 3p 3p
      3 4p 3p 2
      4p 3 4 3p
      4 3p 3 3s
      4 2p 3 4s 4s
      3p 4 3 4p 4s
      4 3 3 4p 4s 2p
      4 5p 4p 3 5s 4s 0
      3p 4p 4 3 4 4s 3 5s
      4p 4 5p 5s 5 5p 3s 4s 5p
      """
    shown = screens_without_charts(wins.replace("\n", "\nnext\n") + "\nhint\nundo\nlist\n")
    ending = """
      Solved! The clubs have changed owners, and both jugglers are steady.
      That's every puzzle. Ann and Ben take a bow, with each other's clubs.
      This puzzle is solved already.
      Puzzle 11 of 11: Grand Larceny
      Tip:  Eight clubs, five passes and three steals. No club can cross twice.
      Tray: 3s  4  4p  4s  5  5p  5p  5p  5s
      Next blank, a1: on beat 1, Ann's right hand catches red.
         1  Fair Trade (solved)
         2  Second Chance (solved)
         3  Fast and Slow (solved)
         4  Mind the Gap (solved)
         5  Stealing the Red Club (solved)
         6  Tit for Tat (solved)
         7  The Apprentice (solved)
         8  Two for Two (solved)
         9  Seven Up (solved)
        10  Clean Sweep (solved)
      > 11  Grand Larceny (solved)
      """
    expect shown.count(solved) == 10 and shown.ends_with(ending)
  })
}
