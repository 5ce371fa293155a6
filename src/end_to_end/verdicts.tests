// What the player is told and shown when a routine goes wrong.
import server/scenarios { write_file }
import ../main { with_game }
import ./output { played, screens_without_charts }

test "a collision of three clubs names and marks all three" with scenarios {
  with_game(() => {
    shown = played("puzzle 8\n3 3p 2p 3 4\n")
    expect shown.contains("Collision on beat 5: Ann's right hand catches gold, lime and teal.\n")
    expect shown.lines().filter(line => line.ends_with("!")).map(line => line[..4])
      == ["gold", "lime", "teal"]
  })
}

test "a stray club is blamed past its juggler's steady beats" with scenarios {
  with_game(() => {
    file = """
      title: Lopsided
      clubs: 4 2
      swap: red
      ann: _
      ben: _
      tray: 2 2p 3p 4p
      """
    write_file("uneven.txt", file)
    expect screens_without_charts("load uneven.txt\n3p 2\nclear\n2p 4p\n") == """
      Loaded puzzle 12: Lopsided (1 solution)
      Puzzle 12 of 12: Lopsided
      Tray: 2  2p  3p  4p
      Next blank, a1: on beat 1, Ann's right hand catches red.
      Puzzle 12 of 12: Lopsided
      Tray: 2p  4p
      Not steady: on beat 4, Ben's left hand would catch red and a plain 2.
      Ben needs exactly one club on each of beats 2 to 3, and none later.
      Type undo or clear to try again, or hint if you're stuck.
      Puzzle 12 of 12: Lopsided
      Tray: 2  2p  3p  4p
      Next blank, a1: on beat 1, Ann's right hand catches red.
      Puzzle 12 of 12: Lopsided
      Tray: 2  3p
      Solved! The clubs have changed owners, and both jugglers are steady.
      Type list to see which puzzles are left.
      """
    screen = """
      Goal: Ben gets red.
            Ann ends steady with 4 clubs, and Ben with 2.

      Beat         1  | 2    3    4    5
      Hand         R  | L    R    L    R
      Ann catches red |gold pink rust  .
          throws  [3p]|
      Ben catches blue|lime blue red   .
          throws  [2 ]|
                                 ^^^^

      red  to Ben _A_..--------.._B
      gold        ''--._A
      pink        '''''''--._A
      rust        -'''''''''''--._A
      blue        _B_...-..._B
      lime        .-..._B

      Tray: 2p  4p
      """
    expect played("load uneven.txt\n3p 2\n").contains(screen)
  })
}

test "with one club each, a 1 can't be stolen as it's thrown" with scenarios {
  with_game(() => {
    file = """
      title: One Each
      clubs: 1 1
      swap: red blue
      ann: 1 _ _
      ben: 2 _ _
      tray: 0 0 1 1p 1s 2p 3p
      """
    write_file("one.txt", file)
    expect screens_without_charts("load one.txt\n1 1s\nclear\n3p 0 0 1p\na2 2p\n") == """
      Loaded puzzle 12: One Each (1 solution)
      Puzzle 12 of 12: One Each
      Tray: 0  0  1  1p  1s  2p  3p
      Next blank, a2: on beat 2, Ann's left hand catches red.
      Puzzle 12 of 12: One Each
      Tray: 0  0  1p  2p  3p
      Failed steal on beat 2: Ben's left hand can't take red as it's thrown.
      Type undo or clear to try again, or hint if you're stuck.
      Puzzle 12 of 12: One Each
      Tray: 0  0  1  1p  1s  2p  3p
      Next blank, a2: on beat 2, Ann's left hand catches red.
      Puzzle 12 of 12: One Each
      Tray: 1  1s  2p
      Not steady: on beat 4, Ben's left hand would be empty.
      Ben needs exactly one club on beat 4.
      Type undo or clear to try again, or hint if you're stuck.
      Puzzle 12 of 12: One Each
      Tray: 1  1s  3p
      Solved! The clubs have changed owners, and both jugglers are steady.
      Type list to see which puzzles are left.
      """
    screen = """
      Goal: Ben gets red. Ann gets blue.
            Ann ends steady with 1 club, and Ben with 1.

      Beat         1    2    3  | 4
      Hand         R    L    R  | L
      Ann catches red  red  red | .
          throws   1   [1 ] [??]|
      Ben catches blue  .   blue| .
          throws   2   [1s] [  ]|
                       ^^^^

      red  to Ben _A____A____A
      blue to Ann _B_...-..._B

      Tray: 0  0  1p  2p  3p
      """
    expect played("load one.txt\n1 1s\n").contains(screen)
  })
}
