// What the player is told and shown when a routine goes wrong.
import server/scenarios { write_file }
import ../main { with_game }
import ./output { played, screens_without_charts }
import ./samples { smallest }

test "a collision of three clubs names and marks all three" with scenarios {
  with_game(() => {
    shown = played("puzzle 8\n3 3p 2p 3 4\n")
    expect shown.contains("Collision on beat 5: Ann's right hand catches gold, lime and teal.\n")
    expect shown.lines().filter(line => line.ends_with("!")).map(line => line[..4])
      == ["gold", "lime", "teal"]
  })
}

test "a stray club is blamed past its juggler's steady beats" with scenarios {
  with_game(() => {
    file = """
      title: Lopsided
      clubs: 4 2
      swap: red
      ann: _
      ben: _
      tray: 2 2p 3p 4p
      """
    write_file("uneven.txt", file)
    expect screens_without_charts("load uneven.txt\n3p 2\nclear\n2p 4p\n") == """
      Loaded puzzle 12: Lopsided (1 solution)
      Puzzle 12 of 12: Lopsided
      Tray: 2  2p  3p  4p
      Next blank, a1: on beat 1, Ann's right hand catches red.
      Puzzle 12 of 12: Lopsided
      Tray: 2p  4p
      Not steady: on beat 4, Ben's left hand would catch red and a plain 2.
      Ben needs exactly one club on each of beats 2 to 3, and none later.
      Type undo or clear to try again, or hint if you're stuck.
      Puzzle 12 of 12: Lopsided
      Tray: 2  2p  3p  4p
      Next blank, a1: on beat 1, Ann's right hand catches red.
      Puzzle 12 of 12: Lopsided
      Tray: 2  3p
      Solved! The clubs have changed owners, and both jugglers are steady.
      Type list to see which puzzles are left.
      """
    screen = """
      Goal: Ben gets red.
            Ann ends steady with 4 clubs, and Ben with 2.

      Beat         1  | 2    3    4    5
      Hand         R  | L    R    L    R
      Ann catches red |gold pink rust  .
          throws  [3p]|
      Ben catches blue|lime blue red   .
          throws  [2 ]|
                                 ^^^^

      red  to Ben _A_..--------.._B
      gold        ''--._A
      pink        '''''''--._A
      rust        -'''''''''''--._A
      blue        _B_...-..._B
      lime        .-..._B

      Tray: 2p  4p
      """
    expect played("load uneven.txt\n3p 2\n").contains(screen)
  })
}

test "with one club each, a 1 can't be stolen as it's thrown" with scenarios {
  with_game(() => {
    file = """
      title: One Each
      clubs: 1 1
      swap: red blue
      ann: 1 _ _
      ben: 2 _ _
      tray: 0 0 1 1p 1s 2p 3p
      """
    write_file("one.txt", file)
    expect screens_without_charts("load one.txt\n1 1s\nclear\n3p 0 0 1p\na2 2p\n") == """
      Loaded puzzle 12: One Each (1 solution)
      Puzzle 12 of 12: One Each
      Tray: 0  0  1  1p  1s  2p  3p
      Next blank, a2: on beat 2, Ann's left hand catches red.
      Puzzle 12 of 12: One Each
      Tray: 0  0  1p  2p  3p
      Failed steal on beat 2: Ben's left hand can't take red as it's thrown.
      Type undo or clear to try again, or hint if you're stuck.
      Puzzle 12 of 12: One Each
      Tray: 0  0  1  1p  1s  2p  3p
      Next blank, a2: on beat 2, Ann's left hand catches red.
      Puzzle 12 of 12: One Each
      Tray: 1  1s  2p
      Not steady: on beat 4, Ben's left hand would be empty.
      Ben needs exactly one club on beat 4.
      Type undo or clear to try again, or hint if you're stuck.
      Puzzle 12 of 12: One Each
      Tray: 1  1s  3p
      Solved! The clubs have changed owners, and both jugglers are steady.
      Type list to see which puzzles are left.
      """
    screen = """
      Goal: Ben gets red. Ann gets blue.
            Ann ends steady with 1 club, and Ben with 1.

      Beat         1    2    3  | 4
      Hand         R    L    R  | L
      Ann catches red  red  red | .
          throws   1   [1 ] [??]|
      Ben catches blue  .   blue| .
          throws   2   [1s] [  ]|
                       ^^^^

      red  to Ben _A____A____A
      blue to Ann _B_...-..._B

      Tray: 0  0  1p  2p  3p
      """
    expect played("load one.txt\n1 1s\n").contains(screen)
  })
}

test "drops, collisions, empty hands and clubs that don't cross are each named" with scenarios {
  with_game(() => {
    input = """
      puzzle 9
      0
      clear
      5p 4p 3 4 0 4s
      puzzle 8
      3 3p 2p 3 4
      puzzle 5
      3s
      clear
      4 3p 3 1
      puzzle 2
      3p 3p 3 3
      puzzle 4
      4 4p 3 3p
      """
    expect screens_without_charts(input) == """
      Puzzle 9 of 11: Seven Up
      Tip:  There's nothing spare in the tray. Find a place for the 0 first.
      Tray: 0  3  4  4p  4s  5p  5s
      Next blank, a1: on beat 1, Ann's right hand catches red.
      Puzzle 9 of 11: Seven Up
      Tip:  There's nothing spare in the tray. Find a place for the 0 first.
      Tray: 3  4  4p  4s  5p  5s
      Drop on beat 1: Ann's right hand is resting when red comes down.
      Type undo or clear to try again, or hint if you're stuck.
      Puzzle 9 of 11: Seven Up
      Tip:  There's nothing spare in the tray. Find a place for the 0 first.
      Tray: 0  3  4  4p  4s  5p  5s
      Next blank, a1: on beat 1, Ann's right hand catches red.
      Puzzle 9 of 11: Seven Up
      Tip:  There's nothing spare in the tray. Find a place for the 0 first.
      Tray: 5s
      Collision on beat 5: Ann's right hand catches red, gold, blue and lime.
      Type undo or clear to try again, or hint if you're stuck.
      Puzzle 8 of 11: Two for Two
      Tip:  Work backward. Which throws can fill the beats after the bar?
      Tray: 2p  3  3  3p  4  4p  4s
      Next blank, a2: on beat 2, Ann's left hand catches gold.
      Puzzle 8 of 11: Two for Two
      Tip:  Work backward. Which throws can fill the beats after the bar?
      Tray: 4p  4s
      Collision on beat 5: Ann's right hand catches gold, lime and teal.
      Type undo or clear to try again, or hint if you're stuck.
      Puzzle 5 of 11: Stealing the Red Club
      Tip:  With an s, an empty hand snatches the partner's next club, a beat early.
      Tray: 1  3  3p  3s  4
      Next blank, a1: on beat 1, Ann's right hand catches red.
      Puzzle 5 of 11: Stealing the Red Club
      Tip:  With an s, an empty hand snatches the partner's next club, a beat early.
      Tray: 1  3  3p  4
      Collision on beat 1: Ann's right hand catches both red and lime.
      Type undo or clear to try again, or hint if you're stuck.
      Puzzle 5 of 11: Stealing the Red Club
      Tip:  With an s, an empty hand snatches the partner's next club, a beat early.
      Tray: 1  3  3p  3s  4
      Next blank, a1: on beat 1, Ann's right hand catches red.
      Puzzle 5 of 11: Stealing the Red Club
      Tip:  With an s, an empty hand snatches the partner's next club, a beat early.
      Tray: 3s
      Empty hand on beat 4: Ben's left hand has no club to throw.
      Type undo or clear to try again, or hint if you're stuck.
      Puzzle 2 of 11: Second Chance
      Tip:  Red has already gone up. Watch for the beat when it comes down again.
      Tray: 3  3  3p  3p
      Next blank, a3: on beat 3, Ann's right hand catches pink.
      Puzzle 2 of 11: Second Chance
      Tip:  Red has already gone up. Watch for the beat when it comes down again.
      Tray: empty
      Both are steady, but the red club ends with Ann.
      Type undo or clear to try again, or hint if you're stuck.
      Puzzle 4 of 11: Mind the Gap
      Tip:  A 0 is an empty hand at rest, so nothing may land there.
      Tray: 1p  3  3p  4  4p
      Next blank, a1: on beat 1, Ann's right hand catches red.
      Puzzle 4 of 11: Mind the Gap
      Tip:  A 0 is an empty hand at rest, so nothing may land there.
      Tray: 1p
      Both are steady, but the red club ends with Ann.
      Type undo or clear to try again, or hint if you're stuck.
      """
  })
}

test "a steal with a full hand is a failed steal if there's no club to steal" with scenarios {
  with_game(() => {
    one = "title: One Beat\nclubs: 2 1\nswap: red\nann: _\nben: _\ntray: 1p 2p 1s\n"
    write_file("one.txt", one.replace("\n", "\r\n"))
    write_file("bare.txt", smallest("Bare").replace("red", "red blue"))
    expect screens_without_charts("load one.txt\n1s\na2 1p\nclear\nload bare.txt\n1p 1p\n") == """
      Loaded puzzle 12: One Beat (1 solution)
      Puzzle 12 of 12: One Beat
      Tray: 1p  2p  1s
      Next blank, a1: on beat 1, Ann's right hand catches red.
      Puzzle 12 of 12: One Beat
      Tray: 1p  2p
      Failed steal on beat 1: Ann's right hand finds no club due for Ben on beat 2.
      Type undo or clear to try again, or hint if you're stuck.
      There's no beat 2. The table has only beat 1.
      Puzzle 12 of 12: One Beat
      Tray: 1p  2p  1s
      Next blank, a1: on beat 1, Ann's right hand catches red.
      Loaded puzzle 13: Bare (1 solution)
      Puzzle 13 of 13: Bare
      Tray: 1p  1p
      Next blank, a1: on beat 1, Ann's right hand catches red.
      Puzzle 13 of 13: Bare
      Tray: empty
      Solved! The clubs have changed owners, and both jugglers are steady.
      Type list to see which puzzles are left.
      """
  })
}
