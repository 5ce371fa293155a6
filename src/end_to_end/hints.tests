// Which hint is given, with and without pins.
import server/scenarios { write_file }
import ../main { with_game }
import ./output { last_line, played, screens_as_throws, screens_without_charts }
import ./samples { open_house }

test "a hint says what to type" with scenarios {
  with_game(() => {
    expect last_line("hint\n") == "Hint: type a1 3p"
    expect last_line("b1 4p\nhint\n") == "Hint: Ben's throw on beat 1 is wrong. Type clear b1"
    expect last_line("3p 3p\nhint\n") == "This puzzle is solved already."
  })
}

test "hints respect every solution, and any of them wins" with scenarios {
  with_game(() => {
    write_file("open.txt", open_house)
    expect screens_without_charts("load open.txt\n3p 3p\nhint\nclear\n4p 3\nhint\n3 2p\n") == """
      Loaded puzzle 12: Open House (4 solutions)
      Puzzle 12 of 12: Open House
      Tray: 2p  3  3  3p  3p  4p
      Next blank, a1: on beat 1, Ann's right hand catches red.
      Puzzle 12 of 12: Open House
      Tray: 2p  3  3  4p
      Next blank, a2: on beat 2, Ann's left hand catches gold.
      Hint: type a2 3
      Puzzle 12 of 12: Open House
      Tray: 2p  3  3  3p  3p  4p
      Next blank, a1: on beat 1, Ann's right hand catches red.
      Puzzle 12 of 12: Open House
      Tray: 2p  3  3p  3p
      Next blank, a2: on beat 2, Ann's left hand catches gold.
      Hint: type a2 3
      Puzzle 12 of 12: Open House
      Tray: 3p  3p
      Solved! The clubs have changed owners, and both jugglers are steady.
      Type list to see which puzzles are left.
      """
  })
}

test "a hint says to unpin a wrong throw before it says to clear it" with scenarios {
  with_game(() => {
    expect screens_as_throws("b1 4p\npin b1\nhint\nunpin b1\nhint\n") == """
      [??]  3    3 / [4p]  3    3
      [??]  3    3 / <4p>  3    3
      Hint: Ben's throw on beat 1 is wrong. Type unpin b1
      [??]  3    3 / [4p]  3    3
      Hint: Ben's throw on beat 1 is wrong. Type clear b1
      """
  })
}

test "a hint keeps a pinned throw that can still win" with scenarios {
  with_game(() => {
    write_file("open.txt", open_house)
    input = "load open.txt\nb1 4p\npin b1\nb2 3\nhint\nclear b2\nhint\n3p 3p 2p\n"
    expect screens_as_throws(input) == """
      Loaded puzzle 12: Open House (4 solutions)
      [??] [  ] / [  ] [  ]
      [??] [  ] / [4p] [  ]
      [??] [  ] / <4p> [  ]
      [??] [  ] / <4p> [3 ]
      Hint: Ben's throw on beat 2 is wrong. Type clear b2
      [??] [  ] / <4p> [  ]
      Hint: type a1 3p
      [3p] [3p] / <4p> [2p]
      """
    expect played(input).contains("\nSolved!")
  })
}

test "one pinned throw counts for more than several others" with scenarios {
  with_game(() => {
    write_file("open.txt", open_house)
    expect screens_as_throws("load open.txt\n3p 3 3 2p\nhint\npin a1\nhint\nunpin a1\nhint\n")
      == """
        Loaded puzzle 12: Open House (4 solutions)
        [??] [  ] / [  ] [  ]
        [3p] [3 ] / [3 ] [2p]
        Hint: Ann's throw on beat 1 is wrong. Type clear a1
        <3p> [3 ] / [3 ] [2p]
        Hint: Ben's throw on beat 1 is wrong. Type clear b1
        [3p] [3 ] / [3 ] [2p]
        Hint: Ann's throw on beat 1 is wrong. Type clear a1
        """
  })
}

test "if no solution keeps every pin, a hint gives up the fewest" with scenarios {
  with_game(() => {
    write_file("open.txt", open_house)
    pinning = "load open.txt\n3p 3 3 2p\npin b1\npin b2\npin a1\n"
    input = pinning + "hint\nunpin a1\nhint\nclear a1\nhint\n4p\n"
    expect screens_as_throws(input) == """
      Loaded puzzle 12: Open House (4 solutions)
      [??] [  ] / [  ] [  ]
      [3p] [3 ] / [3 ] [2p]
      [3p] [3 ] / <3 > [2p]
      [3p] [3 ] / <3 > <2p>
      <3p> [3 ] / <3 > <2p>
      Hint: Ann's throw on beat 1 is wrong. Type unpin a1
      [3p] [3 ] / <3 > <2p>
      Hint: Ann's throw on beat 1 is wrong. Type clear a1
      [??] [3 ] / <3 > <2p>
      Hint: type a1 4p
      [4p] [3 ] / <3 > <2p>
      """
    expect played(input).contains("\nSolved!")
  })
}

test "between equally near solutions, a hint goes by the tray's order" with scenarios {
  with_game(() => {
    low = open_house.replace("Open House", "Low First")
    high = low.replace("Low", "High").replace("2p 3 3 3p 3p 4p", "4p 3p 3p 3 3 2p")
    write_file("ties.txt", low + high)
    expect screens_without_charts("load ties.txt\nhint\nnext\nhint\n") == """
      Loaded puzzle 12: Low First (4 solutions)
      Loaded puzzle 13: High First (4 solutions)
      Puzzle 12 of 13: Low First
      Tray: 2p  3  3  3p  3p  4p
      Next blank, a1: on beat 1, Ann's right hand catches red.
      Hint: type a1 3p
      Puzzle 13 of 13: High First
      Tray: 4p  3p  3p  3  3  2p
      Next blank, a1: on beat 1, Ann's right hand catches red.
      Hint: type a1 4p
      """
  })
}
