// These tests run the real main on a simulated machine.
import server/scenarios { becomes_true, run_command, start_command, write_file }

const lost = """
  Not steady: on beat 4, Ann's left hand would catch red and blue.
  Ann needs exactly one club on each of beats 4 to 6.
  Type undo or clear to try again, or hint if you're stuck.

  """

const solved = """
  Solved! The clubs have changed owners, and both jugglers are steady.
  Type next for the next puzzle.

  """

fn with_game(scene: fn()) { scenarios.run(main, autostart: false, scene) }

// Returns all that the game prints for this input.
fn played(input: [u8]) -> Text {
  outcome = run_command("", input: input)
  expect outcome.exit_code == 0 and outcome.stderr == ""
  outcome.stdout
}

fn last_line(input: [u8]) -> Text {
  played(input).lines().last() else panic("nothing was printed")
}

test "the first puzzle can be lost, mended and won" with scenarios {
  with_game(() => {
    expect last_line("") == "Next blank, a1: on beat 1, Ann's right hand catches red."
    expect played("3 3p\n").ends_with(lost)
    expect played("3 3p\na1 3p\n").ends_with(solved)
    expect played("3 3p\nclear\n3p\n3p").ends_with(solved)
    expect last_line("3p 3p\nclear b1\n").starts_with("Next blank, b1")
  })
}

test "each refusal says why" with scenarios {
  with_game(() => {
    expect last_line("5\n") == "There's no 5 in the tray."
    expect last_line("a2 3\n") == "Ann's throw on beat 2 is part of the puzzle, and can't change."
    expect last_line("b4 3\n") == "There's no beat 4. The table has beats 1 to 3."
    expect last_line("3 3p 3p\n") == "That's too many throws for 2 blanks."
    expect last_line("3 3p\n3p\n") == "Every blank is filled. To change one, name it, as in a3 4p."
    expect last_line([0xff, 0x1b, '\n'])
      == "That isn't a throw or a command. Type help to see them."
  })
}

test "a line that uses a throw too often is told how many the tray has" with scenarios {
  with_game(() => {
    expect last_line("3 3\n") == "The tray has only 1 copy of 3."
    expect last_line("puzzle 2\n3p 3p 3p\n") == "The tray has only 2 copies of 3p."
    expect last_line("3\n3\n") == "There's no 3 in the tray."
  })
}

test "a collision of three clubs names and marks all three" with scenarios {
  with_game(() => {
    shown = played("puzzle 8\n3 3p 2p 3 4\n")
    expect shown.contains("Collision on beat 5: Ann's right hand catches gold, lime and teal.\n")
    expect shown.lines().filter(line => line.ends_with("!")).map(line => line[..4])
      == ["gold", "lime", "teal"]
  })
}

test "a line with one bad throw places none" with scenarios {
  with_game(() => {
    expect last_line("3p 5\nshow\n").starts_with("Next blank, a1")
  })
}

test "it answers each line as it arrives, and quit ends it" with scenarios {
  with_game(() => {
    process = start_command("")
    expect becomes_true(1s, () => process.stdout().contains("Next blank, a1"))
    process.type_text("help\n")
    expect becomes_true(1s, () => process.stdout().contains("A steal:"))
    process.type_text("quit\n3p\n")
    expect process.wait_for_exit(1s) == 0
    expect process.stdout().ends_with("The clubs go back in the bag.\n")
  })
}

test "it takes no arguments" with scenarios {
  with_game(() => {
    expect run_command("--help").stdout.contains("A timing puzzle")
    expect run_command("3").exit_code == 2
  })
}

test "each puzzle keeps its throws while the player tries others" with scenarios {
  with_game(() => {
    expect last_line("3p\nnext\n").starts_with("Next blank, a3")
    expect last_line("3p\nnext\npuzzle 1\n").starts_with("Next blank, b1")
    expect played("3p 3p\nclear\nnext\nlist\n")
      .contains("   1  Fair Trade (solved)\n>  2  Second Chance\n")
    expect last_line("puzzle 0\n") == "There's no puzzle 0. Type list to see all 11."
    expect last_line("puzzle 11\nnext\n") == "There's no puzzle 12. Type list to see all 11."
    expect last_line("puzzle 11\n4p 4 5p 5s 5 5p 3s 4s 5p\n")
      == "Type list to see which puzzles are left."
  })
}

test "undo takes back one line's change to this puzzle" with scenarios {
  with_game(() => {
    expect last_line("3p 3\nundo\n").starts_with("Next blank, a1")
    expect last_line("3p\nclear\nclear\n5\nundo\n").starts_with("Next blank, b1")
    expect last_line("3p\nnext\nundo\n") == "There's nothing to undo."
  })
}

test "a hint says what to type" with scenarios {
  with_game(() => {
    expect last_line("hint\n") == "Hint: type a1 3p"
    expect last_line("b1 4p\nhint\n") == "Hint: Ben's throw on beat 1 is wrong. Type clear b1"
    expect last_line("3p 3p\nhint\n") == "This puzzle is solved already."
  })
}

fn shown_on_terminal(variables: Str) -> Text {
  process = start_command(variables, has_terminal: true)
  process.type_text("quit\n")
  expect process.wait_for_exit(1s) == 0
  process.terminal_output()
}

test "clubs are in color on a terminal, and the columns stay lined up" with scenarios {
  with_game(() => {
    expect shown_on_terminal("TERM=xterm-256color")
      .contains("\u{1b}[38;5;196mred \u{1b}[0m \u{1b}[38;5;178mgold")
    expect shown_on_terminal("TERM=xterm").contains("\u{1b}[91mred  to Ben _A\u{1b}[0m")
    expect not shown_on_terminal("TERM=xterm NO_COLOR=1").contains("\u{1b}")
    expect not played("").contains("\u{1b}")
  })
}

const swap_shop = """
  title: Swap Shop
  tip: One pass is fast.
  clubs: 3 3
  swap: red lime
  ann: _ 3
  ben: 3 _
  tray: 2p 3 3p 4p

  """

const open_house = """
  title: Open House
  clubs: 3 3
  swap: red
  ann: _ _
  ben: _ _
  tray: 2p 3 3 3p 3p 4p

  """

// What list prints for the built-in puzzles, if none of them is open or solved.
const built_in_list = """
     1  Fair Trade
     2  Second Chance
     3  Fast and Slow
     4  Mind the Gap
     5  Stealing the Red Club
     6  Tit for Tat
     7  The Apprentice
     8  Two for Two
     9  Seven Up
    10  Clean Sweep
    11  Grand Larceny
  """

test "a file that can't be read, or is too big, is refused" with scenarios {
  with_game(() => {
    write_file("pack/full.txt", swap_shop.pad_end(100_000))
    write_file("pack/over.txt", swap_shop.pad_end(100_001))
    expect played("load pack/full.txt\n").contains("\nLoaded puzzle 12: Swap Shop (1 solution)\n")
    expect last_line("load pack/over.txt\n") == "Can't load pack/over.txt: it's over 100,000 bytes."
    for file in ["pack", "pack/Full.txt", "a\0b"] {
      expect last_line("load {file}\n") == "Can't load {file}: it can't be read."
    }

    expect last_line("load\n") == "That isn't a throw or a command. Type help to see them."
  })
}

test "the puzzle that help shows can be loaded" with scenarios {
  with_game(() => {
    shown = played("help\n").lines()
    first = shown.find_where(line => line.contains("title:")) else panic("help has no example")
    write_file("help.txt", shown[first..first + 7].map(line => line[..26]).join("\n"))
    expect played("load help.txt\n").contains("\nLoaded puzzle 12: Swap Shop (1 solution)\n")
  })
}

// What the game says after its opening screen, apart from the empty lines, goals and charts.
fn screens_without_charts(input: Str) -> Text {
  var lines = List<Text>(), is_left_out = false
  for line in played(input).trim_prefix(played("")).lines() {
    if line.is_empty() or line.starts_with("Tip:") or line.starts_with("Tray:") {
      is_left_out = false
    }

    if line.starts_with("Goal:") or line.starts_with("Beat ") or line.starts_with("red ") {
      is_left_out = true
    }

    if not is_left_out and not line.is_empty() { lines.push(line) }
  }

  lines.join("\n")
}

test "a file's puzzles are numbered, and its first is opened" with scenarios {
  with_game(() => {
    shouted = open_house.replace("clubs:", "CLUBS:").replace("swap: red", "swap:  Red")
    write_file("My Pack.txt", "# Two for a start\n\n{swap_shop}\n{shouted.trim_end()}")
    expect screens_without_charts("LOAD My Pack.txt\n4p 2p\nnext\nlist\n") == """
      Loaded puzzle 12: Swap Shop (1 solution)
      Loaded puzzle 13: Open House (4 solutions)
      Puzzle 12 of 13: Swap Shop
      Tip:  One pass is fast.
      Tray: 2p  3  3p  4p
      Next blank, a1: on beat 1, Ann's right hand catches red.
      Puzzle 12 of 13: Swap Shop
      Tip:  One pass is fast.
      Tray: 3  3p
      Solved! The clubs have changed owners, and both jugglers are steady.
      Type next for the next puzzle.
      Puzzle 13 of 13: Open House
      Tray: 2p  3  3  3p  3p  4p
      Next blank, a1: on beat 1, Ann's right hand catches red.
      {built_in_list}
        12  Swap Shop (solved)
      > 13  Open House
      """
  })
}

test "hints respect every solution, and any of them wins" with scenarios {
  with_game(() => {
    write_file("open.txt", open_house)
    expect screens_without_charts("load open.txt\n3p 3p\nhint\nclear\n4p 3\nhint\n3 2p\n") == """
      Loaded puzzle 12: Open House (4 solutions)
      Puzzle 12 of 12: Open House
      Tray: 2p  3  3  3p  3p  4p
      Next blank, a1: on beat 1, Ann's right hand catches red.
      Puzzle 12 of 12: Open House
      Tray: 2p  3  3  4p
      Next blank, a2: on beat 2, Ann's left hand catches gold.
      Hint: type a2 3
      Puzzle 12 of 12: Open House
      Tray: 2p  3  3  3p  3p  4p
      Next blank, a1: on beat 1, Ann's right hand catches red.
      Puzzle 12 of 12: Open House
      Tray: 2p  3  3p  3p
      Next blank, a2: on beat 2, Ann's left hand catches gold.
      Hint: type a2 3
      Puzzle 12 of 12: Open House
      Tray: 3p  3p
      Solved! The clubs have changed owners, and both jugglers are steady.
      Type list to see which puzzles are left.
      """
  })
}

test "a refused load changes nothing" with scenarios {
  with_game(() => {
    hopeless = swap_shop.replace("2p 3 3p 4p", "3 3p 3p 4p")
    write_file("bad.txt", "{open_house}\n# No pass here lands in time.\n{hopeless}")
    expect screens_without_charts("3p\nload bad.txt\nload missing.txt\nlist\n3p\n") == """
      Puzzle 1 of 11: Fair Trade
      Tip:  A 3 lands three beats later. With a p, it's the partner who catches it.
      Tray: 3  3p  4p
      Next blank, b1: on beat 1, Ben's right hand catches blue.
      Can't load bad.txt, line 9: this puzzle has no solution.
      Can't load missing.txt: it can't be read.
      >{built_in_list[1..]}
      Puzzle 1 of 11: Fair Trade
      Tip:  A 3 lands three beats later. With a p, it's the partner who catches it.
      Tray: 3  4p
      Solved! The clubs have changed owners, and both jugglers are steady.
      Type next for the next puzzle.
      """
  })
}

test "a puzzle that's loaded again keeps its play only if it's the same" with scenarios {
  with_game(() => {
    write_file("a.txt", swap_shop)
    write_file("b.txt", open_house + swap_shop.replace("fast", "slow"))
    write_file("c.txt", swap_shop.replace("2p 3 3p 4p", "2p 4 4p"))
    expect screens_without_charts(
      "load a.txt\n4p 2p\nload b.txt\npuzzle 12\nundo\nlist\nload c.txt\nundo\nlist\n"
    ) == """
      Loaded puzzle 12: Swap Shop (1 solution)
      Puzzle 12 of 12: Swap Shop
      Tip:  One pass is fast.
      Tray: 2p  3  3p  4p
      Next blank, a1: on beat 1, Ann's right hand catches red.
      Puzzle 12 of 12: Swap Shop
      Tip:  One pass is fast.
      Tray: 3  3p
      Solved! The clubs have changed owners, and both jugglers are steady.
      Type list to see which puzzles are left.
      Loaded puzzle 13: Open House (4 solutions)
      Loaded puzzle 12: Swap Shop (1 solution)
      Puzzle 13 of 13: Open House
      Tray: 2p  3  3  3p  3p  4p
      Next blank, a1: on beat 1, Ann's right hand catches red.
      Puzzle 12 of 13: Swap Shop
      Tip:  One pass is slow.
      Tray: 3  3p
      Solved! The clubs have changed owners, and both jugglers are steady.
      Type next for the next puzzle.
      Puzzle 12 of 13: Swap Shop
      Tip:  One pass is slow.
      Tray: 2p  3  3p  4p
      Next blank, a1: on beat 1, Ann's right hand catches red.
      {built_in_list}
      > 12  Swap Shop (solved)
        13  Open House
      Loaded puzzle 12: Swap Shop (1 solution)
      Puzzle 12 has changed, so it starts afresh.
      Puzzle 12 of 13: Swap Shop
      Tip:  One pass is fast.
      Tray: 2p  4  4p
      Next blank, a1: on beat 1, Ann's right hand catches red.
      There's nothing to undo.
      {built_in_list}
      > 12  Swap Shop
        13  Open House
      """
  })
}

test "a stray club is blamed past its juggler's steady beats" with scenarios {
  with_game(() => {
    file = """
      title: Lopsided
      clubs: 4 2
      swap: red
      ann: _
      ben: _
      tray: 2 2p 3p 4p
      """
    write_file("uneven.txt", file)
    expect screens_without_charts("load uneven.txt\n3p 2\nclear\n2p 4p\n") == """
      Loaded puzzle 12: Lopsided (1 solution)
      Puzzle 12 of 12: Lopsided
      Tray: 2  2p  3p  4p
      Next blank, a1: on beat 1, Ann's right hand catches red.
      Puzzle 12 of 12: Lopsided
      Tray: 2p  4p
      Not steady: on beat 4, Ben's left hand would catch red and a plain 2.
      Ben needs exactly one club on each of beats 2 to 3, and none later.
      Type undo or clear to try again, or hint if you're stuck.
      Puzzle 12 of 12: Lopsided
      Tray: 2  2p  3p  4p
      Next blank, a1: on beat 1, Ann's right hand catches red.
      Puzzle 12 of 12: Lopsided
      Tray: 2  3p
      Solved! The clubs have changed owners, and both jugglers are steady.
      Type list to see which puzzles are left.
      """
    screen = """
      Goal: Ben gets red.
            Ann ends steady with 4 clubs, and Ben with 2.

      Beat         1  | 2    3    4    5
      Hand         R  | L    R    L    R
      Ann catches red |gold pink rust  .
          throws  [3p]|
      Ben catches blue|lime blue red   .
          throws  [2 ]|
                                 ^^^^

      red  to Ben _A_..--------.._B
      gold        ''--._A
      pink        '''''''--._A
      rust        -'''''''''''--._A
      blue        _B_...-..._B
      lime        .-..._B

      Tray: 2p  4p
      """
    expect played("load uneven.txt\n3p 2\n").contains(screen)
  })
}

test "with one club each, a 1 can't be stolen as it's thrown" with scenarios {
  with_game(() => {
    file = """
      title: One Each
      clubs: 1 1
      swap: red blue
      ann: 1 _ _
      ben: 2 _ _
      tray: 0 0 1 1p 1s 2p 3p
      """
    write_file("one.txt", file)
    expect screens_without_charts("load one.txt\n1 1s\nclear\n3p 0 0 1p\na2 2p\n") == """
      Loaded puzzle 12: One Each (1 solution)
      Puzzle 12 of 12: One Each
      Tray: 0  0  1  1p  1s  2p  3p
      Next blank, a2: on beat 2, Ann's left hand catches red.
      Puzzle 12 of 12: One Each
      Tray: 0  0  1p  2p  3p
      Failed steal on beat 2: Ben's left hand can't take red as it's thrown.
      Type undo or clear to try again, or hint if you're stuck.
      Puzzle 12 of 12: One Each
      Tray: 0  0  1  1p  1s  2p  3p
      Next blank, a2: on beat 2, Ann's left hand catches red.
      Puzzle 12 of 12: One Each
      Tray: 1  1s  2p
      Not steady: on beat 4, Ben's left hand would be empty.
      Ben needs exactly one club on beat 4.
      Type undo or clear to try again, or hint if you're stuck.
      Puzzle 12 of 12: One Each
      Tray: 1  1s  3p
      Solved! The clubs have changed owners, and both jugglers are steady.
      Type list to see which puzzles are left.
      """
    screen = """
      Goal: Ben gets red. Ann gets blue.
            Ann ends steady with 1 club, and Ben with 1.

      Beat         1    2    3  | 4
      Hand         R    L    R  | L
      Ann catches red  red  red | .
          throws   1   [1 ] [??]|
      Ben catches blue  .   blue| .
          throws   2   [1s] [  ]|
                       ^^^^

      red  to Ben _A____A____A
      blue to Ann _B_...-..._B

      Tray: 0  0  1p  2p  3p
      """
    expect played("load one.txt\n1 1s\n").contains(screen)
  })
}

test "ten blanks and ten different throws have their solutions counted" with scenarios {
  with_game(() => {
    file = """
      title: Anything Goes
      clubs: 4 4
      swap: red
      ann: _ _ _ _ _
      ben: _ _ _ _ _
      tray: 1 2p 3 3p 4 4p 5 5p 6 7
      """
    write_file("big.txt", file)
    expect screens_without_charts("load big.txt\n7 6 5p\n") == """
      Loaded puzzle 12: Anything Goes (158 solutions)
      Puzzle 12 of 12: Anything Goes
      Tray: 1  2p  3  3p  4  4p  5  5p  6  7
      Next blank, a1: on beat 1, Ann's right hand catches red.
      Puzzle 12 of 12: Anything Goes
      Tray: 1  2p  3  3p  4  4p  5
      Next blank, b2: on beat 2, Ben's left hand catches lime.
      Look out: gold and blue are due in Ben's right hand on beat 7.
      """
  })
}

// What the game says after its opening screen. Each drawing is cut down to one line, which has
// Ann's throws and then Ben's.
fn screens_as_throws(input: Str) -> Text {
  var lines = List<Text>(), rows = List<Text>(), is_drawing = false
  for line in played(input).trim_prefix(played("")).lines() {
    if line.is_empty() { is_drawing = true }
    if not is_drawing { lines.push(line) }
    if line.strip_prefix("    throws") is some(row) {
      rows.push(row.trim().trim_suffix("|").trim())
    }

    if ["Next blank", "Type "].any(last => line.starts_with(last)) {
      lines.push(replace(edit rows, []).join(" / "))
      is_drawing = false
    }
  }

  lines.join("\n")
}

test "clear leaves a pinned throw, which can go on to win" with scenarios {
  with_game(() => {
    input = "3p\npin a1\n4p\nclear\n3p\n"
    expect played(input).ends_with(solved)
    expect screens_as_throws(input) == """
      [3p]  3    3 / [??]  3    3
      <3p>  3    3 / [??]  3    3
      <3p>  3    3 / [4p]  3    3
      <3p>  3    3 / [??]  3    3
      <3p>  3    3 / [3p]  3    3
      """
  })
}

test "a pinned throw can't be cleared or replaced until it's unpinned" with scenarios {
  with_game(() => {
    expect screens_as_throws("3p 3\npin b1\nclear b1\nb1 3p\nb1 3\nb1 9\nunpin b1\nb1 3p\n") == """
      [3p]  3    3 / [3 ]  3    3
      [3p]  3    3 / <3 >  3    3
      Ben's throw on beat 1 is pinned.
      Ben's throw on beat 1 is pinned.
      Ben's throw on beat 1 is pinned.
      Ben's throw on beat 1 is pinned.
      [3p]  3    3 / [3 ]  3    3
      [3p]  3    3 / [3p]  3    3
      """
  })
}

test "each refusal of pin or unpin says why, and leaves nothing to undo" with scenarios {
  with_game(() => {
    expect screens_as_throws("pin a1\npin a2\nunpin b3\npin a4\nunpin b0\npin\nunpin a1\nundo\n")
      == """
        Ann has no throw on beat 1 to pin.
        Ann's throw on beat 2 is part of the puzzle, and can't change.
        Ben's throw on beat 3 is part of the puzzle, and can't change.
        There's no beat 4. The table has beats 1 to 3.
        There's no beat 0. The table has beats 1 to 3.
        That isn't a throw or a command. Type help to see them.
        [??]  3    3 / [  ]  3    3
        There's nothing to undo.
        """
  })
}

test "undo takes back pins in order, and skips lines that changed nothing" with scenarios {
  with_game(() => {
    expect screens_as_throws("3p\npin a1\nPIN A1\nclear\nunpin a1\nundo\nundo\nundo\nundo\n") == """
      [3p]  3    3 / [??]  3    3
      <3p>  3    3 / [??]  3    3
      <3p>  3    3 / [??]  3    3
      Every throw of yours is pinned. To free one, name it, as in unpin a1.
      [3p]  3    3 / [??]  3    3
      <3p>  3    3 / [??]  3    3
      [3p]  3    3 / [??]  3    3
      [??]  3    3 / [  ]  3    3
      There's nothing to undo.
      """
  })
}

test "each puzzle keeps its pins while the player tries others" with scenarios {
  with_game(() => {
    expect screens_as_throws("puzzle 9\nb6 0\npin b6\n4 3\npuzzle 1\n3p\npuzzle 9\nclear\nundo\n")
      == """
        [??] [  ]  4    4p  [  ]  4 / [  ] [  ]  4   [  ]  3p  [  ]
        [??] [  ]  4    4p  [  ]  4 / [  ] [  ]  4   [  ]  3p  [0 ]
        [??] [  ]  4    4p  [  ]  4 / [  ] [  ]  4   [  ]  3p  <0 >
        [4 ] [??]  4    4p  [  ]  4 / [3 ] [  ]  4   [  ]  3p  <0 >
        [??]  3    3 / [  ]  3    3
        [3p]  3    3 / [??]  3    3
        [4 ] [??]  4    4p  [  ]  4 / [3 ] [  ]  4   [  ]  3p  <0 >
        [??] [  ]  4    4p  [  ]  4 / [  ] [  ]  4   [  ]  3p  <0 >
        [4 ] [??]  4    4p  [  ]  4 / [3 ] [  ]  4   [  ]  3p  <0 >
        """
  })
}

test "loading a puzzle again keeps its pins just when it keeps its throws" with scenarios {
  with_game(() => {
    write_file("shop.txt", swap_shop)
    write_file("tip.txt", swap_shop.replace("fast", "slow"))
    write_file("tray.txt", swap_shop.replace("2p 3 3p 4p", "4p 3p 3 2p"))
    input = "load shop.txt\nb2 2p\npin b2\nload tip.txt\nclear b2\nload tray.txt\nundo\n"
    expect screens_as_throws(input) == """
      Loaded puzzle 12: Swap Shop (1 solution)
      [??]  3 / 3   [  ]
      [??]  3 / 3   [2p]
      [??]  3 / 3   <2p>
      Loaded puzzle 12: Swap Shop (1 solution)
      [??]  3 / 3   <2p>
      Ben's throw on beat 2 is pinned.
      Loaded puzzle 12: Swap Shop (1 solution)
      Puzzle 12 has changed, so it starts afresh.
      [??]  3 / 3   [  ]
      There's nothing to undo.
      """
  })
}

test "a hint says to unpin a wrong throw before it says to clear it" with scenarios {
  with_game(() => {
    expect screens_as_throws("b1 4p\npin b1\nhint\nunpin b1\nhint\n") == """
      [??]  3    3 / [4p]  3    3
      [??]  3    3 / <4p>  3    3
      Hint: Ben's throw on beat 1 is wrong. Type unpin b1
      [??]  3    3 / [4p]  3    3
      Hint: Ben's throw on beat 1 is wrong. Type clear b1
      """
  })
}

test "a hint keeps a pinned throw that can still win" with scenarios {
  with_game(() => {
    write_file("open.txt", open_house)
    input = "load open.txt\nb1 4p\npin b1\nb2 3\nhint\nclear b2\nhint\n3p 3p 2p\n"
    expect screens_as_throws(input) == """
      Loaded puzzle 12: Open House (4 solutions)
      [??] [  ] / [  ] [  ]
      [??] [  ] / [4p] [  ]
      [??] [  ] / <4p> [  ]
      [??] [  ] / <4p> [3 ]
      Hint: Ben's throw on beat 2 is wrong. Type clear b2
      [??] [  ] / <4p> [  ]
      Hint: type a1 3p
      [3p] [3p] / <4p> [2p]
      """
    expect played(input).contains("\nSolved!")
  })
}

test "one pinned throw counts for more than several others" with scenarios {
  with_game(() => {
    write_file("open.txt", open_house)
    expect screens_as_throws("load open.txt\n3p 3 3 2p\nhint\npin a1\nhint\nunpin a1\nhint\n")
      == """
        Loaded puzzle 12: Open House (4 solutions)
        [??] [  ] / [  ] [  ]
        [3p] [3 ] / [3 ] [2p]
        Hint: Ann's throw on beat 1 is wrong. Type clear a1
        <3p> [3 ] / [3 ] [2p]
        Hint: Ben's throw on beat 1 is wrong. Type clear b1
        [3p] [3 ] / [3 ] [2p]
        Hint: Ann's throw on beat 1 is wrong. Type clear a1
        """
  })
}

test "if no solution keeps every pin, a hint gives up the fewest" with scenarios {
  with_game(() => {
    write_file("open.txt", open_house)
    pinning = "load open.txt\n3p 3 3 2p\npin b1\npin b2\npin a1\n"
    input = pinning + "hint\nunpin a1\nhint\nclear a1\nhint\n4p\n"
    expect screens_as_throws(input) == """
      Loaded puzzle 12: Open House (4 solutions)
      [??] [  ] / [  ] [  ]
      [3p] [3 ] / [3 ] [2p]
      [3p] [3 ] / <3 > [2p]
      [3p] [3 ] / <3 > <2p>
      <3p> [3 ] / <3 > <2p>
      Hint: Ann's throw on beat 1 is wrong. Type unpin a1
      [3p] [3 ] / <3 > <2p>
      Hint: Ann's throw on beat 1 is wrong. Type clear a1
      [??] [3 ] / <3 > <2p>
      Hint: type a1 4p
      [4p] [3 ] / <3 > <2p>
      """
    expect played(input).contains("\nSolved!")
  })
}

test "a load says which puzzles start afresh, played or not" with scenarios {
  with_game(() => {
    write_file("pack.txt", swap_shop + open_house)
    edited = swap_shop.replace("2p 3 3p 4p", "4p 3p 3 2p")
      + open_house.replace("clubs:", "tip: Many ways.\nclubs:")
      + swap_shop.replace("Swap Shop", "Second Shop")
    write_file("edit.txt", edited)
    input = "load pack.txt\n4p 2p\npin a1\nload pack.txt\nload edit.txt\nundo\nload pack.txt\n"
    expect screens_as_throws(input) == """
      Loaded puzzle 12: Swap Shop (1 solution)
      Loaded puzzle 13: Open House (4 solutions)
      [??]  3 / 3   [  ]
      [4p]  3 / 3   [2p]
      <4p>  3 / 3   [2p]
      Loaded puzzle 12: Swap Shop (1 solution)
      Loaded puzzle 13: Open House (4 solutions)
      <4p>  3 / 3   [2p]
      Loaded puzzle 12: Swap Shop (1 solution)
      Puzzle 12 has changed, so it starts afresh.
      Loaded puzzle 13: Open House (4 solutions)
      Loaded puzzle 14: Second Shop (1 solution)
      [??]  3 / 3   [  ]
      There's nothing to undo.
      Loaded puzzle 12: Swap Shop (1 solution)
      Puzzle 12 has changed, so it starts afresh.
      Loaded puzzle 13: Open House (4 solutions)
      [??]  3 / 3   [  ]
      """
  })
}

test "clear says why it does nothing when every throw is pinned" with scenarios {
  with_game(() => {
    expect screens_as_throws("clear\n4p 3\npin b1\npin a1\nclear\nunpin a1\nclear\nclear\nundo\n")
      == """
        [??]  3    3 / [  ]  3    3
        [4p]  3    3 / [3 ]  3    3
        [4p]  3    3 / <3 >  3    3
        <4p>  3    3 / <3 >  3    3
        Every throw of yours is pinned. To free one, name it, as in unpin a1.
        [4p]  3    3 / <3 >  3    3
        [??]  3    3 / <3 >  3    3
        Every throw of yours is pinned. To free one, name it, as in unpin b1.
        [4p]  3    3 / <3 >  3    3
        """
  })
}

test "byte-order marks and spaces before colons load, and don't change a puzzle" with scenarios {
  with_game(() => {
    write_file("joined.txt", "\u{feff}{swap_shop}\u{feff}{open_house}\u{feff}# The end\n")
    spaced = swap_shop
      .replace("title:", "title :")
      .replace("tip:", "tip  :")
      .replace("clubs:", "clubs :")
      .replace("ann:", "ann\t:")
    write_file("spaced.txt", spaced)
    expect screens_as_throws("load joined.txt\n4p 2p\nload spaced.txt\n") == """
      Loaded puzzle 12: Swap Shop (1 solution)
      Loaded puzzle 13: Open House (4 solutions)
      [??]  3 / 3   [  ]
      [4p]  3 / 3   [2p]
      Loaded puzzle 12: Swap Shop (1 solution)
      [4p]  3 / 3   [2p]
      """
  })
}

test "a title may have (solved) in it, but not at its end" with scenarios {
  with_game(() => {
    write_file("a.txt", open_house + "\n" + swap_shop.replace("Swap Shop", "Fair Trade (solved)"))
    write_file("b.txt", swap_shop.replace("Swap Shop", "Easy(SOLVED)  "))
    write_file("c.txt", swap_shop.replace("Swap Shop", "(solved) or not"))
    input = "load a.txt\nload b.txt\nload c.txt\n"
    expect screens_as_throws(input) == """
      Can't load a.txt, line 8: a title can't end in (solved).
      Can't load b.txt, line 1: a title can't end in (solved).
      Loaded puzzle 12: (solved) or not (1 solution)
      [??]  3 / 3   [  ]
      """
    expect played(input + "list\n").ends_with("  11  Grand Larceny\n> 12  (solved) or not\n")
  })
}
