// Loading a file, and having one refused.
import server/scenarios { write_file }
import ../main { with_game }
import ./output { last_line, played, screens_as_throws, screens_without_charts }
import ./samples { built_in_list, open_house, smallest, swap_shop }

test "a file's puzzles are numbered, and its first is opened" with scenarios {
  with_game(() => {
    shouted = open_house.replace("clubs:", "CLUBS:").replace("swap: red", "swap:  Red")
    write_file("My Pack.txt", "# Two for a start\n\n{swap_shop}\n{shouted.trim_end()}")
    expect screens_without_charts("LOAD My Pack.txt\n4p 2p\nnext\nlist\n") == """
      Loaded puzzle 12: Swap Shop (1 solution)
      Loaded puzzle 13: Open House (4 solutions)
      Puzzle 12 of 13: Swap Shop
      Tip:  One pass is fast.
      Tray: 2p  3  3p  4p
      Next blank, a1: on beat 1, Ann's right hand catches red.
      Puzzle 12 of 13: Swap Shop
      Tip:  One pass is fast.
      Tray: 3  3p
      Solved! The clubs have changed owners, and both jugglers are steady.
      Type next for the next puzzle.
      Puzzle 13 of 13: Open House
      Tray: 2p  3  3  3p  3p  4p
      Next blank, a1: on beat 1, Ann's right hand catches red.
      {built_in_list}
        12  Swap Shop (solved)
      > 13  Open House
      """
  })
}

test "ten blanks and ten different throws have their solutions counted" with scenarios {
  with_game(() => {
    file = """
      title: Anything Goes
      clubs: 4 4
      swap: red
      ann: _ _ _ _ _
      ben: _ _ _ _ _
      tray: 1 2p 3 3p 4 4p 5 5p 6 7
      """
    write_file("big.txt", file)
    expect screens_without_charts("load big.txt\n7 6 5p\n") == """
      Loaded puzzle 12: Anything Goes (158 solutions)
      Puzzle 12 of 12: Anything Goes
      Tray: 1  2p  3  3p  4  4p  5  5p  6  7
      Next blank, a1: on beat 1, Ann's right hand catches red.
      Puzzle 12 of 12: Anything Goes
      Tray: 1  2p  3  3p  4  4p  5
      Next blank, b2: on beat 2, Ben's left hand catches lime.
      Look out: gold and blue are due in Ben's right hand on beat 7.
      """
  })
}

test "a file that can't be read, or is too big, is refused" with scenarios {
  with_game(() => {
    write_file("pack/full.txt", swap_shop.pad_end(100_000))
    write_file("pack/over.txt", swap_shop.pad_end(100_001))
    expect played("load pack/full.txt\n").contains("\nLoaded puzzle 12: Swap Shop (1 solution)\n")
    expect last_line("load pack/over.txt\n") == "Can't load pack/over.txt: it's over 100,000 bytes."
    for file in ["pack", "pack/Full.txt", "a\0b"] {
      expect last_line("load {file}\n") == "Can't load {file}: it can't be read."
    }

    expect last_line("load\n") == "That isn't a throw or a command. Type help to see them."
  })
}

test "a refused load changes nothing" with scenarios {
  with_game(() => {
    hopeless = swap_shop.replace("2p 3 3p 4p", "3 3p 3p 4p")
    write_file("bad.txt", "{open_house}\n# No pass here lands in time.\n{hopeless}")
    expect screens_without_charts("3p\nload bad.txt\nload missing.txt\nlist\n3p\n") == """
      Puzzle 1 of 11: Fair Trade
      Tip:  A 3 lands three beats later. With a p, it's the partner who catches it.
      Tray: 3  3p  4p
      Next blank, b1: on beat 1, Ben's right hand catches blue.
      Can't load bad.txt, line 9: this puzzle has no solution.
      Can't load missing.txt: it can't be read.
      >{built_in_list[1..]}
      Puzzle 1 of 11: Fair Trade
      Tip:  A 3 lands three beats later. With a p, it's the partner who catches it.
      Tray: 3  4p
      Solved! The clubs have changed owners, and both jugglers are steady.
      Type next for the next puzzle.
      """
  })
}

test "a title may have (solved) in it, but not at its end" with scenarios {
  with_game(() => {
    write_file("a.txt", open_house + "\n" + swap_shop.replace("Swap Shop", "Fair Trade (solved)"))
    write_file("b.txt", swap_shop.replace("Swap Shop", "Easy(SOLVED)  "))
    write_file("c.txt", swap_shop.replace("Swap Shop", "(solved) or not"))
    input = "load a.txt\nload b.txt\nload c.txt\n"
    expect screens_as_throws(input) == """
      Can't load a.txt, line 8: a title can't end in (solved).
      Can't load b.txt, line 1: a title can't end in (solved).
      Loaded puzzle 12: (solved) or not (1 solution)
      [??]  3 / 3   [  ]
      """
    expect played(input + "list\n").ends_with("  11  Grand Larceny\n> 12  (solved) or not\n")
  })
}

test "each fault in a file is told with its line, and nothing is loaded" with scenarios {
  with_game(() => {
    good = swap_shop.replace("tip: One pass is fast.\n", "")
    files: List<(Str, Text)> = [
      ("empty.txt", "# Nothing yet\n\n"),
      ("start.txt", good.replace("title", "name")),
      ("built.txt", good.replace("Swap Shop", "Fair Trade")),
      ("twice.txt", good + good),
      ("tip.txt", good.replace("clubs", "tip:\nclubs")),
      ("clubs.txt", good.replace("3 3", "3 5")),
      ("rust.txt", good.replace("lime", "rust")),
      ("again.txt", good.replace("lime", "RED")),
      ("none.txt", good.replace(" red lime", "")),
      ("order.txt", good.replace("ann", "ben")),
      ("long.txt", good.replace("_ 3", "_ 3 3 3 3 3 3 3 3")),
      ("word.txt", good.replace("_ 3", "_ 10")),
      ("short.txt", good.replace("3 _", "3")),
      ("full.txt", good.replace("_", "3")),
      ("tray.txt", good.replace("3 3p 4p", "4p 3 3 3 3 3 3 3 3 3")),
      ("blank.txt", good.replace("3 3p", "_")),
      ("cut.txt", "# Mine\n" + good.replace("tray: 2p 3 3p 4p\n", "")),
    ]
    for (name, contents) in files { write_file("./{name}", contents) }
    input = files.map(((name, _)) => "load {name}\n").join("") + "puzzle 12\n"
    expect screens_without_charts(input) == """
      Can't load empty.txt: it has no puzzles.
      Can't load start.txt, line 1: a puzzle has to start with a title: line.
      Can't load built.txt, line 1: a built-in puzzle has this title, so choose another.
      Can't load twice.txt, line 7: an earlier puzzle in this file has this title, so choose another.
      Can't load tip.txt, line 2: a tip needs 1 to 74 printable ASCII characters.
      Can't load clubs.txt, line 2: clubs needs Ann's count and then Ben's, each 1 to 4.
      Can't load rust.txt, line 3: swap can only name the clubs in play, which are red, gold, pink, blue, lime, teal.
      Can't load again.txt, line 3: swap can only name red once.
      Can't load none.txt, line 3: swap needs one or more of red, gold, pink, blue, lime, teal.
      Can't load order.txt, line 4: this should be the puzzle's ann: line.
      Can't load long.txt, line 4: a row needs 1 to 8 beats.
      Can't load word.txt, line 4: beat 2 needs a throw, such as 3, 3p, 3s or 0, or _ for a blank.
      Can't load short.txt, line 5: Ben's row needs 2 beats, to be as long as Ann's.
      Can't load full.txt, line 5: one of the rows needs a blank, written as _.
      Can't load tray.txt, line 6: the tray needs 1 to 10 throws.
      Can't load blank.txt, line 6: word 2 of the tray needs to be a throw, such as 3, 3p, 3s or 0.
      Can't load cut.txt, line 2: the file ends before this puzzle's tray: line.
      There's no puzzle 12. Type list to see all 11.
      """
  })
}

test "there's room for 99 puzzles, and the last can still be replaced" with scenarios {
  with_game(() => {
    numbers = List.filled_by(88, at => 12 + at)
    write_file("many.txt", numbers.map(number => smallest("No. {number}")).join(""))
    write_file("more.txt", smallest("No. 99") + smallest("No. 100"))
    write_file("last.txt", smallest("No. 99"))
    loaded = numbers.map(number => "Loaded puzzle {number}: No. {number} (1 solution)")
    expect screens_without_charts("load many.txt\nload more.txt\nload last.txt\nnext\n") == """
      {loaded.join("\n")}
      Puzzle 12 of 99: No. 12
      Tray: 1p  1p
      Next blank, a1: on beat 1, Ann's right hand catches red.
      Can't load more.txt: there would be more than 99 puzzles in all.
      Loaded puzzle 99: No. 99 (1 solution)
      Puzzle 99 of 99: No. 99
      Tray: 1p  1p
      Next blank, a1: on beat 1, Ann's right hand catches red.
      There's no puzzle 100. Type list to see all 99.
      """
  })
}
