// Loading a title again, which keeps its play or starts it afresh.
import server/scenarios { write_file }
import ../main { with_game }
import ./output { played, screens_as_throws, screens_without_charts }
import ./samples { built_in_list, open_house, swap_shop }

test "a puzzle that's loaded again keeps its play only if it's the same" with scenarios {
  with_game(() => {
    write_file("a.txt", swap_shop)
    write_file("b.txt", open_house + swap_shop.replace("fast", "slow"))
    write_file("c.txt", swap_shop.replace("2p 3 3p 4p", "2p 4 4p"))
    expect screens_without_charts(
      "load a.txt\n4p 2p\nload b.txt\npuzzle 12\nundo\nlist\nload c.txt\nundo\nlist\n"
    ) == """
      Loaded puzzle 12: Swap Shop (1 solution)
      Puzzle 12 of 12: Swap Shop
      Tip:  One pass is fast.
      Tray: 2p  3  3p  4p
      Next blank, a1: on beat 1, Ann's right hand catches red.
      Puzzle 12 of 12: Swap Shop
      Tip:  One pass is fast.
      Tray: 3  3p
      Solved! The clubs have changed owners, and both jugglers are steady.
      Type list to see which puzzles are left.
      Loaded puzzle 13: Open House (4 solutions)
      Loaded puzzle 12: Swap Shop (1 solution)
      Puzzle 13 of 13: Open House
      Tray: 2p  3  3  3p  3p  4p
      Next blank, a1: on beat 1, Ann's right hand catches red.
      Puzzle 12 of 13: Swap Shop
      Tip:  One pass is slow.
      Tray: 3  3p
      Solved! The clubs have changed owners, and both jugglers are steady.
      Type next for the next puzzle.
      Puzzle 12 of 13: Swap Shop
      Tip:  One pass is slow.
      Tray: 2p  3  3p  4p
      Next blank, a1: on beat 1, Ann's right hand catches red.
      {built_in_list}
      > 12  Swap Shop (solved)
        13  Open House
      Loaded puzzle 12: Swap Shop (1 solution)
      Puzzle 12 has changed, so it starts afresh.
      Puzzle 12 of 13: Swap Shop
      Tip:  One pass is fast.
      Tray: 2p  4  4p
      Next blank, a1: on beat 1, Ann's right hand catches red.
      There's nothing to undo.
      {built_in_list}
      > 12  Swap Shop
        13  Open House
      """
  })
}

test "loading a puzzle again keeps its pins just when it keeps its throws" with scenarios {
  with_game(() => {
    write_file("shop.txt", swap_shop)
    write_file("tip.txt", swap_shop.replace("fast", "slow"))
    write_file("tray.txt", swap_shop.replace("2p 3 3p 4p", "4p 3p 3 2p"))
    input = "load shop.txt\nb2 2p\npin b2\nload tip.txt\nclear b2\nload tray.txt\nundo\n"
    expect screens_as_throws(input) == """
      Loaded puzzle 12: Swap Shop (1 solution)
      [??]  3 / 3   [  ]
      [??]  3 / 3   [2p]
      [??]  3 / 3   <2p>
      Loaded puzzle 12: Swap Shop (1 solution)
      [??]  3 / 3   <2p>
      Ben's throw on beat 2 is pinned.
      Loaded puzzle 12: Swap Shop (1 solution)
      Puzzle 12 has changed, so it starts afresh.
      [??]  3 / 3   [  ]
      There's nothing to undo.
      """
  })
}

test "a load says which puzzles start afresh, played or not" with scenarios {
  with_game(() => {
    write_file("pack.txt", swap_shop + open_house)
    edited = swap_shop.replace("2p 3 3p 4p", "4p 3p 3 2p")
      + open_house.replace("clubs:", "tip: Many ways.\nclubs:")
      + swap_shop.replace("Swap Shop", "Second Shop")
    write_file("edit.txt", edited)
    input = "load pack.txt\n4p 2p\npin a1\nload pack.txt\nload edit.txt\nundo\nload pack.txt\n"
    expect screens_as_throws(input) == """
      Loaded puzzle 12: Swap Shop (1 solution)
      Loaded puzzle 13: Open House (4 solutions)
      [??]  3 / 3   [  ]
      [4p]  3 / 3   [2p]
      <4p>  3 / 3   [2p]
      Loaded puzzle 12: Swap Shop (1 solution)
      Loaded puzzle 13: Open House (4 solutions)
      <4p>  3 / 3   [2p]
      Loaded puzzle 12: Swap Shop (1 solution)
      Puzzle 12 has changed, so it starts afresh.
      Loaded puzzle 13: Open House (4 solutions)
      Loaded puzzle 14: Second Shop (1 solution)
      [??]  3 / 3   [  ]
      There's nothing to undo.
      Loaded puzzle 12: Swap Shop (1 solution)
      Puzzle 12 has changed, so it starts afresh.
      Loaded puzzle 13: Open House (4 solutions)
      [??]  3 / 3   [  ]
      """
  })
}

test "byte-order marks and spaces before colons load, and don't change a puzzle" with scenarios {
  with_game(() => {
    write_file("joined.txt", "\u{feff}{swap_shop}\u{feff}{open_house}\u{feff}# The end\n")
    spaced = swap_shop
      .replace("title:", "title :")
      .replace("tip:", "tip  :")
      .replace("clubs:", "clubs :")
      .replace("ann:", "ann\t:")
    write_file("spaced.txt", spaced)
    expect screens_as_throws("load joined.txt\n4p 2p\nload spaced.txt\n") == """
      Loaded puzzle 12: Swap Shop (1 solution)
      Loaded puzzle 13: Open House (4 solutions)
      [??]  3 / 3   [  ]
      [4p]  3 / 3   [2p]
      Loaded puzzle 12: Swap Shop (1 solution)
      [4p]  3 / 3   [2p]
      """
  })
}
